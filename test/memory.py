#!/usr/bin/env python3
"""Publishes one cover for designer after designer, until the built broker's memory is short."""
import os
import socket
import subprocess
from contextlib import suppress

PORT = int(os.environ["PORT"])
DESIGNERS = 2000
MOON = "DRAFT 2027-09-14 102040,f0e0c0 102040,102040 102040,102040"


def ask(number, request):
    """Signs in, and returns the reply to the request without any notices, or "" if there's none."""
    with socket.create_connection(("127.0.0.1", PORT), timeout=30) as connection:
        lines = connection.makefile()
        connection.sendall(f"HELLO the-secret-token-of-{number}\n".encode())
        assert (reply := lines.readline()) == f"OK d{number}\n", reply
        try:
            connection.sendall(f"{request}\n".encode())
            with suppress(OSError):  # It may already have been reset.
                connection.shutdown(socket.SHUT_WR)
            return "".join(line for line in lines if not line.startswith("ALIKE"))
        except ConnectionError:
            return ""


def start(**settings):
    flags = ["--listen", f"127.0.0.1:{PORT}", "--designers", "designers", "--data", "data"]
    return subprocess.Popen(
        [os.environ["PROGRAM"], *flags], stdout=subprocess.PIPE, env={**os.environ, **settings}
    )


with open("designers", "w") as file:
    file.writelines(f"d{i} 0 the-secret-token-of-{i}\n" for i in range(DESIGNERS))

server = start(STET_MEMORY="64M")
try:
    assert server.stdout.readline().startswith(b"listening")
    confirmed = 0
    while (reply := ask(confirmed, MOON)) == "OK\n":
        confirmed += 1
    print(f"{confirmed} drafts were confirmed, and the next got {reply!r}")
    assert reply in ["ERR down\n", ""]
    assert confirmed > 100, "memory was short too soon for this to show much"

    server.kill()
    server.wait()
    server = start()
    assert server.stdout.readline().startswith(b"listening")

    # The last draft may or may not have been saved.
    saved = confirmed + (ask(confirmed, "BOOKS") != "OK 0\n")
    for number in range(saved):
        assert ask(number, "BOOKS") == f"OK 1\n- 2027-09-14 - {saved - 1}\n"
finally:
    server.kill()
