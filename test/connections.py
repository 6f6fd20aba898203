#!/usr/bin/env python3
"""Has one designer sign in more often than the built broker has files for, and close nothing."""
import os
import resource
import socket
import subprocess

PORT = int(os.environ["PORT"])
BROKER_FILES = 1024
SIGN_INS = 1100
MOON = "DRAFT 2027-09-14 102040,f0e0c0 102040,102040 102040,102040"


class Designer:
    def __init__(self, name):
        self.socket = socket.create_connection(("127.0.0.1", PORT), timeout=30)
        self.lines = self.socket.makefile()
        reply = self.ask(f"HELLO the-secret-token-of-{name}")
        assert reply == f"OK {name}\n", reply

    def ask(self, request):
        self.socket.sendall(f"{request}\n".encode())
        return self.lines.readline()


def limit_files(count):
    resource.setrlimit(resource.RLIMIT_NOFILE, (count, count))


with open("designers", "w") as file:
    file.writelines(f"{name} 0 the-secret-token-of-{name}\n" for name in ["ann", "bo"])

limit_files(SIGN_INS + 100)
flags = ["--listen", f"127.0.0.1:{PORT}", "--designers", "designers", "--data", "data"]
server = subprocess.Popen(
    [os.environ["PROGRAM"], *flags],
    stdout=subprocess.PIPE,
    preexec_fn=lambda: limit_files(BROKER_FILES),
)
try:
    assert server.stdout.readline().startswith(b"listening")
    anns = [Designer("ann") for _ in range(SIGN_INS)]
    bo = Designer("bo")
    assert bo.ask(MOON) == "OK\n"

    for ann in anns[:-8]:
        assert ann.lines.read() == "ERR too_many_connections\n"
    for ann in anns[-8:]:
        assert ann.ask("LIST") == "OK 0\n"

    assert anns[-1].ask(MOON) == "OK\n"
    assert bo.lines.readline() == "ALIKE 1 ann 2027-09-14 palette,layout 0\n"
finally:
    server.kill()
