#!/usr/bin/env python3
"""Stops the built broker cleanly, copies its folder, and starts it on the copy."""
import os
import shutil
import signal
import socket
import subprocess
from pathlib import Path

PORT = int(os.environ["PORT"])
MOON = "DRAFT 2027-09-14 102040,f0e0c0 102040,102040 102040,102040"
BOOKS = [f"b{i}" for i in range(1, 11)]
DAMAGED = 4  # The broker exits with this if its data is damaged.


class Designer:
    def __init__(self, name):
        self.socket = socket.create_connection(("127.0.0.1", PORT), timeout=30)
        self.lines = self.socket.makefile()
        self.expect(f"HELLO the-secret-token-of-{name}", f"OK {name}")

    def expect(self, request, *lines):
        self.socket.sendall(f"{request}\n".encode())
        for line in lines:
            assert (heard := self.lines.readline()) == f"{line}\n", heard


def start(folder):
    flags = ["--listen", f"127.0.0.1:{PORT}", "--designers", "designers", "--data", folder]
    return subprocess.Popen([os.environ["PROGRAM"], *flags], stdout=subprocess.PIPE)


with open("designers", "w") as file:
    file.write("ann 0 the-secret-token-of-ann\n")

folder = "data"
server = start(folder)
try:
    assert server.stdout.readline().startswith(b"listening")
    ann = Designer("ann")
    for book in BOOKS:
        ann.expect(f"BOOK {book} {MOON}", "OK")

    for stop in [signal.SIGTERM, signal.SIGINT]:
        server.send_signal(stop)
        assert server.wait(10) == 0
        folder = shutil.copytree(folder, f"copy-of-{folder}")
        server = start(folder)
        assert server.stdout.readline().startswith(b"listening")
        Designer("ann").expect("BOOKS", "OK 10", *(f"{b} 2027-09-14 - 0" for b in sorted(BOOKS)))

    # A copy that's cut short is refused, and doesn't open with fewer books.
    server.terminate()
    assert server.wait(10) == 0
    size, journal = max((len(f.read_bytes().rstrip(b"\0")), f) for f in Path(folder).iterdir())
    os.truncate(journal, size // 2)
    server = start(folder)
    assert server.wait(10) == DAMAGED
finally:
    server.kill()
