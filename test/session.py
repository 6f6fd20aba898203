#!/usr/bin/env python3
"""Drives the built broker over real sockets, at its largest sizes.

It fills the broker with the largest grids, and kills and restarts it. The first CROWD designers
(300, or the argument) all publish the same cover, which is the worst case for notices.
"""
import os
import socket
import subprocess
import sys
import time

PORT = int(os.environ["PORT"])
DESIGNERS = 2000
CROWD = int(sys.argv[1]) if len(sys.argv) > 1 else 300
COVER = " ".join(",".join("f0e0c0" if x < y else "102040" for x in range(64)) for y in range(64))


class Designer:
    def __init__(self, number):
        self.socket = socket.create_connection(("127.0.0.1", PORT), timeout=60)
        self.lines = self.socket.makefile()
        self.notices = []
        assert self.ask(f"HELLO the-secret-token-of-{number}") == f"OK d{number}"

    def read(self):
        return self.lines.readline().rstrip("\n")

    def ask(self, request):
        """Returns the reply, and keeps the notices that came before it."""
        self.socket.sendall(f"{request}\n".encode())
        while (line := self.read()).startswith(("ALIKE", "APART", "MISSED")):
            self.notices.append(line)
        return line

    def listing(self):
        return [self.read() for _ in range(int(self.ask("LIST").removeprefix("OK ")))]


def start():
    flags = ["--listen", f"127.0.0.1:{PORT}", "--designers", "designers", "--data", "data"]
    return subprocess.Popen([os.environ["PROGRAM"], *flags], stdout=subprocess.PIPE)


def report(what):
    global since
    print(f"{what}: {time.monotonic() - since:.2f} s")
    since = time.monotonic()


with open("designers", "w") as file:
    file.writelines(f"d{i} 0 the-secret-token-of-{i}\n" for i in range(DESIGNERS + 1))

since = time.monotonic()
server = start()
try:
    assert server.stdout.readline().startswith(b"listening")
    listeners = []
    for i in range(DESIGNERS):
        designer = Designer(i)
        year = 2027 if i < CROWD else 2028 + i
        assert designer.ask(f"DRAFT {year}-09-14 {COVER}") == "OK"
        if i < 100:
            listeners.append(designer)
    assert Designer(DESIGNERS).ask(f"DRAFT 2027-09-14 {COVER}") == "ERR too_many_drafts"
    report("publishing")

    for i, designer in enumerate(listeners):
        others = sorted(f"d{j} 2027-09-14 palette,layout 0" for j in range(CROWD) if j != i)
        assert designer.listing() == others
        assert sorted(notice.split(" ", 2)[2] for notice in designer.notices) == others
    report("listing")

    server.kill()
    server.wait()
    server = start()
    assert server.stdout.readline().startswith(b"listening")
    report("restarting")

    first, second = Designer(0), Designer(1)
    assert first.ask(f"DRAFT 2027-09-15 {COVER}") == "OK"
    assert first.ask(f"SEEN {CROWD - 1}") == "OK"
    assert len(first.notices) == CROWD - 1, "a standing resemblance was announced again"
    assert first.ask("WITHDRAW") == "OK"
    assert [first.read().split()[0] for _ in range(CROWD - 1)] == ["APART"] * (CROWD - 1)
    assert [second.read() for _ in range(CROWD)][-1] == f"APART {CROWD} d0 withdrawn"
    report("revising and withdrawing")

    server.terminate()
    assert server.wait(10) == 0
finally:
    server.kill()
