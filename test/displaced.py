#!/usr/bin/env python3
"""Has one designer leave long replies unread, on more connections than she may hold."""
import os
import resource
import socket
import subprocess
import time
from concurrent.futures import ThreadPoolExecutor
from contextlib import suppress

PORT = int(os.environ["PORT"])
BROKER_FILES = 1024
SIGN_INS = 1100
MOON = "DRAFT 2027-09-14 102040,f0e0c0 102040,102040 102040,102040"
OTHERS = [f"d{i}" for i in range(10)]
BOOKS = [f"b{i}" for i in range(1, 51)]
LISTING = "OK 25000\n" + "".join(
    f"{other} 2027-09-14 palette,layout 0 {own} {theirs}\n"
    for other in OTHERS
    for own in sorted(BOOKS)
    for theirs in sorted(BOOKS)
)
LISTS = 16  # The replies to this many are more than the system holds for one connection.
OPEN, CLOSED = 1, 7  # These are TCP_ESTABLISHED and TCP_CLOSE.


class Designer:
    def __init__(self, port, name):
        self.socket = socket.create_connection(("127.0.0.1", port), timeout=30)
        self.lines = self.socket.makefile()
        self.send(f"HELLO the-secret-token-of-{name}\n")
        assert (reply := self.lines.readline()) == f"OK {name}\n", reply

    def send(self, text):
        self.socket.sendall(text.encode())

    def publish(self, request):
        for book in BOOKS:
            self.send(f"BOOK {book} {request}\n")
            while (reply := self.lines.readline()).startswith("ALIKE"):
                pass
            assert reply == "OK\n", reply

    def hears_full_inbox(self):
        assert self.lines.readline() == "MISSED 23000\n"
        for number in range(23001, 25001):
            assert self.lines.readline().startswith(f"ALIKE {number} ")

    def state(self):
        """Asks the system, since a read would unblock the connection."""
        return self.socket.getsockopt(socket.IPPROTO_TCP, socket.TCP_INFO, 1)[0]


def block_and_sign_in(port, count):
    """Returns a connection of ann's whose output is blocked, and those that signed in after it."""
    first = Designer(port, "ann")
    first.hears_full_inbox()
    first.send("LIST\n" * LISTS)
    time.sleep(1)
    return first, [Designer(port, "ann") for _ in range(count)]


def keeps_nobody_out(port):
    anns = []
    for _ in range(SIGN_INS):
        anns.append(Designer(port, "ann"))
        anns[-1].send("LIST\n" * 4)
        time.sleep(0.03)
    Designer(port, "cy")


def is_closed_within_5_seconds_of_a_ninth(port):
    first, later = block_and_sign_in(port, 8)
    time.sleep(5)
    assert first.state() == CLOSED
    later[-1].hears_full_inbox()


def cannot_stay_by_reading_or_sending_slowly(port):
    sender = Designer(port, "ann")
    sender.hears_full_inbox()
    reader = Designer(port, "ann")
    reader.send("LIST\n" * LISTS)
    time.sleep(1)
    later = [Designer(port, "ann") for _ in range(8)]
    deadline = time.monotonic() + 5
    while time.monotonic() < deadline:
        with suppress(ConnectionError):
            reader.socket.recv(16384)
        with suppress(ConnectionError):
            sender.send("L")
        time.sleep(0.1)
    assert (reader.state(), sender.state()) == (CLOSED, CLOSED)
    assert all(each.state() == OPEN for each in later)


def gets_its_whole_reply_if_it_reads_promptly(port):
    first, later = block_and_sign_in(port, 8)
    heard = first.lines.read()
    replies = heard.count("OK")
    assert 1 <= replies < LISTS
    assert heard == LISTING * replies + "ERR too_many_connections\n"
    assert all(each.state() == OPEN for each in later)


def keeps_its_time_if_it_is_one_of_eight(port):
    first, later = block_and_sign_in(port, 7)
    time.sleep(30)
    for _ in range(LISTS):
        assert first.lines.read(len(LISTING)) == LISTING
    assert all(each.state() == OPEN for each in [first, *later])


def limit_files(count):
    resource.setrlimit(resource.RLIMIT_NOFILE, (count, count))


def start(port):
    flags = ["--listen", f"127.0.0.1:{port}", "--designers", "designers", "--data", f"data-{port}"]
    return subprocess.Popen(
        [os.environ["PROGRAM"], *flags],
        stdout=subprocess.PIPE,
        preexec_fn=lambda: limit_files(BROKER_FILES),
    )


def run(server, port, checks):
    assert server.stdout.readline().startswith(b"listening")
    for other in OTHERS:
        Designer(port, other).publish(f"SERIES saga {MOON}")
    Designer(port, "ann").publish(MOON)
    for check in checks:
        check(port)


with open("designers", "w") as file:
    file.writelines(f"{name} 0 the-secret-token-of-{name}\n" for name in ["ann", "cy", *OTHERS])

# These mostly wait, so they run side by side on three brokers.
ports = [PORT, PORT + 1, PORT + 2]
checks = [
    [keeps_nobody_out],
    [keeps_its_time_if_it_is_one_of_eight],
    [
        is_closed_within_5_seconds_of_a_ninth,
        cannot_stay_by_reading_or_sending_slowly,
        gets_its_whole_reply_if_it_reads_promptly,
    ],
]
limit_files(SIGN_INS + 100)
servers = [start(port) for port in ports]
try:
    with ThreadPoolExecutor() as pool:
        list(pool.map(run, servers, ports, checks))
finally:
    for server in servers:
        server.kill()
