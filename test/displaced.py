#!/usr/bin/env python3
"""Has one designer leave long replies unread, on more connections than she may hold."""
import socket
import time
from concurrent.futures import ThreadPoolExecutor
from contextlib import ExitStack, suppress

from broker import MOON_DRAFT, PORT, Designer, limit_files, running, write_designers

BROKER_FILES = 1024
SIGN_INS = 1100
OTHERS = [f"d{i}" for i in range(10)]
BOOKS = [f"b{i}" for i in range(1, 51)]
LISTING = "OK 25000\n" + "".join(
    f"{other} 2027-09-14 palette,layout 0 {own} {theirs}\n"
    for other in OTHERS
    for own in sorted(BOOKS)
    for theirs in sorted(BOOKS)
)
LISTS = 16  # The replies to this many are more than the system holds for one connection.
OPEN, CLOSED = 1, 7  # These are TCP_ESTABLISHED and TCP_CLOSE.


def publish_books(designer, request):
    for book in BOOKS:
        assert designer.ask(f"BOOK {book} {request}") == "OK"
    assert all(notice.startswith("ALIKE") for notice in designer.notices)


def hears_full_inbox(ann):
    ann.hears("MISSED 23000")
    for number in range(23001, 25001):
        assert ann.read().startswith(f"ALIKE {number} ")


def state(designer):
    """Asks the system, since a read would unblock the connection."""
    return designer.socket.getsockopt(socket.IPPROTO_TCP, socket.TCP_INFO, 1)[0]


def block_and_sign_in(port, count):
    """Returns a connection of ann's whose output is blocked, and those that signed in after it."""
    first = Designer("ann", port)
    hears_full_inbox(first)
    first.send("LIST\n" * LISTS)
    time.sleep(1)
    return first, [Designer("ann", port) for _ in range(count)]


def keeps_nobody_out(port):
    anns = []
    for _ in range(SIGN_INS):
        anns.append(Designer("ann", port))
        anns[-1].send("LIST\n" * 4)
        time.sleep(0.03)
    Designer("cy", port)


def is_closed_within_5_seconds_of_a_ninth(port):
    first, later = block_and_sign_in(port, 8)
    time.sleep(5)
    assert state(first) == CLOSED
    hears_full_inbox(later[-1])


def cannot_stay_by_reading_or_sending_slowly(port):
    sender = Designer("ann", port)
    hears_full_inbox(sender)
    reader = Designer("ann", port)
    reader.send("LIST\n" * LISTS)
    time.sleep(1)
    later = [Designer("ann", port) for _ in range(8)]
    deadline = time.monotonic() + 5
    while time.monotonic() < deadline:
        with suppress(ConnectionError):
            reader.socket.recv(16384)
        with suppress(ConnectionError):
            sender.send("L")
        time.sleep(0.1)
    assert (state(reader), state(sender)) == (CLOSED, CLOSED)
    assert all(state(each) == OPEN for each in later)


def gets_its_whole_reply_if_it_reads_promptly(port):
    first, later = block_and_sign_in(port, 8)
    heard = first.lines.read()
    replies = heard.count("OK")
    assert 1 <= replies < LISTS
    assert heard == LISTING * replies + "ERR too_many_connections\n"
    assert all(state(each) == OPEN for each in later)


def keeps_its_time_if_it_is_one_of_eight(port):
    first, later = block_and_sign_in(port, 7)
    time.sleep(30)
    for _ in range(LISTS):
        assert first.lines.read(len(LISTING)) == LISTING
    assert all(state(each) == OPEN for each in [first, *later])


def run(port, checks):
    for other in OTHERS:
        publish_books(Designer(other, port), f"SERIES saga {MOON_DRAFT}")
    publish_books(Designer("ann", port), MOON_DRAFT)
    for check in checks:
        check(port)


# These mostly wait, so they run side by side on three brokers.
ports = [PORT, PORT + 1, PORT + 2]
checks = [
    [keeps_nobody_out],
    [keeps_its_time_if_it_is_one_of_eight],
    [
        is_closed_within_5_seconds_of_a_ninth,
        cannot_stay_by_reading_or_sending_slowly,
        gets_its_whole_reply_if_it_reads_promptly,
    ],
]
write_designers(["ann", "cy", *OTHERS])
limit_files(SIGN_INS + 100)
with ExitStack() as brokers:
    for port in ports:
        brokers.enter_context(running(f"data-{port}", port, lambda: limit_files(BROKER_FILES)))
    with ThreadPoolExecutor() as pool:
        list(pool.map(run, ports, checks))
