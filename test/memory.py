#!/usr/bin/env python3
"""Publishes one cover for designer after designer, until the built broker's memory is short."""
import socket
from contextlib import suppress

from broker import MOON_DRAFT, Designer, running, write_designers

NAMES = [f"d{i}" for i in range(2000)]


def only_reply(name, request):
    """Returns all but the ALIKEs that a connection with one request gets, or "" if it's reset."""
    designer = Designer(name)
    try:
        designer.send(f"{request}\n")
        with suppress(OSError):  # It may already have been reset.
            designer.socket.shutdown(socket.SHUT_WR)
        return "".join(line for line in designer.lines if not line.startswith("ALIKE"))
    except ConnectionError:
        return ""
    finally:
        designer.hang_up()


write_designers(NAMES)
with running(STET_MEMORY="64M"):
    confirmed = 0
    while (reply := only_reply(NAMES[confirmed], MOON_DRAFT)) == "OK\n":
        confirmed += 1
    print(f"{confirmed} drafts were confirmed, and the next got {reply!r}")
    assert reply in ["ERR down\n", ""]
    assert confirmed > 100, "memory was short too soon for this to show much"

with running():
    # The last draft may or may not have been saved.
    saved = confirmed + (only_reply(NAMES[confirmed], "BOOKS") != "OK 0\n")
    for name in NAMES[:saved]:
        assert only_reply(name, "BOOKS") == f"OK 1\n- 2027-09-14 - {saved - 1}\n"
