#!/usr/bin/env python3
"""Stops the built broker cleanly, copies its folder, and starts it on the copy."""
import os
import shutil
import signal
from pathlib import Path

from broker import MOON_DRAFT, Designer, launched, running, stop_cleanly, write_designers

BOOKS = [f"b{i}" for i in range(1, 11)]
DAMAGED = 4  # The broker exits with this if its data is damaged.

write_designers(["ann"])
folder = "data"
with running(folder) as server:
    ann = Designer("ann")
    for book in BOOKS:
        ann.expect(f"BOOK {book} {MOON_DRAFT}", "OK")
    stop_cleanly(server)

# The first copy is made after a SIGTERM, and the second after a SIGINT.
for next_stop in [signal.SIGINT, signal.SIGTERM]:
    folder = shutil.copytree(folder, f"copy-of-{folder}")
    with running(folder) as server:
        Designer("ann").expect("BOOKS", "OK 10", *(f"{b} 2027-09-14 - 0" for b in sorted(BOOKS)))
        stop_cleanly(server, next_stop)

# A copy that's cut short is refused, and doesn't open with fewer books.
size, journal = max((len(f.read_bytes().rstrip(b"\0")), f) for f in Path(folder).iterdir())
os.truncate(journal, size // 2)
with launched(folder) as server:
    assert server.wait(10) == DAMAGED
