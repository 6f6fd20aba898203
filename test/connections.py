#!/usr/bin/env python3
"""Has one designer sign in more often than the built broker has files for, and close nothing."""
from broker import MOON_DRAFT, Designer, limit_files, running, write_designers

BROKER_FILES = 1024
SIGN_INS = 1100

write_designers(["ann", "bo"])
limit_files(SIGN_INS + 100)
with running(prepare=lambda: limit_files(BROKER_FILES)):
    anns = [Designer("ann") for _ in range(SIGN_INS)]
    bo = Designer("bo")
    bo.expect(MOON_DRAFT, "OK")

    for ann in anns[:-8]:
        assert ann.lines.read() == "ERR too_many_connections\n"
    for ann in anns[-8:]:
        ann.expect("LIST", "OK 0")

    anns[-1].expect(MOON_DRAFT, "OK")
    bo.hears("ALIKE 1 ann 2027-09-14 palette,layout 0")
