#!/usr/bin/env python3
"""Drives the built broker over real sockets, at its largest sizes.

It fills the broker with the largest grids, and kills and restarts it. The first CROWD designers
(300, or the argument) all publish the same cover, which is the worst case for notices.
"""
import sys

from broker import LARGEST, Designer, report, running, stop_cleanly, write_designers

DESIGNERS = 2000
CROWD = int(sys.argv[1]) if len(sys.argv) > 1 else 300

write_designers(f"d{i}" for i in range(DESIGNERS + 1))
with running():
    listeners = []
    for i in range(DESIGNERS):
        designer = Designer(f"d{i}")
        year = 2027 if i < CROWD else 2028 + i
        assert designer.ask(f"DRAFT {year}-09-14 {LARGEST}") == "OK"
        if i < 100:
            listeners.append(designer)
    Designer(f"d{DESIGNERS}").expect(f"DRAFT 2027-09-14 {LARGEST}", "ERR too_many_drafts")
    report("publishing")

    for i, designer in enumerate(listeners):
        others = sorted(f"d{j} 2027-09-14 palette,layout 0" for j in range(CROWD) if j != i)
        assert designer.listing("LIST") == others
        assert sorted(notice.split(" ", 2)[2] for notice in designer.notices) == others
    report("listing")

with running() as server:
    report("restarting")

    first, second = Designer("d0"), Designer("d1")
    assert first.ask(f"DRAFT 2027-09-15 {LARGEST}") == "OK"
    assert first.ask(f"SEEN {CROWD - 1}") == "OK"
    assert len(first.notices) == CROWD - 1, "a standing resemblance was announced again"
    assert first.ask("WITHDRAW") == "OK"
    assert [first.read().split()[0] for _ in range(CROWD - 1)] == ["APART"] * (CROWD - 1)
    assert [second.read() for _ in range(CROWD)][-1] == f"APART {CROWD} d0 withdrawn"
    report("revising and withdrawing")

    stop_cleanly(server)
