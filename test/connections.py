#!/usr/bin/env python3
"""Has one designer sign in on more connections than she may hold, on the built broker."""
import time

from broker import MOON_DRAFT, Designer, limit_files, running, stop_cleanly, write_designers

BROKER_FILES = 1024
SIGN_INS = 1100


def displace_and_hang_up():
    """Returns ann's eight connections, once an earlier one has been displaced and has hung up."""
    first, *later = [Designer("ann") for _ in range(9)]
    first.hears("ERR too_many_connections")
    first.hang_up()
    return later


write_designers(["ann", "bo", "cy"])
limit_files(SIGN_INS + 100)

# The system gives cy's connection the file number that was just freed, which the broker mustn't
# close when the displaced one's time is up.
with running():
    bo, anns = Designer("bo"), displace_and_hang_up()
    time.sleep(0.2)
    cy = Designer("cy")
    time.sleep(6)
    for designer in [cy, *anns]:
        designer.expect("LIST", "OK 0")

# A shutdown doesn't wait for that time either.
with running() as server:
    bo, anns = Designer("bo"), displace_and_hang_up()
    stop_cleanly(server, seconds=1)

# She signs in more often than the broker has files for, and closes nothing.
with running(prepare=lambda: limit_files(BROKER_FILES)):
    anns = [Designer("ann") for _ in range(SIGN_INS)]
    bo = Designer("bo")
    bo.expect(MOON_DRAFT, "OK")

    for ann in anns[:-8]:
        assert ann.lines.read() == "ERR too_many_connections\n"
    for ann in anns[-8:]:
        ann.expect("LIST", "OK 0")

    anns[-1].expect(MOON_DRAFT, "OK")
    bo.hears("ALIKE 1 ann 2027-09-14 palette,layout 0")
