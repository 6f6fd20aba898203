# Reviews

## 2027-01-09, at e3b970c (after renames)
One bug was found. MOON is `102040,f0e0c0 102040,102040 102040,102040`, DUSK is `142444,f8e8c0 102040,102040 0c1c3c,102040`, and SUN is `c02000 c02000 ffd040`.

### Bug: sending changes again, which README.md calls safe, can delete a renamed book
**Input.** Bo sends `DRAFT 2027-09-14 MOON`. Ann sends `BOOK dune DRAFT 2027-08-01 SUN` and `BOOK dune-2 DRAFT 2027-10-05 DUSK`, and each gets `OK`. She wants the second to take the first's name, so she does as NOTES.md says, and withdraws the first. She sends these two lines together, and her connection drops before she reads a reply:

    BOOK dune WITHDRAW
    BOOK dune-2 RENAME dune

A moment later she signs in, and sends both again.

**Right answer.** Her `BOOKS` gives `OK 1` and `dune 2027-10-05 - 1`, and bo hears only of the rename. README.md says that after no reply "it's safe to send it again", and doesn't ask a client to wait for one change's reply before it sends the next. Rule 6 says that a confirmed draft isn't lost.

**What it did** (5 times of 5). She got `OK` and `ERR no_such_book`, which are just what README.md leads her to expect if the first try was saved. But `BOOKS` gave `OK 0`, so the book that she meant to keep was gone. Bo got `RENAMED 2 ann dune-2 dune`, and then `APART 3 ann withdrawn - dune`.

A swap goes wrong in the same way. When `BOOK dune RENAME tmp`, `BOOK dune-2 RENAME dune` and `BOOK tmp RENAME dune-2` were sent again, all three got `OK`, and the names were swapped back. README.md says that a rename which was saved gets `no_such_book` the second time. Sending one change at a time, and only that one again, did no harm.

### For the owner to decide
None of these is counted as a bug. The first six are gaps that README.md or NOTES.md names.
- **Anyone can silence a warning by naming a series.** Ann's MOON was in `saga`, and bo's was alike. He sent `BOOK - SERIES saga`. She got `APART 4 bo series`, and her `LIST` was empty. Had he named it with his first draft, she would never have heard.
- **A designer who has left keeps their books.** With bo out of the designers file, his book stayed in ann's `LIST`. Nobody can withdraw it without being given his name.
- **Fine patterns all match.** Fine black and white upright stripes and fine level ones gave `ALIKE … palette,layout 0`. Plain `ffffff` and plain `ffffcc` gave `layout 4000`.
- **Renames can crowd a warning out of an inbox.** Bo renamed a lookalike back and forth 2,001 times. Ann's next connection began with `MISSED 6`, and her unseen `ALIKE`s were gone.
- **One designer can briefly fill the broker** (rule 8's limit). With 1,024 files, ann signed in 736 times in half a second, with a full inbox, and read none of it. Bo got `ERR try_later`, and was let in 0.6 seconds later. The 60-second case wasn't tried.
- **`name_taken`** is still the open question in NOTES.md. It refused as described.
- **Replacing the data folder under a running broker can lose a confirmed change.** Straight after `mv data old && cp -a old data`, one `DRAFT` got `OK`, and after a restart it was only in `old` (5 times of 5). A change 50 ms later was refused.
- **A journal that's cut short after a kill opens without the changes that were cut off.** Cut to half, it started with 1 of ann's 10 books, and its log spoke only of 54 incomplete bytes. After a clean stop, the same cut is refused.
- **The journal can briefly be far larger than the data.** Publishing 2,000 identical 64 by 64 covers without a pause, with the longest designer and book names, took 6.2 GB of disk. That fell to 94 MB after 15 idle seconds. With names of 12 characters, the most seen was 277 MB.

### What else was tried, with no fault found
All of it was on the built broker.
- 12,000 random steps (drafts, series, renames, withdrawals, `SEEN`s, kills and stops) against a separate model that measures the grids itself and compares every pair. All 101,557 notices matched, and so did each `LIST` and `BOOKS` that was asked for. Dates were on both sides of the 90-day limit, and some names were prefixes of others.
- Odd dates, colors, names, numbers and spacing, the longest line, a last line that's cut off, and odd designers files.
- Twelve designers renaming at once through 15 kills and stops. No confirmed rename or notice was lost or doubled.
- 2,000 of the largest covers, all alike, held by 40 designers and by 2,000. The longest `LIST` took 0.3 s, a rename under 20 ms, and a restart 2 to 11 s. Eight connections that asked for that `LIST` and didn't read it didn't hold up another's rename.
- 900 strangers' idle connections, a second broker on the same data, data reached through a link, a damaged, missing or replaced journal, and renaming until a limit on file size refused it.

Upgrading old data wasn't tried.

## 2027-01-09, at d8d019e (a second look at the same code)
No new bug was found. The code hasn't changed, so the bug above is still open. This review looked where that one didn't, and MOON is as above.

### For the owner to decide
None of these is counted as a bug. The first two follow from README.md's formula and limits, but they miss covers that a designer would call the same.
- **The same design in two blacks raises no warning.** Ann's grid was nine rows of `000000`, with the third `ffffff`. Bo's, for the same day, had `231f20`, a common value for printer's black, in place of `000000`. Her `LIST` gave `OK 0`. A white mark on `1e1e1e` wasn't like one on `000000` either, though on `1a1a1a` it was.
- **The same artwork at two grid sizes may raise no warning.** Shrinking blends fine detail into new colors, which changes the palette. `000000,ffffff,000000,ffffff ffffff,ffffff,ffffff,ffffff` wasn't like itself at half the width, `808080,808080 ffffff,ffffff`. Twelve red and white stripes at 42 by 63 were like themselves at 16 by 24, but not at 8 by 12. A big white circle on black matched at every size. README.md doesn't ask designers to agree on a size.
- **A designer who is connected and reading can still miss notices.** Forty designers each sent 50 MOON drafts at once, without waiting for replies, and read all the while. Each was due 97,500 `ALIKE`s. The ten that I looked at got about 75,700, and about 25 `MISSED` lines. Rule 6 allows this.
- **Rule 8's 60-second case is real.** With 1,024 files and 550 alike books, ann signed in 703 times in 29 seconds. Each time she sent two `LIST`s, and read neither. Cy was then refused for 33 seconds, and the broker had grown to 2.2 GB. Bo, who was already connected, could still publish.
- **With very little memory, a draft gets no reply, where NOTES.md says `ERR down`.** Under `STET_MEMORY=64M`, designers published one MOON each. From about the 720th on, their connections were reset (3 times of 3). A restart showed just the confirmed drafts. At 128M and 256M, the reply was `ERR down`.
- **Unseen notices can use up the memory, and then a `WITHDRAW` is refused too,** as NOTES.md says. At 256M that took 1,520 alike books, each by its own designer. Drafts were accepted again once half of them had sent `SEEN`.
- **The start that upgrades old data needs room.** With no room to write, it refused to start and lost nothing, though NOTES.md says that the broker starts on a full disk. With 4 million notices at 256M, where the old build worked, it started but reset every `LIST`. One more restart cured that.

### What else was tried, with no fault found
All of it was on built brokers. A limit on file size stood in for a full disk.
- Rule 10: 12,000 random requests without `BOOK`, sent both to this build and to f1d1498, which is from before books. Every reply, and every inbox at the end, was the same.
- Upgrading data from ffecc3e, f1d1498 and a1a7ed2, including full inboxes and 2,000 of the largest covers. Fifty upgrades were each killed or stopped twice, at random times, and lost nothing. Going back to an older build worked or was refused as README.md says, and a refusal did no damage.
- One `RENAME` or `WITHDRAW`, sent again on a new connection while the first was under way, 1,500 times. The replies and `BOOKS` always agreed.
- A disk that fills and is then freed while the broker runs, and a start on a full disk with 2,000 of the largest covers.
- 2,000 connected designers publishing MOON at once. Each got `OK` and 1,999 `ALIKE`s, in 34 seconds in all.
- Clients that close their sending side, use CRLF, send a byte at a time, send more after an unknown command, or stall partway through a line while a notice arrives. A stop with 2,999 drafts sent ahead.
- Hashed tokens, the hash given as a token, two tokens for one designer, and tokens that look like HTTP. A token of 506 bytes signs in, and one of 507 gets `too_long`.

Real power cuts, and restoring from a backup, weren't tried.
