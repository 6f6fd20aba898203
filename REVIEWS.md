# Reviews

## 2027-01-09, at e3b970c (after renames)
One bug was found. MOON is `102040,f0e0c0 102040,102040 102040,102040`, DUSK is `142444,f8e8c0 102040,102040 0c1c3c,102040`, and SUN is `c02000 c02000 ffd040`.

### Bug: sending changes again, which README.md calls safe, can delete a renamed book
**Input.** Bo sends `DRAFT 2027-09-14 MOON`. Ann sends `BOOK dune DRAFT 2027-08-01 SUN` and `BOOK dune-2 DRAFT 2027-10-05 DUSK`, and each gets `OK`. She wants the second to take the first's name, so she does as NOTES.md says, and withdraws the first. She sends these two lines together, and her connection drops before she reads a reply:

    BOOK dune WITHDRAW
    BOOK dune-2 RENAME dune

A moment later she signs in, and sends both again.

**Right answer.** Her `BOOKS` gives `OK 1` and `dune 2027-10-05 - 1`, and bo hears only of the rename. README.md says that after no reply "it's safe to send it again", and doesn't ask a client to wait for one change's reply before it sends the next. Rule 6 says that a confirmed draft isn't lost.

**What it did** (5 times of 5). She got `OK` and `ERR no_such_book`, which are just what README.md leads her to expect if the first try was saved. But `BOOKS` gave `OK 0`, so the book that she meant to keep was gone. Bo got `RENAMED 2 ann dune-2 dune`, and then `APART 3 ann withdrawn - dune`.

A swap goes wrong in the same way. When `BOOK dune RENAME tmp`, `BOOK dune-2 RENAME dune` and `BOOK tmp RENAME dune-2` were sent again, all three got `OK`, and the names were swapped back. README.md says that a rename which was saved gets `no_such_book` the second time. Sending one change at a time, and only that one again, did no harm.

### For the owner to decide
None of these is counted as a bug. The first six are gaps that README.md or NOTES.md names.
- **Anyone can silence a warning by naming a series.** Ann's MOON was in `saga`, and bo's was alike. He sent `BOOK - SERIES saga`. She got `APART 4 bo series`, and her `LIST` was empty. Had he named it with his first draft, she would never have heard.
- **A designer who has left keeps their books.** With bo out of the designers file, his book stayed in ann's `LIST`. Nobody can withdraw it without being given his name.
- **Fine patterns all match.** Fine black and white upright stripes and fine level ones gave `ALIKE … palette,layout 0`. Plain `ffffff` and plain `ffffcc` gave `layout 4000`.
- **Renames can crowd a warning out of an inbox.** Bo renamed a lookalike back and forth 2,001 times. Ann's next connection began with `MISSED 6`, and her unseen `ALIKE`s were gone.
- **One designer can briefly fill the broker** (rule 8's limit). With 1,024 files, ann signed in 736 times in half a second, with a full inbox, and read none of it. Bo got `ERR try_later`, and was let in 0.6 seconds later. The 60-second case wasn't tried.
- **`name_taken`** is still the open question in NOTES.md. It refused as described.
- **Replacing the data folder under a running broker can lose a confirmed change.** Straight after `mv data old && cp -a old data`, one `DRAFT` got `OK`, and after a restart it was only in `old` (5 times of 5). A change 50 ms later was refused.
- **A journal that's cut short after a kill opens without the changes that were cut off.** Cut to half, it started with 1 of ann's 10 books, and its log spoke only of 54 incomplete bytes. After a clean stop, the same cut is refused.
- **The journal can briefly be far larger than the data.** Publishing 2,000 identical 64 by 64 covers without a pause, with the longest designer and book names, took 6.2 GB of disk. That fell to 94 MB after 15 idle seconds. With names of 12 characters, the most seen was 277 MB.

### What else was tried, with no fault found
All of it was on the built broker.
- 12,000 random steps (drafts, series, renames, withdrawals, `SEEN`s, kills and stops) against a separate model that measures the grids itself and compares every pair. All 101,557 notices matched, and so did each `LIST` and `BOOKS` that was asked for. Dates were on both sides of the 90-day limit, and some names were prefixes of others.
- Odd dates, colors, names, numbers and spacing, the longest line, a last line that's cut off, and odd designers files.
- Twelve designers renaming at once through 15 kills and stops. No confirmed rename or notice was lost or doubled.
- 2,000 of the largest covers, all alike, held by 40 designers and by 2,000. The longest `LIST` took 0.3 s, a rename under 20 ms, and a restart 2 to 11 s. Eight connections that asked for that `LIST` and didn't read it didn't hold up another's rename.
- 900 strangers' idle connections, a second broker on the same data, data reached through a link, a damaged, missing or replaced journal, and renaming until a limit on file size refused it.

Upgrading old data wasn't tried.
