# Lookalike Cover Notices
This broker warns a publisher's designers when two of the season's book covers start to look alike, while there's still time to change one.

Each designer connects over TCP, and sends the draft of each of their books as a small grid of colors, with the date that it's due out. When someone else's draft for around the same date starts to resemble it, both designers hear which qualities match. They both hear again when the covers diverge.

## Try it
Build the broker, give two designers a secret token each, and start it:

    stet build
    printf 'ann 0 the-secret-token-of-ann\nbo 0 the-secret-token-of-bo\n' > tmp/designers
    tmp/main --listen 127.0.0.1:9000 --designers tmp/designers --data tmp/data

It warns that it has no data or backup yet, which is expected. Open two more terminals, one for ann and one for bo, and connect in each with a client such as `nc 127.0.0.1 9000`. Type what follows each `>`, beginning within a minute. The other lines are the broker's.

Ann publishes her book `dune`, which has a pale moon in the corner of a dark blue sky:

    ann> HELLO the-secret-token-of-ann
    ann  OK ann
    ann> BOOK dune DRAFT 2027-09-14 102040,f0e0c0 102040,102040 102040,102040
    ann  OK

Bo's `emma` is nearly the same, and is due three weeks later. They both hear that the palette and the layout match, at a distance of only 311:

    bo>  HELLO the-secret-token-of-bo
    bo   OK bo
    bo>  BOOK emma DRAFT 2027-10-05 142444,f8e8c0 102040,102040 0c1c3c,102040
    bo   OK
    bo   ALIKE 1 ann 2027-09-14 palette,layout 311 emma dune
    ann  ALIKE 1 bo 2027-10-05 palette,layout 311 dune emma

Bo changes his cover to a sunrise, and they both hear that the books have parted. Ann then marks her two notices as seen, so that they aren't sent again the next time she connects:

    bo>  BOOK emma DRAFT 2027-10-05 c02000 c02000 ffd040
    bo   OK
    bo   APART 2 ann looks emma dune
    ann  APART 2 bo looks dune emma
    ann> SEEN 2
    ann  OK

Stop the broker with Ctrl-C. Before you run it for real, read [Running the broker](#running-the-broker).

## What counts as alike
The broker measures two qualities of each cover:
- **Palette** is how much of the cover is near each of 27 reference colors.
- **Layout** is how much lighter or darker than the cover's average each of 6 by 9 zones is.

Two palettes differ by a whole number from 0 to 10,000, and so do two layouts. The distance is the sum. Two books are alike if their distance is at most 5,000 and they're due within 90 days of each other, unless they're by one designer or in one series. A quality matches if it differs by at most 2,500. The search uses a vantage-point tree over both looks and dates.

Colors are taken as sent, so two covers that you'd call the same may raise no warning:
- **Two blacks are two colors.** Nine rows of `000000` with the third `ffffff` aren't like the same white bar on `231f20`, which is printer's black. A grid can't say whether charcoal was meant as black.
- **Shrinking blends fine detail into new colors.** `000000,ffffff,000000,ffffff ffffff,ffffff,ffffff,ffffff` isn't like itself at half the width, `808080,808080 ffffff,ffffff`.

So **agree on one black and one grid size** with the other designers, and use them in every draft.

## What's proved, and what's only tested
The compiler proves these for any covers and any requests. A *revision* is a new draft, a change of series or a withdrawal.
- **No lookalike is missed.** The search finds exactly the latest covers that comparing every pair would find. The distance, the verdict and the matching qualities are the same in both directions.
- **Both designers are told, once.** A revision that starts or ends a resemblance gives each of them one notice, with the right details. It gives no other notices, so a standing resemblance isn't announced again.
- **A rename changes only the name.** It never replaces another book. Each designer who has a lookalike of it is given one `RENAMED`, and there are no other notices.
- **A notice is kept** unchanged, under a number of its own, until it's seen or 2,000 later ones crowd it out. A connection reads only its own designer's, in order.
- **A request makes only the change that it asks for,** and succeeds only once that's saved. It changes at most one book, and can't touch another designer's books or mark their notices as seen.
- **`LIST` and `BOOKS` are worked out correctly,** with each entry once, in order.
- **The limits hold.** A new book is refused past a designer's 50 or the broker's 2,000. A superseded connection can't change a book. At most 8 of a designer's connections count as signed in, and a displaced one begins no more requests.

These are only tested:
- **Looks and speed.** The palette and the layout are proved to follow a plain formula, but not to capture how a cover looks. Nor is the search proved to be fast.
- **The lines on the wire.** That covers parsing a request, giving a good one `OK`, and sending every line of a reply or a notice promptly, up to date and in the right words.
- **Signing in and closing.** That covers acting for the designer whose token was given, the order of their connections, the timeouts, closing a displaced one within 5 seconds, and leaving room for other designers.
- **Surviving failures.** That covers crashes, power cuts, a bad disk, opening old data, sending a change again, and an inbox having room for all that one revision brings. The proofs trust the storage library to save a change whole or not at all, and to read back what was saved.

The tests run the whole broker against a plain model that compares every pair, through reconnections and power cuts. Scripts also run the built broker at its largest sizes. To check everything, run `stet prove --thorough` and `stet test --thorough --scripts`.

## The protocol
Each request is one line, which ends in LF or CR LF.

| Request | Reply | Meaning |
|-|-|-|
| `HELLO token` | `OK name` | Signs in. It has to be the first line, and is an unknown command after that. |
| `BOOK name DRAFT yyyy-mm-dd row row …` | `OK` | Creates that book of yours, in no series, or replaces its draft and keeps its series. The date is the day that it's due out. A row is `rrggbb` colors joined by commas. Each side of the grid has 1 to 64 cells. |
| `BOOK name SERIES series` | `OK` | Puts the book in that series, or in none for `-`. |
| `BOOK name SERIES series DRAFT yyyy-mm-dd row row …` | `OK` | Does both as one change, with no notice about a state in between. |
| `BOOK old RENAME new` | `OK` | Gives your book `old` the name `new`, and frees the old name. It keeps its draft, date, series and lookalikes. The new name may be `-`, but not the name of another of your books. Renaming a book to the name that it has is a change that sends no notice. |
| `BOOK name WITHDRAW` | `OK` | Removes the book, if you have it, and forgets its series. |
| `BOOK name LIST` | `OK n`, then n lines of `designer due qualities distance yours theirs` | Gives the books that resemble this one now. They go closest first, and then by designer, your book and their book, in byte order. |
| `DRAFT yyyy-mm-dd row row …` and `WITHDRAW` | `OK` | Act on your book named `-`. |
| `LIST` | As for `BOOK name LIST` | Covers all your books, with a line for each alike pair. |
| `BOOKS` | `OK n`, then n lines of `name due series count` | Gives your books, by due date and then name. The count is of a book's lookalikes, and no series is `-`. |
| `SEEN number` | `OK` | Discards your notices up to and including that one, which can't be past your latest. |

Book and series names have 1 to 40 characters from `a-z`, `0-9` and `-`. Ann's `dune` and Bo's `dune` are different books, but a series is shared by all who name it.

Notices arrive between replies, and you have one inbox for all your books. Books, their series and notices are saved, so you can disconnect. Each new connection gets the notices that you haven't marked `SEEN`, with the numbers that they had before. No number is used twice.

| Notice | Meaning |
|-|-|
| `ALIKE number designer due qualities distance yours theirs` | That designer's book has started to resemble one of yours. The qualities are `palette`, `layout` or `palette,layout`. |
| `APART number designer reason yours theirs` | It no longer does. The reason is the first that's true of `withdrawn`, `looks`, `dates` and `series`. |
| `RENAMED number designer old new` | That designer has renamed a book that resembles one of yours. You get one, however many of yours it resembles, and it always has both names. Earlier notices keep the old name. |
| `MISSED count` | Only your latest 2,000 unseen notices are kept, and this many were dropped. `LIST` shows where things stand. |

`yours` and `theirs` name the two books. Both are left off when both are `-`, in an `ALIKE`, an `APART` and a `LIST`. One change's notices may come in any order.

A refusal is `ERR word`.
- The connection stays open after `bad_name`, `bad_date`, `bad_grid`, `bad_number`, `no_such_notice`, `no_such_book` (for `BOOK name LIST`, `RENAME`, or `SERIES` without a draft), `name_taken` (for a `RENAME` to the name of another of your books), `too_many_books` (you may have 50) and `too_many_drafts` (the broker has room for 2,000 books). A book can still be revised or renamed at either limit.
- It closes after `hello_first`, `bad_token`, `try_later`, `unknown_command`, `too_long`, `superseded`, `too_many_connections` and `down`.

### Sending a change again
After `down` or no reply, a change may or may not have been saved. **It's only safe to send again if it's your one unanswered change,** on all of your connections. Then, if nothing else has changed meanwhile, it leaves every book and every inbox as sending it once would. A rename that's sent again gets `no_such_book` if the first one was saved. So wait for each change's reply before you send the next.

Don't send several again, since the broker can't tell a resent line from one that's meant. If `BOOK dune WITHDRAW` and `BOOK dune-2 RENAME dune` were both saved, sending them again withdraws the book that you meant to keep. A swap of two names undoes itself. To recover after several:
1. Sign in on a new connection, and wait for the reply.
2. Send `BOOK unused WITHDRAW`, with a name that's in none of those changes and that none of your books has, and wait for its `OK`. That changes no book, but it supersedes your earlier connections, so nothing from them can land later.
3. Send `BOOKS`, and see which changes were made.
4. Send those that are still needed, one at a time.

`BOOKS` doesn't show grids. If it can't tell you whether a draft was saved, or which of two books has a name, send the series and the draft that each name should have.

### Several connections
Your connections are ordered by when they signed in. Once a `DRAFT`, a `SERIES`, a `RENAME` or a `WITHDRAW` from one of them is accepted, even one that changes nothing, those that signed in before it are superseded, for all your books. A well-formed `DRAFT`, `SERIES`, `RENAME` or `WITHDRAW` on a superseded connection gets `ERR superseded`, changes nothing and closes it, even if it was sent earlier and was still waiting its turn. Until then that connection still gets notices, and may use `LIST`, `BOOKS` and `SEEN`. Signing in, `LIST`, `BOOKS`, `SEEN` and refused requests supersede nothing, and a new connection can always publish.

The order is that of signing in, and not of connecting or sending. So wait for the reply to `HELLO` before you send a change or open another connection. Otherwise a connection that you've dropped may sign in after its replacement, and count as the newer one.

You may hold 8 signed-in connections. When a ninth signs in, it succeeds, and the one that signed in earliest is sent `ERR too_many_connections` and closed, even if it's partway through a line. It may first finish a request that's under way, so one that's reading promptly gets its whole reply and then the error. It begins no more, even if they've already arrived, and it's closed within 5 seconds, whatever it's doing. After 4 it's cut off, and may lose what it hasn't read, or get no reply to a change that's still being saved. Connections that have ended don't count, and nor does a failed `HELLO`. Closing a connection changes no draft, and discards no notice.

A connection that isn't displaced may leave its output blocked for 60 seconds, and counts toward the 8 until that's sent. It's closed if its output is blocked for longer.

## Running the broker
`--listen` gives the address that designers connect to. There's no TLS, so keep it on a network that you trust.

`--designers` names a file in which each line has a name, a 0 and a secret token. Real tokens should be random, such as from `openssl rand -hex 16`.

`--data` names the folder where the books and notices are saved.

### The data folder
**Stop the broker cleanly before you move, copy or replace its folder by hand.** That means sending it SIGTERM or SIGINT (Ctrl-C), and waiting for it to exit with 0. If it was killed or lost power, start it and stop it cleanly first. Otherwise confirmed changes and their notices can be lost, with no error:
- If the folder is moved or replaced while the broker runs, a change can get `OK` and be saved only in the folder that was moved away.
- A copy that's made while it runs can lack changes, or be damaged.
- After a kill, data that's been cut short, as by an unfinished copy, opens without the changes that were cut off. That can be most of the books. After a clean stop, the broker refuses such data.

Data from before there were books is upgraded as the broker starts, with no notices. Each draft becomes its designer's book `-`, in no series. That start rewrites the data, so it takes about twice the usual memory, and needs free room on the disk for a second copy. Without that room the broker refuses to start, and loses nothing. An older build can't open the data afterward, so copy the folder first if you may want to go back.

Data from before there were renames opens as it is. A build from before then can't open it once a `RENAMED` notice has been saved.

### Memory and disk
To limit the broker's memory, set `STET_MEMORY`, as in `STET_MEMORY=1G tmp/main …`. Otherwise the limit is the container's, or the whole machine's. Memory is short from three quarters of the limit, so set it to twice what you expect to need. A change that finds memory short gets `ERR down` or no reply, and every confirmed change is kept. That can be a `WITHDRAW` too, since its notices take memory. Most of the memory goes on unseen notices, which `SEEN` frees.

This is roughly the most that a full broker was seen to need, with 2,000 of the largest grids, all alike, and no notice marked `SEEN`:

| Designers | Names | Memory | Disk |
|-|-|-|-|
| 40 | 12 characters | 50 MB | 300 MB |
| 40 | the longest (255 for a designer, and 40 for a book) | 100 MB | 6.5 GB |
| 2,000 | 12 characters | 450 MB | 1.5 GB |
| 2,000 | the longest | 2.2 GB | 14 GB |

Those peaks on disk come from publishing without a pause, and the broker later frees what it no longer needs. Add memory for long replies that haven't been read, at about 10 MB for each of the longest `LIST`s, or 40 MB with the longest names.

### Room for connections
Displacing a designer's earliest connections leaves room for the others, with these limits:
- A displaced connection holds a slot until it's closed. A broker with 1,024 files has 704 slots, so a designer who signs in that often in 4 seconds can fill it. Others then get `try_later`, until at most 5 seconds after the last is displaced.
- It holds its unread reply too. A designer who keeps signing in and asking for the longest `LIST` can take about 700 MB, or 2 GB with the longest names. That's freed as the connections close.
- The broker does one thing at a time, so several of the longest `LIST`s at once can make a close late by as long as they take.
- While the disk is stuck, up to 8 of a designer's displaced connections keep their slots until their changes are saved, though they've been closed.
- A connection that's refused and closed for another reason, such as `bad_token`, can hold its slot for up to 10 seconds by continuing to send.

### Changing what counts as alike
The limits of 5,000, 2,500 and 90 days are in src/cover.stet. Changing them sends no notices, even where it joins or parts two covers. So a designer may later get an `APART` with no `ALIKE` before it. Have everyone check `LIST` after such a change.
