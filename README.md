# Lookalike Cover Notices
A TCP broker for book cover designers. You publish each book's draft as a small grid of colors, and that's also your subscription. When someone else's draft for around the same date starts to resemble yours, you both hear which qualities match, and you both hear again when they diverge.

## Running it
Build it with `stet build`, which writes tmp/main. Each line of the designers file has a name, a 0 and a secret token. Real tokens should be random, such as from `openssl rand -hex 16`.

    printf 'ann 0 the-secret-token-of-ann\nbo 0 the-secret-token-of-bo\n' > tmp/designers
    tmp/main --listen 127.0.0.1:9000 --designers tmp/designers --data data

There's no TLS, so keep it on a network that you trust. Connect with something like `nc 127.0.0.1 9000`. Here `>` is what a designer types:

    ann> HELLO the-secret-token-of-ann
    ann  OK ann
    ann> DRAFT 2027-09-14 102040,f0e0c0 102040,102040 102040,102040
    ann  OK
    bo>  HELLO the-secret-token-of-bo
    bo   OK bo
    bo>  DRAFT 2027-10-05 142444,f8e8c0 102040,102040 0c1c3c,102040
    bo   OK
    bo   ALIKE 1 ann 2027-09-14 palette,layout 311
    ann  ALIKE 1 bo 2027-10-05 palette,layout 311
    bo>  DRAFT 2027-10-05 c02000 c02000 ffd040
    bo   OK
    bo   APART 2 ann looks
    ann  APART 2 bo looks
    ann> SEEN 2
    ann  OK

### The data folder
**Stop the broker cleanly before you move, copy or replace its folder by hand.** That means sending it SIGTERM or SIGINT (Ctrl-C), and waiting for it to exit with 0. If it was killed or lost power, start it and stop it cleanly first. Otherwise confirmed changes and their notices can be lost, with no error:
- If the folder is moved or replaced while the broker runs, a change can get `OK` and be saved only in the folder that was moved away.
- A copy that's made while it runs can lack changes, or be damaged.
- After a kill, data that's been cut short, as by an unfinished copy, opens without the changes that were cut off. That can be most of the books. After a clean stop, the broker refuses such data.

Data from before there were books is upgraded as the broker starts, with no notices. Each draft becomes its designer's book `-`, in no series. That start rewrites the data, so it takes about twice the usual memory, and needs free room on the disk for a second copy. Without that room the broker refuses to start, and loses nothing. An older build can't open the data afterward, so copy the folder first if you may want to go back.

Data from before there were renames opens as it is. A build from before then can't open it once a `RENAMED` notice has been saved.

### Memory and disk
To limit the broker's memory, set `STET_MEMORY`, as in `STET_MEMORY=1G tmp/main …`. Otherwise the limit is the container's, or the whole machine's. Memory is short from three quarters of the limit, so set it to twice what you expect to need. A change that finds memory short gets `ERR down` or no reply, and every confirmed change is kept. That can be a `WITHDRAW` too, since its notices take memory. Most of the memory goes on unseen notices, which `SEEN` frees.

This is roughly the most that a full broker was seen to need, with 2,000 of the largest grids, all alike, and no notice marked `SEEN`:

| Designers | Names | Memory | Disk |
|-|-|-|-|
| 40 | 12 characters | 50 MB | 300 MB |
| 40 | the longest (255 for a designer, and 40 for a book) | 100 MB | 6.5 GB |
| 2,000 | 12 characters | 450 MB | 1.5 GB |
| 2,000 | the longest | 2.2 GB | 14 GB |

Those peaks on disk come from publishing without a pause, and the broker later frees what it no longer needs. Add memory for long replies that haven't been read, at about 10 MB for each of the longest `LIST`s, or 40 MB with the longest names.

## The protocol
| Request | Reply | Meaning |
|-|-|-|
| `HELLO token` | `OK name` | Signs in. It has to be the first line. |
| `BOOK name DRAFT yyyy-mm-dd row row …` | `OK` | Creates that book of yours, in no series, or replaces its draft and keeps its series. The date is the day that it's due out. A row is `rrggbb` colors joined by commas. Each side of the grid has 1 to 64 cells. |
| `BOOK name SERIES series` | `OK` | Puts the book in that series, or in none for `-`. |
| `BOOK name SERIES series DRAFT yyyy-mm-dd row row …` | `OK` | Does both as one change, with no notice about a state in between. |
| `BOOK old RENAME new` | `OK` | Gives your book `old` the name `new`, and frees the old name. It keeps its draft, date, series and lookalikes. The new name may be `-`, but not the name of another of your books. Renaming a book to the name that it has is a change that sends no notice. |
| `BOOK name WITHDRAW` | `OK` | Removes the book, if you have it, and forgets its series. |
| `BOOK name LIST` | `OK n`, then n lines of `designer due qualities distance yours theirs` | Gives the books that resemble this one now. They go closest first, and then by designer, your book and their book, in byte order. |
| `DRAFT yyyy-mm-dd row row …` and `WITHDRAW` | `OK` | Act on your book named `-`. |
| `LIST` | As for `BOOK name LIST` | Covers all your books, with a line for each alike pair. |
| `BOOKS` | `OK n`, then n lines of `name due series count` | Gives your books, by due date and then name. The count is of a book's lookalikes, and no series is `-`. |
| `SEEN number` | `OK` | Discards your notices up to and including that one. |

Book and series names have 1 to 40 characters from `a-z`, `0-9` and `-`. Ann's `dune` and Bo's `dune` are different books, but a series is shared by all who name it.

Notices arrive between replies, and you have one inbox for all your books. Books, their series and notices are saved, so you can disconnect. Each new connection gets the notices that you haven't marked `SEEN`, with the numbers that they had before.

| Notice | Meaning |
|-|-|
| `ALIKE number designer due qualities distance yours theirs` | That designer's book has started to resemble one of yours. The qualities are `palette`, `layout` or `palette,layout`. |
| `APART number designer reason yours theirs` | It no longer does. The reason is the first that's true of `withdrawn`, `looks`, `dates` and `series`. |
| `RENAMED number designer old new` | That designer has renamed a book that resembles one of yours. You get one, however many of yours it resembles, and it always has both names. Earlier notices keep the old name. |
| `MISSED count` | Only your latest 2,000 unseen notices are kept, and this many were dropped. `LIST` shows where things stand. |

`yours` and `theirs` name the two books. Both are left off when both are `-`, in an `ALIKE`, an `APART` and a `LIST`. One change's notices may come in any order.

A refusal is `ERR word`. The connection stays open after `bad_name`, `bad_date`, `bad_grid`, `bad_number`, `no_such_notice`, `no_such_book` (for `BOOK name LIST`, `RENAME`, or `SERIES` without a draft), `name_taken` (for a `RENAME` to the name of another of your books), `too_many_books` (you may have 50) and `too_many_drafts` (the broker has room for 2,000 books). A book can still be revised or renamed at either limit. It closes after `hello_first`, `bad_token`, `try_later`, `unknown_command`, `too_long`, `superseded`, `too_many_connections` and `down`.

### Sending a change again
After `down` or no reply, a change may or may not have been saved. **It's only safe to send again if it's your one unanswered change,** on all of your connections. Then, if nothing else has changed meanwhile, it leaves every book and every inbox as sending it once would. A rename that's sent again gets `no_such_book` if the first one was saved. So wait for each change's reply before you send the next.

Don't send several again, since the broker can't tell a resent line from one that's meant. If `BOOK dune WITHDRAW` and `BOOK dune-2 RENAME dune` were both saved, sending them again withdraws the book that you meant to keep. A swap of two names undoes itself. To recover after several:
1. Sign in on a new connection, and wait for the reply.
2. Send `BOOK unused WITHDRAW`, with a name that's in none of those changes and that none of your books has, and wait for its `OK`. That changes no book, but it supersedes your earlier connections, so nothing from them can land later.
3. Send `BOOKS`, and see which changes were made.
4. Send those that are still needed, one at a time.

`BOOKS` doesn't show grids. If it can't tell you whether a draft was saved, or which of two books has a name, send the series and the draft that each name should have.

### Several connections
Your connections are ordered by when they signed in. Once a `DRAFT`, a `SERIES`, a `RENAME` or a `WITHDRAW` from one of them is accepted, even one that changes nothing, those that signed in before it are superseded, for all your books. A well-formed `DRAFT`, `SERIES`, `RENAME` or `WITHDRAW` on a superseded connection gets `ERR superseded`, changes nothing and closes it, even if it was sent earlier and was still waiting its turn. Until then that connection still gets notices, and may use `LIST`, `BOOKS` and `SEEN`. Signing in, `LIST`, `BOOKS`, `SEEN` and refused requests supersede nothing, and a new connection can always publish.

The order is that of signing in, and not of connecting or sending. So wait for the reply to `HELLO` before you send a change or open another connection. Otherwise a connection that you've dropped may sign in after its replacement, and count as the newer one.

You may hold 8 signed-in connections. When a ninth signs in, it succeeds, and the one that signed in earliest is sent `ERR too_many_connections` and closed, even if it's partway through a line. It may first finish a request that's under way, so one that's reading promptly gets its whole reply and then the error. But it's closed within 5 seconds, whatever it's doing. After 4 it's cut off, and may lose what it hasn't read, or get no reply to a change that's still being saved. Connections that have ended don't count, and nor does a failed `HELLO`. Closing a connection changes no draft, and discards no notice.

A connection that isn't displaced may leave its output blocked for 60 seconds, and counts toward the 8 until that's sent. These limits remain:
- A displaced connection holds a slot until it's closed. A broker with 1,024 files has 704 slots, so a designer who signs in that often in 4 seconds can fill it. Others then get `try_later`, until at most 5 seconds after the last is displaced.
- It holds its unread reply too. A designer who keeps signing in and asking for the longest `LIST` can take about 700 MB, or 2 GB with the longest names. That's freed as the connections close.
- The broker does one thing at a time, so several of the longest `LIST`s at once can make a close late by as long as they take.
- While the disk is stuck, up to 8 of a designer's displaced connections keep their slots until their changes are saved, though they've been closed.
- A connection that's refused and closed for another reason, such as `bad_token`, can hold its slot for up to 10 seconds by continuing to send.

## What counts as alike
- **Palette** is how much of the cover is near each of 27 reference colors.
- **Layout** is how much lighter or darker than the cover's average each of 6 by 9 zones is.

Two palettes differ by a whole number from 0 to 10,000, and so do two layouts. The distance is the sum. Two books are alike if their distance is at most 5,000 and they're due within 90 days of each other, unless they're by one designer or in one series. A quality matches if it differs by at most 2,500. The search uses a vantage-point tree over both looks and dates.

Colors are taken as sent, so two covers that you'd call the same may raise no warning:
- **Two blacks are two colors.** Nine rows of `000000` with the third `ffffff` aren't like the same white bar on `231f20`, which is printer's black. A grid can't say whether charcoal was meant as black.
- **Shrinking blends fine detail into new colors.** `000000,ffffff,000000,ffffff ffffff,ffffff,ffffff,ffffff` isn't like itself at half the width, `808080,808080 ffffff,ffffff`.

So **agree on one black and one grid size** with the other designers, and use them in every draft.

Changing those three limits in the code sends no notices, even where it joins or parts two covers. So a designer may later get an `APART` with no `ALIKE` before it. Have everyone check `LIST` after such a change.

## What's proved, and what isn't
These are proved for any covers:
- Measuring a grid never panics, and gives the palette and the layout that a plain formula does. Whether those capture how a cover looks is only tested, on examples.
- The distance is the same whole number in both directions, and so are the verdict and the matching qualities. Lookalikes always have a quality that matches.
- A search of the tree finds exactly the covers in it that comparing each one would find. It skips each branch that's too far away to hold a lookalike. That this makes it fast is only tested.

These are proved for every change that the broker can make, including any that's added later:
- The tree has each book's latest cover once, with its series, and no other cover.
- A change revises or renames at most one book, and leaves every other as it was. Each notice that it gives is about that book. (A revision is a new draft, a change of series or a withdrawal.)
- When a revision starts or ends a resemblance, each of the two designers is given one notice. A revision gives no other notices, and none at all if it leaves its book as it was. So a standing resemblance isn't announced again, and nobody is given an `ALIKE` for two books that are then by one designer, in one series or due far apart.
- An `ALIKE` or an `APART` names the other designer and both books. An `ALIKE` has the other book's date, and the right qualities and distance. An `APART` has the right reason.
- A renamed book has the same draft, date, series and lookalikes, and never takes the place of another. Each designer who has a lookalike of it is given one `RENAMED`, with its designer and both names. A rename gives no other notices, so there's no `ALIKE` or `APART`, and its own designer gets none.
- Each notice goes into its reader's inbox once, under their next number. It stays there unchanged until it's marked `SEEN` or 2,000 later ones crowd it out. A seen notice never returns, and no number is used twice. That one revision can't bring more than 2,000 is only tested.
- A change that's made for one designer can't change another's books, or mark another's notices as seen. This is also checked at run time, on every change, as is that the tree has as many covers as there are books.
- A superseded connection stays superseded, and a change that's made for one designer supersedes none of another's connections.

These are proved of each request, once it's been parsed:
- It makes no change but the one that it asks for, and only succeeds once that's saved. Nothing but a `SEEN` marks a notice as seen.
- A draft that's accepted is that book's latest, and the book keeps its series unless one is given. There's room for it unless it would be the designer's 51st book or the broker's 2,001st. `SERIES` changes just the series, and is refused if there's no such book. `WITHDRAW` removes the book. None of them touches another book.
- `RENAME` gives the book the name that was asked for. It's refused if there's no such book, or another of theirs has that name. Being at the limit of 50 or 2,000 books doesn't stop it. A refusal changes nothing, and a rename to the same name changes no book and gives no notice.
- A `DRAFT`, a `SERIES`, a `RENAME` or a `WITHDRAW` that's accepted supersedes just the designer's connections that signed in earlier. One from a superseded connection is refused and changes nothing. A connection keeps its place in that order. It's only tested that it takes its place before `HELLO` is answered, and that the order begins again at a restart.
- `SEEN` takes any number up to their last notice, and marks nothing past the number that it names.
- `LIST` has each alike pair once, for all their books or for the one that it names, and no others. They're in the order given above. It's refused if it names a book that they don't have.
- `BOOKS` has each of their books once, in order, with the right date, series and count.
- A connection reads only its own designer's inbox. Each read takes the waiting notices in order, from where the last one ended, and has the right count for `MISSED`. What it read is passed on to be sent before the connection waits again.

These are proved of a designer's connections:
- At most 8 count as signed in. One that signs in displaces only its own designer's earliest, and only if they had 8. A displaced connection begins no more requests, even those that have already arrived. That it's then closed within 5 seconds, that one which ends stops counting, and that this leaves room for other designers, is only tested.

The proofs stop here:
- They say what a request does if it succeeds, and when it must be refused. That a good request gets `OK` is only tested, and a full disk can refuse one.
- They're about one request at a time. That your one unanswered change is safe to send again, and the way to recover after several, are only tested.
- They trust the storage library to keep its tables, and to save a change whole or not at all. That confirmed drafts, series, names, notices and `SEEN`s survive crashes, power failures and a bad disk is only tested, and so is upgrading old data.
- They assume that the inboxes are read back from disk as they were saved. Nothing checks that as the broker starts.
- Parsing a request, choosing between `OK` and `ERR`, and writing out replies and notices are only tested. So it's proved that the right notices and lists are worked out, but only tested that every line of them is sent, with the right words.
- It's only tested that a connection wakes for a new notice, and reads the newest saved state. So are signing in, the timeouts, and that a change is made for the designer whose token was given.

The whole broker is tested against a plain model that compares every pair, through reconnections and power cuts, and with several connections for each designer. test/session.py runs the built broker with 2,000 of the largest grids, test/books.py asks it for the longest `LIST` and renames a book while it's full, test/upgrade.py starts it on data from before there were books and from before renames, test/connections.py signs in more often than it has files for, test/displaced.py does so with long replies left unread, test/moving.py starts it on a copy of its folder, and test/memory.py publishes until its memory is short.
