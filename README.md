# Lookalike Cover Notices
A TCP broker for book cover designers. You publish your draft as a small grid of colors, and that's also your subscription. When someone else's draft for around the same date starts to resemble yours, you both hear which qualities match, and you both hear again when they diverge.

## Running it
Build it with `stet build`, which writes tmp/main. Each line of the designers file has a name, a 0 and a secret token. Real tokens should be random, such as from `openssl rand -hex 16`.

    printf 'ann 0 the-secret-token-of-ann\nbo 0 the-secret-token-of-bo\n' > tmp/designers
    tmp/main --listen 127.0.0.1:9000 --designers tmp/designers --data data

There's no TLS, so keep it on a network that you trust. Connect with something like `nc 127.0.0.1 9000`. Here `>` is what a designer types:

    ann> HELLO the-secret-token-of-ann
    ann  OK ann
    ann> DRAFT 2027-09-14 102040,f0e0c0 102040,102040 102040,102040
    ann  OK
    bo>  HELLO the-secret-token-of-bo
    bo   OK bo
    bo>  DRAFT 2027-10-05 142444,f8e8c0 102040,102040 0c1c3c,102040
    bo   OK
    bo   ALIKE 1 ann 2027-09-14 palette,layout 311
    ann  ALIKE 1 bo 2027-10-05 palette,layout 311
    bo>  DRAFT 2027-10-05 c02000 c02000 ffd040
    bo   OK
    bo   APART 2 ann looks
    ann  APART 2 bo looks
    ann> SEEN 2
    ann  OK

## The protocol
| Request | Reply | Meaning |
|-|-|-|
| `HELLO token` | `OK name` | Signs in. It has to be the first line. |
| `DRAFT yyyy-mm-dd row row …` | `OK` | Replaces your draft, and gives the day that the book is due out. A row is `rrggbb` colors joined by commas. Each side of the grid has 1 to 64 cells. |
| `WITHDRAW` | `OK` | Removes your draft. |
| `LIST` | `OK n`, then n lines of `designer due qualities distance` | Gives the covers that resemble yours now, closest first. |
| `SEEN number` | `OK` | Discards your notices up to and including that one. |

Notices arrive between replies. Drafts and notices are saved, so you can disconnect. Each new connection gets the notices that you haven't marked `SEEN`, with the numbers that they had before.

| Notice | Meaning |
|-|-|
| `ALIKE number designer due qualities distance` | That designer's cover has started to resemble yours. The qualities are `palette`, `layout` or `palette,layout`. |
| `APART number designer reason` | It no longer does. The reason is `looks`, `dates` or `withdrawn`. |
| `MISSED count` | Only your latest 2,000 unseen notices are kept, and this many were dropped. `LIST` shows where things stand. |

A refusal is `ERR word`. The connection stays open after `bad_date`, `bad_grid`, `bad_number`, `no_such_notice` and `too_many_drafts` (there's room for 2,000). It closes after `hello_first`, `bad_token`, `try_later`, `unknown_command`, `too_long` and `down`. After `down` or no reply, a change may or may not have been saved, and it's safe to send it again.

## What counts as alike
- **Palette** is how much of the cover is near each of 27 reference colors.
- **Layout** is how much lighter or darker than the cover's average each of 6 by 9 zones is.

Two palettes differ by a whole number from 0 to 10,000, and so do two layouts. The distance is the sum. Two designers' covers are alike if their distance is at most 5,000 and they're due within 90 days of each other. A quality matches if it differs by at most 2,500. The search uses a vantage-point tree over both looks and dates.

## What's proved, and what isn't
These are proved for any covers, once they've been measured:
- The distance is the same whole number in both directions, and so are the verdict and the matching qualities. Lookalikes always have a quality that matches.
- A search of the tree finds exactly the covers in it that comparing each one would find. Building the tree, adding a cover and removing one neither lose nor repeat any other.
- Given the tree and a designer's old and new covers, the notices worked out are one to each designer for every resemblance that starts or ends, and no others. So a standing resemblance isn't announced again, and nobody is warned about their own cover or a book that's due far from theirs. An `ALIKE` has the other designer's name and date, and the right qualities and distance.

It's checked on every change that the tree has as many covers as there are drafts.

The rest is only tested. That includes the measuring, that the tree is given each designer's latest draft (against a model that compares every pair), that it stays shallow, an `APART`'s reason, the inboxes, the protocol, signing in, and that confirmed drafts and their notices survive crashes and power failures. test/session.py runs the built broker with 2,000 of the largest grids.
