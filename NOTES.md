# Notes

## Rules that must always hold
1. The search finds exactly the covers that comparing every pair would find.
2. The distance between two covers is the same whole number in both directions.
3. When two books start to be alike, both designers hear which qualities match, and both hear when they no longer are. A revision that leaves a resemblance standing doesn't announce it again, even if it changes which qualities match.
4. Nobody gets an `ALIKE` for two books that are by one designer, in one series, or due out far apart.
5. A draft or a series that was confirmed isn't lost, and nobody else can replace it. A notice is kept until it's seen or 2,000 later ones push it out, and then its reader is told how many they missed. This needs the broker to be stopped cleanly before its folder is moved, copied or replaced by hand.
6. Once my `DRAFT`, `SERIES`, `RENAME` or `WITHDRAW` is confirmed, nothing from a connection that I signed in on earlier can undo it.
7. However many connections another designer signs in on and leaves idle, I can still sign in, publish and hear. Their displaced connections, read or unread, can't keep me from signing in for more than 5 seconds after the last is displaced, except that a stuck disk can tie up 8 slots for each designer until it answers. README.md gives the other limits that remain.
8. A change to one of my books leaves every other book as it was, and sends no notice that isn't about that book.
9. A renamed book has the same draft, date, series and lookalikes as before. Everyone who has a lookalike of it hears of the new name once, and nobody gets an `ALIKE` or an `APART` for a rename.
10. Sending my one unanswered change again leaves every book and every inbox as sending it once would, if nothing else has changed meanwhile.

## Other rules
Books:
- Covers that are plain, or have only a fine pattern, all match in layout. So plain white and plain pale yellow are alike, and fine upright stripes are at distance 0 from fine level ones.
- Any due date is accepted, even a past one.
- Anyone may put their own book in any series. If an `ALIKE` for two books is still unseen when they join one series, it stays in the inbox, and an `APART` follows it.
- A book never goes away by itself, even if its designer leaves the designers file, since a slip in that file mustn't lose anyone's work. It still raises notices, and takes one of the 2,000 places.

Requests:
- Commands are in capitals. A blank line is an unknown command, and so is a line that isn't UTF-8, even if the bad bytes are in a name.
- A `SEEN` of a notice that was already seen is `OK`, and changes nothing. Plain `LIST` with no books is empty.
- `name_taken` comes after `no_such_book`. `superseded` comes before both, and is given even if the broker has no room for the draft, or its disk has failed.
- The longest `LIST` has 97,500 lines, and is built whole. That holds up other requests for a tenth of a second, or half a second with the longest names. If memory is too short for it, its connection is closed with no reply.

Connections:
- The designers file is read at startup, and its middle column is ignored.
- A connection has 60 seconds to begin its `HELLO`, and 30 to finish a line. After signing in it may be silent forever.
- Each of a designer's connections gets their notices. A `SEEN` on one counts for all.
- A superseded connection counts toward the 8, and so does one that hung up while its request is still under way.

The disk:
- At most 8 of a designer's changes wait for the disk at once. Another waits its turn, and isn't made if its connection is cut off first.
- While the disk is full, the broker still lists and sends saved notices, and starts unless it has to upgrade its data, but a change gets `ERR down`. Renaming a book to the name that it has, or withdrawing one that isn't there, writes nothing and is still `OK`.
