# Notes

## Open questions
- **Is it enough for rule 8 that a stuck disk ties up only 8 slots for each designer?** The storage library can't cancel a change that's waiting for the disk. So its connection is closed in time, but keeps its slot until the disk answers. That can keep someone out for over 5 seconds only if the broker is otherwise nearly full. Ruling it out means saving outside the connections' tasks.

## Rules that must always hold
1. The search finds exactly the covers that comparing every pair would find.
2. The distance between two covers is the same whole number in both directions.
3. A revision that leaves a resemblance standing doesn't announce it again.
4. When two books start to be alike, both designers hear which qualities match, and both hear when they no longer are.
5. Nobody gets an `ALIKE` for two books that are by one designer, in one series, or due out far apart.
6. A draft or a series that was confirmed isn't lost, and nobody else can replace it. A notice is kept until it's seen or 2,000 later ones push it out, and then its reader is told how many they missed. This needs the broker to be stopped cleanly before its folder is moved, copied or replaced by hand.
7. Once my `DRAFT`, `SERIES`, `RENAME` or `WITHDRAW` is confirmed, nothing from a connection that I signed in on earlier can undo it.
8. However many connections another designer signs in on and leaves idle, I can still sign in, publish and hear. Their displaced connections, read or unread, can't keep me from signing in for more than 5 seconds after the last is displaced. README.md gives the limits that remain.
9. A change to one of my books leaves every other book as it was, and sends no notice that isn't about that book.
10. Until someone sends `BOOK` or `BOOKS`, every reply and notice is as it was before there were books.
11. A renamed book has the same draft, date, series and lookalikes as before.
12. Everyone who has a lookalike of a renamed book hears of the new name once, and nobody gets an `ALIKE` or an `APART` for a rename.
13. Sending my one unanswered change again leaves every book and every inbox as sending it once would, if nothing else has changed meanwhile.

## Other rules
- A change in the qualities of a standing resemblance, say from palette to layout, sends no notice.
- Covers that are plain, or have only a fine pattern, all match in layout. So plain white and plain pale yellow are alike, and fine upright stripes are at distance 0 from fine level ones.
- Anyone may put their own book in any series. If an `ALIKE` for two books is still unseen when they join one series, it stays in the inbox, and an `APART` follows it.
- A line that isn't UTF-8 is an unknown command, even if the bad bytes are in a name.
- `WITHDRAW` with no draft, and `SEEN` of a notice that was already seen, are `OK` and change no draft or notice. Plain `LIST` with no books is empty.
- Each of a designer's connections gets their notices. A `SEEN` on one counts for all.
- A superseded connection counts toward the 8, and so does one that hung up while its request is still under way, or that's being closed and still has output to send. One that's being closed to make room begins no more requests, even those that have already arrived.
- At most 8 of a designer's changes wait for the disk at once. Another waits its turn, and isn't made if its connection is cut off first.
- A superseded connection's `DRAFT`, `SERIES`, `RENAME` or `WITHDRAW` gets `superseded` even if the broker has no room for the draft, or its disk has failed.
- A book never goes away by itself, even if its designer leaves the designers file, since a slip in that file mustn't lose anyone's work. It still raises notices, and takes one of the 2,000 places.
- Any due date is accepted, even a past one.
- The designers file is read at startup, and its middle column is ignored.
- Commands are in capitals, and a blank line is an unknown command.
- A connection has 60 seconds to begin its `HELLO`, and 30 to finish a line. After signing in it may be silent forever, but it's closed if it leaves its output blocked for 60 seconds.
- While the disk is full, the broker still lists and sends saved notices, but a change gets `ERR down`. It still starts too, unless it has to upgrade its data, which needs free room.
- A change that finds memory short gets `ERR down` or no reply. That can be a `WITHDRAW` too, since its notices take memory.
- `name_taken` comes after `no_such_book`. To reuse a name, withdraw or rename the other book first.
- Renaming a book to the name that it has writes nothing, so it's `OK` even on a full disk.
- The longest `LIST` has 97,500 lines, and is built whole. That holds up other requests for a tenth of a second, or half a second with the longest names. If memory is too short for it, its connection is closed with no reply.
