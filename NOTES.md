# Notes

## Open questions
- **Does a designer work on several books at once?** The spec says that "the latest draft" is the subscription, so each designer has one draft, and a new one replaces it. Someone with two books needs two names.
- **Should a connection past the limit of 8 be cut off at once if it isn't reading?** Today one whose output is blocked gets its usual 60 seconds, and one that hasn't taken all of its output gets 2, so that it can still receive `too_many_connections`. Until then it holds a slot. That's the limit of rule 8: a client that opens 704 such connections in that time fills a broker that has 1,024 files, and others get `try_later` until they close. It took a full inbox with a shrunken receive buffer or very long names. Cutting them off would lose that last line.

## Rules that must always hold
1. The search finds exactly the covers that comparing every pair would find.
2. The distance between two covers is the same whole number in both directions.
3. A revision that leaves a resemblance standing doesn't announce it again.
4. When two covers start to look alike, both designers hear which qualities match, and both hear when they diverge.
5. I'm never warned about my own cover, or about a book that's due out far from mine.
6. A draft that was confirmed isn't lost, and nobody else can replace it. A notice is kept until it's seen or 2,000 later ones push it out, and then its reader is told how many they missed.
7. Once my `DRAFT` or `WITHDRAW` is confirmed, nothing from a connection that I signed in on earlier can undo it.
8. However many connections another designer signs in on and leaves idle, I can still sign in, publish and hear.

## Other rules
- A change in the qualities of a standing resemblance, say from palette to layout, sends no notice.
- Covers that are plain, or have only a fine pattern, all match in layout. So plain white and plain pale yellow are alike, and fine upright stripes are at distance 0 from fine level ones.
- An `APART` says `looks` if the looks and the dates both moved apart.
- `WITHDRAW` with no draft, and `SEEN` of a notice that was already seen, are `OK` and change no draft or notice. `LIST` with no draft is empty, and its ties go by name.
- Each of a designer's connections gets their notices. A `SEEN` on one counts for all.
- A superseded connection counts toward the 8, and so does one that hung up while its request is still under way. One that's being closed to make room begins no more requests, even those that have already arrived.
- A superseded connection's `DRAFT` or `WITHDRAW` gets `superseded` even if the broker has no room for the draft, or its disk has failed.
- A draft never goes away by itself, even if its designer leaves the designers file, since a slip in that file mustn't lose anyone's work. It still raises notices, and takes one of the 2,000 places.
- Any due date is accepted, even a past one.
- The designers file is read at startup, and its middle column is ignored.
- Commands are in capitals, and a blank line is an unknown command.
- A connection has 60 seconds to begin its `HELLO`, and 30 to finish a line. After signing in it may be silent forever, but it's closed if it leaves its output blocked for 60 seconds.
- While the disk is full, the broker still starts, lists and sends saved notices, but a change gets `ERR down`. While memory is short, so does a `DRAFT` or a `WITHDRAW` that adds data, and `SEEN` frees some.
