# Notes

## Open questions
- **Does a designer work on several books at once?** The spec says that "the latest draft" is the subscription, so each designer has one draft, and a new one replaces it. Someone with two books needs two names.
- **How alike is alike, and how near is near?** The spec gives no numbers. We chose a distance of at most 5,000 out of 20,000, and at most 90 days, by looking at made-up covers. They should be tried on a real season. Covers that are plain, or have only a fine pattern, all match in layout. So plain white and plain pale yellow are alike, and fine upright stripes are at distance 0 from fine level ones.
- **Should designers hear when a change to those numbers joins or parts their covers?** Today they don't, so they may get an `APART` with no `ALIKE` before it. Tune the numbers before real drafts are saved, or have everyone check `LIST` afterward. Announcing it would take saving who was told what.
- **Is it news when a standing resemblance changes its qualities,** say from palette to layout? We take the spec at its word, and send nothing.
- **Should drafts outlive a connection or a restart, and who may publish?** The spec is silent. Drafts and notices are saved, since a designer who is away still has to be warned, and designers sign in, so that nobody can replace another's draft.
- **May a full inbox drop a notice that nobody has read?** Rule 6 says that notices aren't lost, but only the latest 2,000 unseen ones are kept. So one designer who publishes and withdraws a lookalike 1,000 times pushes out all the other notices of someone who is away. That designer gets `MISSED`, and `LIST` still shows every standing resemblance. It takes under a second. The alternative is to drop first the pairs of `ALIKE` and `APART` that cancel out, which leaves gaps in the numbers.
- **Should a connection past the limit of 8 be cut off at once if it isn't reading?** Today one whose output is blocked gets its usual 60 seconds, and one that hasn't taken all of its output gets 2, so that it can still receive `too_many_connections`. Until then it holds a slot. That's the limit of rule 8: a client that opens 704 such connections in that time fills a broker that has 1,024 files, and others get `try_later` until they close. It took a full inbox with a shrunken receive buffer or very long names. Cutting them off would lose that last line.
- **When should a draft go away by itself?** Today it never does, even once its book is out or its designer is removed from the file. It still raises notices, and takes one of the 2,000 places, a number that we chose. The alternative is to withdraw such drafts at startup.

## Rules that must always hold
1. The search finds exactly the covers that comparing every pair would find.
2. The distance between two covers is the same whole number in both directions.
3. A revision that leaves a resemblance standing doesn't announce it again.
4. When two covers start to look alike, both designers hear which qualities match, and both hear when they diverge.
5. I'm never warned about my own cover, or about a book that's due out far from mine.
6. A draft that was confirmed isn't lost, nor are its notices, and nobody else can replace it.
7. Once my `DRAFT` or `WITHDRAW` is confirmed, nothing from a connection that I signed in on earlier can undo it.
8. However many connections another designer signs in on and leaves idle, I can still sign in, publish and hear.

## Other rules
- An `APART` says `looks` if the looks and the dates both moved apart.
- `WITHDRAW` with no draft, and `SEEN` of a notice that was already seen, are `OK` and change nothing. `LIST` with no draft is empty, and its ties go by name.
- Each of a designer's connections gets their notices. A `SEEN` on one counts for all.
- A superseded connection counts toward the 8, and so does one that hung up while its request is still under way. One that's being closed to make room begins no more requests, even those that have already arrived.
- A superseded connection's `DRAFT` or `WITHDRAW` gets `superseded` even if the broker has no room for the draft, or its disk has failed.
- A draft never expires, and any due date is accepted, even a past one.
- The designers file is read at startup, and its middle column is ignored. Removing someone from it leaves their draft standing, so withdraw that first.
- Commands are in capitals, and a blank line is an unknown command.
- A connection has 60 seconds to begin its `HELLO`, and 30 to finish a line. After signing in it may be silent forever, but it's closed if it leaves its output blocked for 60 seconds.
- While the disk is full, the broker still starts, lists and sends saved notices, but a change gets `ERR down`. While memory is short, so does a `DRAFT` or a `WITHDRAW` that adds data, and `SEEN` frees some.
