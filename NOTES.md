# Notes

## Open questions
- **Does a designer work on several books at once?** The spec says that "the latest draft" is the subscription, so each designer has one draft, and a new one replaces it. Someone with two books needs two names.
- **How alike is alike, and how near is near?** The spec gives no numbers. We chose a distance of at most 5,000 out of 20,000, and at most 90 days, by looking at made-up covers. They should be tried on a real season. If they or the measures change while drafts are saved, no notice is sent for the pairs that this joins or parts.
- **Is it news when a standing resemblance changes its qualities,** say from palette to layout? We take the spec at its word, and send nothing.
- **Should drafts outlive a connection or a restart, and who may publish?** The spec is silent. Drafts and notices are saved, since a designer who is away still has to be warned, and designers sign in, so that nobody can replace another's draft.
- **May a full inbox drop a notice that nobody has read?** Rule 6 says that notices aren't lost, but only the latest 2,000 unseen ones are kept. So one designer who publishes and withdraws a lookalike 1,000 times pushes out all the other notices of someone who is away. That designer gets `MISSED`, and `LIST` still shows every standing resemblance.

## Rules that must always hold
1. The search finds exactly the covers that comparing every pair would find.
2. The distance between two covers is the same whole number in both directions.
3. A revision that leaves a resemblance standing doesn't announce it again.
4. When two covers start to look alike, both designers hear which qualities match, and both hear when they diverge.
5. I'm never warned about my own cover, or about a book that's due out far from mine.
6. A draft that was confirmed isn't lost, nor are its notices, and nobody else can replace it.

## Other rules
- An `APART` says `looks` if the looks and the dates both moved apart.
- `WITHDRAW` with no draft, and `SEEN` of a notice that was already seen, are `OK` and change nothing. `LIST` with no draft is empty, and its ties go by name.
- A designer may have several connections, and each gets their notices. A `SEEN` on one counts for all.
- A draft never expires, and any due date is accepted, even a past one.
- The designers file is read at startup, and its middle column is ignored. Removing someone from it leaves their draft standing, so withdraw that first.
- Commands are in capitals, and a blank line is an unknown command.
- A connection has 60 seconds to begin its `HELLO`, and 30 to finish a line. After signing in it may be silent forever, but it's closed if it leaves its output blocked for 60 seconds.
- A cover that's nearly plain has almost no layout, so any two such covers match in layout.
- While the disk is full, the broker still starts, lists and sends saved notices, but a change gets `ERR down`.
