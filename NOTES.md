# Notes

## Open questions
- **Which orderings does a checksum make unnecessary?** The spec doesn't say. Here "A before C" is dropped just when C's checksum covers A, directly or through other checksums. That assumes recovery ignores C unless all that it covers is intact, so whatever waits for C still waits for A. So declaring a checksum can add a flush. It also assumes that an ignored C does no harm, which is false if C overwrites the only good copy of something. The alternative is a way to mark an ordering that no checksum may drop.
- **May two writes cover each other?** Here that's a cycle, since neither checksum could be computed first. But checksums of just the payloads could be, and then no crash would lose with both writes in one round. The alternative is to plan them that way.
- **Does the last round need a flush?** Only if an announcement waits for it. A write that nothing waits for, such as a checkpoint, is left unflushed.
- **Should a schedule that leaves out a write get a crash?** Here one that leaves out or repeats a write or an announcement is refused as bad input. The alternative is to treat a missing write as never issued, and show the crash if something waits for it.

## Rules that must always hold
1. Every ordering that I require has a flush between its two writes, and success is never announced before what it waits for is durable.
2. No safe schedule has fewer flushes, and the chain that I'm shown has one of my own orderings for each flush.
3. An ordering is dropped just when a checksum that I declared makes it unnecessary.
4. Circular requirements get a real cycle and never a schedule. Nothing else is called a cycle.
5. Each crash that I'm shown is one that the simulated disk could produce, and it breaks one of my requirements.
6. My schedule is called safe only if no crash can break a requirement.

## Other rules
- A plan puts each write and announcement in its earliest round, except that a checksum never goes ahead of what it covers. A hand-written schedule may put it ahead.
- Within a round, announcements are printed first, and then the writes in the order they were declared.
- Where several chains are longest, or there are several cycles, one is shown. A cycle may not be the shortest, and begins with its earliest line.
- A write's checksum of itself is accepted and changes nothing. A write that needs itself is a cycle.
- "X before C" stays if C doesn't cover X, even when X also comes before something that C covers. C then waits for all that X covers, even a write that C covers too.
- A name is any word without a comma, colon or `#`, other than `before`, `after`, `covers` and `flush`. A block that's written twice needs two names.
- A reason's colon needs a space or a tab after it, and a `#` needs one between it and a statement's words. Inside a reason, any `#` begins a comment, so `see bug #123` is quoted as `see bug`. A colon at the end of a word always begins a reason, so `write C: D:` only declares `C`.
- Input has to be UTF-8, and its lines end in LF or CR LF. Other line breaks, marks that change the text's direction and control characters but tabs are refused, even in a comment. Only the first mistake is reported.
- The crash that's shown comes at the end of the earliest round that can lose, breaks the earliest line that it can, and loses at most one cached write.
