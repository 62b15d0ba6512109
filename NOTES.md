# Notes

## Open questions
None.

## Rules that must always hold
1. Every ordering that I require has a flush between its two writes, and success is never announced before what it waits for is durable.
2. No safe schedule has fewer flushes than my plan, and the chain that I'm shown has one of my own orderings for each flush.
3. An ordering is dropped just when a checksum that I declared makes it unnecessary.
4. Circular requirements get a real cycle and never a schedule. Nothing else is called a cycle.
5. Each crash that I'm shown is one that the simulated disk could produce, and it breaks one of my requirements.
6. My schedule is called safe only if no crash can break a requirement.
7. A revision has every one of my attempts and announcements, in my order, and no crash makes it lose. I'm told that no flush can help only when that's true.
8. No safe placing for my order has fewer flushes than its revision, and none with as few keeps more of mine. So revising a revision adds and removes nothing.
9. Each of a revision's reasons is one of my own requirements, and its flush is the only one in its stretch.
10. A write that I send again never counts as flushed until a flush follows its last attempt.
11. A reason that's nothing but writes' names never hides them.
12. I'm told whenever my schedule repeats a write, and only then.

## Other rules
- "A before C" is dropped just when C's checksum covers A, directly or through other checksums, and there's no way to pin an ordering. Whatever waits for C still waits for A, so declaring a checksum can add a flush.
- A plan lists dropped orderings by line, with each write once, where it first stands. An ordering that's on two lines is listed for each.
- Writes whose checksums cover each other are a cycle.
- A last round that nothing waits for, such as a checkpoint, isn't flushed.
- A schedule that leaves out a write or an announcement, or repeats an announcement, is refused as bad input.
- A write begins with its first attempt, since one that timed out may have reached the disk. So all that it waits for has to be flushed before that attempt, which is where its stretches end.
- The notes on repeated writes come ahead of the answer, even if that's a cycle. The count in `and 1,000 more` has commas. A note that can't be written doesn't change the exit code.
- A crash lists each write once. One that isn't on the disk is "not yet written" until its last attempt has been sent.
- A hopeless order gives the lines of the waiting write's first attempt and the awaited write's last.
- A plan puts each write and announcement in its earliest round, except that a checksum never goes ahead of what it covers. A hand-written schedule may put it ahead.
- Within a round, announcements are printed first, and then the writes in the order they were declared.
- Where several chains are longest, or there are several cycles, one is shown. A cycle may not be the shortest, and begins with its earliest line.
- A write's checksum of itself is accepted and changes nothing. A write that needs itself is a cycle.
- "X before C" stays if C doesn't cover X, even when X also comes before something that C covers. C then waits for all that X covers, even a write that C covers too.
- Names aren't quoted. A name is any word without a comma, colon or `#`, other than `before`, `after`, `covers` and `flush`.
- A reason's colon needs a space or a tab after it, and a `#` needs one between it and a statement's words. Inside a reason, any `#` begins a comment, so `see bug #123` is quoted as `see bug`.
- A write counts as already declared in its own line's reason, so `write a b: a` is refused. An announcement's name is an ordinary word in a reason. Any other mistake on a line is reported ahead of a reason that looks like names.
- Input has to be UTF-8, and its lines end in LF or CR LF. Other line breaks, marks that change the text's direction and control characters but tabs are refused, even in a comment. Only the first mistake is reported.
- The crash that's shown comes at the end of the earliest round that can lose, breaks the earliest line that it can, and lacks at most one of the writes that have been sent. So any other write that has only timed out so far is "on disk, though not flushed".
- Tangles of checksums, as README.md describes them, may be slow. Otherwise a million writes or attempts take seconds.
- Among the placings that rule 8 allows, a revision has the one whose first flush is latest, then its second, and so on. A flush may go inside a line. Of several flushes in a row, only the first can be kept.
- A revision's first reason is the requirement whose stretch ends first, and each next one ends first among those that start at or after the last one's end. A hopeless order is blamed on the backward stretch that ends first. Ties go to the protocol's earliest line, and then to the first name on it.
- A revision has the schedule's statements with one space between words, and without blank lines, comments or reasons. The counts in its heading have commas, but flush numbers and line numbers don't.
