# Notes

## Rules that must always hold
1. Every ordering that I require has a flush between its two writes, and success is never announced before what it waits for is durable. A write that I send again never counts as flushed until a flush follows its last attempt.
2. No safe schedule has fewer flushes than my plan, and the chain that I'm shown has one of my own orderings for each flush.
3. An ordering is dropped just when a checksum that I declared makes it unnecessary.
4. Circular requirements get a real cycle and never a schedule. Nothing else is called a cycle.
5. Each crash that I'm shown is one that the simulated disk could produce, and it breaks one of my requirements.
6. My schedule is called safe only if no crash can break a requirement.
7. A revision has every one of my attempts and announcements, in my order, and no crash makes it lose. I'm told that no flush can help only when that's true.
8. No safe placing for my order has fewer flushes than its revision, and none with as few keeps more of mine. So revising a revision adds and removes nothing.
9. Each requirement that a revision cites is one of my own, and its flush is the only one in its stretch.
10. A reason that's nothing but writes' names never hides them.
11. I'm told whenever my schedule repeats a write, and only then.

## Other rules
These are the ones that neither SPEC.md nor README.md gives.

### Input
- Input has to be UTF-8, and its lines end in LF or CR LF. Other line breaks, marks that change the text's direction and control characters but tabs are refused, even in a comment.
- Names aren't quoted. A name can't hold a comma, or be `before`, `after`, `covers` or `flush`.
- A reason's colon needs a space or a tab after it, and a `#` needs one between it and a statement's words. Inside a reason, any `#` begins a comment, so `see bug #123` is quoted as `see bug`. A write looks like a name even in the reason of the line that declares it, so `write a b: a` is refused, but an announcement's name is an ordinary word.
- A schedule that leaves out a write or an announcement is refused.
- Only the first mistake is reported, and any other on a line comes ahead of a reason that looks like names.

### Checksums and cycles
- "X before C" stays if C doesn't cover X, even when X also comes before something that C covers. C then waits for all that X covers, even a write that C covers too. So declaring a checksum can add a flush.
- A write's checksum of itself is accepted and changes nothing. A write that needs itself is a cycle.
- Where several chains are longest, or there are several cycles, one is shown. A cycle may not be the shortest, and begins with its earliest line.
- A hand-written schedule may put a checksum ahead of what it covers, though a plan never does.

### Answers
- Each round of a plan has its announcements first, and then its writes in the order they were declared. A last round that nothing waits for, such as a checkpoint, isn't flushed.
- A plan lists dropped orderings by line, with each write where it first stands. An ordering that's on two lines is listed for each.
- The crash that's shown comes at the end of the earliest round that can lose, and breaks the earliest line that it can. It lists each write once, and lacks at most one of those that have been sent. So any other write that has only timed out so far is "on disk, though not flushed".
- Among the placings that rule 8 allows, a revision has the one whose first flush is latest, then its second, and so on. Of several flushes in a row, only the first can be kept.
- A revision first cites the requirement whose stretch ends first, and each next one ends first among those that start at or after the last one's end. A hopeless order is blamed on the backward stretch that ends first, with the lines of the attempts at its two ends. Ties go to the protocol's earliest line, and then to the first name on it.
- A revision has the schedule's statements with one space between words, and without blank lines, comments or reasons.
- The notes on repeated writes come ahead of the answer, even if that's a cycle. A note that can't be written doesn't change the exit code.
- Counts have commas, as in a revision's heading and in `and 1,000 more`, but flush numbers and line numbers don't.
