# Reviews

## 2027-01-08, at 272ddef
**No bug found.**

### Tried
- The 16 given cases, and 38,000 random protocols of up to 250 writes, against a model written for this review. It compared plans, cycles, verdicts, crashes, hopeless orders and revisions, with repeated attempts, shared checksums, ties and runs of flushes. Each plan and revision was fed back in. Nothing differed.
- Names that look like keywords, Unicode and invisible characters, CR LF, byte order marks, bad UTF-8, and statements inside comments and reasons.
- Files that were empty, doubled, swapped, cut short at each byte, replaced during a run or reached through a link, closed input and output, and a full disk.
- A million writes, a million attempts, and 2 GiB files. README's figures for those that it times are about right. I didn't time its random tangle. A 2 GiB schedule of a billion attempts is checked in 17 s and 8.7 GB.

### For the owner to decide
README.md or NOTES.md allows each of these, but each could hurt a user.

1. **One shared write is enough to make a long log slow.** You accepted that huge tangles may be slow. This is a plain chained log, whose header has one more checksum on it:

       awk 'BEGIN { print "write header sb f0\nchecksum sb covers header\nchecksum f0 covers header"
         for (i = 1; i < 1000000; i++)
           print "write f" i "\nchecksum f" i " covers f" i-1 "\nneed header before f" i }' > log

   `plan log` takes 53 s. Without the second line it takes 0.5 s, and so it does if the first is `write header f0 sb`. A chain of commits that each cover one header takes 0.7 s for 100,000, and 56 s for a million. Should these take seconds?
2. **Two names for one block aren't ordered.** README.md says to use two names, but a protocol can't say that they share a block. With `write v1 v2` and `announce ok after v2`, the plan has both in one round, so v1 may land last and undo the announced v2. Should README.md tell users to add `need v1 before v2`?
3. **An attempt that timed out is assumed never to land late.** This is the open question in NOTES.md. Add that `need`, and `write v1 v1`, `flush`, `write v2`, `flush`, `announce ok` is called safe. If the first v1 can still land, it undoes v2.
4. **A colon at the end of a name hides the rest of its line.** With `write C:`, `write D:` and `announce ok after C: D:`, the schedule `write C:`, `flush`, `announce ok`, `write D:` is called safe, since `D:` was read as a reason. In a schedule, `write c: a` hides a repeated attempt of `a` in the same way. Should a reason made only of declared names be refused?
5. **A protocol that's cut short can pass as whole.** If `write a b`, `need a before b` loses its last line, `revise` removes the flush between the two, with exit code 0. Should a protocol with no requirements get a warning?
6. **A crash can count as losing though recovery would ignore the early write.** With `write d x c`, `checksum x covers d`, `checksum c covers d` and `need x before c`, the schedule `write x`, `flush`, `write d c` is unsafe because "c is on the disk, but d isn't". Recovery would ignore that c. This errs toward an extra flush. Is that wanted?

I also tried three gaps that you've already settled, and they behave as NOTES.md says: a checksum on the only superblock, checksums that cover each other, and a last flush that nothing waits for.

## 2027-01-08, at f4016f7
**No bug found.** This review looked where the one above didn't.

### Tried
- Tie rules and printed text at large sizes: 419 random protocols of 500 to 500,000 writes, with shuffled lines, repeated names, shared checksums and writes sent again. Each revision and hopeless order matched a new model byte for byte. Plans' rounds and dropped lists matched too, as did `check`'s verdict on each order that could be revised.
- Every Unicode character in a name, a reason and a comment, with the plan fed back in. Each was kept whole or refused. Beyond what NOTES.md lists, only the private-use U+10FE80 to U+10FEFF are refused.
- README's four sample outputs, missing and extra arguments, and file names that look like options, hold escapes or aren't UTF-8.
- Slow and non-blocking pipes, sockets, a terminal, a reset or hangup in the middle of the input, signals, and limits on file size, stack and memory. No run that lost input or output exited with 0 or 1. Running out of memory exits with 102, which README doesn't list.
- 17 large inputs under all three commands, most with a million writes: among them trees and rings of checksums, a million announcements and nearly equal names. Each took up to 4 s, apart from gap 7 below. Also names of 500 MiB, and a revision of 4.6 GB.

### For the owner to decide
These are numbered on from the six above, which are still open.

7. **Small, unrelated transactions can be quadratic too.** This is like gap 1, but has no chain, and no transaction shares a write with another. Each has two commit blocks that cover one record:

       seq 250000 | sed 's/.*/write d& r& a& b&\nchecksum r& covers d&\nchecksum a& covers r&\nchecksum b& covers r&\nneed d& before a&\nneed d& before b&/' > mirrored

   `plan mirrored` took 8 to 17 s for this million writes, and 258 s for four million. If each commit block also lists its `d`, four million get the same plan in 3.6 s. README allows this, and a million writes still take seconds. Is it the "huge tangle" that you accepted?
8. **All writes are assumed to go to one disk.** README's three assumptions don't include that, though an external journal breaks it. With `write log page` and `need log before page`, the schedule `write log: on sda`, `flush: sdb`, `write page: on sdb` is called safe. `flush sdb`, without the colon, is refused. Should README say that a `flush` has to reach every device?
9. **No report says that it took a repeated name for a retry.** README warns that different contents need two names, but a copied trace can easily break that. With `write sb` and `announce ok after sb`, take `write sb: dirty`, `flush`, `write sb: clean`, `flush`, `announce ok`. `revise` removes the first flush without a warning, and then the dirty copy could land last. The ticket keeps the reports' wording. Should a note on standard error name the writes that were taken as sent again?
10. **A record can't hold a checksum of data that it must precede.** An intent log does that, so that recovery can tell whether the data arrived. `write intent data`, `need intent before data` and `checksum intent covers data` get "No schedule is possible", though one flush would serve such a log. That follows from what `checksum` means here. Should README say to leave out a checksum whose holder counts even when it fails?
