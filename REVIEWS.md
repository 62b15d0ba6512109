# Reviews

## 2027-01-08, at 272ddef
**No bug found.**

### Tried
- The 16 given cases, and 38,000 random protocols of up to 250 writes, against a model written for this review. It compared plans, cycles, verdicts, crashes, hopeless orders and revisions, with repeated attempts, shared checksums, ties and runs of flushes. Each plan and revision was fed back in. Nothing differed.
- Names that look like keywords, Unicode and invisible characters, CR LF, byte order marks, bad UTF-8, and statements inside comments and reasons.
- Files that were empty, doubled, swapped, cut short at each byte, replaced during a run or reached through a link, closed input and output, and a full disk.
- A million writes, a million attempts, and 2 GiB files. README's figures for those that it times are about right. I didn't time its random tangle. A 2 GiB schedule of a billion attempts is checked in 17 s and 8.7 GB.

### For the owner to decide
README.md or NOTES.md allows each of these, but each could hurt a user.

1. **One shared write is enough to make a long log slow.** You accepted that huge tangles may be slow. This is a plain chained log, whose header has one more checksum on it:

       awk 'BEGIN { print "write header sb f0\nchecksum sb covers header\nchecksum f0 covers header"
         for (i = 1; i < 1000000; i++)
           print "write f" i "\nchecksum f" i " covers f" i-1 "\nneed header before f" i }' > log

   `plan log` takes 53 s. Without the second line it takes 0.5 s, and so it does if the first is `write header f0 sb`. A chain of commits that each cover one header takes 0.7 s for 100,000, and 56 s for a million. Should these take seconds?
2. **Two names for one block aren't ordered.** README.md says to use two names, but a protocol can't say that they share a block. With `write v1 v2` and `announce ok after v2`, the plan has both in one round, so v1 may land last and undo the announced v2. Should README.md tell users to add `need v1 before v2`?
3. **An attempt that timed out is assumed never to land late.** This is the open question in NOTES.md. Add that `need`, and `write v1 v1`, `flush`, `write v2`, `flush`, `announce ok` is called safe. If the first v1 can still land, it undoes v2.
4. **A colon at the end of a name hides the rest of its line.** With `write C:`, `write D:` and `announce ok after C: D:`, the schedule `write C:`, `flush`, `announce ok`, `write D:` is called safe, since `D:` was read as a reason. In a schedule, `write c: a` hides a repeated attempt of `a` in the same way. Should a reason made only of declared names be refused?
5. **A protocol that's cut short can pass as whole.** If `write a b`, `need a before b` loses its last line, `revise` removes the flush between the two, with exit code 0. Should a protocol with no requirements get a warning?
6. **A crash can count as losing though recovery would ignore the early write.** With `write d x c`, `checksum x covers d`, `checksum c covers d` and `need x before c`, the schedule `write x`, `flush`, `write d c` is unsafe because "c is on the disk, but d isn't". Recovery would ignore that c. This errs toward an extra flush. Is that wanted?

I also tried three gaps that you've already settled, and they behave as NOTES.md says: a checksum on the only superblock, checksums that cover each other, and a last flush that nothing waits for.
