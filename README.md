# Where the Flushes Go
A disk may store writes in any order until it's told to flush, and flushes are slow. `flushes` is a command for people who write or review storage code, and want to know which flushes are really needed.

You describe a commit protocol: its writes, which of them must be durable before others begin, and when success is announced. The command places as few flushes as possible, and explains why each one remains. It can also check a schedule that you wrote by hand, show a crash that breaks it, and revise its flushes.

## Plan a protocol
Build the program from the top of the project:

    stet build -o tmp/flushes

This is examples/wal.protocol:

    # One transaction in a write-ahead log, whose checksums are chained.
    write frame1 frame2 commit page1 page2 log-reset

    need frame1 frame2 before commit: replay must never see half a transaction
    checksum frame2 covers frame1
    checksum commit covers frame2

    need commit before page1: the log repairs a torn page
    need commit before page2: the log repairs a torn page
    need page1 page2 before log-reset: the log is the only good copy
    announce committed after commit

`plan` prints a schedule for it:

    $ tmp/flushes plan examples/wal.protocol
    # 2 flushes, the fewest possible.
    write frame1 frame2 commit
    flush  # 1
    announce committed
    write page1 page2
    flush  # 2
    write log-reset

    # Why each flush remains. These form one chain, so no two can share a flush:
    #   flush 1: commit must be durable before page1 begins (line 8): the log repairs a torn page
    #   flush 2: page1 must be durable before log-reset begins (line 10): the log is the only good copy

    # Dropped, because the later write's checksum covers the earlier one:
    #   frame1 frame2 before commit (line 4)

The commit needn't wait for the frames, because its checksum lets recovery tell whether they arrived. If the requirements are circular, `plan` prints a cycle in place of a schedule.

Before you rely on an answer, read [Assumptions and warnings](#assumptions-and-warnings).

## Describe your own
A protocol has one statement on each line.

| Statement | Meaning |
|-|-|
| `write A B ...` | This declares writes, before any other line uses them. Their order means nothing. |
| `need A B ... before C` | A and B must be durable before C begins. |
| `checksum C covers A B ...` | C holds a checksum of A and B, and recovery ignores C unless it accepts both. So C needn't wait for them, or for what they cover, but whatever waits for C does. |
| `announce NAME after A B ...` | Success is announced only once A and B are durable. There can be several announcements. |

A statement can end with `: a reason`, which the explanations quote. `#` begins a comment. A name can hold neither, so `inode:7` and `page#1` are refused.

A colon at the end of a name begins a reason too, so `announce ok after C: D:` would only wait for `C`. In a protocol or a schedule, a reason is therefore refused if each of its words either names a write that's already declared or ends in a colon. An empty reason is accepted, and so is any reason on a `flush`.

## Check a schedule
A schedule has `write`, `flush` and `announce` lines, so a printed plan is one too. In examples/journal-faulty.schedule, the flush before the commit block is missing:

    $ tmp/flushes check examples/journal.protocol examples/journal-faulty.schedule
    Unsafe. The protocol says:
      descriptor must be durable before commit begins (line 4): replay must never see half a transaction

    Suppose the power fails just after line 3 of the schedule:
      on disk, though not flushed: data metadata commit
      lost from the cache: descriptor
      not yet written: checkpoint

    Then commit is on the disk, but descriptor isn't.

The simulated disk caches each write, and may store cached writes at any time and in any order. A flush stores them all, and a power cut loses those that are left. For a safe schedule, `check` says whether fewer flushes would do.

## Revise a schedule
`revise` leaves a schedule's writes and announcements in their order, and changes only the flushes. It uses the fewest that are safe, keeps as many of the schedule's own as it can, and otherwise puts them as late as it can, even inside a line:

    $ tmp/flushes revise examples/journal.protocol examples/journal-faulty.schedule
    # As written, the schedule is unsafe.
    # 2 flushes, the fewest for this order: 1 kept, 1 added, 0 removed.
    write data descriptor metadata
    flush  # 1, added
    write commit
    flush  # 2, kept (line 4)
    announce fsync-done
    write checkpoint

    # Why each flush remains. These don't overlap, so no two can share a flush:
    #   flush 1: descriptor must be durable before commit begins (line 4): replay must never see half a transaction
    #   flush 2: commit must be durable before fsync-done is announced (line 7): the caller relies on it

The output is a schedule too. A flush that isn't needed leaves a comment, such as `# removed: flush (line 2)`, and if reordering would save more, the heading says `# In another order, 1 would do.`

Each requirement that's cited needs a flush somewhere in its *stretch* of the schedule. That starts at the last attempt of the awaited write or of any that it covers, whichever comes last, and ends at the first attempt of what waits. If a stretch would start after its end, no flush can help, and `revise` reports that requirement in place of a schedule.

## Send a write again
A schedule can have a write any number of times, on one line or several. Each time is an *attempt*. Every attempt but the last timed out, so it may or may not have reached the disk, and no flush vouches for it. This is examples/journal-resent.schedule:

    write data descriptor metadata
    flush
    write data  # The first attempt timed out.
    write commit
    flush
    announce fsync-done
    write checkpoint

A write is only sure to be durable once a flush follows its last attempt, so the flush on line 2 does nothing for `data`:

    $ tmp/flushes check examples/journal.protocol examples/journal-resent.schedule
    flushes: examples/journal-resent.schedule:3: note: `data` is taken as the same bytes sent again
    Unsafe. The protocol says:
      data must be durable before commit begins (line 5): a file must never show stale blocks

    Suppose the power fails just after line 4 of the schedule:
      flushed: descriptor metadata
      on disk, though not flushed: commit
      lost from the cache: data
      not yet written: checkpoint

    Then commit is on the disk, but data isn't.

A write *begins* with its first attempt, so all that it waits for has to be flushed before that one. In a crash, a write that isn't on the disk is "not yet written" until its last attempt has been sent. `revise` prints every attempt where it stood, and may put a flush between two of them. An announcement can't be repeated.

The same name means the same bytes, so `check` and `revise` print a note on standard error for each write that's repeated, with the line of its second attempt. After ten, the rest get one line, such as `and 2 more`. Notes don't change the answer or the exit code.

## Assumptions and warnings
The answers, and the proofs behind them, assume four things about your system.

- **A `flush` reaches every device that the protocol writes to.** `flush: sdb` counts for all of them, since `sdb` is only a reason.
- **Recovery ignores a write unless it and all that its checksum covers are intact, and ignoring it does no harm.** So a dropped ordering never counts as broken.
- **An attempt that timed out can't still reach the disk after its write is flushed.**
- **No write undoes another that's still needed.** `flushes` doesn't know which names share a block.

It's also easy to write a protocol that doesn't say what you mean.

- **Don't declare a checksum on a write that recovery can't afford to ignore,** such as the only superblock. Its orderings after what it covers would be dropped, so a crash could leave it on the disk with a checksum that fails, and no good copy. There's no way to pin an ordering.
- **Leave out a checksum whose holder counts even when the checksum fails,** as in an intent log. With `need intent before data`, `checksum intent covers data` makes a cycle.
- **A block that's written twice with different contents needs two names, and an ordering between them.** Declare `write v1 v2`, and add `need v1 before v2`. Without that there may be no flush between them, so v1 may land last and undo v2. If v2's checksum covers v1, that ordering is dropped like any other, so leave such a checksum out.
- **Names in a reason count for nothing.** One other word is enough to get a reason accepted, even a misspelled name or a write that's only declared later. So `write c: a again` isn't an attempt of `a`.

## Input and exit codes
Either file can be `-`, for standard input.

| Code | Meaning |
|-|-|
| 0 | The answer is a plan, a safe schedule or a revision. |
| 1 | The answer is a cycle, a losing crash or an order that no flush can help. |
| 2 | The input can't be used. |
| 3 | Some of the output was lost. |
| 102 | The program ran out of memory. |
| 141 | The reader closed the pipe, as `head` does. |

## What's proved
The proofs cover how each answer is worked out. Reading your files and printing the answer are only tested. The claims are in src/commands.stet, and their terms are defined in src/terms/promises.stet. `stet prove` checks them.

A *crash* is a power cut at any point. A write survives it if a flush has followed its last attempt. Any other write that has been sent may be kept, lost or torn. A crash *loses* if a write has reached the disk, even torn, or success has been announced, while something that it waits for isn't intact. Waiting for a write includes waiting for all that its checksum covers.

**Every command:**
- An ordering is dropped just when its later write's checksum covers the earlier one, directly or through other checksums.
- A cycle is reported, in place of a schedule or a verdict, just when the requirements are circular. Checksums count as requirements here, so a ring of nothing but checksums is a cycle too.
- Once the input has been read, the command comes to an end, with an answer or a panic.

**`plan`:**
- It lists exactly the orderings that were dropped. Every other ordering has a flush between its two ends, and so has every announcement's wait. That flush also follows all that the awaited write covers.
- No crash makes a plan lose. Every schedule with fewer flushes has a crash that loses.
- The chain of reasons is made of the protocol's own requirements, each leading to the next, with one ordering for each flush and none that was dropped.
- No write or announcement could go ahead of an earlier flush, unless a checksum went ahead of what it covers. This is proved of src/planner.stet, and only tested of the command.

**`check`:**
- It calls a schedule safe just when no crash loses. The number of flushes that it says would do is the fewest that a safe schedule can have.
- In a safe schedule, nothing is attempted or announced until a flush has followed every attempt of all that it waits for, apart from dropped orderings.
- A crash example is a possible crash, and it breaks the requirement that it cites. It only calls a write flushed if a flush has followed all of its attempts, and only calls one lost once its last attempt has been sent.

**`revise`:**
- It says that no flush can help just when every placing of flushes in that order has a crash that loses. It then cites one of the protocol's requirements, whose stretch has no room for a flush.
- Otherwise its flushes make the order safe, as `check` means it. No fewer would, and no safe placing with as few keeps more of the schedule's own.
- It cites one requirement for each flush. Each is one of the protocol's own and wasn't dropped, and its flush is the only one in its stretch. The stretches don't overlap.
- It calls the schedule safe as written just when no crash loses. Its number for another order is the fewest that any safe schedule can have.

**Notes:** the attempts that are picked for them are exactly the second attempts of the repeated writes, in order. This claim is in src/repeats.stet.

**Checked on every call:** each step of a reported cycle is one of the protocol's requirements, and the last leads back to the first. If the graph library ever found a false cycle, the program would panic and not print it.

## What's only tested
No proof covers any of these:
- Your files are read as they're meant, with no requirement, attempt or flush missed, and the right reasons are refused.
- The exit codes and the printed text are right. That includes a plan's schedule, the notes, every line number, which announcements a crash lists, and that a line of dropped orderings names each write once. Exit code 102 has only been tried by hand.
- `check` counts your schedule's flushes rightly, and `revise` is right about which and how many are kept, added or removed.
- A printed revision has every attempt and announcement in your order, with the flushes where they were placed. So it's also only tested that revising a revision changes no flush.
- The rules in NOTES.md decide which crash is shown, where a cycle begins, which of several equally good placings a revision has, and which requirements it cites.
- The program doesn't panic.

On random protocols of up to six writes and three announcements, with and without writes that are sent again, the printed answers are read back and judged by a model that tries every crash, torn writes included, every shorter schedule, and every placing of flushes in a schedule's order. `stet test --scripts` runs all the tests.

## Speed
A chain of a million writes takes about 0.6 s and 210 MB to plan, 0.8 s and 260 MB to check, and about a second and 300 MB to revise. A million attempts of one write take 0.2 s.

The work is linear if no write has two checksums on it. Where some do, ordinary logs still take about a second for a million writes, and twice as long for twice as many. That goes for orderings whose two writes are a few checksums apart, and for those that share a write with many others, such as a header that every frame waits for.

**A tangle can take quadratic time.** It has writes with several checksums on them, and many orderings, between many different writes, that each take a long walk through the checksums to settle. With a million writes in all:
- If each write covers two earlier ones and waits for a third, all at random, it takes about 7 s. If those two are among the last thousand, it takes 45 s.
- Two chained logs over the same blocks take about 12 s if each frame waits for a block halfway back to the start.

Declaring writes in random order can also make a tangle, of two chained logs on one header where one's frames wait for the other's. Half a million such writes can take 9 s.

Each file can be up to 2 GiB, but memory may run out sooner. An ordering takes about 65 bytes, so a protocol of one-letter names can need over 30 times its size.
