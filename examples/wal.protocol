# One transaction in a write-ahead log, whose checksums are chained.
write frame1 frame2 commit page1 page2 log-reset

need frame1 frame2 before commit: replay must never see half a transaction
checksum frame2 covers frame1
checksum commit covers frame2

need commit before page1: the log repairs a torn page
need commit before page2: the log repairs a torn page
need page1 page2 before log-reset: the log is the only good copy
announce committed after commit
