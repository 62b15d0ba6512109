# One transaction of a journaling file system, in ordered mode.
write data descriptor metadata commit checkpoint

need descriptor metadata before commit: replay must never see half a transaction
need data before commit: a file must never show stale blocks
need commit before checkpoint: a torn checkpoint is repaired from the journal
announce fsync-done after commit: the caller relies on it
