# A patch that leaves out the flush before the commit block.
write data descriptor metadata
write commit
flush
announce fsync-done
write checkpoint
