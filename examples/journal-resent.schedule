write data descriptor metadata
flush
write data  # The first attempt timed out.
write commit
flush
announce fsync-done
write checkpoint
