# Where the Flushes Go
`flushes` reads a commit protocol's writes and ordering needs, places as few disk flushes as possible, and explains why each one remains.
