# Notes

## Open questions about the spec
- **Who is canceled when several queries tie for the most blocks?** The one that started last, since
  it has probably done the least work.
- **Should a write that can never fit cancel other queries first?** Today it can. A write takes its
  blocks one at a time, just as the same bytes would in small writes, and each time that none is
  free, the query holding the most at that moment is canceled. Canceling the writer up front would
  spare the others, but it might not be the query holding the most.
- **Has a reader passed a partly filled block once it has read all that's in it?** Only when the file
  is finished. Until then the writer may add to that block, so the file keeps it.
- **Is one spare block for each run close enough to the data's size?** A block is kept until its last
  byte is read, so 1,000 runs of one block peak at 1,982 blocks, and 1,000 runs of ten at 10,983. A
  caller can use smaller blocks or merge fewer runs at once. The package could only do better by
  reusing parts of blocks.
- **Is it acceptable that a program has to grant the package `Random`?** Two file systems that have had
  the same calls are otherwise identical, so only a random id lets one refuse the other's handles. A
  program that already uses the package has to add `may use Random`, as `stet check` will tell it.

## Rules that must always hold
1. Each reader receives exactly the bytes written, in order.
2. A block is recycled only after every declared reader has passed it or closed, or its query is
   canceled or ended.
3. A block is free as soon as its last reader has passed it or closed, so a merge needs little more
   space than its data.
4. Canceling a query frees everything that it owns, and nothing of any other query's.
5. A query is canceled for space only when no block is free, and it's the one holding the most.
6. A canceled query's readers get a failure, and never what looks like the end of the file.
7. A handle never reaches a query or a file of another file system.
8. A file's bookkeeping shrinks as its blocks are freed, even if its readers are never closed.
9. A program that adds the package can be released.

## Other rules
- A file may declare no readers. Writes to a file with no open reader succeed, and take no space.
- A reader stays open at the end of its file, and gets `:end` each time. A file's blocks are free by
  then, but a small record stays in memory until its readers are closed or its query stops.
- Reading into an empty buffer returns `:bytes(0)` if there's something to read.
- `finish`, `close`, `cancel` and `end_query` can be repeated. A canceled query keeps the reason that
  it was first canceled for.
