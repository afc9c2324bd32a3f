# Notes

## Open questions about the spec
None.

## Rules that must always hold
1. Each reader receives exactly the bytes written, in order, from the start of the file or from the
   mark that it last returned to.
2. A block is recycled only when no open reader and no unreleased mark has yet to pass it, or its
   query is canceled or ended.
3. A block is free by the end of the call after which no open reader or unreleased mark needs it, so a
   merge needs little more space than its data.
4. Canceling a query frees everything that it owns, and nothing of any other query's.
5. A query is canceled for space only when no block is free, and it's the one holding the most.
6. A canceled query's readers get a failure, and never what looks like the end of the file.
7. A handle never reaches anything of another file system, in an importer's tests too, unless the
   program gives them identical fake randomness.
8. A file's bookkeeping shrinks as its blocks are freed, even if its readers are never closed.
9. A program that adds the package can be released.
10. While its query runs, returning to an unreleased mark succeeds, whatever else has happened.
11. Setting, returning to or releasing a mark never moves another reader or mark, takes a block or
    stops a query. If the call fails, it changes nothing.
12. A released mark's handle never reaches a newer mark.
13. Memory doesn't grow with the marks already released. Apart from the blocks that they free, the
    calls on marks don't slow down with more marks, more readers or a longer way to go.
14. Adding a reader never moves another reader or mark, takes a block or stops a query, even on a full
    device. If the call fails, it changes nothing.
15. A closed reader stays closed, and its handle never reaches a reader that's added later.
16. On average, adding a reader doesn't slow down with more readers or a longer file.
17. Adding a reader fails with `:start_gone` once the file's first bytes have gone, and for a forgotten
    file, even an empty one.
18. Memory doesn't grow with the added readers already closed, in whatever order they close.
19. A running query's memory shrinks as its files are forgotten, even while it keeps a few.
20. The handle of a forgotten file, or of one of its readers or marks, never reaches a newer one.

## Other rules
- Of the queries that tie for the most blocks, the one that started last is canceled.
- A write takes its blocks one at a time, even if it can never fit. So it may cancel other queries
  before its own.
- A partly filled block isn't passed, by a reader or a mark, until its file is finished.
- A block is kept until its last byte is passed. One spare block for each run of a merge is close
  enough to the data's size.
- Programs grant the package `Random`, which is used for the file system's id alone.
- A file may declare no readers. Writes to a file with no open reader succeed, and take no space.
- Added readers are numbered on from the declared ones, and no number is used twice. `file.readers` and
  `file.reader(number)` cover only the declared ones.
- A declared reader that has closed keeps a small record in memory until its file is forgotten or its
  query stops.
- A reader stays open at the end of its file, and gets `:end` each time. It keeps no block by then,
  apart from its marks', but a small record stays in memory until the file's readers are closed or
  its query stops.
- A file system keeps about 90 bytes for each of the most queries that it has had at once, and reuses
  that room for later ones.
- Reading into an empty buffer returns `:bytes(0)` if there's something to read.
- `finish`, `close`, `cancel` and `end_query` can be repeated. A canceled query keeps the reason that
  it was first canceled for.
