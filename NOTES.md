# Notes

## Open questions about the spec
None.

## Rules that must always hold
1. Each reader receives exactly the bytes written, in order, from the start of the file or from the
   mark that it last returned to.
2. A block is kept for as long as an open reader or an unreleased mark has yet to pass it, unless its
   query stops. It's free by the end of the call after which none has, so a merge needs little more
   space than its data.
3. Canceling a query frees everything that it owns, and nothing of any other query's. Its readers then
   get a failure, and never what looks like the end of the file.
4. A query is canceled for space only when no block is free, and it's the one holding the most.
5. While its query runs, returning to an unreleased mark succeeds, whatever else has happened.
6. Adding a reader fails with `:start_gone` once the file's first bytes have gone, and for a forgotten
   file, even an empty one.
7. Adding a reader, or setting, returning to or releasing a mark, never moves another reader or mark,
   takes a block or stops a query, even on a full device. If the call fails, it changes nothing.
8. A stale handle never reaches anything newer. A closed reader stays closed, a released mark stays
   released, and a forgotten file stays forgotten, with its readers and marks.
9. A handle never reaches anything of another file system, in an importer's tests too, unless the
   program gives them identical fake randomness.
10. The bookkeeping gives back its memory as blocks are freed, marks are released, added readers close
    and files are forgotten. That holds in any order, and while other readers, marks and files stay.
11. On average, adding a reader and the calls on marks don't slow down with more readers, more marks or
    a longer file, apart from the blocks that they free.
12. A program that adds the package can be released, with the claims of rule 13 too.
13. A program can say `claim never panics except [counter.next]`, in just those words, whichever calls
    it makes on its file system's own handles. Only `start_query`, `add_reader`, `finish`, `read`,
    `close`, `set_mark`, `return_to` and `release` need the exception.

## Other rules
- Of the queries that tie for the most blocks, the one that started last is canceled.
- A write takes its blocks one at a time, even if it can never fit. So it may cancel other queries
  before its own.
- A file may declare no readers. Writes to a file with no open reader succeed, and take no space.
- Added readers are numbered on from the declared ones, and don't count in `file.readers`.
- A reader stays open at the end of its file, and gets `:end` each time.
- A declared reader that has closed keeps a small record in memory until its file is forgotten or its
  query stops.
- A file system keeps about 90 bytes for each of the most queries that it has had at once, and reuses
  that room for later ones.
- Reading into an empty buffer returns `:bytes(0)` if there's something to read.
- `finish`, `close`, `cancel` and `end_query` can be repeated. A canceled query keeps the reason that
  it was first canceled for.
