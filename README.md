# scratch

This package is a temporary file system for the rows that a database query can't keep in memory. Such
files are usually read once, so it reuses each block as soon as the file's last reader has passed it.
A merge therefore writes its output into the blocks that its inputs leave behind, and needs little
more space than its data.

The files are on a simulated device of a fixed size, and all of the bookkeeping is in memory. Each file
belongs to a query. When the device is full, the query that holds the most blocks is canceled, and all
of its files are dropped.

It's proved that each reader gets exactly the bytes written, that a block is kept just as long as it's
needed, and that the query canceled for space is one that holds the most. A merge's peak space, the
package's memory and its speed are only tested. [What's proved](#whats-proved) and
[What's only tested](#whats-only-tested) have the details.

## Add it to a program

1. In your program's folder, run `stet add DIR local/scratch`, where DIR is this folder.
2. In your package.stet, put the indented line `may use Random` below the package's line. Each file
   system draws one random id, by which it knows its own handles, and uses `Random` for nothing else.

Your release proves the package's claims again, which takes a minute or two the first time.

## Spill rows and read them back

This program spills two sorted runs of rows, merges them into a third file, and reads that back. The
rows take 250 blocks, and the device has only two more. Put it in src/main.stet, and run
`stet run src/main.stet`.

```stet
import local/scratch { FileSystem, Query, Reader }

// Spills a thousand rows of eight bytes, which are every second number from `first`.
fn spill_run(edit files: FileSystem, query: Query, first: u64) -> Reader {
  file = files.create(query)
  for row in first..first + 2000 by 2 { files.write(file, row.le_bytes()) }
  files.finish(file)
  file.reader()
}

// Returns the next row of a finished file, or none at its end.
fn next_row(edit files: FileSystem, reader: Reader) -> u64? {
  var buffer = [u8(0); 8]
  if files.read(reader, edit buffer) == :end { return none }
  buffer.load_le64(0)
}

fn main() {
  var files = FileSystem.new(block_size: 64, block_count: 252)
  query = files.start_query()
  evens = spill_run(edit files, query, 0)
  odds = spill_run(edit files, query, 1)
  Console.print("the runs take {files.blocks_used()} blocks")

  // These two runs are merged by taking a row from each in turn.
  merged = files.create(query)
  while next_row(edit files, evens) is some(even) and next_row(edit files, odds) is some(odd) {
    files.write(merged, even.le_bytes())
    files.write(merged, odd.le_bytes())
  }

  files.finish(merged)
  Console.print("merging them peaks at {files.peak_blocks_used()} blocks")

  var count = 0
  while next_row(edit files, merged.reader()) == u64(count) { count += 1 }
  Console.print("{count} rows come back in order, leaving {files.blocks_used()} blocks")
  files.end_query(query)
}
```

It prints:

```text
the runs take 250 blocks
merging them peaks at 252 blocks
2000 rows come back in order, leaving 0 blocks
```

Merging k runs needs at most k blocks more than the runs take. So use blocks that are much smaller than
a run, since runs of a single block need nearly twice their size.

The demo is a full merge sort of a million numbers, after which a runaway join fills the device. To run
it from this folder, use `stet build demo/main.stet -o tmp/demo && tmp/demo`.

## Calls

Each of these but the first is a method of `FileSystem`.

| Call | What it does |
|-|-|
| `FileSystem.new(block_size, block_count)` | Makes the device, which takes memory only as its blocks are first used. |
| `start_query()` | Returns a new `Query`. |
| `create(query, readers = 1)` | Returns an empty `File`. Its readers are `file.reader(0)`, `file.reader(1)` and so on. |
| `add_reader(file)` | Returns a new `Reader` at the file's first byte, if that's still there. Keep the handle, as `file.reader` gives only the declared ones. |
| `write(file, bytes)` | Appends all the bytes. If no block is free, it cancels the query holding the most, which may be its own. |
| `finish(file)` | Ends the file. Call it even for a file that you give up. |
| `read(reader, edit buffer)` | Returns `:bytes(count)`, `:end`, or `:not_yet` if the reader has caught up with an unfinished file. It never waits. |
| `set_mark(reader)` | Returns a new `Mark` for the byte where the reader stands, which may be the file's end. |
| `return_to(mark)` | Moves `mark.reader` back or forward to that byte. The mark can be used again. |
| `release(mark)` | Gives up the mark, and leaves its reader where it is. It never fails, and does nothing if the mark has gone. |
| `close(reader)` | Gives up the reader's marks and the rest of the file, so that no block is kept for this reader. |
| `cancel(query)` | Drops the query's files, with their marks. |
| `end_query(query)` | Drops the query's files and forgets it. Call it for every query, even if it was canceled or its job crashed. |
| `status(query)`, `blocks_held(query)` | Say whether a query is running or why it isn't, and how much it holds. |
| `owns(query)` | Says whether this file system started the query. For the other handles, pass `file.query`, `reader.file.query` or `mark.reader.file.query`. |
| `blocks_used()`, `peak_blocks_used()`, `block_size()`, `block_count()` | Describe the device. |

**A file's memory goes only once it's finished and its readers are all closed, or its query stops.** So
to give up a file, both `finish` it and `close` its readers, in either order. Closing them frees its
blocks, but an unfinished file can still be written, so it keeps a record of about 300 bytes.

`create`, `add_reader`, `write`, `finish`, `read`, `set_mark` and `return_to` fail with `:canceled`,
`:out_of_space` or `:query_ended` once their query has stopped. Otherwise `add_reader` can fail with
`:start_gone`, `write` with `:file_finished`, and the last three with `:reader_closed`. If its reader
is open, returning to a released mark fails with `:mark_released`. Passing a handle to a file system
that didn't make it is a panic, before anything is read or changed.

A `FileSystem` has one owner. To share it between cores, make a `locked port` from it, as
tests/sharing.tests does. A panic inside that port ends the whole program, even under
`tasks.isolated`, so ask `owns` first if a handle might be another file system's.

## If a job crashes

**Nothing ends a query for you.** If a job starts one on a shared file system and then crashes, the
handle is lost, and no call can end that query. It keeps its blocks, and a healthy query that holds
more is canceled before it.

So start and end the query outside the job, and pass it in:

```stet
import local/scratch { FileSystem, Query }
import tasks

locked port Spills = FileSystem { start_query, end_query, create, write, blocks_used }

fn job(query: Query, size: Size, crashes: Bool) {
  file = Spills.create(query, 1)
  Spills.write(file, List.filled(size, u8(0)))
  Console.print("{Spills.blocks_used()} in use")
  if crashes { panic("the job has a bug") }
}

fn supervise(size: Size, crashes: Bool) {
  query = Spills.start_query()

  // This catches a crash and the job's own failures alike, so that neither skips `end_query`.
  tasks.isolated(() => job(query, size, crashes)) catch _ {
    Console.print("the job didn't finish")
  }

  Spills.end_query(query)
  Console.print("{Spills.blocks_used()} in use")
}

fn main() {
  with Spills = FileSystem.new(block_size: 4, block_count: 64) {
    supervise(100, crashes: true)
    supervise(100, crashes: true)
    supervise(160, crashes: false)
  }
}
```

It prints:

```text
25 in use
the job didn't finish
0 in use
25 in use
the job didn't finish
0 in use
40 in use
0 in use
```

## Several readers

A file declares how many readers it has, and each of them gets all of its bytes. A block is kept until
they have all passed it, so close any reader that you turn out not to need.

```stet
import local/scratch { FileSystem }

fn main() {
  var files = FileSystem.new(block_size: 4096, block_count: 1024)
  query = files.start_query()

  file = files.create(query, readers: 2)
  files.write(file, "rows that didn't fit in memory")
  files.finish(file)

  var buffer = [u8(0); 512]
  while files.read(file.reader(0), edit buffer) is :bytes(count) {
    Console.print(buffer[..count].utf8_lossy())
  }

  Console.print("{files.blocks_used()} in use")  // The second reader hasn't passed the block.
  files.close(file.reader(1))
  Console.print("{files.blocks_used()} in use")
  files.end_query(query)
}
```

It prints:

```text
rows that didn't fit in memory
1 in use
0 in use
```

## Marks

A reader can mark its place, and return there as often as it likes. Until it's released, a mark keeps
the blocks that a reader standing there would, and they count as its query's. This merge join reads
the right side's equal keys again for each matching row on the left.

```stet
import local/scratch { FileSystem, Query, Reader }

data Row { key: Char, value: Char }

fn spill(edit files: FileSystem, query: Query, rows: Str) -> Reader {
  file = files.create(query)
  files.write(file, rows)
  files.finish(file)
  file.reader()
}

fn next_row(edit files: FileSystem, reader: Reader) -> Row? {
  var buffer = [u8(0); 2]
  if files.read(reader, edit buffer) == :end { return none }
  Row { key: Char(buffer[0]), value: Char(buffer[1]) }
}

fn main() {
  var files = FileSystem.new(block_size: 4, block_count: 8)
  query = files.start_query()
  left = spill(edit files, query, "1a2b2c4d")
  right = spill(edit files, query, "2w2x3y4z")

  var group = files.set_mark(right)
  while next_row(edit files, left) is some(row) {
    files.return_to(group)
    while next_row(edit files, right) is some(other) and other.key <= row.key {
      if other.key == row.key {
        Console.print("{row.key}{row.value}{other.value}")
      } else {
        // No later row can match this one, so its space can go.
        files.release(group)
        group = files.set_mark(right)
      }
    }
  }

  Console.print("{files.blocks_used()} in use")  // The mark keeps the last group.
  files.release(group)
  Console.print("{files.blocks_used()} in use")
  files.end_query(query)
}
```

It prints:

```text
2bw
2bx
2cw
2cx
4dz
1 in use
0 in use
```

## Adding a reader

`files.add_reader(file)` returns a new reader, which starts at the file's first byte and is then like
any other. The file may be finished or not, and its other readers may have begun or closed.

No block is kept in case a reader is added, so the call fails with `:start_gone` if:

- the first block has been recycled, because every reader and mark had passed it or gone
- bytes were written while the file had no open reader, since those are never stored
- the file is finished and has no open reader, since it's then forgotten, even if it was empty.

So add the reader before the others leave the first block, or be ready to produce the rows again. A
mark at the first byte keeps the call possible, but holds the whole file until it's released.

## Claim that your program never panics

Whichever calls you make on a file system's own handles, you can prove
`claim never panics except [counter.next]`. The exception is the panic for a count that passes 2^56.
Its name is part of what the package promises, and you don't need to import it.

- **These calls need the exception:** `start_query`, `add_reader`, `finish`, `read`, `close`,
  `set_mark`, `return_to` and `release`.
- **The others need none,** so a plain `claim never panics` will do.

Your code has to meet each call's conditions, which are under
[What's checked at run time](#whats-checked-at-run-time). So where a function is given a handle,
require that the file system owns it.

```stet
import local/scratch { File, FileSystem, Query }

fn write_row(edit files: FileSystem, query: Query) -> File {
  require files.owns(query)
  claim never panics

  file = files.create(query)
  files.write(file, "row")
  file
}

fn seal(edit files: FileSystem, file: File) {
  require files.owns(file.query)
  claim never panics except [counter.next]

  files.finish(file)
}

fn main() {
  var files = FileSystem.new(block_size: 4, block_count: 8)
  query = files.start_query()
  file = write_row(edit files, query)
  seal(edit files, file)
  Console.print("{files.blocks_used()} in use")
  files.end_query(query)
}
```

It prints:

```text
1 in use
```

## Time and memory

Reads and writes don't slow down with more readers or files. On one core, a small one takes about
15 ns, and large ones move several GiB a second. `add_reader` and the calls on marks take constant time
on average, apart from the blocks that they free.

Three things take longer as a program grows. `finish` looks at each of the file's marks, declared
readers and open added ones. `close` looks at that reader's marks. Running out of space looks at each
query that hasn't been ended.

The bookkeeping gives back its memory as blocks are freed, marks are released, added readers close and
files are finished and closed. It does so in any order, even while others stay, and in constant time on
average.

## What's proved

These hold for any device and any sequence of calls, with one gap. It's only tested that the handle of
an ended query never reaches a newer one. The rules rely on that if you go on using such a handle, or
those of its files, as when you end a query twice.

- **The bytes.** While a reader is open and its query is running, its reads succeed and give exactly
  the bytes written, in order, whatever is done to other files and queries. A read gives as many as
  fit, and leaves the rest of the buffer alone. It says `:end` only when a finished file has been
  read in full, and `:not_yet` only when an unfinished one has.
- **Marks.** Returning to a mark succeeds until it's released, its reader is closed or its query
  stops. The reader then gets exactly the bytes written from that place, whatever calls came between.
  No call on a mark moves another reader or mark, or raises the number of blocks in use. One that fails
  gives the reason listed under Calls, and moves nothing. A reader's marks never share a handle, even
  with one that was released.
- **Added readers.** `add_reader` succeeds exactly if the query is running, the file hasn't been
  forgotten, and it's empty or still holds its first block. The new reader gets every byte, from the
  first. The call moves no other reader or mark, and leaves the number of blocks in use as it was. If it
  fails, it gives the reason listed under Calls, and changes nothing. No two readers of a file share a
  handle, and a closed one stays closed.
- **Forgotten files.** A file is *forgotten* once it's finished and has no open reader. While its query
  runs, no call brings it back or gives its handle to a new file. So its readers and marks reach
  nothing newer either.
- **Whose blocks.** No two files ever share a block. The number in use is always the total that the
  files hold.
- **When a block is free.** Between calls, a running query's file holds a block exactly if an open
  reader or an unreleased mark has yet to pass it. A block is passed at its end, or at the end of a
  finished file.
- **Reuse.** A freed block is reused before the device stores another. So it stores just as many
  blocks as have ever been in use at once, and never more than `block_count`.
- **Canceling.** `cancel` and `end_query` free all of the query's blocks, and leave every other
  query and its bytes as they were. A canceled query holds nothing, and its `create`, `add_reader`,
  `write`, `finish`, `read`, `set_mark` and `return_to` fail with the reason, so a dropped file never
  seems complete.
- **Running out of space.** If the free blocks are enough for a write to a running query's unfinished
  file, it succeeds and cancels nobody. A write cancels a query only when it needs a block and none is
  free, and then it's one that holds the most. The blocks that the write has already taken count as
  the writer's. The reason is always `:out_of_space`. Only `write`, `cancel` and `end_query` stop a query.
- **No panics or hangs,** apart from those in the next section. Every loop ends, and every index is
  in range. test/any_calls.stet proves the claim about panics as an importer makes it, for any
  sequence of calls.

The proofs take Stet's own libraries as correct, and don't cover running out of memory. To read them,
start with stream.stet, which says what a file is. The claims on the calls in scratch.stet are written
in its terms, running_out.stet has those about a full device, and proved.stet puts them together.

## What's checked at run time

A call panics if it's given another file system's handle, or if a file is asked for a reader that it
didn't declare. File systems know their handles by a random 63-bit id, so two could share one by
chance. That each call makes this check is tested, and not proved.

Your tests get different ids too, even with generated parameters. But **two file systems that you give
identical fake randomness get the same id,** as when each is made under its own `FakeRandom.new()`. Each
then takes the other's handles for its own, and may give the wrong bytes. To avoid that, leave `Random`
alone, make them all under one fake, or give each fake its own seed, as in `FakeRandom { seed: 2 }`.

`FileSystem.new` panics if the block size or count is less than 1, and `create` if the number of readers
is negative. So check those first if they come from a setting.

`stet add` reports one call of `panic`, in `counter.next`. It's reached if a count passes 2^56: the
queries started, the blocks that a reader has passed, the blocks that a file has recycled, the marks
that have been set in a file, the readers that a file has had, the files that a query has made, or the
readers and marks that are in one block.

## What's only tested

- Tests compare generated calls with a plain model. That's how they check who loses a tie, and that
  `peak_blocks_used` returns the device's peak. The model also checks the bytes, marks, added readers,
  blocks and cancels again.
- They check that the handle of an ended query never reaches a newer one, and that file systems get
  different ids, within the limit above.
- They check a merge's peak space, the demo's sort, and that the bookkeeping gives back its memory.
- They share a file system between cores, and end the queries of jobs that crash.
- test/large.stet runs and times the package with a million marks, readers or blocks.
- test/readme.sh checks that the examples above print what's shown.
- slow/importer.sh checks that a program which adds the package can be released, with its claims
  that it never panics.

## Change the package

NOTES.md has the rules that a change must keep. scratch.stet has the public calls, workspace.stet holds
one query's files, spill.stet holds one file's blocks, and device.stet is the device.

From this folder, run `stet prove --thorough` and `stet test --thorough --scripts`. If you've changed
the code or a proof, run `sh slow/importer.sh` too, which the tests leave out because it takes over a
minute.
