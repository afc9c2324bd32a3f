# Reviews

## 2027-01-07, at 78f2ffa

**No bug was found.**

### What was tried
All of it ran in built or released programs that add the package as README.md says.

- 2.8 million generated calls of every kind, with stale handles, on devices of 1 to 2,000 blocks of 1 to
  64 bytes. Every answer, failure and count of blocks matched a model written for this review, through
  13,500 cancels for space.
- The handles of an ended query and of a forgotten file, against 4.4 billion newer ones each. Neither
  reached a newer one.
- A file of 4.4 billion blocks through a device of 64, with marks, and 5,000 MiB on the device at once.
  The bytes came back, and the larger device took 5,070 MiB of memory.
- Sliding windows of up to 131,072 marks, and a file that hovers where its bookkeeping shrinks. Neither
  slowed by more than a small factor.
- Four cores that share one device until it overflows, with added readers and marks.
- The README's merge join, on 500 pairs of inputs with many equal keys, and some empty.
- Forging a reader and copying a file system, which don't compile. Another file system's file, a block
  size or count of 0, and a negative number of readers, which panic at the call.
- Releasing an importer, with `stet release --fresh` and with test/importer.sh.

### For the owner to decide
README.md or NOTES.md names each of these, but they could hurt a user. The worst is first.

1. **`add_reader` is refused in cases that the ticket seems to want.** With blocks of 4 bytes, write
   `abcdefgh`, finish, and read 4 bytes. Adding a reader then fails with `:start_gone`, though the ticket
   says that other readers "may have begun or closed". It also fails after a write to a file with no
   reader, and for an empty file that's finished and closed. So a late branch still has to hold the whole
   file, or be ready to produce the rows again. These are the two open questions in NOTES.md.
2. **Closed readers take memory for as long as their file is remembered.** A join that rescans an 8-byte
   file, by adding a reader, reading and closing it, took 1.6 GiB for 100 million rescans, with at most
   two readers open at a time. The device's size doesn't limit this. Rescanning with a mark avoids it.
3. **A write that can never fit cancels other queries before its own.** On 8 blocks of 4 bytes, P holds 5
   and Q writes 36 bytes. Both are canceled, so P's work is lost for nothing.
4. **Each cancel for space looks at every query that hasn't been ended.** Among 20,000 queries, 10,000
   cancels took 0.3 s, but among 200,000, 100,000 took 54 s. With 100,000 canceled queries that were
   never ended, and only one running at a time, it took 10 s.
5. **A file that's been read to its end keeps about 290 bytes until its readers are closed.** A million of
   them in one query took 281 MiB, with no block in use.

### What's called proved
Each rule was read against its claims. README.md could mislead in two places:

- It said that the rules hold for any block size, and left out the panic at a size or count of 0.
- It tied the reuse of old handles to closed readers alone, but the other rules rely on it too. In a
  trial copy where `end_query` let a newer query have the same handle, all 265 claims were still proved,
  though the old handle could then reach the newer query's files. Five tests caught it.

## 2027-01-07, at 8d78579

**No bug was found.** This review looked where the one above didn't.

### What was tried
Apart from the last item, all of it ran in a program that adds the package, or in that program's tests.

- Every sequence of 7 calls, chosen from 14, on one file and a rival query: 265 million in all. They ran on
  four devices of 2 to 4 blocks, with 0 to 2 declared readers. Every answer, cancel, count of blocks and
  peak matched a new model, which did notice when a trial copy broke ties the other way.
- A million merges of 1 to 12 runs, with just one spare block for each run. They had empty runs, rows
  larger than a block, added readers and marks. None ran out of space or lost a byte.
- Three readers that follow a writer from other cores, for 200 MB through a device of 256 KiB, and a file
  that's fed from its own reader ten million times.
- 150 jobs on a shared file system, each stopped by a panic, a CPU limit or a memory limit. Ending each
  query freed all of its blocks, and another query kept its bytes.
- 1 GiB in blocks of 512 bytes to 1 GiB, a device of 2^56 blocks, and 1,025 MiB under a memory limit of
  1,200 MiB. All worked. A block size or a number of readers of 2^40 runs out of memory.
- Marks whose ids are evenly spaced, and replacing marks at random among up to 900,000. Neither took more
  than 0.7 µs a step.
- Handles as keys of a Map or a Set, which compiles, and editing their fields, which doesn't. Four million
  file systems made on four cores all had different ids.
- The package's own `stet release`, and those of its tests that can run as JavaScript (63) and Wasm (59).

### For the owner to decide
The five above still stand. README.md or NOTES.md gives the rule behind each of these but the second, and
they could hurt a user. The worst is first.

1. **A query whose handle is lost can't be ended, and a live one may be canceled in its place.** On a shared
   device of 64 blocks, two jobs each start a query, take 25 blocks and panic. A third then writes 40 blocks.
   One dead query is canceled, and then the writer, while the other dead one keeps its 25. No call lists
   the queries. Starting and ending the query outside `tasks.isolated` avoids it, which README.md could say.
2. **Forgotten files keep memory until their query stops,** about 150 bytes for each of the most that it
   had at once. Fifty running queries each made 100,000 files, and then finished and closed them all. That
   took 729 MiB with no file or block left, where one such query took 36 MiB.
3. **In an importer's tests, two file systems can easily share an id.** In a test with a generated
   parameter, `Random.below` gave 0 to both. A wrote `mine` and B wrote `hers`. B then said that it `owns`
   A's query, and gave `hers` to A's reader, with no panic. Giving each its own `FakeRandom.new()` does the
   same. README.md says only that they could share one "by chance".
4. **One foreign handle ends a whole program that shares its file system.** Passing another file system's
   query to `end_query` through a locked port exited with 101, even under `tasks.isolated`.
5. **A query can be canceled for bytes that it has already read.** On 8 blocks of 4 bytes, P writes one
   byte to each of five unfinished files, and reads them all. Q writes 13 bytes, and P is canceled.
6. **A file that's given up without `finish` keeps about 290 bytes,** even with all of its readers closed.
   A million of them in one query took 281 MiB, and at most 13 MiB when each was also finished.
