# Reviews

## 2027-01-07, at 78f2ffa

**No bug was found.**

### What was tried
All of it ran in built or released programs that add the package as README.md says.

- 2.8 million generated calls of every kind, with stale handles, on devices of 1 to 2,000 blocks of 1 to
  64 bytes. Every answer, failure and count of blocks matched a model written for this review, through
  13,500 cancels for space.
- The handles of an ended query and of a forgotten file, against 4.4 billion newer ones each. Neither
  reached a newer one.
- A file of 4.4 billion blocks through a device of 64, with marks, and 5,000 MiB on the device at once.
  The bytes came back, and the larger device took 5,070 MiB of memory.
- Sliding windows of up to 131,072 marks, and a file that hovers where its bookkeeping shrinks. Neither
  slowed by more than a small factor.
- Four cores that share one device until it overflows, with added readers and marks.
- The README's merge join, on 500 pairs of inputs with many equal keys, and some empty.
- Forging a reader and copying a file system, which don't compile. Another file system's file, a block
  size or count of 0, and a negative number of readers, which panic at the call.
- Releasing an importer, with `stet release --fresh` and with test/importer.sh.

### For the owner to decide
README.md or NOTES.md names each of these, but they could hurt a user. The worst is first.

1. **`add_reader` is refused in cases that the ticket seems to want.** With blocks of 4 bytes, write
   `abcdefgh`, finish, and read 4 bytes. Adding a reader then fails with `:start_gone`, though the ticket
   says that other readers "may have begun or closed". It also fails after a write to a file with no
   reader, and for an empty file that's finished and closed. So a late branch still has to hold the whole
   file, or be ready to produce the rows again. These are the two open questions in NOTES.md.
2. **Closed readers take memory for as long as their file is remembered.** A join that rescans an 8-byte
   file, by adding a reader, reading and closing it, took 1.6 GiB for 100 million rescans, with at most
   two readers open at a time. The device's size doesn't limit this. Rescanning with a mark avoids it.
3. **A write that can never fit cancels other queries before its own.** On 8 blocks of 4 bytes, P holds 5
   and Q writes 36 bytes. Both are canceled, so P's work is lost for nothing.
4. **Each cancel for space looks at every query that hasn't been ended.** Among 20,000 queries, 10,000
   cancels took 0.3 s, but among 200,000, 100,000 took 54 s. With 100,000 canceled queries that were
   never ended, and only one running at a time, it took 10 s.
5. **A file that's been read to its end keeps about 290 bytes until its readers are closed.** A million of
   them in one query took 281 MiB, with no block in use.

### What's called proved
Each rule was read against its claims. README.md could mislead in two places:

- It said that the rules hold for any block size, and left out the panic at a size or count of 0.
- It tied the reuse of old handles to closed readers alone, but the other rules rely on it too. In a
  trial copy where `end_query` let a newer query have the same handle, all 265 claims were still proved,
  though the old handle could then reach the newer query's files. Five tests caught it.
