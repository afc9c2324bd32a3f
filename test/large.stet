// Runs the package at a real size, checks what comes back, and prints how long each load takes.

import random
import scratch { FileSystem, Reader }
import tasks
import ../demo/sort

const block_size = 4096

fn ensure(is_true: Bool, what: Str) {
  if not is_true { panic("it isn't so that {what}") }
}

// Writes a file in records that each start with their number, and reads it with every reader.
fn stream(edit files: FileSystem, record_size: Size, records: Size, readers: Size) {
  query = files.start_query()
  file = files.create(query, readers)
  var record = List.filled(record_size, u8(0))
  for number in 0..records {
    record.store_le64(0, u64(number))
    files.write(file, record)
  }

  files.finish(file)
  for index in 0..readers {
    reader = file.reader(index)
    for number in 0..records {
      ensure(files.read(reader, edit record) == :bytes(record_size), "a whole record is read")
      ensure(record.load_le64(0) == u64(number), "the records are in order")
    }
  }

  ensure(files.blocks_used() == 0, "a file that's been read has vanished")
  files.end_query(query)
}

fn merge(run_count: Size, run_size: Size) {
  data_blocks = run_count * run_size * 8 / block_size
  var files = FileSystem.new(block_size, data_blocks + run_count), rng = random.new(1)
  var written: u64 = 0
  query = files.start_query()
  runs = List.filled_by(run_count, _ => {
    batch = List.filled_by(run_size, _ => rng.next())
    for number in batch { written = written +% number }
    sort.spill_run(edit files, query, batch)
  })

  output = sort.merge(edit files, query, runs).reader()
  var previous: u64 = 0, read_back: u64 = 0
  while sort.next_number(edit files, output) is some(number) {
    ensure(previous <= number, "the output is sorted")
    previous = number
    read_back = read_back +% number
  }

  ensure(read_back == written, "the output has the numbers that went in")
  Console.print("the merge peaked at {files.peak_blocks_used()} blocks, for {data_blocks} of data")
}

fn small_files(count: Size) {
  var files = FileSystem.new(block_size, 1), buffer = [u8(0); 3]
  query = files.start_query()
  for _ in 0..count {
    file = files.create(query)
    files.write(file, "row")
    files.finish(file)
    ensure(files.read(file.reader(), edit buffer) == :bytes(3), "a small file is read")
    files.close(file.reader())
  }
}

// Keeps a device full of queries with one block each, so that every newcomer has another canceled.
fn many_cancels(count: Size) {
  var files = FileSystem.new(16, count)
  queries = List.filled_by(2 * count, _ => {
    query = files.start_query()
    files.write(files.create(query), "row")
    query
  })

  ensure(queries.count(query => files.status(query) == :running) == count, "half are canceled")
}

// Marks every byte of a file, and jumps between its two ends once for each mark.
fn mark_every_byte(size: Size) {
  var files = FileSystem.new(4, size / 4), byte = [u8(0); 1]
  file = files.create(files.start_query())
  files.write(file, List.filled_by(size, at => u8(at % 251)))
  files.finish(file)
  marks = List.filled_by(size, _ => {
    mark = files.set_mark(file.reader())
    ensure(files.read(file.reader(), edit byte) == :bytes(1), "a byte is read")
    mark
  })

  for jump in reverse 0..size {
    at = if jump % 2 == 0 { size - 1 - jump / 2 } else { jump / 2 }
    files.return_to(marks[at])
    ensure(files.read(file.reader(), edit byte) == :bytes(1), "a byte is read again")
    ensure(byte[0] == at % 251, "it's the marked byte")
  }

  ensure(files.blocks_used() == size / 4, "the marks keep every block")
  for at in reverse 1..size { files.release(marks[at]) }
  ensure(files.blocks_used() == size / 4, "the first mark keeps every block")
  files.release(marks[0])
  ensure(files.blocks_used() == 0, "the last release frees them all")
}

// Sets and releases marks one at a time, in less memory than a thousand would take at once.
fn passing_marks(count: Size) {
  tasks.isolated(tasks.Limits { memory: 16 << 10 }, () => {
    var files = FileSystem.new(4, 8)
    reader = files.create(files.start_query()).reader()
    for _ in 0..count { files.release(files.set_mark(reader)) }
  })
}

fn mark_every_reader(readers: Size) {
  var files = FileSystem.new(4, 1)
  file = files.create(files.start_query(), readers)
  files.write(file, "row")
  marks = List.filled_by(readers, number => files.set_mark(file.reader(number)))
  files.finish(file)
  for mark in marks {
    files.return_to(mark)
    files.close(mark.reader)
  }

  ensure(files.blocks_used() == 0, "closing the readers releases their marks")
}

// Adds readers to a finished file, and then reads it with each of them in turn.
fn added_readers(count: Size) {
  var files = FileSystem.new(4, 8), buffer = [u8(0); 16]
  file = files.create(files.start_query())
  files.write(file, "abcdefgh")
  files.finish(file)
  readers = List.filled_by(count, _ => files.add_reader(file))
  files.close(file.reader())
  for reader in readers {
    ensure(files.blocks_used() == 2, "the file is kept for an added reader")
    ensure(files.read(reader, edit buffer) == :bytes(8), "an added reader reads the file")
    ensure(buffer[..8] == "abcdefgh".bytes, "it gets the bytes that were written")
  }

  ensure(files.blocks_used() == 0, "the last added reader frees the file")
}

// Adds a reader for each block of a long file, and closes it at once.
fn passing_readers(blocks: Size) {
  var files = FileSystem.new(4, blocks)
  file = files.create(files.start_query())
  files.write(file, List.filled(4 * blocks, u8(0)))
  for _ in 0..blocks { files.close(files.add_reader(file)) }
  ensure(files.blocks_used() == blocks, "the declared reader keeps the file")
}

fn ensure_reads(edit files: FileSystem, reader: Reader, text: Str) {
  var buffer = [u8(0); 16]
  found = files.read(reader, edit buffer)
  ensure(found == :bytes(text.size) and buffer.starts_with(text), "a reader gets what was written")
}

// Rescans a file with one added reader at a time, in less memory than a thousand would take.
fn rescans(count: Size) {
  tasks.isolated(tasks.Limits { memory: 16 << 10 }, () => {
    var files = FileSystem.new(4, 64)
    file = files.create(files.start_query())
    files.write(file, "abcdefgh")
    files.finish(file)
    for _ in 0..count {
      reader = files.add_reader(file)
      ensure_reads(edit files, reader, "abcdefgh")
      files.close(reader)
    }

    ensure_reads(edit files, file.reader(), "abcdefgh")
    ensure(files.blocks_used() == 0, "the declared reader frees the file")
  })
}

fn given_up_files(count: Size) {
  tasks.isolated(tasks.Limits { memory: 16 << 10 }, () => {
    var files = FileSystem.new(4, 64)
    query = files.start_query()
    for _ in 0..count {
      file = files.create(query)
      files.write(file, "row")
      files.close(file.reader())
      files.finish(file)
    }
  })
}

type Crowd = readers | files

// Starts a query with 100,000 readers or files, and returns the one reader that it leaves open.
fn Crowd.leave_one(self, edit files: FileSystem) -> Reader {
  query = files.start_query()
  made = List.filled_by(if self == :files { 100_000 } else { 1 }, _ => files.create(query))
  last = made[made.size - 1]
  files.write(last, "abcd")
  for file in made { files.finish(file) }

  var readers = made.map(file => file.reader())
  if self == :readers {
    for _ in 0..100_000 { readers.push(files.add_reader(last)) }
  }

  for reader in readers[..readers.size - 1] { files.close(reader) }
  readers[readers.size - 1]
}

// Leaves one of each of fifty crowds, under a limit that's less than twice what one crowd takes.
fn fifty_crowds(kind: Crowd, memory: Size) {
  tasks.isolated(tasks.Limits { memory }, () => {
    var files = FileSystem.new(4, 64)
    left = List.filled_by(50, _ => kind.leave_one(edit files))
    ensure(files.blocks_used() == 50, "each reader that's left keeps its block")
    for reader in left { ensure_reads(edit files, reader, "abcd") }
    ensure(files.blocks_used() == 0, "they free their blocks")
  })
}

fn timed<E>(name: Str, load: fn() fails E) fails E {
  start = Clock.monotonic()
  load()
  Console.print("{name}: {(Clock.monotonic() - start).ms()} ms")
}

fn main() {
  var files = FileSystem.new(block_size, (1 << 30) / block_size)
  timed("1 GiB in 64 KiB records, on a new device", () => stream(edit files, 1 << 16, 1 << 14, 1))
  timed("1 GiB in 64 KiB records", () => stream(edit files, 1 << 16, 1 << 14, 1))
  timed("1 GiB in 16-byte records", () => stream(edit files, 16, 1 << 26, 1))
  timed("64 KiB for 100,000 readers", () => stream(edit files, 1 << 12, 16, 100_000))
  timed("sorting 128 MiB in 64 runs", () => merge(64, 1 << 18))
  timed("a million small files", () => small_files(1_000_000))
  timed("10,000 cancels among 20,000 queries", () => many_cancels(10_000))
  timed("a million marks at once", () => mark_every_byte(1_000_000))
  timed("ten million marks, one at a time", () => passing_marks(10_000_000))
  timed("a million readers with a mark each", () => mark_every_reader(1_000_000))
  timed("a million added readers", () => added_readers(1_000_000))
  timed("a million readers added to a million blocks, and closed", () => passing_readers(1_000_000))
  timed("ten million rescans", () => rescans(10_000_000))
  timed("a million files that are given up", () => given_up_files(1_000_000))
  timed("fifty files that keep one of 100,000 readers", () => fifty_crowds(:readers, 12 << 20))
  timed("fifty queries that keep one of 100,000 files", () => fifty_crowds(:files, 40 << 20))
}
