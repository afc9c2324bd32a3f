// The bookkeeping takes memory for what's in use, and not for all that ever was.

import random
import scratch { File, FileSystem, Reader }
import tasks
import ./helpers { next, with_finished_file }

// Blocks of one byte make the bookkeeping as large as it can be, for the least work.
const block_count = 4096

// That's ample for a full device and its bookkeeping. Work that needs more fails its test.
const limits = tasks.Limits { memory: 2 << 20 }

test "files that have been read to the end don't fill memory" {
  tasks.isolated(limits, () => {
    var files = FileSystem.new(1, block_count), bytes = List.filled(block_count, u8(0))
    query = files.start_query()
    for _ in 0..64 {
      file = files.create(query)
      files.write(file, bytes)
      files.finish(file)
      while files.read(file.reader(), edit bytes) is :bytes(_) {}
    }

    expect files.blocks_used() == 0
  })
}

// Each way that a file's blocks can be freed.
type Way = read | close_slowest | cancel | out_of_space | end_query

type FewBlocks = Size where it <= 20
type ReadSize = Size where 1 <= it <= block_count

fn skip(edit files: FileSystem, file: File, reader: Size, count: Size, read_size: ReadSize) {
  var buffer = List.filled(read_size, u8(0))
  for done in 0..count by read_size {
    size = min(read_size, count - done)
    expect files.read(file.reader(reader), edit buffer[..size]) == :bytes(size)
  }
}

test "however a file's blocks are freed, their memory is too" (
  is_finished: Bool,
  unread: FewBlocks,
  read_size: ReadSize,
) {
  way = each(Way.all)
  tasks.isolated(limits, () => {
    var files = FileSystem.new(1, block_count)
    for _ in 0..64 {
      used = files.blocks_used()
      size = block_count - used
      query = files.start_query()
      file = files.create(query, readers: 2)
      files.write(file, List.filled(size, u8(0)))
      if is_finished { files.finish(file) }

      skip(edit files, file, 0, size - unread, block_count)
      match way {
        :read => skip(edit files, file, 1, size - unread, read_size)
        :close_slowest => files.close(file.reader(1))
        :cancel => files.cancel(query)
        :out_of_space => expect files.write(files.create(query), "a") fails :out_of_space
        :end_query => files.end_query(query)
      }

      expect files.blocks_used() == used + if way is :read | :close_slowest { unread } else { 0 }
    }
  })
}

test "released marks give back their memory, even while another is kept" {
  (readers, is_closed) = (each(1, 1024), each(false, true))
  tasks.isolated(limits, () => {
    var files = FileSystem.new(1, 1), buffer = [u8(0); 1]
    query = files.start_query()
    for _ in 0..32 {
      file = files.create(query, readers + 1)
      kept = files.set_mark(file.reader(if is_closed { readers } else { 0 }))
      for mark in List.filled_by(4096, n => files.set_mark(file.reader(n % readers))) {
        if is_closed { files.close(mark.reader) } else { files.release(mark) }
      }

      files.return_to(kept)
      expect files.read(kept.reader, edit buffer) == :not_yet
    }
  })
}

// That's less than a byte for each pass of the loops that it limits.
const tiny_limits = tasks.Limits { memory: 16 << 10 }

test "rescanning a file with added readers doesn't fill memory" {
  tasks.isolated(tiny_limits, () => {
    var (files, file) = with_finished_file("abcdefgh", block_count: 64)
    var first: Reader? = none
    for _ in 0..20_000 {
      reader = files.add_reader(file)
      expect next(edit files, reader) == "abcdefgh"
      files.close(reader)
      expect files.blocks_used() == 2
      if first is none { first = reader }
    }

    expect next(edit files, first else panic("a reader was added")) fails :reader_closed
    expect next(edit files, file.reader()) == "abcdefgh" and files.blocks_used() == 0
  })
}

test "files that are given up and then finished don't fill memory" {
  tasks.isolated(tiny_limits, () => {
    var files = FileSystem.new(4, 64)
    query = files.start_query()
    for _ in 0..20_000 {
      file = files.create(query)
      files.write(file, "row")
      expect files.blocks_used() == 1
      files.close(file.reader())
      expect files.blocks_used() == 0
      files.finish(file)
    }
  })
}

// Each of many files or queries in turn gets a batch of things, and then gives up all but a few.
const owners = 64
const batch_size = 1024

type Order = oldest_first | newest_first | shuffled(u32)
type FewKept = Size where it <= 3

// The positions in a batch, in the order that they're given up.
fn Order.positions(self) -> List<Int> {
  var positions = List.filled_by(batch_size, at => at)
  match self {
    :oldest_first => {}
    :newest_first => positions.reverse()
    :shuffled(seed) => {
      var rng = random.new(seed)
      rng.shuffle(edit positions)
    }
  }

  positions
}

test "closed readers give back their memory in any order, even while others stay open" (
  order: Order,
  kept: FewKept,
  is_finished: Bool,
  is_marked: Bool,
) {
  // That's room for one batch, and for those that are kept.
  tasks.isolated(tasks.Limits { memory: 256 << 10 }, () => {
    var files = FileSystem.new(4, owners), open = List<Reader>()
    query = files.start_query()
    for _ in 0..owners {
      file = files.create(query)
      open.push(file.reader())
      files.write(file, "abcd")
      if is_finished { files.finish(file) }

      batch = List.filled_by(batch_size, _ => files.add_reader(file))
      positions = order.positions()
      for at in positions.last_items(kept) { open.push(batch[at]) }
      for at in positions[..batch_size - kept] {
        if is_marked { _ = files.set_mark(batch[at]) }
        files.close(batch[at])
      }
    }

    for reader in open { expect next(edit files, reader) == "abcd" }
    expect files.blocks_used() == 0
  })
}

test "queries that keep one file of many don't fill memory" {
  tasks.isolated(limits, () => {
    var files = FileSystem.new(4, 64)
    kept = List.filled_by(50, _ => {
      query = files.start_query()
      batch = List.filled_by(1000, _ => files.create(query))
      files.write(batch[999], "abcd")
      for file in batch { files.finish(file) }
      for file in batch[..999] { files.close(file.reader()) }
      batch[999]
    })

    expect files.blocks_used() == 50
    for file in kept { expect next(edit files, file.reader()) == "abcd" }
    expect files.blocks_used() == 0
  })
}

// Each way that a file comes to be forgotten.
type Ending = closed_last | finished_last | no_readers | added_reader_closed_last

test "forgotten files give back their memory in any order, even while others are kept" (
  order: Order,
  kept: FewKept,
  ending: Ending,
) {
  tasks.isolated(tasks.Limits { memory: 768 << 10 }, () => {
    var files = FileSystem.new(4, 3 * owners + 1), open = List<Reader>()
    for _ in 0..owners {
      query = files.start_query()
      batch = List.filled_by(batch_size, _ => files.create(query, Int(ending != :no_readers)))
      positions = order.positions()
      for at in positions.last_items(kept) {
        open.push(files.add_reader(batch[at]))
        files.write(batch[at], "abcd")
      }

      for at in positions[..batch_size - kept] { forget(edit files, batch[at], ending) }
    }

    expect files.blocks_used() == owners * kept
    for reader in open { expect next(edit files, reader) == "abcd" }
  })
}

fn forget(edit files: FileSystem, file: File, ending: Ending) {
  files.write(file, "row")
  match ending {
    :closed_last => {
      files.finish(file)
      files.close(file.reader())
    }
    :finished_last => {
      files.close(file.reader())
      files.finish(file)
    }
    :no_readers => files.finish(file)
    :added_reader_closed_last => {
      added = files.add_reader(file)
      files.finish(file)
      files.close(file.reader())
      files.close(added)
    }
  }
}
