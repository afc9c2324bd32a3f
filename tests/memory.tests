// The bookkeeping takes memory for the blocks that are in use, and not for all that ever were.

import scratch { FileSystem }
import tasks

// Blocks of one byte make the bookkeeping as large as it can be, for the least work.
const block_count = 4096

// That's ample for a full device and its bookkeeping. Work that needs more fails its test.
const limits = tasks.Limits { memory: 2 << 20 }

test "files that have been read to the end don't fill memory" {
  tasks.isolated(limits, () => {
    var files = FileSystem.new(1, block_count), bytes = List.filled(block_count, u8(0))
    query = files.start_query()
    for _ in 0..64 {
      file = files.create(query)
      files.write(file, bytes)
      files.finish(file)
      while files.read(file.reader(), edit bytes) is :bytes(_) {}
    }

    expect files.blocks_used() == 0
  })
}
