// Several queries use one file system from different cores, in every order that a simulation finds.

import cores
import scratch { FileSystem, Query, Reader }
import sim
import tasks

locked port Spills = FileSystem {
  start_query,
  cancel,
  end_query,
  create,
  add_reader,
  write,
  finish,
  read,
  set_mark,
  return_to,
  release,
  blocks_used,
}

type Ending = complete | canceled | out_of_space

// Spills `size` bytes that no other job writes, and reads them back.
fn run_job(query: Query, job: Size, size: Size) -> Ending {
  bytes = List.filled_by(size, i => u8(job * 50 + i))
  var seen = List<u8>(), buffer = [u8(0); 3]
  {
    file = Spills.create(query, 1)
    for piece in bytes.chunks(3) { Spills.write(file, piece) }
    Spills.finish(file)
    while Spills.read(file.reader(), edit buffer) is :bytes(count) { seen.extend(buffer[..count]) }
  } catch error {
    expect bytes.starts_with(seen) and error is :canceled | :out_of_space
    return if error == :canceled { :canceled } else { :out_of_space }
  }

  expect seen == bytes
  :complete
}

test "small queries always survive beside one that overflows the device" {
  simulate(only: [], () => with Spills = FileSystem.new(2, 10) {
    // The small ones hold at most 3 blocks each, so the large one holds more when all 10 are used.
    endings = cores.map([(0, 6), (1, 21), (2, 5)], ((job, size)) => {
      run_job(Spills.start_query(), job, size)
    })

    expect endings == [Ending.complete, :out_of_space, :complete]
    expect Spills.blocks_used() == 0
  })
}

test "a cancel from another core fails its own query or comes too late, and spares the other" {
  simulate(only: [], () => with Spills = FileSystem.new(2, 10) {
    queries = [Spills.start_query(), Spills.start_query()]
    endings = cores.map([0, 1, 2], job => {
      if job < 2 { return some(run_job(queries[job], job, 9)) }
      Spills.cancel(queries[0])
      none
    })

    expect endings[0] is some(:complete) | some(:canceled)
    expect endings[1] == :complete and Spills.blocks_used() == 0
  })
}

// Reads a finished file in groups of three bytes, each of them twice.
fn read_twice(reader: Reader) -> Text {
  var seen = List<u8>(), buffer = [u8(0); 3]
  loop {
    mark = Spills.set_mark(reader)
    if Spills.read(reader, edit buffer) is :bytes(count) { seen.extend(buffer[..count]) }
    Spills.return_to(mark)
    Spills.release(mark)
    :bytes(count) = Spills.read(reader, edit buffer) else return seen.utf8_lossy()
    seen.extend(buffer[..count])
  }
}

test "readers of one file on different cores each return to their own marks" {
  simulate(only: [], () => with Spills = FileSystem.new(2, 4) {
    file = Spills.create(Spills.start_query(), 3)
    Spills.write(file, "abcdefg")
    Spills.finish(file)
    texts = cores.map([0, 1, 2], number => read_twice(file.reader(number)))
    expect texts.all(text => text == "abcabcdefdefgg") and Spills.blocks_used() == 0
  })
}

test "a reader that's added as others read gets the whole file, or is refused" {
  simulate(only: [], () => with Spills = FileSystem.new(2, 4) {
    file = Spills.create(Spills.start_query(), 1)
    Spills.write(file, "abcdefg")
    Spills.finish(file)
    texts = cores.map([0, 1, 2], job => {
      if job == 0 { return some(read_twice(file.reader())) }
      added = Spills.add_reader(file) catch :start_gone { return none }
      some(read_twice(added))
    })

    expect texts.all(text => text is none or text == "abcabcdefdefgg")
    expect texts[0] is not none and Spills.blocks_used() == 0
  })
}

test "cores that add readers at the same time each get their own" {
  simulate(only: [], () => with Spills = FileSystem.new(2, 4) {
    file = Spills.create(Spills.start_query(), 1)
    Spills.write(file, "abcdefg")
    Spills.finish(file)
    texts = cores.map([0, 1, 2], _ => read_twice(Spills.add_reader(file)))
    expect texts.all(text => text == "abcabcdefdefgg") and Spills.blocks_used() == 4
  })
}

test "jobs that crash on other cores have their queries ended, and spare a healthy one" {
  sim.allow_panics(2)
  simulate(only: [], () => with Spills = FileSystem.new(2, 10) {
    endings = cores.map([0, 1, 2], job => {
      query = Spills.start_query()
      ending = tasks.isolated(() => {
        if job == 2 { return some(run_job(query, job, 8)) }
        Spills.write(Spills.create(query, 1), "abcdef")
        panic("the job has a bug")
      }) catch tasks.StopReport(_) {
        none
      }

      Spills.end_query(query)
      ending
    })

    expect endings == [none, none, some(Ending.complete)] and Spills.blocks_used() == 0
  })
}
