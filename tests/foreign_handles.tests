// A handle is refused by every file system but its own.

import clock { FakeRandom }
import scratch { File, FileSystem, Mark }
import sim
import tasks
import ./helpers { next, with_unfinished_file }

type Call =
  | status
  | blocks_held
  | cancel
  | end_query
  | create
  | add_reader
  | write
  | finish
  | read
  | close
  | set_mark
  | return_to
  | release

fn make(call: Call, edit files: FileSystem, file: File, mark: Mark) {
  var buffer = [u8(0); 4]
  match call {
    :status => _ = files.status(file.query)
    :blocks_held => _ = files.blocks_held(file.query)
    :cancel => files.cancel(file.query)
    :end_query => files.end_query(file.query)
    :create => _ = files.create(file.query)
    :add_reader => _ = files.add_reader(file)
    :write => files.write(file, "more")
    :finish => files.finish(file)
    :read => _ = files.read(file.reader(), edit buffer)
    :close => files.close(file.reader())
    :set_mark => _ = files.set_mark(file.reader())
    :return_to => files.return_to(mark)
    :release => files.release(mark)
  }
}

test "file systems that have had the same calls tell their handles apart" {
  (first, mine) = with_unfinished_file("same")
  (second, theirs) = with_unfinished_file("same")
  expect first.owns(mine.query) and second.owns(theirs.reader().file.query)
  expect not first.owns(theirs.query) and not second.owns(mine.reader().file.query)
  expect mine != theirs and mine.query != theirs.query and mine.reader() != theirs.reader()
}

test "a caller can ask whose mark it has" {
  var (first, mine) = with_unfinished_file("same")
  var (second, theirs) = with_unfinished_file("same")
  (my_mark, their_mark) = (first.set_mark(mine.reader()), second.set_mark(theirs.reader()))
  expect first.owns(my_mark.reader.file.query) and not first.owns(their_mark.reader.file.query)
  expect my_mark != their_mark
}

test "every call takes its own file system's handle, and panics at another's" {
  (call, is_foreign) = (each(Call.all), each(false, true))
  sim.allow_panics(1)
  var has_panicked = false
  tasks.isolated(() => {
    var (files, mine) = with_unfinished_file("mine")
    var (other, theirs) = with_unfinished_file("theirs")
    (my_mark, their_mark) = (files.set_mark(mine.reader()), other.set_mark(theirs.reader()))
    (file, mark) = if is_foreign { (theirs, their_mark) } else { (mine, my_mark) }
    make(call, edit files, file, mark)
  }) catch tasks.StopReport(_) {
    has_panicked = true
  }

  expect has_panicked == is_foreign
}

// A generated parameter makes Stet generate the answers of some ports too, and it favors small
// ones.
test "a file system doesn't give its bytes to another's reader in a generated test" (_any: u8) {
  sim.allow_panics(1)
  asks_b = each(false, true)
  found = tasks.isolated(() => {
    var (a, mine) = with_unfinished_file("mine")
    var (b, hers) = with_unfinished_file("hers")
    expect a.owns(mine.query) and b.owns(hers.query)
    expect not a.owns(hers.query) and not b.owns(mine.query)
    if asks_b { next(edit b, mine.reader()) } else { next(edit a, mine.reader()) }
  }) catch tasks.StopReport(_) {
    "(refused)"
  }

  expect found == if asks_b { "(refused)" } else { "mine" }
}

type Randomness = left_alone | one_fake | own_seeds

test "only its own file system owns a query, with any randomness that README.md allows" (
  seed: u32,
) {
  var systems = match each(Randomness.all) {
    :left_alone => List.filled_by(20, _ => FileSystem.new(4, 8))
    :one_fake => with Random = FakeRandom { seed } { List.filled_by(20, _ => FileSystem.new(4, 8)) }
    :own_seeds => List.filled_by(20, n => {
      with Random = FakeRandom { seed: seed + u64(n) } { FileSystem.new(4, 8) }
    })
  }

  for maker in 0..systems.size {
    query = systems[maker].start_query()
    for at, files in systems { expect files.owns(query) == (at == maker) }
  }
}
