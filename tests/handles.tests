// A handle is refused by every file system but its own.

import scratch { File, FileSystem }
import sim
import tasks

type Call = status | blocks_held | cancel | end_query | create | write | finish | read | close

// Makes a file system whose only query has one file.
fn with_one_file(text: Str) -> (FileSystem, File) {
  var files = FileSystem.new(4, 8)
  file = files.create(files.start_query())
  files.write(file, text)
  (files, file)
}

fn make(call: Call, edit files: FileSystem, file: File) {
  var buffer = [u8(0); 4]
  match call {
    :status => _ = files.status(file.query)
    :blocks_held => _ = files.blocks_held(file.query)
    :cancel => files.cancel(file.query)
    :end_query => files.end_query(file.query)
    :create => _ = files.create(file.query)
    :write => files.write(file, "more")
    :finish => files.finish(file)
    :read => _ = files.read(file.reader(), edit buffer)
    :close => files.close(file.reader())
  }
}

test "file systems that have had the same calls tell their handles apart" {
  (first, mine) = with_one_file("same")
  (second, theirs) = with_one_file("same")
  expect first.owns(mine.query) and second.owns(theirs.reader().file.query)
  expect not first.owns(theirs.query) and not second.owns(mine.reader().file.query)
  expect mine != theirs and mine.query != theirs.query and mine.reader() != theirs.reader()
}

test "every call takes its own file system's handle, and panics at another's" {
  (call, is_foreign) = (each(Call.all), each(false, true))
  sim.allow_panics(1)
  var has_panicked = false
  tasks.isolated(() => {
    var (files, mine) = with_one_file("mine")
    (_, theirs) = with_one_file("theirs")
    make(call, edit files, if is_foreign { theirs } else { mine })
  }) catch tasks.StopReport(_) {
    has_panicked = true
  }

  expect has_panicked == is_foreign
}
