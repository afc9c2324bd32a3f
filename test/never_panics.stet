// A program that claims that its calls on the package never panic, in the words that importers use.
// `stet prove` proves its claims, and slow/importer.sh releases it in an importer.

import scratch { File, FileSystem, Query, Reader }

fn begin(edit files: FileSystem) -> Query {
  claim never panics except [counter.next]

  files.start_query()
}

fn write_row(edit files: FileSystem, query: Query) -> File {
  require files.owns(query)
  claim never panics

  file = files.create(query)
  files.write(file, "row")
  file
}

fn seal(edit files: FileSystem, file: File) {
  require files.owns(file.query)
  claim never panics except [counter.next]

  files.finish(file)
}

fn join(edit files: FileSystem, file: File) -> Reader {
  require files.owns(file.query)
  claim never panics except [counter.next]

  files.add_reader(file)
}

fn peek(edit files: FileSystem, reader: Reader, edit buffer: [u8]) {
  require files.owns(reader.file.query)
  claim never panics except [counter.next]

  mark = files.set_mark(reader)
  _ = files.read(reader, edit buffer)
  files.return_to(mark)
  files.release(mark)
}

fn leave(edit files: FileSystem, reader: Reader) {
  require files.owns(reader.file.query)
  claim never panics except [counter.next]

  files.close(reader)
}

fn main() {
  var files = FileSystem.new(4, 8), buffer = [u8(0); 3]
  query = begin(edit files)
  file = write_row(edit files, query)
  seal(edit files, file)
  added = join(edit files, file)
  peek(edit files, added, edit buffer)
  if buffer[..] != "row".bytes { panic("the added reader didn't get the row") }
  if files.blocks_used() != 1 { panic("the row doesn't take one block") }

  leave(edit files, file.reader())
  leave(edit files, added)
  if files.blocks_used() != 0 { panic("closing both readers didn't free the block") }
  files.end_query(query)
}
