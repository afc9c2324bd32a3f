// How the tests set up files and read them.

import scratch { File, FileSystem, Query, Reader }

// Adds a file with this text to a query.
pub fn unfinished_file(edit files: FileSystem, query: Query, text: Str, readers: Size = 1) -> File {
  file = files.create(query, readers)
  files.write(file, text)
  file
}

pub fn finished_file(edit files: FileSystem, query: Query, text: Str, readers: Size = 1) -> File {
  file = unfinished_file(edit files, query, text, readers)
  files.finish(file)
  file
}

// Makes a file system of 4-byte blocks, whose only query has one file.
pub fn with_unfinished_file(
  text: Str,
  readers: Size = 1,
  block_count: Size = 8,
) -> (FileSystem, File) {
  var files = FileSystem.new(4, block_count)
  file = unfinished_file(edit files, files.start_query(), text, readers)
  (files, file)
}

pub fn with_finished_file(
  text: Str,
  readers: Size = 1,
  block_count: Size = 8,
) -> (FileSystem, File) {
  var (files, file) = with_unfinished_file(text, readers, block_count)
  files.finish(file)
  (files, file)
}

// Returns what one read gives, or says why it gave nothing.
pub fn next(edit files: FileSystem, reader: Reader, room: Size = 16) -> Text {
  var buffer = List.filled(room, u8(0))
  match files.read(reader, edit buffer) {
    :bytes(count) => buffer[..count].utf8_lossy()
    :not_yet => "(not yet)"
    :end => "(end)"
  }
}

// Reads to the end of a finished file.
pub fn rest(edit files: FileSystem, reader: Reader) -> Text {
  var buffer = [u8(0); 3], bytes = List<u8>()
  while files.read(reader, edit buffer) is :bytes(count) { bytes.extend(buffer[..count]) }
  expect files.read(reader, edit buffer) == :end
  bytes.utf8_lossy()
}
