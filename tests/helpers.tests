// What the worked examples share.

import scratch { File, FileSystem, Reader }

// Makes a file system of 4-byte blocks, whose only query has one finished file.
pub fn with_file(text: Str, readers: Size = 1, block_count: Size = 8) -> (FileSystem, File) {
  var files = FileSystem.new(4, block_count)
  file = files.create(files.start_query(), readers)
  files.write(file, text)
  files.finish(file)
  (files, file)
}

// Returns what one read gives, or says why it gave nothing.
pub fn next(edit files: FileSystem, reader: Reader, room: Size = 16) -> Text {
  var buffer = List.filled(room, u8(0))
  match files.read(reader, edit buffer) {
    :bytes(count) => buffer[..count].utf8_lossy()
    :not_yet => "(not yet)"
    :end => "(end)"
  }
}
