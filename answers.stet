// What the calls on one file answer with.

import ./stream { Stream }

// Why a file refused a call. The file system passes each on as the `Error` of the same name.
pub type FileError = file_finished | reader_closed | mark_released | start_gone

// What a read found.
pub type Read =
  | bytes(Size)  // This many bytes are now at the start of the buffer.
  | not_yet      // The reader has had all that's been written, but the file isn't finished.
  | end

internal spec fn Read.count(self) -> Int {
  if self is :bytes(count) { count } else { 0 }
}

// Whether this is what a reader should be told, and the buffer now has as many of its next bytes as
// fit, and is otherwise as it was.
internal spec fn Read.is_right(
  self,
  stream: Stream,
  reader: Int,
  buffer: [u8],
  before: [u8],
) -> Bool {
  unread = stream.unread(reader)
  count = min(before.size, unread.size)
  buffer == unread[..count] + before[count..] and match self {
    :bytes(given) => unread.size > 0 and given == count
    :not_yet => unread.size == 0 and not stream.is_finished
    :end => unread.size == 0 and stream.is_finished
  }
}
