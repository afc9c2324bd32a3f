// What the calls answer with. Whichever module finds a failure raises it, and the others pass it
// on.

import ./stream { Stream }

// Why a call failed.
pub type Error =
  | canceled      // The query was canceled by a call of `cancel`.
  | out_of_space  // The query was canceled because it held the most blocks of a full device.
  | query_ended
  | file_finished
  | reader_closed
  | mark_released
  | start_gone  // The file's first bytes aren't stored, so it can't take another reader.

Error is Shown {
  fn text(self) -> Text {
    match self {
      :canceled => "the query was canceled"
      :out_of_space => "the query was canceled, as it held the most when scratch space ran out"
      :query_ended => "the query has ended"
      :file_finished => "the file is finished, and can't be written to"
      :reader_closed => "the reader is closed"
      :mark_released => "the mark has been released"
      :start_gone => "the start of the file has gone, so no reader can be added"
    }
  }
}

// What a read found.
pub type Read =
  | bytes(Size)  // This many bytes are now at the start of the buffer.
  | not_yet      // The reader has had all that's been written, but the file isn't finished.
  | end

internal spec fn Read.count(self) -> Int {
  if self is :bytes(count) { count } else { 0 }
}

// Whether this is what a reader should be told, and the buffer now has as many of its next bytes as
// fit, and is otherwise as it was.
internal spec fn Read.is_right(
  self,
  stream: Stream,
  reader: Int,
  buffer: [u8],
  before: [u8],
) -> Bool {
  unread = stream.unread(reader)
  count = min(before.size, unread.size)
  buffer == unread[..count] + before[count..] and match self {
    :bytes(given) => unread.size > 0 and given == count
    :not_yet => unread.size == 0 and not stream.is_finished
    :end => unread.size == 0 and stream.is_finished
  }
}
