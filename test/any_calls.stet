// An importer's claims that it never panics, whichever calls it makes on its own handles. Each
// public call belongs here. `stet prove` proves the claims, and slow/importer.sh releases them.

import scratch { File, FileSystem, Mark, Positive, Query, Reader }

// The handles needn't be related, and may be stale.
type Handles { query: Query, file: File, reader: Reader, mark: Mark }

// The calls that need no exception.
type PlainCall = create(Size) | reader(Size) | write(List<u8>) | cancel | end_query | describe

type Call =
  | plain(PlainCall)
  | start_query
  | add_reader
  | finish
  | read
  | close
  | set_mark
  | return_to
  | release

fn Handles.are_from(self, files: FileSystem) -> Bool {
  files.owns(@query)
    and files.owns(@file.query)
    and files.owns(@reader.file.query)
    and files.owns(@mark.reader.file.query)
}

fn make_file_system(block_size: Positive, block_count: Positive) -> FileSystem {
  claim never panics

  FileSystem.new(block_size, block_count)
}

fn make_plain_call(edit files: FileSystem, edit handles: Handles, call: PlainCall) {
  require handles.are_from(files)
  claim never panics
  claim handles.are_from(files)

  match call {
    :create(readers) => handles.file = files.create(handles.query, readers)
    :reader(number) => if number < handles.file.readers {
      handles.reader = handles.file.reader(number)
    }
    :write(bytes) => files.write(handles.file, bytes)
    :cancel => files.cancel(handles.query)
    :end_query => files.end_query(handles.query)
    :describe => {
      _ = (files.status(handles.query), files.blocks_held(handles.query))
      _ = (files.blocks_used(), files.peak_blocks_used(), files.block_size(), files.block_count())
      _ = (handles.query == handles.file.query, handles.reader == handles.mark.reader)
    }
  }
}

// Returns what each call that failed said. A handle that a call gives out is used for later ones.
fn make_calls(
  edit files: FileSystem,
  edit handles: Handles,
  calls: [Call],
  edit buffer: [u8],
) -> List<Text> {
  require handles.are_from(files)
  claim never panics except [counter.next]

  var failures = List<Text>()
  for call in calls {
    {
      match call {
        :plain(plain) => make_plain_call(edit files, edit handles, plain)
        :start_query => handles.query = files.start_query()
        :add_reader => handles.reader = files.add_reader(handles.file)
        :finish => files.finish(handles.file)
        :read => _ = files.read(handles.reader, edit buffer)
        :close => files.close(handles.reader)
        :set_mark => handles.mark = files.set_mark(handles.reader)
        :return_to => files.return_to(handles.mark)
        :release => files.release(handles.mark)
      }
    } catch error {
      failures.push("{error}")
    }
  }

  failures
}

fn main() {
  var files = make_file_system(4, 8), buffer = [u8(0); 3]
  query = files.start_query()
  file = files.create(query)
  var handles = Handles { query, file, reader: file.reader(), mark: files.set_mark(file.reader()) }
  calls: List<Call> = [:plain(:write(copy "row".bytes)), :read, :release, :return_to]
  failures = make_calls(edit files, edit handles, calls, edit buffer)
  if buffer[..] != "row".bytes or failures != ["the mark has been released"] {
    panic("the calls weren't made")
  }
}
