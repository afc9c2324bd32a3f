// What `write` promises about a full device, and what holds partway through it. None of it is
// compiled. `before` is always the file system as the write found it.

part of scratch

// If the free blocks are enough, the writer goes on running, and no other query changes.
spec fn FileSystem.canceled_nobody_if_it_fit(
  self,
  file: File,
  count: Int,
  before: FileSystem,
) -> Bool {
  not before.has_room_for(file, count)
    or (@owns(file.query) and @status(file.query) == :running and @changed_only(file.query, before))
}

// A query is canceled only when the write needs a block and none is free. That is, without any one
// victim's blocks, the writer's room would be less than the `needed` blocks that it would hold
// after the whole write.
spec fn FileSystem.canceled_only_when_full(
  self,
  writer: Query,
  needed: Int,
  before: FileSystem,
) -> Bool {
  require @id == before.id and @owns(writer)

  every victim: Query {
    if @has_stopped(victim, before) {
      gained = if victim == writer { 0 } else { before.blocks_held(victim) }
      @room_of(writer) - gained < needed
    }
  }
}

// It's one that holds the most. Each victim but the writer held something, and no less than the
// writer or any query that was spared.
spec fn FileSystem.canceled_the_largest(self, writer: Query, before: FileSystem) -> Bool {
  require @id == before.id

  every victim: Query {
    if victim != writer and @has_stopped(victim, before) {
      before.blocks_held(victim) > 0 and every other: Query {
        if @owns(other) and (other == writer or @status(other) == :running) {
          before.blocks_held(other) <= before.blocks_held(victim)
        }
      }
    }
  }
}

// The blocks that the write has already taken count as the writer's. So it's canceled only if it
// then gives back as many as any query has, and another is canceled only if the writer couldn't
// have outgrown it without its blocks.
spec fn FileSystem.counted_the_write_so_far(self, writer: Query, before: FileSystem) -> Bool {
  require @id == before.id and @owns(writer)

  (if @has_stopped(writer, before) {
    every other: Query { not @owns(other) or @blocks_held(other) <= @blocks_free() }
  })
    and every victim: Query {
      if victim != writer and @has_stopped(victim, before) {
        gained = before.blocks_held(victim)
        @room_of(writer) - gained <= gained
      }
    }
}

// The reason is always `:out_of_space`, and nothing else happens to any query but the writer.
spec fn FileSystem.stopped_only_for_space(self, writer: Query, before: FileSystem) -> Bool {
  require @id == before.id

  every query: Query {
    if @has_stopped(query, before) {
      before.status(query) == :running and @status(query) == :out_of_space
    } else if @owns(query) and query != writer {
      identical(@queries.get(query.id), before.queries.get(query.id))
    }
  }
}

// Whether a write has appended its bytes up to `rest`, and kept the blocks for them, unless its
// query has stopped. One that's refused has changed nothing.
spec fn FileSystem.has_written_all_but(
  self,
  rest: [u8],
  file: File,
  bytes: [u8],
  before: FileSystem,
) -> Bool {
  require @id == before.id and @owns(file.query)

  done = bytes.size - rest.size
  done >= 0
    and rest == bytes[done..]
    and if before.stream(file) is some(was) and not was.is_finished {
      if @status(file.query) == :running {
        @stream(file) == was.appended(bytes[..done])
          and @blocks_held(file.query) >= before.blocks_held(file.query)
      }
    } else {
      identical(self, before)
    }
}

spec fn FileSystem.has_stopped(self, query: Query, before: FileSystem) -> Bool {
  require @id == before.id

  @owns(query) and @status(query) != before.status(query)
}

spec fn FileSystem.blocks_free(self) -> Int { @block_count() - @blocks_used() }

// The blocks that a query could hold with nobody canceled.
spec fn FileSystem.room_of(self, query: Query) -> Int {
  require @owns(query)

  @blocks_held(query) + @blocks_free()
}

// Whether the free blocks are enough for this many more bytes of the file.
spec fn FileSystem.has_room_for(self, file: File, count: Int) -> Bool {
  @stream(file) is some(stream)
    and stream.blocks_to_append(count, @device.block_size) <= @blocks_free()
}

// How many blocks the file's query would hold once this many more bytes were written to the file.
spec fn FileSystem.blocks_held_after(self, file: File, count: Int) -> Int {
  require @owns(file.query)

  stream = @stream(file) else return @blocks_held(file.query)
  @blocks_held(file.query) + stream.blocks_to_append(count, @device.block_size)
}
