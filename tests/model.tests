// Compares the package with a plain model that's written from the spec. The model keeps every byte
// for ever, moves one byte at a time, and works out which blocks are needed whenever it's asked.

import random
import scratch { Error, File, FileSystem, Mark, Query, Read, Reader, Status }

// A reader's position is a count of bytes, or none once it has closed.
data ModelFile {
  query: Size,
  bytes: List<u8> = [],
  positions: List<Int?>,
  is_finished: Bool = false,
}

data ModelMark { file: Size, reader: Size, position: Int, is_released: Bool = false }

data Model {
  block_size: Size,
  block_count: Size,
  statuses: List<Status> = [],
  files: List<ModelFile> = [],
  marks: List<ModelMark> = [],
  peak: Int = 0,
}

// A block is needed until every open reader and unreleased mark has passed its end.
fn Model.blocks_needed(self, number: Size) -> Int {
  file = @files[number]
  var places = file.positions.filter_map(position => position)
  for mark in @marks {
    if mark.file == number and not mark.is_released { places.push(mark.position) }
  }

  slowest = places.min() else return 0
  if @statuses[file.query] != :running { return 0 }
  if file.is_finished and slowest == file.bytes.size { return 0 }
  file.bytes.size.ceil_div(@block_size) - slowest / @block_size
}

fn Model.held(self, query: Size) -> Int {
  var total = 0
  for number, file in @files {
    if file.query == query { total += @blocks_needed(number) }
  }

  total
}

fn Model.used(self) -> Int {
  List.filled_by(@files.size, file => @blocks_needed(file)).sum()
}

table refusal(status: Status) -> Error? {
  :running      => none
  :canceled     => :canceled
  :out_of_space => :out_of_space
  :ended        => :query_ended
}

fn Model.check_running(self, query: Size) {
  if refusal(@statuses[query]) is some(error) { fail error }
}

fn Model.write(edit self, file: Size, bytes: [u8]) {
  @check_running(@files[file].query)
  if @files[file].is_finished { fail Error.file_finished }

  for byte in bytes {
    needs_block = @files[file].bytes.size % @block_size == 0
      and @files[file].positions.any(position => position is not none)
    if needs_block and @used() == @block_count {
      var victim = 0
      for query in 0..@statuses.size {
        if @held(query) >= @held(victim) { victim = query }
      }

      @statuses[victim] = :out_of_space
      @check_running(@files[file].query)
    }

    @files[file].bytes.push(byte)
    if needs_block { @peak = max(@peak, @used()) }
  }
}

// A new reader needs every block of the file, and a file that hasn't been forgotten.
fn Model.add_reader(edit self, number: Size) {
  file = @files[number]
  @check_running(file.query)
  is_whole = @blocks_needed(number) == file.bytes.size.ceil_div(@block_size)
  is_forgotten = file.is_finished and file.positions.all(position => position is none)
  if is_forgotten or not is_whole { fail Error.start_gone }
  @files[number].positions.push(0)
}

fn Model.read(edit self, file: Size, reader: Size, edit buffer: [u8]) -> Read {
  @check_running(@files[file].query)
  edit source = @files[file]
  start = source.positions[reader] else fail Error.reader_closed
  if start == source.bytes.size {
    return if source.is_finished { :end } else { :not_yet }
  }

  count = min(buffer.size, source.bytes.size - start)
  for i in 0..count { buffer[i] = source.bytes[start + i] }
  source.positions[reader] = start + count
  :bytes(count)
}

fn Model.set_mark(edit self, file: Size, reader: Size) {
  @check_running(@files[file].query)
  position = @files[file].positions[reader] else fail Error.reader_closed
  @marks.push(ModelMark { file, reader, position })
}

fn Model.return_to(edit self, mark: Size) {
  ModelMark { file, reader, position, is_released } = @marks[mark]
  @check_running(@files[file].query)
  if @files[file].positions[reader] is none { fail Error.reader_closed }
  if is_released { fail Error.mark_released }
  @files[file].positions[reader] = position
}

type Readers = Size where it <= 3
type Length = Size where it <= 12
type BlockSize = Size where 1 <= it <= 5
type BlockCount = Size where 1 <= it <= 12

// A u8 picks one of the handles made so far, counting back from the newest, even if it's stale.
type Step =
  | start
  | cancel(u8)
  | end(u8)
  | create(u8, Readers)
  | add_reader(u8)
  | write(u8, Length)
  | finish(u8)
  | read(u8, u8, Length)
  | close(u8, u8)
  | set_mark(u8, u8)
  | return_to(u8)
  | release(u8)

fn picked(pick: u8, count: Size) -> Size? {
  if count == 0 { none } else { count - 1 - Int(pick) % count }
}

type Outcome = done | found(Read) | failed(Error)

fn outcome(call: fn() fails Error) -> Outcome {
  call() catch error { return :failed(error) }
  :done
}

// The real file system and the model, side by side.
type Pair {
  real: FileSystem,
  model: Model,
  queries: List<Query> = [],
  files: List<File> = [],
  readers: List<List<Reader>> = [],  // Each file's declared readers, and then its added ones.
  marks: List<Mark> = [],
  rng: random.Rng = random.new(1),
}

fn Pair.new(block_size: BlockSize, block_count: BlockCount) -> Pair {
  Pair { real: FileSystem.new(block_size, block_count), model: Model { block_size, block_count } }
}

fn Pair.apply(edit self, step: Step) {
  match step {
    :start => {
      @queries.push(@real.start_query())
      @model.statuses.push(:running)
    }
    :cancel(pick) => {
      query = picked(pick, @queries.size) else return
      @real.cancel(@queries[query])
      if @model.statuses[query] == :running { @model.statuses[query] = :canceled }
    }
    :end(pick) => {
      query = picked(pick, @queries.size) else return
      @real.end_query(@queries[query])
      @model.statuses[query] = :ended
    }
    :create(pick, readers) => {
      query = picked(pick, @queries.size) else return
      expect outcome(() => {
        file = @real.create(@queries[query], readers)
        @files.push(file)
        @readers.push(List.filled_by(readers, number => file.reader(number)))
      })
        == outcome(() => {
          @model.check_running(query)
          @model.files.push(ModelFile { query, positions: List.filled(readers, some(0)) })
        })
    }
    :add_reader(pick) => {
      file = picked(pick, @files.size) else return
      expect outcome(() => @readers[file].push(@real.add_reader(@files[file])))
        == outcome(() => @model.add_reader(file))
    }
    :write(pick, length) => {
      file = picked(pick, @files.size) else return
      bytes = @rng.bytes(length)
      expect outcome(() => @real.write(@files[file], bytes))
        == outcome(() => @model.write(file, bytes))
    }
    :finish(pick) => {
      file = picked(pick, @files.size) else return
      expect outcome(() => @real.finish(@files[file])) == outcome(() => {
        @model.check_running(@model.files[file].query)
        @model.files[file].is_finished = true
      })
    }
    :read(pick, number, length) => {
      file = picked(pick, @files.size) else return
      reader = picked(number, @readers[file].size) else return
      var got = List.filled(length, u8(0)), wanted = List.filled(length, u8(0))
      real = Outcome.found(@real.read(@readers[file][reader], edit got)) catch e { :failed(e) }
      model = Outcome.found(@model.read(file, reader, edit wanted)) catch e { :failed(e) }
      expect real == model and got == wanted
    }
    :close(pick, number) => {
      file = picked(pick, @files.size) else return
      reader = picked(number, @readers[file].size) else return
      @real.close(@readers[file][reader])
      @model.files[file].positions[reader] = none
      for edit mark in @model.marks {
        if mark.file == file and mark.reader == reader { mark.is_released = true }
      }
    }
    :set_mark(pick, number) => {
      file = picked(pick, @files.size) else return
      reader = picked(number, @readers[file].size) else return
      expect outcome(() => @marks.push(@real.set_mark(@readers[file][reader])))
        == outcome(() => @model.set_mark(file, reader))
    }
    :return_to(pick) => {
      mark = picked(pick, @marks.size) else return
      expect outcome(() => @real.return_to(@marks[mark])) == outcome(() => @model.return_to(mark))
    }
    :release(pick) => {
      mark = picked(pick, @marks.size) else return
      @real.release(@marks[mark])
      @model.marks[mark].is_released = true
    }
  }
}

fn Pair.run(edit self, steps: [Step]) {
  for step in steps {
    @apply(step)
    expect @real.blocks_used() == @model.used() and @real.peak_blocks_used() == @model.peak
    for number, query in @queries {
      expect @real.status(query) == @model.statuses[number]
      expect @real.blocks_held(query) == @model.held(number)
    }
  }

  for query in @queries { @real.end_query(query) }
  expect @real.blocks_used() == 0
}

test "any calls give what the model gives" (size: BlockSize, count: BlockCount, steps: List<Step>) {
  var pair = Pair.new(size, count)
  pair.run([Step.start, :create(0, 1), :start, :create(0, 2)] + steps)
}

// Generated lists cancel and close so often that the device seldom fills. A busy run is mostly
// writes and reads of the newest few files, in one of three mixes.
type Mix = plain | marking | adding

// How many of a thousand steps are of each kind, in each mix. The last two reach further back among
// a file's readers, since a file can have more of them once they're added.
table Kind   | plain: Size | marking: Size | adding: Size {
  start      | 60          | 30            | 18
  cancel     | 10          | 5             | 3
  end        | 10          | 5             | 3
  create     | 120         | 60            | 36
  write      | 300         | 150           | 90
  finish     | 50          | 25            | 15
  close      | 50          | 25            | 15
  read       | 400         | 200           | 120
  set_mark   | 0           | 200           | 120
  return_to  | 0           | 200           | 120
  release    | 0           | 100           | 60
  add_reader | 0           | 0             | 200
  close_any  | 0           | 0             | 100
  read_any   | 0           | 0             | 100
}

fn Mix.share(self, kind: Kind) -> Size {
  match self {
    :plain => kind.plain
    :marking => kind.marking
    :adding => kind.adding
  }
}

fn Mix.opening(self) -> List<Step> {
  match self {
    :plain => []
    :marking => [:start, :create(0, 2)]
    :adding => [:start, :create(0, 1)]
  }
}

fn Kind.step(self, edit rng: random.Rng) -> Step {
  (query, file, reader) = (u8(rng.below(3)), u8(rng.below(4)), u8(rng.below(3)))
  (mark, any_reader, length) = (u8(rng.below(8)), u8(rng.below(8)), rng.below(13))
  match self {
    :start => :start
    :cancel => :cancel(query)
    :end => :end(query)
    :create => :create(query, rng.below(4))
    :write => :write(file, length)
    :finish => :finish(file)
    :close => :close(file, reader)
    :read => :read(file, reader, length)
    :set_mark => :set_mark(file, reader)
    :return_to => :return_to(mark)
    :release => :release(mark)
    :add_reader => :add_reader(file)
    :close_any => :close(file, any_reader)
    :read_any => :read(file, any_reader, length)
  }
}

// Returns the kind that has this place among the mix's thousand steps.
fn Mix.kind_at(self, place: Size) -> Kind {
  var passed = 0
  for kind in Kind.all {
    passed += @share(kind)
    if place < passed { return kind }
  }

  panic("a mix's shares add up to a thousand")
}

expect Mix.all.all(mix => Kind.all.sum(kind => mix.share(kind)) == 1000)

fn Mix.run(self, size: BlockSize, count: BlockCount, seed: u32) {
  var pair = Pair.new(size, count), rng = random.new(seed)
  pair.run(@opening() + List.filled_by(250, _ => @kind_at(rng.below(1000)).step(edit rng)))
}

// Stet limits the work of each test, so one test of all three mixes would get half as many runs.
test "a long, busy run gives what the model gives" (size: BlockSize, count: BlockCount, seed: u32) {
  Mix.plain.run(size, count, seed)
}

test "a busy run with marks gives what the model gives" (
  size: BlockSize,
  count: BlockCount,
  seed: u32,
) {
  Mix.marking.run(size, count, seed)
}

test "a busy run with added readers gives what the model gives" (
  size: BlockSize,
  count: BlockCount,
  seed: u32,
) {
  Mix.adding.run(size, count, seed)
}

// A roster of readers or files is only swept when it has more than 16 and less than an eighth of
// them are left, which those runs never see. So these make a crowd that's large enough, and give up
// its newest until the last of those causes a sweep. Then they do the same with a second crowd.
const crowd_size = 24
const crowd_left = crowd_size / 8 - 1
const crowd_gone = crowd_size - crowd_left

// Picks one of `count` neighbors in either crowd. The first is the last that was given up, then
// come those that are left, and then whatever was made just before that crowd.
fn pick_in_crowds(edit rng: random.Rng, count: Size) -> u8 {
  u8(crowd_size * rng.below(2) + crowd_gone - 1 + rng.below(count))
}

test "the few readers that are left of a crowd give what the model gives" (
  size: BlockSize,
  seed: u32,
) {
  var pair = Pair.new(size, 12), rng = random.new(seed)
  var steps: List<Step> = [:start, :create(0, 1), :write(0, 7)]
  for _ in 0..2 {
    steps += List.filled(crowd_size, Step.add_reader(0))
    steps += List.filled_by(crowd_gone, newer => Step.close(0, u8(newer)))
  }

  for _ in 0..100 {
    // This reaches the declared reader too, as it came just before the first crowd.
    reader = pick_in_crowds(edit rng, crowd_left + 2)
    steps.push(match rng.below(20) {
      0 => :finish(0)
      1 => :close(0, reader)
      2..=4 => :set_mark(0, reader)
      5..=7 => :return_to(u8(rng.below(8)))
      8..=11 => :release(u8(rng.below(8)))
      else => :read(0, reader, rng.below(13))
    })
  }

  pair.run(steps)
}

test "the few files that are left of a crowd give what the model gives" (
  size: BlockSize,
  seed: u32,
) {
  var pair = Pair.new(size, 12), rng = random.new(seed)
  var steps: List<Step> = [:start]
  for _ in 0..2 {
    steps += List.filled(crowd_size, Step.create(0, 1))
    for newer in 0..crowd_gone { steps += [Step.finish(u8(newer)), :close(u8(newer), 0)] }
  }

  for _ in 0..100 {
    (file, reader) = (pick_in_crowds(edit rng, crowd_left + 1), u8(rng.below(3)))
    steps.push(match rng.below(20) {
      0 => :finish(file)
      1 => :close(file, reader)
      2 => :add_reader(file)
      3..=8 => :write(file, rng.below(7))
      else => :read(file, reader, rng.below(13))
    })
  }

  pair.run(steps)
}
