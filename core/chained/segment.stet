// A segment's stream in formats 2 to 5. Format 3 only adds a kind of piece, format 4 only adds
// ways to speak of other files, and format 5 only adds ways to refer to text that has gone. Each
// sort of thing has a stream of its own inside it, so that a tight loop can read many at once.
//
//   varint  twice the number of bytes that it adds to the history, plus 1 if it continues a chain
//   varint  the time that its first pause counts from, zigzag encoded
//   varint  the sizes of the next three, one after another
//   bytes   the history, as words.stet codes it
//   bytes   the pauses, as pauses.stet does
//   bytes   the digits of the checkpoint and the steps, as steps.stet does
//   bytes   their symbols
//
// The segments of a chain share a history, and each one's checkpoint is made from that and from the
// checkpoint before. So a seek reads the chain's text and checkpoints, but none of its events.
import leb128
import ../block { Block, block_size }
import ../container { Segment, are_in_order }
import ../document { Document }
import ../event { Event, Unplayable }
import ../project { Project }
import ../shelf { max_files, max_name_size }
import ../tape { Tape }
import ./baseline { Baseline }
import ./checkpoints { Checkpoint }
import ./pauses { PauseReader }
import ./pieces { size_of }
import ./repeats { Index }
import ./steps { StepReader, StepWriter }
import ./symbols { SymbolReader }
import ./words { WordReader, WordWriter, empty_text, max_ratio }

// A project that's smaller than this takes less room than references to its parts would.
const min_chained_size = 16

// The texts of a checkpoint are at most this many times as large as the texts of any later one in
// its chain, plus the most that its names could take.
const max_shrinking = 2
const max_names_size = max_files * max_name_size

pub type SegmentWriter {
  // Whether a project that has shrunk stays in its chain, and so isn't stored again. A seek to it
  // is then as slow as when it was large.
  stretches_chains: Bool,
  history: List<u8>,
  index: Index,
  words: WordWriter,
  pub steps: StepWriter,
  continues_chain: Bool = false,

  // The history's size before this segment.
  history_start: Size = 1,

  // The project at its checkpoint, and the size of the texts at the largest in the chain.
  baseline: Baseline,
  largest_size: Size,

  // How many bytes of history would take as long to read as the chain's checkpoints.
  checkpoints_effort: Int = 0,
}

// Starts a chain with a checkpoint of the whole project.
pub fn SegmentWriter.new(
  project: Project,
  stretches_chains: Bool,
  start_time: Int,
  latest_time: Int,
) -> SegmentWriter {
  claim result.steps.added() == 0 and result.steps.latest_time == latest_time

  var history = empty_text(), index = Index(), words = WordWriter(), baseline = Baseline()
  checkpoint = baseline.start(project, edit index, edit history)
  words.catch_up(history)
  SegmentWriter {
    stretches_chains,
    steps: StepWriter(checkpoint, project, history.size, start_time, latest_time),
    history,
    index,
    words,
    baseline,
    largest_size: project.size(),
    checkpoints_effort: effort_of(checkpoint),
  }
}

fn effort_of(checkpoint: Checkpoint) -> Int {
  256 + checkpoint.recalled.size / 64 + match checkpoint.changes {
    :open_file(revision) => size_of(revision.text) / 64
    :files(_, revisions) => revisions.sum(revision => 32 + size_of(revision.text) / 64)
  }
}

// Adds any event that fits the project, which the caller then has to apply.
pub inline fn SegmentWriter.add(edit self, project: Project, event: Event) {
  @steps.add(edit @history, edit @index, project, event)
  @words.catch_up(@history)
}

// Returns a stream of the events so far. More can be added afterward.
pub fn SegmentWriter.preview(self) -> List<u8> {
  var steps = copy @steps, more = List<u8>()
  steps.end_block(edit more)
  @stream_of(@history.size + more.size, @words.preview(@history, more).bytes(), steps)
}

// Returns the stream, and starts the next segment.
pub fn SegmentWriter.finish(edit self, project: Project) -> List<u8> {
  claim @steps.added() == 0 and @steps.latest_time == old @steps.latest_time

  @steps.end_block(edit @history)
  text = @words.finish(edit @history)
  stream = @stream_of(@history.size, text, @steps)

  // A new chain would forget erased text, so that still counts, as far as a player allows.
  extra_size = Baseline().new_names_size(project) + @steps.erased_text().size
  size = project.size() + min(extra_size, max_names_size)
  if @can_chain(size) or (@stretches_chains and @can_stretch_chain(project)) {
    @continue_chain(project)
  } else {
    self = SegmentWriter(project, @stretches_chains, @steps.last_time, @steps.latest_time)
  }

  stream
}

// A new chain would start with `size` bytes of texts and names.
fn SegmentWriter.can_chain(self, size: Size) -> Bool {
  size >= min_chained_size and max_shrinking * size >= @largest_size and @is_quick_for(size)
}

fn SegmentWriter.can_stretch_chain(self, project: Project) -> Bool {
  max_shrinking * (project.size() + max_names_size) >= @largest_size
    and @is_quick_for(@largest_size)
}

// Whether reading the chain takes not much longer than reading a new one of this size.
fn SegmentWriter.is_quick_for(self, size: Size) -> Bool {
  @history.size + @checkpoints_effort <= 4 * size + (1 << 16)
}

fn SegmentWriter.continue_chain(edit self, project: Project) {
  claim @steps.added() == 0 and @steps.latest_time == old @steps.latest_time

  @history_start = @history.size
  checkpoint =
    @baseline.advance(project, @steps.edits, @steps.erased_text(), edit @index, edit @history)
  @steps = @steps.after_checkpoint(checkpoint, project, @history.size)
  @continues_chain = true
  @largest_size = max(@largest_size, project.size())
  @checkpoints_effort += effort_of(checkpoint)
}

fn SegmentWriter.stream_of(self, history_end: Size, text: [u8], steps: StepWriter) -> List<u8> {
  (pauses, digits) = (steps.pauses.bytes(), steps.channel.digit_bytes())
  var header = List<u8>()
  leb128.put(edit header, u64(2 * (history_end - @history_start) + Int(@continues_chain)))
  leb128.put_zigzag(edit header, steps.start_time)
  for size in [text.size, pauses.size, digits.size] { leb128.put(edit header, u64(size)) }
  concat([header, text, pauses, digits, steps.channel.symbol_bytes()])
}

data Parts {
  text_size: Size,
  start_time: Int,
  text: [u8],
  pauses: [u8],
  digits: [u8],
  symbols: [u8],
}

fn parts_of(stream: [u8]) -> Parts? {
  claim if result is some(parts) { parts.text.size <= stream.size }
  claim never panics
  claim terminates

  var at = 0
  text_size = (try read_size(stream, edit at)) / 2
  start_time = leb128.from_zigzag(try leb128.read(stream, edit at))
  first = try read_size(stream, edit at)
  second = first + try read_size(stream, edit at)
  third = second + try read_size(stream, edit at)
  body = stream[at..]
  if third > body.size { return none }
  Parts {
    text_size,
    start_time,
    text: body[..first],
    pauses: body[first..second],
    digits: body[second..third],
    symbols: body[third..],
  }
}

fn read_size(stream: [u8], edit at: Int) -> Size? { Size.of(try leb128.read(stream, edit at)) }

pub type SegmentReader {
  chain: Chain,
  steps: StepReader,
  pauses: PauseReader,

  // It's none once the first block has been read.
  start_time: Int?,
}
  claim can_serve(@chain.words, @steps)

spec fn can_serve(words: WordReader, steps: StepReader) -> Bool {
  steps.is_for(words.padded)
    and steps.history_end <= words.size
    and steps.history_end + 32 <= words.padded.size
}

pub spec fn SegmentReader.is_of(self, segments: [Segment], recording_size: Int) -> Bool {
  @chain.is_of(segments, recording_size)
}

pub spec fn SegmentReader.history_size(self) -> Int { @chain.words.padded.size }

pub spec fn SegmentReader.max_size(self) -> Int { @steps.max_size }

// What has been read of a chain, which later seeks in it can use again.
type Chain {
  first_segment: Int,
  words: WordReader = WordReader(),

  // Where each segment's part of the history starts, and where the last that has been read ends.
  history_starts: List<Size> = [1],
  checkpoint: Project = Project.of(Document("")),
  checkpoint_segment: Int? = none,
}
  claim @checkpoint.scene().is_valid()
  claim @history_starts.size > 0 and @history_starts[@history_starts.size - 1] == @words.size
  claim every start in @history_starts { start <= @words.size }
  claim every i in 1..@history_starts.size { @history_starts[i - 1] <= @history_starts[i] }
  claim @history_starts.size == 1 or @words.size + 32 <= @words.padded.size

// Whether what it has read is of these segments. Each of them has added no more than `max_ratio`
// bytes to the history for each of its own.
spec fn Chain.is_of(self, segments: [Segment], recording_size: Int) -> Bool {
  unread = @first_segment + @history_starts.size - 1
  0 <= @first_segment
    and unread <= segments.size
    and (if @checkpoint_segment is some(known) { @first_segment <= known < unread } else { true })
    and @words.size
      <= 1 + max_ratio * if unread > @first_segment { segments[unread - 1].end } else { 0 }
    and @words.padded.size <= max_history(recording_size)
}

// The most that a reader holds for its history, however the recording was forged.
pub spec fn max_history(recording_size: Int) -> Int { 86 * recording_size + 33 }

// Whether a history is an earlier one, with perhaps more after it.
spec fn extends(words: WordReader, earlier: WordReader) -> Bool {
  words.size >= earlier.size
    and words.padded.size >= earlier.padded.size
    and words.padded[..earlier.size] == earlier.padded[..earlier.size]
}

// Starts to read a segment.
pub fn SegmentReader.new(
  recording: [u8],
  segments: [Segment],
  target: Int,
  max_size: Size,
) -> SegmentReader fails Unplayable {
  proved require are_in_order(segments, recording.size), 0 <= target < segments.size
  claim if succeeds { result.is_of(segments, recording.size) }
  claim if succeeds {
    result.max_size() == max_size and result.checkpoint().scene().is_sound(max_size)
  }

  claim never panics
  claim terminates

  var chain = Chain { first_segment: first_needed(recording, segments, target, none) }
  (steps, parts) = chain.read(recording, segments, chain.first_segment, target, max_size)
  SegmentReader { chain, steps, pauses: PauseReader(parts.pauses), start_time: parts.start_time }
}

// Moves to another segment. If it fails, it can still go on with the one that it was reading.
pub fn SegmentReader.go_to(
  edit self,
  recording: [u8],
  segments: [Segment],
  target: Int,
  max_size: Size,
) fails Unplayable {
  proved require are_in_order(segments, recording.size), 0 <= target < segments.size
  proved require @is_of(segments, recording.size)
  claim @is_of(segments, recording.size)
  claim @max_size() == if succeeds { max_size } else { (old self).max_size() }
  claim if succeeds { @checkpoint().scene().is_sound(max_size) }
  claim never panics
  claim terminates

  first = first_needed(recording, segments, target, @chain.checkpoint_segment)
  if first != @chain.first_segment and not continues_chain(recording, segments[first]) {
    self = SegmentReader(recording, segments, target, max_size)
    return
  }

  (steps, parts) = @chain.read(recording, segments, first, target, max_size)
  (@steps, @pauses, @start_time) = (steps, PauseReader(parts.pauses), parts.start_time)
}

// The project that the segment starts with.
pub fn SegmentReader.checkpoint(self) -> read Project { @chain.checkpoint }

// The first segment whose checkpoint has to be read on the way to the target's, if `known`'s has
// been.
fn first_needed(recording: [u8], segments: [Segment], target: Int, known: Int?) -> Int
    fails Unplayable {
  proved require are_in_order(segments, recording.size), 0 <= target < segments.size
  claim if succeeds {
    0 <= result <= target
      and (not continues_chain(recording, segments[result]) or known == result - 1)
  }

  claim never panics
  claim terminates

  for segment in reverse 0..=target {
    if not continues_chain(recording, segments[segment]) or known == segment - 1 { return segment }
  }

  fail :damaged
}

fn continues_chain(recording: [u8], segment: Segment) -> Bool {
  segment.start < segment.end and recording[segment.start] % 2 == 1
}

// Reads the checkpoints of segments `first` to `last`, and returns what the last one's events need.
fn Chain.read(
  edit self,
  recording: [u8],
  segments: [Segment],
  first: Int,
  last: Int,
  max_size: Size,
) -> (StepReader, Parts) fails Unplayable {
  proved require are_in_order(segments, recording.size) and @is_of(segments, recording.size)
  proved require @first_segment <= first < @first_segment + @history_starts.size,
    first <= last < segments.size
  claim @is_of(segments, recording.size)
  claim extends(@words, old @words)
  claim if succeeds {
    can_serve(@words, result.0)
      and result.0.max_size == max_size
      and @checkpoint.scene().is_sound(max_size)
  }

  claim never panics
  claim terminates

  if first == @first_segment {
    (@checkpoint, @checkpoint_segment) = (Project.of(Document("")), none)
  }

  for segment in first..last {
    // max_size is only about the project that's asked for.
    limit = min(max_shrinking * (max_size + max_names_size), Size.largest())
    _ = @read_next(recording, segments, segment, limit) catch :too_large(_) {
      fail :too_large(max_size)
    }
  }

  @read_next(recording, segments, last, max_size)
}

fn Chain.read_next(
  edit self,
  recording: [u8],
  segments: [Segment],
  segment: Int,
  max_size: Size,
) -> (StepReader, Parts) fails Unplayable {
  proved require are_in_order(segments, recording.size) and @is_of(segments, recording.size)
  proved require @first_segment <= segment < @first_segment + @history_starts.size,
    segment < segments.size
  claim @is_of(segments, recording.size)
  claim if succeeds { @checkpoint_segment == segment }
  claim extends(@words, old @words)
  claim if succeeds {
    can_serve(@words, result.0)
      and result.0.max_size == max_size
      and @checkpoint.scene().is_sound(max_size)
  }

  claim never panics
  claim terminates

  parts = parts_of(recording[segments[segment].start..segments[segment].end]) else fail :damaged
  link = segment - @first_segment
  if link + 1 == @history_starts.size {
    if not @words.read(parts.text, parts.text_size) { fail :damaged }
    @history_starts.push(@words.size)
  }

  channel = SymbolReader(parts.symbols, parts.digits)
  (start, end) = (@history_starts[link], @history_starts[link + 1])
  var steps = StepReader(channel, @words.padded, start, end, max_size)

  // A failure can leave the checkpoint partly changed.
  @checkpoint_segment = none
  steps.read_checkpoint(@words.padded, edit @checkpoint)
  @checkpoint_segment = segment
  (steps, parts)
}

// Decodes up to `limit` events into an empty block. If it fails, the block has those before that.
pub fn SegmentReader.read_block(edit self, edit tape: Tape, edit block: Block, limit: Int)
    fails Unplayable {
  proved require block.count == 0 and tape.is_drafting(block) and tape.is_caught_up()
  proved require 0 < limit <= block_size, tape.max_size == @max_size()
  claim tape.has_drafted(block) and block.count <= limit
  claim if succeeds {
    block.count > 0 and tape.is_drafting(block) and tape.is_caught_up()
  }

  claim never panics
  claim terminates

  var failure: Unplayable? = none
  @steps.read_block(edit tape, edit block, limit, @chain.words.padded) catch reason {
    failure = reason
  }

  @pauses.read(edit block) catch reason {
    block.count = 0
    fail reason
  }

  if @start_time.take() is some(time) { block.pauses[0] +%= u64.wrap(time -% tape.times.last_time) }
  if failure is some(reason) { fail reason }
}
