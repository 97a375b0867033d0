// Plays a recording back, and seeks in it.
import ./block { Block, block_size }
import ./container { Segment }
import ./event { Event, Selection, Unplayable }
import ./stream { Stream }
import ./tape { Tape }

// The tape starts afresh once it's this much larger than the document, which takes about half a
// million events. A seek to before that starts from a checkpoint.
const default_tape_allowance = 4 << 20

pub type Player {
  recording: List<u8>,
  segments: List<Segment>,
  max_size: Size,

  // The segment that's being decoded onto the end of the tape.
  segment: Int = 0,
  stream: Stream,
  block: Block = Block {},
  tape: Tape,
  tape_allowance: Int = default_tape_allowance,

  // How many events have been played.
  pub readonly position: Int = 0,

  // Why the event after the tape's last can't be decoded.
  failure: Unplayable? = none,
}

// Opens a recording, before its first event. A few bytes can stand for gigabytes of text, so
// max_size says how large the document may get.
pub fn Player.new(recording: [u8], max_size: Size) -> Player fails Unplayable {
  segments = container.segments(recording)
  stream = Stream(recording, segments, 0, max_size)
  tape = Tape(stream.checkpoint(), 0, Int.min_value())
  Player { recording: copy recording, segments, max_size, stream, tape }
}

// Decodes every event, and keeps none.
pub fn verify(recording: [u8], max_size: Size) fails Unplayable {
  var player = Player(recording, max_size)
  player.tape_allowance = Int.min_value()
  player.decode_while(_ => true)
  if player.failure is some(failure) { fail failure }
}

pub fn Player.event_count(self) -> Int { @segments[@segments.size - 1].end_event }

// The latest time of any event, or none if there are no events.
pub fn Player.end_time(self) -> Int? {
  if @event_count() > 0 { @segments[@segments.size - 1].latest_time } else { none }
}

// The positions that a seek can start from. The first is always 0.
pub fn Player.checkpoints(self) -> List<Int> { @segments.map(segment => segment.first_event) }

// The document after the events that have been played.
pub fn Player.document(self) -> Text { @tape.text() }

pub spec fn Player.content(self) -> [u8] { @document().bytes }

pub fn Player.selection(self) -> Selection { @tape.selection() }

// Plays one event and returns it, or returns none at the end.
pub inline fn Player.next(edit self) -> Event? fails Unplayable {
  if not @tape.is_ready() and not @get_ready() { return none }
  @position += 1
  @tape.next()
}

// The time of the event that `next` would play, or none at the end.
pub fn Player.next_time(edit self) -> Int? fails Unplayable {
  if @tape.is_ready() or @get_ready() { @tape.next_time() } else { none }
}

// Gets the tape ready for the next event, or returns false if there are no more.
fn Player.get_ready(edit self) -> Bool fails Unplayable {
  position = @position
  @decode_while(tape => tape.end_position() == position)
  @tape.enter_next_block()
  if not @tape.is_ready() and @failure is some(failure) { fail failure }
  @tape.is_ready()
}

// Goes to just after the first `position` events.
pub fn Player.seek(edit self, position: Int) fails Unplayable {
  require 0 <= position <= @event_count()

  segment = @segments.partition_point(each => each.first_event <= position) - 1
  if position < @tape.first_position or segment > @segment { @go_to_checkpoint(segment) }
  @decode_while(tape => tape.end_position() < position)
  @go_to(min(position, @tape.end_position()))
  if @position < position and @failure is some(failure) { fail failure }
}

// Goes to just before the first event that's later than `time`, or to the end if none is.
pub fn Player.seek_time(edit self, time: Int) fails Unplayable {
  segment = min(@segments.partition_point(each => each.latest_time <= time), @segments.size - 1)
  if time < @tape.latest_before() or segment > @segment { @go_to_checkpoint(segment) }
  @decode_while(tape => tape.times.latest_time <= time)
  @go_to(@tape.position_after(time))
  if @position == @tape.end_position() and @failure is some(failure) { fail failure }
}

fn Player.go_to(edit self, position: Int) {
  @tape.seek(position)
  @position = position
}

fn Player.go_to_checkpoint(edit self, segment: Int) fails Unplayable {
  @stream.go_to(@recording, @segments, segment, @max_size)
  latest_time = if segment > 0 { @segments[segment - 1].latest_time } else { Int.min_value() }
  @position = @segments[segment].first_event
  @tape = Tape(@stream.checkpoint(), @position, latest_time)
  (@segment, @failure) = (segment, none)
}

// It also stops at the end of the recording, and at a failure.
fn Player.decode_while(edit self, needs_more: fn(Tape) -> Bool) {
  while needs_more(@tape) and @failure is none and @tape.end_position() < @event_count() {
    @decode_block() catch failure { @failure = failure }
  }
}

// Seeking trusts each checkpoint and each segment's latest time, so playing refuses any that
// disagree with the events. Otherwise a forged recording could show a teacher two different
// stories.
fn Player.decode_block(edit self) fails Unplayable {
  @tape.wind_to_end()
  if @tape.footprint() - @tape.log.document.size() > @tape_allowance { @tape.forget() }
  start = @tape.end_position()
  if start == @segments[@segment].end_event {
    @stream.go_to(@recording, @segments, @segment + 1, @max_size)
    if not @stream.checkpoint().matches(@tape.log.document) { fail :damaged }
    @segment += 1
  }

  Segment { end_event, latest_time, .. } = @segments[@segment]
  var failure: Unplayable? = none
  @block.count = 0
  @tape.begin_block()
  @stream.read_block(edit @tape, edit @block, min(end_event - start, block_size)) catch reason {
    failure = reason
  }

  @tape.end_block(@block, latest_time)
  if @tape.end_position() < start + @block.count { fail :damaged }
  if failure is some(reason) { fail reason }
  if @tape.end_position() == end_event and @tape.times.latest_time < latest_time {
    @tape.drop_last()
    fail :damaged
  }
}
