// Plays a recording back, and seeks in it.
import ./coder { Reader }
import ./container { Segment }
import ./document { Document, edited, fits }
import ./event { Event, Selection, Unplayable }
import ./format1/model { Model, unknown_event }

pub type Player {
  recording: List<u8>,
  segments: List<Segment>,
  max_size: Size,
  stream: Stream,
  current: Document,

  // An event that has been decoded, but not yet played.
  upcoming: Event? = none,

  // How many events have been played.
  pub readonly position: Int = 0,

  // The latest time of any of those events.
  latest_time: Int = Int.min_value(),

  // The stream is of no use after a failure, so the failure is repeated until a seek replaces it.
  failure: Unplayable? = none,
}
  claim if @upcoming is some(event) { fits(@current.content(), event.action) }

// A segment that's being decoded.
type Stream { segment: Int, model: Model, reader: Reader }

// Opens a recording, before its first event. A few bytes can stand for gigabytes of text, so
// max_size says how large the document may get.
pub fn Player.new(recording: [u8], max_size: Size) -> Player fails Unplayable {
  segments = container.segments(recording)
  (stream, current) = open_segment(recording, segments, 0, max_size)
  Player { recording: copy recording, segments, max_size, stream, current }
}

pub fn Player.event_count(self) -> Int { @segments[@segments.size - 1].end_event }

// The latest time of any event, or none if there are no events.
pub fn Player.end_time(self) -> Int? {
  if @event_count() > 0 { @segments[@segments.size - 1].latest_time } else { none }
}

// The positions that a seek can start from. The first is always 0.
pub fn Player.checkpoints(self) -> List<Int> { @segments.map(segment => segment.first_event) }

// The document after the events that have been played.
pub fn Player.document(self) -> Text {
  claim result.bytes == @content()

  @current.text()
}

pub spec fn Player.content(self) -> [u8] { @current.content() }

pub fn Player.selection(self) -> Selection { @current.selection }

// Plays one event and returns it, or returns none at the end.
pub fn Player.next(edit self) -> Event? fails Unplayable {
  claim if succeeds and result is some(event) {
    fits((old self).content(), event.action)
      and @content() == edited((old self).content(), event.action)
      and @position == old @position + 1
  } else {
    @content() == (old self).content() and @position == old @position
  }

  @decode_upcoming()
  event = try @upcoming.take()
  @current.apply(event.action)
  @position += 1
  @latest_time = max(@latest_time, event.time)
  event
}

// The time of the event that `next` would play, or none at the end.
pub fn Player.next_time(edit self) -> Int? fails Unplayable {
  @decode_upcoming()
  @upcoming?.time
}

// Goes to just after the first `position` events.
pub fn Player.seek(edit self, position: Int) fails Unplayable {
  require 0 <= position <= @event_count()

  segment = @segments.partition_point(each => each.first_event <= position) - 1
  if position < @position or not @is_playing(segment) { @go_to_checkpoint(segment) }
  while @position < position { _ = @next() }
}

// Goes to just before the first event that's later than `time`, or to the end if none is.
pub fn Player.seek_time(edit self, time: Int) fails Unplayable {
  segment = min(@segments.partition_point(each => each.latest_time <= time), @segments.size - 1)
  if time < @latest_time or not @is_playing(segment) { @go_to_checkpoint(segment) }
  while @next_time() is some(next) and next <= time { _ = @next() }
}

fn Player.is_playing(self, segment: Int) -> Bool { @stream.segment == segment and @failure is none }

fn Player.go_to_checkpoint(edit self, segment: Int) fails Unplayable {
  (stream, document) = open_segment(@recording, @segments, segment, @max_size)
  @upcoming = none
  @failure = none
  @stream = stream
  @current = document
  @position = @segments[segment].first_event
  @latest_time = if segment > 0 { @segments[segment - 1].latest_time } else { Int.min_value() }
}

fn Player.decode_upcoming(edit self) fails Unplayable {
  claim identical(@current, old @current) and @position == old @position

  if @failure is some(failure) { fail failure }
  if @upcoming is not none or @position == @event_count() { return }
  @upcoming = @decode_event() catch failure {
    @failure = failure
    fail failure
  }
}

// Seeking trusts each checkpoint and each segment's latest time, so playing refuses any that
// disagree with the events. Otherwise a forged recording could show a teacher two different
// stories.
fn Player.decode_event(edit self) -> Event fails Unplayable {
  claim identical(@current, old @current) and @position == old @position
  claim if succeeds { fits(@current.content(), result.action) }

  if @position == @segments[@stream.segment].end_event {
    (stream, checkpoint) = open_segment(@recording, @segments, @stream.segment + 1, @max_size)
    if checkpoint.text() != @current.text() or checkpoint.selection != @current.selection {
      fail :damaged
    }

    @stream = stream
  }

  segment = @segments[@stream.segment]
  event = @stream.model.code_event(edit @stream.reader, @current, unknown_event)
  latest_time = max(@latest_time, event.time)
  if latest_time > segment.latest_time { fail :damaged }
  if @position + 1 == segment.end_event and latest_time < segment.latest_time { fail :damaged }
  event
}

// Starts to decode a segment, and returns the document at its checkpoint too.
fn open_segment(
  recording: [u8],
  segments: [Segment],
  segment: Int,
  max_size: Size,
) -> (Stream, Document) fails Unplayable {
  var model = Model(max_size)
  var reader = Reader(recording[segments[segment].start..segments[segment].end])
  checkpoint = model.code_checkpoint(edit reader, Document(""))
  (Stream { segment, model, reader }, checkpoint)
}
