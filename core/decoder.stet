// Decodes a recording onto a tape, a block at a time and from one segment to the next.
import ./block { Block, block_size }
import ./container { Segment, are_in_order }
import ./event { Unplayable }
import ./scene { Scene }
import ./stream { Stream }
import ./tape { Tape }

pub type Decoder {
  recording: List<u8>,
  pub readonly segments: List<Segment>,
  pub readonly max_size: Size,

  // The segment that's being decoded onto the end of the tape.
  pub readonly segment: Int = 0,
  stream: Stream,
  block: Block = Block {},
}
  claim are_in_order(@segments, @recording.size) and 0 <= @segment < @segments.size
  claim @stream.max_size() == @max_size and @stream.is_of(@segments, @recording.size)

pub spec fn Decoder.is_at_end_of(self, tape: Tape) -> Bool {
  @segments[@segment].first_event <= tape.end_position() <= @segments[@segment].end_event
    and tape.max_size == @max_size
}

// Whether it has just moved to its segment.
pub spec fn Decoder.has_checkpoint(self) -> Bool { @stream.has_checkpoint(@max_size) }

// Whether it can add a block to the tape, unless that has all the events.
pub spec fn Decoder.can_add_to(self, tape: Tape) -> Bool {
  tape.is_whole() and @stream.suits(tape.stop_at(tape.end_position()).scene)
}

pub spec fn Decoder.recording_size(self) -> Int { @recording.size }

pub spec fn Decoder.history_size(self) -> Int { @stream.history_size() }

// Checks a recording's checksum, and moves to its first segment.
pub fn Decoder.new(recording: [u8], max_size: Size) -> Decoder fails Unplayable {
  claim if succeeds {
    container.segments(recording) returns found and result.segments == found
  }

  claim if succeeds {
    result.segment == 0
      and result.max_size == max_size
      and result.recording_size() == recording.size
      and result.has_checkpoint()
  }

  segments = container.segments(recording)
  stream = Stream(recording, segments, 0, max_size)
  Decoder { recording: copy recording, segments, max_size, stream }
}

pub fn Decoder.event_count(self) -> Int { @segments[@segments.size - 1].end_event }

// The latest time of any event before a segment, as the recording's headers have it.
pub fn Decoder.latest_before(self, segment: Size) -> Int {
  @segments.get(segment - 1)?.latest_time else Int.min_value()
}

// Moves to a segment. If it fails, it can still go on with the one that it was decoding.
pub fn Decoder.go_to(edit self, segment: Int) fails Unplayable {
  claim if fails {
    every scene: Scene { @stream.suits(scene) == (old @stream).suits(scene) }
  }

  proved require 0 <= segment < @segments.size
  claim if succeeds { @segment == segment and @has_checkpoint() } else { @segment == old @segment }
  claim never panics
  claim terminates

  @stream.go_to(@recording, @segments, segment, @max_size)
  @segment = segment
}

// A tape that starts at the checkpoint of the segment that it has just moved to.
pub fn Decoder.new_tape(self) -> Tape {
  proved require @has_checkpoint()
  claim result.first_position == @segments[@segment].first_event
  claim result.end_position() == result.first_position and @can_add_to(result)
  claim result.latest_before() == @latest_before(@segment) and result.max_size == @max_size
  claim result.log.project.scene() == result.scene()

  first_event = @segments[@segment].first_event
  Tape(@stream.checkpoint(), first_event, @latest_before(@segment), proof_only(@max_size))
}

// Adds the next block to the tape. If it fails, the tape has the events before that.
//
// Seeking trusts each segment's latest time, so this refuses one that disagrees with the events.
pub fn Decoder.add_block(edit self, edit tape: Tape) fails Unplayable {
  proved require @is_at_end_of(tape), @can_add_to(tape), tape.end_position() < @event_count()
  claim @is_at_end_of(tape) and tape.continues(old tape)
  claim tape.latest_before() == (old tape).latest_before()
  claim if succeeds {
    @can_add_to(tape) and tape.end_position() > (old tape).end_position()
  }

  claim never panics
  claim terminates

  start = tape.end_position()
  if start == @segments[@segment].end_event { @enter_next_segment(edit tape) }
  Segment { end_event, latest_time, .. } = @segments[@segment]
  var failure: Unplayable? = none
  tape.begin_block(edit @block)
  @stream.read_block(edit tape, edit @block, min(end_event - start, block_size)) catch reason {
    failure = reason
  }

  tape.end_block(@block, latest_time)
  if tape.end_position() < start + @block.count { fail :damaged }
  if failure is some(reason) { fail reason }
  if tape.end_position() == end_event and tape.times.latest_time < latest_time {
    tape.drop_last()
    fail :damaged
  }
}

// Seeking trusts each checkpoint too. If playing passed one that the events don't lead to, a forged
// recording could show a teacher two different stories.
fn Decoder.enter_next_segment(edit self, edit tape: Tape) fails Unplayable {
  claim if succeeds { @can_add_to(tape) }
  proved require @segment + 1 < @segments.size, tape.is_whole()
  claim tape.is_whole() and @segment == old @segment + if succeeds { 1 } else { 0 }
  claim if succeeds {
    @stream.checkpoint().scene() == tape.stop_at(tape.end_position()).scene
  }

  claim never panics
  claim terminates

  @stream.go_to(@recording, @segments, @segment + 1, @max_size)
  tape.wind_to_end()
  if not @stream.checkpoint().matches(tape.log.project) { fail :damaged }
  @segment += 1
}
