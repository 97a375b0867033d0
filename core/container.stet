// The outer format of a recording, which can be read without decoding any events.
//
//   4 bytes   "RPLY"
//   1 byte    the format's version
//   one or more segments, each of which starts at a checkpoint:
//     varint  how many events it has, which is 0 only if the whole session has none
//     varint  the latest time of any event in it or before it, zigzag encoded
//     varint  the size of its stream
//     bytes   its stream, as format1/model.stet or format2/segment.stet describes
//   4 bytes   the CRC-32 of all the above, lowest byte first
import crc
import leb128
import ./event { Unplayable }

must not panic

const magic = "RPLY"
const latest_version: u8 = 2
const header_size = 5
const checksum_size = 4

// It has the events from `first_event` up to `end_event`, in the bytes from `start` up to `end`.
pub data Segment { first_event: Int, end_event: Int, latest_time: Int, start: Size, end: Size }

pub fn begin(version: u8 = latest_version) -> List<u8> { concat([magic, [version]]) }

pub fn add_segment(edit output: List<u8>, event_count: Size, latest_time: Int, stream: [u8]) {
  claim output.size >= old output.size

  leb128.put(edit output, u64(event_count))
  leb128.put_zigzag(edit output, latest_time)
  leb128.put(edit output, u64(stream.size))
  output.extend(stream)
}

pub fn finish(edit output: List<u8>) { output.put_le32(crc.crc32(0, output)) }

// A recording's first segments, with their checksum so far, so that each autosave needn't redo it.
pub type Draft { bytes: List<u8>, checksum: u32 }

pub fn Draft.new() -> Draft { Draft { bytes: begin(), checksum: crc.crc32(0, begin()) } }

pub fn Draft.add(edit self, event_count: Size, latest_time: Int, stream: [u8]) {
  start = @bytes.size
  add_segment(edit @bytes, event_count, latest_time, stream)
  @checksum = crc.crc32(@checksum, @bytes[start..])
}

// The whole recording, with one more segment.
pub fn Draft.ended_with(self, event_count: Size, latest_time: Int, stream: [u8]) -> List<u8> {
  var whole = Draft { bytes: [], checksum: @checksum }
  whole.bytes.reserve_exact(@bytes.size + 3 * leb128.max_size + stream.size + checksum_size)
  whole.bytes.extend(@bytes)
  whole.add(event_count, latest_time, stream)
  whole.bytes.put_le32(whole.checksum)
  take whole.bytes
}

// The format of a recording whose segments have been listed.
pub fn version_of(input: [u8]) -> u8? { input.get(magic.size) }

// Whether segments share out a session's events in order, and lie in a recording of this size.
pub spec fn are_in_order(segments: [Segment], size: Int) -> Bool {
  segments.size > 0
    and segments[0].first_event == 0
    and (every segment in segments {
      segment.start <= segment.end <= size
        and 0 <= segment.first_event <= segment.end_event
        and (segment.first_event < segment.end_event or segments.size == 1)
    })
    and (every i in 1..segments.size { segments[i - 1].end_event == segments[i].first_event })
    and every j in 0..segments.size {
      every i in 0..j {
        segments[i].end <= segments[j].start
          and segments[i].end_event <= segments[j].first_event
          and segments[i].latest_time <= segments[j].latest_time
      }
    }
}

// Checks a recording's checksum, and lists its segments.
pub fn segments(input: [u8]) -> List<Segment> fails Unplayable {
  claim if succeeds { result.size > 0 }
  claim if succeeds {
    every segment in result { segment.start <= segment.end <= input.size }
  }

  claim if succeeds { are_in_order(result, input.size) }

  if not input.starts_with(magic) { fail :not_a_recording }
  if input.size <= header_size + checksum_size { fail :damaged }
  body = input[..input.size - checksum_size]
  if crc.crc32(0, body) != input.load_le32(body.size) { fail :damaged }
  if not (1 <= input[magic.size] <= latest_version) { fail :unknown_version(input[magic.size]) }

  var found = List<Segment>(), at = header_size, first_event = 0, time_so_far = Int.min_value()
  while at < body.size {
    invariant header_size <= at <= body.size
    invariant if found.last() is some(last) {
      are_in_order(found, at)
        and last.end_event == first_event
        and last.latest_time == time_so_far
        and (last.first_event < last.end_event or at == body.size)
    } else {
      first_event == 0 and at == header_size
    }

    decreases body.size - at

    event_count = read_size(body, edit at)
    latest_time = leb128.from_zigzag(leb128.read(body, edit at) else fail :damaged)
    stream_size = read_size(body, edit at)
    if stream_size > body.size - at or latest_time < time_so_far { fail :damaged }
    end = at + stream_size
    if event_count == 0 and (found.size > 0 or end < body.size) { fail :damaged }
    end_event = first_event.checked_add(event_count) else fail :damaged
    found.push(Segment { first_event, end_event, latest_time, start: at, end })
    (at, first_event, time_so_far) = (end, end_event, latest_time)
  }

  found
}

fn read_size(body: [u8], edit at: Int) -> Size fails Unplayable {
  claim if succeeds { old at < at <= body.size }

  Size.of(leb128.read(body, edit at) else fail :damaged) else fail :damaged
}
