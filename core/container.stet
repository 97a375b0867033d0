// The outer format of a recording, which can be read without decoding any events.
//
//   4 bytes   "RPLY"
//   1 byte    the format's version
//   one or more segments, each of which starts at a checkpoint:
//     varint  how many events it has, which is 0 only if the whole session has none
//     varint  the latest time of any event in it or before it, zigzag encoded
//     varint  the size of its stream
//     bytes   its stream, as format1/model.stet or chained/segment.stet describes
//   4 bytes   the CRC-32 of all the above, lowest byte first
import crc
import leb128
import ./event { Unplayable }

part container_proofs

must not panic

const magic = "RPLY"
const latest_version: u8 = 5
const header_size = 5
const checksum_size = 4

// It has the events from `first_event` up to `end_event`, in the bytes from `start` up to `end`.
pub data Segment { first_event: Int, end_event: Int, latest_time: Int, start: Size, end: Size }

// What was given for a segment, as proofs remember it.
pub data Part { event_count: Size, latest_time: Int, stream: List<u8> }

spec fn bytes_of(part: Part) -> [u8] {
  leb128.encoding(part.event_count)
    + leb128.encoding(leb128.zigzag(part.latest_time))
    + leb128.encoding(part.stream.size)
    + part.stream
}

spec fn body_of(parts: [Part]) -> [u8] { magic.bytes + [latest_version] + parts.flat_map(bytes_of) }

pub spec fn events_in(parts: [Part]) -> Int { parts.sum(part => part.event_count) }

// Whether each has events, and none has an earlier time than the one before.
pub spec fn are_closed(parts: [Part]) -> Bool {
  (every part in parts { part.event_count > 0 })
    and every i in 1..parts.size { parts[i - 1].latest_time <= parts[i].latest_time }
}

// Whether this is what a Draft writes for the parts.
spec fn is_recording_of(input: [u8], parts: [Part]) -> Bool {
  body = body_of(parts)
  input.size == body.size + checksum_size
    and input[..body.size] == body
    and input.le32(body.size) == crc.crc32_of(0, body)
    and parts.size > 0
    and (parts.size == 1 or are_closed(parts))
    and events_in(parts) <= Int.max_value()
}

// Whether the segments of a recording are just these parts.
pub spec fn are_parts(segments: [Segment], input: [u8], parts: [Part]) -> Bool {
  segments.size == parts.size and every i in 0..parts.size {
    Segment { first_event, end_event, latest_time, start, end } = segments[i]
    end_event == events_in(parts[..i + 1])
      and end_event - first_event == parts[i].event_count
      and latest_time == parts[i].latest_time
      and input.slice(start, end) == parts[i].stream
  }
}

pub fn begin(version: u8 = latest_version) -> List<u8> { concat([magic, [version]]) }

pub fn add_segment(edit output: List<u8>, event_count: Size, latest_time: Int, stream: [u8]) {
  claim output.size >= old output.size
  claim output == old output + bytes_of(Part { event_count, latest_time, stream })

  leb128.put(edit output, u64(event_count))
  leb128.put_zigzag(edit output, latest_time)
  leb128.put(edit output, u64(stream.size))
  output.extend(stream)
}

pub fn finish(edit output: List<u8>) { output.put_le32(crc.crc32(0, output)) }

// A recording's first segments, with their checksum so far, so that each autosave needn't redo it.
pub type Draft { bytes: List<u8>, checksum: u32, pub readonly parts: ProofOnly<List<Part>> }
  claim @bytes == body_of(@parts) and @checksum == crc.crc32_of(0, @bytes)
  claim @parts.size <= @bytes.size

pub fn Draft.new() -> Draft {
  claim result.parts.size == 0

  Draft { bytes: begin(), checksum: crc.crc32(0, begin()), parts: proof_only([]) }
}

pub fn Draft.add(edit self, event_count: Size, latest_time: Int, stream: [u8]) {
  claim @parts == old @parts + [Part { event_count, latest_time, stream }]

  start = @bytes.size
  add_segment(edit @bytes, event_count, latest_time, stream)
  @checksum = crc.crc32(@checksum, @bytes[start..])
  @parts = proof_only(@parts + [Part { event_count, latest_time, stream }])
}

// The whole recording, with one more segment.
pub fn Draft.ended_with(self, event_count: Size, latest_time: Int, stream: [u8]) -> List<u8> {
  spec parts = @parts + [Part { event_count, latest_time, stream }]

  // It passes the checks on opening, and each segment is found just as it was given.
  claim if (parts.size == 1 or are_closed(parts)) and events_in(parts) <= Int.max_value() {
    segments(result) returns found and are_parts(found, result, parts)
  }

  var bytes = List<u8>()
  bytes.reserve_exact(@bytes.size + 3 * leb128.max_size + stream.size + checksum_size)
  bytes.extend(@bytes)
  var whole = Draft { bytes, checksum: @checksum, parts: @parts }
  whole.add(event_count, latest_time, stream)
  Draft { bytes: body, checksum, .. } = take whole
  var recording = take body
  recording.put_le32(checksum)
  recording
}

// The format of a recording whose segments have been listed.
pub fn version_of(input: [u8]) -> u8? { input.get(magic.size) }

// Whether segments share out a session's events in order, and lie in a recording of this size.
pub spec fn are_in_order(segments: [Segment], size: Int) -> Bool {
  segments.size > 0
    and segments[0].first_event == 0
    and (every segment in segments {
      segment.start <= segment.end <= size
        and 0 <= segment.first_event <= segment.end_event
        and (segment.first_event < segment.end_event or segments.size == 1)
    })
    and (every i in 1..segments.size { segments[i - 1].end_event == segments[i].first_event })
    and every j in 0..segments.size {
      every i in 0..j {
        segments[i].end <= segments[j].start
          and segments[i].end_event <= segments[j].first_event
          and segments[i].latest_time <= segments[j].latest_time
      }
    }
}

// Checks a recording's checksum, and lists its segments.
pub fn segments(input: [u8]) -> List<Segment> fails Unplayable {
  claim if succeeds { result.size > 0 }
  claim if succeeds {
    every segment in result { segment.start <= segment.end <= input.size }
  }

  claim if succeeds { are_in_order(result, input.size) }
  claim every parts: List<Part> {
    if is_recording_of(input, parts) { succeeds and are_parts(result, input, parts) }
  }

  claim terminates

  if not input.starts_with(magic) { fail :not_a_recording }
  if input.size <= header_size + checksum_size { fail :damaged }
  body = input[..input.size - checksum_size]
  if crc.crc32(0, body) != input.load_le32(body.size) { fail :damaged }
  if not (1 <= input[magic.size] <= latest_version) { fail :unknown_version(input[magic.size]) }

  var found = List<Segment>(), at = header_size, first_event = 0, time_so_far = Int.min_value()
  while at < body.size {
    invariant if found.last() is some(last) {
      are_in_order(found, at)
        and last.end_event == first_event
        and last.latest_time == time_so_far
        and (last.first_event < last.end_event or at == body.size)
    } else {
      first_event == 0 and at == header_size and time_so_far == Int.min_value()
    }

    invariant every parts: List<Part> {
      if is_recording_of(input, parts) {
        found.size <= parts.size
          and at == body_of(parts[..found.size]).size
          and are_parts(found, input, parts[..found.size])
      }
    }

    decreases body.size - at

    prove every parts: List<Part> {
      if is_recording_of(input, parts) {
        found.size < parts.size
          and has_part_at(body, at, parts[found.size])
          and at + bytes_of(parts[found.size]).size == body_of(parts[..found.size + 1]).size
          and events_in(parts[..found.size + 1]) <= events_in(parts)
      }
    } by {
      part_is_there(parts, found.size)
    }

    event_count = read_size(body, edit at)
    latest_time = leb128.from_zigzag(read_number(body, edit at))
    stream_size = read_size(body, edit at)
    prove every parts: List<Part> {
      if is_recording_of(input, parts) {
        part = parts[found.size]
        event_count == part.event_count
          and latest_time == part.latest_time
          and body.slice(at, at + stream_size) == part.stream
          and at + stream_size == body_of(parts[..found.size + 1]).size
          and first_event + event_count == events_in(parts[..found.size + 1])
          and time_so_far <= latest_time
          and stream_size <= body.size - at
          and (parts.size == 1 or event_count > 0)
          and (parts.size > 1 or at + stream_size == body.size)
      }
    }

    if stream_size > body.size - at or latest_time < time_so_far { fail :damaged }
    end = at + stream_size
    if event_count == 0 and (found.size > 0 or end < body.size) { fail :damaged }
    end_event = first_event.checked_add(event_count) else fail :damaged
    found.push(Segment { first_event, end_event, latest_time, start: at, end })
    (at, first_event, time_so_far) = (end, end_event, latest_time)
  }

  prove every parts: List<Part> {
    if is_recording_of(input, parts) { found.size == parts.size }
  } by {
    part_is_there(parts, found.size)
  }

  found
}

fn read_size(body: [u8], edit at: Int) -> Size fails Unplayable {
  claim if succeeds { old at < at <= body.size }
  claim every size: Size {
    if has_number_at(body, old at, u64(size)) {
      succeeds and result == size and at == end_of(old at, u64(size))
    }
  }

  Size.of(read_number(body, edit at)) else fail :damaged
}

fn read_number(body: [u8], edit at: Int) -> u64 fails Unplayable {
  claim if succeeds { old at < at <= body.size }
  claim every number: u64 {
    if has_number_at(body, old at, number) {
      succeeds and result == number and at == end_of(old at, number)
    }
  }

  leb128.read(body, edit at) else fail :damaged
}
