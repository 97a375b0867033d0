// Why each segment that was written is found again.
part of container

spec fn end_of(at: Int, number: u64) -> Int { at + leb128.encoding(number).size }

spec fn has_number_at(body: [u8], at: Int, number: u64) -> Bool {
  body.slice(at, end_of(at, number)) == leb128.encoding(number)
}

spec fn has_part_at(body: [u8], at: Int, part: Part) -> Bool {
  time_at = end_of(at, u64(part.event_count))
  size_at = end_of(time_at, leb128.zigzag(part.latest_time))
  start = end_of(size_at, u64(part.stream.size))
  has_number_at(body, at, u64(part.event_count))
    and has_number_at(body, time_at, leb128.zigzag(part.latest_time))
    and has_number_at(body, size_at, u64(part.stream.size))
    and body.slice(start, start + part.stream.size) == part.stream
}

proof fn part_is_there(parts: [Part], index: Int) {
  require 0 <= index <= parts.size
  claim if index < parts.size {
    body_of(parts)
        == body_of(parts[..index]) + bytes_of(parts[index]) + parts[index + 1..].flat_map(bytes_of)
      and body_of(parts[..index + 1]) == body_of(parts[..index]) + bytes_of(parts[index])
  }

  claim if index < parts.size {
    has_part_at(body_of(parts), body_of(parts[..index]).size, parts[index])
  }

  claim if index < parts.size { events_in(parts[..index + 1]) <= events_in(parts) }
}
