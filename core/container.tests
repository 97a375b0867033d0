fn recording(parts: [(Size, Int, Str)]) -> List<u8> {
  var output = begin()
  for (event_count, latest_time, stream) in parts {
    add_segment(edit output, event_count, latest_time, stream)
  }

  finish(edit output)
  output
}

test "segments are found where they were written" {
  bytes = recording([(3, -1, "ab"), (200, 7, "c")])
  expect bytes[..bytes.size - 4] == concat(["RPLY", [5, 3, 1, 2], "ab", [0xc8, 1, 14, 1], "c"])
  expect segments(bytes) == [
    Segment { first_event: 0, end_event: 3, latest_time: -1, start: 8, end: 10 },
    Segment { first_event: 3, end_event: 203, latest_time: 7, start: 14, end: 15 },
  ]
}

test "a draft keeps its checksum up to date" {
  var draft = Draft()
  draft.add(3, -1, "ab")
  expect draft.ended_with(200, 7, "c") == recording([(3, -1, "ab"), (200, 7, "c")])
}

test "a cut or a flipped bit is noticed anywhere" {
  bytes = recording([(3, 5, "ab"), (2, 7, "c")])
  for at in magic.size..bytes.size {
    expect segments(bytes[..at]) fails :damaged
    for bit in 0..8 {
      var changed = copy bytes
      changed[at] ^= u8(1) << bit
      expect segments(changed) fails :damaged
    }
  }
}

test "another kind of file, or a later format, is named as such" {
  expect segments("") fails :not_a_recording
  expect segments("print('hello')") fails :not_a_recording
  var later = concat(["RPLY", [6, 0]])
  finish(edit later)
  expect segments(later) fails :unknown_version(6)
}

test "impossible headers are refused, even with the right checksum" {
  expect segments(recording([])) fails :damaged
  expect segments(recording([(1, 5, ""), (1, 4, "")])) fails :damaged
  expect segments(recording([(1, 5, ""), (0, 5, "")])) fails :damaged
  expect segments(recording([(0, 5, ""), (1, 5, "")])) fails :damaged
}

test "a header that's cut short or too large is refused" {
  header: List<u8> = each([1], [1, 0], [1, 0, 9, 0], List.filled(9, u8(0xff)) + [1, 0, 0])
  var bytes = begin() + header
  finish(edit bytes)
  expect segments(bytes) fails :damaged
}
