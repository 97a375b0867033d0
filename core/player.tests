import leb128
import random
import ../bench/student
import ../tests/checks { expect_at, max_size, packed_as, versions }
import ../tests/samples { gradebook }
import ../tests/session { Session }
import ./block { work_limit }
import ./chained/words { WordWriter, empty_text }

// It's several blocks long, and has pauses of every length.
fn lesson() -> Session {
  var session = Session("größe = 1\n"), delay = 0
  for number, event in student.build_on(session.now.text, gradebook, 1200, 1) {
    delay += match number % 400 {
      100 => 70_000
      300 => -5000
      else => 0
    }

    session.add_at(event.time + delay, event.action)
  }

  session
}

test "scrubbing agrees with a plain text, however little the tape keeps" {
  session = lesson()
  events = session.events
  var player = Player(session.packed(each([], [300, 900])), max_size), rng = random.new(1)
  player.tape_allowance = each(0, 3000, default_tape_allowance)
  for round in 0..30 {
    var position = rng.below(events.size)
    if round % 2 == 0 {
      player.seek(position)
    } else {
      time = events[position].time
      position = events.find_where(event => event.time > time) else events.size
      player.seek_time(time)
    }

    expect_at(session, player, position)
    for event in events[position..].first_items(if round % 10 == 0 { 600 } else { 3 }) {
      expect player.next_time() == event.time and player.next() == event
      position += 1
    }

    expect_at(session, player, position)
  }
}

test "stepping back goes through every event" {
  session = lesson()
  var player = Player(session.packed([500]), max_size)
  for position in reverse 0..=session.events.size {
    player.seek(position)
    expect_at(session, player, position)
  }
}

test "the tape doesn't grow past its allowance" {
  session = lesson()
  var player = Player(session.packed(), max_size)
  player.tape_allowance = 0
  player.seek(session.events.size)
  expect player.tape.first_position > 0 and player.tape.footprint() < 5000
}

// A recording of no events, whose first segment has a stream of text and says that it holds `size`
// bytes. Its checkpoint is empty, so none of that text is ever in the document.
fn with_history(stream: [u8], size: Size) -> List<u8> {
  var segment = List<u8>(), recording = container.begin()
  for number in [2 * size, 0, stream.size, 0, 0] { leb128.put(edit segment, u64(number)) }
  container.add_segment(edit recording, 0, 0, concat([segment, stream]))
  container.finish(edit recording)
  recording
}

test "the densest text that the packer writes is within a player's limit" {
  var writer = WordWriter(), text = empty_text()
  text.grow_by(300_000, 'a')
  stream = writer.finish(edit text)
  expect 300_000 / stream.size >= 80
  expect Player(with_history(stream, 300_000), 100).document() == ""
}

test "a recording that claims more text than it could hold is refused before room is made" {
  size = each(86 * 100 + 1, 1 << 50)
  expect Player(with_history(List.filled(100, u8(0)), size), 100) fails :damaged
}

test "scrubbing over large pastes keeps no more than the allowance and one block" {
  var session = Session()
  for round in 0..60 {
    session.add_at(round, :insert(0, "{round % 10}".repeat(20_000)))
    session.add_at(round, :delete(0, 20_000))
  }

  var player = Player(packed_as(session, each(versions)), 20_000)
  player.tape_allowance = 100_000
  for position in 0..=session.events.size {
    player.seek(position)
    expect player.tape.footprint() <= 100_000 + 20_000 + work_limit(20_000) + 2 * 20_000
  }
}
