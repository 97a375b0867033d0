import random
import ../bench/student
import ../tests/sessions { Session, max_size }

const gradebook: Str = embed "../bench/gradebook.py"

// It's several blocks long, and has pauses of every length.
fn lesson() -> Session {
  var session = Session("größe = 1\n"), delay = 0
  for number, event in student.build_on(session.now().text, gradebook, 1200, 1) {
    delay += match number % 400 {
      100 => 70_000
      300 => -5000
      else => 0
    }

    session.add(event.time + delay, event.action)
  }

  session
}

test "scrubbing agrees with a plain text, however little the tape keeps" {
  session = lesson()
  events = session.events
  var player = Player(session.packed(each([], [300, 900])), max_size), rng = random.new(1)
  player.tape_allowance = each(0, 3000, default_tape_allowance)
  for round in 0..30 {
    var position = rng.below(events.size)
    if round % 2 == 0 {
      player.seek(position)
    } else {
      time = events[position].time
      position = events.find_where(event => event.time > time) else events.size
      player.seek_time(time)
    }

    session.expect_at(player, position)
    for event in events[position..].first_items(if round % 10 == 0 { 600 } else { 3 }) {
      expect player.next_time() == event.time and player.next() == event
      position += 1
    }

    session.expect_at(player, position)
  }
}

test "stepping back goes through every event" {
  session = lesson()
  var player = Player(session.packed([500]), max_size)
  for position in reverse 0..=session.events.size {
    player.seek(position)
    session.expect_at(player, position)
  }
}

test "the tape doesn't grow past its allowance" {
  session = lesson()
  var player = Player(session.packed(), max_size)
  player.tape_allowance = 0
  player.seek(session.events.size)
  expect player.tape.first_position > 0 and player.tape.footprint() < 5000
}
