import random
import replaypack { Action, Event, Packer, Player }
import ./checks { expect_replay, max_size, packed_as, versions }
import ./gestures { Attempt, Delay, Gesture, action_for, project_session_of, session_of }
import ./saved/extremes
import ./session { Session }

test "replay gives back every event and every document" (
  start: Text,
  gestures: List<(Delay, Gesture)>,
) {
  session = session_of(start, gestures)
  expect_replay(session, packed_as(session, each(versions)))
}

test "a mistake that was erased is still replayed" {
  var session = Session()
  session.type_keys("pritn")
  session.add_at(900, :delete(4, 5))
  session.add_at(1050, :delete(3, 4))
  session.type_keys("nt")
  expect session.states[5].text == "pritn" and session.now.text == "print"
  expect_replay(session, session.packed())
}

test "a session may have no events, empty edits, and any times" {
  var session = Session(each("", "é"))
  expect_replay(session, session.packed())
  for time in [Int.max_value(), Int.min_value(), 0, Int.min_value(), -1, -1, Int.max_value()] {
    session.add_at(time, :insert(0, ""))
    session.add_at(time, :delete(0, 0))
  }

  expect_replay(session, session.packed())
}

test "a refused edit leaves no trace in the recording" (gestures: List<(Delay, Gesture)>) {
  session = session_of("", gestures)
  var packer = Packer()
  for position, event in session.events {
    text = session.states[position].text
    var misfits: List<Action> = [
      :insert(text.size + 1, "x"),
      :delete(-1, 0),
      :select(0, text.size + 1),
    ]
    if text.size > 0 { misfits.push(:delete(text.size, 0)) }
    for at in 0..text.size {
      if not text.is_boundary(at) { misfits.push(:insert(at, "x")) }
    }

    for action in misfits {
      expect packer.add(Event { time: Int.max_value(), action }) fails _
    }

    packer.add(event)
  }

  expect packer.bytes() == session.packed()
}

test "a project refuses just what the rules do, and that leaves no trace" (
  file_count: u8,
  attempts: List<Attempt>,
) {
  var session = project_session_of(file_count, [])
  for time, attempt in attempts {
    action = action_for(session, attempt)
    if session.now.accepts(action) {
      session.add_at(time, action)
    } else {
      expect session.packer.add(Event { time, action }) fails _
    }
  }

  expect session.recording() == session.packed()
  expect_replay(session, session.recording())
}

test "a recording can be saved partway, and then go on" (gestures: List<(Delay, Gesture)>) {
  session = session_of("", gestures)
  var packer = Packer()
  half = gestures.size / 2
  for event in session.events[..half] { packer.add(event) }
  expect_replay(session_of("", gestures[..half]), packer.bytes())
  for event in session.events[half..] { packer.add(event) }
  expect_replay(session, packer.bytes())
}

test "a whole block of very long pauses comes back" {
  var rng = random.new(1), session = Session(), time = 0
  width = each(24..44)
  for _ in 0..300 {
    time += (1 << width) + rng.below(7 << width)
    session.add_at(time, :select(0, 0))
  }

  expect_replay(session, session.packed())
}

test "sessions that go to the formats' limits come back" {
  session = extremes.Session(each(extremes.Extreme.all))
  var player = Player(session.packed(), session.max_size)
  for event in session.events { expect player.next() == event }
  expect player.next() is none and player.checkpoints() == [0] + session.checkpoints
}
