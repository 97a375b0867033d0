import random
import replaypack { Action, Event, File, Packer, Player }
import ./checks { expect_at, expect_replay, max_size, packed_as, versions }
import ./gestures { Attempt, Delay, Gesture, project_session_of, session_of }
import ./session { Session }

// Each number picks one of the session's positions or events.
type Request = seek(u8) | seek_time(u8, i8) | next | next_time
type Picks = List<u8> where it.size <= 4
type Requests = List<Request> where it.size <= 12

test "seeking gives what playing from the start does" (
  gestures: List<(Delay, Gesture)>,
  picks: Picks,
  requests: Requests,
) {
  session = session_of("def main():\n", gestures + [(Delay.short(1), Gesture.backspace)])
  checkpoints = picks.map(pick => Int(pick) % session.events.size)
  expect_seeks(session, packed_as(session, each(versions), checkpoints), requests)
}

test "seeking in a project gives what playing from the start does" (
  file_count: u8,
  attempts: List<Attempt>,
  picks: Picks,
  requests: Requests,
) {
  var session = project_session_of(file_count, attempts)
  session.add_at(5, :create("last", ""))
  count = session.events.size
  checkpoints = each(picks.map(pick => Int(pick) % count), List.filled_by(count, at => at))
  expect_seeks(session, session.packed(checkpoints), requests)
}

fn expect_seeks(session: Session, recording: [u8], requests: [Request]) {
  events = session.events
  expect_replay(session, recording)

  var player = Player(recording, max_size), position = 0
  expect player.end_time() == events.map(event => event.time).max()
  for request in requests {
    match request {
      :seek(pick) => {
        position = Int(pick) % (events.size + 1)
        player.seek(position)
      }
      :seek_time(pick, offset) => {
        time = events[Int(pick) % events.size].time +% Int(offset)
        position = events.find_where(event => event.time > time) else events.size
        player.seek_time(time)
      }
      :next => {
        expect player.next() == events.get(position)
        position = min(position + 1, events.size)
      }
      :next_time => expect player.next_time() == events.get(position)?.time
    }

    expect_at(session, player, position)
  }
}

test "every seek from every position, with ties and a clock that goes back" {
  var session = Session()
  for time in [10, 20, 20, 20, 50, 5, 30, 60] { session.add_at(time, :insert(0, "{time} ")) }
  var player = Player(packed_as(session, each(versions), [2, 5, 7]), max_size)
  expect player.checkpoints() == [0, 2, 5, 7]
  from = each(0..=8)
  for to in 0..=8 {
    player.seek(from)
    player.seek(to)
    expect_at(session, player, to)
  }

  for (time, to) in [
    (Int.min_value(), 0),
    (9, 0),
    (10, 1),
    (20, 4),
    (49, 4),
    (50, 7),
    (60, 8),
    (Int.max_value(), 8),
  ] {
    player.seek(from)
    player.seek_time(time)
    expect_at(session, player, to)
  }
}

test "a session with no events can be sought in" {
  var player = Player(Session("x").packed(), max_size)
  player.seek(0)
  player.seek_time(5)
  expect player.document() == "x" and player.end_time() is none and player.next_time() is none
}

fn checkpoints_in(start: Str, interval: Size) -> List<Int> {
  var packer = Packer(start, interval)
  for time in 0..350 { packer.add(Event { time, action: :select(0, time % 2) }) }
  Player(packer.bytes(), max_size).checkpoints()
}

test "checkpoints come at the interval, or less often in a large document" {
  expect checkpoints_in("x", 100) == [0, 100, 200, 300]
  expect checkpoints_in("x".repeat(320), 100) == [0, 160, 320]
}

test "checkpoints are spaced by the size of the whole project, even after a small file is removed" {
  files =
    [("a", 20), ("b", 300), ("c", 30)].map(((name, size)) => File { name, text: "x".repeat(size) })
  var packer = Packer.of_files(files, 100)
  for time in 0..700 {
    packer.add(Event { time, action: if time == 200 { :remove("c") } else { :open("a") } })
  }

  expect Player(packer.bytes(), max_size).checkpoints() == [0, 175, 495, 655]
}

test "asking twice, or at either end, adds no empty segment" {
  var packer = Packer()
  for time in 0..2 {
    packer.checkpoint()
    packer.checkpoint()
    packer.add(Event { time, action: :insert(0, "x") })
  }

  packer.checkpoint()
  expect Player(packer.bytes(), max_size).checkpoints() == [0, 1]
}

test "a large paste brings on a checkpoint only once it's gone" {
  var packer = Packer(checkpoint_interval: 10)
  text = List.filled_by(100, number => "{number}").join(" ")
  packer.add(Event { time: 0, action: :insert(0, text) })
  packer.add(Event { time: 1, action: :delete(0, text.size) })

  // It waits out 80 small edits, in case they're undone.
  (key_count, last_size, wanted) = each((0, 81, 2), (80, 1, 82), (79, 80, 0))
  for _ in 0..key_count { packer.add(Event { time: 2, action: :insert(0, "x") }) }
  packer.add(Event { time: 3, action: :insert(0, "y".repeat(last_size)) })
  expect Player(packer.bytes(), max_size).checkpoints().last() == wanted
}

test "any checkpoint can be reached from any other, as the document grows and shrinks" {
  var session = Session("def main():\n    pass\n")
  for round in 0..12 {
    text = copy session.now.text
    session.add_at(round, match round % 4 {
      0 => :insert(4, "step_{round}_".repeat(9))
      1 => :insert(text.size, text[3..])
      2 => :insert(2, "#")
      else => :delete(if round == 7 { 20 } else { text.size - 30 }, text.size)
    })
  }

  var player = Player(session.packed(List.filled_by(12, position => position)), max_size)
  from = each(0..=12)
  for to in 0..=12 {
    for position in [from, to] {
      player.seek(position)
      expect_at(session, player, position)
    }
  }
}

test "a seek can pass over a document that's larger than max_size" {
  var session = Session("x".repeat(100))
  added = each(50, 100, 101, 1000)
  session.add_at(1, :insert(0, "y".repeat(added)))
  session.add_at(2, :delete(0, added))
  session.add_at(3, :select(1, 2))
  var player = Player(packed_as(session, each(versions), [1, 2]), 100)
  expect player.seek(1) fails :too_large(100)
  expect_at(session, player, 0)
  player.seek(3)
  expect_at(session, player, 3)

  session.add_at(4, :insert(0, "y".repeat(400)))
  for time in 5..7 { session.add_at(time, :insert(0, "z")) }
  player = Player(session.packed([4, 5]), 100)
  expect player.seek(6) fails :too_large(100)
}

test "a seek can reach a document that has shrunk a little at each checkpoint" {
  // A player allows 510 KB for names, so only the larger scale comes near its limit.
  scale = each(1, 5000)
  var session = Session("x".repeat(400 * scale))
  for size in [250, 150, 90] { session.add(:delete(size * scale, session.now.text.size)) }

  session.add(:select(1, 2))
  position = each(1..=3)
  limit = session.states[position].text.size
  var packer = Packer()
  packer.add(Event { time: 0, action: :insert(0, session.states[0].text) })
  for event in session.events {
    packer.checkpoint()
    packer.add(event)
  }

  var player = Player(packer.bytes(), limit)
  player.seek(position + 1)
  expect player.document() == session.states[position].text
}

test "a checkpoint can refer to text from far into a long history" {
  var rng = random.new(1), session = Session()
  text = Text.from_chars(List.filled_by(100_000, _ => Char(u8(97 + rng.below(26)))))
  session.add_at(1, :insert(0, text))
  session.add_at(2, :delete(60_000, 100_000))
  session.add_at(3, :insert(10, text[90_000..95_000]))
  session.add_at(4, :select(1, 2))
  recording = session.packed([1, 3])
  expect_replay(session, recording)
  var player = Player(recording, max_size)
  player.seek(3)
  expect_at(session, player, 3)
}

test "an editor that replaces the whole text at each key gets checkpoints often enough" {
  text = "x".repeat(20_000)
  var packer = Packer(text, checkpoint_interval: 100)
  for time in 0..2500 {
    packer.add(Event { time, action: :delete(0, text.size) })
    packer.add(Event { time, action: :insert(0, text) })
  }

  expect Player(packer.bytes(), max_size).checkpoints().size >= 3
}

type Chore = cut_and_paste | duplicate | repeat_a_word | edit_both_ends

fn actions_of(chore: Chore, text: Str) -> List<Action> {
  match chore {
    :cut_and_paste => [:delete(0, text.size), :insert(0, text)]
    :duplicate => [:insert(0, text), :delete(0, text.size)]
    :repeat_a_word => [:insert(0, "word".repeat(text.size / 4)), :delete(0, text.size)]
    :edit_both_ends => [:insert(0, "x"), :delete(text.size, text.size + 1)]
  }
}

test "however the text is edited, a seek goes over it at most a few thousand times" {
  text = "x".repeat(each(4000, 16_000))
  actions = actions_of(each(Chore.all), text)
  var packer = Packer(text, checkpoint_interval: 100)
  for time in 0..6000 { packer.add(Event { time, action: actions[time % 2] }) }

  // Each event spans the whole text.
  starts = Player(packer.bytes(), max_size).checkpoints() + [6000]
  for i in 1..starts.size { expect starts[i] - starts[i - 1] <= 4100 }
}
