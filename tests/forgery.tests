// A student can write any bytes, and give them the right checksum.
import random
import replaypack { Action, File, Player, join, verify }
import ../core/container
import ./checks { expect_at, max_size, packed_as, versions }
import ./gestures { Attempt, Delay, Gesture, project_session_of, session_of }
import ./model { State }
import ./session { Session }

data Part { event_count: Size, latest_time: Int, stream: List<u8> }

fn parts_of(recording: [u8]) -> List<Part> {
  container.segments(recording).map(segment => Part {
    event_count: segment.end_event - segment.first_event,
    latest_time: segment.latest_time,
    stream: copy recording[segment.start..segment.end],
  })
}

fn forged(version: u8, parts: [Part]) -> List<u8> {
  var output = container.begin(version)
  for part in parts {
    container.add_segment(edit output, part.event_count, part.latest_time, part.stream)
  }

  container.finish(edit output)
  output
}

// Plays as far as it can. A plain project follows along, and panics at an event that doesn't fit
// it.
fn expect_safe(recording: [u8]) {
  limit = 2000
  var player = Player(recording, limit) catch _ { return }
  var state = State.shown_by(player), count = 0
  while (player.next() catch _ { none }) is some(event) {
    state.apply(event.action)
    count += 1
    expect State.shown_by(player) == state
    expect state.text.size + state.closed.values().sum(file => file.text.size) <= limit
  }

  // The call that failed, or found the end, changed nothing.
  expect player.position == count and State.shown_by(player) == state
}

test "a stream that's been tampered with never edits outside the document" (
  gestures: List<(Delay, Gesture)>,
  seed: u32,
) {
  version = each(versions)
  tamper_with(session_of("größe = 1\n\nprint(größe)\n", gestures), version, seed)
}

test "a project that's been tampered with never breaks the rules" (
  file_count: u8,
  attempts: List<Attempt>,
  seed: u32,
) {
  tamper_with(project_session_of(file_count, attempts), 5, seed)
}

fn retyping(text: Str) -> Session {
  var session = Session(text)
  session.add(:delete(0, text.size))
  session.type_keys(text)
  session
}

test "retyped text that's been tampered with never breaks the rules" (seed: u32) {
  tamper_with(retyping("for größe in sizes:\n  total += größe  # 合計\n"), 5, seed)
}

fn tamper_with(session: Session, version: u8, seed: u32) {
  var rng = random.new(seed)
  parts = parts_of(packed_as(session, version))
  for _ in 0..8 {
    var part = copy parts[0]
    at = rng.below(part.stream.size)
    part.stream[at] ^= u8(1 + rng.below(255))
    part.stream.extend(rng.bytes(40))
    expect_safe(forged(version, [Part { ..part, event_count: 100, latest_time: Int.max_value() }]))
  }
}

test "a stream that claims endless events runs out" (stream: List<u8>) {
  version = each(versions)
  var player = Player(
    forged(version, [Part { event_count: 1 << 50, latest_time: Int.max_value(), stream }]),
    2000,
  ) catch _ {
    return
  }

  expect player.seek(1 << 50) fails _
}

fn counting(start: Str) -> Session {
  var session = Session(start)
  for time in 1..=4 { session.add_at(10 * time, :insert(0, "{time}")) }
  session
}

test "playing refuses a checkpoint that the events don't lead to" {
  version = each(versions)
  honest = counting("mine")
  var moved = Session("21mine")
  moved.add_at(40, :insert(0, "3"))
  other = each(
    parts_of(packed_as(counting("ours"), version, [2]))[1],
    parts_of(packed_as(moved, version))[0],
  )
  recording = forged(version, [parts_of(packed_as(honest, version, [2]))[0], other])
  expect verify(packed_as(honest, version, [2]), max_size) succeeds
  expect verify(recording, max_size) fails :damaged

  var player = Player(recording, max_size)
  expect player.next() == honest.events[0] and player.next() == honest.events[1]
  expect player.next() fails :damaged

  // It stays where it was, and can still go back.
  expect player.next() fails :damaged
  expect_at(honest, player, 2)
  player.seek(1)
  expect_at(honest, player, 1)
}

test "playing refuses a time that would send a seek to the wrong segment" {
  version = each(versions)
  var parts = parts_of(packed_as(counting(""), version, [2]))
  parts[0].latest_time = each(19, 21)
  var player = Player(forged(version, parts), max_size)
  _ = player.next()
  expect player.next() fails :damaged
}

test "max_size is exact, for a checkpoint, a keystroke and a paste" {
  version = each(versions)
  var session = Session("x".repeat(100))
  added = each("y", "x".repeat(100))
  session.add(:insert(0, added))
  recording = packed_as(session, version)
  expect Player(recording, 99) fails :too_large(99)
  var small = Player(recording, 99 + added.size), large = Player(recording, 100 + added.size)
  expect small.next() fails :too_large(_)
  expect large.next() == session.events[0]
}

test "max_size is exact in a run of keys, even of those that are erased at once" {
  var session = Session("#")
  session.type_keys("pritn")
  for end in [6, 5] { session.add(:delete(end - 1, end)) }
  session.add(:insert(4, "nt()"))
  limit = each(1..8)
  var player = Player(packed_as(session, each(versions)), limit)
  expect player.seek(session.events.size) fails :too_large(_)
  expect_at(session, player, if limit < 6 { limit - 1 } else { 7 })
}

test "max_size is exact for a key that's typed again" {
  text = "a line that's long enough to be remembered"
  var session = Session(text)
  session.add(:delete(0, text.size))
  session.type_keys("#{text}")
  var player = Player(session.packed(), text.size)
  expect player.seek(session.events.size) fails :too_large(_)
  expect_at(session, player, session.events.size - 1)
}

test "playing refuses a checkpoint that's made from the last one by other edits" {
  start = "a document that's long enough to refer to"
  var other = Session(start)
  for time in 1..=4 { other.add_at(10 * time, :insert(1, "{time}")) }
  recording = forged(5, [parts_of(counting(start).packed([2]))[0], parts_of(other.packed([2]))[1]])
  expect verify(recording, max_size) fails :damaged

  // A seek trusts it, and doesn't decode the events before it.
  var player = Player(recording, max_size)
  player.seek(3)
  expect_at(other, player, 3)
}

test "playing refuses a checkpoint that differs in any file, or in which is open" {
  start =
    Session.of_files([File { name: "a" }, File { name: "b", text: "long enough to refer to" }])
  var honest = copy start, other = copy start
  difference: List<Action> = each(
    [:open("b")],
    [:rename("b", "c")],
    [:remove("b")],
    [:create("c", "")],
    [:open("b"), :select(0, 1), :open("a")],
    [:open("b"), :delete(0, 1), :open("a")],
  )

  for time in 0..4 {
    honest.add_at(time, :select(0, 0))
    other.add_at(time, difference.get(time) else Action.select(0, 0))
  }

  recording = forged(5, [parts_of(honest.packed([3]))[0], parts_of(other.packed([3]))[1]])
  expect verify(recording, max_size) fails :damaged
}

test "a join refuses a forgery that only playing shows" {
  version = each(versions)
  honest = packed_as(counting("mine"), version, [2])
  var parts = parts_of(honest)
  if each(false, true) {
    parts[0].latest_time += 1
  } else {
    parts[1] = parts_of(packed_as(counting("ours"), version, [2]))[1]
  }

  recording = forged(version, parts)
  expect join(recording, Session("4321mine").packed(), max_size) fails :earlier(:damaged)
  expect join(Session(each("mine", "other")).packed(), recording, max_size) fails :later(:damaged)
}

// No packer starts with a selection, or with files of which none is open.
test "a join starts as the earlier recording does, even one that was cut from a longer one" {
  var session = Session.of_files([File { name: "a", text: "one" }, File { name: "b", text: "two" }])
  session.add_all([:select(1, 2), :open("b"), each(:select(3, 0), :remove("b")), :open("a")])
  tail = forged(5, parts_of(session.packed([3]))[1..])
  next = Session.of_files(session.now.files()).packed()
  var player = Player(join(tail, next, max_size), max_size)
  expect player.event_count() == 1 and player.position == 0
  expect State.shown_by(player) == session.states[3]
  expect player.next() == session.events[3] and player.next() is none
  expect player.position == 1 and State.shown_by(player) == session.now
}

test "a checkpoint that's refused partway doesn't spoil later seeks" {
  var session = Session.of_files([File { name: "a", text: "x".repeat(60) }])
  session.add_all([:select(0, 1), :rename("a", "b"), :select(0, 2), :create("a", "y".repeat(60))])
  session.add_all([:remove("a"), :select(0, 3)])
  var player = Player(session.packed([1, 2, 3, 4, 5]), 100)
  for position in [3, 6, 0, 5, 2] {
    expect player.seek(4) fails :too_large(100)
    player.seek(position)
    expect_at(session, player, position)
  }
}
