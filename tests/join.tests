import random
import replaypack { Action, Event, File, Packer, Player, Selection, join }
import ./checks { expect_at, expect_replay, max_size, packed_as, player_of, versions }
import ./gestures { Attempt, Delay, Gesture, add_attempts, project_session_of, session_of }
import ./samples { files_of, program, python }
import ./session { Session }

fn played(take start: Session, events: [(Int, Action)]) -> Session {
  var session = take start
  for (time, action) in events { session.add_at(time, action) }
  session
}

fn project(pairs: [(Str, Str)]) -> Session { Session.of_files(files_of(pairs)) }

fn monday() -> Session {
  played(Session("ab"), [(10, :insert(2, "c")), (20, :select(0, 2))])
}

fn tuesday(first_time: Int = 1000) -> Session {
  played(Session("abc"), [(first_time, :insert(3, "d")), (first_time + 10, :delete(0, 1))])
}

// Joins two sessions, and checks the result against one session that has the events of both.
fn joined(earlier: Session, later: Session) -> Player {
  whole = played(earlier, later.events.map(event => (event.time, event.action)))
  player_of(whole, join(earlier.packed(), later.packed(), max_size))
}

test "a joined recording plays the earlier one's events and then the later one's" {
  var player = joined(monday(), tuesday())
  expect player.event_count() == 4 and player.end_time() == 1010 and player.checkpoints() == [0, 2]
  player.seek_time(500)
  expect player.position == 2 and player.document() == "abc"
  expect player.selection() == Selection { anchor: 0, head: 2 }
  player.seek(0)
  expect player.document() == "ab"
  player.seek(4)
  expect player.document() == "bcd" and player.selection() == Selection {}
}

test "the files may be listed in another order, and each keeps its selection" {
  earlier = played(project([("main.py", "import util\n"), ("util.py", "x = 1\n")]), [
    (1, :select(7, 11)),
    (2, :open("util.py")),
    (3, :insert(5, "0")),
  ])
  later = played(project([("util.py", "x = 10\n"), ("main.py", "import util\n")]), [
    (4, :insert(7, "y = 2\n")),
    (5, :rename("util.py", "utils.py")),
    (6, :open("main.py")),
  ])

  var player = joined(earlier, later)
  player.seek(6)
  expect player.event_count() == 6 and player.open_file() == "main.py"
  expect player.selection() == Selection { anchor: 7, head: 11 }
  expect player.text_of("utils.py") == "x = 10\ny = 2\n"
  expect player.selection_of("utils.py") == Selection { anchor: 13, head: 13 }
}

test "the later recording's times are kept, even if they're earlier" {
  var player = joined(monday(), tuesday(first_time: 5))
  expect player.end_time() == 20
  player.seek_time(15)
  expect player.position == 1
  player.seek_time(20)
  expect player.position == 4
}

test "a recording with no events adds no checkpoint" {
  idle = Session("abc")
  player = if each(false, true) { joined(monday(), idle) } else { joined(idle, tuesday()) }
  expect player.event_count() == 2 and player.checkpoints() == [0]
}

test "two recordings with no events make one with none" {
  player = joined(Session("abc"), Session("abc"))
  expect player.event_count() == 0 and player.end_time() is none and player.document() == "abc"
}

fn typing(start: Str, keys: Str, checkpoints: [Int]) -> List<u8> {
  var session = Session(start)
  session.type_at(start.size, keys)
  session.packed(checkpoints)
}

test "a joined recording keeps the checkpoints of both, and can be joined again" {
  (first, second) = (typing("", "abcd", [2]), typing("abcd", "ef", [1]))
  (two, third) = (join(first, second, max_size), typing("abcdef", "g", []))
  expect Player(two, max_size).checkpoints() == [0, 2, 4, 5]

  three = join(two, third, max_size)
  var player = Player(three, max_size)
  player.seek(7)
  expect player.event_count() == 7 and player.checkpoints() == [0, 2, 4, 5, 6]
  expect player.document() == "abcdefg"
  expect join(first, join(second, third, max_size), max_size) == three
}

test "a join doesn't add checkpoints at the packer's usual interval" {
  var packer = Packer(checkpoint_interval: 1 << 30)
  for time in 0..17_000 { packer.add(Event { time, action: :select(0, 0) }) }
  expect Player(join(packer.bytes(), packer.bytes(), 0), 0).checkpoints() == [0, 17_000]
}

test "a join breaks up a very long stretch with no checkpoint, so that it needn't hold it all" {
  var packer = Packer(checkpoint_interval: 1 << 30)
  for time in 0..=262_144 { packer.add(Event { time, action: :select(0, 0) }) }
  expect Player(join(packer.bytes(), Packer().bytes(), 0), 0).checkpoints() == [0, 262_144]
}

fn damaged(recording: [u8]) -> List<u8> {
  var bytes = copy recording
  bytes[bytes.size - 1] ^= 1
  bytes
}

test "a join says which recording can't be played, and names the earlier if neither can" {
  (earlier, later) = (monday().packed(), tuesday().packed())
  expect join(earlier, later, 4) succeeds
  expect join(earlier, later, 3) fails :later(:too_large(3))
  expect join(earlier, later, 2) fails :earlier(:too_large(2))
  expect join(damaged(earlier), later, 4) fails :earlier(:damaged)
  expect join(earlier, damaged(later), 4) fails :later(:damaged)
  expect join(earlier, damaged(later), 2) fails :earlier(:too_large(2))
  expect join(earlier, "notes", 4) fails :later(:not_a_recording)
}

test "a join is refused if a file changed between the recordings, even if they have no events" {
  var earlier = project([("a", "one"), ("b", "")])
  var (later, name) = each(
    (project([("a", "onE"), ("b", "")]), "a"),
    (project([("a", "one"), ("b", " ")]), "b"),
    (project([("a", "one")]), "b"),
    (project([("a", "one"), ("B", "")]), "b"),
    (project([("a", "one"), ("b", ""), ("c", "")]), "c"),
  )

  if each(false, true) { earlier.add_at(1, :select(0, 0)) }
  if each(false, true) { later.add_at(2, :insert(0, "x")) }
  expect join(earlier.packed(), later.packed(), max_size) fails :file_differs(found)
    and found == name
}

test "a join is refused even if only a last line break was added" {
  expect join(Session("abcd").packed(), Session("abcd\n").packed(), max_size) fails :file_differs(
    "main"
  )
}

test "a join is refused if the later events would act on another file, or leave it open" {
  earlier = project([("a", "same"), ("b", "same")])
  first: Action = each(
    :insert(0, "x"),
    :select(0, 0),
    :create("c", ""),
    :rename("b", "c"),
    :remove("a"),
    :remove("b"),
  )
  later = played(project([("b", "same"), ("a", "same")]), [(1, first)])
  expect join(earlier.packed(), later.packed(), max_size) fails :open_file_differs
}

test "another file may be open at the join, if the later recording opens one first or is empty" {
  files = [("a", "one"), ("b", "two"), ("c", "")]
  earlier = played(project(files), [(1, :select(1, 2)), (2, each(:open("b"), :open("c")))])
  var later = project(files)
  if each(false, true) {
    later = played(later, [(3, :open(each("a", "b"))), (4, :insert(3, "!"))])
  }

  expect joined(earlier, later).event_count() == 2 + later.events.size
}

test "a recording that ends with no file open can be followed by one that opens or removes its own" {
  earlier = played(project([("gone", ""), ("a", "one"), ("b", "two")]), [(1, :remove("gone"))])
  start = project([("a", "one"), ("b", "two")])
  _ = joined(earlier, played(start, [(2, each(:open("a"), :open("b"), :remove("a")))]))

  later = played(start, [(2, each(:insert(0, "x"), :remove("b")))])
  expect join(earlier.packed(), later.packed(), max_size) fails :open_file_differs
}

test "a recording that can't be played to its end is reported before a mismatch" {
  (earlier, later) = (Session("xyz").packed(), tuesday().packed())
  expect join(earlier, later, 4) fails :file_differs("main")
  expect join(earlier, later, 3) fails :later(:too_large(3))
}

// One session with the events of both, unless a later event wouldn't leave the same names, texts
// and open file there as in its own.
fn as_one(earlier: Session, later: Session) -> Session? {
  var whole = copy earlier
  for position, event in later.events {
    if not whole.now.accepts(event.action) { return none }
    whole.add_at(event.time, event.action)
    (now, own) = (whole.now, later.states[position + 1])
    if now.files() != own.files() or now.open != own.open { return none }
  }

  whole
}

fn expect_join(whole: Session, earlier: [u8], later: [u8]) {
  recording = join(earlier, later, max_size)
  expect_replay(whole, recording)

  (first, second) = (Player(earlier, max_size), Player(later, max_size))
  both = first.checkpoints() + second.checkpoints().map(at => first.event_count() + at)
  var wanted = both.filter(at => at == 0 or at < whole.events.size)
  wanted.dedup()

  // Going backward, a seek has to start from each checkpoint.
  var player = Player(recording, max_size)
  expect player.checkpoints() == wanted
  expect player.end_time() == whole.events.map(event => event.time).max()
  for position in reverse 0..=whole.events.size {
    player.seek(position)
    expect_at(whole, player, position)
  }
}

test "generated sessions in any format join as one session" (
  start: Text,
  gestures: List<(Delay, Gesture)>,
  more: List<(Delay, Gesture)>,
  asked: List<u8>,
) {
  earlier = session_of(start, gestures)
  later = session_of(earlier.now.text, more)
  checkpoints = asked.map(at => Int(at) % 32)
  expect_join(
    as_one(earlier, later) else panic("they have one file"),
    packed_as(earlier, each(versions), checkpoints),
    packed_as(later, each(versions), checkpoints),
  )
}

test "generated projects join just when the later events can leave what they did" (
  file_count: u8,
  attempts: List<Attempt>,
  first_file: u8,
  start_time: Int,
  more: List<Attempt>,
  asked: List<u8>,
) {
  earlier = project_session_of(file_count, attempts)
  var files = earlier.now.files()
  if files.size > 0 and each(false, true) { files.swap(0, first_file % files.size) }
  var later = Session.of_files(files)
  add_attempts(edit later, more, start_time)

  checkpoints = asked.map(at => Int(at) % 16)
  (first, second) = (earlier.packed(checkpoints), later.packed(checkpoints))
  if as_one(earlier, later) is some(whole) {
    expect_join(whole, first, second)
  } else {
    expect join(first, second, max_size) fails :open_file_differs
  }
}

test "a join doesn't store the text again" {
  text = program(8000)
  earlier = played(Session(text), [(10, :insert(0, "x"))]).packed()
  later = played(Session("x{text}"), [(20, :insert(0, "y"))]).packed()
  expect text.size == 8000 and join(earlier, later, max_size).size < earlier.size + 100
}

// How much larger two days are when they're joined than as one session.
fn cost_of_join(start: Session, first_day: [Action], second_day: [Action]) -> Int {
  earlier = played(start, first_day.map(action => (0, action)))
  later = played(Session.of_files(earlier.now.files()), second_day.map(action => (0, action)))
  (first, second) = (earlier.packed(), later.packed())
  whole = as_one(earlier, later) else panic("the same file is open")
  expect_join(whole, first, second)
  join(first, second, max_size).size - whole.packed().size
}

test "text that's cut on one day and pasted on the next isn't stored again" {
  text = program(8000)
  kept = each(0, 10, 3000)
  (cut, paste) = (Action.delete(kept, 8000), Action.insert(kept, text[kept..]))
  expect cost_of_join(Session(text), [cut], [paste]) < 100
  expect cost_of_join(Session(), [:insert(0, text), cut], [paste]) < 100
}

test "what's left isn't stored again when most of the project has been removed" {
  var rng = random.new(1)
  table = List.filled_by(each(3000, 30_000), _ => "{rng.below(100_000)}").join(",")
  start = project([("main.py", python(10_000, 1)), ("data.csv", table)])
  expect cost_of_join(start, [:remove("data.csv")], [:insert(0, "x")]) < 100
}

test "a seek in a joined recording passes over a project that was far above max_size" {
  size = each(500_000, 510_002, 510_003, 1_000_000)
  earlier = played(Session("x".repeat(size)), [(1, :delete(1, size))]).packed()
  first = played(Session(), [(0, :insert(0, "x".repeat(size)))]).packed()
  later = played(Session("x"), [(2, :select(0, 1))]).packed()
  var player = Player(join(join(first, earlier, max_size), later, max_size), 1)
  player.seek(3)
  expect player.document() == "x"
}
