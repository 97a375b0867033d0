import replaypack { Action, Event, File, Packer, Player, Selection }
import ./checks { max_size, player_of }
import ./samples { files_of }
import ./session { Session }

// Each has a name of 255 bytes.
fn many_files(count: Size) -> List<File> {
  List.filled_by(count, number => File { name: number.zero_pad(255) })
}

test "a session can start with several files, and the first is open" {
  var packer = Packer.of_files(files_of([("b", "two"), ("é", ""), ("B", "one")]))
  for time in 0..2 {
    packer.checkpoint()
    packer.add(Event { time, action: :insert(3, "!") })
  }

  expect packer.names() == ["B", "b", "é"] and packer.open_file() == "b"
  expect packer.text_of("b") == "two!!" and packer.text_of("B") == "one"
  expect packer.text_of("main") is none and packer.text_of("") is none

  var player = Player(packer.bytes(), max_size)
  player.seek(2)
  expect player.names() == ["B", "b", "é"] and player.open_file() == "b"
  expect player.text_of("b") == "two!!" and player.text_of("B") == "one"
  expect player.selection_of("b") == Selection { anchor: 4, head: 4 }
  expect player.selection_of("B") == Selection {}
  for name in ["main", ""] {
    expect player.text_of(name) is none and player.selection_of(name) is none
  }
}

test "a session can start with no files" {
  var packer = Packer.of_files([])
  expect packer.add(Event {
    time: 0,
    action: each(:insert(0, "x"), :delete(0, 0), :select(0, 0)),
  }) fails :no_file_open

  expect packer.names().is_empty() and packer.open_file() is none and packer.document() == ""

  player = Player(packer.bytes(), 0)
  expect player.names().is_empty() and player.open_file() is none
  expect player.document() == "" and player.selection() == Selection {}
}

test "a starting list is refused for a bad name, a name that's taken, or too many files" {
  expect Packer.of_files([File { name: each("", "é".repeat(128)) }]) fails :bad_name(_)
  expect Packer.of_files(files_of([("a", ""), ("b", ""), ("a", "")])) fails :name_taken("a")
  expect Packer.of_files(many_files(1001)) fails :too_many_files
  expect Player(Packer.of_files(many_files(1000)).bytes(), 0).names().size == 1000
}

fn events_in(recording: [u8], limit: Size) -> List<Event> {
  var player = Player(recording, limit), events = List<Event>()
  while player.next() is some(event) { events.push(event) }
  events
}

// The test is run both with a checkpoint before every event, and with none.
fn project(files: [File], is_long: Bool = false) -> Session {
  var session = Session.of_files(files, is_long)
  session.asks_for_checkpoints = each(false, true)
  session
}

// The events are 10 apart.
fn Session.act(edit self, actions: [Action]) {
  for action in actions {
    @time = 10 * (@events.size + 1)
    @add(action)
  }
}

fn expect_file(player: Player, name: Str, text: Str, anchor: Int, head: Int) {
  expect player.text_of(name) == text and player.selection_of(name) == Selection { anchor, head }
  if player.open_file() == name {
    expect player.document() == text and player.selection() == Selection { anchor, head }
  }
}

test "each file keeps its own selection" {
  var session = project(files_of([("main.py", "import util\n"), ("util.py", "x = 1\n")]))
  session.act([:select(7, 11), :open("util.py"), :insert(5, "0"), :open("main.py")])
  var player = player_of(session, session.recording())
  expect player.end_time() == 40
  if each(false, true) {
    player.seek(4)
    expect player.open_file() == "main.py"
    expect_file(player, "main.py", "import util\n", 7, 11)
    expect_file(player, "util.py", "x = 10\n", 6, 6)
  }

  player.seek_time(25)
  expect player.position == 2 and player.open_file() == "util.py"
  expect_file(player, "main.py", "import util\n", 7, 11)
  expect_file(player, "util.py", "x = 1\n", 0, 0)
}

test "positions count from the start of the open file, and end with it" {
  var session = project(files_of([("a", "ab"), ("b", "cdef")]))
  for action in [Action.insert(3, "X"), :delete(1, 4), :select(0, 3)] {
    expect session.act([action]) fails :outside_document(_, 2)
  }

  session.act([:insert(2, "X"), :open("b"), :insert(0, "Y"), :delete(0, 5)])
  var player = player_of(session, session.recording())
  player.seek(3)
  expect_file(player, "a", "abX", 3, 3)
  expect_file(player, "b", "Ycdef", 1, 1)
  player.seek(4)
  expect_file(player, "b", "", 0, 0)
  expect player.names() == ["a", "b"] and player.open_file() == "b"
}

test "two files can swap names, and a name is free once its file is removed" {
  var session = project(files_of([("a", "one"), ("b", "two")]))
  session.act([:select(1, 3), :rename("a", "tmp"), :rename("b", "a"), :rename("tmp", "b")])
  expect session.act([:remove("b"), :insert(0, "x")]) fails :no_file_open
  session.act([:create("b", "new")])
  expect session.packer.open_file() is none and session.packer.text_of("a") == "two"

  var player = player_of(session, session.recording())
  player.seek(4)
  expect player.open_file() == "b"
  expect_file(player, "b", "one", 1, 3)
  expect_file(player, "a", "two", 0, 0)
  player.seek(5)
  expect player.names() == ["a"] and player.document() == "" and player.selection() == Selection {}
  player.seek(6)
  expect player.open_file() is none and player.event_count() == 6
  expect_file(player, "b", "new", 0, 0)
  player.seek(2)
  expect player.names() == ["b", "tmp"] and player.open_file() == "tmp"
  expect_file(player, "tmp", "one", 1, 3)
  expect_file(player, "b", "two", 0, 0)
  expect player.text_of("a") is none and player.selection_of("a") is none
}

test "a refused file event leaves no trace, and names are listed in byte order" {
  var session = project(files_of([("a", ""), ("b", "")])), careful = copy session
  for action in [Action.create("a", ""), :rename("a", "b")] {
    expect session.act([action]) fails :name_taken(_)
  }

  for name in ["c", ""] {
    for action in [Action.open(name), :rename(name, "d"), :rename(name, name), :remove(name)] {
      expect session.act([action]) fails :no_such_file(_)
    }
  }

  for action in [Action.create("", ""), :rename("a", "é".repeat(128))] {
    expect session.act([action]) fails :bad_name(_)
  }

  expect session.recording() == careful.recording()
  session.act([:open("a"), :rename("a", "a")])
  session.act(["é", "a/b", "B", "a.py"].map(name => Action.create(name, "")))
  careful.act(session.events.map(event => event.action))
  expect session.recording() == careful.recording()

  var player = player_of(session, session.recording())
  player.seek(6)
  expect player.names() == ["B", "a", "a.py", "a/b", "b", "é"]
  expect session.packer.names() == player.names()
}

test "a project has at most 1,000 files, and their names don't count toward max_size" {
  var session = project([], is_long: true)
  session.act(many_files(1000).map(file => Action.create(file.name, "")))
  expect session.act([:create("one more", "")]) fails :too_many_files
  session.act([:remove(500.zero_pad(255)), :create("one more", "")])
  expect session.events.size == 1002 and events_in(session.recording(), 0) == session.events
}

test "max_size covers all the texts together" {
  var session = project(files_of([("a", "x".repeat(600)), ("b", "y".repeat(400))]))
  session.act([each(:create("c", "z"), :insert(0, "z"), :insert(0, "\n"), :insert(9, "z"))])
  recording = session.recording()
  expect events_in(recording, 1001) == session.events
  var player = Player(recording, 1000)
  expect player.next() fails :too_large(1000)
  expect player.position == 0 and player.names() == ["a", "b"]
  expect Player(recording, 999) fails :too_large(999)
}

test "a session that's started with one text has a file named main" {
  var session = Session("hi")
  session.asks_for_checkpoints = each(false, true)
  session.act([:create("notes", ""), :rename("main", "hi.py")])
  var player = player_of(session, session.recording())
  player.seek(0)
  expect player.names() == ["main"] and player.open_file() == "main"
  player.seek(2)
  expect player.names() == ["hi.py", "notes"]
  expect player.open_file() == "hi.py" and player.document() == "hi"
}
