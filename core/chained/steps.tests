import ../../tests/gestures { Delay, Gesture, session_of }
import ../../tests/session { Session }
import ../event { File }
import ./pauses { PauseReader }

fn writer_of(project: Project, text: [Piece], history_size: Size = 0) -> StepWriter {
  revision = Revision { slot: 1, text, selection: Selection {} }
  StepWriter(
    Checkpoint { changes: :open_file(revision) },
    project,
    history_size,
    0,
    Int.min_value(),
  )
}

fn tape_of(edit reader: StepReader, history: [u8]) -> Tape {
  var project = Project.of(Document(""))
  reader.read_checkpoint(history, edit project)
  Tape(project, 0, Int.min_value(), proof_only(reader.max_size))
}

// Writes a session's steps, with its history left as it is, and plays them from a tape.
fn expect_round_trip(session: Session) {
  var project = Project.of(Document(session.states[0].text)), history = List<u8>(), index = Index()
  var pieces = List<Piece>()
  plan(edit index, edit history, session.states[0].text, 0, edit pieces)
  var writer = writer_of(project, pieces, history.size)
  for event in session.events {
    writer.add(edit history, edit index, project, event)
    project.apply(event.action)
  }

  writer.end_block(edit history)
  channel = SymbolReader(writer.channel.symbol_bytes(), writer.channel.digit_bytes())
  var reader = StepReader(channel, history, 0, history.size, 1 << 20)
  var tape = tape_of(edit reader, history)
  var pauses = PauseReader(writer.pauses.bytes())
  history.grow_by(32, 0)
  while tape.end_position() < session.events.size {
    var block = Block {}
    tape.begin_block(edit block)
    reader.read_block(edit tape, edit block, block_size, history)
    pauses.read(edit block)
    tape.end_block(block, Int.max_value())
  }

  for position, event in session.events {
    tape.enter_next_block()
    expect tape.next() == event and tape.text(1) == session.states[position + 1].text
  }
}

test "any steps read back" (start: Text, gestures: List<(Delay, Gesture)>) {
  expect_round_trip(session_of(start, gestures))
}

test "keys and backspaces read back, wherever a block ends among them" {
  var session = Session("ab")
  session.add(:select(0, 2))
  session.type_keys("x".repeat(each(0, 2, 247, 252, 255, 256)) + "Wr0ng")
  for _ in 0..min(each(1, 5, 7, 300), session.now.text.size) {
    session.add(:delete(session.now.text.size - 1, session.now.text.size))
  }

  session.type_keys("right\n")
  expect_round_trip(session)
}

// A tape keeps all of a block's pastes, so a forger could use one to fill the memory.
test "a block that should have ended is refused before it pastes more" {
  text = "ab".repeat(5000)
  var project = Project.of(Document("")), history = List<u8>(), index = Index()
  var writer = writer_of(project, [])
  for _ in 0..100 {
    for action in [Action.insert(0, text), :delete(0, text.size)] {
      writer.work = 0
      writer.add(edit history, edit index, project, Event { time: 0, action })
      project.apply(action)
    }
  }

  writer.end_block(edit history)
  channel = SymbolReader(writer.channel.symbol_bytes(), writer.channel.digit_bytes())
  var reader = StepReader(channel, history, 0, history.size, text.size), block = Block {}
  var tape = tape_of(edit reader, history)
  history.grow_by(32, 0)
  tape.begin_block(edit block)
  expect reader.read_block(edit tape, edit block, block_size, history) fails :damaged
  expect block.count == 2 * work_limit(text.size).ceil_div(text.size)
}

// Reads what a writer was told, though no packer would have told it that.
fn read_forgery(take writer: StepWriter, take history: List<u8>) {
  var (steps, text) = (take writer, take history)
  steps.end_block(edit text)
  channel = SymbolReader(steps.channel.symbol_bytes(), steps.channel.digit_bytes())
  var reader = StepReader(channel, text, 0, text.size, 100), block = Block {}
  var tape = tape_of(edit reader, text)
  text.grow_by(32, 0)
  tape.begin_block(edit block)
  if steps.event_count() > 0 { reader.read_block(edit tape, edit block, block_size, text) }
}

// Its name is the next text in the history.
fn new_file(slot: Slot, name_size: Size) -> Revision {
  name: List<Piece> = if name_size > 0 { [Piece { source: :fresh, size: name_size }] } else { [] }
  Revision { slot, name, text: [], selection: Selection {} }
}

test "a checkpoint is refused for a name that's taken or too long, or a vacant slot that's open" {
  (open, name, is_good) =
    each((2, "good", true), (2, "main", false), (2, "x".repeat(256), false), (3, "good", false))

  checkpoint = Checkpoint { changes: :files(open, [new_file(2, name.size)]) }
  writer = StepWriter(checkpoint, Project {}, name.size, 0, 0)
  if is_good {
    read_forgery(writer, name.bytes)
  } else {
    expect read_forgery(writer, name.bytes) fails :damaged
  }
}

test "an event is refused unless a packer would have accepted it" {
  action: Action = each(
    :insert(0, each("x", "\n", "", "x".repeat(30))),
    :delete(0, 0),
    :select(0, 0),
    :create(each("", "main", "x".repeat(256)), ""),
    :rename("main", each("", "b", "x".repeat(256))),
    :open("c"),
    :rename("c", "d"),
    :remove("c"),
  )

  // The reader's project has no "c", and no file open.
  project = Project.of_files(["main", "b", "c"].map(name => File { name }))
  var history = copy "b".bytes, index = Index()
  checkpoint = Checkpoint { changes: :files(nowhere, [new_file(2, 1)]) }
  var writer = StepWriter(checkpoint, project, history.size, 0, 0)
  writer.add(edit history, edit index, project, Event { time: 0, action: :rename("b", "b") })
  read_forgery(writer, history)
  writer.add(edit history, edit index, project, Event { time: 0, action })
  expect read_forgery(writer, history) fails :damaged
}

test "a retyped key is refused unless it's a whole character that was erased" {
  var project = Project.of(Document("")), history = List<u8>(), index = Index()
  var writer = writer_of(project, [])
  for action in [Action.insert(0, "aé"), :delete(0, 3)] {
    writer.add(edit history, edit index, project, Event { time: 0, action })
    project.apply(action)
  }

  (place, is_good) = each((0, true), (1, false), (2, false), (3, false))
  writer.end_step(edit history, :retype)
  _ = writer.model.code_size(edit writer.channel, 1)
  _ = writer.model.erasures.code(edit writer.channel, 1, place)
  writer.add_mark('a', 0)
  if is_good {
    read_forgery(writer, history)
  } else {
    expect read_forgery(writer, history) fails :damaged
  }
}

// A few bytes can stand for a text of any size, and this one doesn't count toward max_size.
test "a checkpoint is refused if it recalls more erased text than a packer would" {
  size = each(max_recalled, max_recalled + 1)
  pieces = [Piece { source: :fresh, size: 1 }, Piece { source: :itself, size: size - 1 }]
  revision = Revision { slot: 1, text: [], selection: Selection {} }
  checkpoint = Checkpoint { changes: :open_file(revision), recalled_pieces: pieces }
  writer = StepWriter(checkpoint, Project {}, 1, 0, 0)
  if size == max_recalled {
    read_forgery(writer, ['x'])
  } else {
    expect read_forgery(writer, ['x']) fails :damaged
  }
}
