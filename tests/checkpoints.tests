// A checkpoint, whether it's asked for or comes from a join, costs about what has changed.
import replaypack { Event, File, Packer, Player, join }
import ./checks { cost_of, expect_replay, max_size }
import ./samples { gibberish, gradebook, python }
import ./saves { Save, day_count, days_of_typing }
import ./session { Session }

test "a checkpoint is small after typing with a cursor on every line" {
  var session = Session(gradebook, is_long: true)
  for k, key in "  # TODO: check this".char_list() {
    session.time = 200 * k
    var start = 0
    for line in session.now.text.lines().map(line => Int(line.size)) {
      session.add(:insert(start + line, "{key}"))
      start += line + 2
    }
  }

  earlier = session.recording()
  session.time = 86_400_000
  var later = Packer(session.now.text)
  later.add(Event { time: session.time, action: :insert(0, "x") })
  session.packer.checkpoint()
  session.add(:insert(0, "x"))

  recording = each(join(earlier, later.bytes(), max_size), session.recording())
  expect_replay(session, recording)
  player = Player(recording, max_size)
  expect player.event_count() == 1361 and player.checkpoints() == [0, 1360]
  expect recording.size < 1800
}

// test/joins.stet joins the same days.
fn size_with_checkpoints(save: Save?) -> Int {
  (start, days) = days_of_typing(save)
  var session = Session(start, is_long: true)
  for events in days {
    for event in events { session.add_at(event.time, event.action) }
    session.packer.checkpoint()
  }

  expect_replay(session, session.recording())
  session.size()
}

test "a checkpoint is small after each save that replaces the whole text" {
  without_saves = size_with_checkpoints(none)
  for save in Save.all {
    expect size_with_checkpoints(save) - without_saves <= save.allowance * day_count
  }
}

// From an offset in one of the text's stretches of 500 bytes, it replaces a few bytes with a word.
data Change { offset: u8, removed: u8, added: u8 }
type Changes = List<Change> where it.size <= 8

// How an editor tells of a new version of the text.
type Report =
  | each_change
  | a_cursor_at_each_change
  | whole_text
  | whole_text_before_deleting
  | whole_text_for_each_change
  | every_line
  | retyped
  | file_made_again
  | temporary_file

test "a checkpoint costs about what has changed in the text, however that was reported" (
  seed: u16,
  is_repetitive: Bool,
  changes: Changes,
) {
  text = if is_repetitive { gradebook.repeat(3) } else { python(5000, seed) }
  var session = Session(text, is_long: true)
  session.work_all_over(seed)
  session.add_checkpoint()

  splices = List.filled_by(changes.size, stretch => {
    Change { offset, removed, added } = changes[stretch]
    from = session.now.text.first_bytes(500 * stretch + Int(offset)).size
    to = session.now.text.first_bytes(from + Int(removed % 32)).size
    Splice { from, to, word: gibberish(added % 32, seed + stretch) }
  })

  session.report(splices, each(Report.all))

  added = cost_of(session, (edit it) => it.add_checkpoint())
  expect added <= 50 + splices.sum(splice => 15 + splice.word.size)
}

test "that holds for a change on every line too, if the whole text is then replaced" (seed: u16) {
  // The other file is large enough that the packer has forgotten the first one's words.
  files = [
    File { name: "main", text: python(3000, seed) },
    File { name: "b", text: gibberish(70_000, 1) },
  ]
  var session = Session.of_files(files, is_long: true)
  for at in reverse 0..3000 {
    if session.now.text[at] == '\n' { session.add(:insert(at, ";")) }
  }

  session.report([], each(:each_change, :whole_text, :file_made_again, :temporary_file))
  added = cost_of(session, (edit it) => it.add_checkpoint())
  expect added <= 50 + 4 * session.now.text.count(";")
}

data Splice { from: Int, to: Int, word: Text }

fn Session.report(edit self, splices: [Splice], report: Report) {
  var text = copy @now.text
  old_size = text.size
  for Splice { from, to, word } in reverse splices {
    text.replace_range(from, to, word)
    match report {
      :each_change => @replace(from, to, word)
      :a_cursor_at_each_change => @add(:delete(from, to))
      :whole_text_for_each_change => @replace(0, @now.text.size, text)
      else => {}
    }
  }

  match report {
    :each_change | :whole_text_for_each_change => {}
    :a_cursor_at_each_change => @type_at_each(splices)
    :whole_text => @replace(0, old_size, text)
    :whole_text_before_deleting => {
      @add(:insert(old_size, text))
      @add(:delete(0, old_size))
    }
    :every_line => {
      var at = 0
      for line in text.split_inclusive('\n') {
        @replace(at, at + (@now.text[at..].split_inclusive('\n').first()?.size else 0), line)
        at += line.size
      }

      @add(:delete(at, @now.text.size))
    }
    :retyped => {
      @add(:delete(0, old_size))
      @type_at(0, text)
    }
    :file_made_again => @add_all([:remove("main"), :create("main", text), :open("main")])
    :temporary_file =>
      @add_all([:create("~", text), :remove("main"), :rename("~", "main"), :open("main")])
  }

  expect @now.text == text
}

fn Session.replace(edit self, from: Int, to: Int, text: Str) {
  @add(:delete(from, to))
  @add(:insert(from, text))
}

// Types all the words at once, a key of each in turn, where their ranges have been deleted.
fn Session.type_at_each(edit self, splices: [Splice]) {
  for k in 0..32 {
    var shift = 0
    for Splice { from, to, word } in splices {
      if k < word.size { @add(:insert(from + shift + k, word[k..k + 1])) }
      shift += min(k + 1, word.size) - (to - from)
    }
  }
}
