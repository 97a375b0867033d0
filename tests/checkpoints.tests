// A checkpoint, whether it's asked for or comes from a join, costs about what has changed.
import random
import replaypack { Action, Event, File, Packer, Player, join }
import ./editor { Editor }
import ./samples { gibberish, gradebook, python }
import ./sessions { max_size }

test "a checkpoint is small after typing with a cursor on every line" {
  var editor = Editor(gradebook)
  for k, key in "  # TODO: check this".char_list() {
    editor.time = 200 * k
    var start = 0
    for line in editor.state.text.lines().map(line => Int(line.size)) {
      editor.add(:insert(start + line, "{key}"))
      start += line + 2
    }
  }

  earlier = editor.packer.bytes()
  editor.time = 86_400_000
  var later = Packer(editor.state.text)
  later.add(Event { time: editor.time, action: :insert(0, "x") })
  editor.packer.checkpoint()
  editor.add(:insert(0, "x"))

  recording = each(join(earlier, later.bytes(), max_size), editor.packer.bytes())
  editor.expect_replay(recording)
  player = Player(recording, max_size)
  expect player.event_count() == 1361 and player.checkpoints() == [0, 1360]
  expect recording.size < 1800
}

type Save = unreported | unchanged | with_a_space

// Each day types 100 keys at the end, and then saves. test/joins.stet joins such days.
fn size_of_days(day_count: Size, save: Save) -> Int {
  code = python(18_000 + 100 * day_count, 1)
  var editor = Editor(code[..18_000]), rng = random.new(1)
  for day in 0..day_count {
    for key in code[18_000 + 100 * day..][..100].chars {
      editor.time += 60 + rng.below(341)
      editor.add(:insert(editor.state.text.size, "{key}"))
    }

    if save is not :unreported {
      var text = copy editor.state.text
      editor.add(:delete(0, text.size))
      if save is :with_a_space { text.insert(text.size - 50, " ") }
      editor.add(:insert(0, text))
    }

    editor.packer.checkpoint()
  }

  editor.expect_replay(editor.packer.bytes())
  editor.size()
}

test "a checkpoint is small after each save that replaces the whole text" {
  without_saves = size_of_days(180, :unreported)
  expect size_of_days(180, :unchanged) - without_saves <= 25 * 180
  expect size_of_days(180, :with_a_space) - without_saves <= 60 * 180
}

// From an offset in one of the text's stretches of 500 bytes, it replaces a few bytes with a word.
data Change { offset: u8, removed: u8, added: u8 }
type Changes = List<Change> where it.size <= 8

// How an editor tells of a new version of the text.
type Report =
  | each_change
  | a_cursor_at_each_change
  | whole_text
  | whole_text_before_deleting
  | whole_text_for_each_change
  | every_line
  | retyped
  | file_made_again
  | temporary_file

test "a checkpoint costs about what has changed in the text, however that was reported" (
  seed: u16,
  is_repetitive: Bool,
  changes: Changes,
) {
  text = if is_repetitive { gradebook.repeat(3) } else { python(5000, seed) }
  var editor = Editor(text)
  editor.work_all_over(seed)
  editor.add_checkpoint()

  splices = List.filled_by(changes.size, stretch => {
    Change { offset, removed, added } = changes[stretch]
    from = editor.state.text.first_bytes(500 * stretch + Int(offset)).size
    to = editor.state.text.first_bytes(from + Int(removed % 32)).size
    Splice { from, to, word: gibberish(added % 32, seed + stretch) }
  })

  editor.report(splices, each(Report.all))

  added = editor.cost_of((edit it) => it.add_checkpoint())
  expect added <= 50 + splices.sum(splice => 15 + splice.word.size)
}

test "that holds for a change on every line too, if the whole text is then replaced" (seed: u16) {
  // The other file is large enough that the packer has forgotten the first one's words.
  files = [
    File { name: "main", text: python(3000, seed) },
    File { name: "b", text: gibberish(70_000, 1) },
  ]
  var editor = Editor.of_files(files)
  for at in reverse 0..3000 {
    if editor.state.text[at] == '\n' { editor.add(:insert(at, ";")) }
  }

  editor.report([], each(:each_change, :whole_text, :file_made_again, :temporary_file))
  added = editor.cost_of((edit it) => it.add_checkpoint())
  expect added <= 50 + 4 * editor.state.text.count(";")
}

data Splice { from: Int, to: Int, word: Text }

fn Editor.report(edit self, splices: [Splice], report: Report) {
  var text = copy @state.text
  old_size = text.size
  for Splice { from, to, word } in reverse splices {
    text.replace_range(from, to, word)
    match report {
      :each_change => @replace(from, to, word)
      :a_cursor_at_each_change => @add(:delete(from, to))
      :whole_text_for_each_change => @replace(0, @state.text.size, text)
      else => {}
    }
  }

  match report {
    :each_change | :whole_text_for_each_change => {}
    :a_cursor_at_each_change => @type_at_each(splices)
    :whole_text => @replace(0, old_size, text)
    :whole_text_before_deleting => {
      @add(:insert(old_size, text))
      @add(:delete(0, old_size))
    }
    :every_line => {
      var at = 0
      for line in text.split_inclusive('\n') {
        @replace(at, at + (@state.text[at..].split_inclusive('\n').first()?.size else 0), line)
        at += line.size
      }

      @add(:delete(at, @state.text.size))
    }
    :retyped => {
      @add(:delete(0, old_size))
      @type_keys(0, text)
    }
    :file_made_again => {
      for action in [Action.remove("main"), :create("main", text), :open("main")] { @add(action) }
    }
    :temporary_file => {
      for action in [
        Action.create("~", text),
        :remove("main"),
        :rename("~", "main"),
        :open("main"),
      ] {
        @add(action)
      }
    }
  }

  expect @state.text == text
}

fn Editor.replace(edit self, from: Int, to: Int, text: Str) {
  @add(:delete(from, to))
  @add(:insert(from, text))
}

// Types all the words at once, a key of each in turn, where their ranges have been deleted.
fn Editor.type_at_each(edit self, splices: [Splice]) {
  for k in 0..32 {
    var shift = 0
    for Splice { from, to, word } in splices {
      if k < word.size { @add(:insert(from + shift + k, word[k..k + 1])) }
      shift += min(k + 1, word.size) - (to - from)
    }
  }
}
