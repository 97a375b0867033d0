// A checkpoint, whether it's asked for or comes from a join, costs about what has changed.
import random
import replaypack { Event, Packer, Player, join }
import ./editor { Editor }
import ./samples { gradebook, python }
import ./sessions { max_size }

test "a checkpoint is small after typing with a cursor on every line" {
  var editor = Editor(gradebook)
  for k, key in "  # TODO: check this".char_list() {
    editor.time = 200 * k
    var start = 0
    for line in editor.state.text.lines().map(line => Int(line.size)) {
      editor.add(:insert(start + line, "{key}"))
      start += line + 2
    }
  }

  earlier = editor.packer.bytes()
  editor.time = 86_400_000
  var later = Packer(editor.state.text)
  later.add(Event { time: editor.time, action: :insert(0, "x") })
  editor.packer.checkpoint()
  editor.add(:insert(0, "x"))

  recording = each(join(earlier, later.bytes(), max_size), editor.packer.bytes())
  editor.expect_replay(recording)
  player = Player(recording, max_size)
  expect player.event_count() == 1361 and player.checkpoints() == [0, 1360]
  expect recording.size < 1800
}

type Save = unreported | unchanged | with_a_space

// Each day types 100 keys at the end, and then saves. test/joins.stet joins such days.
fn size_of_days(day_count: Size, save: Save) -> Int {
  code = python(18_000 + 100 * day_count, 1)
  var editor = Editor(code[..18_000]), rng = random.new(1)
  for day in 0..day_count {
    for key in code[18_000 + 100 * day..][..100].chars {
      editor.time += 60 + rng.below(341)
      editor.add(:insert(editor.state.text.size, "{key}"))
    }

    if save is not :unreported {
      var text = copy editor.state.text
      editor.add(:delete(0, text.size))
      if save is :with_a_space { text.insert(text.size - 50, " ") }
      editor.add(:insert(0, text))
    }

    editor.packer.checkpoint()
  }

  editor.expect_replay(editor.packer.bytes())
  editor.size()
}

test "a checkpoint is small after each save that replaces the whole text" {
  without_saves = size_of_days(180, :unreported)
  expect size_of_days(180, :unchanged) - without_saves <= 25 * 180
  expect size_of_days(180, :with_a_space) - without_saves <= 60 * 180
}
