// Text that's erased and then put back costs little.
import random
import replaypack { File, Player, Selection, join }
import ./checks { cost_of, expect_replay, max_size }
import ./samples { files_of, gibberish, gradebook, python }
import ./session { Erasure, Session }

test "typing over all of a file and undoing that costs little, late in a session as well as early" {
  (size, event_count) = (each(170_000, 50_000), each(11_000, 22_000, 110_000))
  code = python(size + event_count, 1)
  var start = Session(code[..size], is_long: true)
  start.type_at(size, code[size..])
  for keys in ["x", "hello"] {
    added = cost_of(start, (edit it) => {
      it.add(:delete(0, code.size))
      it.type_at(0, keys)
      it.add(:delete(0, keys.size))
      it.add(:insert(0, code))
    })

    expect added < 100
  }
}

table Key | text: Str {
  letter  | "x"
  accent  | "é"
  emoji   | "🐍"
  enter   | "\n"
}

// It has up to 20 keys, of two kinds in turn.
data Accident { count: u8, keys: (Key, Key), erasure: Erasure, is_deleted_last: Bool }

test "typing over all of a file and undoing that costs little, whenever and however it's done" (
  seed: u16,
  interval: u16,
  wait: u16,
  has_other_file: Bool,
  is_echoing: Bool,
  accident: Accident,
) {
  other = File { name: "other", text: python(if has_other_file { 5000 } else { 0 }, 1) }
  files = [File { name: "main", text: python(3000, seed) }, other]
  var session = Session.of_files(files, is_long: true, checkpoint_interval: interval % 5000)
  session.work_all_over(seed)
  session.add_checkpoint()
  session.wait(wait % 5000)
  session.is_echoing = is_echoing

  // Both end with a checkpoint, in case the cost is only put off until then.
  var careful = copy session
  careful.add_checkpoint()
  text = copy session.now.text
  keys = List
    .filled_by(20 - accident.count % 21, i => {
      (if i % 2 == 0 { accident.keys.0 } else { accident.keys.1 }).text
    })
    .join("")

  session.add(:select(0, text.size))
  session.add(:delete(0, text.size))
  session.type_at(0, keys)
  if accident.is_deleted_last { session.add(:insert(keys.size, text)) }
  session.erase(0, keys.size, accident.erasure)
  if not accident.is_deleted_last { session.add(:insert(0, text)) }
  session.add_checkpoint()
  expect_replay(session, session.recording())

  // That allows for the keys, and for a checkpoint that was due anyway.
  expect session.size() - careful.size() < 150
}

test "a program that's erased and typed again costs little, however large another file is" {
  (size, is_other_first) = each((0, false), (70_000, false), (200_000, false), (200_000, true))
  files = [File { name: "a", text: gradebook }, File { name: "b", text: python(size, 1) }]
  listed = if is_other_first { files.reversed() } else { copy files[..] }
  var session = Session.of_files(listed, is_long: true)
  if is_other_first { session.add(:open("a")) }
  session.add(:delete(0, gradebook.size))
  expect cost_of(session, (edit it) => it.type_at(0, gradebook)) < 350
}

test "a program that's erased in one file costs little to type in another" {
  files = files_of([("a", gradebook), ("b", ""), ("c", python(200_000, 1))])
  var session = Session.of_files(files, is_long: true)
  session.add_all([:delete(0, 1747), :open("b")])
  size_before = session.size()
  session.type_at(0, gradebook)
  expect session.size() - size_before < 100

  var player = Player(session.recording(), max_size)
  for event in session.events { expect player.next() == event }
  expect player.position == 1745 and player.next() is none and player.text_of("a") == ""
  expect player.open_file() == "b" and player.document() == gradebook
  expect player.selection() == Selection { anchor: 1747, head: 1747 }
}

test "a program that's erased on one day and typed on the next costs little in their join" {
  files = files_of([("a", gradebook), ("b", python(200_000, 1))])
  var earlier = Session.of_files(files)
  earlier.add(:delete(0, 1747))
  var later = Session.of_files(earlier.now.files(), is_long: true)
  later.type_at(0, gradebook)
  recording = join(earlier.recording(), later.recording(), max_size)
  expect recording.size - earlier.size() < 150

  var player = Player(recording, max_size)
  expect player.event_count() == 1744 and player.checkpoints() == [0, 1]
  for (position, text) in [(1, ""), (1744, gradebook)] {
    player.seek(position)
    expect player.text_of("a") == text
  }
}

test "saving before every key that's typed again doesn't change the recording" {
  var unsaved = Session(gradebook, is_long: true)
  unsaved.add(:delete(0, gradebook.size))
  var saved = copy unsaved
  unsaved.type_keys(gradebook)
  for key in gradebook.chars {
    _ = saved.recording()
    saved.type_keys("{key}")
  }

  expect saved.recording() == unsaved.recording()
}

test "a seek finds each step of typing over a file and undoing that, with checkpoints between" {
  var session = Session(gradebook)
  session.add_all([:delete(0, 1747), :insert(0, "x"), :delete(0, 1), :insert(0, gradebook)])
  var player = Player(session.packed([1, 2, 3]), 1747)
  expect player.checkpoints() == [0, 1, 2, 3]

  (position, text, cursor) =
    each((0, gradebook, 0), (1, "", 0), (2, "x", 1), (3, "", 0), (4, gradebook, 1747))
  player.seek(position)
  expect player.document() == text
  expect player.selection() == Selection { anchor: cursor, head: cursor }
}

test "letters that are erased and typed again cost little, at the top of a large file" {
  letters = gibberish(200, 1)
  var session = Session("{letters}{python(200_000, 1)}", is_long: true)
  session.add(:delete(0, 200))
  expect cost_of(session, (edit it) => it.type_at(0, letters)) < 60
}

type Sample = code | letters | cyrillic | much_edited

// The file starts with the sample, and has enough after it for the packer to forget its words.
fn session_with(sample: Sample, size: Size, seed: Int) -> (Session, Text) {
  text = match sample {
    :code | :much_edited => python(size, seed)
    :letters => gibberish(size, seed)
    :cyrillic => Text.from_chars(gibberish(size / 2, seed).char_list().map(letter => {
      Char.of(u32(0x3cf + Int(letter))) else panic("it's a letter")
    }))
  }

  var session = Session(text, is_long: true)
  if sample is :much_edited { session.work_all_over(seed) }
  erased = copy session.now.text.first_bytes(4096)
  session.add(:insert(session.now.text.size, gibberish(70_000, -1)))
  session.add_checkpoint()
  (session, erased)
}

test "text of up to 4 KB costs under a bit a byte to type again, however it was erased" (
  seed: u16,
  shortfall: u16,
  sample: Sample,
  erasure: Erasure,
  is_echoing: Bool,
  indents: Bool,
  typo_count: u8,
) {
  set_time_limit(120s)
  var (session, text) = session_with(sample, 4096 - shortfall % 4096, seed)
  session.is_echoing = is_echoing
  session.erase(0, text.size, erasure)
  typos = List.filled_by(typo_count % 8, i => text.first_bytes(text.size * i / 8).size)
  added = cost_of(session, (edit it) => {
    var at = 0
    while at < text.size {
      for _ in 0..typos.count(typo => typo == at) {
        it.type_at(at, "??")
        it.erase(at, at + 2, :backspaces)
      }

      // Some editors indent a new line in the same event.
      end = if indents and text[at] == '\n' {
        text.bytes.skip(at + 1, " ")
      } else {
        at + (text.bytes.decode_char(at)?.1 else panic("it's a character"))
      }

      it.add(:insert(at, text[at..end]))
      at = end
    }
  })

  expect added < 60 + text.size / 8 + 20 * typos.size
}

test "a checkpoint doesn't forget text that's being erased or typed again" (
  seed: u16,
  erased_count: u16,
  typed_count: u16,
) {
  set_time_limit(120s)

  // Alone in its project, the text takes most of that with it.
  text = gibberish(4096, seed)
  session = if each(false, true) {
    Session(text, is_long: true)
  } else {
    session_with(:letters, 4096, seed).0
  }

  (kept, typed) = (4095 - erased_count % 4096, Int(typed_count % 4096))
  added = cost_of(session, (edit it) => {
    it.erase(kept, 4096, each(:at_once, :backspaces))
    it.add_checkpoint()
    it.erase(0, kept, :backspaces)
    it.add_checkpoint()
    it.type_at(0, text[..typed])
    it.add_checkpoint()
    it.type_at(typed, text[typed..])
    it.add_checkpoint()
  })

  // As new text it would take 2,500.
  expect added < 500
}

test "text that only looks like what was erased costs little more than it would have" (seed: u16) {
  var rng = random.new(seed)
  [erased, typed] = List.filled_by(2, _ => {
    List.filled_by(4000, _ => if rng.chance(0.05) { "#" } else { "." }).join("")
  }) else never

  other = Session(erased, is_long: true)
  var session = copy other
  session.add(:delete(0, erased.size))
  added = cost_of(session, (edit it) => it.type_at(0, typed))
  expect added < cost_of(other, (edit it) => it.type_at(0, typed)) + 150
}
