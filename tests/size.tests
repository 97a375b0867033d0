// Each test measures what something adds to a recording. All times are 0, so that they cost
// nothing.
import random
import replaypack { Action, Event, File, Packer }
import ./checks { cost_of, expect_replay }
import ./samples { gibberish, program, python }
import ./session { Session }

fn words(seed: Int) -> List<Text> {
  List.filled_by(20, number => gibberish(12, 100 * seed + number))
}

test "words that the document has cost less than half as much to type" {
  start = Session(words(1).join("\n"))
  known = cost_of(start, (edit it) => it.type_keys(words(1).reversed().join(" ")))
  unknown = cost_of(start, (edit it) => it.type_keys(words(2).join(" ")))
  expect unknown > 140 and known < unknown / 2
}

test "text that's erased and typed again costs under a bit a key" {
  text = gibberish(200, 1)
  var start = Session()
  start.type_keys(text)
  start.erase(0, 200, each(:at_once, :backspaces))
  expect cost_of(start, (edit it) => it.type_keys(text)) < 20
}

fn ragged_lines() -> List<Text> {
  List.filled_by(200, line => gibberish(5 + line * line % 37, line))
}

test "an arrow key that's held down is nearly free, through long lines and short" {
  lines = ragged_lines()
  added = cost_of(Session(lines.join("\n")), (edit session) => {
    var start = 0
    for line in lines {
      at = start + min(line.size, 20)
      session.add(:select(at, at))
      start += line.size + 1
    }
  })

  expect added < 20
}

test "going back to a recent edit takes a few bits, however far away it is" {
  var rng = random.new(1), sites: List<Int> = [300, 1900, 2500, 4000]
  added = cost_of(Session(ragged_lines().join("\n")), (edit session) => {
    for _ in 0..200 {
      chosen = rng.below(4)
      session.add(:insert(sites[chosen], "x"))
      for later in chosen..4 { sites[later] += 1 }
    }
  })

  // The choice itself is worth 50 bytes, and offsets would take over 200.
  expect added < 90
}

test "pasting a part of the document takes a few bytes, even where it was typed with typos" {
  var start = Session()
  for word in words(1) {
    start.type_keys("{word}?")
    start.add(:delete(start.now.text.size - 1, start.now.text.size))
  }

  start.add(:insert(100, "!"))
  expect cost_of(start, (edit it) => it.add(:insert(101, start.now.text[20..220]))) <= 9
}

test "pasting what was cut takes a few bytes, even after other cuts" {
  text = gibberish(3000, 1)
  var start = Session(text)
  start.add(:delete(1000, 3000))
  expect cost_of(start, (edit it) => it.add(:insert(1000, text[1000..]))) <= 6
  start.add(:delete(0, 1000))
  expect cost_of(start, (edit it) => it.add(:insert(0, text[1000..]))) <= 9
}

test "a paste that changes a little costs little" {
  text = gibberish(3000, 1)
  var start = Session(text)
  start.add(:delete(0, 3000))
  changed = "{text[..1000]} é {text[2000..]}\n{text[1000..2000]}"
  expect cost_of(start, (edit it) => it.add(:insert(0, changed))) <= 35
}

test "a checkpoint costs about as much as what has changed since the last" {
  var session = Session(gibberish(3000, 1))
  for round in 0..10 {
    session.add(:select(250 * round, 250 * round))
    session.type_keys(gibberish(40, round + 2))
  }

  recording = session.packed(List.filled_by(10, round => 41 * round))
  expect_replay(session, recording)
  expect recording.size - session.packed().size < 9 * 40
}

fn much_edited(seed: Int) -> Session {
  var session = Session(gibberish(3000, seed))
  session.work_all_over(seed, spacing: 30, word_size: 5)
  session
}

test "a formatter that replaces the whole text, to add one space, costs a few bytes" {
  added = cost_of(much_edited(1), (edit session) => {
    text = copy session.now.text
    session.add(:delete(0, text.size))
    session.add(:insert(0, "{text[..1000]} {text[1000..]}"))
  })

  expect added <= 20
}

// Each replaces up to 7 bytes of a stretch of 400 with up to 7 new ones.
type Changes = List<(u8, u8, u8)> where it.size <= 6

test "a new version of a text costs only what has changed, however it's reported" (
  seed: u16,
  changes: Changes,
  margins: (u8, u8),
  is_pasted_first: Bool,
  is_echoed: Bool,
) {
  var start = much_edited(seed)
  (from, to) = (Int(margins.0), start.now.text.size - Int(margins.1))
  var text = copy start.now.text[from..to]
  for stretch, (offset, removed, added) in reverse changes {
    at = 400 * stretch + 60 + Int(offset)
    text.replace_range(at, at + Int(removed % 8), gibberish(added % 8, seed + 1000 + stretch))
  }

  actions: List<Action> = if is_pasted_first {
    [:insert(to, text), :delete(from, to)]
  } else {
    [:delete(from, to), :insert(from, text)]
  }

  start.is_echoing = is_echoed
  expect cost_of(start, (edit it) => it.add_all(actions)) <= 30 + 20 * changes.size
}

test "a large file that was pasted in isn't stored again each time that it's reformatted" {
  var text = gibberish(140_000, 1), packer = Packer()
  packer.add(Event { time: 0, action: :insert(0, text) })
  size_before = packer.bytes().size
  for round in 1..=3 {
    packer.add(Event { time: 0, action: :delete(0, text.size) })
    text.insert(1000 * round, " ")
    packer.add(Event { time: 0, action: :insert(0, text) })
  }

  expect packer.bytes().size - size_before <= 100
}

// Each comes after some events that change nothing.
data Rewrite { wait: u8, is_pasted_first: Bool, echo_count: u8, is_whole: Bool }
type Rewrites = List<Rewrite> where it.size <= 12

fn size_with(interval: Size, rewrites: [Rewrite]) -> Int {
  var text = gibberish(3000, 1), actions: List<Action> = [:insert(0, text)]
  for round, Rewrite { wait, is_pasted_first, echo_count, is_whole } in rewrites {
    (from, to) = (if is_whole { 0 } else { 200 * round }, text.size)
    text.insert(2800, " ")
    actions.grow_by(wait, :select(0, 0))
    actions.push(if is_pasted_first { :insert(to, text[from..]) } else { :delete(from, to) })
    actions.grow_by(echo_count % 3, :select(from, from))
    actions.push(if is_pasted_first { :delete(from, to) } else { :insert(from, text[from..]) })
  }

  var packer = Packer(checkpoint_interval: interval)
  for action in actions { packer.add(Event { time: 0, action }) }
  expect packer.document() == text
  packer.bytes().size
}

test "wherever the packer puts its checkpoints, text that stays isn't stored twice" (
  interval: u16,
  rewrites: Rewrites,
) {
  expect size_with(interval % 2000, rewrites) < size_with(1 << 30, rewrites) * 5 / 4
}

test "moving code to another file, copying a file, or bringing one back takes a few bytes" {
  text = program(8000)
  start = Session.of_files([File { name: "main.py", text }, File { name: "util.py" }])
  actions: List<Action> = each(
    [:delete(2000, 5000), :open("util.py"), :insert(0, text[2000..5000])],
    [:create("copy.py", text)],
    [:remove("main.py"), :create("main.py", text)],
  )

  expect text.size == 8000 and cost_of(start, (edit it) => it.add_all(actions)) <= 30
}

test "opening one of two files takes under two bits, however long the name is" {
  names = [gibberish(200, 1), gibberish(200, 2)]
  start =
    Session.of_files([File { name: names[0], text: python(10_000, 1) }, File { name: names[1] }])
  openings = List.filled_by(1000, i => Action.open(names[1 - i % 2]))
  expect cost_of(start, (edit it) => it.add_all(openings)) < 250
}

test "a copy of text that was much edited is as cheap in another file, even if it's changed" {
  var start = much_edited(1)
  text = copy start.now.text
  start.add(:create("other", ""))
  pasted = each(text, "{text[500..2500]}", "{text[..1000]} {text[1000..]}", "{text[700..730]}")
  actions: List<Action> = each(
    [:open("other"), :insert(0, pasted)],
    [:create("new", pasted)],
    [:open("other"), :create("new", pasted)],
    [:remove("main"), :create("main", pasted)],
    [:open("other"), :remove("main"), :insert(0, pasted)],
  )

  expect cost_of(start, (edit it) => it.add_all(actions)) <= 30
}

test "a copy is found in a file that was left long ago, past a much larger one" {
  var start = much_edited(1)
  text = copy start.now.text
  start.add_all([
    :remove("main"),
    :create("large", "x".repeat(500_000)),
    :create("source", text),
    :create("target", ""),
    :open("large"),
    :open("target"),
  ])

  expect cost_of(start, (edit it) => it.add_all([:insert(0, text[1000..1200])])) <= 10
}

test "a checkpoint costs nothing for the names and the files that haven't changed" {
  size = each(0, 50)
  files = List.filled_by(300, i => File { name: gibberish(60, i), text: gibberish(size, -i - 1) })
  var session = Session.of_files(files)
  for round in 0..10 {
    session.add(:open(files[29 * round].name))
    session.add(:insert(0, "hello"))
    session.add(:delete(0, 5))
  }

  expect session.packed(List.filled_by(30, at => at)).size - session.packed().size < 29 * 30
}

test "no checkpoint of the packer's own falls between a file's removal and its return" {
  (text, rest) = (gibberish(400, 1), gibberish(each(0, 1000), 2))
  actions: List<Action> = each(
    [:remove("a"), :create("a", text)],
    [:remove("a"), :open("b"), :select(0, 0), :create("c", text)],
    [:delete(0, 400), :create("c", "#"), :rename("c", "d"), :open("d"), :insert(0, text)],
  )

  // The text is put together backward, so the history doesn't have it.
  var packer = Packer.of_files([File { name: "a" }, File { name: "b", text: rest }], 700)
  for at in reverse 0..400 by 10 {
    packer.add(Event { time: 0, action: :insert(0, text[at..][..10]) })
  }

  for _ in 0..each(654..662) { packer.add(Event { time: 0, action: :select(0, 0) }) }
  packer.add(Event { time: 0, action: actions[0] })
  size_before = packer.bytes().size
  for action in actions[1..] { packer.add(Event { time: 0, action }) }
  expect packer.bytes().size - size_before <= 30
}

test "going back to a recent edit is as cheap after working in other files" {
  files = List.filled_by(4, i => File { name: "{i}", text: gibberish(4000, i) })
  var rng = random.new(1), sites = List.filled_by(4, i => [300 + 400 * i, 3900 - 400 * i])
  added = cost_of(Session.of_files(files), (edit session) => {
    for round in 0..200 {
      (file, chosen) = (round % 4, rng.below(2))
      session.add(:open("{file}"))
      session.add(:insert(sites[file][chosen], "x"))
      for later in chosen..2 { sites[file][later] += 1 }
    }
  })

  // The openings take about 65 bytes, and the choices are worth 25.
  expect added < 170
}
