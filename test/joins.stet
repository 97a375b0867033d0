// Records an assignment a day at a time, joins the days, and compares that with one session.
import random
import replaypack { Action, Event, File, Packer, Player }
import ../bench/student
import ../tests/samples { files_in, gradebook, numbers }
import ../tests/saves { Save }

const max_size = 1 << 25
const day_length = 24 * 60 * 60 * 1000

data Assignment { file_count: Size, file_size: Size, day_count: Size, events_a_day: Size }

fn main() {
  for (file_count, file_size, day_count, events_a_day) in [
    (4, 9000, 5, 1000),
    (4, 9000, 60, 300),
    (1000, 1000, 5, 1000),
    (2, 1_000_000, 3, 100_000),
  ] {
    compare(Assignment { file_count, file_size, day_count, events_a_day })
  }

  without_saves = size_of_joined_days(none)
  for save in Save.all {
    cost = size_of_joined_days(save) - without_saves
    Console.print("{saves.day_count} saves that add {save.added.size} bytes take {cost}")
    if cost > save.allowance * saves.day_count { panic("the saves make the join too large") }
  }
}

fn size_of_joined_days(save: Save?) -> Int {
  (start, days) = saves.days_of_typing(save)
  var text = copy start, joined = Packer(start).bytes()
  for events in days {
    var today = Packer(text)
    for event in events { today.add(event) }
    (text, joined) = (today.document(), replaypack.join(joined, today.bytes(), max_size))
  }

  joined.size
}

fn compare(assignment: Assignment) {
  Assignment { file_count, file_size, day_count, events_a_day } = assignment
  var rng = random.new(1)
  files =
    List.filled_by(file_count, i => File { name: "{i}.py", text: numbers(edit rng, file_size) })
  var whole = Packer.of_files(files), joined = whole.bytes(), apart = 0, joining = 0s
  for day in 0..day_count {
    var today = Packer.of_files(files_in(whole))
    for event in work_on(whole, files[rng.below(file_count)].name, day, events_a_day) {
      today.add(event)
      whole.add(event)
    }

    (recording, start) = (today.bytes(), Clock.monotonic())
    joined = replaypack.join(joined, recording, max_size)
    (apart, joining) = (apart + recording.size, Clock.monotonic() - start)
  }

  single = whole.bytes()
  expect_same(joined, single)
  Console.print("{day_count} days of {events_a_day} events, in {file_count} files of {file_size}")
  Console.print("  {joined.size} bytes, against {apart} apart and {single.size} as one session")
  Console.print("  the last join took {joining}")

  // Each join has a checkpoint, which one session needn't.
  if joined.size > single.size * 21 / 20 + 100 * day_count { panic("the join is too large") }
}

fn work_on(packer: Packer, name: Str, day: Int, event_count: Size) -> List<Event> {
  text = packer.text_of(name) else panic("no file is removed")
  program = gradebook.repeat(event_count / 1000 + 2)[day * 500 % gradebook.size..]
  var events = student.build_on(text, program, event_count, day)
  events.insert(0, Event { time: events[0].time, action: :open(name) })
  for edit event in events { event.time += day * day_length }
  events
}

fn expect_same(joined: [u8], single: [u8]) {
  var player = Player(joined, max_size), other = Player(single, max_size)
  while other.next() is some(event) {
    if player.next() != event { panic("a join changed event {other.position}") }
  }

  if player.next() is not none { panic("a join added an event") }

  // A fresh player has to trust the last checkpoint.
  player = Player(joined, max_size)
  player.seek(player.event_count())
  for name in other.names() {
    if player.text_of(name) != other.text_of(name)
        or player.selection_of(name) != other.selection_of(name) {
      panic("a join changed {name}")
    }
  }
}
