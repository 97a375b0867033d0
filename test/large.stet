// Runs sessions that are too large for the ordinary tests, and prints their sizes and times.
import random
import replaypack { Action, Event, Packer, Player }
import ../bench/student
import ../tests/samples { gradebook, numbers }

const max_size = 1 << 25

fn main() {
  round_trip("a long lesson", "", student.write_out(gradebook.repeat(150), 1), 400_000)

  var rng = random.new(1)
  text = numbers(edit rng, 1 << 20)
  round_trip("edits all over a large file", text, scattered_edits(edit rng, text.size), 600_000)
  line = text.replace("\n", " ")
  round_trip("edits all over one long line", line, scattered_edits(edit rng, line.size), 600_000)
  round_trip("a large file, reformatted 20 times", text, reformats(text), 600_000)
  round_trip(
    "a paste of 16 MB that repeats",
    "",
    timed([:insert(0, "na ".repeat((1 << 24) / 3))]),
    100,
  )
}

fn round_trip(name: Str, start: Str, events: [Event], size_limit: Size) {
  packing = Clock.monotonic()
  var packer = Packer(start)
  for event in events { packer.add(event) }
  recording = packer.bytes()

  playing = Clock.monotonic()
  var player = Player(recording, max_size), two_thirds = Text()
  for position, event in events {
    if position == events.size * 2 / 3 { two_thirds = player.document() }
    if player.next() != event { panic("{name}: replay changed event {position}") }
  }

  if player.document() != packer.document() { panic("{name}: replay changed the document") }

  seeking = Clock.monotonic()
  player.seek(events.size * 2 / 3)
  if player.document() != two_thirds { panic("{name}: a seek found another document") }
  Console.print("{name}: {events.size} events in {recording.size} bytes")
  Console.print(
    "  pack {playing - packing}, play {seeking - playing}, seek {Clock.monotonic() - seeking}"
  )
  if recording.size > size_limit { panic("{name}: the recording is over {size_limit} bytes") }
}

fn scattered_edits(edit rng: random.Rng, size: Size) -> List<Event> {
  var actions = List<Action>()
  for _ in 0..5000 {
    at = rng.below(size - 100)
    actions.append([:select(at, at + 40), :delete(at, at + 40), :insert(at, "abcd".repeat(10))])
  }

  timed(actions)
}

// This goes through far more text than the history keeps.
fn reformats(text: Str) -> List<Event> {
  var actions = List<Action>(), size = text.size
  for round in 0..20 {
    cut = text.size * round / 20
    changed = "{text[..cut]}# round {round}\n{text[cut..]}"
    actions.append([:delete(0, size), :insert(0, changed)])
    size = changed.size
  }

  timed(actions)
}

fn timed(actions: [Action]) -> List<Event> {
  List.filled_by(actions.size, time => Event { time, action: actions[time] })
}
