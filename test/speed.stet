// Checks that an event near the cursor takes about as long in a large file as in a small one. If it
// didn't, going through a file would take time by the square of its size.
import random
import replaypack { Action, Event, Packer }

const small_size = 100_000
const large_size = 8_000_000

fn main() -> u8 {
  var rng = random.new(1), is_steady = true
  for (name, separator, added) in [
    ("replacing all in one long line", " ", ";"),
    ("pasting a line at a time", "\n", "a line that's new, and has the number"),
  ] {
    var text = ""
    while text.size < large_size {
      text.add("{rng.below(1_000_000)},{rng.below(1000)}{separator}")
    }

    (small, large) = (time_of(text[..small_size], added), time_of(text, added))
    if large > small * 10 + 2ms {
      Log.line("{name}: {small} in a small file, but {large} in a large one")
      is_steady = false
    }
  }

  if is_steady { 0 } else { 1 }
}

// The best of several tries, since the machine may be busy.
fn time_of(text: Str, added: Str) -> Duration {
  var at = text.size / 2, start = Packer(text, checkpoint_interval: 1 << 30), events = List<Event>()
  start.add(Event { time: 0, action: :insert(at, "x") })
  for time in 0..2000 {
    action: Action = :insert(at, "{added}{time}")
    events.push(Event { time, action })
    at += added.size + 10
  }

  var best = 1h
  for _ in 0..5 {
    var packer = copy start
    began = Clock.monotonic()
    for event in events { packer.add(event) }
    best = min(best, Clock.monotonic() - began)
  }

  best
}
