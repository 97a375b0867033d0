// Checks that an event near the cursor takes about as long in a large file as in a small one. If it
// didn't, going through a file would take time by the square of its size.
import random
import replaypack { Action, Event, Packer, Player }

const small_size = 100_000
const large_size = 8_000_000
const max_size = 2 * large_size

type Shape = lines | one_line | blanks

// Each is done again and again, a few bytes further on or further back.
type Habit = click | select | replace_a_byte | break_the_line | paste_a_line

fn main() -> u8 {
  var is_steady = true
  for shape in Shape.all {
    text = text_of(shape)
    (small, large) = (start_of(text[..small_size]), start_of(text))
    for habit in Habit.all {
      for step in [7, -7] {
        (fast, slow) =
          (times_of(small, small_size, habit, step), times_of(large, text.size, habit, step))
        for job, name in ["pack", "play"] {
          if slow[job] <= fast[job] * 10 + 5ms { continue }
          Console.print("{shape}, {habit} by {step}: {name} took {slow[job]}, not {fast[job]}")
          is_steady = false
        }
      }
    }
  }

  if is_steady { 0 } else { 1 }
}

fn text_of(shape: Shape) -> Text {
  if shape is :blanks { return " ".repeat(large_size) }
  var rng = random.new(1), text = ""
  while text.size < large_size {
    text.add("{rng.below(1_000_000)},{rng.below(1000)}{if shape is :lines { "\n" } else { " " }}")
  }

  text
}

// The first edit has to get to the middle, which isn't timed.
fn start_of(text: Str) -> Packer {
  var packer = Packer(text, checkpoint_interval: 1 << 30)
  packer.add(Event { time: 0, action: :insert(text.size / 2, "x") })
  packer
}

fn actions_of(habit: Habit, at: Int) -> List<Action> {
  match habit {
    :click => [:select(at, at)]
    :select => [:select(at, at + 100)]
    :replace_a_byte => [:delete(at, at + 1), :insert(at, ";")]
    :break_the_line => [:insert(at, "\n  "), :select(at, at), :select(at + 1, at + 1)]
    :paste_a_line => [:insert(at, "a line that's new, since it goes at {at}\n")]
  }
}

// How long it takes to pack, and to play. Each is the best of three, since the machine may be busy.
fn times_of(start: Packer, size: Size, habit: Habit, step: Int) -> [Duration; 2] {
  actions = List.filled_by(2000, round => actions_of(habit, size / 2 + step * round)).flatten()
  var best = [1h, 1h]
  for _ in 0..3 {
    var packer = copy start
    packing = Clock.monotonic()
    for time, action in actions { packer.add(Event { time, action }) }
    best[0] = min(best[0], Clock.monotonic() - packing)

    var player = Player(packer.bytes(), max_size)
    _ = player.next()
    playing = Clock.monotonic()
    while player.next() is not none {}
    best[1] = min(best[1], Clock.monotonic() - playing)
  }

  best
}
