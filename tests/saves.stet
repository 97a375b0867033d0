// Days of typing that each end with a save, for comparing the ways that an editor reports one.
import random
import replaypack { Event }
import ./samples { python }

pub const day_count = 180
const start_size = 18_000
const keys_a_day = 100

// A save that's reported replaces the whole text with one that has `added` 50 bytes before the end.
// The allowance is how many bytes each may add to a recording.
pub table Save | added: Str | allowance: Int {
  unchanged    | ""         | 25
  with_a_space | " "        | 60
}

// Returns the text that the first day starts with, and each day's events.
pub fn days_of_typing(save: Save?) -> (Text, List<List<Event>>) {
  code = python(start_size + keys_a_day * day_count, 1)
  var text = copy code[..start_size], rng = random.new(1), time = 0
  days = List.filled_by(day_count, day => {
    var events = List<Event>()
    for key in code[start_size + keys_a_day * day..][..keys_a_day].chars {
      time += 60 + rng.below(341)
      events.push(Event { time, action: :insert(text.size, "{key}") })
      text.push_char(key)
    }

    if save?.added is some(added) {
      events.push(Event { time, action: :delete(0, text.size) })
      text.insert(text.size - 50, added)
      events.push(Event { time, action: :insert(0, text) })
    }

    events
  })

  (code[..start_size], days)
}
