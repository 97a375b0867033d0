// Runs the same work in a project and in one file of the same total size, and compares the costs.
import random
import replaypack { Action, Event, File, Packer, Player }
import ../tests/samples { numbers }

const max_size = 1 << 24

// Each time is the best of three, since the machine may be busy.
data Costs { size: Int = 0, times: [Duration; 3] = [1h, 1h, 1h] }

fn main() -> u8 {
  var is_close = true
  for (file_count, file_size) in [(2, 1_000_000), (20, 5000), (1000, 100), (1000, 2000)] {
    var rng = random.new(1)
    files = List.filled_by(file_count, i => {
      File { name: i.zero_pad(255), text: numbers(edit rng, file_size) }
    })

    (apart, together) = visits(files)
    project = costs_of(Packer.of_files(files), apart)
    single = costs_of(Packer(files.map(file => file.text).join("")), together)
    Console.print("{file_count} files of {file_size}: {project.size} bytes, against {single.size}")
    if project.size > single.size * 3 / 2 { is_close = false }
    for job, name in ["pack", "play", "seek"] {
      Console.print("  {name} {project.times[job]}, against {single.times[job]}")
      if project.times[job] > single.times[job] * 10 + 5ms { is_close = false }
    }
  }

  if is_close { 0 } else { 1 }
}

// Each visit types in some file, and pastes a part of the one before. It returns the actions for
// the project, and for its texts joined together.
fn visits(files: [File]) -> (List<Action>, List<Action>) {
  var rng = random.new(2), texts = files.map(file => file.text), copied = ""
  var apart = List<Action>(), together = List<Action>()
  for _ in 0..2000 {
    chosen = rng.below(files.size)
    start = texts[..chosen].sum(text => Int(text.size))
    var at = rng.below(texts[chosen].size)
    apart.append([:open(files[chosen].name), :select(at, at)])
    together.append([:select(start + at, start + at), :select(start + at, start + at)])
    for text in numbers(edit rng, 47).char_list().map(key => "{key}") + [copied] {
      apart.push(:insert(at, text))
      together.push(:insert(start + at, text))
      texts[chosen].insert(at, text)
      at += text.size
    }

    copied = texts[chosen].last_bytes(60)
  }

  (apart, together)
}

// The size leaves out the first checkpoint, which has all the names.
fn costs_of(start: Packer, actions: [Action]) -> Costs {
  var costs = Costs {}
  for _ in 0..3 {
    var packer = copy start
    packing = Clock.monotonic()
    for time, action in actions {
      if time % 500 == 0 { packer.checkpoint() }
      packer.add(Event { time, action })
    }

    recording = packer.bytes()
    playing = Clock.monotonic()
    var player = Player(recording, max_size)
    for time, action in actions {
      if player.next() != (Event { time, action }) { panic("replay changed event {time}") }
    }

    for name in packer.names() {
      if player.text_of(name) != packer.text_of(name) { panic("replay changed {name}") }
    }

    // Going backward, each seek has to start from a checkpoint.
    seeking = Clock.monotonic()
    player = Player(recording, max_size)
    for position in reverse 0..actions.size by 9901 {
      player.seek(position)
      _ = player.document()
    }

    for job, time in [playing - packing, seeking - playing, Clock.monotonic() - seeking] {
      costs.times[job] = min(costs.times[job], time)
    }

    costs.size = recording.size - start.bytes().size
  }

  costs
}
