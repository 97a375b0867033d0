// Checks that typing with several cursors takes not much longer to pack, or to join, than to
// verify. A server checks a submission by verifying it, so a slower join would stall the server.
import random
import replaypack { Action, Event, File, Packer }
import ../tests/samples { files_in }

const max_size = 1_000_000

// The order in which an editor reports what its cursors did for one key.
type Order = downward | upward | shuffled

fn main() -> u8 {
  var slow_count = 0
  for rounds in [10, 20] {
    if not keeps_up("{rounds} rounds with two cursors", rounds_of_typing(rounds)) {
      slow_count += 1
    }
  }

  for count in [2, 3, 70, 5000] {
    for order in Order.all {
      if not keeps_up("{count} cursors, {order}", drawn_typing(count, order)) { slow_count += 1 }
    }
  }

  if slow_count == 0 { 0 } else { 1 }
}

data Workload { files: List<File>, actions: List<Action> = [] }

// The second file keeps the packer's checkpoints far apart.
fn workload_from(text: Str) -> Workload {
  Workload { files: [File { name: "a", text }, File { name: "b", text: "x".repeat(900_000) }] }
}

fn rounds_of_typing(rounds: Int) -> Workload {
  var workload = workload_from("\n")
  for _ in 0..rounds {
    for k in 0..40_000 {
      workload.actions.append([:insert(k, "a"), :insert(2 * k + 2, "a")])
    }

    workload.actions.push(:delete(1, 80_001))
  }

  workload
}

// There's a cursor on each line. Most keys are letters, and a few are backspaces.
fn drawn_typing(count: Size, order: Order) -> Workload {
  var workload = workload_from("\n".repeat(count)), rng = random.new(count), width = 0
  var lines = List.filled_by(count, line => line)
  if order is :upward { lines.reverse() }
  for _ in 0..60_000 / count {
    if order is :shuffled { rng.shuffle(edit lines) }
    step = if width > 0 and rng.chance(0.1) { -1 } else { 1 }
    key = "{Char(u8(97 + rng.below(26)))}"
    for done, line in lines {
      at = line * (width + 1) + width + step * lines[..done].count(other => other < line)
      workload.actions.push(if step > 0 { :insert(at, key) } else { :delete(at - 1, at) })
    }

    width += step
  }

  workload
}

// Each time is the best of up to five, since the machine may be busy.
fn keeps_up(name: Str, workload: Workload) -> Bool {
  var best = [1h, 1h, 1h]
  for _ in 0..5 {
    for job, time in times_of(workload) { best[job] = min(best[job], time) }
    if max(best[1], best[2]) <= best[0] * 6 { return true }
  }

  Console.print("{name}: verify {best[0]}, pack {best[1]}, join {best[2]}")
  false
}

// How long it takes to verify, to pack and to join.
fn times_of(workload: Workload) -> [Duration; 3] {
  packing = Clock.monotonic()
  var packer = Packer.of_files(workload.files)
  for action in workload.actions { packer.add(Event { time: 0, action }) }

  // A checkpoint has to sum up all the typing since the one before.
  packer.checkpoint()
  packer.add(Event { time: 0, action: :select(0, 0) })
  earlier = packer.bytes()

  verifying = Clock.monotonic()
  replaypack.verify(earlier, max_size)
  verified = Clock.monotonic()

  later = Packer.of_files(files_in(packer)).bytes()
  joining = Clock.monotonic()
  _ = replaypack.join(earlier, later, max_size)
  [verified - verifying, verifying - packing, Clock.monotonic() - joining]
}
