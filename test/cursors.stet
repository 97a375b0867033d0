// Checks that typing with several cursors takes not much longer to pack, or to join, than to
// verify. A server checks a submission by verifying it, so a slower join would stall the server.
import replaypack { Action, Event, File, Packer }

const max_size = 1_000_000

fn main() -> u8 {
  var is_in_step = true
  for rounds in [10, 20] {
    if not keeps_up("{rounds} rounds with two cursors", rounds_of_typing(rounds)) {
      is_in_step = false
    }
  }

  if is_in_step { 0 } else { 1 }
}

data Session { files: List<File>, actions: List<Action> = [] }

// The second file keeps the packer's checkpoints far apart.
fn session_from(text: Str) -> Session {
  Session { files: [File { name: "a", text }, File { name: "b", text: "x".repeat(900_000) }] }
}

fn rounds_of_typing(rounds: Int) -> Session {
  var session = session_from("\n")
  for _ in 0..rounds {
    for k in 0..40_000 {
      session.actions.append([:insert(k, "a"), :insert(2 * k + 2, "a")])
    }

    session.actions.push(:delete(1, 80_001))
  }

  session
}

// Each time is the best of up to three, since the machine may be busy.
fn keeps_up(name: Str, session: Session) -> Bool {
  var best = [1h, 1h, 1h]
  for _ in 0..3 {
    for job, time in times_of(session) { best[job] = min(best[job], time) }
    if max(best[1], best[2]) <= best[0] * 6 { return true }
  }

  Console.print("{name}: verify {best[0]}, pack {best[1]}, join {best[2]}")
  false
}

// How long it takes to verify, to pack and to join.
fn times_of(session: Session) -> [Duration; 3] {
  packing = Clock.monotonic()
  var packer = Packer.of_files(session.files)
  for action in session.actions { packer.add(Event { time: 0, action }) }
  earlier = packer.bytes()

  verifying = Clock.monotonic()
  replaypack.verify(earlier, max_size)
  verified = Clock.monotonic()

  files =
    packer.names().map(name => File { name, text: packer.text_of(name) else panic("it's listed") })
  later = Packer.of_files(files).bytes()
  joining = Clock.monotonic()
  _ = replaypack.join(earlier, later, max_size)
  [verified - verifying, verifying - packing, Clock.monotonic() - joining]
}
