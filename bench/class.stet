// Times a class's submissions: each is packed, verified, played and scrubbed.
//
//   class SOURCE [ROUNDS]
//
// SOURCE is 2 MB or more of Python, which the students' files are cut from.
import crc
import io
import random
import replaypack { Event, Packer, Player }
import ./student

const lesson_count = 60
const project_count = 2
const max_size = 1_000_000

data Submission { starter: Text, events: List<Event>, asks_for_checkpoints: Bool }

// `digest` sums up all that the teacher saw, so that two builds can be compared.
data Totals {
  pack: Duration = 0s,
  verify: Duration = 0s,
  play: Duration = 0s,
  scrub: Duration = 0s,
  digest: Int = 0,
}

fn main() -> u8 {
  arguments = Env.args()
  [path, ..] = arguments else {
    Log.line("usage: class SOURCE [ROUNDS]")
    return 2
  }

  submissions = class_of(io.read_text("{path}"))
  rounds = arguments.get(1)?.to_int() else 1
  var totals = Totals {}, sizes = [0, 0]
  for _ in 0..rounds {
    for seed, submission in submissions {
      sizes[Int(submission.asks_for_checkpoints)] += totals.run(submission, seed)
    }
  }

  Console.print("{submissions.sum(each => each.events.size)} events, digest {totals.digest}")
  Log.line("bytes: {sizes[0] / rounds} without asking for checkpoints, {sizes[1] / rounds} with")
  Totals { pack, verify, play, scrub, .. } = totals
  times = [pack + verify + play + scrub, pack, verify, play, scrub].map(time => time / rounds)
  Log.line("{times[0]}: pack {times[1]}, verify {times[2]}, play {times[3]}, scrub {times[4]}")
  0
}

fn class_of(source: Str) -> List<Submission> {
  var rng = random.new(1), used = 0
  List.filled_by(lesson_count + project_count, number => {
    event_count = if number < lesson_count { 5000 + rng.below(10_001) } else { 100_000 }
    starter = source[used..].first_bytes(rng.below(12_001))
    program = source[used + starter.size..].first_bytes(event_count * 3 / 2)
    used += starter.size + program.size
    events = student.build_on(starter, program, event_count, number)
    Submission { starter, events, asks_for_checkpoints: number % 2 == 1 }
  })
}

// Returns the size of the recording.
fn Totals.run(edit self, submission: Submission, seed: Int) -> Int {
  packing = Clock.monotonic()
  recording = @record(submission)
  verifying = Clock.monotonic()
  replaypack.verify(recording, max_size)
  playing = Clock.monotonic()
  var player = Player(recording, max_size)
  @watch(edit player)
  scrubbing = Clock.monotonic()
  @look_through(edit player, submission.events[0].time, seed)
  @pack += verifying - packing
  @verify += playing - verifying
  @play += scrubbing - playing
  @scrub += Clock.monotonic() - scrubbing
  recording.size
}

fn Totals.record(edit self, submission: Submission) -> List<u8> {
  var packer = Packer(submission.starter)
  for number, event in submission.events {
    packer.add(event)
    if number % 500 == 499 { @note(Int(packer.bytes().is_empty())) }
    if submission.asks_for_checkpoints and number % 1013 == 1012 { packer.checkpoint() }
  }

  packer.bytes()
}

fn Totals.watch(edit self, edit player: Player) {
  while player.next() is some(event) {
    seen = match event.action {
      :insert(at, text) => at + text.size + Int(text.get(0) else 0)
      :delete(from, to) | :select(from, to) => from + 2 * to
      else => panic("the students only edit one file")
    }

    @note(event.time +% seen)
  }
}

fn Totals.look_through(edit self, edit player: Player, start_time: Int, seed: Int) {
  var rng = random.new(seed)
  end_time = player.end_time() else start_time
  for step in 0..40 {
    if step >= 30 {
      player.seek(max(player.position - 1, 0))
    } else if step % 2 == 0 {
      player.seek_time(start_time + rng.below(end_time - start_time + 1))
    } else {
      player.seek(rng.below(player.event_count() + 1))
    }

    @note(Int(crc.crc32(0, player.document())) + player.position + player.selection().anchor)
  }
}

fn Totals.note(edit self, seen: Int) { @digest = @digest *% 31 +% seen }
