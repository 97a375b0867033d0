// How a server can check a submission without spending too long on it. README.md quotes this.
import replaypack { Player, Unplayable }

pub type OutOfTime { events_checked: Int }

pub fn check_submission(recording: [u8], deadline: MonotonicTime) fails Unplayable | OutOfTime {
  var player = Player(recording, max_size: 1_000_000)
  while player.next() is not none {
    if Clock.monotonic() >= deadline { fail OutOfTime { events_checked: player.position } }
  }
}
