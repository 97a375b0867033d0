// Compares the packer with the plain one that it replaced.
import replaypack { Event, Packer, Player }
import ../bench/student
import ./checks { max_size }
import ./gestures { Delay, Gesture, session_of }
import ./plain { PlainPacker }
import ./samples { gradebook }

// Returns the sizes of the recording and of the plain one.
fn compare(start: Str, events: [Event], interval: Size, asked_every: Int) -> (Int, Int) {
  var packer = Packer(start, interval), plain = PlainPacker(start, interval)
  for position, event in events {
    if position % asked_every == 0 {
      packer.checkpoint()
      plain.checkpoint()
    }

    packer.add(event)
    plain.add(event)
  }

  var player = Player(packer.bytes(), max_size), plain_player = Player(plain.bytes(), max_size)
  expect player.checkpoints() == plain_player.checkpoints()
  expect player.end_time() == plain_player.end_time()
  for event in events {
    expect player.next() == event and plain_player.next() == event
  }

  for position in reverse 0..events.size by 1 + events.size / 20 {
    player.seek(position)
    plain_player.seek(position)
    expect player.document() == plain_player.document()
    expect player.selection() == plain_player.selection()
  }

  (packer.bytes().size, plain.bytes().size)
}

test "generated sessions play the same" (start: Text, gestures: List<(Delay, Gesture)>, asked: u8) {
  _ = compare(start, session_of(start, gestures).events, 1000, 4 + Int(asked))
}

test "a lesson plays the same, has the same checkpoints, and is about as small" {
  events = student.write_out(gradebook, 1)
  (size, plain_size) = compare("", events, each(0, 300, 16_384), each(700, 10_000))
  expect size < plain_size * 11 / 10
}
