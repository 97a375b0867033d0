import replaypack { Packer, Player }
import ../tests/samples { gradebook }

test "a simulated lesson is replayed exactly, and ends with the program" {
  events = write_out(gradebook, each(0..3))
  var packer = Packer(checkpoint_interval: 500)
  for event in events { packer.add(event) }
  var player = Player(packer.bytes(), max_size: 10_000)
  expect player.checkpoints().size > 1
  for event in events { expect player.next() == event }
  expect player.document() == gradebook
}

test "a lesson that builds on a starter file is replayed exactly" {
  events = build_on(gradebook, gradebook, 1000, each(0..3))
  var packer = Packer(gradebook, checkpoint_interval: 500)
  for event in events { packer.add(event) }
  var player = Player(packer.bytes(), max_size: 10_000)
  for event in events { expect player.next() == event }
  expect events.size >= 1000 and player.document() == packer.document()
}
