import replaypack { Packer, Player }

const gradebook: Str = embed "gradebook.py"

test "a simulated lesson is replayed exactly, and ends with the program" {
  events = write_out(gradebook, each(0..3))
  var packer = Packer(checkpoint_interval: 500)
  for event in events { packer.add(event) }
  var player = Player(packer.bytes(), max_size: 10_000)
  expect player.checkpoints().size > 1
  for event in events { expect player.next() == event }
  expect player.document() == gradebook
}
