// Every table, hash and rate in the models is part of the format, since the player has to make the
// same predictions that the packer did. If this fails, saved recordings no longer play. Undo the
// change, or give it a new version in container.stet, and keep a way to play the old one.
import crc
import replaypack { Event, Player }

// A simulated lesson, followed by random events of every kind on a coarse clock.
const saved: [u8] = embed "saved/format-1.replay"

fn line_of(event: Event) -> Text {
  match event.action {
    :insert(at, text) => "{event.time} insert {at} {text}"
    :delete(from, to) => "{event.time} delete {from} {to}"
    :select(anchor, head) => "{event.time} select {anchor} {head}"
  }
}

test "a recording that was saved in format 1 still plays" {
  var player = Player(saved, max_size: 100_000), checksum = u32(0)
  while player.next() is some(event) { checksum = crc.crc32(checksum, line_of(event)) }

  // These were worked out from the events before they were packed.
  expect player.position == 1177 and checksum == 0x23d8c272
}
