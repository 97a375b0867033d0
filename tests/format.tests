// Every table, hash and rate in the models is part of the format, since the player has to make the
// same predictions that the packer did. If this fails, saved recordings no longer play. Undo the
// change, or give it a new version in container.stet, and keep a way to play the old one.
import crc
import replaypack { Event, Packer, Player, join, verify }
import ./saved/extremes { Extreme, Session }

// Each is a simulated lesson, followed by random events of every kind on a coarse clock.
const format_1: [u8] = embed "saved/format-1.replay"
const format_2: [u8] = embed "saved/format-2.replay"

// This has random events in a few files, and then 1,000 files, with checkpoints among them.
const format_4: [u8] = embed "saved/format-4.replay"

// This saves a file through a temporary one, so its checkpoint refers to the file that was open.
const format_5: [u8] = embed "saved/format-5.replay"
const saved = embed "saved/extremes/"

fn line_of(event: Event) -> Text {
  match event.action {
    :insert(at, text) => "{event.time} insert {at} {text}"
    :delete(from, to) => "{event.time} delete {from} {to}"
    :select(anchor, head) => "{event.time} select {anchor} {head}"
    :create(name, text) => "{event.time} create {name} {text}"
    :open(name) => "{event.time} open {name}"
    :rename(from, to) => "{event.time} rename {from} {to}"
    :remove(name) => "{event.time} remove {name}"
  }
}

fn expect_only_main(player: Player) {
  expect player.names() == ["main"] and player.open_file() == "main"
}

// How many events a recording has, and their checksum.
fn summary_of(recording: [u8]) -> (Int, u32) {
  var player = Player(recording, max_size: 100_000), checksum = u32(0)
  expect_only_main(player)
  while player.next() is some(event) {
    checksum = crc.crc32(checksum, line_of(event))
    expect_only_main(player)
    expect player.text_of("main") == player.document()
  }

  (player.position, checksum)
}

// The summaries were worked out from the events before they were packed.
test "a recording that was saved in format 1 still plays" {
  expect summary_of(format_1) == (1177, 0x23d8c272)
}

test "a recording that was saved in format 2 still plays" {
  expect summary_of(format_2) == (3198, 0xf64b3a37)
}

test "a project that was saved in format 4 still plays" {
  var player = Player(format_4, max_size: 100_000), checksum = u32(0)
  while player.next() is some(event) { checksum = crc.crc32(checksum, line_of(event)) }
  expect (player.position, checksum) == (4589, 0x9e37af37)
}

test "a project that was saved in format 5 still plays" {
  var player = Player(format_5, max_size: 1000)
  player.seek(5)
  expect player.checkpoints() == [0, 4] and player.names() == ["main"]
  expect player.document() == List.filled_by(40, number => "{number}").join(" ")
  expect verify(format_5, max_size: 1000) succeeds
}

// Those in format 1 were saved by the packer as it was released, before it was tuned.
fn recording_of(extreme: Extreme, version: u8) -> [u8] {
  (_, bytes) = saved.first_where(((name, _)) => name == "{extreme.name}-{version}.replay")
    else panic("each is saved in every format")
  bytes
}

test "a saved recording that goes to a format's limits still plays" {
  extreme = each(Extreme.all)
  session = Session(extreme)
  var player = Player(recording_of(extreme, each(1, 2, 3, 4, 5)), session.max_size)
  for event in session.events { expect player.next() == event }
  expect player.next() is none
  expect_only_main(player)
}

test "a saved checkpoint can still be reached past one that's twice as large" {
  session = Session(:large_document)
  var player = Player(recording_of(:large_document, each(1, 2, 3, 4, 5)), 800_000)
  player.seek(session.checkpoints[1])
  expect player.document().size == 800_000
}

test "a saved recording in any format can be joined to a new one" {
  extreme = each(Extreme.rewrites, :odd_clock)
  (session, recording) = (Session(extreme), recording_of(extreme, each(1, 2, 3, 4, 5)))
  var player = Player(recording, session.max_size)
  player.seek(session.events.size)
  var packer = Packer(player.document()), before = Packer()
  insertion = Event { time: 7, action: :insert(0, "x") }
  packer.add(insertion)

  limit = session.max_size + 1
  var joined = Player(join(recording, packer.bytes(), limit), limit)
  for event in session.events + [insertion] { expect joined.next() == event }
  expect joined.next() is none and joined.document() == packer.document()
  expect joined.checkpoints() == player.checkpoints() + [session.events.size]

  // It can be the later one too.
  selection = Event { time: 7, action: :select(0, 0) }
  before.add(selection)
  joined = Player(join(before.bytes(), recording, limit), limit)
  for event in [selection] + session.events { expect joined.next() == event }
  expect joined.next() is none
}
