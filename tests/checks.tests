// Checks a recording against the session that it was made from.
import replaypack { Player }
import ./model { State }
import ./plain { PlainPacker }
import ./session { Session }

pub const max_size = 1 << 20

// Old recordings have to keep every rule too, so many tests try each of these. Formats 2 to 4 are
// parts of format 5, and are read by the same code.
pub const versions: [u8; 2] = [1, 5]

pub fn packed_as(session: Session, version: u8, checkpoints: [Int] = []) -> List<u8> {
  if version == 5 { return session.packed(checkpoints) }
  var packer = PlainPacker(session.states[0].text)
  for position, event in session.events {
    if checkpoints.has(position) { packer.checkpoint() }
    packer.add(event)
  }

  packer.bytes()
}

pub fn expect_at(session: Session, player: Player, position: Int) {
  expect player.position == position
  expect State.shown_by(player) == session.state_at(position)
}

// Plays every event, which checks each checkpoint, and compares each state that the session kept.
// A new player then has to seek from the last checkpoint.
pub fn expect_replay(session: Session, recording: [u8]) {
  var player = Player(recording, max_size), seeker = copy player
  expect player.event_count() == session.events.size
  for position, event in session.events {
    if position < session.states.size { expect_at(session, player, position) }
    expect player.next() == event
  }

  expect player.next() is none
  expect_at(session, player, session.events.size)
  seeker.seek(session.events.size)
  expect_at(session, seeker, session.events.size)
}

// What some more events would add to the recording. It checks their replay too, since a small
// recording that's wrong is no use.
pub fn cost_of(start: Session, go_on: fn(edit Session)) -> Int {
  var session = copy start
  go_on(edit session)
  recording = session.recording()
  expect_replay(session, recording)
  recording.size - start.size()
}

// Checks a recording's replay, and returns a player that has either just been opened, or played
// every event.
pub fn player_of(session: Session, recording: [u8]) -> Player {
  expect_replay(session, recording)
  var player = Player(recording, max_size)
  if each(false, true) {
    while player.next() is not none {}
  }

  player
}
