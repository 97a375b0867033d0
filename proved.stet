// Rules that take several calls. Each function makes the real calls, and is proved to return true.
import ./replaypack { Packer, Player, join }

// A player that opens a recording has as many events as the packer accepted, and the same end time.
pub fn no_event_goes_missing(packer: Packer, max_size: Size) -> ProofOnly<Bool> {
  proved require 0 < packer.event_count() <= Int.max_value()
  claim if succeeds { result }

  player = Player(packer.bytes(), max_size)
  proof_only(
    player.event_count() == packer.event_count() and player.end_time() == packer.latest_time()
  )
}

// A joined recording has as many events as the two that it was made from.
pub fn a_join_has_the_events_of_both(earlier: [u8], later: [u8], max_size: Size) -> Bool {
  claim if succeeds { result }

  (first, second) = (Player(earlier, max_size), Player(later, max_size))
  joined = Player(join(earlier, later, max_size), max_size)
  joined.event_count() == first.event_count() + second.event_count()
}

// Whether two players show the same open file, and the same for a name. The rules hold for any
// name.
fn look_alike(first: Player, second: Player, name: Text) -> Bool {
  claim if first.scene() == second.scene() { result }

  first.document() == second.document()
    and first.selection() == second.selection()
    and first.open_file() == second.open_file()
    and first.names().has(name) == second.names().has(name)
    and first.text_of(name) == second.text_of(name)
    and first.selection_of(name) == second.selection_of(name)
}

// Once a player has been through a recording and still remembers it, a seek from anywhere shows
// the same project as playing from the start.
pub fn seeking_equals_playing_from_the_start(player: Player, position: Size, name: Text) -> Bool {
  proved require player.remembers_all() and position <= player.event_count()
  claim succeeds and result

  var seeker = copy player, viewer = copy player
  seeker.seek(position)
  viewer.seek(0)
  for played in 0..position {
    invariant viewer.position == played and viewer.has_memory_of(player)

    _ = viewer.next()
  }

  look_alike(seeker, viewer, name)
}

// In a longer one, that holds within the stretch that it remembers.
pub fn seeking_ahead_equals_playing(player: Player, position: Size, name: Text) -> Bool {
  proved require player.position <= position and player.remembers(position + 1)
  claim succeeds and result

  var seeker = copy player, viewer = copy player
  seeker.seek(position)
  for played in player.position..position {
    invariant viewer.position == played and viewer.has_memory_of(player)

    _ = viewer.next()
  }

  look_alike(seeker, viewer, name)
}

// Stepping back over an event undoes it, whether or not it had to be decoded, and it then plays
// again as it did the first time.
pub fn stepping_back_undoes_an_event(player: Player, name: Text) -> Bool {
  claim succeeds and result

  var viewer = copy player
  event = (viewer.next() catch _ { none }) else return true
  viewer.seek(player.position)
  look_alike(viewer, player, name) and viewer.next() == event
}
