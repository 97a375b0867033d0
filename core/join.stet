// Joins two recordings, by playing them into one packer.
import ./container
import ./event { Unjoinable, Unplayable }
import ./file_rules { can_share, same_deed_keeps_files_alike }
import ./packer { Packer }
import ./player { Player, scene_is_sound, verify }
import ./scene { deed_of }

pub fn join(earlier: [u8], later: [u8], max_size: Size) -> List<u8> fails Unjoinable {
  claim if succeeds and count_in(earlier) + count_in(later) <= Int.max_value() {
    count_in(result) == count_in(earlier) + count_in(later)
  }

  var packer = repacked(earlier, max_size) catch reason { fail :earlier(reason) }
  append(edit packer, later, max_size) catch Unplayable(reason) { fail :later(reason) }
  packer.bytes()
}

// How many events a recording has.
pub spec fn count_in(recording: [u8]) -> Int {
  if container.segments(recording) returns found { found.last()?.end_event else 0 } else { 0 }
}

fn repacked(recording: [u8], max_size: Size) -> Packer fails Unplayable {
  claim if succeeds { result.event_count() == count_in(recording) }

  var player = Player(recording, max_size)
  var packer = Packer.for_join(player.first_project())
  play_into(edit packer, edit player)
  packer
}

fn append(edit packer: Packer, recording: [u8], max_size: Size) fails Unplayable | Unjoinable {
  claim if succeeds {
    packer.event_count() == (old packer).event_count() + count_in(recording)
  }

  var player = Player(recording, max_size)
  if mismatch_of(packer, edit player) is some(mismatch) {
    // If it can't be played either, that's what to report.
    verify(recording, max_size)
    fail mismatch
  }

  play_into(edit packer, edit player)
}

// Only events can change a project, and a join may add none. So the later recording has to start
// with the files that the earlier one left.
fn mismatch_of(packer: Packer, edit player: Player) -> Unjoinable? fails Unplayable {
  proved require player.position == 0
  claim player.event_count() == (old player).event_count()
  claim if succeeds and result is none { player.position == 0 and can_go_on(packer, player) }

  if changed_file(packer, player) is some(name) { return :file_differs(name) }
  open = packer.open_file()
  if open == player.open_file() { return none }

  // Which file is open doesn't matter if the first event settles it.
  first = player.next() else return none
  player.seek(0)
  match first.action {
    :open(_) => none
    :remove(name) if open is none and name == player.open_file() => none
    else => :open_file_differs
  }
}

fn changed_file(packer: Packer, player: Player) -> Text? {
  claim (result is none) == packer.scene().has_texts_of(player.scene())

  names = packer.names() + player.names()
  names.first_where(name => packer.text_of(name) != player.text_of(name))
}

// Whether the player's next event, if it has one, would leave the packer looking like it.
spec fn can_go_on(packer: Packer, player: Player) -> Bool {
  (ours, theirs, next) = (packer.scene(), player.scene(), player.position + 1)
  ours.has_texts_of(theirs)
    and (ours.open_name() == theirs.open_name()
      or player.position == player.event_count()
      or (player.remembers(next) and can_share(ours, theirs, player.stop_at(next).deed)))
}

// The checkpoint that a recording starts with becomes the one at the join.
fn play_into(edit packer: Packer, edit player: Player) fails Unplayable {
  proved require player.position == 0 and can_go_on(packer, player)

  // The packer is given each event once, just as it was played.
  claim before Packer.add(_, event) { last Player.next returned played and played == event }
  claim if succeeds {
    packer.event_count() == (old packer).event_count() + (old player).event_count()
  }

  claim if succeeds and player.position > 0 {
    (ours, theirs) = (packer.scene(), player.scene())
    ours.has_texts_of(theirs) and ours.open_name() == theirs.open_name()
  }

  checkpoints = player.checkpoints()
  var passed = 0
  loop {
    invariant packer.event_count() == (old packer).event_count() + player.position

    // Each event leaves the same names, texts and open file as in its own recording.
    invariant can_go_on(packer, player)
    invariant player.position == 0 or packer.scene().open_name() == player.scene().open_name()

    spec ours = packer.scene()
    spec theirs = player.scene()
    proof scene_is_sound(player)
    event = player.next() else return
    if checkpoints.get(passed) == player.position - 1 {
      packer.checkpoint()
      passed += 1
    }

    packer.add(event) catch _ { panic("the packer has the files that the player had") }
    proof same_deed_keeps_files_alike(ours, theirs, deed_of(event.action))
  }
}
