// Joins two recordings, by playing them into one packer.
import ./event { Unjoinable, Unplayable }
import ./packer { Packer }
import ./player { Player, verify }

pub fn join(earlier: [u8], later: [u8], max_size: Size) -> List<u8> fails Unjoinable {
  var packer = repacked(earlier, max_size) catch reason { fail :earlier(reason) }
  append(edit packer, later, max_size) catch Unplayable(reason) { fail :later(reason) }
  packer.bytes()
}

fn repacked(recording: [u8], max_size: Size) -> Packer fails Unplayable {
  var player = Player(recording, max_size)
  var packer = Packer.for_join(player.first_project())
  play_into(edit packer, edit player)
  packer
}

fn append(edit packer: Packer, recording: [u8], max_size: Size) fails Unplayable | Unjoinable {
  var player = Player(recording, max_size)
  if mismatch_of(packer, player) is some(mismatch) {
    // If it can't be played either, that's what to report.
    verify(recording, max_size)
    fail mismatch
  }

  play_into(edit packer, edit player)
}

// Only events can change a project, and a join may add none. So the later recording has to start
// with the files that the earlier one left.
fn mismatch_of(packer: Packer, player: Player) -> Unjoinable? fails Unplayable {
  for name in packer.names() + player.names() {
    if packer.text_of(name) != player.text_of(name) { return :file_differs(name) }
  }

  if can_start_in(packer.open_file(), player) { none } else { :open_file_differs }
}

// Whether a player's events would leave the same project if they started with this file open.
fn can_start_in(open: Text?, player: Player) -> Bool fails Unplayable {
  if open == player.open_file() { return true }
  var ahead = copy player
  first = ahead.next() else return true
  match first.action {
    :open(_) => true
    :remove(name) => open is none and name == player.open_file()
    :insert(_, _) | :delete(_, _) | :select(_, _) | :create(_, _) | :rename(_, _) => false
  }
}

// The checkpoint that a recording starts with becomes the one at the join.
fn play_into(edit packer: Packer, edit player: Player) fails Unplayable {
  checkpoints = player.checkpoints()
  var passed = 0
  while player.next() is some(event) {
    if checkpoints.get(passed) == player.position - 1 {
      packer.checkpoint()
      passed += 1
    }

    packer.add(event) catch _ { panic("the packer has the files that the player had") }
  }
}
