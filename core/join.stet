// Joins two recordings, by playing them into one packer.
import ./event { Unjoinable, Unplayable }
import ./packer { Packer }
import ./player { Player, verify }

pub fn join(earlier: [u8], later: [u8], max_size: Size) -> List<u8> fails Unjoinable {
  var packer = repacked(earlier, max_size) catch reason { fail :earlier(reason) }
  append(edit packer, later, max_size) catch Unplayable(reason) { fail :later(reason) }
  packer.bytes()
}

fn repacked(recording: [u8], max_size: Size) -> Packer fails Unplayable {
  var player = Player(recording, max_size)

  // The recordings have their checkpoints already, so the packer adds none of its own.
  var packer = Packer.of(player.first_project(), checkpoint_interval: Size.largest())
  play_into(edit packer, edit player)
  packer
}

fn append(edit packer: Packer, recording: [u8], max_size: Size) fails Unplayable | Unjoinable {
  var player = Player(recording, max_size)
  check_start(packer, player) catch mismatch {
    // If it can't be played either, that's what to report.
    verify(recording, max_size)
    fail mismatch
  }

  play_into(edit packer, edit player)
}

// Only events can change a project, and a join may add none. So the later recording has to start
// with the files that the earlier one left.
fn check_start(packer: Packer, player: Player) fails Unjoinable {
  for name in packer.names() + player.names() {
    if packer.text_of(name) != player.text_of(name) { fail :file_differs(name) }
  }

  if packer.open_file() != player.open_file() { fail :open_file_differs }
}

// The checkpoint that a recording starts with becomes the one at the join.
fn play_into(edit packer: Packer, edit player: Player) fails Unplayable {
  checkpoints = player.checkpoints()
  var passed = 0
  while player.next() is some(event) {
    if checkpoints.get(passed) == player.position - 1 {
      packer.checkpoint()
      passed += 1
    }

    packer.add(event) catch _ { panic("the packer has the files that the player had") }
  }
}
