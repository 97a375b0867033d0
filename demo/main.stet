// Records a short lesson, and then finds where the student got stuck.
import replaypack { Action, Event, Packer, Player }

// Stands in for an editor, which would call `Packer.add` from its change handler.
type Editor { packer: Packer, time: Int = 0, cursor: Int }

fn Editor.report(edit self, pause: Int, action: Action) {
  @time += pause
  @packer.add(Event { time: @time, action })
}

fn Editor.type_keys(edit self, pause: Int, text: Str) {
  for index, key in text.char_list() {
    @report(if index == 0 { pause } else { 150 }, :insert(@cursor, "{key}"))
    @cursor += key.utf8_size()
  }
}

fn Editor.erase(edit self, pause: Int, size: Int) {
  @report(pause, :delete(@cursor - size, @cursor))
  @cursor -= size
}

fn record_lesson() -> List<u8> {
  starter = "def average(scores):\n"
  var editor = Editor { packer: Packer(starter), cursor: starter.size }
  editor.type_keys(2000, "    total = 0\n    for score in scores:\n        total = score")
  editor.erase(48_000, "= score".size)
  editor.type_keys(900, "+= score\n    return total / len(scores)")

  // A faulty editor can't spoil the recording.
  editor.report(0, :insert(9999, "?")) catch refusal { Console.print("Refused: {refusal}") }
  editor.packer.bytes()
}

// Returns the longest pause, and how many events came before it.
fn longest_pause(edit player: Player) -> (Int, Int) {
  var longest = (0, 0)
  while player.next() is some(event) and player.next_time() is some(next_time) {
    longest = max(longest, (next_time - event.time, player.position))
  }

  longest
}

fn main() {
  recording = record_lesson()
  var player = Player(recording, max_size: 1_000_000)
  Console.print("Packed {player.event_count()} events into {recording.size} bytes.")

  (pause, position) = longest_pause(edit player)
  player.seek(position)
  Console.print("\nThe student was stuck here for {pause / 1000} s:\n{player.document()}")
  player.seek(player.event_count())
  Console.print("\nThey handed in:\n{player.document()}")
}
