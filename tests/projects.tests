import replaypack { Event, File, Packer, Player, Selection }
import ./sessions { max_size }

fn files_of(pairs: [(Str, Str)]) -> List<File> { pairs.map(((name, text)) => File { name, text }) }

// Each has a name of 255 bytes.
fn many_files(count: Size) -> List<File> {
  List.filled_by(count, number => File { name: number.zero_pad(255) })
}

test "a session can start with several files, and the first is open" {
  var packer = Packer.of_files(files_of([("b", "two"), ("é", ""), ("B", "one")]))
  for time in 0..2 {
    packer.checkpoint()
    packer.add(Event { time, action: :insert(3, "!") })
  }

  expect packer.names() == ["B", "b", "é"] and packer.open_file() == "b"
  expect packer.text_of("b") == "two!!" and packer.text_of("B") == "one"
  expect packer.text_of("main") is none and packer.text_of("") is none

  var player = Player(packer.bytes(), max_size)
  player.seek(2)
  expect player.names() == ["B", "b", "é"] and player.open_file() == "b"
  expect player.text_of("b") == "two!!" and player.text_of("B") == "one"
  expect player.selection_of("b") == Selection { anchor: 4, head: 4 }
  expect player.selection_of("B") == Selection {}
  for name in ["main", ""] {
    expect player.text_of(name) is none and player.selection_of(name) is none
  }
}

test "a session can start with no files" {
  var packer = Packer.of_files([])
  expect packer.add(Event {
    time: 0,
    action: each(:insert(0, "x"), :delete(0, 0), :select(0, 0)),
  }) fails :no_file_open

  expect packer.names().is_empty() and packer.open_file() is none and packer.document() == ""

  player = Player(packer.bytes(), 0)
  expect player.names().is_empty() and player.open_file() is none
  expect player.document() == "" and player.selection() == Selection {}
}

test "a starting list is refused for a bad name, a name that's taken, or too many files" {
  expect Packer.of_files([File { name: each("", "é".repeat(128)) }]) fails :bad_name(_)
  expect Packer.of_files(files_of([("a", ""), ("b", ""), ("a", "")])) fails :name_taken("a")
  expect Packer.of_files(many_files(1001)) fails :too_many_files
  expect Player(Packer.of_files(many_files(1000)).bytes(), 0).names().size == 1000
}
