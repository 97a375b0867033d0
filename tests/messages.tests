// A student chooses the names, and a teacher prints the messages.
import replaypack { Event, File, Packer, Refusal, Unjoinable, Unplayable, join }

// The messages for joining two versions of a file, creating it again, and opening it once it's
// gone.
fn messages_about(name: Str) -> List<Text> {
  var messages = List<Text>()
  var packer = Packer.of_files([File { name, text: "x" }])
  other = Packer.of_files([File { name, text: "y" }])
  _ = join(packer.bytes(), other.bytes(), 1) catch failure {
    expect failure == Unjoinable.file_differs(name)
    messages.push("{failure}")
    []
  }

  packer.add(Event { time: 0, action: :create(name, "") }) catch refusal {
    expect refusal == Refusal.name_taken(name)
    messages.push("{refusal}")
  }

  packer.add(Event { time: 0, action: :remove(name) })
  packer.add(Event { time: 0, action: :open(name) }) catch refusal {
    expect refusal == Refusal.no_such_file(name)
    messages.push("{refusal}")
  }

  messages
}

fn messages_showing(name: Str) -> List<Text> {
  [
    "the file {name} changed between the two recordings",
    "there's already a file named {name}",
    "there's no file named {name}",
  ]
}

test "a message shows a name's control characters as escapes, and the failure has the exact name" {
  (character, escape) = each(
    ("\n", `\u{a}`),
    ("\r", `\u{d}`),
    ("\u{0}", `\u{0}`),
    ("\u{7f}", `\u{7f}`),
    ("\u{9b}", `\u{9b}`),
  )
  expect messages_about("a\u{1b}[2J{character}verified: ok")
    == messages_showing(`a\u{1b}[2J` + escape + "verified: ok")
}

test "a message shows an ordinary name as it is" {
  name = each("данные 1.py", "合計.py", "größe 🐍", `src\new "a".py`, "نامه\u{200c}ها")
  expect messages_about(name) == messages_showing(name)
}

fn expect_safe(message: Str) {
  expect message.chars.all(character => not character.is_unsafe_to_print())
}

// The failures are drawn by their types, so this covers a case that's added later too.
test "every message is one line, with nothing in it that could control a terminal" (
  refusal: Refusal,
  unplayable: Unplayable,
  unjoinable: Unjoinable,
) {
  for message in ["{refusal}", "{unplayable}", "{unjoinable}"] { expect_safe(message) }
}

test "no character of a name can control a terminal, start a line or turn one around" {
  for code in 0..0x2100 {
    character = Char.of(u32(code)) else panic("the surrogates are further on")
    expect_safe("{Unjoinable.file_differs("a{character}b")}")
  }
}
