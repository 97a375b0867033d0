// What failures say. A student chooses the names, and a teacher prints the messages.
import crc
import replaypack { Action, Event, File, Packer, Player, Refusal, Unjoinable, Unplayable, join }
import ./session { Session }

fn refusal_of(edit session: Session, action: Action) -> Text {
  session.add(action) catch refusal { return "{refusal}" }
  "it was accepted"
}

test "a refusal says what's wrong" {
  var session = Session("é!")
  expect refusal_of(edit session, :insert(1, "x")) == "position 1 is in the middle of a character"
  expect refusal_of(edit session, :delete(3, 2)) == "the deletion from 3 to 2 ends before it starts"
  expect refusal_of(edit session, :create("é".repeat(128), ""))
    == "a name has to have 1 to 255 bytes, and this one has 256"

  session.add(:remove("main"))
  expect refusal_of(edit session, :insert(0, "x")) == "no file is open"
  expect Player(session.recording(), 3).event_count() == 1
}

fn failure_of_join(earlier: [u8], later: [u8], max_size: Size) -> Text {
  _ = join(earlier, later, max_size) catch failure { return "{failure}" }
  "they were joined"
}

test "a join's failure says which recording can't be played, and why" {
  var session = Session("abc")
  original = session.recording()
  var newer = copy original[..original.size - 4]
  newer[4] = 6
  newer.put_le32(crc.crc32(0, newer))
  expect failure_of_join(original, newer, 9)
    == "the later recording can't be played: the recording has format 6, which needs a newer player"

  session.add(:insert(3, "d"))
  expect failure_of_join(session.recording(), original, 3)
    == "the earlier recording can't be played: the recording needs more than max_size, which is 3 bytes"
}

// The messages for joining two versions of a file, creating it again, and opening it once it's
// gone.
fn messages_about(name: Str) -> List<Text> {
  var messages = List<Text>()
  var packer = Packer.of_files([File { name, text: "x" }])
  other = Packer.of_files([File { name, text: "y" }])
  _ = join(packer.bytes(), other.bytes(), 1) catch failure {
    expect failure == Unjoinable.file_differs(name)
    messages.push("{failure}")
    []
  }

  packer.add(Event { time: 0, action: :create(name, "") }) catch refusal {
    expect refusal == Refusal.name_taken(name)
    messages.push("{refusal}")
  }

  packer.add(Event { time: 0, action: :remove(name) })
  packer.add(Event { time: 0, action: :open(name) }) catch refusal {
    expect refusal == Refusal.no_such_file(name)
    messages.push("{refusal}")
  }

  messages
}

fn messages_showing(name: Str) -> List<Text> {
  [
    "the file {name} changed between the two recordings",
    "there's already a file named {name}",
    "there's no file named {name}",
  ]
}

test "a message shows a name's control characters as escapes, and the failure has the exact name" {
  (character, escape) = each(
    ("\n", `\u{a}`),
    ("\r", `\u{d}`),
    ("\u{0}", `\u{0}`),
    ("\u{7f}", `\u{7f}`),
    ("\u{9b}", `\u{9b}`),
  )
  expect messages_about("a\u{1b}[2J{character}verified: ok")
    == messages_showing(`a\u{1b}[2J` + escape + "verified: ok")
}

test "a line separator, a change of direction and a tab are escaped too" {
  var session = Session()
  (character, escape) = each(("\u{2028}", `\u{2028}`), ("\u{202e}", `\u{202e}`), ("\t", `\u{9}`))
  expect refusal_of(edit session, :open("a{character}b")) == "there's no file named a{escape}b"
}

test "a message shows an ordinary name as it is" {
  name = each("данные 1.py", "合計.py", "größe 🐍", `src\new "a".py`, "نامه\u{200c}ها")
  expect messages_about(name) == messages_showing(name)
}

fn expect_safe(message: Str) {
  expect message.chars.all(character => not character.is_unsafe_to_print())
}

// The failures are drawn by their types, so this covers a case that's added later too.
test "every message is one line, with nothing in it that could control a terminal" (
  refusal: Refusal,
  unplayable: Unplayable,
  unjoinable: Unjoinable,
) {
  for message in ["{refusal}", "{unplayable}", "{unjoinable}"] { expect_safe(message) }
}

test "no character of a name can control a terminal, start a line or turn one around" {
  for code in 0..0x2100 {
    character = Char.of(u32(code)) else panic("the surrogates are further on")
    expect_safe("{Unjoinable.file_differs("a{character}b")}")
  }
}
