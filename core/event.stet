// What an editor reports. Positions count bytes of UTF-8 from the start of the open file.

pub type Action =
  | insert(at: Int, text: Text)
  | delete(from: Int, to: Int)
  | select(anchor: Int, head: Int)
  | create(name: Text, text: Text)  // This doesn't open the file.
  | open(name: Text)
  | rename(from: Text, to: Text)
  | remove(name: Text)

// Whether it acts on the open file.
pub fn Action.is_edit(self) -> Bool { self is :insert(_, _) | :delete(_, _) | :select(_, _) }

// The time can be in any unit, and from any starting point.
pub data Event { time: Int, action: Action }

// The head is the end that has the cursor. It equals the anchor if nothing is selected.
pub data Selection { anchor: Int = 0, head: Int = 0 }

// A file that a session starts with. Its name is only a label, and may not be safe as a path.
pub data File { name: Text, text: Text = "" }

// Why an action, or a file to start with, doesn't fit the project.
pub type Refusal =
  | outside_document(position: Int, size: Int)
  | inside_character(position: Int)
  | backward_range(from: Int, to: Int)
  | bad_name(name: Text)
  | name_taken(name: Text)
  | no_such_file(name: Text)
  | too_many_files
  | no_file_open

Refusal is Shown {
  fn text(self) -> Text {
    match self {
      :outside_document(position, size) =>
        "position {position} is outside a document of {size} bytes"
      :inside_character(position) => "position {position} is in the middle of a character"
      :backward_range(from, to) => "the deletion from {from} to {to} ends before it starts"
      :bad_name(name) => "a name has to have 1 to 255 bytes, and this one has {name.size}"
      :name_taken(name) => "there's already a file named {escaped(name)}"
      :no_such_file(name) => "there's no file named {escaped(name)}"
      :too_many_files => "a project can't have more than 1,000 files"
      :no_file_open => "no file is open"
    }
  }
}

// A student chooses a name, so a message mustn't let it control a terminal or start a line. A
// backslash is left alone, since ordinary names have them.
fn escaped(name: Str) -> Text {
  var shown = ""
  for character in name.chars {
    if character.is_unsafe_to_print() {
      shown.add("\\u\{{Int(character).hex(1)}\}")
    } else {
      shown.push_char(character)
    }
  }

  shown
}

// Why a recording can't be played.
pub type Unplayable = not_a_recording | unknown_version(u8) | damaged | too_large(max_size: Size)

Unplayable is Shown {
  fn text(self) -> Text {
    match self {
      :not_a_recording => "this isn't a recording of an editing session"
      :unknown_version(version) => "the recording has format {version}, which needs a newer player"
      :damaged => "the recording is damaged"
      :too_large(max_size) => "the recording needs more than max_size, which is {max_size} bytes"
    }
  }
}

// Why two recordings can't be joined.
pub type Unjoinable =
  // That one can't be played to its end.
  | earlier(Unplayable)
  | later(Unplayable)

  // The later one doesn't start as the earlier one ends. A file differs if only one of them has it.
  | file_differs(name: Text)
  | open_file_differs

Unjoinable is Shown {
  fn text(self) -> Text {
    match self {
      :earlier(reason) => "the earlier recording can't be played: {reason}"
      :later(reason) => "the later recording can't be played: {reason}"
      :file_differs(name) => "the file {escaped(name)} changed between the two recordings"
      :open_file_differs => "the open file changed between the two recordings"
    }
  }
}
