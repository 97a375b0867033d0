// A plain project, written from the rules, for tests and scripts to compare the package with.
import replaypack { Action, File, Player, Selection }

pub data Buffer { text: Text = "", selection: Selection = Selection {} }

// `text` and `selection` are the open file's.
pub data State {
  text: Text = "",
  selection: Selection = Selection {},
  open: Text? = "main",
  closed: Map<Text, Buffer> = Map(),
}

pub fn State.of_files(files: [File]) -> State {
  var state = State { open: none }
  for file in files { state.apply(:create(file.name, file.text)) }
  if files.first() is some(first) { state.apply(:open(first.name)) }
  state
}

// It panics if a player shows a project that breaks the rules.
pub fn State.shown_by(player: Player) -> State {
  var state = State { open: none }
  for name in player.names() {
    state.apply(:create(name, player.text_of(name) else panic("a listed file has no text")))
    state.apply(:open(name))
    selection = player.selection_of(name) else panic("a listed file has no selection")
    state.apply(:select(selection.anchor, selection.head))
  }

  state.close()
  if player.open_file() is some(name) { state.apply(:open(name)) }
  if not player.names().is_sorted() { panic("the names are out of order") }
  if player.document() != state.text or player.selection() != state.selection {
    panic("the document isn't the open file")
  }

  state
}

pub fn State.names(self) -> List<Text> {
  var names = @closed.keys()
  if @open is some(name) { names.push(name) }
  names.sorted()
}

// The names and texts, with the open file first.
pub fn State.files(self) -> List<File> {
  var files = @closed.map((name, file) => File { name, text: file.text })
  files.sort_by(file => file.name[..])
  if @open is some(name) { files.insert(0, File { name, text: @text }) }
  files
}

pub fn State.text_of(self, name: Str) -> Str? {
  if @open == name { @text[..] } else { (try @closed.get(name)).text[..] }
}

fn State.is_free(self, name: Str) -> Bool { 1 <= name.size <= 255 and @text_of(name) is none }

fn State.has_position(self, at: Int) -> Bool {
  @open is not none and 0 <= at <= @text.size and @text.is_boundary(at)
}

pub fn State.accepts(self, action: Action) -> Bool {
  match action {
    :insert(at, _) => @has_position(at)
    :delete(from, to) => @has_position(from) and @has_position(to) and from <= to
    :select(anchor, head) => @has_position(anchor) and @has_position(head)
    :create(name, _) => @is_free(name) and @closed.size + Int(@open is not none) < 1000
    :open(name) | :remove(name) => @text_of(name) is not none
    :rename(from, to) => @text_of(from) is not none and (from == to or @is_free(to))
  }
}

pub fn State.apply(edit self, action: Action) {
  if not @accepts(action) { panic("the rules refuse {action}") }
  match action {
    :insert(at, added) => {
      @text.insert(at, added)
      @selection = Selection { anchor: at + added.size, head: at + added.size }
    }
    :delete(from, to) => {
      @text.replace_range(from, to, "")
      @selection = Selection { anchor: from, head: from }
    }
    :select(anchor, head) => @selection = Selection { anchor, head }
    :create(name, text) => @closed[name] = Buffer { text }
    :open(name) => {
      @close()
      Buffer { text, selection } = @take_out(name)
      (@open, @text, @selection) = (name, text, selection)
    }
    :rename(from, to) => if @open == from { @open = to } else { @closed[to] = @take_out(from) }
    :remove(name) => {
      if @open == name { @close() }
      _ = @take_out(name)
    }
  }
}

fn State.close(edit self) {
  name = @open.take() else return
  @closed[name] = Buffer { text: @text, selection: @selection }
  (@text, @selection) = ("", Selection {})
}

fn State.take_out(edit self, name: Str) -> Buffer {
  @closed.swap_remove(name) else panic("the action was accepted")
}
