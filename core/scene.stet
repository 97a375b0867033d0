// What a project shows, and what each action does to that. All of this is for proofs, and none of
// it is built.
import ./backdrop { Backdrop, Span, with_item }
import ./document { Document, is_position, is_within }
import ./event { Action, File, Selection }
import ./shelf { max_files, max_name_size, nowhere }

// The open file's text and selection, and the rest of the project.
pub spec data Scene { text: List<u8>, anchor: Int, head: Int, backdrop: Backdrop }

pub spec data Sheet { text: List<u8>, span: Span }

// An action, with its text as bytes.
pub spec type Deed =
  | insert(at: Int, text: List<u8>)
  | delete(from: Int, to: Int)
  | select(anchor: Int, head: Int)
  | create(name: Text, text: List<u8>)
  | open(name: Text)
  | rename(from: Text, to: Text)
  | remove(name: Text)

pub spec fn scene_of(text: [u8], selection: Selection, backdrop: Backdrop) -> Scene {
  Scene { text, anchor: selection.anchor, head: selection.head, backdrop }
}

// Whether a document can be in a checkpoint.
pub spec fn is_sound(document: Document, max_size: Int) -> Bool {
  text = document.content()
  is_utf8(text) and text.size <= max_size and is_within(document.selection, text)
}

pub spec fn deed_of(action: Action) -> Deed {
  match action {
    :insert(at, text) => :insert(at, text.bytes)
    :delete(from, to) => :delete(from, to)
    :select(anchor, head) => :select(anchor, head)
    :create(name, text) => :create(name, text.bytes)
    :open(name) => :open(name)
    :rename(from, to) => :rename(from, to)
    :remove(name) => :remove(name)
  }
}

pub spec fn Scene.has_open(self) -> Bool { @backdrop.open != nowhere }

// The size of all the texts together.
pub spec fn Scene.size(self) -> Int { @text.size + @backdrop.size() }

pub spec fn Scene.span(self) -> Span { Span { anchor: @anchor, head: @head } }

// Each slot's text, including the open one's.
pub spec fn Scene.texts(self) -> [List<u8>] { with_item(@backdrop.texts, @backdrop.open, @text) }

pub spec fn Scene.text_in(self, slot: Int) -> [u8] {
  if slot == @backdrop.open { @text } else { @backdrop.text_in(slot) }
}

pub spec fn Scene.span_in(self, slot: Int) -> Span {
  if slot == @backdrop.open { @span() } else { @backdrop.span_in(slot) }
}

// The text and selection of the file with this name.
pub spec fn Scene.file(self, name: Text) -> Sheet? {
  slot = @backdrop.slot_of(name)
  if slot == nowhere { none } else { Sheet { text: @text_in(slot), span: @span_in(slot) } }
}

pub spec fn Scene.open_name(self) -> Text? {
  if @has_open() { @backdrop.name_in(@backdrop.open) } else { none }
}

// Whether it has the same names as another, with the same texts.
pub spec fn Scene.has_texts_of(self, other: Scene) -> Bool {
  every name: Text { @file(name)?.text == other.file(name)?.text }
}

// Whether it's the same as another, apart from its `texts`.
pub spec fn Scene.has_layout_of(self, other: Scene) -> Bool {
  (ours, theirs) = (@backdrop, other.backdrop)
  @span() == other.span()
    and ours.open == theirs.open
    and ours.names == theirs.names
    and ours.spans == theirs.spans
    and ours.text_in(ours.open) == theirs.text_in(ours.open)
}

pub spec fn Scene.is_valid(self) -> Bool {
  is_utf8(@text)
    and is_position(@text, @anchor)
    and is_position(@text, @head)
    and @backdrop.is_valid()
    and (@has_open() or @text.size == 0)
}

pub spec fn Scene.is_sound(self, max_size: Int) -> Bool { @is_valid() and @size() <= max_size }

pub spec fn can_start_with(files: [File]) -> Bool {
  files.size <= max_files and every j in 0..files.size {
    1 <= files[j].name.size <= max_name_size and every i in 0..j { files[i].name != files[j].name }
  }
}

// Whether it has just these files, with their cursors at 0 and the first one open.
pub spec fn Scene.is_start_of(self, files: [File]) -> Bool {
  @has_in_order(files) and @open_name() == files.first()?.name
}

pub spec fn Scene.has_in_order(self, files: [File]) -> Bool {
  every slot in 0..=max_files {
    file = files.get(slot - 1) else File { name: "" }
    @backdrop.name_in(slot) == file.name
      and @text_in(slot) == file.text.bytes
      and @span_in(slot) == (Span {})
  }
}

// Whether a packer would record a deed.
pub spec fn Scene.accepts(self, deed: Deed) -> Bool {
  match deed {
    :insert(at, text) => @has_open() and is_position(@text, at) and is_utf8(text)
    :delete(from, to) =>
      @has_open() and from <= to and is_position(@text, from) and is_position(@text, to)
    :select(anchor, head) => @has_open() and is_position(@text, anchor) and is_position(@text, head)
    :create(name, text) =>
      @backdrop.is_free(name) and @backdrop.vacancy() != nowhere and is_utf8(text)
    :open(name) | :remove(name) => @backdrop.slot_of(name) != nowhere
    :rename(from, to) =>
      @backdrop.slot_of(from) != nowhere and (from == to or @backdrop.is_free(to))
  }
}

// Whether a player would play it.
pub spec fn Scene.allows(self, deed: Deed, max_size: Int) -> Bool {
  @accepts(deed)
    and if deed is :insert(_, text) | :create(_, text) {
      @size() + text.size <= max_size
    } else {
      true
    }
}

// Whether the cursor has this many characters of one byte each before it.
pub spec fn Scene.can_backspace(self, count: Int) -> Bool {
  0 <= count <= @head <= @text.size and every at in @head - count..@head { is_position(@text, at) }
}

pub spec fn Scene.after(self, deed: Deed) -> Scene {
  match deed {
    :insert(at, text) => @spliced(at, at, text)
    :delete(from, to) => @spliced(from, to, [])
    :select(anchor, head) => Scene { ..self, anchor, head }
    else => @after_file_deed(deed)
  }
}

spec fn Scene.after_file_deed(self, deed: Deed) -> Scene {
  opaque

  slot = @slot_for(deed)
  match deed {
    :create(name, text) => @with_file(slot, name, text, Span {})
    :open(_) => @turned_to(slot)
    :rename(_, name) => Scene { ..self, backdrop: @backdrop.with_name(slot, name) }
    :remove(_) => @away_from(slot).with_file(slot, "", [], Span {})
    else => self
  }
}

// The slot of the file that a deed is about.
pub spec fn Scene.slot_for(self, deed: Deed) -> Int {
  match deed {
    :create(_, _) => @backdrop.vacancy()
    :open(name) | :rename(name, _) | :remove(name) => @backdrop.slot_of(name)
    else => @backdrop.open
  }
}

pub spec fn Scene.away_from(self, slot: Int) -> Scene {
  if slot == @backdrop.open { @turned_to(nowhere) } else { self }
}

// Replaces a range, and leaves the cursor after the new text.
pub spec fn Scene.spliced(self, from: Int, to: Int, added: [u8]) -> Scene {
  if not (0 <= from <= to <= @text.size) { return self }
  cursor = from + added.size
  Scene { ..self, text: @text[..from] + added + @text[to..], anchor: cursor, head: cursor }
}

// Closes the open file, and opens the one in a slot.
pub spec fn Scene.turned_to(self, slot: Int) -> Scene {
  closed = @backdrop.with_text(@backdrop.open, @text, @span())
  Scene {
    text: closed.text_in(slot),
    anchor: closed.span_in(slot).anchor,
    head: closed.span_in(slot).head,
    backdrop: Backdrop { ..closed.with_text(slot, [], Span {}), open: slot },
  }
}

// Puts a file in a slot that isn't open, or empties the slot if the name is empty.
pub spec fn Scene.with_file(self, slot: Int, name: Text, text: [u8], span: Span) -> Scene {
  Scene { ..self, backdrop: @backdrop.with_name(slot, name).with_text(slot, text, span) }
}

// Replaces a range of the text in one slot.
pub spec fn spliced_in(
  texts: [List<u8>],
  slot: Int,
  from: Int,
  to: Int,
  added: [u8],
) -> [List<u8>] {
  text = texts.get(slot) else return texts
  if not (0 <= from <= to <= text.size) { return texts }
  texts.with_item_at(slot, text[..from] + added + text[to..])
}

pub proof fn scene_stays_sound(scene: Scene, deed: Deed, max_size: Int) {
  require scene.is_sound(max_size), scene.allows(deed, max_size)
  claim scene.after(deed).is_sound(max_size)

  // These say why each kind of deed keeps it sound.
  slot = scene.slot_for(deed)
  match deed {
    :insert(at, text) => splice_is_utf8(scene.text, at, at, text)
    :create(name, text) => file_fits_slot(scene, slot, name, text, Span {})
    :open(_) => turning_keeps_files(scene, slot)
    :remove(_) => file_fits_slot(scene.away_from(slot), slot, "", [], Span {})
    else => {}
  }
}

pub proof fn turning_keeps_files(scene: Scene, slot: Int) {
  spec turned = scene.turned_to(slot)

  require scene.is_valid(), slot == nowhere or scene.backdrop.name_in(slot) != ""

  claim turned.is_valid()
  claim turned.size() == scene.size()
  claim turned.texts() == scene.texts()
}

pub proof fn file_fits_slot(scene: Scene, slot: Int, name: Text, text: [u8], span: Span) {
  spec after = scene.with_file(slot, name, text, span)

  require scene.is_valid(), nowhere < slot <= max_files, slot != scene.backdrop.open
  require is_utf8(text), is_position(text, span.anchor), is_position(text, span.head)
  require scene.backdrop.is_free(name) or (name == "" and text.size == 0)

  claim after.is_valid()
  claim after.size() == scene.size() - scene.text_in(slot).size + text.size
  claim after.texts() == with_item(scene.texts(), slot, text)
}

proof fn splice_is_utf8(text: [u8], from: Int, to: Int, added: [u8]) {
  require is_utf8(text), is_utf8(added), from <= to, is_position(text, from), is_position(text, to)
  claim is_utf8(text[..from] + added + text[to..])
}
