// The files that are being edited. The open one is kept apart, so that an edit needn't look for it.
import ./backdrop { Span }
import ./document { Document, is_within }
import ./event { File, Refusal }
import ./scene { Scene, file_fits_slot, scene_of, spliced_in, turning_keeps_files }
import ./shelf { Shelf, Slot, nowhere, span_of }

// When no file is open, the document is empty.
pub data Project { document: Document = Document(""), shelf: Shelf = Shelf() }

pub spec fn Project.scene(self) -> Scene {
  scene_of(@document.content(), @document.selection, @shelf.backdrop)
}

// A project of one file, named "main", which is open.
pub fn Project.of(take document: Document) -> Project {
  claim identical(result.document, old document) and result.has_open()
  claim result.shelf.backdrop.is_valid() and result.shelf.size == 0

  var shelf = Shelf()
  shelf.set_name(1, "main")
  shelf.set_open(1)
  Project { document, shelf }
}

// The first file is open.
pub fn Project.of_files(files: [File]) -> Project fails Refusal {
  claim if succeeds { result.scene().is_valid() }

  var project = Project {}
  for i, file in files {
    project.shelf.check_free(file.name)
    project.put(Slot.of(i + 1) else fail :too_many_files, file.name, Document(file.text))
  }

  if files.size > 0 { project.turn_to(1) }
  project
}

pub fn Project.has_open(self) -> Bool { @shelf.open != nowhere }

// The size of all the texts together.
pub fn Project.size(self) -> Int { @document.size() + @shelf.size }

pub fn Project.document_in(self, slot: Slot) -> read Document {
  claim result.content() == @scene().texts()[slot]
  claim span_of(result.selection) == @scene().span_in(slot)

  if slot == @shelf.open { @document } else { @shelf.document_in(slot) }
}

pub fn Project.matches(self, other: Project) -> Bool {
  claim result == (@scene() == other.scene())

  @document.matches(other.document) and @shelf.matches(other.shelf)
}

// Changes the text in any slot, and leaves its selection alone.
pub inline fn Project.replace_in(edit self, slot: Slot, from: Size, to: Size, text: [u8]) {
  spec before = (old self).scene()

  proved require from <= to <= before.texts()[slot].size
  claim @scene().texts() == spliced_in(before.texts(), slot, from, to, text)
  claim @scene().has_layout_of(before)

  if slot == @shelf.open {
    @document.replace(from, to, text)
  } else {
    @shelf.replace_in(slot, from, to, text)
  }
}

// Closes the open file, and opens the one in a slot.
fn Project.turn_to(edit self, slot: Slot) {
  proved require @scene().is_valid(), slot == nowhere or @shelf.backdrop.names[slot] != ""
  claim @scene() == (old self).scene().turned_to(slot) and @scene().is_valid()
  claim never panics
  claim terminates

  proof turning_keeps_files(@scene(), slot)
  @shelf.exchange(@shelf.open, edit @document)
  @shelf.exchange(slot, edit @document)
  @shelf.set_open(slot)
}

// Puts a file in a slot that isn't open, or empties the slot if the name is empty.
fn Project.put(edit self, slot: Slot, name: Str, take document: Document) {
  spec text = (old document).content()
  spec span = span_of(old document.selection)

  proved require @scene().is_valid(), slot != nowhere, slot != @shelf.open
  proved require is_utf8(text), is_within(document.selection, text)
  proved require @shelf.backdrop.is_free(name) or (name == "" and text.size == 0)
  claim @scene() == (old self).scene().with_file(slot, name, text, span) and @scene().is_valid()
  claim never panics
  claim terminates

  proof file_fits_slot(@scene(), slot, name, text, span)
  var exchanged = take document
  @shelf.set_name(slot, name)
  @shelf.exchange(slot, edit exchanged)
}

// What a checkpoint has in a slot. It's vacant if the name is empty.
pub data Occupant { slot: Slot, name: Text, document: Document }

pub spec fn Occupant.is_valid(self) -> Bool {
  text = @document.content()
  @slot != nowhere and is_utf8(text) and is_within(@document.selection, text)
}

// Replaces what some slots have, and opens one. If a packer couldn't have made the project that
// results, it stops partway and returns false.
pub fn Project.revise(edit self, take files: List<Occupant>, open: Slot) -> Bool {
  proved require @scene().is_valid(), every file in files { file.is_valid() }
  claim @scene().is_valid()
  claim never panics
  claim terminates

  // They're all emptied first, since two files may have swapped names.
  @turn_to(nowhere)
  for file in files {
    invariant @scene().is_valid() and not @has_open()

    @put(file.slot, "", Document(""))
  }

  for Occupant { slot, name, document } in take files {
    invariant @scene().is_valid() and not @has_open()

    if name.is_empty() { continue }
    @shelf.check_free(name) catch _ { return false }
    @put(slot, name, document)
  }

  if open != nowhere and @shelf.name_in(open).is_empty() { return false }
  @turn_to(open)
  true
}
