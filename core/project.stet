// The files that are being edited. The open one is kept apart, so that an edit needn't look for it.
import ./backdrop { Backdrop, Span }
import ./document { Document, is_within }
import ./event { Action, File, Refusal }
import ./scene {
  Scene, can_start_with, deed_of, file_fits_slot, scene_of, spliced_in, turning_keeps_files,
}
import ./shelf { Shelf, Slot, nowhere, span_of }

// When no file is open, the document is empty.
pub data Project { document: Document = Document(""), shelf: Shelf = Shelf() }

pub spec fn Project.scene(self) -> Scene {
  scene_of(@document.content(), @document.selection, @shelf.backdrop)
}

// A project of one file, named "main", which is open.
pub fn Project.of(take document: Document) -> Project {
  claim identical(result.document, old document) and result.has_open()
  claim result.shelf.backdrop.is_valid() and result.shelf.size == 0
  claim result.shelf.backdrop == (Backdrop { ..Backdrop.empty().with_name(1, "main"), open: 1 })

  var shelf = Shelf()
  shelf.set_name(1, "main")
  shelf.set_open(1)
  Project { document, shelf }
}

// The first file is open.
pub fn Project.of_files(files: [File]) -> Project fails Refusal {
  claim succeeds == can_start_with(files)
  claim if succeeds {
    result.scene().is_valid() and result.scene().is_start_of(files)
  }

  var project = Project {}
  for i, file in files {
    invariant project.scene().is_valid() and not project.has_open()
    invariant can_start_with(files[..i]) and project.scene().has_in_order(files[..i])

    project.shelf.check_free(file.name)
    project.put(Slot.of(i + 1) else fail :too_many_files, file.name, Document(file.text))
  }

  if files.size > 0 { project.turn_to(1) }
  project
}

pub fn Project.has_open(self) -> Bool { @shelf.open != nowhere }

// The size of all the texts together.
pub fn Project.size(self) -> Int { @document.size() + @shelf.size }

pub fn Project.document_in(self, slot: Slot) -> read Document {
  claim result.content() == @scene().texts()[slot]
  claim span_of(result.selection) == @scene().span_in(slot)

  if slot == @shelf.open { @document } else { @shelf.document_in(slot) }
}

pub fn Project.matches(self, other: Project) -> Bool {
  claim result == (@scene() == other.scene())

  @document.matches(other.document) and @shelf.matches(other.shelf)
}

// The slot of the file that an action is about, or else `nowhere`.
pub fn Project.slot_for(self, action: Action) -> Slot {
  claim result == @scene().slot_for(deed_of(action))

  match action {
    :insert(_, _) | :delete(_, _) | :select(_, _) => @shelf.open
    :create(_, _) => @shelf.vacancy()
    :open(name) | :rename(name, _) | :remove(name) => @shelf.slot_of(name)
  }
}

pub inline fn Project.check(self, action: Action) fails Refusal {
  claim succeeds == @scene().accepts(deed_of(action))

  match action {
    :insert(_, _) | :delete(_, _) | :select(_, _) => {
      if not @has_open() { fail :no_file_open }
      @document.check(action)
    }
    :create(name, _) => {
      @shelf.check_free(name)
      if @shelf.vacancy() == nowhere { fail :too_many_files }
    }
    :open(name) | :remove(name) => @shelf.check_exists(name)
    :rename(from, to) => {
      @shelf.check_exists(from)
      if to != from { @shelf.check_free(to) }
    }
  }
}

// Carries out an action that has passed `check`.
pub inline fn Project.apply(edit self, action: Action) {
  proved require @scene().is_valid() and @scene().accepts(deed_of(action))
  claim @scene() == (old self).scene().after(deed_of(action))

  if action.is_edit() { @document.apply(action) } else { @apply_to_files(action) }
}

fn Project.apply_to_files(edit self, action: Action) {
  proved require @scene().is_valid() and @scene().accepts(deed_of(action)) and not action.is_edit()
  claim @scene() == (old self).scene().after(deed_of(action))
  claim never panics
  claim terminates

  slot = @slot_for(action)
  match action {
    :create(name, text) => @put(slot, name, Document(text))
    :open(_) => @turn_to(slot)
    :rename(_, name) => @shelf.set_name(slot, name)
    :remove(_) => {
      if slot == @shelf.open { @turn_to(nowhere) }
      @put(slot, "", Document(""))
    }
    :insert(_, _) | :delete(_, _) | :select(_, _) => never
  }
}

// About how many bytes an action that has passed `check` would move.
pub inline fn Project.work_of(self, action: Action) -> Int {
  if action.is_edit() { return @document.work_of(action) }
  @size_removed_by(action) + text_created_by(action).size
}

// An action that isn't an edit replaces this many bytes in its slot with `text_created_by` it.
pub fn Project.size_removed_by(self, action: Action) -> Size {
  if action is :remove(_) { @document_in(@slot_for(action)).size() } else { 0 }
}

pub fn text_created_by(action: Action) -> [u8] {
  if action is :create(_, text) { text.bytes } else { [] }
}

pub proof fn file_action_is_splice(project: Project, action: Action) {
  spec scene = project.scene()
  spec slot = project.slot_for(action)
  spec removed = project.size_removed_by(action)

  require scene.is_valid(), scene.accepts(deed_of(action)), not action.is_edit()

  claim removed <= scene.texts()[slot].size
  claim scene.after(deed_of(action)).texts()
    == spliced_in(scene.texts(), slot, 0, removed, text_created_by(action))

  if action is :remove(_) { turning_keeps_files(scene, nowhere) }
}

// Changes the text in any slot, and leaves its selection alone.
pub inline fn Project.replace_in(edit self, slot: Slot, from: Size, to: Size, text: [u8]) {
  spec before = (old self).scene()

  proved require from <= to <= before.texts()[slot].size
  claim @scene().texts() == spliced_in(before.texts(), slot, from, to, text)
  claim @scene().has_layout_of(before)

  if slot == @shelf.open {
    @document.replace(from, to, text)
  } else {
    @shelf.replace_in(slot, from, to, text)
  }
}

// Closes the open file, and opens the one in a slot.
fn Project.turn_to(edit self, slot: Slot) {
  proved require @scene().is_valid(), slot == nowhere or @shelf.backdrop.names[slot] != ""
  claim @scene() == (old self).scene().turned_to(slot) and @scene().is_valid()
  claim never panics
  claim terminates

  proof turning_keeps_files(@scene(), slot)
  @shelf.exchange(@shelf.open, edit @document)
  @shelf.exchange(slot, edit @document)
  @shelf.set_open(slot)
}

// Puts a file in a slot that isn't open, or empties the slot if the name is empty.
fn Project.put(edit self, slot: Slot, name: Str, take document: Document) {
  spec text = (old document).content()
  spec span = span_of(old document.selection)

  proved require @scene().is_valid(), slot != nowhere, slot != @shelf.open
  proved require is_utf8(text), is_within(document.selection, text)
  proved require @shelf.backdrop.is_free(name) or (name == "" and text.size == 0)
  claim @scene() == (old self).scene().with_file(slot, name, text, span) and @scene().is_valid()
  claim never panics
  claim terminates

  proof file_fits_slot(@scene(), slot, name, text, span)
  var exchanged = take document
  @shelf.set_name(slot, name)
  @shelf.exchange(slot, edit exchanged)
}

// What a checkpoint has in a slot. It's vacant if the name is empty.
pub data Occupant { slot: Slot, name: Text, document: Document }

pub spec fn Occupant.is_valid(self) -> Bool {
  text = @document.content()
  @slot != nowhere and is_utf8(text) and is_within(@document.selection, text)
}

// Replaces what some slots have, and opens one. If a packer couldn't have made the project that
// results, it stops partway and returns false.
pub fn Project.revise(edit self, take files: List<Occupant>, open: Slot) -> Bool {
  proved require @scene().is_valid(), every file in files { file.is_valid() }
  claim @scene().is_valid()
  claim never panics
  claim terminates

  // They're all emptied first, since two files may have swapped names.
  @turn_to(nowhere)
  for file in files { @put(file.slot, "", Document("")) }

  for Occupant { slot, name, document } in take files {
    if name.is_empty() { continue }
    @shelf.check_free(name) catch _ { return false }
    @put(slot, name, document)
  }

  if open != nowhere and @shelf.name_in(open).is_empty() { return false }
  @turn_to(open)
  true
}
