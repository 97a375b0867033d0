// The files that are being edited. The open one is kept apart, so that an edit needn't look for it.
import ./backdrop { Backdrop }
import ./document { Document }
import ./scene { Scene, scene_of, spliced_in }
import ./shelf { Shelf, Slot, nowhere, span_of }

// When no file is open, the document is empty.
pub data Project { document: Document = Document(""), shelf: Shelf = Shelf() }

pub spec fn Project.scene(self) -> Scene {
  scene_of(@document.content(), @document.selection, @shelf.backdrop)
}

// A project of one file, named "main", which is open.
pub fn Project.of(take document: Document) -> Project {
  claim identical(result.document, old document) and result.has_open()
  claim result.shelf.backdrop.is_valid() and result.shelf.size == 0

  var shelf = Shelf()
  shelf.set_name(1, "main")
  shelf.set_open(1)
  Project { document, shelf }
}

pub fn Project.has_open(self) -> Bool { @shelf.open != nowhere }

// The size of all the texts together.
pub fn Project.size(self) -> Int { @document.size() + @shelf.size }

pub fn Project.document_in(self, slot: Slot) -> read Document {
  claim result.content() == @scene().texts()[slot]
  claim span_of(result.selection) == @scene().span_in(slot)

  if slot == @shelf.open { @document } else { @shelf.document_in(slot) }
}

pub fn Project.matches(self, other: Project) -> Bool {
  claim result == (@scene() == other.scene())

  @document.matches(other.document) and @shelf.matches(other.shelf)
}

// Changes the text in any slot, and leaves its selection alone.
pub inline fn Project.replace_in(edit self, slot: Slot, from: Size, to: Size, text: [u8]) {
  spec before = (old self).scene()

  proved require from <= to <= before.texts()[slot].size
  claim @scene().texts() == spliced_in(before.texts(), slot, from, to, text)
  claim @scene().has_layout_of(before)

  if slot == @shelf.open {
    @document.replace(from, to, text)
  } else {
    @shelf.replace_in(slot, from, to, text)
  }
}
