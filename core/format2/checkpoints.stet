// Works out what a checkpoint has to say: the files that have changed since the one before.
//
// The first of a chain is compared with a project whose only file is an empty "main".
import ../document { Document }
import ../event { Selection }
import ../project { Project }
import ../shelf { Slot, nowhere }
import ./origins { Part }
import ./pieces { Piece, plan }
import ./repeats { Index }

// A name that's none hasn't changed, and one with no pieces leaves the slot vacant.
pub data Revision { slot: Slot, name: List<Piece>? = none, text: List<Piece>, selection: Selection }

pub type Checkpoint =
  // Nothing has changed but the text and selection of a file that's still open.
  | open_file(Revision)

  // The revisions are in the order of their slots.
  | files(open: Slot, revisions: List<Revision>)

data FileOutline { name: Text = "", size: Size = 0, selection: Selection = Selection {} }

// What a writer remembers of its last checkpoint.
pub type Outline { open: Slot, files: List<FileOutline> }

pub fn Outline.new() -> Outline {
  shelf = Project.of(Document("")).shelf
  files = List.filled_by(shelf.end(), slot => FileOutline { name: shelf.name_in(slot) })
  Outline { open: shelf.open, files }
}

pub fn Outline.size_in(self, slot: Slot) -> Size { @files.get(slot)?.size else 0 }

// The size of the names that the next checkpoint would have to spell out.
pub fn Outline.new_names_size(self, project: Project) -> Int {
  var size = 0
  for slot in 0..project.shelf.end() {
    name = project.shelf.name_in(slot)
    if @files.get(slot)?.name != name { size += name.size }
  }

  size
}

// Moves on to a checkpoint of the project. `origins` has the parts of each text that has been
// edited. Those that can't be referred to are added to the history.
pub fn Outline.advance(
  edit self,
  project: Project,
  origins: Map<Slot, List<Part>>,
  edit index: Index,
  edit history: List<u8>,
) -> Checkpoint {
  var revisions = List<Revision>()
  (open, was_open) = (project.shelf.open, replace(edit @open, project.shelf.open))
  @files.grow_to(project.shelf.end(), FileOutline {})
  for slot in nowhere + 1..@files.size {
    edit file = @files[slot]
    (name, document) = (project.shelf.name_in(slot), project.document_in(slot))
    whole = [Part { origin: :old_text(slot), size: file.size }]
    unedited = whole[..min(file.size, 1)]
    parts: [Part] = origins.get(slot) else unedited
    is_same = parts == unedited and name == file.name and document.selection == file.selection
    if is_same and slot != open { continue }

    var revision = Revision { slot, text: [], selection: document.selection }
    if name != file.name {
      var pieces = List<Piece>()
      plan(edit index, edit history, name, 0, edit pieces)
      (revision.name, file.name) = (pieces, name)
    }

    revision.text = pieces_of(slot, document, parts, edit index, edit history)
    revisions.push(revision)
    (file.size, file.selection) = (document.size(), document.selection)
  }

  if open == was_open and revisions is [only] and only.slot == open and only.name is none {
    return :open_file(revisions.remove(0))
  }

  :files(open, revisions)
}

// Those of unknown origin are planned anew.
fn pieces_of(
  slot: Slot,
  document: Document,
  parts: [Part],
  edit index: Index,
  edit history: List<u8>,
) -> List<Piece> {
  var pieces = List<Piece>(), text = List<u8>(), at = 0
  for part in parts {
    if reference_to(part, slot) is some(piece) {
      pieces.push(piece)
    } else {
      text.clear()
      document.copy_to(at, at + part.size, edit text)
      plan(edit index, edit history, text, at, edit pieces)
    }

    at += part.size
  }

  pieces
}

// How the text in a slot refers to a part, if its origin is known.
pub fn reference_to(part: Part, slot: Slot) -> Piece? {
  Part { origin, size, place } = part
  match origin {
    :old_text(own) if own == slot => Piece { source: :document, size, place }
    :old_text(other) => Piece { source: :other_file, size, place, slot: other }
    :history => Piece { source: :history, size, place }
    :unknown => none
  }
}
