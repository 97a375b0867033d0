// Remembers the project as it was at a writer's last checkpoint, and works out the next from that.
import ../document { Document }
import ../project { Project }
import ../shelf { Slot, nowhere }
import ./checkpoints { Changes, Checkpoint, Revision }
import ./hunks { catch_up, merged }
import ./losses { Losses }
import ./origins { EditLog, EditedText, Origin, Part }
import ./pieces { Piece, plan }
import ./repeats { Index }

data KeptFile { name: Text = "", document: Document = Document("") }

// It has a file for each slot.
pub type Baseline { open: Slot, files: List<KeptFile> }

// What the first checkpoint of a chain is compared with.
pub fn Baseline.new() -> Baseline {
  shelf = Project.of(Document("")).shelf
  files = List.filled_by(shelf.end(), slot => KeptFile { name: shelf.name_in(slot) })
  Baseline { open: shelf.open, files }
}

// The size of the names that the next checkpoint would have to spell out.
pub fn Baseline.new_names_size(self, project: Project) -> Int {
  var size = 0
  for slot in 0..project.shelf.end() {
    name = project.shelf.name_in(slot)
    if @files.get(slot)?.name != name { size += name.size }
  }

  size
}

// Moves a new baseline to the first checkpoint of a chain, which has no older text to refer to.
pub fn Baseline.start(
  edit self,
  project: Project,
  edit index: Index,
  edit history: List<u8>,
) -> Checkpoint {
  @files.grow_to(project.shelf.end(), KeptFile {})
  var changed = Map<Slot, List<Part>>()
  for slot in 0..project.shelf.end() {
    document = project.document_in(slot)
    if document.size() == 0 { continue }
    @files[slot].document = document.copy_with_room(0)
    changed[slot] = whole(:unknown, document.size())
  }

  Checkpoint { changes: @revise(project, changed, edit index, edit history) }
}

// Moves on to the next checkpoint, which the edits lead to. It recalls what it can of an erased
// text.
pub fn Baseline.advance(
  edit self,
  project: Project,
  edits: EditLog,
  erased: [u8],
  edit index: Index,
  edit history: List<u8>,
) -> Checkpoint {
  @files.grow_to(project.shelf.end(), KeptFile {})
  var texts = edits.texts(slot => @files[slot].document.size()), losses = Losses()
  for edit text in texts {
    (slot, document) = (text.slot, project.document_in(text.slot))
    text.parts = catch_up(edit @files[slot].document, slot, document, text.parts, edit losses)
  }

  // Text may have moved between files, so none is looked for until all the losses are known.
  var changed = Map<Slot, List<Part>>()
  for EditedText { slot, old_size, parts } in texts {
    fewer = merged(losses.recovered(project.document_in(slot), parts))
    if fewer != whole(:old_text(slot), old_size) { changed[slot] = fewer }
  }

  // A reader meets the recalled text first, so that can't refer to what the revisions then add to
  // the history.
  recalled = losses.recall(erased, edit index, history)
  Checkpoint {
    changes: @revise(project, changed, edit index, edit history),
    recalled_pieces: recalled.parts.filter_map(part => reference_to(part, nowhere)),
    recalled: recalled.text,
  }
}

fn whole(origin: Origin, size: Size) -> List<Part> {
  if size == 0 { [] } else { [Part { origin, size }] }
}

// Brings the names and selections up to date, and lists the files that differ. `changed` has the
// parts of each text that does. What can't be referred to is added to the history.
fn Baseline.revise(
  edit self,
  project: Project,
  changed: Map<Slot, List<Part>>,
  edit index: Index,
  edit history: List<u8>,
) -> Changes {
  var revisions = List<Revision>()
  (open, was_open) = (project.shelf.open, replace(edit @open, project.shelf.open))
  for slot in nowhere + 1..@files.size {
    edit file = @files[slot]
    (name, document) = (project.shelf.name_in(slot), project.document_in(slot))
    is_same =
      not changed.has(slot) and name == file.name and document.selection == file.document.selection
    if is_same and slot != open { continue }

    var revision = Revision { slot, text: [], selection: document.selection }
    if name != file.name {
      var pieces = List<Piece>()
      plan(edit index, edit history, name, 0, edit pieces)
      (revision.name, file.name) = (pieces, name)
    }

    unchanged = whole(:old_text(slot), document.size())
    parts: [Part] = changed.get(slot) else unchanged
    revision.text = pieces_of(slot, document, parts, edit index, edit history)
    revisions.push(revision)
    file.document.select(document.selection)
  }

  if open == was_open and revisions is [only] and only.slot == open and only.name is none {
    return :open_file(revisions.remove(0))
  }

  :files(open, revisions)
}

// Those of unknown origin are planned anew.
fn pieces_of(
  slot: Slot,
  document: Document,
  parts: [Part],
  edit index: Index,
  edit history: List<u8>,
) -> List<Piece> {
  var pieces = List<Piece>(), text = List<u8>(), at = 0
  for part in parts {
    if reference_to(part, slot) is some(piece) {
      pieces.push(piece)
    } else {
      text.clear()
      document.copy_to(at, at + part.size, edit text)
      plan(edit index, edit history, text, at, edit pieces)
    }

    at += part.size
  }

  pieces
}

// How the text in a slot refers to a part, if its origin is known.
fn reference_to(part: Part, slot: Slot) -> Piece? {
  Part { origin, size, place } = part
  match origin {
    :old_text(own) if own == slot => Piece { source: :document, size, place }
    :old_text(other) => Piece { source: :other_file, size, place, slot: other }
    :history => Piece { source: :history, size, place }
    :unknown => none
  }
}
