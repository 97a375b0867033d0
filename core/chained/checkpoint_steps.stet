// Codes the checkpoint that a segment's steps start from.
//
// It's a document, or else a list of files that each have one. Erased text that may be typed again
// can come before either. Each of those three starts with a heading, and a text's pieces follow.
part of steps

import ../project { Occupant, Project }
import ../shelf { Slot, max_name_size, nowhere }
import ./checkpoints { Checkpoint, Revision }
import ./erasures { max_recalled }

type Heading =
  | document(size: Int, selection: Selection)
  | files(revision_count: Int, open: Int)  // Format 4 added this.
  | recalled(size: Int)                    // Format 5 added this.

// A heading is three numbers. The later kinds are coded as an empty document with a selection that
// none could have.
fn StepWriter.write_heading(edit self, heading: Heading) {
  numbers: [Int; 3] = match heading {
    :document(size, Selection { anchor, head }) => [size, anchor, head]
    :files(revision_count, open) => [0, revision_count + 1, open]
    :recalled(size) => [0, 0, size]
  }

  for number in numbers { _ = @model.code_paste_size(edit @channel, number) }
}

fn StepReader.read_heading(edit self) -> Heading {
  claim if result is :document(size, _) | :recalled(size) { size >= 0 }
  claim never panics
  claim terminates

  first = @model.code_paste_size(edit @channel, 0)
  second = @model.code_paste_size(edit @channel, 0)
  third = @model.code_paste_size(edit @channel, 0)
  if first == 0 and second > 0 { return :files(second - 1, third) }
  if first == 0 and third > 0 { return :recalled(third) }
  :document(first, Selection { anchor: second, head: third })
}

fn StepWriter.write_checkpoint(edit self, checkpoint: Checkpoint) {
  recalled = checkpoint.recalled_pieces
  if not recalled.is_empty() {
    @write_heading(:recalled(size_of(recalled)))
    @model.pieces.write(edit @channel, recalled)
  }

  match checkpoint.changes {
    :open_file(revision) => @write_document(revision)
    :files(open, revisions) => {
      @write_heading(:files(revisions.size, open))
      for i, revision in revisions {
        @write_revision(revision, revisions.get(i - 1)?.slot else nowhere)
      }
    }
  }
}

// It starts with how many slots it skips, and then 0 or one more than the size of a new name.
fn StepWriter.write_revision(edit self, revision: Revision, last_slot: Slot) {
  _ = @model.code_slot(edit @channel, revision.slot - last_slot - 1)
  _ = @model.code_name_size(edit @channel, revision.name.map(name => size_of(name) + 1) else 0)
  if revision.name is some(name) {
    if name.is_empty() { return }
    @model.pieces.write(edit @channel, name)
  }

  @write_document(revision)
}

fn StepWriter.write_document(edit self, revision: Revision) {
  @write_heading(:document(size_of(revision.text), revision.selection))
  @model.pieces.write(edit @channel, revision.text)
}

// Turns the checkpoint before into this one. If it fails, the project may be partly changed.
pub fn StepReader.read_checkpoint(edit self, history: [u8], edit project: Project)
    fails Unplayable {
  require @history_end <= history.size
  proved require project.scene().is_valid()
  claim if (old self).is_for(history) { @is_for(history) }
  claim project.scene().is_valid()
  claim if succeeds { project.scene().size() <= @max_size }
  claim never panics
  claim terminates

  known = history[..@history_end]
  var heading = @read_heading(), recalled = List<u8>()
  if heading is :recalled(size) {
    recalled = @read_recalled(known, project, size)
    heading = @read_heading()
  }

  match heading {
    :document(size, selection) => {
      if not project.has_open() { fail :damaged }
      project.document =
        @read_document(known, project, project.shelf.open, size, selection, @max_size)
    }
    :files(revision_count, open) => {
      slot = Slot.of(open) else fail :damaged
      files = @read_revisions(known, project, revision_count)
      if not project.revise(files, slot) { fail :damaged }
    }
    :recalled(_) => fail :damaged
  }

  if project.size() > @max_size { fail :too_large(@max_size) }
  @model.erasures.note(project.document.selection.head, recalled)
}

simd fn StepReader.read_recalled(edit self, history: [u8], previous: Project, size: Int) -> List<u8>
    fails Unplayable {
  proved require history.size == @history_end, size >= 0
  claim @used >= old @used
  claim never panics
  claim terminates

  if size > max_recalled { fail :damaged }
  @model.pieces.read(edit @channel, previous.document, previous, history, edit @used, size)
}

fn StepReader.read_revisions(
  edit self,
  history: [u8],
  previous: Project,
  count: Int,
) -> List<Occupant> fails Unplayable {
  proved require history.size == @history_end
  claim @used >= old @used
  claim if succeeds {
    every file in result { file.is_valid() }
  }

  claim never panics
  claim terminates

  var files = List<Occupant>(), slot = nowhere, room: Size = @max_size
  for _ in 0..count {
    slot = Slot.of(slot + 1 + @model.code_slot(edit @channel, 0)) else fail :damaged
    name_size = @model.code_name_size(edit @channel, 0) - 1
    var file = Occupant { slot, name: "", document: Document("") }
    if name_size < 0 { file.name = previous.shelf.name_in(slot) }
    if name_size > 0 { file.name = @read_name(history, previous, name_size) }
    if name_size != 0 {
      :document(size, selection) = @read_heading() else fail :damaged
      file.document = @read_document(history, previous, slot, size, selection, room)
      room -= file.document.size()
    }

    files.push(file)
  }

  if @channel.is_lost() { fail :damaged }
  files
}

// Its pieces may come from what its slot had in the `previous` checkpoint.
fn StepReader.read_document(
  edit self,
  history: [u8],
  previous: Project,
  slot: Slot,
  size: Int,
  selection: Selection,
  room: Size,
) -> Document fails Unplayable {
  proved require history.size == @history_end, size >= 0
  claim @used >= old @used
  claim if succeeds { is_sound(result, room) }
  claim never panics
  claim terminates

  if @channel.is_lost() { fail :damaged }
  if size > room { fail :too_large(@max_size) }
  var document = Document.of(@read_text(history, previous, slot, size))
  document.check(:select(selection.anchor, selection.head)) catch _ { fail :damaged }
  document.select(selection)

  // Stating this makes the proof quicker.
  prove is_utf8(document.content()) and document.content().size == size
  document
}

fn StepReader.read_name(edit self, history: [u8], project: Project, size: Int) -> Text
    fails Unplayable {
  proved require history.size == @history_end, size >= 0
  claim @used >= old @used

  if size > max_name_size { fail :damaged }
  @read_text(history, project, nowhere, size)
}

simd fn StepReader.read_text(
  edit self,
  history: [u8],
  project: Project,
  slot: Slot,
  size: Size,
) -> Text fails Unplayable {
  proved require history.size == @history_end
  claim @used >= old @used
  claim if succeeds { result.size == size }
  claim never panics
  claim terminates

  document = project.document_in(slot)
  bytes = @model.pieces.read(edit @channel, document, project, history, edit @used, size)
  bytes.into_text() else fail :damaged
}
