// Codes the checkpoint that a segment's steps start from.
//
// A document is a heading and then its pieces. Before format 4, that was the whole checkpoint, and
// it still is if only the open file has changed. Any other starts with a heading that no document
// could have: a size of 0, one more than the number of revisions, and the slot that's open.
//
// Since format 5, erased text that may be typed again can come before either. Its heading has a
// size and an anchor of 0, and its own size as the head.
part of steps

import ../project { Occupant, Project }
import ../shelf { Slot, max_name_size, nowhere }
import ./checkpoints { Checkpoint, Revision }
import ./erasures { max_recalled }

data Heading { size: Int = 0, anchor: Int = 0, head: Int = 0 }

inline fn Model.code_heading(edit self, edit channel: any Channel, wanted: Heading) -> Heading {
  claim result.size >= 0 and result.anchor >= 0

  size = @code_paste_size(edit channel, wanted.size)
  anchor = @code_paste_size(edit channel, wanted.anchor)
  Heading { size, anchor, head: @code_paste_size(edit channel, wanted.head) }
}

fn StepWriter.write_checkpoint(edit self, checkpoint: Checkpoint) {
  recalled = checkpoint.recalled_pieces
  if not recalled.is_empty() {
    _ = @model.code_heading(edit @channel, Heading { head: size_of(recalled) })
    @model.pieces.write(edit @channel, recalled)
  }

  match checkpoint.changes {
    :open_file(revision) => @write_document(revision)
    :files(open, revisions) => {
      _ = @model.code_heading(edit @channel, Heading { anchor: revisions.size + 1, head: open })
      for i, revision in revisions {
        @write_revision(revision, revisions.get(i - 1)?.slot else nowhere)
      }
    }
  }
}

// It starts with how many slots it skips, and then 0 or one more than the size of a new name.
fn StepWriter.write_revision(edit self, revision: Revision, last_slot: Slot) {
  _ = @model.code_slot(edit @channel, revision.slot - last_slot - 1)
  _ = @model.code_name_size(edit @channel, revision.name.map(name => size_of(name) + 1) else 0)
  if revision.name is some(name) {
    if name.is_empty() { return }
    @model.pieces.write(edit @channel, name)
  }

  @write_document(revision)
}

fn StepWriter.write_document(edit self, revision: Revision) {
  Selection { anchor, head } = revision.selection
  _ = @model.code_heading(edit @channel, Heading { size: size_of(revision.text), anchor, head })
  @model.pieces.write(edit @channel, revision.text)
}

// Turns the checkpoint before into this one. If it fails, the project may be partly changed.
pub fn StepReader.read_checkpoint(edit self, history: [u8], edit project: Project)
    fails Unplayable {
  require @history_end <= history.size
  proved require project.scene().is_valid()
  claim if (old self).is_for(history) { @is_for(history) }
  claim project.scene().is_valid()
  claim if succeeds { project.scene().size() <= @max_size }
  claim never panics
  claim terminates

  known = history[..@history_end]
  var heading = @model.code_heading(edit @channel, Heading {}), recalled = List<u8>()
  if heading.size == 0 and heading.anchor == 0 and heading.head > 0 {
    recalled = @read_recalled(known, project, heading.head)
    heading = @model.code_heading(edit @channel, Heading {})
  }

  if heading.size == 0 and heading.anchor > 0 {
    open = Slot.of(heading.head) else fail :damaged
    files = @read_revisions(known, project, heading.anchor - 1)
    if not project.revise(files, open) { fail :damaged }
  } else {
    if not project.has_open() { fail :damaged }
    project.document = @read_document(known, project, project.shelf.open, heading, @max_size)
  }

  if project.size() > @max_size { fail :too_large(@max_size) }
  @model.erasures.note(project.document.selection.head, recalled)
}

simd fn StepReader.read_recalled(edit self, history: [u8], previous: Project, size: Int) -> List<u8>
    fails Unplayable {
  proved require history.size == @history_end, size >= 0
  claim @used >= old @used
  claim never panics
  claim terminates

  if size > max_recalled { fail :damaged }
  @model.pieces.read(edit @channel, previous.document, previous, history, edit @used, size)
}

fn StepReader.read_revisions(
  edit self,
  history: [u8],
  previous: Project,
  count: Int,
) -> List<Occupant> fails Unplayable {
  proved require history.size == @history_end
  claim @used >= old @used
  claim if succeeds {
    every file in result { file.is_valid() }
  }

  claim never panics
  claim terminates

  var files = List<Occupant>(), slot = nowhere, room: Size = @max_size
  for _ in 0..count {
    slot = Slot.of(slot + 1 + @model.code_slot(edit @channel, 0)) else fail :damaged
    name_size = @model.code_name_size(edit @channel, 0) - 1
    var file = Occupant { slot, name: "", document: Document("") }
    if name_size < 0 { file.name = previous.shelf.name_in(slot) }
    if name_size > 0 { file.name = @read_name(history, previous, name_size) }
    if name_size != 0 {
      heading = @model.code_heading(edit @channel, Heading {})
      file.document = @read_document(history, previous, slot, heading, room)
      room -= file.document.size()
    }

    files.push(file)
  }

  if @channel.is_lost() { fail :damaged }
  files
}

// Its pieces may come from what its slot had in the `previous` checkpoint.
fn StepReader.read_document(
  edit self,
  history: [u8],
  previous: Project,
  slot: Slot,
  heading: Heading,
  room: Size,
) -> Document fails Unplayable {
  proved require history.size == @history_end, heading.size >= 0
  claim @used >= old @used
  claim if succeeds { is_sound(result, room) }
  claim never panics
  claim terminates

  Heading { size, anchor, head } = heading
  if @channel.is_lost() { fail :damaged }
  if size > room { fail :too_large(@max_size) }
  var document = Document.of(@read_text(history, previous, slot, size))
  document.check(:select(anchor, head)) catch _ { fail :damaged }
  document.select(Selection { anchor, head })

  // Stating this makes the proof quicker.
  prove is_utf8(document.content()) and document.content().size == size
  document
}

fn StepReader.read_name(edit self, history: [u8], project: Project, size: Int) -> Text
    fails Unplayable {
  proved require history.size == @history_end, size >= 0
  claim @used >= old @used

  if size > max_name_size { fail :damaged }
  @read_text(history, project, nowhere, size)
}

simd fn StepReader.read_text(
  edit self,
  history: [u8],
  project: Project,
  slot: Slot,
  size: Size,
) -> Text fails Unplayable {
  proved require history.size == @history_end
  claim @used >= old @used
  claim if succeeds { result.size == size }
  claim never panics
  claim terminates

  document = project.document_in(slot)
  bytes = @model.pieces.read(edit @channel, document, project, history, edit @used, size)
  bytes.into_text() else fail :damaged
}
