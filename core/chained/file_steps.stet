// Codes a step that ends by creating, opening, renaming or removing a file.
//
// It has the kind of action, and then whichever it needs of a slot, a new name and a text.
part of steps

import ../block { file_mark }

type FileKind = create | open | rename | remove

// A damaged stream may have no kind.
fn Model.code_file_kind(edit self, edit channel: any Channel, wanted: FileKind) -> FileKind? {
  FileKind.all.get(channel.symbol(edit @file_kinds, Int(wanted)))
}

// Takes note of an action, before the project changes.
fn Model.note_file_action(edit self, project: Project, action: Action) {
  claim never panics
  claim terminates

  slot = project.slot_for(action)
  document = project.document_in(slot)
  if action is :remove(_) { @note_deletion(document, 0, document.size()) }
  if action is :open(_) and slot != project.shelf.open {
    @sites[project.shelf.open] = @jumps.note_opening(@sites.swap_remove(slot))
  }
}

// Writes a whole step, and returns its last event's mark.
fn StepWriter.write_file_action(
  edit self,
  edit history: List<u8>,
  edit index: Index,
  project: Project,
  action: Action,
) -> u8 {
  @end_step(edit history, :file)
  @end_typing()
  slot = project.slot_for(action)
  match action {
    :create(name, text) => {
      _ = @model.code_file_kind(edit @channel, :create)
      @write_name(edit history, edit index, name)
      cursor = project.document.selection.head
      @note_paste(slot, 0, @write_paste(edit history, edit index, project, cursor, text))
    }
    :open(_) => {
      @write_subject(:open, slot)
      (@open, @typed_at) = (slot, project.document_in(slot).selection.head)
    }
    :rename(_, name) => {
      @write_subject(:rename, slot)
      @write_name(edit history, edit index, name)
    }
    :remove(_) => {
      @write_subject(:remove, slot)
      @edits.add(Edit { slot, from: 0, to: project.document_in(slot).size() })
    }
    :insert(_, _) | :delete(_, _) | :select(_, _) => never
  }

  @model.note_file_action(project, action)
  file_mark
}

fn StepWriter.write_subject(edit self, kind: FileKind, slot: Slot) {
  _ = @model.code_file_kind(edit @channel, kind)
  _ = @model.code_slot(edit @channel, slot)
}

fn StepWriter.write_name(edit self, edit history: List<u8>, edit index: Index, name: Str) {
  var pieces = List<Piece>()
  size_before = history.size
  plan(edit index, edit history, name, 0, edit pieces)
  if name.size > max_burst { @fresh_size += history.size - size_before }
  _ = @model.code_name_size(edit @channel, name.size)
  @model.pieces.write(edit @channel, pieces)
  @edits.note_naming()
  @typed_from = history.size
}

fn StepReader.read_file_step(edit self, edit tape: Tape, edit block: Block, history: [u8])
    fails Unplayable {
  proved require @is_showing(tape, block), block.count < block_size
  proved require tape.max_size == @max_size, history.size == @history_end
  claim @used >= old @used and tape.is_drafting(block)
  claim block.count == old block.count + if succeeds { 1 } else { 0 }
  claim if succeeds { @is_showing(tape, block) }
  claim never panics
  claim terminates

  tape.select(@selection)
  action = @read_file_action(history, tape.log.project)
  tape.log.project.check(action) catch _ { fail :damaged }
  @model.note_file_action(tape.log.project, action)
  tape.add_file_action(edit block, action)
  (@typed_from, @selection) = (@used, tape.log.project.document.selection)
}

fn StepReader.read_file_action(edit self, history: [u8], project: Project) -> Action
    fails Unplayable {
  proved require history.size == @history_end
  claim @used >= old @used
  claim if succeeds { not result.is_edit() }
  claim if succeeds and result is :create(_, text) { project.size() + text.size <= @max_size }
  claim never panics
  claim terminates

  kind = @model.code_file_kind(edit @channel, :open) else fail :damaged
  action: Action = match kind {
    :create => {
      name = @read_name(history, project, @model.code_name_size(edit @channel, 0))
      size = @read_paste_size(@max_size - project.size())
      :create(name, @read_text(history, project, project.shelf.open, size))
    }
    :open => :open(@read_subject(project))
    :rename => {
      name = @read_subject(project)
      :rename(name, @read_name(history, project, @model.code_name_size(edit @channel, 0)))
    }
    :remove => :remove(@read_subject(project))
  }

  if @channel.is_lost() { fail :damaged }
  action
}

// Reads a slot, and returns the name in it.
fn StepReader.read_subject(edit self, project: Project) -> Text fails Unplayable {
  project.shelf.name_in(Slot.of(@model.code_slot(edit @channel, 0)) else fail :damaged)
}
