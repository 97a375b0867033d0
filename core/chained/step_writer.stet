// Gathers events into steps, and writes each step once it has ended.
part of steps

import ../block {
  Block, arrow_mark, backspace_mark, deletion_mark, echo_mark, insertion_mark, selection_mark,
  work_limit,
}
import ../document { Document }
import ../event { Action, Event, Selection }
import ./origins { Edit, EditLog, Part }
import ./pauses { PauseWriter }
import ./pieces { Piece, plan }
import ./repeats { Index }
import ./symbols { SymbolWriter }

pub type StepWriter {
  pub readonly channel: SymbolWriter = SymbolWriter(),
  pub readonly pauses: PauseWriter = PauseWriter(),
  model: Model = Model {},

  // The open block, how many bytes its edits have moved, and how many events came before it.
  block: Block = Block {},
  work: Int = 0,
  closed_count: Size = 0,

  // `add_key` may fill the block up to here.
  key_limit: Int = 0,

  // Where the open step starts in the block, and how many backspaces have come after its keys.
  step_start: Int = 0,
  erased: Int = 0,

  // This ends with the bytes that those erased.
  erased_keys: [u8; block_size] = [0; block_size],

  // Where the latest stretch of typing began, in the open file and in the history, and how many
  // bytes of it have been written.
  open: Slot,
  typed_at: Size,
  typed_from: Size,
  typed_size: Size = 0,

  // The time that the first pause counts from, the last event's time, and the latest of any.
  pub readonly start_time: Int,
  pub readonly last_time: Int,
  pub readonly latest_time: Int,

  // The edits since the checkpoint, and how many pasted bytes weren't references.
  pub readonly edits: EditLog = EditLog(),
  pub readonly fresh_size: Size = 0,
}

// Starts with a checkpoint of the project, whose fresh text ends the history.
pub fn StepWriter.new(
  checkpoint: Checkpoint,
  project: Project,
  history_size: Size,
  start_time: Int,
  latest_time: Int,
) -> StepWriter {
  claim result.added() == 0 and result.latest_time == latest_time

  var writer = StepWriter {
    start_time,
    last_time: start_time,
    latest_time,
    open: project.shelf.open,
    typed_at: project.document.selection.head,
    typed_from: history_size,
  }

  writer.write_checkpoint(checkpoint)
  writer
}

// Starts the next segment of a chain, whose checkpoint recalls some of `erased_text`.
pub fn StepWriter.after_checkpoint(
  self,
  checkpoint: Checkpoint,
  project: Project,
  history_size: Size,
) -> StepWriter {
  claim result.added() == 0 and result.latest_time == @latest_time

  var writer = StepWriter(checkpoint, project, history_size, @last_time, @latest_time)
  writer.model.erasures = @model.erasures.after_checkpoint(writer.typed_at, checkpoint.recalled)
  writer
}

// What the student may be in the middle of erasing or typing again.
pub fn StepWriter.erased_text(self) -> [u8] { @model.erasures.watched() }

pub fn StepWriter.event_count(self) -> Size { @closed_count + @block.count }

// The same for proofs, which know of no limit on it.
pub spec fn StepWriter.added(self) -> Int { @closed_count + @block.count }

// Sets the clock, before the session's first event.
pub fn StepWriter.start_at(edit self, time: Int) { (@start_time, @last_time) = (time, time) }

// Lets up to `count` keys go through `add_key`, until the next call of `add`.
pub fn StepWriter.allow_keys(edit self, count: Int, document_size: Size) {
  is_open = @erased == 0 and @work < work_limit(document_size) and not @model.erasures.is_watching()
  @key_limit = if is_open { min(@block.count + count, block_size) } else { 0 }
}

// The quick way to add one byte that's typed at the cursor. If it returns false, use `add`.
pub inline fn StepWriter.add_key(edit self, key: u8, time: Int) -> Bool {
  if @block.count >= @key_limit or key == '\n' { return false }
  @add_mark(key, time)
  true
}

inline fn StepWriter.add_mark(edit self, mark: u8, time: Int) {
  count = @block.count
  @block.pauses[count] = u64.wrap(time -% @last_time)
  @block.marks[count] = mark
  @block.count = count + 1
  (@last_time, @latest_time) = (time, max(@latest_time, time))
}

// Adds any event that fits the project, which the caller then has to apply.
pub simd fn StepWriter.add(
  edit self,
  edit history: List<u8>,
  edit index: Index,
  project: Project,
  event: Event,
) {
  claim @added() == (old self).added() + 1
  claim @latest_time == max(old @latest_time, event.time)

  document = project.document
  if @block.count == block_size or @work >= work_limit(document.size()) { @end_block(edit history) }
  @work += project.work_of(event.action)
  mark = if event.action is :delete(from, to) and to == document.selection.head and from == to - 1 {
    @hold_backspace(document.byte(from))
  } else {
    if @erased > 0 { @end_erasing(edit history) }
    match event.action {
      :insert(at, text) => @add_insertion(edit history, edit index, project, at, text)
      :delete(from, to) => @write_deletion(edit history, document, from, to)
      :select(anchor, head) => @write_selection(edit history, document, anchor, head)
      :create(_, _) | :open(_) | :rename(_, _) | :remove(_) =>
        @write_file_action(edit history, edit index, project, event.action)
    }
  }

  @add_mark(mark, event.time)
}

// A backspace waits in the open step, since how it's written depends on how many more follow.
inline fn StepWriter.hold_backspace(edit self, key: u8) -> u8 {
  @erased += 1
  @erased_keys[block_size - @erased] = key
  backspace_mark
}

// A plain key waits in the open step, and any other insertion ends it. Returns the event's mark.
inline fn StepWriter.add_insertion(
  edit self,
  edit history: List<u8>,
  edit index: Index,
  project: Project,
  at: Int,
  text: [u8],
) -> u8 {
  is_typed = at == project.document.selection.head and is_burst(text)
  if is_typed and @model.erasures.find(project.document, text) is some(place) {
    @write_retyping(edit history, at, text.size, place)
  } else {
    @model.erasures.note_miss(text.size)
    if not is_typed {
      @write_insertion(edit history, edit index, project, at, text)
    } else if not is_one_key(text) {
      @end_step(edit history, if text[0] == '\n' { :line } else { :burst })
      @write_burst(edit history, text)
    }
  }

  if is_typed and is_one_key(text) { text[0] } else { insertion_mark }
}

fn is_burst(text: [u8]) -> Bool { 1 <= text.size <= max_burst }

// Writes all the events that are waiting.
pub simd fn StepWriter.end_block(edit self, edit history: List<u8>) {
  claim @added() == (old self).added()

  if @block.count == 0 { return }
  if @erased > 0 { @end_erasing(edit history) }
  @end_keys(edit history, :block_end, @block.count)
  @end_typing()
  @pauses.write(edit @block)
  @closed_count += @block.count
  (@block.count, @step_start, @work, @key_limit) = (0, 0, 0, 0)
}

// Writes the start of a step that ends with the event that's being added. The next begins after it.
inline fn StepWriter.end_step(edit self, edit history: List<u8>, ending: Ending) {
  @end_keys(edit history, ending, @block.count)
  @step_start = @block.count + 1
}

// Writes the start of a step, whose keys go up to `end` in the block.
inline fn StepWriter.end_keys(edit self, edit history: List<u8>, ending: Ending, end: Int) {
  keys = @block.marks[@step_start..end]
  _ = @model.code_ending(edit @channel, ending)
  if ending is not :line { _ = @model.code_key_count(edit @channel, keys.size) }
  if keys.size > 0 { history.extend(keys) }
  @typed_size += keys.size
}

inline fn StepWriter.write_burst(edit self, edit history: List<u8>, text: [u8]) {
  _ = @model.code_size(edit @channel, text.size)
  history.extend(text)
  @typed_size += text.size
}

// A stretch of typing counts as one edit.
inline fn StepWriter.end_typing(edit self) {
  if @typed_size > 0 { @note_edit(@typed_at, @typed_at, @typed_size) }
}

// Takes note that a range was replaced by `added` bytes that were typed.
simd fn StepWriter.note_edit(edit self, from: Size, to: Size, added: Size) {
  typed = Part { origin: :history, size: added, place: @typed_from }
  @edits.add(Edit { slot: @open, from, to, added: typed })
  @model.note_edit(from, to, added)
  (@typed_at, @typed_from, @typed_size) = (from + added, @typed_from + added, 0)
}

simd fn StepWriter.end_erasing(edit self, edit history: List<u8>) {
  keys_end = @block.count - @erased
  if @erased <= min(keys_end - @step_start, max_slip) {
    @end_keys(edit history, :slip, keys_end - @erased)
    _ = @model.code_size(edit @channel, @erased)
    for key in @block.marks[keys_end - @erased..keys_end] {
      _ = code_slipped_key(edit @channel, key)
    }
  } else {
    @end_keys(edit history, :backspaces, keys_end)
    _ = @model.code_size(edit @channel, @erased)
    @end_typing()
    @model.note_backspaces(@typed_at - @erased, @erased_keys[block_size - @erased..])
    @note_edit(@typed_at - @erased, @typed_at, 0)
  }

  (@step_start, @erased) = (@block.count, 0)
}

// Writes a step that ends by typing what's at a place in the erasures.
simd fn StepWriter.write_retyping(
  edit self,
  edit history: List<u8>,
  at: Size,
  size: Size,
  place: Size,
) {
  @end_step(edit history, :retype)
  @end_typing()
  _ = @model.code_size(edit @channel, size)
  _ = @model.erasures.code(edit @channel, size, place)
  @edits.add(Edit { slot: @open, from: at, to: at, added: Part { origin: :unknown, size } })
  @model.note_edit(at, at, size)
  @typed_at = at + size
}

// Writes a step that ends with a paste, or with a burst away from the cursor.
simd fn StepWriter.write_insertion(
  edit self,
  edit history: List<u8>,
  edit index: Index,
  project: Project,
  at: Int,
  text: [u8],
) {
  @end_step(edit history, if is_burst(text) { :burst_elsewhere } else { :paste })
  @end_typing()
  @write_jump(project.document, :edit_at, project.document.selection.head, at)
  @typed_at = at
  if is_burst(text) {
    @write_burst(edit history, text)
  } else {
    @note_paste(@open, at, @write_paste(edit history, edit index, project, at, text))
    @model.note_edit(at, at, text.size)
    @typed_at += text.size
  }
}

// Writes a text that may be like the open file's around `at`, and returns its pieces.
simd fn StepWriter.write_paste(
  edit self,
  edit history: List<u8>,
  edit index: Index,
  project: Project,
  at: Int,
  text: [u8],
) -> List<Piece> {
  var pieces = List<Piece>()
  if text.size > 0 and @model.pieces.find(project, at, text) is some(piece) {
    pieces.push(piece)
  } else {
    size_before = history.size
    originals = @model.pieces.originals(project, at, text.size)
    plan(edit index, edit history, text, 0, edit pieces, originals)
    @fresh_size += history.size - size_before
  }

  _ = @model.code_paste_size(edit @channel, text.size)
  @model.pieces.write(edit @channel, pieces)
  pieces
}

// Takes note of an edit for each piece. One that's from a file or a deletion has no known origin,
// since those have changed since the checkpoint.
fn StepWriter.note_paste(edit self, slot: Slot, start: Size, pieces: [Piece]) {
  var at = start
  for Piece { source, size, place, .. } in pieces {
    added = match source {
      :fresh => Part { origin: :history, size, place: @typed_from }
      :history => Part { origin: :history, size, place }
      else => Part { origin: :unknown, size }
    }

    @edits.add(Edit { slot, from: at, to: at, added })
    at += size
    if source is :fresh { @typed_from += size }
  }
}

// These two write a whole step, and return its last event's mark.
simd fn StepWriter.write_deletion(
  edit self,
  edit history: List<u8>,
  document: Document,
  from: Int,
  to: Int,
) -> u8 {
  Selection { anchor, head } = document.selection
  ending: Ending = if from == min(anchor, head) and to == max(anchor, head) {
    :delete_selection
  } else if from == head or to == head {
    :delete_from_cursor
  } else {
    :delete_elsewhere
  }

  @end_step(edit history, ending)
  @end_typing()
  if ending is :delete_from_cursor {
    @write_jump(document, :other_end, head, if to == head { from } else { to })
  } else if ending is :delete_elsewhere {
    @write_jump(document, :edit_at, head, to)
    @write_jump(document, :other_end, to, from)
  }

  @model.note_deletion(document, from, to)
  @note_edit(from, to, 0)
  deletion_mark
}

inline fn StepWriter.write_selection(
  edit self,
  edit history: List<u8>,
  document: Document,
  anchor: Int,
  head: Int,
) -> u8 {
  before = document.selection
  ending: Ending = if before == (Selection { anchor, head }) {
    :echo
  } else if anchor == head {
    :move
  } else if anchor == before.anchor {
    :extend_selection
  } else {
    :new_selection
  }

  @end_step(edit history, ending)
  if ending is :echo { return echo_mark }
  @end_typing()
  if ending is :new_selection {
    @write_jump(document, :anchor, before.head, anchor)
    @write_jump(document, :other_end, anchor, head)
  } else {
    @write_jump(document, if ending is :move { :move } else { :extend }, before.head, head)
  }

  @typed_at = head
  if @model.jumps.was_arrow() { arrow_mark } else { selection_mark }
}

inline fn StepWriter.write_jump(
  edit self,
  document: Document,
  purpose: Purpose,
  from: Int,
  to: Int,
) {
  _ = @model.jumps.code(edit @channel, document, purpose, from, to) catch _ {
    panic("any position in the document can be written")
  }
}
