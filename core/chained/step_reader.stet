// Reads steps, and puts their events on a tape.
part of steps

import ../document { is_position }
import ../event { Unplayable }
import ../scene { is_sound, scene_of }
import ../tape { Tape, draft_is_sound }
import ./symbols { SymbolReader }

pub type StepReader {
  channel: SymbolReader,
  model: Model = Model {},
  pub readonly max_size: Size,

  // How much of the history has been used, and where this segment's part of it ends.
  used: Int,
  pub readonly history_end: Size,

  // Whether that part is all ASCII, which saves checking each step's text.
  is_ascii: Bool,

  // The history from here on has been typed before the cursor, but isn't in the document yet.
  typed_from: Int = 0,
  selection: Selection = Selection {},

  // How much this block has pasted.
  pasted: Int = 0,
}
  claim 0 <= @typed_from <= @used <= @history_end

// Whether this is the history that the reader was made for.
pub spec fn StepReader.is_for(self, history: [u8]) -> Bool {
  @history_end <= history.size
    and (not @is_ascii or every at in @used..@history_end { history[at] < 0x80 })
}

// Whether the block's events lead to the reader's selection, and to the tape's document with what
// has been typed put in before the cursor.
spec fn StepReader.is_in_step(self, tape: Tape, block: Block, history: [u8]) -> Bool {
  (text, drafted) = (tape.log.project.document.content(), tape.drafted())
  at = @selection.head - (@used - @typed_from)
  @is_for(history)
    and tape.is_drafting(block)
    and tape.max_size == @max_size
    and drafted.backdrop == tape.log.project.shelf.backdrop
    and drafted.anchor == @selection.anchor
    and drafted.head == @selection.head
    and 0 <= at <= text.size
    and drafted.text == text[..at] + history[@typed_from..@used] + text[at..]
}

// The same, when all that has been typed is in the document.
spec fn StepReader.is_showing(self, tape: Tape, block: Block) -> Bool {
  project = tape.log.project
  @typed_from == @used
    and tape.is_drafting(block)
    and tape.drafted() == scene_of(project.document.content(), @selection, project.shelf.backdrop)
}

// The segment's text is the part of the history from `start` up to `end`.
pub fn StepReader.new(
  take channel: SymbolReader,
  history: [u8],
  start: Size,
  end: Size,
  max_size: Size,
) -> StepReader {
  require start <= end <= history.size
  claim result.is_for(history) and result.history_end == end and result.max_size == max_size

  StepReader {
    channel,
    max_size,
    used: start,
    history_end: end,
    is_ascii: history[start..end].is_ascii(),
  }
}

// Decodes the marks of a block of up to `limit` events. If it fails, the block has those before
// that. The history has to have 32 bytes after its end.
pub simd fn StepReader.read_block(
  edit self,
  edit tape: Tape,
  edit block: Block,
  limit: Int,
  history: [u8],
) fails Unplayable {
  require @history_end + 32 <= history.size
  proved require @is_for(history), 0 < limit <= block_size, tape.max_size == @max_size
  proved require block.count == 0 and tape.is_drafting(block) and tape.is_caught_up()
  claim @is_for(history) and tape.is_drafting(block) and block.count <= limit
  claim if succeeds { block.count > 0 and tape.is_caught_up() }
  claim never panics
  claim terminates

  (@typed_from, @pasted, @selection) = (@used, 0, tape.log.project.document.selection)
  loop {
    // Each step keeps the events so far in step with the document and what's still to be typed.
    invariant @is_in_step(tape, block, history) and block.count <= limit
    decreases limit - block.count

    ending = @model.code_ending(edit @channel, :block_end) else fail :damaged
    @read_keys(edit tape, edit block, limit, history, ending)
    if ending is :block_end { break }
    if block.count == limit or not (ending is :file or tape.has_open_file()) { fail :damaged }
    proof draft_is_sound(tape)
    match ending {
      :line | :burst => @read_burst(edit tape, edit block, history, @selection.head)
      :slip => @read_slip(edit tape, edit block, limit, proof_only(history))
      :echo => @select(edit tape, edit block, @selection, echo_mark)
      :file => {
        @end_typing(edit tape, history)
        @read_file_step(edit tape, edit block, history[..@history_end])

        // Stating this here and below makes the proof quicker.
        prove @is_in_step(tape, block, history)
      }
      else => {
        @end_typing(edit tape, history)
        @read_other(edit tape, edit block, limit, history, ending)
        prove @is_in_step(tape, block, history)
      }
    }
  }

  if block.count == 0 { fail :damaged }
  @end_typing(edit tape, history)
  tape.select(@selection)
}

// How many more bytes the texts may take.
inline fn StepReader.room(self, tape: Tape) -> Int {
  @max_size - tape.log.project.size() - (@used - @typed_from)
}

inline fn StepReader.put_cursor(edit self, at: Int) {
  @selection = Selection { anchor: at, head: at }
}

inline fn StepReader.read_keys(
  edit self,
  edit tape: Tape,
  edit block: Block,
  limit: Int,
  history: [u8],
  ending: Ending,
) fails Unplayable {
  proved require @is_in_step(tape, block, history), block.count <= limit <= block_size
  proved require @history_end + 32 <= history.size
  claim @used >= old @used and tape.is_drafting(block) and old block.count <= block.count <= limit
  claim if succeeds { @is_in_step(tape, block, history) }

  text = history[@used..@history_end]
  count = if ending is :line {
    text.find('\n') else fail :damaged
  } else {
    @model.code_key_count(edit @channel, 0)
  }

  if @channel.is_lost() or count > min(limit - block.count, text.size) { fail :damaged }
  if count == 0 { return }
  if not tape.has_open_file() { fail :damaged }
  if not @is_ascii and not text[..count].is_ascii() { fail :damaged }
  for offset in 0..count by 32 {
    block.marks[block.count + offset..][..32].copy_from(history[@used + offset..][..32])
  }

  proof draft_is_sound(tape)
  prove block.marks[block.count..][..count] == history[@used..][..count]
  @count_keys(edit tape, edit block, count)
  @used += count
  @put_cursor(@selection.head + count)
}

// Counts the keys whose marks have just been put in the block, as far as there's room for them.
inline fn StepReader.count_keys(self, edit tape: Tape, edit block: Block, count: Int)
    fails Unplayable {
  room = @room(tape)
  tape.add_keys(edit block, min(count, room))
  if count > room { fail :too_large(@max_size) }
}

inline fn StepReader.read_burst(
  edit self,
  edit tape: Tape,
  edit block: Block,
  history: [u8],
  at: Int,
) fails Unplayable {
  proved require @is_in_step(tape, block, history), block.count < block_size, tape.has_open_file()
  proved require is_position(tape.drafted().text, at), at == @selection.head or @typed_from == @used
  claim @used >= old @used and tape.is_drafting(block)
  claim block.count == old block.count + if succeeds { 1 } else { 0 }
  claim if succeeds { @is_in_step(tape, block, history) }

  size = @model.code_size(edit @channel, 0)
  text = history[..@history_end].slice(@used, @used + size) else fail :damaged
  if not @is_ascii and text.utf8() is none { fail :damaged }
  if size > @room(tape) { fail :too_large(@max_size) }
  tape.add_insertion(edit block, at, text)
  @used += size
  @put_cursor(at + size)
}

inline fn StepReader.read_slip(
  edit self,
  edit tape: Tape,
  edit block: Block,
  limit: Int,
  history: ProofOnly<List<u8>>,
) fails Unplayable {
  proved require @is_in_step(tape, block, history), block.count < limit <= block_size
  proved require tape.has_open_file()
  claim tape.is_drafting(block) and block.count <= limit
  claim if succeeds {
    @is_in_step(tape, block, history) and block.count > old block.count
  }

  count = @model.code_size(edit @channel, 0)
  if count > max_slip or 2 * count > limit - block.count { fail :damaged }
  for at in block.count..block.count + count {
    block.marks[at] = code_slipped_key(edit @channel, 0)
  }

  proof draft_is_sound(tape)
  @count_keys(edit tape, edit block, count)
  tape.add_backspaces(edit block, count)
  @put_cursor(@selection.head)
}

inline fn StepReader.select(
  edit self,
  edit tape: Tape,
  edit block: Block,
  to: Selection,
  mark: u8,
) {
  proved require tape.can_add(block, :select(to.anchor, to.head)), mark >= selection_mark
  claim tape.is_drafting(block) and block.count == old block.count + 1 and @selection == to
  claim tape.drafted() == (old tape).drafted().after(:select(to.anchor, to.head))

  tape.add_selection(edit block, to, mark)
  @selection = to
}

// Puts what has been typed into the document, as one edit.
inline fn StepReader.end_typing(edit self, edit tape: Tape, history: [u8]) {
  spec text = old tape.log.project.document.content()
  spec typed = history[old @typed_from..old @used]
  spec at = old @selection.head - typed.size

  proved require tape.is_open(), @used <= history.size, 0 <= at <= text.size
  claim tape.is_open() and @typed_from == @used
  claim tape.log.project.document.content() == text[..at] + typed + text[at..]

  if @used == @typed_from { return }
  at = @selection.head - (@used - @typed_from)
  @replace(edit tape, at, at, history[@typed_from..@used])
}

simd fn StepReader.replace(edit self, edit tape: Tape, from: Size, to: Size, text: [u8]) {
  claim never panics
  claim terminates

  spec before = old tape.log.project.document.content()

  proved require tape.is_open(), from <= to <= before.size
  claim tape.is_open() and @typed_from == @used
  claim tape.log.project.document.content() == before[..from] + text + before[to..]

  tape.change(from, to, text)
  @model.note_edit(from, to, text.size)
  @typed_from = @used
}

// Reads an ending that needs the document.
inline fn StepReader.read_other(
  edit self,
  edit tape: Tape,
  edit block: Block,
  limit: Int,
  history: [u8],
  ending: Ending,
) fails Unplayable {
  proved require @is_in_step(tape, block, history), @typed_from == @used
  proved require block.count < limit <= block_size, tape.has_open_file()
  proved require ending is not :line | :burst | :slip | :echo | :block_end | :file
  claim @used >= old @used and tape.is_drafting(block) and block.count <= limit
  claim if succeeds {
    @is_in_step(tape, block, history) and block.count > old block.count
  }

  Selection { anchor, head } = @selection
  match ending {
    :move | :extend_selection | :new_selection => {
      var to = Selection { anchor, head: 0 }
      if ending is :new_selection {
        to.anchor = @read_jump(tape, :anchor, head)
        to.head = @read_jump(tape, :other_end, to.anchor)
      } else {
        to.head = @read_jump(tape, if ending is :move { :move } else { :extend }, head)
        if ending is :move { to.anchor = to.head }
      }

      mark = if @model.jumps.was_arrow() { arrow_mark } else { selection_mark }
      @select(edit tape, edit block, to, mark)
    }
    :backspaces => {
      count = @model.code_size(edit @channel, 0)
      if count > min(limit - block.count, head) { fail :damaged }
      for at in head - count..head {
        if tape.log.project.document.byte(at) >= 0x80 { fail :damaged }
      }

      var erased = List<u8>()
      tape.log.project.document.copy_to(head - count, head, edit erased)
      @model.note_backspaces(head - count, erased)
      tape.add_backspaces(edit block, count)
      @replace(edit tape, head - count, head, [])
      @put_cursor(head - count)
    }
    :delete_selection => @delete(edit tape, edit block, anchor, head)
    :delete_from_cursor => @delete(edit tape, edit block, head, @read_jump(tape, :other_end, head))
    :delete_elsewhere => {
      end = @read_jump(tape, :edit_at, head)
      @delete(edit tape, edit block, end, @read_jump(tape, :other_end, end))
    }
    :burst_elsewhere =>
      @read_burst(edit tape, edit block, history, @read_jump(tape, :edit_at, head))
    :paste => @read_paste(edit tape, edit block, history[..@history_end])
    :retype => @read_retyping(edit tape, edit block)
    :line | :burst | :slip | :echo | :block_end | :file => never
  }
}

inline fn StepReader.read_jump(edit self, tape: Tape, purpose: Purpose, from: Int) -> Int
    fails Unplayable {
  proved require is_position(tape.log.project.document.content(), from)
  claim if succeeds { is_position(tape.log.project.document.content(), result) }

  @model.jumps.code(edit @channel, tape.log.project.document, purpose, from, 0)
}

// The ends may be in either order.
fn StepReader.delete(edit self, edit tape: Tape, edit block: Block, one_end: Int, other_end: Int) {
  claim never panics
  claim terminates

  spec text = old tape.log.project.document.content()

  proved require @is_showing(tape, block), block.count < block_size, tape.has_open_file()
  proved require is_position(text, one_end), is_position(text, other_end)
  claim @is_showing(tape, block) and block.count == old block.count + 1

  (from, to) = (min(one_end, other_end), max(one_end, other_end))
  @model.note_deletion(tape.log.project.document, from, to)
  tape.add_deletion(edit block, from, to)
  @replace(edit tape, from, to, [])
  @put_cursor(from)
}

simd fn StepReader.read_retyping(edit self, edit tape: Tape, edit block: Block) fails Unplayable {
  proved require @is_showing(tape, block), block.count < block_size, tape.has_open_file()
  proved require tape.max_size == @max_size
  claim @used == old @used and tape.is_drafting(block)
  claim block.count == old block.count + if succeeds { 1 } else { 0 }
  claim if succeeds { @is_showing(tape, block) }
  claim never panics
  claim terminates

  size = @model.code_size(edit @channel, 0)
  text = @model.erasures.code(edit @channel, size, 0) else fail :damaged
  if @channel.is_lost() or text.utf8() is none { fail :damaged }
  if size > @room(tape) { fail :too_large(@max_size) }
  at = @selection.head
  proof draft_is_sound(tape)
  if is_one_key(text) {
    block.marks[block.count] = text[0]
    tape.add_keys(edit block, 1)
  } else {
    tape.add_insertion(edit block, at, text)
  }

  @replace(edit tape, at, at, text)
  @put_cursor(at + size)
}

simd fn StepReader.read_paste(edit self, edit tape: Tape, edit block: Block, history: [u8])
    fails Unplayable {
  proved require @is_showing(tape, block), block.count < block_size, tape.has_open_file()
  proved require tape.max_size == @max_size, history.size == @history_end
  claim @used >= old @used and tape.is_drafting(block)
  claim block.count == old block.count + if succeeds { 1 } else { 0 }
  claim if succeeds { @is_showing(tape, block) }
  claim never panics
  claim terminates

  at = @read_jump(tape, :edit_at, @selection.head)
  size = @read_paste_size(@room(tape))
  project = tape.log.project
  text = @model.pieces.read(edit @channel, project.document, project, history, edit @used, size)
  if text.utf8() is none { fail :damaged }
  tape.change(at, at, text)
  tape.add_paste(edit block, at, text)
  @model.note_edit(at, at, size)
  @typed_from = @used
  @put_cursor(at + size)
}

inline fn StepReader.read_paste_size(edit self, room: Int) -> Size fails Unplayable {
  proved require room <= @max_size
  claim if succeeds { result <= room }

  size = @model.code_paste_size(edit @channel, 0)

  // The tape keeps all of a block's pastes, so one that should have ended could use up the memory.
  if @channel.is_lost() or @pasted >= work_limit(@max_size) { fail :damaged }
  if size > room { fail :too_large(@max_size) }
  @pasted += size
  size
}
