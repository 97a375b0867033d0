// Adds blocks to a tape.
//
// A decoder adds each event to a block by one of the methods here, which has to prove that it fits.
// It changes the document separately, so that it can put in a stretch of typing all at once.
part of tape

import ./block { Block, block_size }
import ./entry { footprint_of, relabeling }
import ./event { Action }
import ./frames {
  backspaces_extend_film, event_extends_film, films_join, keys_extend_film, with_backspaces,
  with_event, with_keys,
}
import ./project { file_action_is_splice }

// Whether a block has been begun, and not yet ended.
pub spec fn Tape.is_open(self) -> Bool {
  @draft[0] == @frames[@marks.size]
    and last_of(@draft).pair_end == @pairs.size
    and last_of(@draft).text_end == @texts.size
    and last_of(@draft).entry_end == @entries.size
    and @times.size() == @marks.size
    and @log.applied == @log.count()
    and @block + 1 < @starts.size
}

// Whether the block's marks are those of the first events that have been drafted.
pub spec fn Tape.has_drafted(self, block: Block) -> Bool {
  @is_open()
    and block.count < @draft.size
    and every i in 0..block.count { block.marks[i] == @draft[i + 1].mark }
}

// Whether they're those of all of them.
pub spec fn Tape.is_drafting(self, block: Block) -> Bool {
  @has_drafted(block) and block.count == @draft.size - 1
}

// What the drafted events lead to.
pub spec fn Tape.drafted(self) -> Scene { last_of(@draft).scene }

// Whether the document has caught up with them.
pub spec fn Tape.is_caught_up(self) -> Bool { @drafted() == @log.project.scene() }

// Whether there's a file for the next event to edit.
pub fn Tape.has_open_file(self) -> Bool { @log.project.has_open() }

pub proof fn draft_is_sound(tape: Tape) { claim tape.drafted().is_sound(tape.max_size) }

// Brings the project up to the end of the tape, where a decoder needs it.
pub fn Tape.wind_to_end(edit self) {
  proved require @is_whole()
  claim @is_whole() and @log.applied == @log.count()
  claim @log.project.scene() == @stop_at(@end_position()).scene

  @log.wind(@log.count())
}

// Drops all the events, and leaves the playhead after them.
pub fn Tape.forget(edit self) {
  proved require @is_whole()
  claim @first_position == (old self).end_position() and @end_position() == @first_position
  claim @continues(old self) and @is_whole()
  claim never panics
  claim terminates

  @wind_to_end()
  proof frame_is_sound(@frames, @marks.size, @lists())
  @frames = proof_only([Frame.first(@frames[@marks.size].scene)])
  @draft = @frames
  @first_position += @marks.size
  @marks.clear()
  @pairs.clear()
  @texts.clear()
  @entries.clear()
  @entries_footprint = 0
  @labels.forget()
  @times.forget()
  @log.forget()
  @playhead = Cursor {
    open: @log.project.shelf.open,
    selection: @log.project.document.selection,
    clock: @times.end(),
  }

  @starts.clear()
  @starts.push(BlockStart { cursor: @playhead, latest_before: @times.latest_time })
  (@block, @block_end) = (0, 0)
}

// Empties the block. A decoder then adds its events, and makes their changes.
pub fn Tape.begin_block(edit self, edit block: Block) {
  proved require @is_whole()
  claim block.count == 0 and @is_drafting(block) and @is_caught_up()
  claim @drafted() == @stop_at(@end_position()).scene
  claim never panics
  claim terminates

  @wind_to_end()
  proof frame_is_sound(@frames, @marks.size, @lists())
  block.count = 0
  cursor = Cursor {
    mark: @marks.size,
    pair: @pairs.size,
    text: @texts.size,
    entry: @entries.size,
    open: @log.project.shelf.open,
    selection: @log.project.document.selection,
    clock: @times.end(),
  }

  @log.seal()
  @starts.push(BlockStart { cursor, change: @log.count(), latest_before: @times.latest_time })
  @draft = proof_only([@frames[@marks.size]])
}

// Adds the keys whose marks have been put just after the block's last event.
pub inline fn Tape.add_keys(edit self, edit block: Block, count: Int) {
  spec before = (old self).drafted()
  spec keys = (old block).marks[old block.count..][..count]

  proved require @is_drafting(block), 0 <= count <= block_size - block.count
  proved require before.has_open(), before.size() + count <= @max_size
  proved require every key in keys { key < 0x80 }
  claim @is_drafting(block) and block.count == old block.count + count
  claim @drafted()
    == if count == 0 { before } else { before.spliced(before.head, before.head, keys) }

  proof keys_extend_film(@draft, keys, @lists())
  @draft = proof_only(with_keys(@draft, keys))
  block.count += count
}

pub inline fn Tape.add_backspaces(edit self, edit block: Block, count: Int) {
  claim never panics
  claim terminates

  spec before = (old self).drafted()

  proved require @is_drafting(block), 0 < count <= block_size - block.count
  proved require before.can_backspace(count)
  claim @is_drafting(block) and block.count == old block.count + count
  claim @drafted() == before.spliced(before.head - count, before.head, [])

  // The block has room after its last mark.
  for offset in 0..count by 8 {
    invariant every i in 0..block.count { block.marks[i] == (old block).marks[i] }
    invariant every i in block.count..block.count + min(offset, count) {
      block.marks[i] == backspace_mark
    }

    block.marks[block.count + offset..][..8].fill(backspace_mark)
  }

  proof backspaces_extend_film(@draft, count, @lists())
  @draft = proof_only(with_backspaces(@draft, count))
  block.count += count
}

// Whether there's room in the block for an event, and it fits what the drafted events lead to.
pub spec fn Tape.can_add(self, block: Block, deed: Deed) -> Bool {
  @is_drafting(block) and block.count < block_size and @drafted().allows(deed, @max_size)
}

pub inline fn Tape.add_insertion(edit self, edit block: Block, at: Int, text: [u8]) {
  proved require @can_add(block, :insert(at, text))
  claim @is_drafting(block) and block.count == old block.count + 1
  claim @drafted() == (old self).drafted().after(:insert(at, text))

  @pairs.push((at, text.size))
  @texts.extend(text)
  block.add(insertion_mark)
  proof event_is_added(old self, @lists(), insertion_mark, :insert(at, text))
  @draft = proof_only(with_event(@draft, insertion_mark, :insert(at, text)))
}

// The same for a long text, which the tape may keep without copying it.
pub fn Tape.add_paste(edit self, edit block: Block, at: Int, take text: List<u8>) {
  spec deed = Deed.insert(at, old text)

  proved require @can_add(block, deed)
  claim @is_drafting(block) and block.count == old block.count + 1
  claim @drafted() == (old self).drafted().after(deed)

  @pairs.push((at, text.size))
  if @texts.is_empty() { @texts = text } else { @texts.extend(text) }
  block.add(insertion_mark)
  proof event_is_added(old self, @lists(), insertion_mark, deed)
  @draft = proof_only(with_event(@draft, insertion_mark, deed))
}

pub inline fn Tape.add_deletion(edit self, edit block: Block, from: Int, to: Int) {
  proved require @can_add(block, :delete(from, to))
  claim @is_drafting(block) and block.count == old block.count + 1
  claim @drafted() == (old self).drafted().after(:delete(from, to))

  @pairs.push((from, to))
  block.add(deletion_mark)
  proof event_is_added(old self, @lists(), deletion_mark, :delete(from, to))
  @draft = proof_only(with_event(@draft, deletion_mark, :delete(from, to)))
}

// The mark can be any of those for a selection.
pub inline fn Tape.add_selection(edit self, edit block: Block, to: Selection, mark: u8) {
  spec deed = Deed.select(to.anchor, to.head)

  proved require @can_add(block, deed), mark >= selection_mark
  claim @is_drafting(block) and block.count == old block.count + 1
  claim @drafted() == (old self).drafted().after(deed)

  @pairs.push((to.anchor, to.head))
  block.add(mark)
  proof event_is_added(old self, @lists(), mark, deed)
  @draft = proof_only(with_event(@draft, mark, deed))
}

// Unlike the others, this one changes the project too.
pub fn Tape.add_file_action(edit self, edit block: Block, take action: Action) {
  spec deed = deed_of(old action)

  proved require @can_add(block, deed), @is_caught_up(), not action.is_edit()
  claim @is_drafting(block) and block.count == old block.count + 1 and @is_caught_up()
  claim never panics
  claim terminates

  proof file_action_is_splice(@log.project, action)
  project = @log.project
  (slot, removed) = (project.slot_for(action), project.size_removed_by(action))
  (relabeled, label) = relabeling(project, action)

  // No memory holds as much as the limit, but a proof can't know that.
  @entries_footprint = min(@entries_footprint + footprint_of(action, label), Size.largest())
  @labels.add(relabeled, label)
  @log.apply(action)
  (open, selection) = (@log.project.shelf.open, @log.project.document.selection)
  @entries.push(Entry { action, slot, removed, open, selection })
  block.add(file_mark)
  proof event_is_added(old self, @lists(), file_mark, deed)
  @draft = proof_only(with_event(@draft, file_mark, deed))
}

// `lists` are the tape's, with what the event needs added to them.
proof fn event_is_added(tape: Tape, lists: Lists, mark: u8, deed: Deed) {
  require tape.pairs.is_prefix_of(lists.pairs), tape.texts.is_prefix_of(lists.texts)
  require tape.entries.is_prefix_of(lists.entries), tape.labels.versions.is_prefix_of(lists.labels)
  require lists.max_size == tape.max_size, tape.drafted().allows(deed, tape.max_size)
  require last_of(tape.draft).reads(mark, deed, lists)
  claim is_film(tape.frames, lists) and is_film(with_event(tape.draft, mark, deed), lists)

  event_extends_film(tape.draft, mark, deed, lists)
}

// These two change the document, and add no event.
pub fn Tape.select(edit self, selection: Selection) {
  claim @log.project.document.selection == selection

  @log.select(selection)
}

pub fn Tape.change(edit self, from: Size, to: Size, text: [u8]) {
  spec before = old @log.project.document.content()

  proved require @is_open(), from <= to <= before.size
  claim @is_open() and @log.project.document.content() == before[..from] + text + before[to..]

  @log.change(from, to, text)
}

// Adds the block's events, up to the first that's later than `time_limit`.
pub simd fn Tape.end_block(edit self, block: Block, time_limit: Int) {
  claim never panics
  claim terminates

  spec start = (old self).end_position()

  proved require @has_drafted(block), start + block.count <= Int.max_value()
  claim start <= @end_position() <= start + block.count and @continues(old self)
  claim if (old self).is_drafting(block) and (old self).is_caught_up() {
    @end_position() < start + block.count
      or (@is_whole() and @stop_at(@end_position()).scene == @drafted())
  }

  claim @end_position() == start or @can_drop_last()

  @times.add(block.pauses[..block.count], time_limit)
  count = @times.size() - @marks.size

  // The draft starts with the tape's last frame, so any start of it can go on from there.
  proof films_join(@frames, @draft, count, (old self).lists())
  @frames = proof_only(@frames + @draft[1..1 + count])
  @marks.extend(block.marks[..count])
}

// Whether the newest block has an event, and the playhead hasn't entered it.
pub spec fn Tape.can_drop_last(self) -> Bool {
  @block + 1 < @starts.size and every start in @starts { start.cursor.mark < @marks.size }
}

// Takes back the event that was added last, after which no more can be added.
pub fn Tape.drop_last(edit self) {
  proved require @can_drop_last()
  claim @end_position() == (old self).end_position() - 1
  claim every position in @first_position..@end_position() + 1 {
    @stop_at(position) == (old self).stop_at(position)
  }

  @marks.pop()
  @frames = proof_only(@frames[..@marks.size + 1])
}
