// The events that a player has decoded, kept so that it can move among them without decoding again.
//
// They're kept twice. The marks give each event, and are only read forward. The changes give what
// the events did to the text, with a stretch of typing as one change, and can be undone. So a seek
// winds the texts to the start of a block, and playing an event doesn't touch them at all.
//
// The claims tie both to one list of frames, which frames.stet describes.
import ./block { backspace_mark, deletion_mark, file_mark, insertion_mark, is_key, selection_mark }
import ./entry { Entry }
import ./event { Event, Selection }
import ./frames {
  Frame, Lists, frame_follows, frame_is_sound, is_film, keys_are_one_insertion, last_of,
}
import ./labels { LabelLog, are_labels_of }
import ./project { Project, text_created_by }
import ./scene { Deed, Scene, deed_of, spliced_in }
import ./shelf { Slot, nowhere }
import ./times { Place, Tick, Times }
import ./undo { UndoLog }

part drafting

must only panic explicitly

// A place on the tape: how far each list has been read, and what the events before it left.
data Cursor {
  mark: Size = 0,
  pair: Size = 0,
  text: Size = 0,
  entry: Size = 0,
  open: Slot,
  selection: Selection,
  clock: Place,
}

data BlockStart { cursor: Cursor, change: Size = 0, latest_before: Int }

// An edit or a selection that isn't a key. For an insertion, `second` is the size of its text.
data Command { mark: u8, first: Int, second: Int }

spec fn is_command(mark: u8) -> Bool { not is_key(mark) and mark != file_mark }

// A range of the text in a slot, and what takes its place.
data Splice { slot: Slot, from: Int, to: Int, text: [u8] }

pub type Tape {
  // How many events of the session come before the tape's first.
  pub readonly first_position: Int,
  marks: List<u8> = [],
  pairs: List<(Int, Int)> = [],
  texts: List<u8> = [],
  entries: List<Entry> = [],
  entries_footprint: Size = 0,
  pub readonly times: Times,
  starts: List<BlockStart>,

  // Its texts are never from before the playhead's block. The rest of its project is always as at
  // the end of the tape.
  pub readonly log: UndoLog,

  // These are always as at the playhead.
  pub readonly labels: LabelLog,
  playhead: Cursor,
  block: Size = 0,
  block_end: Size = 0,

  // frames[n] is the one after n of the tape's events. The draft starts with the frame before the
  // newest block, and has one for each event that a decoder has put in that.
  frames: ProofOnly<List<Frame>>,
  draft: ProofOnly<List<Frame>>,
  pub readonly max_size: ProofOnly<Size>,
}
  claim 0 <= @first_position <= Int.max_value() - @marks.size, @marks.size <= @times.size()
  claim @frames.size == @marks.size + 1, @draft.size > 0
  claim every i in 0..@marks.size { @marks[i] == @frames[i + 1].mark }
  claim is_film(@frames, @lists()), is_film(@draft, @lists())
  claim @labels.versions.size == @entries.size + 1 and @labels.applied == @playhead.entry

  // Undoing the changes leads to the text that the marks do, at the start of every block.
  claim @starts.size > 0 and @starts[0].cursor.mark == 0
  claim every start in @starts {
    start.cursor.is_on(@frames)
      and start.cursor.clock.is_at(@times.ticks[start.cursor.mark])
      and start.latest_before == @times.ticks[start.cursor.mark].latest
      and start.change <= @log.sealed
      and @log.texts_after(start.change) == @frames[start.cursor.mark].scene.texts()
  }
  claim every i in 1..@starts.size { @starts[i - 1].cursor.mark <= @starts[i].cursor.mark }

  // The playhead is in its block.
  claim @playhead.is_on(@frames) and @playhead.clock.is_at(@times.ticks[@playhead.mark])
  claim @block < @starts.size
    and @starts[@block].cursor.mark <= @playhead.mark <= @block_end
    and @block_end == (@starts.get(@block + 1)?.cursor.mark else @marks.size)
    and @starts[@block].change <= @log.applied

spec fn Cursor.is_on(self, frames: [Frame]) -> Bool {
  frames.get(@mark) is some(frame)
    and @pair == frame.pair_end
    and @text == frame.text_end
    and @entry == frame.entry_end
    and @open == frame.scene.backdrop.open
    and @selection.anchor == frame.scene.anchor
    and @selection.head == frame.scene.head
}

spec fn Tape.lists(self) -> Lists {
  Lists {
    pairs: @pairs,
    texts: @texts,
    entries: @entries,
    labels: @labels.versions,
    max_size: @max_size,
  }
}

// What a position on the tape shows, and the event that led there. `latest` is the latest time of
// any event up to there.
pub spec data Stop { scene: Scene, deed: Deed, time: Int, latest: Int }

pub spec fn Tape.stop_at(self, position: Int) -> Stop {
  count = position - @first_position
  frame = @frames.get(count) else last_of([])
  tick = @times.ticks.get(count) else Tick { time: 0, long_count: 0, latest: 0 }
  Stop { scene: frame.scene, deed: frame.deed, time: tick.time, latest: tick.latest }
}

// The playhead's position, and what it shows.
pub spec fn Tape.position(self) -> Int { @first_position + @playhead.mark }

pub spec fn Tape.scene(self) -> Scene { @stop_at(@position()).scene }

// Whether it has just the same events as another.
pub spec fn Tape.has_events_of(self, other: Tape) -> Bool {
  @first_position == other.first_position
    and @end_position() == other.end_position()
    and @frames == other.frames
    and @times.ticks == other.times.ticks
}

// Whether it's an earlier tape with events added at the end, or forgotten from the start.
pub spec fn Tape.continues(self, earlier: Tape) -> Bool {
  earlier.first_position <= @first_position
    and earlier.end_position() <= @end_position()
    and every position in @first_position..earlier.end_position() + 1 {
      (now, then) = (@stop_at(position), earlier.stop_at(position))
      now.scene == then.scene
        and now.latest == then.latest
        and (position == @first_position or now == then)
    }
}

// Whether the changes lead to where the marks do, with nothing left over, so that a block can be
// added. That's no longer so once a decoder has failed.
pub spec fn Tape.is_whole(self) -> Bool {
  end = @frames[@marks.size]
  @times.size() == @marks.size
    and end.pair_end == @pairs.size
    and end.text_end == @texts.size
    and end.entry_end == @entries.size
    and end.scene.texts() == @log.texts_after(@log.count())
    and end.scene.has_layout_of(@log.project.scene())
}

// Starts from a checkpoint. The texts will never be larger than `max_size`.
pub fn Tape.new(
  take project: Project,
  first_position: Int,
  latest_time: Int,
  max_size: ProofOnly<Size>,
) -> Tape {
  spec scene = (old project).scene()

  proved require first_position >= 0, scene.is_sound(max_size)
  claim result.first_position == first_position and result.end_position() == first_position
  claim result.scene() == scene and result.latest_before() == latest_time
  claim result.is_whole() and result.max_size == max_size and result.log.project.scene() == scene

  times = Times(latest_time)
  playhead = Cursor {
    open: project.shelf.open,
    selection: project.document.selection,
    clock: times.end(),
  }

  starts: List<BlockStart> = [BlockStart { cursor: playhead, latest_before: latest_time }]
  frames: ProofOnly<List<Frame>> = proof_only([Frame.first(scene)])
  labels = LabelLog(project.shelf)
  log = UndoLog(project)
  Tape { first_position, times, starts, log, labels, playhead, frames, draft: frames, max_size }
}

pub fn Tape.end_position(self) -> Int { @first_position + @marks.size }

// The latest time of any event before the tape's first.
pub fn Tape.latest_before(self) -> Int { @starts[0].latest_before }

// About how many bytes the events take.
pub fn Tape.footprint(self) -> Int {
  @marks.size
    + @texts.size
    + 16 * @pairs.size
    + @entries_footprint
    + 104 * @starts.size
    + @times.footprint()
    + @log.footprint()
}

// The slot that's open at the playhead.
pub fn Tape.open(self) -> Slot {
  claim result == @scene().backdrop.open

  @playhead.open
}

pub fn Tape.selection(self) -> Selection {
  claim result.anchor == @scene().anchor and result.head == @scene().head

  @playhead.selection
}

// The slot of the file that has this name at the playhead, or else `nowhere`.
pub fn Tape.slot_of(self, name: Str) -> Slot {
  claim result == @scene().backdrop.slot_of(name)

  proof playhead_is_labeled(self)
  @labels.labels.find_where(label => label.name == name) else nowhere
}

pub proof fn playhead_is_labeled(tape: Tape) {
  claim tape.scene().is_sound(tape.max_size)
  claim are_labels_of(tape.labels.versions[tape.labels.applied], tape.scene().backdrop)
}

// Whether `next` can be called without `enter_next_block`.
pub fn Tape.is_ready(self) -> Bool {
  claim if result { @position() < @end_position() }

  @playhead.mark < @block_end
}

// Gets ready for the next event, unless the playhead is at the end of the tape.
pub fn Tape.enter_next_block(edit self) {
  claim @is_ready() == (@position() < @end_position())
  claim @is_whole() == (old self).is_whole()
  claim never panics
  claim terminates

  while not @is_ready() and @block + 1 < @starts.size {
    decreases @starts.size - @block

    change = @starts[@block + 1].change
    if @log.applied < change { @log.wind(change) }
    @block += 1
    @block_end = end_of(@starts, @block, @marks.size)
  }
}

inline fn end_of(starts: [BlockStart], block: Size, mark_count: Size) -> Size {
  starts.get(block + 1)?.cursor.mark else mark_count
}

// Plays the tape's next event.
pub inline fn Tape.next(edit self) -> Event {
  proved require @is_ready()
  claim @position() == (old self).position() + 1 and @is_next((old self).scene(), result)

  proof frame_follows(@frames, @playhead.mark, @lists())
  mark = @marks[@playhead.mark]
  if not is_key(mark) {
    return if mark == file_mark { @next_entry() } else { @next_command() }
  }

  @times.pass_one(edit @playhead.clock, @playhead.mark)
  at = @playhead.selection.head
  @playhead.selection = Selection { anchor: at + 1, head: at + 1 }
  @playhead.mark += 1
  Event { time: @playhead.clock.time, action: :insert(at, Text.of([Ascii(mark)])) }
}

// Whether an event is the one before the playhead, and leads there from a scene that it fits.
pub spec fn Tape.is_next(self, before: Scene, event: Event) -> Bool {
  stop = @stop_at(@position())
  stop.time == event.time
    and stop.deed == deed_of(event.action)
    and before.allows(stop.deed, @max_size)
    and stop.scene == before.after(stop.deed)
}

pub inline fn Tape.next_time(self) -> Int {
  proved require @is_ready()
  claim result == @stop_at(@position() + 1).time

  var clock = @playhead.clock
  @times.pass_one(edit clock, @playhead.mark)
  clock.time
}

fn Tape.next_entry(edit self) -> Event {
  proved require @is_ready() and @marks[@playhead.mark] == file_mark
  claim @position() == (old self).position() + 1 and @is_next((old self).scene(), result)
  claim never panics
  claim terminates

  var cursor = @playhead
  @times.pass_one(edit cursor.clock, cursor.mark)
  @pass_entry(edit cursor)
  @labels.wind(cursor.entry)
  @playhead = cursor
  Event { time: cursor.clock.time, action: @entries[cursor.entry - 1].action }
}

// Moves a cursor past an event that has an entry, but leaves its time alone.
inline fn Tape.pass_entry(self, edit cursor: Cursor) {
  proved require cursor.is_on(@frames), @marks.get(cursor.mark) == file_mark
  claim cursor.mark == old cursor.mark + 1 and cursor.is_on(@frames)
  claim cursor.entry == old cursor.entry + 1 and cursor.entry <= @entries.size

  entry = @entries[cursor.entry]
  (cursor.open, cursor.selection) = (entry.open, entry.selection)
  cursor.mark += 1
  cursor.entry += 1
}

// Plays an edit or a selection that isn't a key.
fn Tape.next_command(edit self) -> Event {
  proved require @is_ready() and is_command(@marks[@playhead.mark])
  claim @position() == (old self).position() + 1 and @is_next((old self).scene(), result)
  claim never panics
  claim terminates

  proof frame_follows(@frames, @playhead.mark, @lists())
  var cursor = @playhead
  @times.pass_one(edit cursor.clock, cursor.mark)
  Command { mark, first, second } = @pass_command(edit cursor)
  @playhead = cursor
  time = cursor.clock.time
  if mark == deletion_mark { return Event { time, action: :delete(first, second) } }
  if mark >= selection_mark { return Event { time, action: :select(first, second) } }
  text = @texts[cursor.text - second..cursor.text].utf8() else never
  Event { time, action: :insert(first, text) }
}

// Moves a cursor past a command, but leaves its time alone.
inline fn Tape.pass_command(self, edit cursor: Cursor) -> Command {
  proved require cursor.is_on(@frames),
    cursor.mark < @marks.size and is_command(@marks[cursor.mark])
  claim cursor.mark == old cursor.mark + 1 and cursor.is_on(@frames)
  claim result.mark >= insertion_mark
    and if result.mark == insertion_mark {
      0 <= result.second <= cursor.text <= @texts.size
        and @frames[cursor.mark].deed
          == Deed.insert(result.first, @texts[cursor.text - result.second..cursor.text])
    } else if result.mark == deletion_mark {
      @frames[cursor.mark].deed == Deed.delete(result.first, result.second)
    } else {
      @frames[cursor.mark].deed == Deed.select(result.first, result.second)
    }

  proof frame_follows(@frames, cursor.mark, @lists())
  mark = @marks[cursor.mark]
  head = cursor.selection.head
  cursor.mark += 1
  var command = Command { mark: deletion_mark, first: head - 1, second: head }
  if mark != backspace_mark {
    (first, second) = @pairs[cursor.pair]
    cursor.pair += 1
    command = Command { mark, first, second }
  }

  if command.mark >= selection_mark {
    cursor.selection = Selection { anchor: command.first, head: command.second }
  } else {
    added = if command.mark == insertion_mark { command.second } else { 0 }
    cursor.text += added
    cursor.selection = Selection { anchor: command.first + added, head: command.first + added }
  }

  command
}

// Moves a cursor past a run of keys that stops at `end`, or else past one other event, but leaves
// its time alone. It returns what they do to the text.
inline fn Tape.pass_run(self, edit cursor: Cursor, end: Size) -> Splice? {
  spec before = @frames[old cursor.mark].scene.texts()

  proved require cursor.is_on(@frames), cursor.mark < end <= @marks.size
  claim old cursor.mark < cursor.mark <= end and cursor.is_on(@frames)
  claim if result is some(Splice { slot, from, to, text }) {
    slot < before.size
      and 0 <= from <= to <= before[slot].size
      and @frames[cursor.mark].scene.texts() == spliced_in(before, slot, from, to, text)
  } else {
    @frames[cursor.mark].scene.texts() == before
  }

  proof frame_follows(@frames, cursor.mark, @lists())
  rest = @marks[cursor.mark..end]
  keys = rest[..rest.find_where(mark => not is_key(mark)) else rest.size]
  if keys.size > 0 {
    proof keys_are_one_insertion(@frames, cursor.mark, keys, @lists())
    head = cursor.selection.head
    cursor.selection = Selection { anchor: head + keys.size, head: head + keys.size }
    cursor.mark += keys.size
    return Splice { slot: cursor.open, from: head, to: head, text: keys }
  }

  if rest[0] == file_mark {
    @pass_entry(edit cursor)
    Entry { action, slot, removed, .. } = @entries[cursor.entry - 1]
    return Splice { slot, from: 0, to: removed, text: text_created_by(action) }
  }

  Command { mark, first, second } = @pass_command(edit cursor)
  if mark >= selection_mark { return none }
  if mark == deletion_mark {
    return Splice { slot: cursor.open, from: first, to: second, text: [] }
  }

  Splice {
    slot: cursor.open,
    from: first,
    to: first,
    text: @texts[cursor.text - second..cursor.text],
  }
}

// Puts the playhead at a position that's on the tape.
pub simd fn Tape.seek(edit self, position: Int) {
  proved require @first_position <= position <= @end_position()
  claim @position() == position and @is_whole() == (old self).is_whole()
  claim never panics
  claim terminates

  mark = position - @first_position
  block = @starts.partition_point(start => start.cursor.mark <= mark) - 1
  var cursor = @starts[block].cursor
  @times.pass(edit cursor.clock, cursor.mark, mark)
  while cursor.mark < mark {
    // Reading the marks keeps the cursor on their frames, as playing them one by one does.
    invariant cursor.mark <= mark and cursor.is_on(@frames)
    decreases mark - cursor.mark

    _ = @pass_run(edit cursor, mark)
  }

  proof frame_is_sound(@frames, cursor.mark, @lists())
  @log.wind(@starts[block].change)
  @labels.wind(cursor.entry)
  (@playhead, @block, @block_end) = (cursor, block, end_of(@starts, block, @marks.size))
}

// The position of the first event that's later than a time, or else the end of the tape.
pub fn Tape.position_after(self, limit: Int) -> Int {
  proved require @latest_before() <= limit
  claim @first_position <= result <= @end_position() and @stop_at(result).latest <= limit
  claim result == @end_position() or @stop_at(result + 1).time > limit
  claim never panics
  claim terminates

  start = @starts[@starts.partition_point(each => each.latest_before <= limit) - 1].cursor
  @first_position + min(@times.first_later(start.clock, start.mark, limit), @marks.size)
}

// The text in a slot at the playhead.
pub simd fn Tape.text(self, wanted: Slot) -> Text {
  claim result.bytes == @scene().text_in(wanted)
  claim never panics
  claim terminates

  start = @starts[@block]
  var document = @log.copy_after(start.change, wanted), cursor = start.cursor
  while cursor.mark < @playhead.mark {
    invariant @frames[cursor.mark].scene.texts().get(wanted) == document.content()
    decreases @playhead.mark - cursor.mark

    if @pass_run(edit cursor, @playhead.mark) is some(Splice { slot, from, to, text })
        and slot == wanted {
      document.replace(from, to, text)
    }
  }

  proof frame_is_sound(@frames, cursor.mark, @lists())
  document.into_text()
}

// No event on the tape is later than the `latest` of a position after it.
pub proof fn latest_is_latest(tape: Tape, position: Int) {
  require tape.first_position <= position <= tape.end_position()
  claim every earlier in tape.first_position + 1..position + 1 {
    tape.stop_at(earlier).time <= tape.stop_at(position).latest
  }

  if position > tape.first_position { latest_is_latest(tape, position - 1) }
}
