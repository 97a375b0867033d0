// The events that a player has decoded, kept so that it can move among them without decoding again.
//
// They're kept twice. The marks give each event, and are only read forward. The changes give what
// the events did to the text, with a stretch of typing as one change, and can be undone. So a seek
// winds the document to the start of a block, and playing an event doesn't touch it at all.
import ./block { Block, backspace_mark, deletion_mark, insertion_mark, is_key, selection_mark }
import ./document { Document }
import ./event { Action, Event, Selection }
import ./times { Place, Times }
import ./undo { UndoLog }

// A place on the tape: how far each list has been read, and what the events before it left.
data Cursor { mark: Size = 0, pair: Size = 0, text: Size = 0, selection: Selection, clock: Place }

data BlockStart { cursor: Cursor, change: Size = 0, latest_before: Int }

// What an event that isn't a key does. For an insertion, `second` is the size of its text.
data Step { mark: u8, first: Int, second: Int }

// A range of the text, and what takes its place.
data Splice { from: Int, to: Int, text: [u8] }

pub type Tape {
  // How many events of the session come before the tape's first.
  pub readonly first_position: Int,
  marks: List<u8> = [],
  pairs: List<(Int, Int)> = [],
  texts: List<u8> = [],
  pub readonly times: Times,
  starts: List<BlockStart>,

  // Its text is never from before the playhead's block. Its selection is always the one at the end
  // of the tape.
  pub readonly log: UndoLog,
  playhead: Cursor,
  block: Size = 0,
  block_end: Size = 0,
}

pub fn Tape.new(take document: Document, first_position: Int, latest_time: Int) -> Tape {
  times = Times(latest_time)
  playhead = Cursor { selection: document.selection, clock: times.end() }
  starts: List<BlockStart> = [BlockStart { cursor: playhead, latest_before: latest_time }]
  Tape { first_position, times, starts, log: UndoLog(document), playhead }
}

pub fn Tape.end_position(self) -> Int { @first_position + @marks.size }

// The latest time of any event before the tape's first.
pub fn Tape.latest_before(self) -> Int { @starts[0].latest_before }

// About how many bytes the events take.
pub fn Tape.footprint(self) -> Int {
  @marks.size
    + @texts.size
    + 16 * @pairs.size
    + 80 * @starts.size
    + @times.footprint()
    + @log.footprint()
}

// Brings the document up to the end of the tape, where a decoder needs it.
pub fn Tape.wind_to_end(edit self) { @log.wind(@log.count()) }

// Drops all the events, and leaves the playhead after them.
pub fn Tape.forget(edit self) {
  @wind_to_end()
  @first_position = @end_position()
  @marks.clear()
  @pairs.clear()
  @texts.clear()
  @times.forget()
  @log.forget()
  (@block, @block_end) = (0, 0)
  @starts.clear()
  @begin_block()
  @playhead = @starts[0].cursor
}

// A decoder calls this, then adds the block's events and makes their changes, and then calls
// `end_block`.
pub fn Tape.begin_block(edit self) {
  @wind_to_end()
  cursor = Cursor {
    mark: @marks.size,
    pair: @pairs.size,
    text: @texts.size,
    selection: @log.document.selection,
    clock: @times.end(),
  }

  @log.seal()
  @starts.push(BlockStart { cursor, change: @log.count(), latest_before: @times.latest_time })
}

// Adds the keys whose marks have been put just after the block's last event.
pub inline fn Tape.add_keys(edit self, edit block: Block, count: Int) { block.count += count }

pub inline fn Tape.add_backspaces(edit self, edit block: Block, count: Int) {
  for offset in 0..count by 8 {
    block.marks[block.count + offset..][..8].fill(backspace_mark)
  }

  block.count += count
}

pub inline fn Tape.add_insertion(edit self, edit block: Block, at: Int, text: [u8]) {
  @pairs.push((at, text.size))
  @texts.extend(text)
  block.add(insertion_mark)
}

// The same for a long text, which it also puts in the document.
pub fn Tape.paste(edit self, edit block: Block, at: Size, take text: List<u8>) {
  @change(at, at, text)
  @pairs.push((at, text.size))
  if @texts.is_empty() { @texts = text } else { @texts.extend(text) }
  block.add(insertion_mark)
}

pub inline fn Tape.add_deletion(edit self, edit block: Block, from: Int, to: Int) {
  @pairs.push((from, to))
  block.add(deletion_mark)
}

// The mark can be any of those for a selection.
pub inline fn Tape.add_selection(edit self, edit block: Block, to: Selection, mark: u8) {
  @pairs.push((to.anchor, to.head))
  block.add(mark)
}

pub fn Tape.select(edit self, selection: Selection) { @log.select(selection) }

// Replaces a range of the document.
pub fn Tape.change(edit self, from: Size, to: Size, text: [u8]) { @log.change(from, to, text) }

// Adds the block's events, up to the first that's later than `time_limit`.
pub simd fn Tape.end_block(edit self, block: Block, time_limit: Int) {
  @times.add(block.pauses[..block.count], time_limit)
  @marks.extend(block.marks[..@times.size() - @marks.size])
}

// Takes back the event that was added last, after which no more can be added.
pub fn Tape.drop_last(edit self) { @marks.pop() }

pub fn Tape.selection(self) -> Selection { @playhead.selection }

// Whether `next` can be called without `enter_next_block`.
pub fn Tape.is_ready(self) -> Bool { @playhead.mark < @block_end }

// Gets ready for the next event, unless the playhead is at the end of the tape.
pub fn Tape.enter_next_block(edit self) {
  while not @is_ready() and @block + 1 < @starts.size { @enter(@block + 1) }
  if @log.applied < @starts[@block].change { @log.wind(@starts[@block].change) }
}

fn Tape.enter(edit self, block: Size) {
  @block = block
  @block_end = @starts.get(block + 1)?.cursor.mark else @marks.size
}

pub inline fn Tape.next(edit self) -> Event {
  mark = @marks[@playhead.mark]
  if not is_key(mark) { return @next_step() }
  @times.pass_one(edit @playhead.clock, @playhead.mark)
  at = @playhead.selection.head
  @playhead.selection = Selection { anchor: at + 1, head: at + 1 }
  @playhead.mark += 1
  Event { time: @playhead.clock.time, action: :insert(at, Text.of([Ascii(mark)])) }
}

pub inline fn Tape.next_time(self) -> Int {
  var clock = @playhead.clock
  @times.pass_one(edit clock, @playhead.mark)
  clock.time
}

fn Tape.next_step(edit self) -> Event {
  var cursor = @playhead
  @times.pass_one(edit cursor.clock, cursor.mark)
  Step { mark, first, second } = @pass_step(edit cursor)
  @playhead = cursor
  time = cursor.clock.time
  if mark == deletion_mark { return Event { time, action: :delete(first, second) } }
  if mark >= selection_mark { return Event { time, action: :select(first, second) } }
  text = @texts[cursor.text - second..cursor.text].utf8() else panic("a decoder checks each text")
  Event { time, action: :insert(first, text) }
}

// Moves a cursor past an event that isn't a key, but leaves its time alone.
inline fn Tape.pass_step(self, edit cursor: Cursor) -> Step {
  mark = @marks[cursor.mark]
  head = cursor.selection.head
  cursor.mark += 1
  var step = Step { mark: deletion_mark, first: head - 1, second: head }
  if mark != backspace_mark {
    (first, second) = @pairs[cursor.pair]
    cursor.pair += 1
    step = Step { mark, first, second }
  }

  if step.mark >= selection_mark {
    cursor.selection = Selection { anchor: step.first, head: step.second }
  } else {
    added = if step.mark == insertion_mark { step.second } else { 0 }
    cursor.text += added
    cursor.selection = Selection { anchor: step.first + added, head: step.first + added }
  }

  step
}

// Moves a cursor past a run of keys that stops at `end`, or else past one other event, but leaves
// its time alone. It returns what they do to the text.
inline fn Tape.pass_run(self, edit cursor: Cursor, end: Size) -> Splice? {
  rest = @marks[cursor.mark..end]
  keys = rest[..rest.find_where(mark => not is_key(mark)) else rest.size]
  if keys.size > 0 {
    head = cursor.selection.head
    cursor.selection = Selection { anchor: head + keys.size, head: head + keys.size }
    cursor.mark += keys.size
    return Splice { from: head, to: head, text: keys }
  }

  Step { mark, first, second } = @pass_step(edit cursor)
  if mark >= selection_mark { return none }
  if mark == deletion_mark { return Splice { from: first, to: second, text: [] } }
  Splice { from: first, to: first, text: @texts[cursor.text - second..cursor.text] }
}

// Puts the playhead at a position that's on the tape.
pub simd fn Tape.seek(edit self, position: Int) {
  require @first_position <= position <= @end_position()

  mark = position - @first_position
  @enter(@starts.partition_point(start => start.cursor.mark <= mark) - 1)
  @log.wind(@starts[@block].change)
  var cursor = @starts[@block].cursor
  @times.pass(edit cursor.clock, cursor.mark, mark)
  while cursor.mark < mark { _ = @pass_run(edit cursor, mark) }
  @playhead = cursor
}

// The position of the first event that's later than a time, or else the end of the tape.
pub fn Tape.position_after(self, limit: Int) -> Int {
  require @latest_before() <= limit

  start = @starts[@starts.partition_point(each => each.latest_before <= limit) - 1].cursor
  @first_position + min(@times.first_later(start.clock, start.mark, limit), @marks.size)
}

// The text at the playhead.
pub simd fn Tape.text(self) -> Text {
  start = @starts[@block]
  var document = @log.copy_after(start.change), cursor = start.cursor
  while cursor.mark < @playhead.mark {
    if @pass_run(edit cursor, @playhead.mark) is some(Splice { from, to, text }) {
      document.replace(from, to, text)
    }
  }

  document.into_text()
}
