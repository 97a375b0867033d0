// Remembers what has lately been erased, so that a key which types it again can refer to it.
//
// words.stet only predicts from the end of the history, which may never have had the text in one
// piece.
import ../document { Document }
import ./cuts { min_kept }
import ./symbols { Channel, Shares, code_signed }

// A longer deletion isn't remembered.
pub const max_erasure = 4096

// A key is only referred to if this many bytes before it match too, since it takes a few bytes to
// say where a new match is.
const context_size = 16

// An erasure gives the writer this much patience. Each byte that's inserted takes one away, or
// gives one back if it's found.
const max_patience = 64

// A match that isn't where the last one ended takes more, and so does a checkpoint, since each
// costs some bytes.
const jump_weight = 16
const checkpoint_weight = 8

// A checkpoint passes on no more than this, which leaves room for typos.
pub const max_recalled = 2 * max_erasure

pub type Erasures {
  // The latest is last. It ends with a run of deletions that were side by side, which are in the
  // order that they had in the document, and left a gap at `run_at`.
  text: List<u8> = [],
  run_size: Size = 0,
  run_at: Size = 0,

  // Where the last reference ended, or 0 if the segment has had none.
  next: Size = 0,
  places: Shares = Shares(),

  // Only a writer uses these. It looks in this much of the end of the text, while it has patience.
  watched_size: Size = 0,
  patience: Size = 0,
} where run_size <= text.size

pub fn Erasures.new() -> Erasures { Erasures {} }

// Takes note of a deletion, before the document changes.
pub fn Erasures.note_deletion(edit self, document: Document, from: Size, to: Size) {
  require from <= to <= document.size()
  claim never panics
  claim terminates

  if to - from > max_erasure { return }
  var erased = List<u8>()
  document.copy_to(from, to, edit erased)
  @note(from, erased)
}

// Takes note of a text that was erased from a position on.
pub fn Erasures.note(edit self, from: Size, erased: [u8]) {
  claim never panics
  claim terminates

  is_before = from + erased.size == @run_at
  if not (is_before or from == @run_at) or @run_size + erased.size > max_erasure { @run_size = 0 }
  if @run_size == 0 and @text.size > 4 * max_erasure {
    @text.remove_range(0, @text.size - 2 * max_erasure)
  }

  place = @text.size - if is_before { @run_size } else { 0 }
  @text.replace_range(place, place, erased)
  (@run_size, @run_at) = (@run_size + erased.size, from)
  earlier_size = if @is_watching() { @watched_size + erased.size } else { 0 }
  @watched_size = min(max(earlier_size, @run_size), @text.size)
  if @run_size >= min_kept { @patience = max_patience }
}

// After an insertion, the next deletion starts a new run even if it's in the same place.
pub fn Erasures.end_run(edit self) { @run_size = 0 }

// Whether the next insertion may be retyping something.
pub fn Erasures.is_watching(self) -> Bool { @patience > 0 }

// Takes note of an insertion that wasn't found. One that's about as large as the erased text has
// taken its place.
pub fn Erasures.note_miss(edit self, size: Size) {
  @patience = if size >= @watched_size / 2 { 0 } else { max(@patience - size, 0) }
}

// The text that's worth passing on at a checkpoint.
pub fn Erasures.watched(self) -> [u8] {
  @text.last_items(if @patience > checkpoint_weight { min(@watched_size, max_recalled) } else { 0 })
}

// Starts a segment with as much of the last one's `watched` text as its checkpoint could recall.
pub fn Erasures.after_checkpoint(self, cursor: Size, recalled: [u8]) -> Erasures {
  var erasures = Erasures()
  erasures.note(cursor, recalled)
  erasures.patience = min(erasures.patience, max(@patience - checkpoint_weight, 0))
  erasures
}

// Finds a text that's typed at the cursor, if it's watching.
pub fn Erasures.find(self, document: Document, text: [u8]) -> Size? {
  at = document.selection.head
  if not @is_watching() or at < context_size { return none }
  var wanted = List<u8>()
  wanted.reserve(context_size + text.size)
  document.copy_to(at - context_size, at, edit wanted)
  wanted.extend(text)
  if @text.slice(@next - context_size, @next + text.size) == wanted { return @next }
  start = @text.size - @watched_size
  start + context_size + try @text[start..].find_bytes(wanted)
}

// Codes the place of a text of `size` bytes, and returns the text. A damaged stream may have none.
pub fn Erasures.code(edit self, edit channel: any Channel, size: Size, wanted: Size) -> List<u8>? {
  place = @next + code_signed(edit channel, edit @places, wanted - @next)
  text = copy try @text.slice(place, place + size)
  is_jump = @next > 0 and place != @next
  @patience = (@patience + size - if is_jump { jump_weight } else { 0 }).clamp(0, max_patience)
  @next = place + size
  text
}
