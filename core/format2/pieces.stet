// Codes a long text as pieces, most of which refer to text that both sides already have.
//
// The history is all the text that words.stet has coded: what was typed and kept, and what was new
// in a paste or a checkpoint.
import ../document { Document }
import ../event { Unplayable }
import ./repeats { Index, Originals }
import ./symbols { Channel, Shares, code_number, code_signed }

// A shorter deletion is soon typed again, so it isn't kept.
pub const min_kept = 25

// How far the document is searched on each side of a paste, for each of the paste's bytes.
const search_reach = 1024

// Where a piece comes from. A fresh one is the next text in the history. One from the last deletion
// starts where that did, unless it's `within_deletion`, which is all that format 3 added.
pub type Source = fresh | history | document | last_deletion | itself | within_deletion

// `place` is where it starts in the history, the document, the text so far or the deletion.
pub data Piece { source: Source, size: Size, place: Size = 0 }

pub fn size_of(pieces: [Piece]) -> Int { pieces.sum(piece => Int(piece.size)) }

pub type Pieces {
  last_deletion: List<u8> = [],
  last_source: Source = :fresh,
  sources: [Shares; Source.all.size] = [Shares(); Source.all.size],
  sizes: Shares = Shares(),

  // A piece often starts near where the last one from its source ended.
  ends: [Size; Source.all.size] = [0; Source.all.size],
  places: [Shares; Source.all.size] = [Shares(); Source.all.size],
}

pub fn Pieces.new() -> Pieces { Pieces {} }

// Takes note of a deletion, before the document changes.
pub inline fn Pieces.note_deletion(edit self, document: Document, from: Int, to: Int) {
  if to - from < min_kept { return }
  @last_deletion.clear()
  document.copy_to(from, to, edit @last_deletion)
}

// Finds a whole paste in the last deletion or in the document around it.
pub fn Pieces.find(self, document: Document, at: Size, text: [u8]) -> Piece? {
  if @last_deletion.starts_with(text) { return Piece { source: :last_deletion, size: text.size } }
  reach = search_reach * text.size
  place = try document.find(text, max(at - reach, 0), min(at + reach, document.size()))
  Piece { source: :document, size: text.size, place }
}

// What a paste may be a new version of. An editor can report it after or before the deletion of the
// old one. The search takes time, so these are never much larger than the paste.
pub fn Pieces.originals(self, document: Document, at: Size, size: Size) -> Originals {
  var originals = Originals { nearby_start: max(at - 2 * size, 0) }
  if @last_deletion.size <= 16 * size { originals.deleted = @last_deletion }
  document.copy_to(
    originals.nearby_start,
    min(at + 2 * size, document.size()),
    edit originals.nearby,
  )
  originals
}

// Splits a text into pieces, and adds the fresh ones to the history. `offset` is how much of a
// longer text comes before it.
pub fn plan(
  edit index: Index,
  edit history: List<u8>,
  text: [u8],
  offset: Size,
  edit pieces: List<Piece>,
  originals: Originals = Originals {},
) {
  var done = 0
  for repeat in index.repeats(history, text, originals) {
    add_fresh(edit history, text[done..repeat.offset], edit pieces)
    (source, start) = match repeat.seen {
      :in_history => (Source.history, 0)
      :in_deleted => (Source.within_deletion, 0)
      :in_nearby => (Source.document, Int(originals.nearby_start))
      :in_itself => (Source.itself, Int(offset))
    }

    pieces.push(Piece { source, size: repeat.size, place: start + repeat.source })
    done = repeat.offset + repeat.size
  }

  add_fresh(edit history, text[done..], edit pieces)
}

fn add_fresh(edit history: List<u8>, text: [u8], edit pieces: List<Piece>) {
  if text.is_empty() { return }
  pieces.push(Piece { source: :fresh, size: text.size })
  history.extend(text)
}

// Writes the pieces of a text whose size the reader knows.
pub simd fn Pieces.write(edit self, edit channel: any Channel, pieces: [Piece]) {
  var left = size_of(pieces)
  for piece in pieces {
    _ = @code(edit channel, left, piece) catch _ { panic("any piece can be written") }
    left -= piece.size
  }
}

inline fn Pieces.code(edit self, edit channel: any Channel, left: Size, wanted: Piece) -> Piece
    fails Unplayable {
  claim if succeeds and left > 0 { 0 < result.size <= left }

  rank = channel.symbol(edit @sources[Int(@last_source)], Int(wanted.source))
  source = Source.all.get(rank) else fail :damaged

  // A size of 0 stands for all that's left.
  size = code_number(edit channel, edit @sizes, if wanted.size == left { 0 } else { wanted.size })
  if size >= left { fail :damaged }
  var piece = Piece { source, size: if size == 0 { left } else { size } }
  if source is not :fresh | :last_deletion {
    step = code_signed(edit channel, edit @places[rank], wanted.place - @ends[rank])
    piece.place = Size.of(@ends[rank] + step) else fail :damaged
    @ends[rank] = Size.of(piece.place + piece.size) else fail :damaged
  }

  @last_source = source
  piece
}

// Reads a text of `size` bytes. The history has been used up to `used`, and has fresh text after
// that.
pub simd fn Pieces.read(
  edit self,
  edit channel: any Channel,
  document: Document,
  history: [u8],
  edit used: Int,
  size: Size,
) -> List<u8> fails Unplayable {
  require 0 <= used <= history.size
  claim old used <= used <= history.size
  claim if succeeds { result.size == size }

  var text = List<u8>()
  text.reserve_exact(min(size, document.size() + history.size))
  while text.size < size {
    invariant old used <= used <= history.size and text.size <= size
    decreases size - text.size

    piece = @code(edit channel, size - text.size, Piece { source: :fresh, size: 0 })
    if channel.is_lost() { fail :damaged }
    end = piece.place + piece.size
    match piece.source {
      :fresh => {
        text.extend(history.slice(used, used + piece.size) else fail :damaged)
        used += piece.size
      }
      :history => text.extend(history[..used].slice(piece.place, end) else fail :damaged)
      :last_deletion | :within_deletion =>
        text.extend(@last_deletion.slice(piece.place, end) else fail :damaged)
      :document => {
        if end > document.size() { fail :damaged }
        document.copy_to(piece.place, end, edit text)
      }
      :itself => {
        if piece.place >= text.size { fail :damaged }
        repeat(edit text, piece.place, piece.size)
      }
    }
  }

  text
}

// Adds `size` bytes from a place in the text, which may run on into those that are being added.
fn repeat(edit text: List<u8>, from: Size, size: Size) {
  proved require from < text.size
  claim text.size == old text.size + size

  var to = text.size
  text.grow_by(size, 0)
  while to < text.size {
    decreases text.size - to

    count = min(to - from, text.size - to)
    text.copy_items(from, to, count)
    to += count
  }
}
