// Codes a long text as pieces, most of which refer to text that both sides already have.
//
// The history is all the text that words.stet has coded: what was typed and kept, and what was new
// in a paste or a checkpoint.
import ../document { Document }
import ../event { Selection, Unplayable }
import ../project { Project }
import ../shelf { Shelf, Slot, nowhere }
import ./cuts { Deletions }
import ./repeats { Excerpt, Index, Originals }
import ./symbols { Channel, Shares, code_number, code_signed }

// How far the document is searched on each side of a paste, for each of the paste's bytes.
const search_reach = 1024

// Starting to search a file takes about as long as going through this many bytes.
const min_search = 1024

// Where a piece comes from. A fresh one is the next text in the history. One from the last deletion
// starts where that did, unless it's `within_deletion`, which is all that format 3 added. Format 4
// added `other_file`, for one that isn't open. Format 5 added `earlier_deletion`, and lets a
// checkpoint's `other_file` be the one that was open before.
pub type Source =
  | fresh
  | history
  | document
  | last_deletion
  | itself
  | within_deletion
  | other_file
  | earlier_deletion

// `place` is where it starts in the history, the document, the text so far, the deletion, or the
// other file that's in `slot`.
pub data Piece { source: Source, size: Size, place: Size = 0, slot: Slot = nowhere }

pub fn size_of(pieces: [Piece]) -> Int { pieces.sum(piece => Int(piece.size)) }

pub type Pieces {
  pub deletions: Deletions = Deletions(),
  last_source: Source = :fresh,
  sources: [Shares; Source.all.size] = [Shares(); Source.all.size],
  sizes: Shares = Shares(),
  slots: Shares = Shares(),

  // A piece often starts near where the last one from its source ended.
  ends: [Size; Source.all.size] = [0; Source.all.size],
  places: [Shares; Source.all.size] = [Shares(); Source.all.size],
}

pub fn Pieces.new() -> Pieces { Pieces {} }

// Finds a whole paste in a deletion, in the open file around it, or in another file.
pub fn Pieces.find(self, project: Project, at: Size, text: [u8]) -> Piece? {
  if @deletions.last.starts_with(text) { return Piece { source: :last_deletion, size: text.size } }
  if @deletions.earlier.starts_with(text) {
    return Piece { source: :earlier_deletion, size: text.size }
  }

  if find_near(project.document, at, text) is some(place) {
    return Piece { source: :document, size: text.size, place }
  }

  (slot, place) = try find_on_shelf(project.shelf, text)
  Piece { source: :other_file, size: text.size, place, slot }
}

fn find_near(document: Document, at: Size, text: [u8]) -> Size? {
  if document.size() < text.size { return none }
  reach = search_reach * text.size
  try document.find(text, max(at - reach, 0), min(at + reach, document.size()))
}

// A copy is most likely a file's selection or all of it, or else near the cursor in the file that
// was just left. The others share about as much searching as one file gets.
fn find_on_shelf(shelf: Shelf, text: [u8]) -> (Slot, Size)? {
  if shelf.size < text.size { return none }
  for slot in 0..shelf.end() {
    document = shelf.document_in(slot)
    Selection { anchor, head } = document.selection
    for (place, size) in [(min(anchor, head), (head - anchor).abs()), (0, Int(document.size()))] {
      if size == text.size and document.has_at(place, text) { return (slot, place) }
    }
  }

  if find_in_slot(shelf, shelf.last_open, text) is some(found) { return found }
  var budget = 2 * search_reach * text.size
  for slot in 0..shelf.end() {
    size = shelf.document_in(slot).size()
    if slot == shelf.last_open or size < text.size or size > budget { continue }
    if find_in_slot(shelf, slot, text) is some(found) { return found }
    budget -= max(size, min_search)
  }

  none
}

fn find_in_slot(shelf: Shelf, slot: Slot, text: [u8]) -> (Slot, Size)? {
  document = shelf.document_in(slot)
  (slot, try find_near(document, document.selection.head, text))
}

// What a paste may be a new version of. An editor can report it after or before the deletion of the
// old one. The search takes time, so these are never much larger than the paste.
pub fn Pieces.originals(self, project: Project, at: Size, size: Size) -> Originals {
  (open, left) = (project.shelf.open, project.shelf.last_open)
  var originals = Originals {
    nearby: excerpt_of(project, open, at, size),
    left: excerpt_of(project, left, project.document_in(left).selection.head, size),
  }

  if @deletions.last.size <= 16 * size { originals.deleted = @deletions.last }
  originals
}

fn excerpt_of(project: Project, slot: Slot, at: Size, size: Size) -> Excerpt {
  document = project.document_in(slot)
  var excerpt = Excerpt { slot, start: max(at - 2 * size, 0) }
  document.copy_to(excerpt.start, min(at + 2 * size, document.size()), edit excerpt.text)
  excerpt
}

// Splits a text into pieces, and adds the fresh ones to the history. `offset` is how much of a
// longer text comes before it.
pub fn plan(
  edit index: Index,
  edit history: List<u8>,
  text: [u8],
  offset: Size,
  edit pieces: List<Piece>,
  originals: Originals = Originals {},
) {
  var done = 0
  for repeat in index.repeats(history, text, originals) {
    add_fresh(edit history, text[done..repeat.offset], edit pieces)
    (source, start, slot) = match repeat.seen {
      :in_history => (Source.history, 0, nowhere)
      :in_deleted => (Source.within_deletion, 0, nowhere)
      :in_nearby => (Source.document, Int(originals.nearby.start), nowhere)
      :in_left => (Source.other_file, Int(originals.left.start), originals.left.slot)
      :in_itself => (Source.itself, Int(offset), nowhere)
    }

    pieces.push(Piece { source, size: repeat.size, place: start + repeat.source, slot })
    done = repeat.offset + repeat.size
  }

  add_fresh(edit history, text[done..], edit pieces)
}

fn add_fresh(edit history: List<u8>, text: [u8], edit pieces: List<Piece>) {
  if text.is_empty() { return }
  pieces.push(Piece { source: :fresh, size: text.size })
  history.extend(text)
}

// Writes the pieces of a text whose size the reader knows.
pub simd fn Pieces.write(edit self, edit channel: any Channel, pieces: [Piece]) {
  var left = size_of(pieces)
  for piece in pieces {
    _ = @code(edit channel, left, piece) catch _ { panic("any piece can be written") }
    if piece.source is :other_file { _ = code_number(edit channel, edit @slots, piece.slot) }
    left -= piece.size
  }
}

inline fn Pieces.code(edit self, edit channel: any Channel, left: Size, wanted: Piece) -> Piece
    fails Unplayable {
  claim if succeeds and left > 0 { 0 < result.size <= left }

  rank = channel.symbol(edit @sources[Int(@last_source)], Int(wanted.source))
  source = Source.all.get(rank) else fail :damaged

  // A size of 0 stands for all that's left.
  size = code_number(edit channel, edit @sizes, if wanted.size == left { 0 } else { wanted.size })
  if size >= left { fail :damaged }
  var piece = Piece { source, size: if size == 0 { left } else { size } }
  if source is not :fresh | :last_deletion {
    step = code_signed(edit channel, edit @places[rank], wanted.place - @ends[rank])
    piece.place = Size.of(@ends[rank] + step) else fail :damaged
    @ends[rank] = Size.of(piece.place + piece.size) else fail :damaged
  }

  @last_source = source
  piece
}

// This follows a piece that's from another file.
fn read_slot(edit channel: any Channel, edit widths: Shares) -> Slot fails Unplayable {
  claim never panics
  claim terminates

  slot = Slot.of(code_number(edit channel, edit widths, 0)) else fail :damaged
  if channel.is_lost() { fail :damaged }
  slot
}

// Reads a text of `size` bytes. The history has been used up to `used`, and has fresh text after
// that.
pub simd fn Pieces.read(
  edit self,
  edit channel: any Channel,
  document: Document,
  project: Project,
  history: [u8],
  edit used: Int,
  size: Size,
) -> List<u8> fails Unplayable {
  require 0 <= used <= history.size
  claim old used <= used <= history.size
  claim if succeeds { result.size == size }

  var text = List<u8>()
  text.reserve_exact(min(size, document.size() + history.size))
  while text.size < size {
    decreases size - text.size

    piece = @code(edit channel, size - text.size, Piece { source: :fresh, size: 0 })
    if channel.is_lost() { fail :damaged }
    end = piece.place + piece.size
    match piece.source {
      :fresh => {
        text.extend(history.slice(used, used + piece.size) else fail :damaged)
        used += piece.size
      }
      :history => text.extend(history[..used].slice(piece.place, end) else fail :damaged)
      :last_deletion | :within_deletion =>
        text.extend(@deletions.last.slice(piece.place, end) else fail :damaged)
      :earlier_deletion =>
        text.extend(@deletions.earlier.slice(piece.place, end) else fail :damaged)
      :document | :other_file => {
        source = if piece.source is :document {
          document
        } else {
          project.document_in(read_slot(edit channel, edit @slots))
        }

        if end > source.size() { fail :damaged }
        source.copy_to(piece.place, end, edit text)
      }
      :itself => {
        if piece.place >= text.size { fail :damaged }
        repeat(edit text, piece.place, piece.size)
      }
    }
  }

  text
}

// Adds `size` bytes from a place in the text, which may run on into those that are being added.
fn repeat(edit text: List<u8>, from: Size, size: Size) {
  proved require from < text.size
  claim text.size == old text.size + size

  var to = text.size
  text.grow_by(size, 0)
  while to < text.size {
    decreases text.size - to

    count = min(to - from, text.size - to)
    text.copy_items(from, to, count)
    to += count
  }
}
