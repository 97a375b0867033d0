// Codes a long text as references to text that has been seen, with the rest predicted like typing.
import ./adaptive { Numbers, Odds, code_rank }
import ../coder { Coder }
import ../document { Document }
import ../event { Unplayable }
import ./history { History, min_copy }
import ./keys { Keys }

// Where a piece of the text comes from.
type Source = fresh | history | document | last_deletion

const source_count = 4

// `place` is a distance back in the history, or a position in the document.
data Piece { source: Source, size: Size, place: Size = 0 }

pub type Pastes {
  history: History = History(),

  // Undoing a deletion, or pasting after a cut, needs no place. This is its distance in the
  // history.
  deletion_distance: Size = 0,
  last_source: Source = :fresh,
  source_odds: [[Odds; source_count - 1]; source_count] =
    [[Odds(); source_count - 1]; source_count],
  is_last_piece: [Odds; source_count] = [Odds(); source_count],
  sizes: [Numbers; source_count] = [Numbers(); source_count],
  places: Numbers = Numbers(),

  // How many bytes weren't references, and so took time to decode, modulo 2^64.
  pub readonly fresh_size: Int = 0,
}

pub fn Pastes.new() -> Pastes { Pastes {} }

pub fn Pastes.note_typing(edit self, document: Document, text: [u8]) {
  @history.trim(document.size())
  @history.add(text)
  @note_added(text.size)
}

// No history is as long as the largest distance, so all that are past it mean the same.
fn Pastes.note_added(edit self, size: Size) {
  @deletion_distance = min(@deletion_distance + size, Size.largest())
}

// Takes note of a deletion, before the document changes.
pub fn Pastes.note_deletion(edit self, document: Document, from: Int, to: Int) {
  if to - from < min_copy { return }
  @history.trim(document.size())
  @history.add_from(document, from, to)
  @deletion_distance = to - from
}

// Codes a text of `size` bytes, which goes at the position where `keys` has been started.
pub fn Pastes.code(
  edit self,
  edit coder: any Coder,
  edit keys: Keys,
  document: Document,
  size: Size,
  wanted: [u8],
) -> List<u8> fails Unplayable {
  claim if succeeds { result.size == size }
  claim never panics
  claim terminates

  @history.trim(document.size())
  plan = if coder.is_writing() { @plan(document, wanted) } else { [] }
  var done = 0, piece_count = 0
  while done < size {
    invariant 0 <= piece_count <= done <= size and done <= @history.size()
    decreases size - done

    piece = @code_piece(edit coder, size - done, plan.get(piece_count)
      else Piece { source: :fresh, size: 1 })
    if piece.source is :fresh {
      for at in done..done + piece.size {
        invariant at <= @history.size()

        if coder.has_overrun() { fail :damaged }
        @history.add([keys.code_byte(edit coder, wanted.get(at) else 0)])
      }

      @fresh_size +%= piece.size
    } else {
      @copy_piece(document, piece)
      keys.pass_over(@history.last(piece.size))
    }

    @note_added(piece.size)
    done += piece.size
    piece_count += 1
  }

  copy @history.last(size)
}

fn Pastes.plan(edit self, document: Document, text: [u8]) -> List<Piece> {
  if text.size < min_copy { return [Piece { source: :fresh, size: text.size }] }
  if @deletion_distance <= @history.size() and @history.last(@deletion_distance).starts_with(text) {
    return [Piece { source: :last_deletion, size: text.size }]
  }

  // The document has its text in order, where the history has it as it was typed, typos and all.
  if document.find(text, 0, document.size()) is some(place) {
    return [Piece { source: :document, size: text.size, place }]
  }

  var pieces = List<Piece>(), done = 0
  for part in @history.matches(text) {
    if part.offset > done {
      pieces.push(Piece { source: :fresh, size: part.offset - done })
    }

    pieces.push(Piece { source: :history, size: part.size, place: part.distance })
    done = part.offset + part.size
  }

  if done < text.size {
    pieces.push(Piece { source: :fresh, size: text.size - done })
  }

  pieces
}

fn Pastes.code_piece(edit self, edit coder: any Coder, left: Size, wanted: Piece) -> Piece
    fails Unplayable {
  claim if succeeds { 0 < result.size <= left }
  claim never panics
  claim terminates

  rank = code_rank(edit coder, edit @source_odds[Int(@last_source)], Int(wanted.source))
  var piece = Piece { source: Source.all[rank], size: left }
  if not @is_last_piece[rank].code(edit coder, wanted.size == left) {
    piece.size = @sizes[rank].code_size(edit coder, wanted.size)
  }

  if piece.source is :history | :document {
    piece.place = @places.code_size(edit coder, wanted.place)
  }

  if piece.size == 0 or piece.size > left or coder.has_overrun() { fail :damaged }
  @last_source = piece.source
  piece
}

fn Pastes.copy_piece(edit self, document: Document, piece: Piece) fails Unplayable {
  if piece.source is :document {
    if piece.place + piece.size > document.size() { fail :damaged }
    @history.add_from(document, piece.place, piece.place + piece.size)
    return
  }

  distance = if piece.source is :last_deletion { @deletion_distance } else { piece.place }
  if distance == 0 or distance > @history.size() { fail :damaged }
  @history.repeat(distance, piece.size)
}
