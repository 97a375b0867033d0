// Works out where each part of a text came from, so that a checkpoint can refer to it.
import ../shelf { Slot }
import ./pieces { Piece, size_of }

// A range of the text in a slot was replaced by a piece, which may be empty.
pub data Edit { slot: Slot, from: Size, to: Size, piece: Piece }

// Describes each text that was edited as pieces of the history, and of the `document` that its slot
// started with. Any other part is `fresh`. The edits' fresh text is in the history from `used` on.
pub fn origins(size_in: fn(Slot) -> Size, used: Size, edits: [Edit]) -> Map<Slot, List<Piece>> {
  var edits_in = Map<Slot, List<Edit>>(), next_fresh = used
  for run in edits.chunks_by(each => each.slot) {
    edit own = edits_in.get_or_insert(run[0].slot, [])
    for each in run {
      Piece { source, size, .. } = each.piece
      piece = match source {
        :fresh => Piece { source: :history, size, place: next_fresh }
        :history => each.piece
        else => Piece { source: :fresh, size }
      }

      own.push(Edit { ..each, piece })
      if source is :fresh { next_fresh += size }
    }
  }

  var texts = Map<Slot, List<Piece>>()
  for slot, own in edits_in { texts[slot] = pieces_after(size_in(slot), own) }
  texts
}

// Each half of the edits is worked out alone, and one pass then puts the two together. Making them
// one at a time would mean passing all the pieces between one cursor and the next, for every key.
fn pieces_after(document_size: Size, edits: [Edit]) -> List<Piece> {
  claim terminates
  decreases edits.size

  if swept(document_size, edits) is some(pieces) { return pieces }
  earlier = pieces_after(document_size, edits[..edits.size / 2])
  later = pieces_after(size_of(earlier), edits[edits.size / 2..])
  var walk = Walk { pieces: earlier }, pieces = List<Piece>()
  pieces.reserve(earlier.size + later.size)
  for piece in later {
    if piece.source is :document {
      walk.copy_to(piece.place, piece.place + piece.size, edit pieces)
    } else {
      push(edit pieces, piece)
    }
  }

  pieces
}

// Edits that go down the text or up it take one pass. That's how an editor reports its cursors.
fn swept(document_size: Size, edits: [Edit]) -> List<Piece>? {
  claim edits.size > 1 or result is not none

  var is_downward = true, is_upward = true
  for i in 1..edits.size {
    (last, next) = (edits[i - 1], edits[i])
    is_downward = is_downward and next.from >= last.from + last.piece.size
    is_upward = is_upward and next.to <= last.from
    if not (is_downward or is_upward) { return none }
  }

  var pieces = List<Piece>(), done = 0, growth = 0
  pieces.reserve(2 * edits.size + 1)
  for i in 0..edits.size {
    Edit { from, to, piece, .. } = edits[if is_downward { i } else { edits.size - 1 - i }]
    push(edit pieces, Piece { source: :document, size: from - growth - done, place: done })
    push(edit pieces, piece)
    done = to - growth
    if is_downward { growth += piece.size - (to - from) }
  }

  push(edit pieces, Piece { source: :document, size: document_size - done, place: done })
  pieces
}

// Goes forward through a text's pieces. The first of those that are left is at `position`.
pub data Walk { pieces: [Piece], position: Size = 0 }

// Appends the pieces of a range, which can't start before the last range ended.
pub inline fn Walk.copy_to(edit self, from: Size, to: Size, edit out: List<Piece>) {
  while @position < to {
    piece = @pieces[0]
    (start, end) = (max(from, @position), min(to, @position + piece.size))
    if start < end {
      push(edit out, Piece { ..piece, size: end - start, place: piece.place + start - @position })
    }

    if @position + piece.size > to { return }
    (@pieces, @position) = (@pieces[1..], @position + piece.size)
  }
}

// Joins the piece to the last one if it can.
pub inline fn push(edit pieces: List<Piece>, piece: Piece) {
  if piece.size == 0 { return }
  if edit pieces.last() is some(last) and last.source == piece.source and last.slot == piece.slot {
    if piece.source is :fresh or last.place + last.size == piece.place {
      last.size += piece.size
      return
    }
  }

  pieces.push(piece)
}
