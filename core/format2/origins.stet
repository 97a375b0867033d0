// Works out where each part of a text came from, so that a checkpoint can refer to it.
import ../shelf { Slot }
import ./pieces { Piece }

// A range of the text in a slot was replaced by a piece, which may be empty.
pub data Edit { slot: Slot, from: Size, to: Size, piece: Piece }

// Describes each text that was edited as pieces of the history, and of the `document` that its slot
// started with. Any other part is `fresh`. The edits' fresh text is in the history from `used` on.
pub fn origins(size_in: fn(Slot) -> Size, used: Size, edits: [Edit]) -> Map<Slot, List<Piece>> {
  var splits = Map<Slot, Split>(), next_fresh = used
  for run in edits.chunks_by(each => each.slot) {
    edit pieces = splits.get_or_insert_by(run[0].slot, () => Split(size_in(run[0].slot)))
    for Edit { from, to, piece, .. } in run {
      pieces.move_to(from)
      pieces.remove(to - from)
      push(edit pieces.before, match piece.source {
        :fresh => Piece { source: :history, size: piece.size, place: next_fresh }
        :history => piece
        :document | :last_deletion | :itself | :within_deletion | :other_file => Piece {
          source: :fresh,
          size: piece.size,
        }
      })

      pieces.position += piece.size
      if piece.source is :fresh { next_fresh += piece.size }
    }
  }

  var texts = Map<Slot, List<Piece>>()
  for slot, edit pieces in splits {
    for piece in reverse pieces.after { push(edit pieces.before, piece) }
    texts[slot] = pieces.before.take()
  }

  texts
}

// Like a gap buffer, it's split where the last edit was. `after` runs backward.
type Split { before: List<Piece> = [], after: List<Piece> = [], position: Int = 0 }

fn Split.new(document_size: Size) -> Split {
  var pieces = Split { position: document_size }
  push(edit pieces.before, Piece { source: :document, size: document_size })
  pieces
}

fn Split.move_to(edit self, to: Int) {
  while @position > to {
    piece = @before.pop() else panic("the position is the size of what's before it")
    @position -= piece.size
    @after.push(piece)
  }

  while @position < to {
    piece = @take_next(to - @position)
    push(edit @before, piece)
    @position += piece.size
  }
}

fn Split.remove(edit self, size: Int) {
  var left = size
  while left > 0 { left -= @take_next(left).size }
}

// Takes up to `limit` bytes from the piece after the split.
inline fn Split.take_next(edit self, limit: Size) -> Piece {
  edit next = @after[@after.size - 1]
  taken = Piece { ..next, size: min(next.size, limit) }
  next.size -= taken.size
  next.place += taken.size
  if next.size == 0 { @after.pop() }
  taken
}

// Joins the piece to the last one if it can.
inline fn push(edit pieces: List<Piece>, piece: Piece) {
  if piece.size == 0 { return }
  if edit pieces.last() is some(last) and last.source == piece.source {
    if piece.source is :fresh or last.place + last.size == piece.place {
      last.size += piece.size
      return
    }
  }

  pieces.push(piece)
}
