// Compares the texts with those of the last checkpoint, so that the next costs what has changed.
//
// The edits don't always show that. An editor may replace a whole text to add one space, and typing
// with several cursors leaves a piece for each key.
import ../document { Document }
import ../project { Project }
import ../shelf { Slot, nowhere }
import ./origins { Walk, push }
import ./pieces { Piece, size_of }
import ./repeats { Index, Repeat, min_repeat }

// A reference takes about as many bits as spelling out this much new text does.
const min_piece = 6

// The text that each slot had at the last checkpoint.
pub type Baseline { documents: List<Document> }

pub fn Baseline.new(project: Project) -> Baseline {
  Baseline {
    documents: List.filled_by(project.shelf.end(), slot => {
      project.document_in(slot).copy_with_room(0)
    }),
  }
}

// Moves on to the project's texts. `origins` has the parts of each that has been edited, which it
// swaps for fewer where it can.
pub fn Baseline.advance(edit self, project: Project, edit origins: Map<Slot, List<Piece>>) {
  origins.swap_remove(nowhere)
  @documents.grow_to(project.shelf.end(), Document(""))
  var losses = Losses {}
  for slot, parts in origins {
    for hunk in hunks_of(parts, @documents[slot].size()) {
      losses.add(slot, @documents[slot], hunk)
    }
  }

  for slot, edit parts in origins {
    document = project.document_in(slot)
    parts = trimmed(parts, document, edit @documents[slot])
    parts = merged(losses.recovered(parts, document, slot))
  }
}

// The text from `from` up to `to` is where the last checkpoint had that from `old_from` to
// `old_to`.
data Hunk { from: Size, to: Size, old_from: Size, old_to: Size }

// Finds what's before, between and after the long parts that no edit has touched.
fn hunks_of(parts: [Piece], old_size: Size) -> List<Hunk> {
  var hunks = List<Hunk>(), from = 0, to = 0, old_from = 0
  for part in parts {
    if part.source is :document and part.size >= min_repeat {
      hunks.push(Hunk { from, to, old_from, old_to: part.place })
      (from, old_from) = (to + part.size, part.place + part.size)
    }

    to += part.size
  }

  hunks.push(Hunk { from, to, old_from, old_to: old_size })
  hunks.filter(hunk => hunk.from < hunk.to or hunk.old_from < hunk.old_to)
}

// Has each hunk refer to the baseline for as far as its two ends are unchanged, and brings the
// baseline up to date.
fn trimmed(parts: [Piece], document: Document, edit baseline: Document) -> List<Piece> {
  var fewer = List<Piece>(), walk = Walk { pieces: parts }, done = 0
  var text = List<u8>(), old_text = List<u8>()
  for Hunk { from, to, old_from, old_to } in hunks_of(parts, baseline.size()) {
    text.clear()
    old_text.clear()
    document.copy_to(from, to, edit text)
    baseline.copy_to(from, from + (old_to - old_from), edit old_text)
    baseline.replace(from, from + old_text.size, text)
    same_start = text.common_prefix(old_text).size
    same_end = text[same_start..].common_suffix(old_text[same_start..]).size

    walk.copy_to(done, from, edit fewer)
    push(edit fewer, Piece { source: :document, size: same_start, place: old_from })
    walk.copy_to(from + same_start, to - same_end, edit fewer)
    push(edit fewer, Piece { source: :document, size: same_end, place: old_to - same_end })
    done = to
  }

  walk.copy_to(done, document.size(), edit fewer)
  fewer
}

// Makes one fresh part of each run of tiny ones.
fn merged(parts: [Piece]) -> List<Piece> {
  var fewer = List<Piece>()
  for run in parts.chunks_by(part => part.size < min_piece) {
    if run[0].size < min_piece and run.size > 2 {
      push(edit fewer, Piece { source: :fresh, size: size_of(run) })
    } else {
      for part in run { push(edit fewer, part) }
    }
  }

  fewer
}

// All the text that the hunks had at the last checkpoint, which may have moved to any file. Each of
// its pieces is at the place in it that `starts` has.
type Losses {
  text: List<u8> = [],
  index: Index = Index(),
  pieces: List<Piece> = [],
  starts: List<Size> = [],
}

fn Losses.add(edit self, slot: Slot, baseline: Document, hunk: Hunk) {
  size = hunk.old_to - hunk.old_from
  if size < min_repeat { return }
  @pieces.push(Piece { source: :other_file, size, place: hunk.old_from, slot })
  @starts.push(@text.size)
  baseline.copy_to(hunk.old_from, hunk.old_to, edit @text)
}

// Looks for lost text in each run of parts that are fresh or short, and refers to what it finds.
fn Losses.recovered(edit self, parts: [Piece], document: Document, slot: Slot) -> List<Piece> {
  var fewer = List<Piece>(), text = List<u8>(), start = 0
  for run in parts.chunks_by(is_long_reference) {
    end = start + size_of(run)
    var walk = Walk { pieces: run }, done = 0
    if not is_long_reference(run[0]) and not @text.is_empty() {
      text.clear()
      document.copy_to(start, end, edit text)
      for Repeat { offset, size, source, seen } in @index.repeats(@text, text) {
        walk.copy_to(done, offset, edit fewer)
        if seen is :in_itself {
          push(edit fewer, Piece { source: :itself, size, place: start + source })
        } else {
          @copy_to(slot, source, source + size, edit fewer)
        }

        done = offset + size
      }
    }

    walk.copy_to(done, end - start, edit fewer)
    start = end
  }

  fewer
}

fn is_long_reference(part: Piece) -> Bool { part.source is not :fresh and part.size >= min_repeat }

// Appends the pieces of a range, as the text in a slot would refer to them.
fn Losses.copy_to(self, slot: Slot, from: Size, to: Size, edit out: List<Piece>) {
  first = @starts.partition_point(start => start <= from) - 1
  var walk = Walk { pieces: @pieces[first..], position: @starts[first] }, found = List<Piece>()
  walk.copy_to(from, to, edit found)
  for piece in found {
    push(
      edit out,
      if piece.slot == slot { Piece { ..piece, source: :document, slot: nowhere } } else { piece },
    )
  }
}
