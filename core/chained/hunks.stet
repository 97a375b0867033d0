// Compares a text with its old version, so that a checkpoint costs what has changed.
//
// The edits don't always show that. An editor may replace a whole text to add one space, and typing
// with several cursors leaves a part for each key.
import ../document { Document }
import ../shelf { Slot }
import ./losses { Losses }
import ./origins { Part, Walk, push, size_of }
import ./repeats { min_repeat }

// A reference takes about as many bits as spelling out this much new text does.
const min_part = 6

// Brings a slot's old text up to date with the document. It returns the document's parts, with each
// hunk referring to the old text for as far as its two ends are unchanged. The rest is lost.
pub fn catch_up(
  edit kept: Document,
  slot: Slot,
  document: Document,
  parts: [Part],
  edit losses: Losses,
) -> List<Part> {
  var fewer = List<Part>(), walk = Walk { parts }, done = 0
  var text = List<u8>(), old_text = List<u8>()
  for Hunk { from, to, old_from, old_to } in hunks_of(parts, kept.size()) {
    text.clear()
    old_text.clear()
    document.copy_to(from, to, edit text)
    kept.copy_to(from, from + (old_to - old_from), edit old_text)
    kept.replace(from, from + old_text.size, text)
    same_start = text.common_prefix(old_text).size
    same_end = text[same_start..].common_suffix(old_text[same_start..]).size
    losses.add(slot, old_from + same_start, old_text[same_start..old_text.size - same_end])

    walk.copy_to(done, from, edit fewer)
    push(edit fewer, Part { origin: :old_text(slot), size: same_start, place: old_from })
    walk.copy_to(from + same_start, to - same_end, edit fewer)
    push(edit fewer, Part { origin: :old_text(slot), size: same_end, place: old_to - same_end })
    done = to
  }

  walk.copy_to(done, document.size(), edit fewer)
  fewer
}

// A range of a text, and the range of the old text that it took the place of.
data Hunk { from: Size, to: Size, old_from: Size, old_to: Size }

// Finds what's before, between and after the long parts that no edit has touched.
fn hunks_of(parts: [Part], old_size: Size) -> List<Hunk> {
  var hunks = List<Hunk>(), from = 0, to = 0, old_from = 0
  for part in parts {
    if part.origin is :old_text(_) and part.size >= min_repeat {
      hunks.push(Hunk { from, to, old_from, old_to: part.place })
      (from, old_from) = (to + part.size, part.place + part.size)
    }

    to += part.size
  }

  hunks.push(Hunk { from, to, old_from, old_to: old_size })
  hunks.filter(hunk => hunk.from < hunk.to or hunk.old_from < hunk.old_to)
}

// Makes one unknown part of each run of tiny ones.
pub fn merged(parts: [Part]) -> List<Part> {
  var fewer = List<Part>()
  for run in parts.chunks_by(part => part.size < min_part) {
    if run[0].size < min_part and run.size > 2 {
      push(edit fewer, Part { origin: :unknown, size: size_of(run) })
    } else {
      for part in run { push(edit fewer, part) }
    }
  }

  fewer
}
