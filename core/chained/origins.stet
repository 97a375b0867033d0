// Works out where each part of a text came from, so that a checkpoint can refer to it.
import ../shelf { Slot }

pub type Origin =
  | old_text(Slot)  // The text that a slot had before the edits.
  | history
  | unknown

// A stretch of a text. `place` is where it starts in its origin, if that's known.
pub data Part { origin: Origin, size: Size, place: Size = 0 }

pub fn size_of(parts: [Part]) -> Int { parts.sum(part => Int(part.size)) }

// A range of the text in a slot was replaced by a part, which may be empty.
pub data Edit { slot: Slot, from: Size, to: Size, added: Part = Part { origin: :unknown, size: 0 } }

// What a slot's text is made of after the edits, and its size before them.
pub data EditedText { slot: Slot, old_size: Size, parts: List<Part> }

// The edits since a checkpoint.
pub type EditLog {
  edits: List<Edit> = [],

  // How many came before the first event that named a file. See `texts`.
  count_at_naming: Size? = none,
}

pub fn EditLog.new() -> EditLog { EditLog {} }

pub inline fn EditLog.add(edit self, next: Edit) { @edits.push(next) }

pub fn EditLog.note_naming(edit self) {
  if @count_at_naming is none { @count_at_naming = @edits.size }
}

// Describes each text that was edited.
//
// They're in the order of their first edits, except that the last comes first among those that were
// only edited after a file was named. Any order would play, but this one decides which references
// to lost text are found, so another would change the bytes of some recordings.
pub fn EditLog.texts(self, old_size_in: fn(Slot) -> Size) -> List<EditedText> {
  var edits_in = Map<Slot, List<Edit>>(), texts = List<EditedText>()
  split = @count_at_naming else @edits.size
  sort_into(edit edits_in, @edits[..split])
  early_count = edits_in.size
  sort_into(edit edits_in, @edits[split..])
  for slot, edits in edits_in {
    old_size = old_size_in(slot)
    texts.push(EditedText { slot, old_size, parts: parts_after(slot, old_size, edits) })
  }

  if texts.size > early_count and texts.pop() is some(last) { texts.insert(early_count, last) }
  texts
}

fn sort_into(edit edits_in: Map<Slot, List<Edit>>, edits: [Edit]) {
  for run in edits.chunks_by(each => each.slot) {
    edits_in.get_or_insert(run[0].slot, []).extend(run)
  }
}

// Each half of the edits is worked out alone, and one pass then puts the two together. Making them
// one at a time would mean passing all the parts between one cursor and the next, for every key.
fn parts_after(slot: Slot, old_size: Size, edits: [Edit]) -> List<Part> {
  claim terminates
  decreases edits.size

  if swept(slot, old_size, edits) is some(parts) { return parts }
  earlier = parts_after(slot, old_size, edits[..edits.size / 2])
  later = parts_after(slot, size_of(earlier), edits[edits.size / 2..])
  var walk = Walk { parts: earlier }, parts = List<Part>()
  parts.reserve(earlier.size + later.size)
  for part in later {
    if part.origin is :old_text(_) {
      walk.copy_to(part.place, part.place + part.size, edit parts)
    } else {
      push(edit parts, part)
    }
  }

  parts
}

// Edits that go down the text or up it take one pass. That's how an editor reports its cursors.
fn swept(slot: Slot, old_size: Size, edits: [Edit]) -> List<Part>? {
  claim edits.size > 1 or result is not none

  var is_downward = true, is_upward = true
  for i in 1..edits.size {
    (last, next) = (edits[i - 1], edits[i])
    is_downward = is_downward and next.from >= last.from + last.added.size
    is_upward = is_upward and next.to <= last.from
    if not (is_downward or is_upward) { return none }
  }

  var parts = List<Part>(), done = 0, growth = 0
  parts.reserve(2 * edits.size + 1)
  for i in 0..edits.size {
    Edit { from, to, added, .. } = edits[if is_downward { i } else { edits.size - 1 - i }]
    push(edit parts, Part { origin: :old_text(slot), size: from - growth - done, place: done })
    push(edit parts, added)
    done = to - growth
    if is_downward { growth += added.size - (to - from) }
  }

  push(edit parts, Part { origin: :old_text(slot), size: old_size - done, place: done })
  parts
}

// Goes forward through a text's parts. The first of those that are left is at `position`.
pub data Walk { parts: [Part], position: Size = 0 }

// Appends the parts of a range, which can't start before the last range ended.
pub inline fn Walk.copy_to(edit self, from: Size, to: Size, edit out: List<Part>) {
  while @position < to {
    part = @parts[0]
    (start, end) = (max(from, @position), min(to, @position + part.size))
    if start < end {
      push(edit out, Part { ..part, size: end - start, place: part.place + start - @position })
    }

    if @position + part.size > to { return }
    (@parts, @position) = (@parts[1..], @position + part.size)
  }
}

// Joins the part to the last one if it can.
pub inline fn push(edit parts: List<Part>, part: Part) {
  if part.size == 0 { return }
  if edit parts.last() is some(last) and last.origin == part.origin {
    if part.origin is :unknown or last.place + last.size == part.place {
      last.size += part.size
      return
    }
  }

  parts.push(part)
}
