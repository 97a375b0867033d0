// Finds where text that the last checkpoint had, and that edits then took out, has turned up again.
import ../document { Document }
import ../shelf { Slot }
import ./origins { Part, Walk, push, size_of }
import ./repeats { Index, Repeat, Run, min_repeat, stride }

// A run that may be anywhere has to be this long.
const min_far = 20

// After a small change, a shorter one will do, if it's within reach of where the last ended.
const min_nearby = 10
const max_change = 32
const nearby_reach = 256

pub type Losses {
  // All that was lost, from any file. Each of its parts is at the position that `starts` has.
  text: List<u8> = [],
  parts: List<Part> = [],
  starts: List<Size> = [],
  index: Index = Index(),
}

pub fn Losses.new() -> Losses { Losses {} }

// Adds a text that was at a place in a slot.
pub fn Losses.add(edit self, slot: Slot, place: Size, text: [u8]) {
  if text.size < min_repeat { return }
  @parts.push(Part { origin: :old_text(slot), size: text.size, place })
  @starts.push(@text.size)
  @text.extend(text)
}

// Looks for lost text in each run of a document's parts that are unknown or short, and refers to
// it.
pub fn Losses.recovered(edit self, document: Document, parts: [Part]) -> List<Part> {
  var fewer = List<Part>(), text = List<u8>(), start = 0
  for run in parts.chunks_by(is_settled) {
    end = start + size_of(run)
    var walk = Walk { parts: run }, done = 0
    if not is_settled(run[0]) and end - start >= min_far and not @text.is_empty() {
      text.clear()
      document.copy_to(start, end, edit text)
      for Run { offset, size, source } in @runs_in(text) {
        walk.copy_to(done, offset, edit fewer)
        @copy_to(source, source + size, edit fewer)
        done = offset + size
      }
    }

    walk.copy_to(done, end - start, edit fewer)
    start = end
  }

  fewer
}

// As much of an erased text as there's a reference for, and its parts.
pub data Recalled { text: List<u8> = [], parts: List<Part> = [] }

// Finds the parts of an erased text that are in what was lost, or else in the history. The rest is
// left out, since it may never be typed again.
pub fn Losses.recall(edit self, erased: [u8], edit index: Index, history: [u8]) -> Recalled {
  var recalled = Recalled {}, done = 0
  for Run { offset, size, source } in @runs_in(erased) {
    recalled.add_from_history(erased[done..offset], edit index, history)
    @copy_to(source, source + size, edit recalled.parts)
    recalled.text.extend(erased[offset..][..size])
    done = offset + size
  }

  recalled.add_from_history(erased[done..], edit index, history)
  recalled
}

fn Recalled.add_from_history(edit self, erased: [u8], edit index: Index, history: [u8]) {
  for Repeat { offset, size, source, seen } in index.repeats(history, erased) {
    if seen is not :in_history { continue }
    @parts.push(Part { origin: :history, size, place: source })
    @text.extend(erased[offset..][..size])
  }
}

// Whether a search is unlikely to find anything better.
fn is_settled(part: Part) -> Bool {
  match part.origin {
    :old_text(_) => part.size >= min_nearby
    :history => part.size >= min_repeat
    :unknown => false
  }
}

// Finds the runs of a text that are in what was lost, in order.
fn Losses.runs_in(edit self, text: [u8]) -> List<Run> {
  var found = List<Run>(), at = 0, done = 0
  while at + min_nearby <= text.size {
    var run = @index.longest_run(@text, text, done, at)
    if run.size < min_far { run.size = 0 }
    if found.last() is some(last) and at - done < max_change {
      near = @run_near(last.source + last.size, text, at)
      if near.size >= run.size { run = near }
    }

    if run.size == 0 {
      at += stride
    } else {
      found.push(run)
      done = run.offset + run.size
      at = done
    }
  }

  found
}

// The first run that starts within a stride of `at` and is near a place, or else an empty one.
fn Losses.run_near(self, place: Size, text: [u8], at: Size) -> Run {
  var best = Run { offset: at }
  end = min(place + nearby_reach, @text.size)
  for offset in at..min(at + stride, text.size - min_nearby + 1) {
    var from = max(place - nearby_reach, 0)
    while @text[from..end].find_bytes(text[offset..][..min_nearby]) is some(skip) {
      size = text[offset..].common_prefix(@text[from + skip..]).size
      if size > best.size { best = Run { offset, size, source: from + skip } }
      from = min(from + skip + size, end)
    }

    if best.size > 0 { break }
  }

  best
}

// Appends the parts of a range of what was lost.
fn Losses.copy_to(self, from: Size, to: Size, edit out: List<Part>) {
  first = @starts.partition_point(start => start <= from) - 1
  var walk = Walk { parts: @parts[first..], position: @starts[first] }
  walk.copy_to(from, to, edit out)
}
