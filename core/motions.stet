// Finds where an editor's keys would take the cursor. Every format describes jumps by these.
import ./document { Document, is_word_byte }

// A move by a word goes no further than this many bytes.
pub const word_reach = 64

// `end` is before the line's LF or CR LF.
pub data Line { start: Int, end: Int }

// The line that's a number of lines below a position, or above it if the number is negative.
pub inline fn line_from(document: Document, from: Int, lines: Int) -> Line? {
  require 0 <= from <= document.size()
  claim if result is some(line) { 0 <= line.start <= line.end <= document.size() }
  claim never panics
  claim terminates

  if lines > 0 {
    return line_at(document, 1 + try document.break_after(from, lines))
  }

  if lines == 0 { return line_at(document, document.line_start(from)) }
  if lines < -from { return none }
  end = try document.break_before(from, -lines)
  if end < 0 { none } else { line_between(document, document.line_start(end), end) }
}

// The column that an up or down arrow aims for.
pub fn column_of(document: Document, at: Int, goal: Size?) -> Size {
  goal else (at - document.line_start(at))
}

pub fn line_at(document: Document, start: Int) -> Line {
  line_between(document, start, document.line_break(start))
}

inline fn line_between(document: Document, start: Int, end: Int) -> Line {
  Line { start, end: if end > start and document.byte(end - 1) == '\r' { end - 1 } else { end } }
}

pub fn indent_end(document: Document, line: Line) -> Int {
  require 0 <= line.start <= line.end <= document.size()
  claim never panics
  claim terminates

  var at = line.start
  while at < line.end and document.byte(at) is ' ' | '\t' { at += 1 }
  at
}

// These pass over whatever isn't a word, and then over a word, as Ctrl and an arrow do.
pub fn word_left(document: Document, from: Int) -> Int {
  require 0 <= from <= document.size()
  claim never panics
  claim terminates

  limit = max(from - word_reach, 0)
  var at = from
  while at > limit and not is_word_byte(document.byte(at - 1)) { at -= 1 }
  while at > limit and is_word_byte(document.byte(at - 1)) { at -= 1 }
  at
}

pub fn word_right(document: Document, from: Int) -> Int {
  require 0 <= from <= document.size()
  claim never panics
  claim terminates

  limit = min(from + word_reach, document.size())
  var at = from
  while at < limit and not is_word_byte(document.byte(at)) { at += 1 }
  while at < limit and is_word_byte(document.byte(at)) { at += 1 }
  at
}
