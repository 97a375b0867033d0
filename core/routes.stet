// Describes a jump the way that a person would make it, such as "two lines up, at the end".
import ./document { Document, is_word_byte }

pub type Way =
  | stay
  | char_left
  | char_right
  | word_left
  | word_right
  | document_start
  | document_end

  // These first go up or down by a number of lines.
  | same_column
  | line_end
  | line_start
  | line_indent
  | column

  // This one gets anywhere.
  | offset

// `amount` is the number of bytes for the ways `column` and `offset`.
pub data Route { way: Way, lines: Int = 0, amount: Int = 0 }

// `end` is before the line's LF or CR LF.
pub data Line { start: Int, end: Int }

// Past this many bytes, counting lines takes time and saves little.
const line_reach = 8192
const word_reach = 64

pub fn Way.moves_by_lines(self) -> Bool {
  self is :same_column | :line_end | :line_start | :line_indent | :column
}

// Whether a single key makes this jump.
pub fn Route.is_one_key(self) -> Bool { @way is not :column | :offset and @lines.abs() <= 1 }

// Finds the simplest route. `goal` is the column that the up and down arrows are aiming for.
pub fn route_between(document: Document, from: Int, to: Int, goal: Size?) -> Route {
  if to == from { return Route { way: :stay } }
  if to == document.char_before(from) { return Route { way: :char_left } }
  if to == document.char_after(from) { return Route { way: :char_right } }
  if (to - from).abs() <= line_reach and route_by_lines(document, from, to, goal) is some(route) {
    return route
  }

  if to == 0 { return Route { way: :document_start } }
  if to == document.size() { return Route { way: :document_end } }
  Route { way: :offset, amount: to - from }
}

fn route_by_lines(document: Document, from: Int, to: Int, goal: Size?) -> Route? {
  lines = if to > from { document.count_breaks(from, to) } else { -document.count_breaks(to, from) }

  line = line_at(document, document.line_start(to))
  if lines == 0 and to == word_left(document, from) { return Route { way: :word_left } }
  if lines == 0 and to == word_right(document, from) { return Route { way: :word_right } }
  is_in_column = lines != 0 and to == min(line.start + column_of(document, from, goal), line.end)
  if is_in_column and lines.abs() == 1 { return Route { way: :same_column, lines } }
  if to == 0 or to == document.size() { return none }
  if to == line.end { return Route { way: :line_end, lines } }
  if to == line.start { return Route { way: :line_start, lines } }
  if to == indent_end(document, line) { return Route { way: :line_indent, lines } }
  if is_in_column { return Route { way: :same_column, lines } }
  if lines == 0 or to > line.end or line.end - line.start > line_reach { return none }
  Route { way: :column, lines, amount: to - line.start }
}

// Where a route leads. If it came from a damaged stream, that may be nowhere, or outside the text.
pub fn destination(document: Document, from: Int, route: Route, goal: Size?) -> Int? {
  require 0 <= from <= document.size()
  claim never panics
  claim terminates

  match route.way {
    :stay => from
    :char_left => document.char_before(from)
    :char_right => document.char_after(from)
    :word_left => word_left(document, from)
    :word_right => word_right(document, from)
    :document_start => 0
    :document_end => document.size()
    :same_column => {
      line = try line_from(document, from, route.lines)
      min(line.start + column_of(document, from, goal), line.end)
    }
    :line_end => line_from(document, from, route.lines)?.end
    :line_start => line_from(document, from, route.lines)?.start
    :line_indent => indent_end(document, try line_from(document, from, route.lines))
    :column => (try line_from(document, from, route.lines)).start.checked_add(route.amount)
    :offset => from.checked_add(route.amount)
  }
}

// The line that's a number of lines below a position, or above it if the number is negative.
pub inline fn line_from(document: Document, from: Int, lines: Int) -> Line? {
  require 0 <= from <= document.size()
  claim if result is some(line) { 0 <= line.start <= line.end <= document.size() }
  claim never panics
  claim terminates

  if lines > 0 {
    return line_at(document, 1 + try document.break_after(from, lines))
  }

  if lines == 0 { return line_at(document, document.line_start(from)) }
  if lines < -from { return none }
  end = try document.break_before(from, -lines)
  if end < 0 { none } else { line_between(document, document.line_start(end), end) }
}

pub fn column_of(document: Document, at: Int, goal: Size?) -> Size {
  goal else (at - document.line_start(at))
}

fn line_at(document: Document, start: Int) -> Line {
  line_between(document, start, document.line_break(start))
}

inline fn line_between(document: Document, start: Int, end: Int) -> Line {
  Line { start, end: if end > start and document.byte(end - 1) == '\r' { end - 1 } else { end } }
}

pub fn indent_end(document: Document, line: Line) -> Int {
  require 0 <= line.start <= line.end <= document.size()
  claim never panics
  claim terminates

  var at = line.start
  while at < line.end and document.byte(at) is ' ' | '\t' { at += 1 }
  at
}

// These pass over whatever isn't a word, and then over a word, as Ctrl and an arrow do.
pub fn word_left(document: Document, from: Int) -> Int {
  require 0 <= from <= document.size()
  claim never panics
  claim terminates

  limit = max(from - word_reach, 0)
  var at = from
  while at > limit and not is_word_byte(document.byte(at - 1)) { at -= 1 }
  while at > limit and is_word_byte(document.byte(at - 1)) { at -= 1 }
  at
}

pub fn word_right(document: Document, from: Int) -> Int {
  require 0 <= from <= document.size()
  claim never panics
  claim terminates

  limit = min(from + word_reach, document.size())
  var at = from
  while at < limit and not is_word_byte(document.byte(at)) { at += 1 }
  while at < limit and is_word_byte(document.byte(at)) { at += 1 }
  at
}
