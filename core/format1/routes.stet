// Describes a jump the way that a person would make it, such as "two lines up, at the end".
import ../document { Document }
import ../motions { column_of, indent_end, line_at, line_from, word_left, word_right }

// A way is coded as its position here, so the later formats have their own list.
pub type Way =
  | stay
  | char_left
  | char_right
  | word_left
  | word_right
  | document_start
  | document_end

  // These first go up or down by a number of lines.
  | same_column
  | line_end
  | line_start
  | line_indent
  | column

  // This one gets anywhere.
  | offset

// `amount` is the number of bytes for the ways `column` and `offset`.
pub data Route { way: Way, lines: Int = 0, amount: Int = 0 }

// Past this many bytes, counting lines takes time and saves little.
const line_reach = 8192

pub fn Way.moves_by_lines(self) -> Bool {
  self is :same_column | :line_end | :line_start | :line_indent | :column
}

// Whether a single key makes this jump.
pub fn Route.is_one_key(self) -> Bool { @way is not :column | :offset and @lines.abs() <= 1 }

// Finds the simplest route. `goal` is the column that the up and down arrows are aiming for.
pub fn route_between(document: Document, from: Int, to: Int, goal: Size?) -> Route {
  if to == from { return Route { way: :stay } }
  if to == document.char_before(from) { return Route { way: :char_left } }
  if to == document.char_after(from) { return Route { way: :char_right } }
  if (to - from).abs() <= line_reach and route_by_lines(document, from, to, goal) is some(route) {
    return route
  }

  if to == 0 { return Route { way: :document_start } }
  if to == document.size() { return Route { way: :document_end } }
  Route { way: :offset, amount: to - from }
}

fn route_by_lines(document: Document, from: Int, to: Int, goal: Size?) -> Route? {
  lines = if to > from { document.count_breaks(from, to) } else { -document.count_breaks(to, from) }

  line = line_at(document, document.line_start(to))
  if lines == 0 and to == word_left(document, from) { return Route { way: :word_left } }
  if lines == 0 and to == word_right(document, from) { return Route { way: :word_right } }
  is_in_column = lines != 0 and to == min(line.start + column_of(document, from, goal), line.end)
  if is_in_column and lines.abs() == 1 { return Route { way: :same_column, lines } }
  if to == 0 or to == document.size() { return none }
  if to == line.end { return Route { way: :line_end, lines } }
  if to == line.start { return Route { way: :line_start, lines } }
  if to == indent_end(document, line) { return Route { way: :line_indent, lines } }
  if is_in_column { return Route { way: :same_column, lines } }
  if lines == 0 or to > line.end or line.end - line.start > line_reach { return none }
  Route { way: :column, lines, amount: to - line.start }
}

// Where a route leads. If it came from a damaged stream, that may be nowhere, or outside the text.
pub fn destination(document: Document, from: Int, route: Route, goal: Size?) -> Int? {
  require 0 <= from <= document.size()
  claim never panics
  claim terminates

  match route.way {
    :stay => from
    :char_left => document.char_before(from)
    :char_right => document.char_after(from)
    :word_left => word_left(document, from)
    :word_right => word_right(document, from)
    :document_start => 0
    :document_end => document.size()
    :same_column => {
      line = try line_from(document, from, route.lines)
      min(line.start + column_of(document, from, goal), line.end)
    }
    :line_end => line_from(document, from, route.lines)?.end
    :line_start => line_from(document, from, route.lines)?.start
    :line_indent => indent_end(document, try line_from(document, from, route.lines))
    :column => (try line_from(document, from, route.lines)).start.checked_add(route.amount)
    :offset => from.checked_add(route.amount)
  }
}
