// Predicts where the cursor goes: by a key, to a place on some line, or back to where an edit was.
import ../document { Document, is_position }
import ../event { Unplayable }
import ../motions { column_of, indent_end, line_from, word_left, word_reach, word_right }
import ./symbols { Channel, Shares, code_signed }

// What a position is wanted for. Each purpose has its own habits.
pub type Purpose = move | extend | anchor | edit_at | other_end

// A way is coded as its position here, so format 1 has its own list, in format1/routes.stet.
type Way =
  // One key makes each of these jumps.
  | char_left
  | char_right
  | line_up
  | line_down
  | word_left
  | word_right
  | stay
  | document_start
  | document_end

  // These first go up or down by a number of lines.
  | line_end
  | line_start
  | line_indent
  | site
  | near_site
  | offset

// `amount` is a number of lines or of bytes.
data Route { way: Way, site: Int = 0, amount: Int = 0 }

const site_count = 8

// Past these many bytes, looking at lines takes time and saves little.
const arrow_reach = 512
const line_reach = 4096

pub type Jumps {
  // Where the latest edits ended, newest first. Each moves along with the text around it. They're
  // only guesses, and where one leads is checked, so their sums are left to wrap.
  sites: [Int; site_count] = [0; site_count],

  // The column that a run of up and down arrows started in, which short lines don't change.
  goal: Size? = none,

  // A key is often pressed again, so a move is predicted from the way that the last one went.
  last_way: Way = :stay,
  ways: [Shares; Way.all.size + Purpose.all.size] = [Shares(); Way.all.size + Purpose.all.size],
  ranks: Shares = Shares(),
  lines: Shares = Shares(),
  offsets: [Shares; Purpose.all.size] = [Shares(); Purpose.all.size],
  site_offsets: Shares = Shares(),
}

pub fn Jumps.new() -> Jumps { Jumps {} }

// Whether the last jump was one that an arrow key makes.
pub fn Jumps.was_arrow(self) -> Bool { Int(@last_way) <= Int(Way.word_right) }

pub type Sites = [Int; site_count]

// Takes note that another file was opened, which may have sites already. It returns the old file's.
pub fn Jumps.note_opening(edit self, sites: Sites?) -> Sites {
  (@goal, @last_way) = (none, :stay)
  replace(edit @sites, sites else [0; site_count])
}

// Takes note that a range was replaced by `added` bytes.
pub inline fn Jumps.note_edit(edit self, from: Size, to: Size, added: Size) {
  // An edit that touches a site continues it. Any other takes the place of the oldest.
  var touched = 1 << (site_count - 1), moved = [0; site_count]
  for rank in 0..site_count {
    site = @sites[rank]
    touched |= Int((from <= site) & (site <= to)) << rank
    moved[rank] = if site > to { site +% (added - (to - from)) } else { min(site, from) }
  }

  continued = touched.trailing_zeros()
  for rank in 1..site_count {
    @sites[rank] = if rank <= continued { moved[rank - 1] } else { moved[rank] }
  }

  @sites[0] = from + added
  @goal = none
  @last_way = :stay
}

// Codes a position in the document, which is likely to be related to `from`.
pub simd fn Jumps.code(
  edit self,
  edit channel: any Channel,
  document: Document,
  purpose: Purpose,
  from: Int,
  wanted: Int,
) -> Int fails Unplayable {
  require 0 <= from <= document.size()
  claim if succeeds and not channel.is_writing() { is_position(document.content(), result) }

  var route = if channel.is_writing() {
    @plan(document, from, wanted)
  } else {
    Route { way: :stay }
  }

  context = if purpose is :move { Int(@last_way) } else { Way.all.size + Int(purpose) }
  route.way = Way.all.get(channel.symbol(edit @ways[context], Int(route.way))) else fail :damaged
  if route.way is :site | :near_site {
    route.site = channel.symbol(edit @ranks, route.site)
    if route.site >= site_count { fail :damaged }
  }

  if route.way is :line_end | :line_start | :line_indent | :near_site | :offset {
    edit widths = match route.way {
      :offset => @offsets[Int(purpose)]
      :near_site => @site_offsets
      else => @lines
    }

    route.amount = code_signed(edit channel, edit widths, route.amount)
  }

  @goal = if route.way is :line_up | :line_down { column_of(document, from, @goal) } else { none }
  @last_way = route.way
  if channel.is_writing() { return wanted }
  position = @destination(document, from, route) else fail :damaged
  document.check_position(position) catch _ { fail :damaged }
  position
}

// Finds the simplest route.
inline fn Jumps.plan(self, document: Document, from: Int, to: Int) -> Route {
  distance = (to - from).abs()
  if distance == 0 { return Route { way: :stay } }
  if distance <= 4 {
    if to == document.char_before(from) { return Route { way: :char_left } }
    if to == document.char_after(from) { return Route { way: :char_right } }
  }

  (low, high) = (min(from, to), max(from, to))
  can_use_lines = distance <= line_reach and are_line_ends_near(document, low, high)
  if distance <= arrow_reach and can_use_lines and document.has_break(low, high) {
    way = if to < from { Way.line_up } else { Way.line_down }
    if @destination(document, from, Route { way }) == to { return Route { way } }
  }

  var nearest = 0, nearest_distance = Int.max_value()
  for rank, site in @sites {
    if (site - to).abs() < nearest_distance {
      (nearest, nearest_distance) = (rank, (site - to).abs())
    }
  }

  if nearest_distance == 0 { return Route { way: :site, site: nearest } }
  if to == 0 { return Route { way: :document_start } }
  if to == document.size() { return Route { way: :document_end } }
  if distance <= word_reach {
    if to < from and to == word_left(document, from) { return Route { way: :word_left } }
    if to > from and to == word_right(document, from) { return Route { way: :word_right } }
  }

  if can_use_lines and place_on_line(document, to) is some(way) {
    lines = document.count_breaks(low, high)
    return Route { way, amount: if to < from { -lines } else { lines } }
  }

  // Naming a site takes a few bits, so it has to be much closer.
  if 8 * nearest_distance >= distance { return Route { way: :offset, amount: to - from } }
  Route { way: :near_site, site: nearest, amount: to - @sites[nearest] }
}

// A route by lines has both sides search for their ends, which in a minified file are megabytes
// away.
inline fn are_line_ends_near(document: Document, low: Int, high: Int) -> Bool {
  (low <= line_reach or document.has_break(low - line_reach, low))
    and (high + line_reach >= document.size() or document.has_break(high, high + line_reach))
}

// For a position that isn't at either end of the document.
inline fn place_on_line(document: Document, at: Int) -> Way? {
  (before, after) = (document.byte(at - 1), document.byte(at))
  if before == '\n' { return :line_start }
  if after == '\n' and before != '\r' { return :line_end }
  if after == '\r' and at + 1 < document.size() and document.byte(at + 1) == '\n' {
    return :line_end
  }

  if before is not ' ' | '\t' or after is ' ' | '\t' { return none }
  var start = at - 1
  while start > 0 and document.byte(start - 1) is ' ' | '\t' { start -= 1 }
  if start == 0 or document.byte(start - 1) == '\n' { :line_indent } else { none }
}

// Where a route leads. If it came from a damaged stream, that may be nowhere, or outside the text.
inline fn Jumps.destination(self, document: Document, from: Int, route: Route) -> Int? {
  require 0 <= from <= document.size(), 0 <= route.site < site_count
  proved require route.way is not :offset or route.amount.abs() < 1 << 57
  claim never panics
  claim terminates

  match route.way {
    :char_left => document.char_before(from)
    :char_right => document.char_after(from)
    :line_up | :line_down => {
      line = try line_from(document, from, if route.way is :line_up { -1 } else { 1 })
      min(line.start + column_of(document, from, @goal), line.end)
    }
    :word_left => word_left(document, from)
    :word_right => word_right(document, from)
    :stay => from
    :document_start => 0
    :document_end => document.size()
    :line_end => line_from(document, from, route.amount)?.end
    :line_start => line_from(document, from, route.amount)?.start
    :line_indent => indent_end(document, try line_from(document, from, route.amount))
    :site => @sites[route.site]
    :near_site => @sites[route.site] +% route.amount
    :offset => from + route.amount
  }
}
