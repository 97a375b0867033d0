// Predicts where the cursor goes: by some route from where it is, or from a place that was edited.
import ./adaptive { Numbers, Odds, code_tree }
import ../coder { Coder, Count }
import ../document { Document }
import ../event { Unplayable }
import ./mixer { Mixer }
import ../motions { column_of, line_from }
import ./routes { Route, Way, destination, route_between }

// What a position is wanted for. Each purpose has its own habits.
pub type Purpose = move | extend | anchor | head | edit_at | delete_onward | delete_back | from_site

const purpose_count = 8
const site_bits = 4
const site_count = 1 << site_bits

// A jump starts with a symbol, which is a Way or else this.
const way_bits = 4
type Symbol = Int where 0 <= it < 1 << way_bits
const via_site = (1 << way_bits) - 1

// Each purpose has a tree of odds for each last symbol, and then one for them all.
const trees_per_purpose = (1 << way_bits) + 1
const way_odds_count = (purpose_count * trees_per_purpose) << way_bits

pub type Jumps {
  // Where the latest edits ended, newest first. Each moves along with the text around it.
  sites: [Int; site_count] = [0; site_count],
  site_odds: [Odds; site_count] = [Odds(); site_count],

  // The column that a run of up and down arrows started in, which short lines don't change.
  goal: Size? = none,
  last_symbol: Symbol = 0,
  last_lines: Int = 0,
  way_odds: [Odds; way_odds_count] = [Odds(); way_odds_count],
  way_mixer: Mixer<2> = Mixer<2>.new(),

  // An arrow is often pressed again, so its lines are counted by the direction that it last went.
  arrow_lines: [Numbers; 3] = [Numbers(); 3],
  other_lines: Numbers = Numbers(),
  offsets: Numbers = Numbers(),
}

pub fn Jumps.new() -> Jumps { Jumps {} }

pub spec fn Jumps.suits(self, document_size: Int) -> Bool {
  every site in @sites { 0 <= site <= document_size }
}

// Takes note that a range was replaced by `added` bytes.
pub fn Jumps.note_edit(edit self, from: Int, to: Int, added: Size) {
  proved require @suits(Size.largest()), 0 <= from <= to <= Size.largest()
  claim every size: Size {
    if (old self).suits(size) and to <= size { @suits(size - (to - from) + added) }
  }

  claim never panics
  claim terminates

  // An edit that touches a site continues it. Any other takes the place of the oldest.
  continued = @sites.find_where(site => from <= site <= to) else site_count - 1
  for rank in reverse 0..continued { @sites[rank + 1] = @sites[rank] }
  for edit site in @sites {
    site = if site > to { site + (added - (to - from)) } else { min(site, from) }
  }

  @sites[0] = from + added
  @goal = none
}

// Codes a position in the document, which is likely to be related to `from`.
pub fn Jumps.code(
  edit self,
  edit coder: any Coder,
  document: Document,
  purpose: Purpose,
  from: Int,
  wanted: Int,
) -> Int fails Unplayable {
  proved require @suits(document.size()), 0 <= from <= document.size()
  claim if succeeds { 0 <= result <= document.size() }
  claim never panics
  claim terminates

  var route = Route { way: :stay }, site: Int? = none
  if coder.is_writing() { (site, route) = @plan(document, from, wanted) }

  var start = from
  var symbol =
    @code_symbol(edit coder, purpose, if site is none { Int(route.way) } else { via_site })
  if symbol == via_site {
    start = @sites[code_tree(edit coder, edit @site_odds, site_bits, site else 0)]
    @goal = none
    symbol = @code_symbol(edit coder, :from_site, Int(route.way))
  }

  route.way = Way.all.get(symbol) else fail :damaged
  @code_details(edit coder, document, start, edit route)
  position = destination(document, start, route, @goal) else fail :damaged
  document.check_position(position) catch _ { fail :damaged }
  @goal = if route.way is :same_column { column_of(document, start, @goal) } else { none }
  position
}

// Chooses a route, and the site that it starts from unless that's `from`.
fn Jumps.plan(self, document: Document, from: Int, to: Int) -> (Int?, Route) {
  direct = route_between(document, from, to, @goal)
  if direct.is_one_key() { return (none, direct) }
  nearest = @sites.find_min_by(site => (site - to).abs()) else panic("there are always sites")

  // Naming a site takes a few bits, so it has to be much closer.
  if 8 * (@sites[nearest] - to).abs() >= (from - to).abs() { return (none, direct) }
  (nearest, route_between(document, @sites[nearest], to, none))
}

fn Jumps.code_symbol(edit self, edit coder: any Coder, purpose: Purpose, wanted: Int) -> Int {
  claim 0 <= result < 1 << way_bits
  claim never panics
  claim terminates

  first = Int(purpose) * trees_per_purpose
  trees = [(first + @last_symbol) << way_bits, (first + trees_per_purpose - 1) << way_bits]
  @last_symbol = @way_mixer.code_tree(edit coder, edit @way_odds, trees, way_bits, wanted)
  @last_symbol
}

// Codes the numbers that the route's way needs.
fn Jumps.code_details(
  edit self,
  edit coder: any Coder,
  document: Document,
  start: Int,
  edit route: Route,
) fails Unplayable {
  proved require 0 <= start <= document.size()
  claim never panics
  claim terminates

  if route.way is :same_column {
    direction = if @goal is none { 0 } else { @last_lines.sign() }
    route.lines = @arrow_lines[direction + 1].code_signed(edit coder, route.lines)
    @last_lines = route.lines
  } else if route.way.moves_by_lines() {
    route.lines = @other_lines.code_signed(edit coder, route.lines)
  }

  if route.way is :column {
    line = line_from(document, start, route.lines) else fail :damaged
    route.amount = coder.below(Count.of(line.end - line.start) else fail :damaged, route.amount)
  } else if route.way is :offset {
    route.amount = @offsets.code_signed(edit coder, route.amount)
  }
}
