// Predicts the pause before an event, from what the event does and from the pause before.
import ./adaptive { Digits, Numbers, Odds, wide }
import ../coder { Coder }
import ./mixer { Mixer }

// The model sorts events into this many classes that have a rhythm of their own.
pub const class_count = 144
pub type Class = Int where 0 <= it < class_count

const symbol_count = wide + 1
type Symbol = Int where 0 <= it < symbol_count

pub type Timing {
  last_time: Int? = none,

  // All the pauses so far are multiples of this, as when a clock ticks every 10 or 16 ms.
  tick: u64 = 0,
  on_tick: Odds = Odds(),
  last_symbol: Symbol = 0,

  // A tree of odds for the pause's width in each class, and then one for each last symbol.
  widths: [Odds; (class_count + symbol_count) * symbol_count] =
    [Odds(); (class_count + symbol_count) * symbol_count],
  mixer: Mixer<2> = Mixer<2>.new(),
  digits: Digits = Digits(),
  first_time: Numbers = Numbers(),
}

pub fn Timing.new() -> Timing { Timing {} }

// A pause is taken modulo 2^64, so a clock that goes back makes a very long one.
pub fn Timing.code(edit self, edit coder: any Coder, class: Class, wanted: Int) -> Int {
  claim never panics
  claim terminates

  time = if @last_time is some(last) {
    last +% Int.wrap(@code_pause(edit coder, class, u64.wrap(wanted -% last)))
  } else {
    @first_time.code_signed(edit coder, wanted)
  }

  @last_time = time
  time
}

fn Timing.code_pause(edit self, edit coder: any Coder, class: Class, wanted: u64) -> u64 {
  if @tick > 1 and @on_tick.code(edit coder, wanted % @tick == 0) {
    return @tick *% @code_number(edit coder, class, wanted / @tick)
  }

  pause = @code_number(edit coder, class, wanted)
  if @tick != 1 { @tick = @tick.gcd(pause) }
  pause
}

fn Timing.code_number(edit self, edit coder: any Coder, class: Class, wanted: u64) -> u64 {
  claim never panics
  claim terminates

  trees = [class * symbol_count, (class_count + @last_symbol) * symbol_count]
  @last_symbol = @mixer.code_tree(edit coder, edit @widths, trees, 4, min(wanted.bit_width(), wide))
  @digits.code(edit coder, @last_symbol, wanted)
}
