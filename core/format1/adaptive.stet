// Models that learn how likely each value is from the values that they've coded.
import leb128
import ../coder { Coder }
import ../event { Unplayable }

// The odds of one decision. They move quickly at first, and then settle.
pub type Odds { pub readonly chance: u16 = 1 << 15, seen: Experience = 0 }
  claim @chance >= margin

// It's two bytes wide so that a table of odds is aligned.
type Experience = u16 where it <= 255

pub fn Odds.new() -> Odds { Odds {} }

const learning_rates: List<u16> = List.filled_by(256, seen => u16((2 << 16) / (2 * seen + 3)))

// No chance comes closer than this to certainty, which limits what a surprise can cost.
const margin = 32

pub inline fn Odds.code(edit self, edit coder: any Coder, wanted: Bool) -> Bool {
  value = coder.bit(Int(@chance), wanted)
  @learn(value)
  value
}

pub inline fn Odds.learn(edit self, value: Bool) {
  goal = if value { (1 << 16) - margin } else { margin }
  @chance = u16(Int(@chance) + (((goal - Int(@chance)) * Int(learning_rates[@seen])) >> 16))
  @seen = min(@seen + 1, 255)
}

// Codes a number of `bits` bits, from the highest down, each in the light of those above it.
pub inline fn code_tree(edit coder: any Coder, edit tree: [Odds], bits: Int, wanted: Int) -> Int {
  proved require 0 <= bits <= 4, tree.size >= 1 << bits
  claim 0 <= result < 1 << bits
  claim never panics
  claim terminates

  var node = 1
  for shift in reverse 0..bits {
    invariant 1 << (bits - shift) <= node < 2 << (bits - shift)

    node = 2 * node + Int(tree[node].code(edit coder, (wanted >> shift) & 1 == 1))
  }

  node - (1 << bits)
}

// Codes a number from 0 to `steps.size`. It's quickest if the small ones are commonest.
pub inline fn code_rank(edit coder: any Coder, edit steps: [Odds], wanted: Int) -> Int {
  for rank in 0..steps.size {
    if steps[rank].code(edit coder, wanted == rank) { return rank }
  }

  steps.size
}

// Widths from this one up share a symbol, and are then told apart without learning.
pub const wide = 15

// Codes any u64 as its width in bits, and then its digits.
pub type Numbers { widths: [Odds; 16] = [Odds {}; 16], digits: Digits = Digits {} }

pub fn Numbers.new() -> Numbers { Numbers {} }

pub fn Numbers.code(edit self, edit coder: any Coder, wanted: u64) -> u64 {
  claim never panics
  claim terminates

  symbol = code_tree(edit coder, edit @widths, 4, min(wanted.bit_width(), wide))
  @digits.code(edit coder, symbol, wanted)
}

pub fn Numbers.code_signed(edit self, edit coder: any Coder, wanted: Int) -> Int {
  leb128.from_zigzag(@code(edit coder, leb128.zigzag(wanted)))
}

pub fn Numbers.code_size(edit self, edit coder: any Coder, wanted: Size) -> Size fails Unplayable {
  Size.of(@code(edit coder, u64(wanted))) else fail :damaged
}

// Only the first two digits after a number's leading 1 are learned. The rest are mostly noise.
pub type Digits { leading: [[Odds; 4]; 16] = [[Odds {}; 4]; 16] }

pub fn Digits.new() -> Digits { Digits {} }

// Codes the rest of a number whose width, or else `wide`, has been coded as `symbol`.
pub fn Digits.code(edit self, edit coder: any Coder, symbol: Int, wanted: u64) -> u64 {
  require 0 <= symbol <= wide
  claim never panics
  claim terminates

  if symbol <= 1 { return u64(symbol) }
  width = if symbol < wide {
    symbol
  } else {
    wide + coder.below(65 - wide, wanted.bit_width() - wide)
  }

  learned = min(width - 1, 2)
  var left = width - 1 - learned
  var value = u64(
    (1 << learned)
      + code_tree(edit coder, edit @leading[symbol], learned, Int((wanted >> left) & 3))
  )
  while left > 0 {
    invariant 0 <= left < width and value < 1 << (width - left)

    count = min(left, 16)
    left -= count
    value =
      (value << count) | u64(coder.below(1 << count, Int(u16.wrap(wanted >> left)) % (1 << count)))
  }

  value
}
