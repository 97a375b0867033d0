// Codes one of sixteen symbols in a single step of the range coder, and numbers on top of that.
//
// As with coder.stet, a model is written once for any Channel. It passes the value that it wants to
// write, and goes on with the value that comes back.
import masks
import ../coder { Reader, Writer, share_bits }
import ./bits { BitReader, BitWriter, Width, low_bits }

pub const symbol_count = 16
pub type Symbol = Int where 0 <= it < symbol_count

const part_count = 1 << share_bits

// How many symbols have been seen, until that makes no more difference.
type Experience = u16 where it <= 60

// How likely each symbol is. It has the parts from its own start up to the next, and at least one.
pub type Shares { starts: [i16; symbol_count] = even_starts(), seen: Experience = 0 }
  claim @starts[0] == 0 and every symbol in 0..symbol_count { @starts[symbol] >= symbol }

pub fn Shares.new() -> Shares { Shares {} }

fn even_starts() -> [i16; symbol_count] {
  var starts = [i16(0); symbol_count]
  for symbol in 0..symbol_count { starts[symbol] = i16(symbol * part_count / symbol_count) }
  starts
}

// The last symbol's parts run around to the first one's start, which is always 0.
inline fn Shares.share_of(self, symbol: Symbol) -> (u16, u16) {
  (start, end) = (u16.wrap(@starts[symbol]), u16.wrap(@starts[(symbol + 1) % symbol_count]))
  (start, (end -% start) % part_count)
}

// For each symbol, the starts that would give it all the parts that the others can spare.
const goals: [[i16; symbol_count]; symbol_count] = goal_table()

fn goal_table() -> [[i16; symbol_count]; symbol_count] {
  var table = [[i16(0); symbol_count]; symbol_count]
  for symbol in 0..symbol_count {
    for other in 0..symbol_count {
      table[symbol][other] =
        i16(if other <= symbol { other } else { part_count - symbol_count + other })
    }
  }

  table
}

// The shares move quickly at first, and then settle. A start moves part of the way to its goal, and
// neither is ever negative, so nothing wraps.
inline fn Shares.learn(edit self, symbol: Symbol) {
  claim @seen >= old @seen
  claim never panics
  claim terminates

  shift = (@seen + 4).bit_width() - 1
  var starts = @starts
  for lane in 0..symbol_count {
    invariant starts[0] == 0 and every other in 0..symbol_count { starts[other] >= other }

    prove lane <= goals[symbol][lane] and goals[symbol][0] == 0
    starts[lane] +%= (goals[symbol][lane] -% starts[lane]) >> shift
  }

  @starts = starts
  @seen = min(@seen + 1, 60)
}

pub trait Channel {
  is_writing(self) -> Bool

  // Whether a reader has read something that no writer wrote, so that its answers mean nothing.
  is_lost(self) -> Bool
  symbol(edit self, edit shares: Shares, wanted: Symbol) -> Symbol

  // Codes the lowest bits of a number as they are.
  digits(edit self, width: Width, wanted: u64) -> u64
    claim result < 1 << width
}

pub type SymbolWriter { coder: Writer = Writer(), bits: BitWriter = BitWriter() }

pub fn SymbolWriter.new() -> SymbolWriter { SymbolWriter {} }

// The symbols and the digits are separate streams.
pub fn SymbolWriter.symbol_bytes(self) -> List<u8> { @coder.bytes() }

pub fn SymbolWriter.digit_bytes(self) -> [u8] { @bits.bytes() }

pub SymbolWriter is Channel {
  fn is_writing(self) -> Bool { true }
  fn is_lost(self) -> Bool { false }

  inline fn symbol(edit self, edit shares: Shares, wanted: Symbol) -> Symbol {
    (start, size) = shares.share_of(wanted)
    @coder.put_share(start, size)
    shares.learn(wanted)
    wanted
  }

  inline fn digits(edit self, width: Width, wanted: u64) -> u64 {
    @bits.put(low_bits(wanted, width), width)
    low_bits(wanted, width)
  }
}

pub type SymbolReader { coder: Reader, bits: BitReader, has_strayed: Bool = false }

pub fn SymbolReader.new(symbols: [u8], digits: [u8]) -> SymbolReader {
  SymbolReader { coder: Reader(symbols), bits: BitReader(digits) }
}

pub SymbolReader is Channel {
  fn is_writing(self) -> Bool { false }
  inline fn is_lost(self) -> Bool { @has_strayed or @coder.has_overrun() or @bits.has_overrun() }

  inline fn symbol(edit self, edit shares: Shares, _wanted: Symbol) -> Symbol {
    claim if old @has_strayed { @has_strayed }
    claim never panics
    claim terminates

    part = @coder.part() else {
      @has_strayed = true
      return 0
    }

    later = masks.bitmask_x16(lane => shares.starts[lane] > part)
    symbol = Symbol(later.trailing_zeros() - 1)
    (start, size) = shares.share_of(symbol)
    @coder.take_share(start, size)
    shares.learn(symbol)
    symbol
  }

  inline fn digits(edit self, width: Width, _wanted: u64) -> u64 { @bits.read(width) }
}

// Widths from this one up share a symbol.
const wide = symbol_count - 1

// Codes a number as its width in bits, and then the digits after its leading 1.
pub inline fn code_number(edit channel: any Channel, edit widths: Shares, wanted: Int) -> Int {
  require wanted >= 0
  claim 0 <= result < 1 << 57

  var width: Int = channel.symbol(edit widths, min(wanted.bit_width(), wide))
  if width == wide {
    width = min(wide + Int(channel.digits(6, u64.wrap(wanted.bit_width() - wide))), 57)
  }

  ((1 << width) >> 1) | Int(channel.digits(max(width - 1, 0), u64(wanted)))
}

// Codes the difference between two sizes.
pub inline fn code_signed(edit channel: any Channel, edit widths: Shares, wanted: Int) -> Int {
  claim -(1 << 57) < result < 1 << 57

  size = code_number(edit channel, edit widths, wanted.abs())
  is_negative = channel.digits(Int(size > 0), u64(wanted < 0)) == 1
  if is_negative { -size } else { size }
}
