// A binary range coder, which spends less than a bit on a decision that was expected.
//
// Each model is written once, for any Coder, so that packing and replay can't drift apart. A model
// passes the value that it wants to write, and goes on with the value that comes back. A Writer
// returns what it was given. A Reader ignores that, and returns what the stream says.

// The probability that a decision is true, in 65,536ths.
pub type Chance = Int where 0 < it < 1 << 16

pub type Count = Int where 1 <= it <= 1 << 16

pub trait Coder {
  is_writing(self) -> Bool

  // Whether a Reader has used more bytes than it was given, so that its answers mean nothing.
  has_overrun(self) -> Bool

  bit(edit self, chance: Chance, wanted: Bool) -> Bool

  // Codes a number from 0 to count - 1, all of which are equally likely.
  below(edit self, count: Count, wanted: Int) -> Int
    claim 0 <= result < count
}

// Both sides look at 7 bytes of the stream, and move on by 4 when the range gets narrow.
const window_bytes = 7
const full_range = 1 << 56
const narrow_range = 1 << 24

pub type Writer { output: List<u8> = [], low: Int = 0, range: Int = full_range }

pub fn Writer.new() -> Writer { Writer {} }

pub Writer is Coder {
  fn is_writing(self) -> Bool { true }
  fn has_overrun(self) -> Bool { false }

  inline fn bit(edit self, chance: Chance, wanted: Bool) -> Bool {
    split = (@range >> 16) * chance
    @low += if wanted { 0 } else { split }
    @range = if wanted { split } else { @range - split }
    if @range < narrow_range { @advance() }
    wanted
  }

  fn below(edit self, count: Count, wanted: Int) -> Int {
    if not (0 <= wanted < count) { panic("a model's value is outside the range that it gave") }
    step = @range / count
    @low += step * wanted
    @range = if wanted == count - 1 { @range - step * wanted } else { step }
    if @range < narrow_range { @advance() }
    wanted
  }
}

// A symbol of a larger alphabet is coded by its share of this many parts.
pub const share_bits = 15

// Writes the symbol that has `size` parts from `start` on.
pub inline fn Writer.put_share(edit self, start: u16, size: u16) {
  step = @range >> share_bits
  @low += step * Int(start)
  @range = step * Int(size)
  if @range < narrow_range { @advance() }
}

fn Writer.advance(edit self) {
  if @low >= full_range { carry(edit @output) }
  @output.put_be32(u32.wrap(@low >> 24))
  @low = (@low % narrow_range) << 32
  @range <<= 32
}

// Returns a stream of all that has been written so far. Writing can go on afterward.
pub fn Writer.bytes(self) -> List<u8> {
  var output = copy @output

  // A Reader takes the bytes past the end to be zeros, so the range's roundest number is shortest.
  var spare_bits = 56
  while @low.round_up(1 << spare_bits) >= @low + @range { spare_bits -= 8 }
  last = @low.round_up(1 << spare_bits)
  if last >= full_range { carry(edit output) }
  for shift in reverse spare_bits / 8..window_bytes { output.push(u8.wrap(last >> (8 * shift))) }
  output
}

// Adds one to the number that the bytes spell.
fn carry(edit output: List<u8>) {
  for at in reverse 0..output.size {
    output[at] = output[at] +% 1
    if output[at] != 0 { return }
  }
}

// `offset` is how far the stream's number is above the bottom of the range.
pub type Reader { input: List<u8>, position: Size, offset: Int, range: Int = full_range }
  claim 0 <= @offset < @range and narrow_range <= @range <= full_range

pub fn Reader.new(input: [u8]) -> Reader {
  Reader { input: copy input, position: window_bytes, offset: number_at(input, 0, window_bytes) }
}

pub Reader is Coder {
  fn is_writing(self) -> Bool { false }
  fn has_overrun(self) -> Bool { @position > @input.size + window_bytes }

  inline fn bit(edit self, chance: Chance, _wanted: Bool) -> Bool {
    claim never panics
    claim terminates

    split = (@range >> 16) * chance
    value = @offset < split
    @narrow(if value { 0 } else { split }, if value { split } else { @range - split })
    value
  }

  fn below(edit self, count: Count, _wanted: Int) -> Int {
    claim never panics
    claim terminates

    // The last value also gets what's left over from the division.
    step = @range / count
    value = min(@offset / step, count - 1)
    @narrow(step * value, if value == count - 1 { @range - step * value } else { step })
    value
  }
}

// One of the next symbol's parts. A damaged stream may have none.
pub inline fn Reader.part(self) -> i16? {
  claim if result is some(part) { part >= 0 }
  claim never panics
  claim terminates

  i16.of(@offset / (@range >> share_bits))
}

// Moves past the symbol that has that part.
pub inline fn Reader.take_share(edit self, start: u16, size: u16) {
  proved require @part() is some(part) and start <= part < start + size <= 1 << share_bits
  claim @range >= narrow_range
  claim never panics
  claim terminates

  step = @range >> share_bits
  @narrow(step * Int(start), step * Int(size))
}

// Keeps the part of the range that has the stream's number.
inline fn Reader.narrow(edit self, start: Int, size: Int) {
  proved require 0 <= start <= @offset < start + size, size <= full_range
  claim @range == if size < narrow_range { size << 32 } else { size }
  claim never panics
  claim terminates

  (@offset, @range) = (@offset - start, size)
  if size >= narrow_range { return }
  if @input.be32(@position) is some(word) {
    @offset = (@offset << 32) | Int(word)
    @position += 4
  } else {
    // It stops counting once it has overrun.
    @offset = (@offset << 32) | number_at(@input, @position, 4)
    @position = min(@position + 4, @input.size + window_bytes + 1)
  }

  @range <<= 32
}

// The number that some bytes spell, with zeros for those past the end.
fn number_at(input: [u8], start: Size, count: Size) -> Int {
  require count <= window_bytes
  claim 0 <= result < 1 << (8 * count)
  claim never panics
  claim terminates

  var number = 0
  for done in 0..count {
    invariant 0 <= number < 1 << (8 * done)

    number = (number << 8) | Int(input.get(start + done) else 0)
  }

  number
}
