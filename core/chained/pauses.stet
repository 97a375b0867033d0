// Codes the pauses before a block's events.
//
// Each event is put in a class by its mark and the one before. A class has one of a few fixed codes
// for its pauses' magnitudes, centered where they've lately been, and the lower digits are written
// as they are. A block starts by saying whether the clock's tick or any class's code has changed.
import ../block { Block, block_size, backspace_mark, echo_mark, insertion_mark, is_key }
import ../event { Unplayable }
import ./bits { BitReader, BitWriter, Width, low_bits, top_bits }
import ./prefix { Codeword }

const class_count = 8
type Class = u8 where it < class_count

// The arithmetic is all on bytes, so that a vector can do many at once.
inline fn class_of(before: u8, mark: u8) -> Class {
  in_word: u8 = if is_letter(mark) { 0 } else { 1 }
  between_words: u8 = if is_key(before) { 2 } else { 3 }
  of_key = if is_letter(before) { in_word } else { between_words }
  of_reaching: u8 = if mark == echo_mark { 6 } else { 7 }
  of_first: u8 = if mark <= insertion_mark { 5 } else { of_reaching }
  of_other: u8 = if mark == before { 4 } else { of_first }
  if is_key(mark) { of_key } else { of_other }
}

inline fn is_letter(mark: u8) -> Bool { mark -% 'a' < 26 }

inline fn classes_of(block: Block) -> [Class; block_size] {
  var classes = [Class(0); block_size]
  classes[0] = class_of(backspace_mark, block.marks[0])
  for at in 1..block_size { classes[at] = class_of(block.marks[at - 1], block.marks[at]) }
  classes
}

// There are two magnitudes for each doubling of a pause plus two, and half the magnitude is how
// many digits that leaves open. No code reaches the highest, which stands for all the longer
// pauses.
type Magnitude = u8 where it <= 82

inline fn magnitude_of(pause: u64) -> Magnitude {
  raised = min(pause, 1 << 42) + 2
  digits = raised.bit_width() - 2
  Magnitude(2 * digits + Int((raised >> digits) & 1))
}

const shortest_pause: List<u64> =
  List.filled_by(83, magnitude => (u64(2 + magnitude % 2) << (magnitude / 2)) - 2)

// A code has codewords for this many magnitudes in a row, and one more that any number can follow.
const span = 16
const max_width = 8

// A code's peak is one of the first nine in its span. It's in the middle, unless that's too near to
// 0. The span starts at an even magnitude.
const peak_count = 9

// A variance of the magnitudes, in 16ths, that each spread is made for. With the first there's only
// one magnitude, which takes no bits.
const variances = [0, 4, 14, 34, 80, 250]

const shape_count = variances.size * peak_count

type Center = Int where 0 <= it < 64
type Spread = Int where 0 <= it < variances.size

// `shape` says which of the fixed codes it is, and `start` is the first magnitude in its span.
data Code { center: Center = 0, spread: Spread = 0, shape: Shape = 0, start: Start = 0 }

type Shape = Int where 0 <= it < shape_count
type Start = Int where 0 <= it <= 56

fn Code.new(center: Center, spread: Spread) -> Code {
  start = max(center - (peak_count - 2), 0) & ~1
  Code { center, spread, shape: spread * peak_count + center - start, start }
}

const shapes: List<List<Codeword>> = List.filled_by(shape_count, shape => {
  (variance, peak) = (variances[shape / peak_count], shape % peak_count)
  if variance == 0 { return List.filled(span + 1, Codeword { bits: 0, width: 0 }) }

  // It's a bell curve with heavy tails.
  weights = List.filled_by(span, offset => {
    (1000 * variance / (variance + 5 * (offset - peak) * (offset - peak))).pow(3)
  })

  prefix.codewords(weights + [weights.sum() / 200], max_width)
})

const all_codewords: List<Codeword> = shapes.flatten()

inline fn Code.codeword(self, offset: Int) -> Codeword {
  all_codewords[@shape * (span + 1) + offset]
}

// What has to be added, modulo 2^64, to a codeword and the digits after it to get the pause.
inline fn bias_of(code: Code, offset: Int) -> u64 {
  magnitude = code.start + offset
  shortest_pause[magnitude] -% (u64(code.codeword(offset).bits) << (magnitude / 2))
}

// `width` takes in the digits that would follow if the span started at 0.
data Entry { offset: Offset, width: FieldWidth } where width >= offset / 2

type Offset = u8 where it <= span
type FieldWidth = u8 where it <= max_width + span / 2

// Each shape's table, one after another.
const entries: List<Entry> = List.filled_by(shape_count, shape => table_of(shape)).flatten()

fn table_of(shape: Int) -> List<Entry> {
  peak = shape % peak_count
  var table = List.filled(1 << max_width, Entry { offset: u8(peak), width: u8(peak / 2) })
  if variances[shape / peak_count] > 0 {
    prefix.fill_table(edit table, shapes[shape], offset => {
      Entry { offset: u8(offset), width: u8(Int(shapes[shape][offset].width) + offset / 2) }
    })
  }

  table
}

// How many magnitudes there were, with their sum and the sum of their squares.
data Moments { count: Int = 0, sum: Int = 0, squares: Int = 0 }

// The same for one magnitude, packed so that a block's can be summed by one addition each.
const packed_moments: List<u64> =
  List.filled_by(83, magnitude => u64(1 + (magnitude << 16) + ((magnitude * magnitude) << 32)))

fn Moments.unpacked(packed: u64) -> Moments {
  Moments {
    count: Int(packed & 0xffff),
    sum: Int(u16.wrap(packed >> 16)),
    squares: Int(packed >> 32),
  }
}

// The variance, times the square of the count.
fn Moments.scatter(self) -> Int { @count * @squares - @sum * @sum }

pub type PauseWriter {
  // All the pauses so far are multiples of this, as when a clock ticks every 10 or 16 ms.
  tick: u64 = 0,
  codes: [Code; class_count] = [Code {}; class_count],
  recent: [Moments; class_count] = [Moments {}; class_count],
  bits: BitWriter = BitWriter(),
}

pub fn PauseWriter.new() -> PauseWriter { PauseWriter {} }

pub fn PauseWriter.bytes(self) -> [u8] { @bits.bytes() }

// It leaves the block's pauses counted in ticks.
pub simd fn PauseWriter.write(edit self, edit block: Block) {
  @write_tick(edit block.pauses[..block.count])
  classes = classes_of(block)
  var magnitudes = [Magnitude(0); block_size], totals = [u64(0); class_count]
  for at in 0..block.count { magnitudes[at] = magnitude_of(block.pauses[at]) }
  for at in 0..block.count { totals[classes[at]] += packed_moments[magnitudes[at]] }
  @write_codes(totals)
  var at = @write_run(block, classes, magnitudes, 0)
  while at < block.count {
    escape = @codes[classes[at]].codeword(span)
    @bits.put(u64(escape.bits), Int(escape.width))
    @bits.put_number(block.pauses[at])
    at = @write_run(block, classes, magnitudes, at + 1)
  }
}

// Writes pauses from `start` on, and returns where it stopped: at the block's end, or at a pause
// that needs an escape.
simd fn PauseWriter.write_run(
  edit self,
  block: Block,
  classes: [Class; block_size],
  magnitudes: [Magnitude; block_size],
  start: Size,
) -> Size {
  var at = start
  codes = @codes
  @bits.with_room(6 * block_size, (edit pen, edit bytes) => {
    while at < block.count {
      code = codes[classes[at]]
      magnitude = Int(magnitudes[at])
      offset = magnitude - code.start
      if not (0 <= offset < span) { break }
      Codeword { bits, width } = code.codeword(offset)
      digits = magnitude / 2
      pen.put(
        edit bytes,
        (u64(bits) << digits) | low_bits(block.pauses[at] + 2, digits),
        Int(width) + digits,
      )
      at += 1
    }
  })

  at
}

fn PauseWriter.write_tick(edit self, edit pauses: [u64]) {
  before = @tick
  for pause in pauses {
    if @tick == 1 { break }
    if pause != 0 and (@tick == 0 or pause % @tick != 0) { @tick = @tick.gcd(pause) }
  }

  has_changed = max(@tick, 1) != max(before, 1)
  @bits.put(u64(has_changed), 1)
  if has_changed {
    @bits.put_number(@tick)
    @recent = [Moments {}; class_count]
  }

  if @tick > 1 {
    for edit pause in pauses { pause /= @tick }
  }
}

fn PauseWriter.write_codes(edit self, totals: [u64; class_count]) {
  for class, total in totals {
    code = if total == 0 { @codes[class] } else { @choose_code(class, Moments.unpacked(total)) }
    @bits.put(u64(code != @codes[class]), 1)
    if code != @codes[class] { @bits.put(u64(8 * code.center + code.spread), 9) }
    @codes[class] = code
  }
}

fn PauseWriter.choose_code(edit self, class: Int, block: Moments) -> Code {
  edit recent = @recent[class]
  if recent.count > 512 {
    recent = Moments { count: recent.count / 2, sum: recent.sum / 2, squares: recent.squares / 2 }
  }

  recent.count += block.count
  recent.sum += block.sum
  recent.squares += block.squares
  center = min((2 * recent.sum + recent.count) / (2 * recent.count), 63)
  if block.scatter() == 0 and block.sum == center * block.count { return Code(center, 0) }

  // The spreads are about 2.5 times apart, so this finds the nearest.
  variance = 16 * recent.scatter() / (recent.count * recent.count)
  Code(center, min(1 + variances[1..].count(each => 3 * each < 2 * variance), variances.size - 1))
}

// A class's code, laid out for reading. The bias for an entry's offset turns its bits into the
// pause.
type Decoder { shape: Shape = 0, more_digits: MoreDigits = 0, biases: [u64; span] = [0; span] }

// How many more digits each pause has than it would if the span started at 0.
type MoreDigits = Int where 0 <= it <= 28

fn Decoder.set(edit self, code: Code) {
  (@shape, @more_digits) = (code.shape, code.start / 2)
  for offset in 0..span { @biases[offset] = bias_of(code, offset) }
}

pub type PauseReader {
  tick: u64 = 1,
  decoders: [Decoder; class_count] = [Decoder {}; class_count],
  bits: BitReader,
}

pub fn PauseReader.new(stream: [u8]) -> PauseReader { PauseReader { bits: BitReader(stream) } }

// Fills in the pauses of a block whose marks are known.
pub simd fn PauseReader.read(edit self, edit block: Block) fails Unplayable {
  claim never panics
  claim terminates

  if @bits.read(1) == 1 { @tick = @bits.read_number() else fail :damaged }
  for edit decoder in @decoders {
    if @bits.read(1) == 1 {
      center = Center(@bits.read(6))
      decoder.set(Code(center, Spread.of(@bits.read(3)) else fail :damaged))
    }
  }

  classes = classes_of(block)
  var at = @read_run(edit block, classes, 0)
  while at < block.count {
    decreases block.count - at

    if @bits.has_overrun() { fail :damaged }
    block.pauses[at] = @bits.read_number() else fail :damaged
    at = @read_run(edit block, classes, at + 1)
  }

  if @bits.has_overrun() { fail :damaged }
  if @tick != 1 {
    for edit pause in block.pauses[..block.count] { pause = pause *% @tick }
  }
}

// Reads pauses from `start` on, and returns where it stopped: at the block's end, just after an
// escape, or when the bits ran out.
simd fn PauseReader.read_run(
  edit self,
  edit block: Block,
  classes: [Class; block_size],
  start: Size,
) -> Size {
  claim start <= result <= max(start, block.count)
  claim never panics
  claim terminates

  bytes = @bits.padded
  var position = @bits.position, at = start

  // Each codeword is found in the bits that were loaded for the pause before, to save waiting.
  var ahead = @bits.peek()
  while at < block.count and position >> 3 <= bytes.size - 8 {
    decreases block.count - at

    decoder = @decoders[classes[at]]
    entry = entries[(decoder.shape << max_width) + Int(ahead >> (64 - max_width))]
    offset = entry.offset
    if offset == span {
      position += Int(entry.width) - span / 2
      break
    }

    width = Int(entry.width) + decoder.more_digits
    window = bytes.load_be64(position >> 3) <<% (position & 7)
    block.pauses[at] = top_bits(window, width) +% decoder.biases[offset]
    position += width
    ahead = window <<% width
    at += 1
  }

  @bits.skip(position - @bits.position)
  at
}
