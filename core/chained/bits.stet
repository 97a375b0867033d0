// Streams of bits, with the highest bit of each byte first.

// The most that can be written or read at once.
pub type Width = Int where 0 <= it <= 56

// There's spare room after the last bit, so that eight bytes can always be stored at once.
pub type BitWriter { buffer: List<u8> = [], position: Size = 0, recent: u64 = 0 }

pub fn BitWriter.new() -> BitWriter { BitWriter {} }

// The value has to fit in the width.
pub inline fn BitWriter.put(edit self, value: u64, width: Width) {
  at = @position >> 3
  if at + 8 > @buffer.size { @buffer.grow_by(@buffer.size / 2 + 256, 0) }
  @recent = (@recent <<% width) | value
  @buffer.store_be64(at, (@recent <<% 1) <<% (63 - (@position & 7) - width))
  @position += width
}

// Writes any number, as its width and then its digits.
pub fn BitWriter.put_number(edit self, value: u64) {
  width = value.bit_width()
  @put(u64(width), 7)
  @put(value >> 32, max(width - 32, 0))
  @put(value & 0xffff_ffff, min(width, 32))
}

// Lets a loop write up to `size` bytes, without making room or updating the writer each time.
pub inline fn BitWriter.with_room(edit self, size: Size, write: fn(edit Pen, edit [u8])) {
  at = @position >> 3
  if at + size + 8 > @buffer.size { @buffer.grow_to(@buffer.size * 5 / 4 + size + 8, 0) }
  var pen = Pen { at, used: @position & 7, recent: @recent }
  write(edit pen, edit @buffer)
  (@position, @recent) = (8 * pen.at + pen.used, pen.recent)
}

// It's at a byte of the buffer, and has used some of that byte's bits.
pub type Pen { at: Int, used: Used, recent: u64 }

type Used = Int where 0 <= it < 8

pub inline fn Pen.put(edit self, edit buffer: [u8], value: u64, width: Width) {
  used = @used + width
  @recent = (@recent <<% width) | value
  buffer.store_be64(@at, @recent <<% (-used & 63))
  (@at, @used) = (@at + (used >> 3), used & 7)
}

pub fn BitWriter.bytes(self) -> [u8] { @buffer[..(@position + 7) >> 3] }

// It reads zeros after the end of its input.
pub type BitReader { pub readonly padded: List<u8>, pub readonly position: Size = 0 }
  claim padding <= @padded.size and @position <= 8 * @padded.size

const padding = 8

pub fn BitReader.new(input: [u8]) -> BitReader {
  BitReader { padded: concat([input, [u8(0); padding]]) }
}

// The next 57 bits or more, at the top of the result.
pub inline fn BitReader.peek(self) -> u64 {
  (@padded.be64(@position >> 3) else 0) <<% (@position & 7)
}

// It stops at the end of the padding, where it has already overrun.
pub inline fn BitReader.skip(edit self, width: Size) {
  @position = min(@position + width, 8 * @padded.size)
}

pub inline fn BitReader.read(edit self, width: Width) -> u64 {
  value = top_bits(@peek(), width)
  @skip(width)
  value
}

pub fn BitReader.read_number(edit self) -> u64? {
  width = Int(@read(7))
  if width > 64 { return none }
  high = @read(max(width - 32, 0))
  (high << 32) | @read(min(width, 32))
}

pub fn BitReader.has_overrun(self) -> Bool { @position > 8 * (@padded.size - padding) }

pub inline fn top_bits(bits: u64, width: Width) -> u64 { (bits >> 1) >> (63 - width) }

pub inline fn low_bits(bits: u64, width: Width) -> u64 { bits & ((u64(1) << width) - 1) }
