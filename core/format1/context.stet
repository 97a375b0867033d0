// A summary of the text just before a position, which says where to look for the next byte.
import ../document { Document, is_word_byte }

// This is enough to take in the start of the line above, in ordinary code.
const reach = 128

pub type Context {
  // The last eight bytes, with the latest lowest.
  pub readonly recent: u64 = 0,

  // Hashes of the word so far, which is 0 between words, and of the word before it.
  pub readonly word: u64 = 0,
  pub readonly previous_word: u64 = 0,

  // Whether the line has only had blanks so far.
  pub readonly is_indenting: Bool = true,

  // Only the difference between these two is used, so they can count modulo 2^64.
  indent: Int = 0,
  indent_above: Int = 0,
  last_above: u8 = 0,
}

pub fn Context.new() -> Context { Context {} }

pub fn Context.at(document: Document, position: Int) -> Context {
  require 0 <= position <= document.size()
  claim never panics
  claim terminates

  var context = Context {}
  for at in max(position - reach, 0)..position { context.push(document.byte(at)) }
  context
}

pub fn Context.push_all(edit self, bytes: [u8]) {
  for byte in bytes.last_items(reach) { @push(byte) }
}

pub inline fn Context.push(edit self, byte: u8) {
  if is_word_byte(byte) {
    @word = (@word +% u64(byte)) *% 0x2545_f491_4f6c_dd1d
  } else if @word != 0 {
    (@previous_word, @word) = (@word, 0)
  }

  if byte == '\n' {
    if not @is_indenting {
      @indent_above = @indent
      @last_above = if @last() == '\r' { u8.wrap(@recent >> 8) } else { @last() }
    }

    (@indent, @is_indenting) = (0, true)
  } else if @is_indenting and byte is ' ' | '\t' {
    @indent +%= 1
  } else if byte != '\r' {
    @is_indenting = false
  }

  @recent = (@recent <<% 8) | u64(byte)
}

pub fn Context.last(self) -> u8 { u8.wrap(@recent) }

// How this line's indent compares with the last line that had code, and whether that opened a
// block.
pub fn Context.indent_shape(self) -> u8 {
  u8(
    2 * ((@indent -% @indent_above).clamp(-15, 15) + 16) + Int(@last_above is ':' | '{' | '(' | '[')
  )
}
