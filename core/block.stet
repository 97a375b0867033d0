// A run of events that are decoded together, with a mark and a pause for each.
//
// A mark below 0x80 is a key: that character was typed at the cursor. Most events are keys, and
// need nothing more. The other marks are named here.

pub const block_size = 256

// The byte before the cursor was deleted.
pub const backspace_mark: u8 = 0x80

// These each come with two numbers, and an insertion comes with its text too.
pub const insertion_mark: u8 = 0x81
pub const deletion_mark: u8 = 0x82
pub const selection_mark: u8 = 0x84

// These are selections too, but have rhythms of their own: one key moved the cursor, or the editor
// reported it where it already was.
pub const arrow_mark: u8 = 0x85
pub const echo_mark: u8 = 0x86

// A file was created, opened, renamed or removed.
pub const file_mark: u8 = 0x83

pub type Count = Int where 0 <= it <= block_size

// A pause is the time since the event before, modulo 2^64.
pub data Block {
  count: Count = 0,

  // There's room after the last, so that marks can be copied in 32 at a time.
  marks: [u8; block_size + 32] = [0; block_size + 32],
  pauses: [u64; block_size] = [0; block_size],
}

pub inline fn Block.add(edit self, mark: u8) {
  @marks[@count] = mark
  @count += 1
}

pub fn is_key(mark: u8) -> Bool { mark < 0x80 }

// Reading the document in the middle of a block repeats the block's edits, so a block ends early
// once they've moved this many bytes.
pub fn work_limit(document_size: Size) -> Int { max(2 * document_size, 1 << 18) }
