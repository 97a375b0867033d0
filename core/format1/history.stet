// The text that has lately been typed, pasted or deleted, so that a paste can refer back to it.
import ../document { Document }

// A reference takes about as many bits as predicting this much text does.
pub const min_copy = 24

// At least this much is kept, or as much as the largest document so far if that's more.
const min_kept = 1 << 20

// Only every fourth position is indexed. A match is then extended backward to its real start.
const stride = 4

// A run of text that also starts `distance` bytes earlier. The two may overlap.
pub data Match { offset: Size, size: Size, distance: Size }

pub type History {
  bytes: List<u8> = [],
  kept: Size = min_kept,

  // Where each hash was last seen. Only the packer builds this, and only when it has to search.
  index: List<Size> = [],
  indexed: Size = 0,
}

pub fn History.new() -> History { History {} }

pub fn History.size(self) -> Size { @bytes.size }

pub fn History.last(self, size: Size) -> [u8] { @bytes[@bytes.size - size..] }

pub fn History.add(edit self, text: [u8]) { @bytes.extend(text) }

pub fn History.add_from(edit self, document: Document, from: Int, to: Int) {
  document.copy_to(from, to, edit @bytes)
}

// Adds `size` bytes, each of which is the same as the one `distance` before it.
pub fn History.repeat(edit self, distance: Size, size: Size) {
  require 1 <= distance <= @bytes.size
  claim @size() == old @size() + size
  claim never panics
  claim terminates

  from = @bytes.size - distance
  var to = @bytes.size
  @bytes.grow_by(size, 0)
  while to < @bytes.size {
    decreases @bytes.size - to

    count = min(to - from, @bytes.size - to)
    @bytes.copy_items(from, to, count)
    to += count
  }
}

// Drops the oldest text once there's twice as much as needs keeping.
pub fn History.trim(edit self, document_size: Size) {
  @kept = max(@kept, document_size)
  if @bytes.size <= 2 * @kept { return }
  @bytes.remove_range(0, @bytes.size - @kept)
  @index.clear()
}

// Finds the parts of a text that will be repeats once it has been added, in order.
pub fn History.matches(edit self, text: [u8]) -> List<Match> {
  start = @bytes.size
  @bytes.extend(text)
  @make_room_in_index()
  var found = List<Match>(), at = start, covered = start
  while at + min_copy <= @bytes.size {
    @index_before(at)
    source = @index[@slot_of(at)]
    size = if source < at { @bytes[at..].common_prefix(@bytes[source..]).size } else { 0 }
    if size < min_copy {
      at += 1
      continue
    }

    earlier = @bytes[covered..at].common_suffix(@bytes[..source]).size
    found.push(Match { offset: at - earlier - start, size: earlier + size, distance: at - source })
    at += size
    covered = at
  }

  @bytes.truncate(start)
  found
}

fn History.make_room_in_index(edit self) {
  if @index.size > @bytes.size / stride { return }
  @index = List.filled(2 << (@bytes.size / stride).bit_width(), 0)
  @indexed = 0
}

fn History.index_before(edit self, end: Size) {
  while @indexed < end {
    @index[@slot_of(@indexed)] = @indexed
    @indexed += stride
  }
}

fn History.slot_of(self, at: Size) -> Int {
  var hash = u64(0)
  for offset in 0..min_copy by 8 {
    hash = (hash.rotate_left(29) ^ @bytes.load_le64(at + offset)) *% 0x9e37_79b9_7f4a_7c15
  }

  Int(hash >> (64 - @index.size.trailing_zeros()))
}
