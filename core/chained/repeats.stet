// Finds the long runs of a text that have been seen before, so that they can become references.
import ../shelf { Slot, nowhere }

// A reference takes about as many bits as predicting this much text does.
pub const min_repeat = 48

// Only every sixteenth position is indexed, by the bytes up to the next. A repeat is then extended
// backward to its real start.
pub const stride = 16

// A part of the file in a slot.
pub data Excerpt { slot: Slot = nowhere, start: Size = 0, text: List<u8> = [] }

// What a paste may be a new version of: text that was just deleted, the open file around it, or the
// file that was last left, around its cursor.
pub data Originals { deleted: [u8] = [], nearby: Excerpt = Excerpt {}, left: Excerpt = Excerpt {} }

// A run can be seen earlier in the text itself, where the two may overlap.
pub type Seen = in_history | in_deleted | in_nearby | in_left | in_itself

// A part of a text that's also at `source` in another.
pub data Run { offset: Size, size: Size = 0, source: Size = 0 }

// A run, and which text that other one is.
pub data Repeat { offset: Size, size: Size, source: Size, seen: Seen }

// Where each hash was last seen, counted in strides. What's found is always checked.
pub type Index { slots: List<u32> = [], indexed: Size = 0 }

pub fn Index.new() -> Index { Index {} }

// Finds a text's repeats, in order. The history may have grown since the last call.
pub fn Index.repeats(
  edit self,
  history: [u8],
  text: [u8],
  originals: Originals = Originals {},
) -> List<Repeat> {
  var found = List<Repeat>()
  if text.size < min_repeat { return found }
  (deleted, nearby, left) = (originals.deleted, originals.nearby.text[..], originals.left.text[..])
  var of_deleted = Index(), of_nearby = Index(), of_left = Index(), own = Index()
  var at = 0, covered = 0
  @add_all(history)
  of_deleted.add_all(deleted)
  of_nearby.add_all(nearby)
  of_left.add_all(left)
  own.make_room(text.size)
  while at + stride <= text.size {
    own.add_up_to(text, at)
    hash = hash_at(text, at)
    var run = Repeat { offset: at, size: 0, source: 0, seen: :in_itself }
    run.improve(text, covered, at, history, @source_of(hash), history.size, :in_history)
    run.improve(text, covered, at, deleted, of_deleted.source_of(hash), deleted.size, :in_deleted)
    run.improve(text, covered, at, nearby, of_nearby.source_of(hash), nearby.size, :in_nearby)
    run.improve(text, covered, at, left, of_left.source_of(hash), left.size, :in_left)
    run.improve(text, covered, at, text, own.source_of(hash), at, :in_itself)
    if run.size >= min_repeat {
      found.push(run)
      at = run.offset + run.size
      covered = at
    } else {
      // New text is passed over faster and faster. An odd step still meets every position in a
      // stride.
      at += min((at - covered) / 128, 3) * 2 + 1
    }
  }

  found
}

// The longest run in `other` that the stride of text from `at` leads to, which may be empty. It
// starts no earlier than `covered`. The other text may have grown since the last call.
pub fn Index.longest_run(edit self, other: [u8], text: [u8], covered: Size, at: Size) -> Run {
  var longest = Run { offset: at }
  @add_all(other)
  for start in at..min(at + stride, text.size - stride + 1) {
    source = @source_of(hash_at(text, start))
    if run_through(text, covered, start, other, source, other.size) is some(run)
        and run.size > longest.size {
      longest = run
    }
  }

  longest
}

// Becomes the run that `at` shares with `source`, if that's longer.
inline fn Repeat.improve(
  edit self,
  text: [u8],
  covered: Size,
  at: Size,
  other: [u8],
  source: Size,
  limit: Size,
  seen: Seen,
) {
  if run_through(text, covered, at, other, source, limit) is some(run) and run.size > @size {
    self = Repeat { offset: run.offset, size: run.size, source: run.source, seen }
  }
}

// The run that `at` shares with `source`. The source has to be before `limit`, and the run starts
// no earlier than `covered`.
inline fn run_through(
  text: [u8],
  covered: Size,
  at: Size,
  other: [u8],
  source: Size,
  limit: Size,
) -> Run? {
  if source >= limit or other.le64(source) != text.load_le64(at) { return none }
  earlier = text[covered..at].common_suffix(other[..source]).size
  size = earlier + text[at..].common_prefix(other[source..]).size
  Run { offset: at - earlier, size, source: source - earlier }
}

fn Index.add_all(edit self, bytes: [u8]) {
  @make_room(bytes.size)
  @add_up_to(bytes, bytes.size - stride + 1)
}

fn Index.make_room(edit self, size: Size) {
  if @slots.size > size / stride { return }
  @slots = List.filled(2 << (size / stride).bit_width(), u32(0))
  @indexed = 0
}

inline fn Index.add_up_to(edit self, bytes: [u8], end: Int) {
  while @indexed < end {
    @slots[@slot_of(hash_at(bytes, @indexed))] = u32.wrap(@indexed / stride)
    @indexed += stride
  }
}

inline fn Index.source_of(self, hash: u64) -> Size { stride * Int(@slots[@slot_of(hash)]) }

inline fn Index.slot_of(self, hash: u64) -> Int { Int(hash.mul_high(u64(@slots.size))) }

inline fn hash_at(bytes: [u8], at: Size) -> u64 {
  ((bytes.load_le64(at) *% 0xd6e8_feb8_6659_fd93).rotate_left(29) ^ bytes.load_le64(at + 8))
    *% 0x9e37_79b9_7f4a_7c15
}
