// Finds the long runs of a text that have been seen before, so that they can become references.

// A reference takes about as many bits as predicting this much text does.
const min_repeat = 48

// Only every sixteenth position is indexed, by the bytes up to the next. A repeat is then extended
// backward to its real start.
const stride = 16

// A run that's also at `source`, either in the history or earlier in the text, where the two may
// overlap.
pub data Repeat { offset: Size, size: Size, source: Size, is_in_history: Bool }

// Where each hash was last seen, counted in strides. What's found is always checked.
pub type Index { slots: List<u32> = [], indexed: Size = 0 }

pub fn Index.new() -> Index { Index {} }

// Finds a text's repeats, in order. The history may have grown since the last call.
pub fn Index.repeats(edit self, history: [u8], text: [u8]) -> List<Repeat> {
  var found = List<Repeat>()
  if text.size < min_repeat { return found }
  @make_room(history.size)
  @add_up_to(history, history.size - stride + 1)
  var own = Index(), at = 0, covered = 0
  own.make_room(text.size)
  while at + stride <= text.size {
    own.add_up_to(text, at)
    hash = hash_at(text, at)
    repeat = repeat_at(text, covered, at, history, @source_of(hash), history.size, true)
      else repeat_at(text, covered, at, text, own.source_of(hash), at, false)
    if repeat is some(run) {
      found.push(run)
      at = run.offset + run.size
      covered = at
    } else {
      // New text is passed over faster and faster. An odd step still meets every position in a
      // stride.
      at += min((at - covered) / 128, 3) * 2 + 1
    }
  }

  found
}

// The run that `at` shares with `source`, which has to be before `limit`. It starts no earlier than
// `covered`.
inline fn repeat_at(
  text: [u8],
  covered: Size,
  at: Size,
  other: [u8],
  source: Size,
  limit: Size,
  is_in_history: Bool,
) -> Repeat? {
  if source >= limit or other.le64(source) != text.load_le64(at) { return none }
  earlier = text[covered..at].common_suffix(other[..source]).size
  size = earlier + text[at..].common_prefix(other[source..]).size
  if size < min_repeat { return none }
  Repeat { offset: at - earlier, size, source: source - earlier, is_in_history }
}

fn Index.make_room(edit self, size: Size) {
  if @slots.size > size / stride { return }
  @slots = List.filled(2 << (size / stride).bit_width(), u32(0))
  @indexed = 0
}

inline fn Index.add_up_to(edit self, bytes: [u8], end: Int) {
  while @indexed < end {
    @slots[@slot_of(hash_at(bytes, @indexed))] = u32.wrap(@indexed / stride)
    @indexed += stride
  }
}

inline fn Index.source_of(self, hash: u64) -> Size { stride * Int(@slots[@slot_of(hash)]) }

inline fn Index.slot_of(self, hash: u64) -> Int { Int(hash.mul_high(u64(@slots.size))) }

inline fn hash_at(bytes: [u8], at: Size) -> u64 {
  ((bytes.load_le64(at) *% 0xd6e8_feb8_6659_fd93).rotate_left(29) ^ bytes.load_le64(at + 8))
    *% 0x9e37_79b9_7f4a_7c15
}
