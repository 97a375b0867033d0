// Predicts text from the words that are already there, much as an editor completes them.
//
// Both sides keep all the text so far, and remember where it has lately gone on after each byte. A
// token is either a byte that's spelled out, or says which of those continuations is right, and for
// how long.
import masks
import ./bits { BitReader, BitWriter, Pen, low_bits, top_bits }
import ./prefix { Codeword, is_code, max_weight }

const min_match = 3
const max_match = 32

// The continuations of a byte are ranked from the latest. A token has one of four reaches, which
// says how many bits of rank follow it.
const rank_count = 256
const reach_count = 4
const first_match = 256

// This token has both sides make a new code from the tokens that they've seen.
const relearn = first_match + (max_match - min_match + 1) * reach_count
const token_count = relearn + 1
const max_width = 12

// No stream holds more than this much text for each of its bytes.
pub const max_ratio = 8 * max_match / 3 + 1

// How often each byte is spelled out in source code, among about 8,000 tokens.
table usual_weight(byte: u8) -> Int {
  ' ' or 'e'                           => 400
  'a' or 'i' or 'n' or 'o' or 'r' or 's' or 't' => 240
  '\n' or '(' or ')' or ',' or '.' or '_' or 'c' or 'd' or 'l' or 'p' => 128
  'j' or 'q' or 'x' or 'z' or '*' or '+' or '/' or '[' or ']' => 16
  'a'..='z' or '"' or '\'' or '='      => 64
  '#' or '-' or ':' or '0' or '1'      => 32
  'A'..='T' or '2'..='9' or '{' or '}' => 12
  '!'..='~' or '\t' or '\r'            => 4
  else                                 => 0
}

const first_code: List<Codeword> = prefix.codewords(
  List.filled_by(token_count, token => {
    if token < first_match {
      usual_weight(u8(token))
    } else if token == relearn {
      0
    } else {
      size = match_size(token)
      if size == max_match { 32 } else { 2000 / (size * size + 1) }
    }
  }),
  max_width,
)

fn match_size(token: Size) -> Int { min_match + (token - first_match) / reach_count }

fn rank_width(token: Size) -> Int { 2 + 2 * (token % reach_count) }

// Every text starts with this, so that its first byte has one before it.
pub fn empty_text() -> List<u8> { ['\n'] }

// Where the tokens after each byte started, modulo 2^16, in a ring whose next slot is in `turns`.
type Continuations {
  turns: [u8; 128] = [0; 128],
  starts: List<u16> = List.filled(128 * rank_count, u16(0)),
} where starts.size == 128 * rank_count

inline fn Continuations.add(edit self, context: Int, at: Int) {
  @starts[context * rank_count + Int(@turns[context])] = u16.wrap(at)
  @turns[context] = @turns[context] +% 1
}

// The position before `at` that a slot stands for.
inline fn Continuations.source(self, context: Int, slot: u8, at: Int) -> Int {
  at - 1 - Int(u16.wrap(at - 1) -% @starts[context * rank_count + Int(slot)])
}

fn context_of(before: u8) -> Int { Int(before & 0x7f) }

// Makes the code that `relearn` stands for. The counts fade, so that later text can outweigh them.
fn relearned(edit counts: [Int; token_count]) -> List<Codeword> {
  require counts.all(count => 0 <= count <= max_weight)
  claim result.size == token_count and is_code(result, max_width)
  claim every token in 0..token_count { 0 <= counts[token] <= (old counts)[token] }

  code = prefix.codewords(counts, max_width)
  for edit count in counts { count /= 2 }
  code
}

// The writer only reviews its code this often, and a reader refuses a new one any sooner.
const first_review = 512

fn review_after(at: Size) -> Int { at + min(at, 1 << 15) }

const hash_bits = 14

// The writer waits for this much text, so that it works in long runs.
const batch_size = 64

pub type WordWriter {
  continuations: Continuations = Continuations {},

  // The slot that last had each hash of a byte and the three after it.
  slots: List<u8> = List.filled(1 << hash_bits, u8(0)),
  code: List<Codeword> = copy first_code,
  counts: [Int; token_count] = [0; token_count],
  bits: BitWriter = BitWriter(),

  // How much of the text has been written, and how much will have been when the code is reviewed.
  pub readonly written: Size = 1,
  next_review: Size = first_review,
}

pub fn WordWriter.new() -> WordWriter { WordWriter {} }

// Writes most of what has been added to the text. The last bytes wait to see how they go on.
pub inline fn WordWriter.catch_up(edit self, text: [u8]) {
  if text.size - @written >= max_match + batch_size {
    @write(text, text.size - max_match, text.size)
  }
}

// Writes the rest of the text, and returns the stream. The next stream still knows its words.
pub fn WordWriter.finish(edit self, edit text: List<u8>) -> List<u8> {
  size = text.size
  text.grow_by(max_match, 0)
  @write(text, size, size)
  text.truncate(size)
  copy replace(edit @bits, BitWriter()).bytes()
}

// Returns a stream as `finish` would if `more` were added to the text, but learns nothing from it.
pub simd fn WordWriter.preview(self, text: [u8], more: [u8]) -> BitWriter {
  require 1 <= @written <= text.size

  rest = concat([text[@written - 1..], more, [u8(0); max_match]])
  var bits = copy @bits, passed = [0; 128], at = 1
  bits.with_room(2 * rest.size, (edit pen, edit bytes) => {
    while at < rest.size - max_match {
      // The reader does learn, so each token here pushes the older continuations down a rank.
      context = context_of(rest[at - 1])
      slot = @slots[hash_of(rest, at)]
      rank = Int(@continuations.turns[context] -% 1 -% slot) + passed[context]
      source = @continuations.source(context, slot, @written)
      is_usable = rank < rank_count
        and source + max_match <= text.size
        and @written + at - 1 - source <= 1 << 16
      shared = if is_usable { shared_size(text, source, rest, at) } else { 0 }
      size = min(shared, rest.size - max_match - at)
      if size < min_match {
        _ = put_byte(edit pen, edit bytes, @code, rest[at])
        at += 1
      } else {
        _ = put_match(edit pen, edit bytes, @code, size, u8(rank))
        at += size
      }

      passed[context] += 1
    }
  })

  bits
}

// Writes the tokens that start before `stop`, none of which goes past `end`.
fn WordWriter.write(edit self, text: [u8], stop: Size, end: Size) {
  while @written < stop {
    if @written >= @next_review { @review_code() }
    @write_tokens(text, min(stop, @next_review), end)
  }
}

simd fn WordWriter.write_tokens(edit self, text: [u8], stop: Size, end: Size) {
  require stop <= end, stop + max_match <= text.size

  code = @code[..token_count]
  edit slots = @slots[..1 << hash_bits]
  var at = @written
  @bits.with_room((stop - at) * max_width / 8 + 4, (edit pen, edit bytes) => {
    while 1 <= at < stop {
      context = context_of(text[at - 1])
      turn = @continuations.turns[context]
      slot = replace(edit slots[hash_of(text, at)], turn)
      source = @continuations.source(context, slot, at)
      @continuations.add(context, at)
      size = min(shared_size(text, source, text, at), end - at)
      if size < min_match {
        @counts[put_byte(edit pen, edit bytes, code, text[at])] += 1
        at += 1
      } else {
        @counts[put_match(edit pen, edit bytes, code, size, turn -% 1 -% slot)] += 1
        at += size
      }
    }
  })

  @written = at
}

inline fn hash_of(text: [u8], at: Int) -> Int {
  Int((text.load_le32(at - 1) *% 0x9e37_79b1) >> (32 - hash_bits))
}

// How many bytes are the same at two places, up to max_match.
inline fn shared_size(text: [u8], source: Int, other: [u8], at: Int) -> Int {
  (first, second) = (text[source..][..max_match], other[at..][..max_match])
  masks.bitmask_x32(lane => first[lane] != second[lane]).trailing_zeros()
}

// These two return the token that they wrote.
inline fn put_byte(edit pen: Pen, edit bytes: [u8], code: [Codeword], byte: u8) -> Int {
  pen.put(edit bytes, u64(code[byte].bits), Int(code[byte].width))
  Int(byte)
}

inline fn put_match(edit pen: Pen, edit bytes: [u8], code: [Codeword], size: Int, rank: u8) -> Int {
  reach = ((rank | 1).bit_width() - 1) / 2
  token = first_match + (size - min_match) * reach_count + reach
  extra = 2 + 2 * reach
  pen.put(edit bytes, (u64(code[token].bits) << extra) | u64(rank), Int(code[token].width) + extra)
  token
}

// A new code takes both sides some time, so it's only made if this one suits the text badly, as it
// does a language with another alphabet.
fn WordWriter.review_code(edit self) {
  total = @counts.sum()
  var wasted_bits = 0
  for token, count in @counts {
    if count > 0 {
      wasted_bits += count * (Int(@code[token].width) - (total / count).bit_width())
    }
  }

  if wasted_bits > 256 {
    @bits.put(u64(@code[relearn].bits), Int(@code[relearn].width))
    @code = relearned(edit @counts)
  }

  @next_review = review_after(@written)
}

// What the reader needs to know about a token. `width` takes in the rank after it, if any.
data Entry { token: Token, width: EntryWidth, size: EntrySize }

type Token = u16 where it < token_count
type EntryWidth = u8 where 1 <= it <= max_width + 8
type EntrySize = u8 where it <= max_match

const first_table: List<Entry> = table_for(first_code)

fn table_for(code: [Codeword]) -> List<Entry> {
  require code.size == token_count
  require code.all(
    codeword => 1 <= codeword.width <= max_width and Int(codeword.bits) < 1 << Int(codeword.width)
  )
  claim result.size == 1 << max_width
  claim never panics
  claim terminates

  var table = List.filled(1 << max_width, Entry { token: relearn, width: max_width, size: 0 })
  prefix.fill_table(edit table, code, token => {
    is_match = first_match <= token < relearn
    Entry {
      token: Token(token),
      width: EntryWidth(Int(code[token].width) + (if is_match { rank_width(token) } else { 0 })),
      size: EntrySize(if is_match { match_size(token) } else { Int(token < first_match) }),
    }
  })

  table
}

pub type WordReader {
  continuations: Continuations = Continuations {},
  table: List<Entry> = copy first_table,
  counts: [Int; token_count] = [0; token_count],

  // The text, and then room to copy a whole match of the largest size from or to its end.
  pub readonly padded: List<u8> = empty_text(),
  pub readonly size: Size = 1,
  next_review: Int = first_review,
  is_lost: Bool = false,
}
  claim @next_review >= first_review
  claim 1 <= @size <= @padded.size and @table.size == 1 << max_width
  claim @is_lost or are_learned_from(@continuations, @counts, @size)

// Whether they could have come from a text of this size.
spec fn are_learned_from(
  continuations: Continuations,
  counts: [Int; token_count],
  size: Int,
) -> Bool {
  (every start in continuations.starts { start < size })
    and every count in counts { 0 <= count <= size }
}

pub fn WordReader.new() -> WordReader { WordReader {} }

// Adds `size` bytes to the text. It returns false if this stream or an earlier one is damaged.
pub simd fn WordReader.read(edit self, stream: [u8], size: Size) -> Bool {
  claim @size == old @size + if result { size } else { 0 }
  claim @padded.size <= max(old @padded.size, old @size + max_ratio * stream.size + max_match)
  claim if result {
    size <= max_ratio * stream.size and @size + max_match <= @padded.size
  }

  // A new code takes as long to make as thousands of bytes do to read, so there can't be many.
  claim table_for.calls.size <= 1 + size / 512 and table_for.calls.size <= 65 + size / 32_768

  // The text so far never changes, so a segment can go on using it.
  claim @padded.size >= old @padded.size and @padded[..old @size] == (old @padded)[..old @size]
  claim never panics
  claim terminates

  if @is_lost or size > max_ratio * stream.size { return false }
  @is_lost = true
  end = @size + size
  @padded.grow_to(end + max_match, 0)
  var bits = BitReader(stream), at = @size
  loop {
    invariant @size <= at <= end and @padded[..@size] == (old @padded)[..@size]

    // The new codes so far have been spread through the text.
    invariant if table_for.calls.size > 0 {
      512 * table_for.calls.size <= @next_review - @size
        and 32_768 * (table_for.calls.size - 64) <= @next_review - @size
    }

    decreases 8 * bits.padded.size - bits.position

    at = read_run(edit bits, @table, edit @continuations, edit @counts, edit @padded, at, end)
    if at >= end or bits.has_overrun() { break }
    if at < @next_review { return false }
    @next_review = review_after(at)
    bits.skip(Int(@table[Int(bits.peek() >> (64 - max_width))].width))
    @table = table_for(relearned(edit @counts))
  }

  if at != end or bits.has_overrun() { return false }
  (@size, @is_lost) = (end, false)
  true
}

// Reads tokens until the text reaches `end`, the bits run out or `relearn` is next. It returns the
// text's size.
//
// There's no telling whether a byte or a match will come, so both take the same steps, and
// `is_byte` is a mask that picks the result.
simd fn read_run(
  edit bits: BitReader,
  table: [Entry],
  edit continuations: Continuations,
  edit counts: [Int; token_count],
  edit text: [u8],
  start: Size,
  end: Size,
) -> Size {
  require table.size == 1 << max_width, 1 <= start <= end, end + max_match <= text.size
  proved require are_learned_from(continuations, counts, start)
  claim are_learned_from(continuations, counts, result) and bits.position >= old bits.position
  claim start <= result and text[..start] == (old text)[..start]
  claim never panics
  claim terminates

  bytes = bits.padded
  var position = bits.position, at = start, before = text[start - 1]
  while at < end and position >> 3 <= bytes.size - 8 {
    invariant are_learned_from(continuations, counts, at)
      and bits.position <= position <= 8 * bytes.size
    decreases end - at

    window = bytes.load_be64(position >> 3) <<% (position & 7)
    Entry { token, width, size } = table[Int(window >> (64 - max_width))]
    if size == 0 { break }
    position += width
    counts[token] += 1

    context = context_of(before)
    is_byte = u8(0) -% u8(token < first_match)
    rank = u8(low_bits(top_bits(window, width), rank_width(token))) & ~is_byte
    source = continuations.source(context, continuations.turns[context] -% 1 -% rank, at)
    continuations.add(context, at)
    byte = u8.wrap(token) & is_byte
    first = byte | (text[source] & ~is_byte)
    if at - source >= size {
      before = byte | (text[source + size - 1] & ~is_byte)
      text.copy32(source, at)
    } else {
      repeat(edit text, source, at, size)
      before = text[at + size - 1]
    }

    text[at] = first
    at += size
  }

  bits.skip(position - bits.position)
  at
}

// Copies a match that overlaps itself.
inline fn repeat(edit text: [u8], source: Int, at: Int, size: Int) {
  claim every i in 0..min(at, text.size) { text[i] == (old text)[i] }

  var offset = 0
  while offset < size {
    text[at + offset] = text[source + offset]
    offset += 1
  }
}
