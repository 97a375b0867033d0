// Predicts typed text from the words that the document already has, and from what was just erased.
//
// Each of several sources guesses the next byte. The guesses are offered in turn, so a byte that
// was expected takes one decision. Only a byte that nobody guessed is spelled out in bits.
import ./adaptive { Odds }
import ../coder { Coder }
import ./context { Context }
import ../document { Document, is_continuation, is_word_byte }
import ../event { Unplayable }
import ./mixer { Mixer }

// An insertion of up to this many bytes is a keystroke, or an editor's response to one.
pub const max_burst = 24

// The byte that last followed some context, and how often in a row. A confidence of 0 is no guess.
type Guess { byte: u8 = 0, confidence: Confidence = 0, check: u16 = 0 }
type Confidence = u8 where it <= max_confidence

const max_confidence = 4
const guess_bits = 17

// The erased text is one source, and the others are the contexts of `hashes_of`.
const context_count = 5
const source_count = context_count + 1
const max_offers = 3

// This much of an erased text is expected again. By then the contexts have picked up its trail.
const max_erased = 64

// How the erased text has fared, which takes the place of its guess's confidence.
type Retyping = after_backspace | after_deletion | corrected | matching

// An offer has from 0 to 3 or more sources against it, and may have a second one for it.
const backing_count = 4 * 2

// Where each group of odds starts in `Keys.odds`.
const by_agreement = 0
const by_strength = by_agreement + (max_offers << source_count) * max_confidence
const by_pair = by_strength + max_offers * source_count * max_confidence * backing_count
const spelling_alone = by_pair + (1 << 12)
const spelling_by_byte = spelling_alone + 256
const spelling_by_pair = spelling_by_byte + 256 * 128
const ending_by_byte = spelling_by_pair + 256 * 256
const ending_by_shape = ending_by_byte + 256 * 3
const odds_count = ending_by_shape + 256 * 3

pub type Keys {
  context: Context = Context(),

  // The position that `context` is for, unless the text before it has changed. It's only
  // compared, so it can count modulo 2^64.
  context_position: Int? = none,
  guesses: List<Guess> = List.filled(1 << guess_bits, Guess {}),

  // What was erased at the cursor, which is often typed again.
  erased: Deque<u8> = Deque(),
  retyping: Retyping = :after_deletion,
  odds: List<Odds> = List.filled(odds_count, Odds()),
  offer_mixers: [Mixer<3>; max_offers] = [Mixer<3>.new(); max_offers],
  spelling_mixer: Mixer<3> = Mixer<3>.new(),
  ending_mixer: Mixer<2> = Mixer<2>.new(),

  // How many bytes ago the guesses last failed. A typo is seldom guessed, and is soon erased.
  pub readonly since_surprise: u8 = 0,
} where guesses.size == 1 << guess_bits and odds.size == odds_count

pub fn Keys.new() -> Keys { Keys {} }

// Gets ready to code text that's inserted at a position.
pub fn Keys.start_at(edit self, document: Document, position: Int) {
  require 0 <= position <= document.size()
  claim never panics
  claim terminates

  if @context_position != position { @context = Context.at(document, position) }
  @context_position = position
}

// Moves past text that a reference has supplied. Its words were learned when they first came.
pub fn Keys.pass_over(edit self, text: [u8]) {
  @context.push_all(text)
  @context_position = @context_position.map(position => position +% text.size)
  @erased.clear()
}

// Takes note of a deletion, before the document changes.
pub fn Keys.note_deletion(edit self, document: Document, from: Int, to: Int) {
  require 0 <= from <= to <= document.size()
  claim never panics
  claim terminates

  if to != document.selection.head { @erased.clear() }
  for at in reverse from..min(to, from + max_erased) { @erased.push_front(document.byte(at)) }
  while @erased.size > max_erased { @erased.pop_back() }
  @retyping = if to - from > 1 { :after_deletion } else { :after_backspace }
  @context_position = none
}

// Codes the text of a keystroke, which has from 1 to max_burst bytes.
pub fn Keys.code_burst(edit self, edit coder: any Coder, wanted: [u8]) -> List<u8>
    fails Unplayable {
  claim never panics
  claim terminates

  var text = List<u8>(), chars = 0
  loop {
    decreases max_burst - text.size

    first = @code_byte(edit coder, wanted.get(text.size) else 0)
    text.push(first)
    for _ in 1..(~first).leading_zeros() {
      text.push(@code_byte(edit coder, wanted.get(text.size) else 0))
    }

    if text.size > max_burst { fail :damaged }
    if @code_ending(edit coder, min(chars, 2), text.size == wanted.size) { return text }
    chars += 1
  }
}

// An editor's indent ends where the line above suggests, and a completion at the end of a word.
fn Keys.code_ending(edit self, edit coder: any Coder, stage: Int, wanted: Bool) -> Bool {
  require 0 <= stage <= 2
  claim never panics
  claim terminates

  shape = if @context.is_indenting {
    2 + Int(@context.indent_shape())
  } else {
    Int(stage > 0 and is_word_byte(@guess_for(word_hash(@context)).byte))
  }

  slots = [
    ending_by_byte + 256 * stage + Int(@context.last()),
    ending_by_shape + 256 * stage + shape,
  ]
  @ending_mixer.code(edit coder, edit @odds, slots, wanted)
}

// Codes the next byte at the position where the keys were started, and learns from it.
pub fn Keys.code_byte(edit self, edit coder: any Coder, wanted: u8) -> u8 {
  claim never panics
  claim terminates

  hashes = hashes_of(@context)
  var guesses = [Guess {}; source_count]
  if @erased.first() is some(byte) {
    guesses[0] = Guess { byte, confidence: u8(1 + Int(@retyping)) }
  }

  for source, hash in hashes { guesses[source + 1] = @guess_for(hash) }

  offered = @code_offers(edit coder, guesses, wanted)
  byte = offered else @spell(edit coder, wanted)
  @since_surprise = if offered is none { 0 } else { @since_surprise.saturating_add(1) }
  for hash in hashes { @guesses[slot_of(hash)].learn(u16.wrap(hash >> 16), byte) }
  @follow_erased(byte)
  @context.push(byte)
  @context_position = @context_position.map(position => position +% 1)
  byte
}

// The contexts, from the one that's most to be trusted. Each hash's best bits are its highest.
fn hashes_of(context: Context) -> [u64; context_count] {
  [
    mix(context.recent, 1),
    mix(context.word +% 3 *% context.previous_word +% u64(context.last()), 2),
    mix(context.recent & 0xffff_ffff, 3),
    word_hash(context),
    mix(context.recent & 0xffff, 4),
  ]
}

// Where there's no word to complete, the line's indent or the last bytes stand in for one.
fn word_hash(context: Context) -> u64 {
  if context.word != 0 { return mix(context.word, 5) }
  if context.is_indenting {
    mix(u64(context.indent_shape()), 6)
  } else {
    mix(context.recent & 0xff_ffff, 7)
  }
}

fn mix(value: u64, salt: u64) -> u64 {
  (value +% (salt *% 0xd6e8_feb8_6659_fd93)) *% 0x9e37_79b9_7f4a_7c15
}

fn slot_of(hash: u64) -> Int { Int(hash >> (64 - guess_bits)) }

fn Keys.guess_for(self, hash: u64) -> Guess {
  guess = @guesses[slot_of(hash)]
  if guess.check == u16.wrap(hash >> 16) { guess } else { Guess {} }
}

// A guess that has done well survives one miss, so that a typo doesn't replace a known word.
fn Guess.learn(edit self, check: u16, byte: u8) {
  if @check == check and @byte == byte {
    @confidence = min(@confidence + 1, max_confidence)
  } else if @check == check and @confidence > 2 {
    @confidence = 2
  } else {
    self = Guess { byte, confidence: 1, check }
  }
}

// Offers each different guess until one is right, and returns that one.
fn Keys.code_offers(
  edit self,
  edit coder: any Coder,
  guesses: [Guess; source_count],
  wanted: u8,
) -> u8? {
  claim never panics
  claim terminates

  // These have a bit for each source.
  var untried = 0
  for source, guess in guesses {
    invariant 0 <= untried < 1 << source
    invariant every done in 0..source { (untried >> done) & 1 == 0 or guesses[done].confidence > 0 }

    untried |= Int(guess.confidence > 0) << source
  }

  for offer in 0..max_offers {
    invariant 0 <= untried < 1 << source_count
    invariant every source in 0..source_count {
      (untried >> source) & 1 == 0 or guesses[source].confidence > 0
    }

    if untried == 0 { break }
    leader = untried.trailing_zeros()
    Guess { byte, confidence, .. } = guesses[leader]
    var agreeing = 0
    for source, guess in guesses { agreeing |= Int(guess.byte == byte) << source }
    agreeing &= untried
    strength = Int(confidence) - 1
    backing = 2 * min((untried & ~agreeing).count_ones(), 3) + Int(agreeing.count_ones() > 1)
    slots = [
      by_agreement + ((offer << source_count) + agreeing) * max_confidence + strength,
      by_strength
        + ((offer * source_count + leader) * max_confidence + strength) * backing_count
        + backing,
      by_pair + Int(mix((u64(@context.last()) << 8) | u64(byte), 8) >> 52),
    ]

    if @offer_mixers[offer].code(edit coder, edit @odds, slots, byte == wanted) { return byte }
    untried &= ~agreeing
  }

  none
}

fn Keys.spell(edit self, edit coder: any Coder, wanted: u8) -> u8 {
  claim never panics
  claim terminates

  trees = [
    spelling_alone,
    spelling_by_byte + 256 * Int(@context.last() % 128),
    spelling_by_pair + 256 * Int(mix(@context.recent & 0xffff, 9) >> 56),
  ]

  u8(@spelling_mixer.code_tree(edit coder, edit @odds, trees, 8, Int(wanted)))
}

// One wrong byte may be the correction, with the rest to follow. After two, the text is new.
fn Keys.follow_erased(edit self, byte: u8) {
  expected = @erased.pop_front() else return
  if expected == byte {
    @retyping = :matching
  } else if @retyping is :corrected {
    @erased.clear()
  } else {
    @retyping = :corrected
  }
}
