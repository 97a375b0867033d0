// The text that's being edited, and its selection.
//
// It's a gap buffer: the spare room is kept where the last edit was, so a keystroke moves no text.
import masks
import ./event { Action, Refusal, Selection }

pub type Document {
  buffer: List<u8> = [],
  gap_start: Size = 0,
  gap_end: Size = 0,
  pub readonly selection: Selection = Selection {},
} where gap_start <= gap_end <= buffer.size

pub fn Document.new(text: Str) -> Document {
  claim result.content() == text.bytes and result.selection == (Selection {})

  Document { buffer: copy text.bytes }
}

pub fn Document.of(take text: Text) -> Document {
  claim result.content() == (old text).bytes

  Document { buffer: text.into_bytes() }
}

// The document's bytes, as claims see them.
pub spec fn Document.content(self) -> [u8] { @buffer[..@gap_start] + @buffer[@gap_end..] }

pub fn Document.size(self) -> Size {
  claim result == @content().size

  @buffer.size - (@gap_end - @gap_start)
}

pub fn Document.byte(self, at: Int) -> u8 {
  require 0 <= at < @size()
  claim result == @content()[at]

  @buffer[if at < @gap_start { at } else { at + (@gap_end - @gap_start) }]
}

// Appends a range of the document to `out`.
pub fn Document.copy_to(self, from: Int, to: Int, edit out: List<u8>) {
  require 0 <= from <= to <= @size()
  claim out == old out + @content()[from..to]

  gap = @gap_end - @gap_start
  if from < @gap_start { out.extend(@buffer[from..min(to, @gap_start)]) }
  if to > @gap_start { out.extend(@buffer[max(from, @gap_start) + gap..to + gap]) }
}

pub fn Document.text(self) -> Text {
  var bytes = List<u8>()
  @copy_to(0, @size(), edit bytes)
  bytes.into_text() else panic("edits only add or remove whole characters")
}

pub fn Document.into_text(take self) -> Text {
  proved require is_utf8(@content())
  claim result.bytes == (old self).content()
  claim never panics
  claim terminates

  var document = take self
  document.move_gap(document.size())
  Document { buffer, gap_start, .. } = take document
  var bytes = take buffer
  bytes.truncate(gap_start)
  bytes.into_text() else panic("edits only add or remove whole characters")
}

// A copy whose gap has a given size.
pub fn Document.copy_with_room(self, room: Size) -> Document {
  claim result.content() == @content() and result.selection == @selection

  var buffer = List<u8>()
  buffer.reserve_exact(@size() + room)
  buffer.extend(@buffer[..@gap_start])
  buffer.grow_by(room, 0)
  buffer.extend(@buffer[@gap_end..])
  Document { buffer, gap_start: @gap_start, gap_end: @gap_start + room, selection: @selection }
}

// Gives up the gap, if that's much larger than the text.
pub fn Document.trim(edit self) {
  claim @content() == (old self).content() and @selection == old @selection

  if @gap_end - @gap_start > 2 * @size() + 256 { self = @copy_with_room(0) }
}

// Whether two documents have the same text and selection.
pub fn Document.matches(self, other: Document) -> Bool {
  claim result == (@selection == other.selection and @content() == other.content())

  @selection == other.selection
    and @size() == other.size()
    and @has_at(0, other.buffer[..other.gap_start])
    and @has_at(other.gap_start, other.buffer[other.gap_end..])
}

// Whether the document has a text at a position.
pub fn Document.has_at(self, at: Size, text: [u8]) -> Bool {
  claim result == (at + text.size <= @size() and @content()[at..at + text.size] == text)

  if at + text.size > @size() { return false }
  split = (@gap_start - at).clamp(0, text.size)
  @buffer[at..at + split] == text[..split]
    and @buffer[at + split + (@gap_end - @gap_start)..].starts_with(text[split..])
}

// Where the character that ends at a position starts. At the start of the text, that's 0.
pub fn Document.char_before(self, at: Int) -> Int {
  require 0 <= at <= @size()
  claim 0 <= result <= at
  claim never panics
  claim terminates

  var start = max(at - 1, 0)
  while start > 0 and is_continuation(@byte(start)) { start -= 1 }
  start
}

// Where the character that starts at a position ends. At the end of the text, that's the end.
pub fn Document.char_after(self, at: Int) -> Int {
  require 0 <= at <= @size()
  claim at <= result <= @size()
  claim never panics
  claim terminates

  var end = min(at + 1, @size())
  while end < @size() and is_continuation(@byte(end)) { end += 1 }
  end
}

pub inline fn Document.line_start(self, at: Int) -> Int {
  require 0 <= at <= @size()
  claim 0 <= result <= at

  (@break_before(at, 1) else -1) + 1
}

// The position of the line's LF, or the end of the text if it has none.
pub inline fn Document.line_break(self, at: Int) -> Int {
  require 0 <= at <= @size()
  claim at <= result <= @size()

  @break_after(at, 1) else @size()
}

// The position of the nth LF before a position, counting from 1. The text's start counts as one
// at -1.
pub simd fn Document.break_before(self, at: Int, n: Int) -> Int? {
  require 0 <= at <= @size(), n >= 1
  claim if result is some(found) { -1 <= found < at }
  claim never panics
  claim terminates

  var left = n
  if at > @gap_start
      and last_break(@buffer[@gap_end..][..at - @gap_start], edit left) is some(found) {
    return @gap_start + found
  }

  last_break(@buffer[..min(at, @gap_start)], edit left)
    else (if left == 1 { some(-1) } else { none })
}

// The position of the nth LF from a position on, counting from 1.
pub simd fn Document.break_after(self, at: Int, n: Int) -> Int? {
  require 0 <= at <= @size(), n >= 1
  claim if result is some(found) { at <= found < @size() }
  claim never panics
  claim terminates

  var left = n
  if at < @gap_start and first_break(@buffer[at..@gap_start], edit left) is some(found) {
    return at + found
  }

  from = max(at, @gap_start)
  from + try first_break(@buffer[from + (@gap_end - @gap_start)..], edit left)
}

// These find the nth LF from one end, or else take from n those that they passed.
inline fn last_break(bytes: [u8], edit n: Int) -> Int? {
  proved require n >= 1
  claim n >= 1
  claim if result is some(found) { 0 <= found < bytes.size }
  claim never panics
  claim terminates

  var end = bytes.size
  while end >= 64 {
    end -= 64
    var breaks = breaks_in(bytes[end..][..64])
    if breaks.count_ones() >= n {
      for passed in 1..n {
        invariant breaks.count_ones() > n - passed

        breaks ^= u64(1) << (breaks.bit_width() - 1)
      }

      return end + breaks.bit_width() - 1
    }

    n -= breaks.count_ones()
  }

  while bytes[..end].find_last('\n') is some(found) {
    if n == 1 { return found }
    (n, end) = (n - 1, found)
  }

  none
}

inline fn first_break(bytes: [u8], edit n: Int) -> Int? {
  proved require n >= 1
  claim n >= 1
  claim if result is some(found) { 0 <= found < bytes.size }
  claim never panics
  claim terminates

  var start = 0
  while start + 64 <= bytes.size {
    var breaks = breaks_in(bytes[start..][..64])
    if breaks.count_ones() >= n {
      for passed in 1..n {
        invariant breaks.count_ones() > n - passed

        breaks = masks.clear_first_set_bit(breaks)
      }

      return start + breaks.trailing_zeros()
    }

    (n, start) = (n - breaks.count_ones(), start + 64)
  }

  while bytes[start..].find('\n') is some(found) {
    if n == 1 { return start + found }
    (n, start) = (n - 1, start + found + 1)
  }

  none
}

inline fn breaks_in(bytes: [u8]) -> u64 {
  require bytes.size == 64

  masks.bitmask_x64(lane => bytes[lane] == '\n')
}

// How many LFs a range has.
pub inline fn Document.count_breaks(self, from: Int, to: Int) -> Int {
  gap = @gap_end - @gap_start
  @buffer[min(from, @gap_start)..min(to, @gap_start)].count(byte => byte == '\n')
    + @buffer[max(from, @gap_start) + gap..max(to, @gap_start) + gap].count(byte => byte == '\n')
}

// Whether a range has an LF.
pub inline fn Document.has_break(self, from: Int, to: Int) -> Bool {
  gap = @gap_end - @gap_start
  @buffer[min(from, @gap_start)..min(to, @gap_start)].find('\n') is not none
    or @buffer[max(from, @gap_start) + gap..max(to, @gap_start) + gap].find('\n') is not none
}

// The first position in a range that has the text.
pub fn Document.find(self, text: [u8], from: Int, to: Int) -> Int? {
  require 0 <= from <= to <= @size()

  (split, gap) = (@gap_start.clamp(from, to), @gap_end - @gap_start)
  if @buffer[from..split].find_bytes(text) is some(at) { return from + at }
  seam_start = max(split - text.size, from)
  var seam = List<u8>()
  @copy_to(seam_start, min(split + text.size, to), edit seam)
  if seam.find_bytes(text) is some(at) { return seam_start + at }
  @buffer[split + gap..to + gap].find_bytes(text).map(at => split + at)
}

// Everything outside ASCII counts as part of a word.
pub fn is_word_byte(byte: u8) -> Bool {
  byte.is_letter() or byte.is_digit() or byte == '_' or byte >= 0x80
}

// Whether a byte of UTF-8 belongs to a character that started before it.
pub fn is_continuation(byte: u8) -> Bool { 0x80 <= byte < 0xc0 }

// Whether a position is in the text, and not in the middle of a character.
pub spec fn is_position(text: [u8], at: Int) -> Bool {
  at == text.size or (0 <= at < text.size and (text[at] <= 0x7f or text[at] >= 0xc0))
}

// Whether an action is an edit that can be made to a text.
pub spec fn fits(text: [u8], action: Action) -> Bool {
  match action {
    :insert(at, _) => is_position(text, at)
    :delete(from, to) => from <= to and is_position(text, from) and is_position(text, to)
    :select(anchor, head) => is_position(text, anchor) and is_position(text, head)
    else => false
  }
}

// What an action that fits does to a text.
pub spec fn edited(text: [u8], action: Action) -> [u8] {
  if not fits(text, action) { return text }
  match action {
    :insert(at, added) => text[..at] + added.bytes + text[at..]
    :delete(from, to) => text[..from] + text[to..]
    else => text
  }
}

// Whether this is the selection that an action leaves. An edit leaves a bare cursor, at the end of
// the new text or where the old text was.
pub spec fn is_left_by(selection: Selection, action: Action) -> Bool {
  match action {
    :insert(at, added) => selection.anchor == at + added.size and selection.head == at + added.size
    :delete(from, _) => selection.anchor == from and selection.head == from
    :select(anchor, head) => selection.anchor == anchor and selection.head == head
    else => false
  }
}

// Whether both ends of a selection are positions in the text.
pub spec fn is_within(selection: Selection, text: [u8]) -> Bool {
  is_position(text, selection.anchor) and is_position(text, selection.head)
}

pub inline fn Document.check(self, action: Action) fails Refusal {
  proved require action.is_edit()
  claim succeeds == fits(@content(), action)

  match action {
    :insert(at, _) => @check_position(at)
    :delete(from, to) => {
      @check_position(from)
      @check_position(to)
      if from > to { fail :backward_range(from, to) }
    }
    :select(anchor, head) => {
      @check_position(anchor)
      @check_position(head)
    }
    else => never
  }
}

pub inline fn Document.check_position(self, at: Int) fails Refusal {
  claim succeeds == is_position(@content(), at)

  if at < 0 or at > @size() { fail :outside_document(at, @size()) }
  if at < @size() and is_continuation(@byte(at)) { fail :inside_character(at) }
}

// Carries out an action that has passed `check`.
pub fn Document.apply(edit self, action: Action) {
  proved require fits(@content(), action)
  claim @content() == edited((old self).content(), action)
  claim is_left_by(@selection, action) and is_within(@selection, @content())

  match action {
    :insert(at, text) => {
      @replace(at, at, text)
      @selection = Selection { anchor: @gap_start, head: @gap_start }
    }
    :delete(from, to) => {
      @replace(from, to, [])
      @selection = Selection { anchor: from, head: from }
    }
    :select(anchor, head) => @selection = Selection { anchor, head }
    else => never
  }
}

// Whether a byte can go in at a position by `type_key`.
pub inline fn Document.is_ready_for_key(self, at: Int) -> Bool {
  claim if result { at == @gap_start < @gap_end and is_position(@content(), at) }

  at == @gap_start
    and at == @selection.head
    and at < @gap_end
    and not is_continuation(@buffer.get(@gap_end) else 0)
}

// The quick way to insert one byte where the last edit ended.
pub inline fn Document.type_key(edit self, key: u8) {
  require @gap_start < @gap_end
  claim @content()
    == (old self).content()[..old @gap_start] + [key] + (old self).content()[old @gap_start..]
  claim @selection.anchor == old @gap_start + 1 and @selection.head == old @gap_start + 1

  at = @gap_start
  @buffer[at] = key
  @gap_start = at + 1
  @selection = Selection { anchor: at + 1, head: at + 1 }
}

// About how many bytes an action that fits would move.
pub fn Document.work_of(self, action: Action) -> Int {
  claim if fits(@content(), action) { 0 <= result <= 1 << 58 }

  match action {
    :insert(at, text) => (at - @gap_start).abs() + text.size
    :delete(from, to) => (to - @gap_start).abs() + (to - from)
    else => 0
  }
}

pub fn Document.select(edit self, selection: Selection) { @selection = selection }

// Changes the text, and leaves the selection for the caller to set.
pub fn Document.replace(edit self, from: Int, to: Int, text: [u8]) {
  require 0 <= from <= to <= @size()
  claim @content() == (old self).content()[..from] + text + (old self).content()[to..]
  claim @gap_start == from + text.size

  @move_gap(to)
  @gap_start = from
  if text.is_empty() { return }
  if @gap_end - @gap_start < text.size { @widen_gap(text.size + @buffer.size / 2 + 64) }
  @buffer[from..from + text.size].copy_from(text)
  @gap_start += text.size
}

fn Document.move_gap(edit self, to: Int) {
  require 0 <= to <= @size()
  claim @content() == (old self).content() and @gap_start == to

  if to == @gap_start { return }
  end = to + (@gap_end - @gap_start)
  if to < @gap_start {
    @buffer.copy_items(to, end, @gap_start - to)
  } else {
    @buffer.copy_items(@gap_end, @gap_start, to - @gap_start)
  }

  (@gap_start, @gap_end) = (to, end)
}

fn Document.widen_gap(edit self, extra: Size) {
  claim @content() == (old self).content()
  claim @gap_start == old @gap_start and @gap_end == old @gap_end + extra

  tail_size = @buffer.size - @gap_end
  @buffer.grow_by(extra, 0)
  @buffer.copy_items(@gap_end, @gap_end + extra, tail_size)
  @gap_end += extra
}
