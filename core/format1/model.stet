// Format 1 turns events into a stream and back, by predicting each one from the document and the
// events before it.
//
// A stream starts with a checkpoint, which is the whole document and its selection. Each event is
// then its kind, whatever positions and text the kind leaves open, and its time.
//
// The packer no longer writes this format, but saved recordings are still read with these models.
import ./adaptive { Numbers, Odds }
import ../coder { Coder }
import ../document { Document, edited, fits, is_within, is_word_byte }
import ../event { Action, Event, Selection, Unplayable }
import ../scene { is_sound }
import ./jumps { Jumps }
import ./keys { Keys, max_burst }
import ./mixer { Mixer }
import ./pastes { Pastes }
import ./timing { Class, Timing }

// What an event does, as seen from the selection before it. The commonest come first.
type Kind =
  | typing
  | backspace
  | same_selection  // Some editors report the cursor again after each edit.
  | move
  | extend_selection
  | delete_selection
  | delete_onward
  | typing_elsewhere
  | delete_elsewhere
  | new_selection
  | paste

const kind_count = 11

// What's on one side of the cursor.
type Neighbor = word | space | line_break | other

const neighbor_count = 4

// A kind is predicted twice: from the last kind with the text before the cursor and how recently
// that was a surprise, and from the last two kinds.
const situation_count = 2 * kind_count
const surprise_count = 3
const text_count = neighbor_count * surprise_count
const kind_contexts = situation_count * (text_count + kind_count)

// The stand-in that a reader passes for the event that it wants.
pub const unknown_event = Event { time: 0, action: :select(0, 0) }

pub type Model {
  pub readonly max_size: Size,

  // The last two kinds other than same_selection, and whether that has come since.
  last_kind: Kind = :move,
  kind_before: Kind = :move,
  was_selection_repeated: Bool = false,
  kind_odds: [Odds; kind_contexts * kind_count] = [Odds(); kind_contexts * kind_count],
  kind_mixer: Mixer<2> = Mixer<2>.new(),
  timing: Timing = Timing(),
  jumps: Jumps = Jumps(),
  keys: Keys = Keys(),
  pastes: Pastes = Pastes(),
  paste_sizes: Numbers = Numbers(),
}

// Whether the places that it remembers are all in a document of this size.
pub spec fn Model.suits(self, document_size: Int) -> Bool { @jumps.suits(document_size) }

// Reading fails if the document would be larger than max_size.
pub fn Model.new(max_size: Size) -> Model {
  claim result.suits(0) and result.max_size == max_size

  Model { max_size }
}

// How much of the checkpoint and the pastes so far had to be coded a byte at a time.
pub fn Model.fresh_size(self) -> Int { @pastes.fresh_size }

// Codes the checkpoint that a stream starts with, and returns its document.
pub fn Model.code_checkpoint(edit self, edit coder: any Coder, wanted: Document) -> Document
    fails Unplayable {
  proved require @suits(0) and is_utf8(wanted.content())
  claim @suits(0)
  claim if succeeds { is_sound(result, @max_size) }
  claim never panics
  claim terminates

  var document = Document(@code_paste(edit coder, Document(""), 0, wanted.text()))
  anchor = @jumps.code(edit coder, document, :anchor, 0, wanted.selection.anchor)
  head = @jumps.code(edit coder, document, :head, anchor, wanted.selection.head)
  if coder.has_overrun() { fail :damaged }
  document.check(:select(anchor, head)) catch _ { fail :damaged }
  document.apply(:select(anchor, head))
  document
}

// Codes the event that comes next, which the caller then has to apply to the document.
pub fn Model.code_event(
  edit self,
  edit coder: any Coder,
  document: Document,
  wanted: Event,
) -> Event fails Unplayable {
  proved require @suits(document.size()) and is_within(document.selection, document.content())
  proved require wanted.action.is_edit()
  claim if succeeds { @suits(edited(document.content(), result.action).size) }
  claim if succeeds {
    fits(document.content(), result.action) and @has_room(document, result.action)
  }

  claim never panics
  claim terminates

  head = document.selection.head
  before = if head > 0 { neighbor_of(document.byte(head - 1)) } else { Neighbor.line_break }
  wanted_kind = if coder.is_writing() { kind_of(document, wanted.action) } else { Kind.typing }
  kind = @code_kind(edit coder, before, wanted_kind)
  action = @code_action(edit coder, document, kind, wanted.action)
  document.check(action) catch _ { fail :damaged }
  time = @timing.code(edit coder, @rhythm_of(kind, before, action), wanted.time)
  if coder.has_overrun() { fail :damaged }
  @remember(document, kind, action)
  Event { time, action }
}

fn Model.remember(edit self, document: Document, kind: Kind, action: Action) {
  proved require @suits(document.size()) and fits(document.content(), action)
  claim @suits(edited(document.content(), action).size)
  claim never panics
  claim terminates

  @was_selection_repeated = kind is :same_selection
  if not @was_selection_repeated { (@last_kind, @kind_before) = (kind, @last_kind) }
  match action {
    :insert(at, text) => @jumps.note_edit(at, at, text.size)
    :delete(from, to) => {
      @jumps.note_edit(from, to, 0)
      @keys.note_deletion(document, from, to)
      @pastes.note_deletion(document, from, to)
    }
    else => {}
  }
}

// Steady typing is sorted by the characters on each side of the pause, and the rest by their kinds.
fn Model.rhythm_of(self, kind: Kind, before: Neighbor, action: Action) -> Class {
  if kind is :typing and @last_kind is :typing and action is :insert(_, text) and text.size > 0 {
    return kind_count * kind_count + neighbor_count * Int(before) + Int(neighbor_of(text[0]))
  }

  kind_count * Int(kind) + Int(@last_kind)
}

fn neighbor_of(byte: u8) -> Neighbor {
  match byte {
    ' ' | '\t' => :space
    '\n' | '\r' => :line_break
    else => if is_word_byte(byte) { :word } else { :other }
  }
}

fn kind_of(document: Document, action: Action) -> Kind {
  Selection { anchor, head } = document.selection
  match action {
    :insert(_, text) if text.is_empty() or text.size > max_burst => :paste
    :insert(at, _) if at == head => :typing
    :insert(_, _) => :typing_elsewhere
    :delete(from, to) if from == min(anchor, head) and to == max(anchor, head) => :delete_selection
    :delete(from, to) if to == head and from == document.char_before(head) => :backspace
    :delete(from, _) if from == head => :delete_onward
    :delete(_, _) => :delete_elsewhere
    :select(from, to) if from == anchor and to == head => :same_selection
    :select(from, to) if from == to => :move
    :select(from, _) if from == anchor => :extend_selection
    :select(_, _) => :new_selection
    else => never
  }
}

// Asks of each kind in turn whether it's the one, so a keystroke takes just one decision.
fn Model.code_kind(edit self, edit coder: any Coder, before: Neighbor, wanted: Kind) -> Kind {
  claim never panics
  claim terminates

  situation = 2 * Int(@last_kind) + Int(@was_selection_repeated)
  surprise = min(Int(@keys.since_surprise), surprise_count - 1)
  by_text = situation * (text_count + kind_count) + neighbor_count * surprise + Int(before)
  by_kinds = situation * (text_count + kind_count) + text_count + Int(@kind_before)
  for rank in 0..kind_count - 1 {
    slots = [by_text * kind_count + rank, by_kinds * kind_count + rank]
    if @kind_mixer.code(edit coder, edit @kind_odds, slots, rank == Int(wanted)) {
      return Kind.all[rank]
    }
  }

  Kind.all[kind_count - 1]
}

fn Model.code_action(
  edit self,
  edit coder: any Coder,
  document: Document,
  kind: Kind,
  wanted: Action,
) -> Action fails Unplayable {
  proved require @suits(document.size()) and is_within(document.selection, document.content())
  proved require wanted.is_edit()
  claim if succeeds { result.is_edit() and @has_room(document, result) }
  claim never panics
  claim terminates

  Selection { anchor, head } = document.selection
  (first, second, text) = parts_of(wanted)
  match kind {
    :typing => :insert(head, @code_typing(edit coder, document, head, text))
    :backspace => :delete(document.char_before(head), head)
    :same_selection => :select(anchor, head)
    :move => {
      to = @jumps.code(edit coder, document, :move, head, second)
      :select(to, to)
    }
    :extend_selection => :select(anchor, @jumps.code(edit coder, document, :extend, head, second))
    :delete_selection => :delete(min(anchor, head), max(anchor, head))
    :delete_onward => :delete(head, @jumps.code(edit coder, document, :delete_onward, head, second))
    :typing_elsewhere => {
      at = @jumps.code(edit coder, document, :edit_at, head, first)
      :insert(at, @code_typing(edit coder, document, at, text))
    }
    :delete_elsewhere => {
      to = @jumps.code(edit coder, document, :edit_at, head, second)
      :delete(@jumps.code(edit coder, document, :delete_back, to, first), to)
    }
    :new_selection => {
      from = @jumps.code(edit coder, document, :anchor, head, first)
      :select(from, @jumps.code(edit coder, document, :head, from, second))
    }
    :paste => {
      at = @jumps.code(edit coder, document, :edit_at, head, first)
      :insert(at, @code_paste(edit coder, document, at, text))
    }
  }
}

fn parts_of(action: Action) -> (Int, Int, Str) {
  match action {
    :insert(at, text) => (at, at, text[..])
    :delete(from, to) | :select(from, to) => (from, to, "")
    else => never
  }
}

fn Model.code_typing(
  edit self,
  edit coder: any Coder,
  document: Document,
  at: Int,
  wanted: Str,
) -> Text fails Unplayable {
  proved require 0 <= at <= document.size()
  claim if succeeds { document.size() + result.size <= @max_size }
  claim never panics
  claim terminates

  @keys.start_at(document, at)
  text = @keys.code_burst(edit coder, wanted).into_text() else fail :damaged
  @check_room(document, text.size)
  @pastes.note_typing(document, text)
  text
}

fn Model.code_paste(
  edit self,
  edit coder: any Coder,
  document: Document,
  at: Int,
  wanted: Str,
) -> Text fails Unplayable {
  proved require 0 <= at <= document.size()
  claim if succeeds { document.size() + result.size <= @max_size }
  claim never panics
  claim terminates

  size = @paste_sizes.code_size(edit coder, wanted.size)
  @check_room(document, size)
  @keys.start_at(document, at)
  @pastes.code(edit coder, edit @keys, document, size, wanted).into_text() else fail :damaged
}

pub spec fn Model.has_room(self, document: Document, action: Action) -> Bool {
  if action is :insert(_, text) { document.size() + text.size <= @max_size } else { true }
}

fn Model.check_room(self, document: Document, extra: Size) fails Unplayable {
  if extra > @max_size - document.size() { fail :too_large(@max_size) }
}
