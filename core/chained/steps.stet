// Codes what events do, a step at a time. A step is a run of keys, which may be empty, and then
// whatever ends the run. The keys themselves are the next bytes of the history.
//
// Text that has gone is kept in four places, each for its own way of coming back:
// - `Deletions`, in cuts.stet, is for pastes. Both sides keep the last long deletion or two,
//   whole, until the next checkpoint.
// - `Erasures` is for keys. Both sides keep the last few KB of short deletions and backspaces, in
//   the document's order, and a checkpoint can pass them on.
// - `erased_keys` is only the writer's, and lasts for one step. A run of backspaces has already
//   left its document when the step is written, so this holds their bytes for the erasures.
// - `Losses` is for checkpoints, and only lasts while a writer makes one. It's what the texts had
//   at the checkpoint before, however that went, which a reader still has in that checkpoint.
import ../block { block_size }
import ./erasures { Erasures }
import ./jumps { Jumps, Purpose, Sites }
import ./pieces { Pieces, size_of }
import ./symbols { Channel, Shares, code_number, symbol_count }

part checkpoint_steps, file_steps, step_reader, step_writer

// An insertion of up to this many bytes is a keystroke, or an editor's response to one.
const max_burst = 24

// Up to this many keys that are erased at once are a slip, and stay out of the history.
const max_slip = 6

// What ends a run of keys.
type Ending =
  | line  // A burst that starts with the history's next LF, so the keys needn't be counted.
  | burst
  | slip
  | backspaces
  | block_end
  | echo  // Some editors report the cursor again after each edit.
  | move
  | extend_selection
  | new_selection
  | delete_selection
  | delete_from_cursor
  | delete_elsewhere
  | burst_elsewhere
  | paste
  | file
  | retype  // A key or a burst that was lately erased, and so stays out of the history.

type Model {
  last_ending: Ending = :block_end,
  endings: [Shares; Ending.all.size] = [Shares(); Ending.all.size],
  key_counts: [Shares; Ending.all.size] = [Shares(); Ending.all.size],
  sizes: [Shares; Ending.all.size] = [Shares(); Ending.all.size],
  file_kinds: Shares = Shares(),
  slots: Shares = Shares(),
  name_sizes: Shares = Shares(),
  jumps: Jumps = Jumps(),
  pieces: Pieces = Pieces(),
  erasures: Erasures = Erasures(),

  // Where the latest edits were in each file, when it was last left.
  sites: Map<Slot, Sites> = Map(),
}

// Takes note that a range was replaced by `added` bytes.
inline fn Model.note_edit(edit self, from: Size, to: Size, added: Size) {
  @jumps.note_edit(from, to, added)
  if added > 0 { @erasures.end_run() }
}

// Takes note of a deletion, before the document changes.
inline fn Model.note_deletion(edit self, document: Document, from: Size, to: Size) {
  @pieces.deletions.note(document, from, to)
  @erasures.note_deletion(document, from, to)
}

// Takes note of a run of backspaces. Unlike a deletion, it isn't kept for a paste, since it would
// take the place of a cut. Saved recordings rely on that, as they may refer to such a cut.
inline fn Model.note_backspaces(edit self, from: Size, erased: [u8]) {
  @erasures.note(from, erased)
}

// Whether an insertion at the cursor has a key's mark. A line break has a rhythm of its own.
fn is_one_key(text: [u8]) -> Bool { text.size == 1 and text[0] != '\n' }

// A damaged stream may have no ending.
inline fn Model.code_ending(edit self, edit channel: any Channel, wanted: Ending) -> Ending? {
  ending = try Ending.all.get(channel.symbol(edit @endings[Int(@last_ending)], Int(wanted)))
  @last_ending = ending
  ending
}

// These are for the step whose ending has just been coded.
inline fn Model.code_key_count(edit self, edit channel: any Channel, wanted: Int) -> Int {
  code_number(edit channel, edit @key_counts[Int(@last_ending)], wanted)
}

inline fn Model.code_paste_size(edit self, edit channel: any Channel, wanted: Int) -> Int {
  code_number(edit channel, edit @sizes[Int(Ending.paste)], wanted)
}

inline fn Model.code_slot(edit self, edit channel: any Channel, wanted: Int) -> Int {
  code_number(edit channel, edit @slots, wanted)
}

inline fn Model.code_name_size(edit self, edit channel: any Channel, wanted: Int) -> Int {
  code_number(edit channel, edit @name_sizes, wanted)
}

// The size of a burst, or how many keys were erased. It's from 1 to block_size.
inline fn Model.code_size(edit self, edit channel: any Channel, wanted: Int) -> Int {
  require 0 <= wanted <= block_size
  claim 1 <= result <= 2 * block_size

  size = 1 + channel.symbol(edit @sizes[Int(@last_ending)], (wanted - 1).clamp(0, symbol_count - 1))
  if size < symbol_count { return size }
  width = if @last_ending is :backspaces { (block_size - 1).bit_width() } else { 4 }
  size + Int(channel.digits(width, u64.wrap(wanted - size)))
}

// A slip's keys are as good as random, but most are small letters.
inline fn code_slipped_key(edit channel: any Channel, wanted: u8) -> u8 {
  claim result < 0x80

  is_letter = channel.digits(1, u64(wanted >= 0x60)) == 1
  u8(channel.digits(if is_letter { 5 } else { 7 }, u64(wanted)))
    | (if is_letter { 0x60 } else { 0 })
}
