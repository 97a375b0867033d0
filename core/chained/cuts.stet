// Remembers deleted text through a few stray edits, so that pasting it back costs little.
//
// A student may type over "select all" by accident, and then undo that. Both sides keep the text in
// `Deletions`. A checkpoint forgets those, so the packer also follows a large one as a `Cut`, which
// schedule.stet waits for.
import ../document { Document }
import ../event { Action }
import ../project { Project }

// A shorter deletion is soon typed again, so it isn't kept.
pub const min_kept = 25

// An edit of up to this many bytes may be keys that were typed over a selection by accident. It's
// what 20 of the largest characters take.
const max_stray_size = 80

// This is enough to type and erase 20 keys, even if an editor reports each as two edits.
const max_stray_edits = 80

pub type Deletions {
  pub readonly last: List<u8> = [],

  // The last one that was too long to be a stray edit, if only shorter ones have come since.
  pub readonly earlier: List<u8> = [],
}

pub fn Deletions.new() -> Deletions { Deletions {} }

// Takes note of a deletion, before the document changes.
pub inline fn Deletions.note(edit self, document: Document, from: Int, to: Int) {
  if to - from < min_kept { return }
  if to - from > max_stray_size {
    @earlier = []
  } else if @last.size > max_stray_size {
    @earlier = @last.take()
  }

  @last.clear()
  document.copy_to(from, to, edit @last)
}

// A deletion of half the open file or more, or a file's removal, that may yet be brought back.
pub type Cut { pub readonly size: Int, stray_edits: Int = 0 }

// What an action means for a cut.
pub type Sequel =
  // The cut is remembered through these.
  | stray_edit
  | small_new_file
  | no_new_text  // It only selects, opens or renames.

  // These end it.
  | comeback  // A paste or a new file is large enough to be what was cut.
  | other_edit

pub inline fn Cut.sequel(self, action: Action) -> Sequel {
  match action {
    :insert(_, text) | :create(_, text) if text.size >= @min_comeback() => :comeback
    :insert(_, text) if @can_excuse(text.size) => :stray_edit
    :delete(from, to) if @can_excuse(to - from) => :stray_edit
    :insert(_, _) | :delete(_, _) | :remove(_) => :other_edit
    :create(_, _) => :small_new_file
    :select(_, _) | :open(_) | :rename(_, _) => :no_new_text
  }
}

fn Cut.min_comeback(self) -> Int { @size / 2 }

fn Cut.can_excuse(self, edit_size: Int) -> Bool {
  edit_size <= max_stray_size and @stray_edits < max_stray_edits
}

// The cut that's remembered after an action, which the project hasn't had yet.
pub inline fn cut_after(before: Cut?, project: Project, action: Action) -> Cut? {
  cut = before else return cut_made_by(project, action)
  match cut.sequel(action) {
    :stray_edit => Cut { ..cut, stray_edits: cut.stray_edits + 1 }
    :small_new_file | :no_new_text => cut
    :comeback => none
    :other_edit => cut_made_by(project, action)
  }
}

inline fn cut_made_by(project: Project, action: Action) -> Cut? {
  size = match action {
    :delete(from, to) if to - from >= project.document.size() / 2 => to - from
    :remove(_) => project.size_removed_by(action)
    else => return none
  }

  if size >= min_kept { Cut { size } } else { none }
}
