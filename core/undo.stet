// A project with the changes that were made to its texts, which can be undone and redone.
import ./document { Document }
import ./event { Action, Selection }
import ./project { Project, file_action_is_splice, text_created_by }
import ./scene { deed_of, spliced_in }
import ./shelf { Slot }

must only panic explicitly

data Change { slot: Slot, at: Size, removed: Size, added: Size }

// The texts after some changes, what the last of them added, and how many bytes they all removed.
spec data Version { texts: List<List<u8>>, added: List<u8> = [], removed_size: Int = 0 }

pub type UndoLog {
  // It has the texts after the first `applied` changes. Undoing and redoing leave its names, its
  // selections and which file is open alone.
  pub readonly project: Project,
  changes: List<Change> = [],
  pub readonly applied: Size = 0,

  // The text after this many changes, or fewer, can be come back to. A later change may still grow.
  pub readonly sealed: Size = 0,

  // What the changes removed, and how much of that the applied ones did.
  removed: List<u8> = [],
  removed_size: Size = 0,

  // What the other changes had added, with the next to be applied last.
  undone: List<u8> = [],
  versions: ProofOnly<List<Version>>,
}
  claim @versions.size == @changes.size + 1, @applied <= @changes.size, @sealed <= @changes.size
  claim every i in 0..@changes.size {
    leads_to(@versions[i], @changes[i], @versions[i + 1], @removed)
  }
  claim @versions[@changes.size].removed_size == @removed.size
  claim @project.scene().texts() == @versions[@applied].texts
  claim @removed_size == @versions[@applied].removed_size
  claim @undone == added_by(@versions[@applied + 1..])

spec fn leads_to(before: Version, change: Change, after: Version, removed: [u8]) -> Bool {
  text = before.texts.get(change.slot) else return false
  end = change.at + change.removed
  end <= text.size
    and after.texts == spliced_in(before.texts, change.slot, change.at, end, after.added)
    and after.added.size == change.added
    and 0 <= before.removed_size
    and after.removed_size == before.removed_size + change.removed
    and after.removed_size <= removed.size
    and removed[before.removed_size..after.removed_size] == text[change.at..end]
}

spec fn added_by(versions: [Version]) -> [u8] {
  if versions.size == 0 { [] } else { added_by(versions[1..]) + versions[0].added }
}

// The texts that the project had after a number of changes, when they were first made.
pub spec fn UndoLog.texts_after(self, count: Int) -> [List<u8>] {
  @versions.get(count)?.texts else []
}

pub fn UndoLog.new(take project: Project) -> UndoLog {
  claim result.count() == 0 and identical(result.project, old project)

  versions: ProofOnly<List<Version>> = proof_only([Version { texts: project.scene().texts() }])
  UndoLog { project, versions }
}

pub fn UndoLog.count(self) -> Size { @changes.size }

// About how many bytes the changes take.
pub fn UndoLog.footprint(self) -> Int { @removed.size + 32 * @changes.size }

pub fn UndoLog.select(edit self, selection: Selection) {
  claim @project.document.selection == selection

  @project.document.select(selection)
}

// Replaces a range of the open file. An insertion that goes on from the last change joins it.
pub fn UndoLog.change(edit self, from: Size, to: Size, text: [u8]) {
  spec before = old @project.document.content()

  proved require @applied == @count(), from <= to <= before.size
  claim @applied == @count() and @project.document.content() == before[..from] + text + before[to..]
  claim every count in 0..=@sealed { @texts_after(count) == (old self).texts_after(count) }

  @project.document.copy_to(from, to, edit @removed)
  @project.document.replace(from, to, text)
  @removed_size = @removed.size
  if from == to and @changes.size > @sealed {
    edit last = @changes[@changes.size - 1]
    if last.slot == @project.shelf.open and last.at + last.added == from {
      last.added += text.size
      @versions = proof_only(
        @versions[..@applied] + [
          Version {
            texts: @project.scene().texts(),
            added: @versions[@applied].added + text,
            removed_size: @removed_size,
          },
        ]
      )
      return
    }
  }

  @changes.push(Change {
    slot: @project.shelf.open,
    at: from,
    removed: to - from,
    added: text.size,
  })

  @applied = @changes.size
  @versions = proof_only(
    @versions
      + [Version { texts: @project.scene().texts(), added: text, removed_size: @removed_size }]
  )
}

// Creates, opens, renames or removes a file. Only what that does to the texts can be undone.
pub fn UndoLog.apply(edit self, action: Action) {
  spec before = (old @project).scene()

  proved require @applied == @count(), not action.is_edit()
  proved require before.is_valid() and before.accepts(deed_of(action))
  claim @applied == @count() and @project.scene() == before.after(deed_of(action))
  claim every count in 0..=@sealed { @texts_after(count) == (old self).texts_after(count) }
  claim never panics
  claim terminates

  proof file_action_is_splice(@project, action)
  (slot, removed) = (@project.slot_for(action), @project.size_removed_by(action))
  added = text_created_by(action)
  @project.document_in(slot).copy_to(0, removed, edit @removed)
  @project.apply(action)
  @changes.push(Change { slot, at: 0, removed, added: added.size })
  (@applied, @removed_size) = (@changes.size, @removed.size)
  @versions = proof_only(
    @versions + [Version { texts: @project.scene().texts(), added, removed_size: @removed_size }]
  )
}

// Keeps the next change apart from those so far.
pub fn UndoLog.seal(edit self) {
  claim @sealed == @count()

  @sealed = @changes.size
}

// Keeps the project as it is, and drops the changes.
pub fn UndoLog.forget(edit self) {
  claim @count() == 0

  @changes.clear()
  @removed.clear()
  @undone.clear()
  (@applied, @sealed, @removed_size) = (0, 0, 0)
  @versions = proof_only([Version { texts: @project.scene().texts() }])
}

// Undoes or redoes changes, until the first `count` are applied.
pub fn UndoLog.wind(edit self, count: Size) {
  proved require count <= @count()
  claim @applied == count and @project.scene().texts() == (old self).texts_after(count)
  claim @project.scene().has_layout_of((old @project).scene())

  while @applied > count { @undo() }
  while @applied < count { @redo() }
}

inline fn UndoLog.undo(edit self) {
  proved require @applied > 0
  claim @applied == old @applied - 1 and @project.scene().has_layout_of((old @project).scene())

  @applied -= 1
  Change { slot, at, removed, added } = @changes[@applied]
  @removed_size -= removed
  @project.document_in(slot).copy_to(at, at + added, edit @undone)
  @project.replace_in(slot, at, at + added, @removed[@removed_size..][..removed])
}

inline fn UndoLog.redo(edit self) {
  proved require @applied < @count()
  claim @applied == old @applied + 1 and @project.scene().has_layout_of((old @project).scene())

  Change { slot, at, removed, added } = @changes[@applied]
  @project.replace_in(slot, at, at + removed, @undone[@undone.size - added..])
  @undone.truncate(@undone.size - added)
  @removed_size += removed
  @applied += 1
}

// A copy of the document in a slot, with only the first `count` changes applied.
pub inline fn UndoLog.copy_after(self, count: Size, wanted: Slot) -> Document {
  proved require count <= @applied
  claim @texts_after(count).get(wanted) == result.content()

  var document = @project.document_in(wanted).copy_with_room(1024), removed_size = @removed_size
  for i in reverse count..@applied {
    invariant @versions[i].texts.get(wanted) == document.content()
    invariant removed_size == @versions[i].removed_size

    Change { slot, at, removed, added } = @changes[i]
    removed_size -= removed
    if slot == wanted {
      document.replace(at, at + added, @removed[removed_size..][..removed])
    }
  }

  document
}
