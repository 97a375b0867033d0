// A document with the changes that were made to it, which can be undone and redone.
import ./document { Document }
import ./event { Selection }

must only panic explicitly

data Change { at: Size, removed: Size, added: Size }

// The text after some changes, what the last of them added, and how many bytes they all removed.
spec data Version { text: List<u8>, added: List<u8> = [], removed_size: Int = 0 }

pub type UndoLog {
  // The text after the first `applied` changes. Undoing and redoing leave its selection alone.
  pub readonly document: Document,
  changes: List<Change> = [],
  pub readonly applied: Size = 0,

  // The text after this many changes, or fewer, can be come back to. A later change may still grow.
  pub readonly sealed: Size = 0,

  // What the changes removed, and how much of that the applied ones did.
  removed: List<u8> = [],
  removed_size: Size = 0,

  // What the other changes had added, with the next to be applied last.
  undone: List<u8> = [],
  versions: ProofOnly<List<Version>>,
}
  claim @versions.size == @changes.size + 1, @applied <= @changes.size, @sealed <= @changes.size
  claim every i in 0..@changes.size {
    leads_to(@versions[i], @changes[i], @versions[i + 1], @removed)
  }
  claim @versions[@changes.size].removed_size == @removed.size
  claim @document.content() == @versions[@applied].text
  claim @removed_size == @versions[@applied].removed_size
  claim @undone == added_by(@versions[@applied + 1..])

spec fn leads_to(before: Version, change: Change, after: Version, removed: [u8]) -> Bool {
  end = change.at + change.removed
  end <= before.text.size
    and after.text == before.text[..change.at] + after.added + before.text[end..]
    and after.added.size == change.added
    and 0 <= before.removed_size
    and after.removed_size == before.removed_size + change.removed
    and after.removed_size <= removed.size
    and removed[before.removed_size..after.removed_size] == before.text[change.at..end]
}

spec fn added_by(versions: [Version]) -> [u8] {
  if versions.size == 0 { [] } else { added_by(versions[1..]) + versions[0].added }
}

// The text that the document had after a number of changes, when they were first made.
pub spec fn UndoLog.text_after(self, count: Int) -> [u8] { @versions.get(count)?.text else [] }

pub fn UndoLog.new(take document: Document) -> UndoLog {
  claim result.count() == 0 and identical(result.document, old document)

  versions: ProofOnly<List<Version>> = proof_only([Version { text: document.content() }])
  UndoLog { document, versions }
}

pub fn UndoLog.count(self) -> Size { @changes.size }

// About how many bytes the changes take.
pub fn UndoLog.footprint(self) -> Int { @removed.size + 24 * @changes.size }

pub fn UndoLog.select(edit self, selection: Selection) {
  claim @document.selection == selection

  @document.select(selection)
}

// Replaces a range of the document. An insertion that goes on from the last change joins it.
pub fn UndoLog.change(edit self, from: Size, to: Size, text: [u8]) {
  spec before = old @document.content()

  proved require @applied == @count(), from <= to <= before.size
  claim @applied == @count() and @document.content() == before[..from] + text + before[to..]
  claim every count in 0..=@sealed { @text_after(count) == (old self).text_after(count) }

  @document.copy_to(from, to, edit @removed)
  @document.replace(from, to, text)
  @removed_size = @removed.size
  if from == to and @changes.size > @sealed {
    edit last = @changes[@changes.size - 1]
    if last.at + last.added == from {
      last.added += text.size
      @versions = proof_only(
        @versions[..@applied] + [
          Version {
            text: @document.content(),
            added: @versions[@applied].added + text,
            removed_size: @removed_size,
          },
        ]
      )
      return
    }
  }

  @changes.push(Change { at: from, removed: to - from, added: text.size })
  @applied = @changes.size
  @versions = proof_only(
    @versions + [Version { text: @document.content(), added: text, removed_size: @removed_size }]
  )
}

// Keeps the next change apart from those so far.
pub fn UndoLog.seal(edit self) {
  claim @sealed == @count()

  @sealed = @changes.size
}

// Keeps the document as it is, and drops the changes.
pub fn UndoLog.forget(edit self) {
  claim @count() == 0

  @changes.clear()
  @removed.clear()
  @undone.clear()
  (@applied, @sealed, @removed_size) = (0, 0, 0)
  @versions = proof_only([Version { text: @document.content() }])
}

// Undoes or redoes changes, until the first `count` are applied.
pub fn UndoLog.wind(edit self, count: Size) {
  proved require count <= @count()
  claim @applied == count and @document.content() == (old self).text_after(count)

  while @applied > count { @undo() }
  while @applied < count { @redo() }
}

inline fn UndoLog.undo(edit self) {
  proved require @applied > 0
  claim @applied == old @applied - 1

  @applied -= 1
  Change { at, removed, added } = @changes[@applied]
  @removed_size -= removed
  @document.copy_to(at, at + added, edit @undone)
  @document.replace(at, at + added, @removed[@removed_size..][..removed])
}

inline fn UndoLog.redo(edit self) {
  proved require @applied < @count()
  claim @applied == old @applied + 1

  Change { at, removed, added } = @changes[@applied]
  @document.replace(at, at + removed, @undone[@undone.size - added..])
  @undone.truncate(@undone.size - added)
  @removed_size += removed
  @applied += 1
}

// A copy of the document, with only the first `count` changes applied.
pub inline fn UndoLog.copy_after(self, count: Size) -> Document {
  proved require count <= @applied
  claim result.content() == @text_after(count)

  var document = @document.copy_with_room(1024), removed_size = @removed_size
  for i in reverse count..@applied {
    invariant document.content() == @versions[i].text and removed_size == @versions[i].removed_size

    Change { at, removed, added } = @changes[i]
    removed_size -= removed
    document.replace(at, at + added, @removed[removed_size..][..removed])
  }

  document
}
