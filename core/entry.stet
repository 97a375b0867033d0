// What a tape keeps of an event that creates, opens, renames or removes a file.
import ./backdrop { with_item }
import ./event { Action, Selection }
import ./labels { Label, are_labels_of }
import ./project { Project, text_created_by }
import ./scene { Deed, Scene, deed_of, spliced_in }
import ./shelf { Slot, span_of }

// It's about the file in `slot`, and removed that many bytes. `open` and `selection` are what it
// left.
pub data Entry { action: Action, slot: Slot, removed: Size, open: Slot, selection: Selection }

// Whether it says what a deed does to a scene.
pub spec fn Entry.tells(self, before: Scene, deed: Deed) -> Bool {
  after = before.after(deed)
  deed == deed_of(@action)
    and @open == after.backdrop.open
    and span_of(@selection) == after.span()
    and before.texts().get(@slot) is some(text)
    and @removed <= text.size
    and after.texts() == spliced_in(before.texts(), @slot, 0, @removed, text_created_by(@action))
}

// The one label that such an action changes. Opening a file saves the selection of the one it
// leaves.
pub fn relabeling(project: Project, action: Action) -> (Slot, Label) {
  spec scene = project.scene()

  proved require scene.is_valid(), scene.accepts(deed_of(action)), not action.is_edit()
  claim every labels: List<Label> {
    if are_labels_of(labels, scene.backdrop) {
      are_labels_of(with_item(labels, result.0, result.1), scene.after(deed_of(action)).backdrop)
    }
  }

  claim never panics
  claim terminates

  (slot, open) = (project.slot_for(action), project.shelf.open)
  match action {
    :create(name, _) => (slot, Label { name })
    :open(_) =>
      (open, Label { name: project.shelf.name_in(open), selection: project.document.selection })
    :rename(_, name) => (slot, Label { name, selection: project.document_in(slot).selection })
    :remove(_) => (slot, Label {})
    :insert(_, _) | :delete(_, _) | :select(_, _) => never
  }
}

// About how many bytes its entry and its label take.
pub fn footprint_of(action: Action, label: Label) -> Size {
  160 + label.name.size + match action {
    :create(first, second) | :rename(first, second) => first.size + second.size
    :open(name) | :remove(name) => name.size
    :insert(_, _) | :delete(_, _) | :select(_, _) => 0
  }
}
