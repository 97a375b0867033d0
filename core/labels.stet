// The name and selection in each slot, with the changes to them, which can be undone and redone.
import ./backdrop { Backdrop, with_item }
import ./event { Selection }
import ./shelf { Shelf, Slot, max_files, span_of }

must only panic explicitly

// A vacant slot has an empty name.
pub data Label { name: Text = "", selection: Selection = Selection {} }

// It holds whichever label its slot doesn't have: the new one until it's applied, and then the old.
data Swap { slot: Slot, label: Label }

const blank = Label {}

pub type LabelLog {
  // The labels after the first `applied` changes, as far as the last slot that has been used.
  pub readonly labels: List<Label>,
  pub readonly applied: Size = 0,
  swaps: List<Swap> = [],

  // versions[n] has every slot's label after n changes.
  pub readonly versions: ProofOnly<List<List<Label>>>,
}
  claim @versions.size == @swaps.size + 1, @applied <= @swaps.size
  claim is_start_of(@labels, @versions[@applied])
  claim are_swaps_of(@swaps, @applied, @versions)

spec fn is_start_of(labels: [Label], all: [Label]) -> Bool {
  opaque

  labels.size <= all.size
    and all.size == max_files + 1
    and every slot in 0..all.size { all[slot] == (labels.get(slot) else blank) }
}

spec fn are_swaps_of(swaps: [Swap], applied: Int, versions: [List<Label>]) -> Bool {
  opaque

  versions.size == swaps.size + 1
    and (every version in versions { version.size == max_files + 1 })
    and every i in 0..swaps.size {
      Swap { slot, label } = swaps[i]
      versions[i + 1] == versions[i].with_item_at(slot, versions[i + 1][slot])
        and label == versions[if i < applied { i } else { i + 1 }][slot]
    }
}

// Whether these are a backdrop's labels. The open file's selection may be out of date.
pub spec fn are_labels_of(labels: [Label], backdrop: Backdrop) -> Bool {
  opaque

  backdrop.is_complete() and labels.size == max_files + 1 and every slot in 0..=max_files {
    labels[slot].name == backdrop.names[slot]
      and (slot == backdrop.open or span_of(labels[slot].selection) == backdrop.spans[slot])
  }
}

pub fn LabelLog.new(shelf: Shelf) -> LabelLog {
  claim result.versions.size == 1 and are_labels_of(result.versions[0], shelf.backdrop)
  claim never panics
  claim terminates

  var labels = List<Label>()
  for slot in 0..shelf.end() {
    invariant labels.size == slot and every i in 0..slot {
      labels[i].name == shelf.backdrop.names[i]
        and span_of(labels[i].selection) == shelf.backdrop.spans[i]
    }

    labels.push(Label { name: shelf.name_in(slot), selection: shelf.document_in(slot).selection })
  }

  versions: ProofOnly<List<List<Label>>> =
    proof_only([range_list(0, max_files + 1).map(slot => labels.get(slot) else blank)])
  LabelLog { labels, versions }
}

pub fn LabelLog.label_in(self, slot: Slot) -> read Label {
  claim @versions[@applied].get(slot) == result

  @labels.get(slot) else blank
}

// Adds a change after the others, and doesn't apply it.
pub fn LabelLog.add(edit self, slot: Slot, take label: Label) {
  spec before = old @versions

  claim @versions == before + [with_item(before[before.size - 1], slot, old label)]

  @versions = proof_only(@versions + [with_item(@versions[@swaps.size], slot, label)])
  @swaps.push(Swap { slot, label })
}

// Undoes or redoes changes, until the first `count` are applied.
pub fn LabelLog.wind(edit self, count: Size) {
  proved require count < @versions.size
  claim @applied == count
  claim never panics
  claim terminates

  while @applied != count {
    decreases (count - @applied).abs()

    @step_to(@applied + (count - @applied).sign())
  }
}

fn LabelLog.step_to(edit self, count: Size) {
  proved require count < @versions.size, (count - @applied).abs() == 1
  claim @applied == count
  claim never panics
  claim terminates

  edit change = @swaps[min(count, @applied)]
  @labels.grow_to(change.slot + 1, blank)
  swap(edit change.label, edit @labels[change.slot])
  @applied = count
}

// Applies all the changes, and drops them.
pub fn LabelLog.forget(edit self) {
  claim @versions == [(old @versions)[old @versions.size - 1]]
  claim never panics
  claim terminates

  @wind(@swaps.size)
  @versions = proof_only([@versions[@applied]])
  @swaps.clear()
  @applied = 0
}
