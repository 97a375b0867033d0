// A project's names, and the documents of the files that aren't open.
//
// A file keeps one numbered slot for as long as it exists, so a recording can refer to it by that.
import ./backdrop { Backdrop, Span, total_size_is_bounded }
import ./document { Document }
import ./event { Refusal, Selection }

pub const max_files = 1000
pub const max_name_size = 255

pub type Slot = Int where 0 <= it <= max_files

// This slot never has a file. It's the open one when no file is.
pub const nowhere: Slot = 0

const blank = Document("")

// The lists only go as far as the last slot that has been used.
pub type Shelf {
  pub readonly open: Slot = nowhere,

  // The slot that was open before that one. It's only a hint, of where pasted text may be from.
  pub readonly last_open: Slot = nowhere,
  pub readonly names: List<Text> = [""],
  slots: Map<Text, Slot> = Map(),
  documents: List<Document> = [],

  // The size of all its documents together.
  pub readonly size: Int = 0,
  pub readonly backdrop: ProofOnly<Backdrop> = proof_only(Backdrop.empty()),
}
  claim @backdrop.is_complete() and @open == @backdrop.open
  claim 1 <= @names.size <= max_files + 1 and @documents.size <= max_files + 1
  claim @size == @backdrop.size() and @size <= 1 << 60
  claim are_names_of(@names, @slots, @backdrop.names)
  claim are_documents_of(@documents, @backdrop.texts, @backdrop.spans)

spec fn are_names_of(names: [Text], slots: Map<Text, Slot>, all: [Text]) -> Bool {
  opaque

  (every slot in 0..all.size { all[slot] == (names.get(slot) else "") })
    and (every slot in 0..all.size { all[slot] == "" or slots.get(all[slot]) == slot })
    and every name, slot in slots { slot != nowhere and name != "" and all.get(slot) == name }
}

spec fn are_documents_of(documents: [Document], texts: [List<u8>], spans: [Span]) -> Bool {
  opaque

  texts.size == spans.size and every slot in 0..texts.size {
    if documents.get(slot) is some(document) {
      texts[slot] == document.content() and spans[slot] == span_of(document.selection)
    } else {
      texts[slot].size == 0 and spans[slot] == (Span {})
    }
  }
}

pub spec fn span_of(selection: Selection) -> Span {
  Span { anchor: selection.anchor, head: selection.head }
}

pub fn Shelf.new() -> Shelf {
  claim result.backdrop == Backdrop.empty() and result.size == 0

  Shelf {}
}

// The slots from this one on are all vacant.
pub fn Shelf.end(self) -> Int { max(@names.size, @documents.size) }

// It's empty if the slot is vacant.
pub fn Shelf.name_in(self, slot: Slot) -> Str {
  claim result == @backdrop.names[slot]

  if slot < @names.size { @names[slot] } else { "" }
}

pub fn Shelf.document_in(self, slot: Slot) -> read Document {
  claim result.content() == @backdrop.texts[slot]
  claim span_of(result.selection) == @backdrop.spans[slot]

  @documents.get(slot) else blank
}

// The slot of the file with this name, or else `nowhere`.
pub fn Shelf.slot_of(self, name: Str) -> Slot {
  claim result == @backdrop.slot_of(name)
  claim name == "" or (result == nowhere) == not @backdrop.names.has(name)

  @slots.get(name) else nowhere
}

// The slot that a new file would take, or else `nowhere`.
pub fn Shelf.vacancy(self) -> Slot {
  claim result == @backdrop.vacancy()

  slot = 1 + (@names[1..].find_where(name => name.is_empty()) else (@names.size - 1))
  if slot <= max_files { slot } else { nowhere }
}

// Checks that a file could be given this name.
pub fn Shelf.check_free(self, name: Str) fails Refusal {
  claim succeeds == @backdrop.is_free(name)

  if not (1 <= name.size <= max_name_size) { fail :bad_name(name) }
  if @slot_of(name) != nowhere { fail :name_taken(name) }
}

pub fn Shelf.check_exists(self, name: Str) fails Refusal {
  claim succeeds == (@backdrop.slot_of(name) != nowhere)

  if @slot_of(name) == nowhere { fail :no_such_file(name) }
}

// An empty name leaves the slot vacant.
pub fn Shelf.set_name(edit self, slot: Slot, name: Str) {
  proved require slot != nowhere
  proved require name == "" or name == @backdrop.names[slot] or not @backdrop.names.has(name)
  claim @backdrop == (old @backdrop).with_name(slot, name)
  claim never panics
  claim terminates

  @names.grow_to(slot + 1, "")
  @slots.swap_remove(@names[slot])
  if not name.is_empty() { @slots[name] = slot }
  @names[slot] = name
  @backdrop = proof_only(@backdrop.with_name(slot, name))
}

pub fn Shelf.set_open(edit self, slot: Slot) {
  claim @backdrop == (Backdrop { ..old @backdrop, open: slot })

  if @open != slot { @last_open = @open }
  @open = slot
  @backdrop = proof_only(Backdrop { ..@backdrop, open: slot })
}

// Exchanges a document for the one in a slot.
pub fn Shelf.exchange(edit self, slot: Slot, edit document: Document) {
  claim @backdrop
    == (old @backdrop).with_text(slot, (old document).content(), span_of(old document.selection))
  claim document.content() == (old @backdrop).texts[slot]
  claim span_of(document.selection) == (old @backdrop).spans[slot]
  claim never panics
  claim terminates

  // Otherwise each of a thousand files could keep room for the largest text that it ever had.
  document.trim()
  @backdrop = proof_only(@backdrop.with_text(slot, document.content(), span_of(document.selection)))
  @documents.grow_to(slot + 1, Document(""))
  @size += document.size() - @documents[slot].size()
  swap(edit document, edit @documents[slot])
  proof total_size_is_bounded(@backdrop.texts)
}

// Changes the text in a slot, and leaves its selection alone.
pub fn Shelf.replace_in(edit self, slot: Slot, from: Size, to: Size, text: [u8]) {
  spec before = (old @backdrop).texts[slot]

  proved require from <= to <= before.size
  claim @backdrop == (Backdrop {
    ..old @backdrop,
    texts: (old @backdrop).texts.with_item_at(slot, before[..from] + text + before[to..]),
  })

  claim never panics
  claim terminates

  var document = Document("")
  @exchange(slot, edit document)
  document.replace(from, to, text)
  @exchange(slot, edit document)
}

// Whether two shelves have the same files in the same slots, and the same one open.
pub fn Shelf.matches(self, other: Shelf) -> Bool {
  claim result == (@backdrop == other.backdrop)
  claim never panics
  claim terminates

  for slot in 0..max(@end(), other.end()) {
    if @name_in(slot) != other.name_in(slot) { return false }
    if not @document_in(slot).matches(other.document_in(slot)) { return false }
  }

  @open == other.open
}

// The names in some slots, in byte order.
pub fn listed(names: [Text]) -> List<Text> {
  claim every name: Text { result.has(name) == (name != "" and names.has(name)) }
  claim result.is_sorted()

  var used = names.filter(name => name != "")
  used.sort()
  used
}
