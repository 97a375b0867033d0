// What a shelf means: all of a project but the open file's text and selection. This is for proofs,
// and none of it is built.
import ./document { is_position }
import ./shelf { max_files, max_name_size, nowhere }

pub spec data Span { anchor: Int = 0, head: Int = 0 }

// Each list has an item for every slot. A slot that's vacant has an empty name. Its text is empty
// too, and so is the open one's.
pub spec data Backdrop { open: Int, names: List<Text>, texts: List<List<u8>>, spans: List<Span> }

pub spec fn Backdrop.empty() -> Backdrop {
  opaque

  claim result.is_complete() and result.open == nowhere
  claim every slot in 0..=max_files {
    result.names[slot] == "" and result.texts[slot].size == 0 and result.spans[slot] == (Span {})
  }

  slots = range_list(0, max_files + 1)
  Backdrop {
    open: nowhere,
    names: slots.map(_ => Text()),
    texts: slots.map(_ => List<u8>()),
    spans: slots.map(_ => Span {}),
  }
}

pub spec fn Backdrop.is_complete(self) -> Bool {
  0 <= @open <= max_files
    and @names.size == max_files + 1
    and @texts.size == max_files + 1
    and @spans.size == max_files + 1
}

pub spec fn Backdrop.is_valid(self) -> Bool {
  opaque

  @is_complete()
    and @names[nowhere] == ""
    and (@open == nowhere or @names[@open] != "")
    and are_distinct(@names)
    and every slot in 0..=max_files {
      text = @texts[slot]
      @names[slot].size <= max_name_size
        and is_utf8(text)
        and is_position(text, @spans[slot].anchor)
        and is_position(text, @spans[slot].head)
        and (text.size == 0 or (slot != @open and @names[slot] != ""))
    }
}

pub spec fn are_distinct(names: [Text]) -> Bool {
  every i in 0..names.size {
    every j in 0..names.size { i == j or names[i] == "" or names[i] != names[j] }
  }
}

pub spec fn total_size(texts: [List<u8>]) -> Int {
  opaque

  claim result >= 0

  texts.sum(text => text.size)
}

pub proof fn total_size_is_bounded(texts: [List<u8>]) {
  require texts.size == max_files + 1, every text in texts { text.size <= 1 << 48 }
  claim total_size(texts) <= 1 << 60

  sum_bounds(texts, text => text.size, 0, 1 << 48)
}

pub spec fn Backdrop.size(self) -> Int { total_size(@texts) }

pub spec fn Backdrop.name_in(self, slot: Int) -> Text { @names.get(slot) else "" }

pub spec fn Backdrop.text_in(self, slot: Int) -> [u8] { @texts.get(slot) else [] }

pub spec fn Backdrop.span_in(self, slot: Int) -> Span { @spans.get(slot) else Span {} }

// The slot of the file with this name, or else `nowhere`.
pub spec fn Backdrop.slot_of(self, name: Text) -> Int { @names.find(name) else nowhere }

// The slot that a new file would take, or else `nowhere`.
pub spec fn Backdrop.vacancy(self) -> Int {
  if @names.size > 0 and @names[1..].find("") is some(at) { 1 + at } else { nowhere }
}

// Whether a file could be given this name.
pub spec fn Backdrop.is_free(self, name: Text) -> Bool {
  1 <= name.size <= max_name_size and not @names.has(name)
}

pub spec fn Backdrop.with_name(self, slot: Int, name: Text) -> Backdrop {
  Backdrop { ..self, names: with_item(@names, slot, name) }
}

pub spec fn Backdrop.with_text(self, slot: Int, text: [u8], span: Span) -> Backdrop {
  Backdrop { ..self, texts: with_item(@texts, slot, text), spans: with_item(@spans, slot, span) }
}

pub spec fn with_item<T: Exact>(items: [T], at: Int, item: T) -> [T] {
  if 0 <= at < items.size { items.with_item_at(at, item) } else { items }
}
