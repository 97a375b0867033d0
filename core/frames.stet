// What a tape's lists mean. All of this is for proofs, and none of it is built.
//
// A tape is like a film, with a frame for the start and one after each event.
import ./block { backspace_mark, deletion_mark, file_mark, insertion_mark }
import ./entry { Entry }
import ./labels { Label, are_labels_of }
import ./backdrop { Backdrop }
import ./scene { Deed, Scene, scene_stays_sound }

// The event that led to a scene, and where its part of the tape's pairs, texts and entries ends.
pub spec data Frame {
  scene: Scene,
  deed: Deed,
  mark: u8,
  pair_end: Int,
  text_end: Int,
  entry_end: Int = 0,
}

// What the marks refer to, and how large the texts may get. labels[n] are those after n entries.
pub spec data Lists {
  pairs: List<(Int, Int)>,
  texts: List<u8>,
  entries: List<Entry>,
  labels: List<List<Label>>,
  max_size: Int,
}

pub spec fn Frame.first(scene: Scene) -> Frame {
  Frame { scene, deed: :select(scene.anchor, scene.head), mark: 0, pair_end: 0, text_end: 0 }
}

pub spec fn Frame.then(self, mark: u8, deed: Deed) -> Frame {
  Frame {
    scene: @scene.after(deed),
    deed,
    mark,
    pair_end: @pair_end + if mark > backspace_mark and mark != file_mark { 1 } else { 0 },
    text_end: @text_end
      + if mark == insertion_mark and deed is :insert(_, text) { text.size } else { 0 },
    entry_end: @entry_end + if mark == file_mark { 1 } else { 0 },
  }
}

pub spec fn Frame.is_labeled(self, lists: Lists) -> Bool {
  lists.labels.get(@entry_end) is some(labels) and are_labels_of(labels, @scene.backdrop)
}

// Whether a mark that's read at this frame stands for the deed.
pub spec fn Frame.reads(self, mark: u8, deed: Deed, lists: Lists) -> Bool {
  head = @scene.head
  if mark < backspace_mark { return deed == Deed.insert(head, [mark]) }
  if mark == backspace_mark { return deed == Deed.delete(head - 1, head) }
  if mark == file_mark {
    entry = lists.entries.get(@entry_end) else return false
    return entry.tells(@scene, deed) and @then(mark, deed).is_labeled(lists)
  }

  (first, second) = lists.pairs.get(@pair_end) else return false
  if mark == deletion_mark { return deed == Deed.delete(first, second) }
  if mark != insertion_mark { return deed == Deed.select(first, second) }
  0 <= @text_end <= @text_end + second <= lists.texts.size
    and deed == Deed.insert(first, lists.texts[@text_end..@text_end + second])
}

// Whether each frame follows from the one before, by an event that fits and that the lists hold.
pub spec fn is_film(frames: [Frame], lists: Lists) -> Bool {
  opaque

  frames.size > 0
    and (every frame in frames {
      frame.scene.is_sound(lists.max_size) and frame.is_labeled(lists)
    })
    and every i in 1..frames.size {
      Frame { mark, deed, .. } = frames[i]
      frames[i - 1].reads(mark, deed, lists)
        and frames[i - 1].scene.allows(deed, lists.max_size)
        and frames[i] == frames[i - 1].then(mark, deed)
    }
}

pub spec fn last_of(frames: [Frame]) -> Frame {
  frames.last() else Frame.first(Scene { text: [], anchor: 0, head: 0, backdrop: Backdrop.empty() })
}

pub spec fn with_event(frames: [Frame], mark: u8, deed: Deed) -> [Frame] {
  frames + [last_of(frames).then(mark, deed)]
}

pub spec fn with_keys(frames: [Frame], keys: [u8]) -> [Frame] {
  key = keys.last() else return frames
  before = with_keys(frames, keys[..keys.size - 1])
  with_event(before, key, :insert(last_of(before).scene.head, [key]))
}

pub spec fn with_backspaces(frames: [Frame], count: Int) -> [Frame] {
  if count <= 0 { return frames }
  before = with_backspaces(frames, count - 1)
  head = last_of(before).scene.head
  with_event(before, backspace_mark, :delete(head - 1, head))
}

pub proof fn frame_is_sound(frames: [Frame], i: Int, lists: Lists) {
  require is_film(frames, lists), 0 <= i < frames.size
  claim frames[i].scene.is_sound(lists.max_size) and frames[i].is_labeled(lists)
}

pub proof fn frame_follows(frames: [Frame], i: Int, lists: Lists) {
  require is_film(frames, lists), 0 <= i < frames.size - 1
  claim frames[i].scene.is_sound(lists.max_size) and frames[i + 1].scene.is_sound(lists.max_size)
  claim frames[i].reads(frames[i + 1].mark, frames[i + 1].deed, lists)
  claim frames[i].scene.allows(frames[i + 1].deed, lists.max_size)
  claim frames[i + 1] == frames[i].then(frames[i + 1].mark, frames[i + 1].deed)
}

pub proof fn films_join(first: [Frame], second: [Frame], count: Int, lists: Lists) {
  require is_film(first, lists), is_film(second, lists)
  require 0 <= count < second.size, last_of(first) == second[0]
  claim is_film(first + second[1..1 + count], lists)
}

pub proof fn event_extends_film(frames: [Frame], mark: u8, deed: Deed, lists: Lists) {
  require is_film(frames, lists), last_of(frames).scene.allows(deed, lists.max_size)
  require last_of(frames).reads(mark, deed, lists)
  claim is_film(with_event(frames, mark, deed), lists)

  scene_stays_sound(last_of(frames).scene, deed, lists.max_size)
}

// Whether `longer` is `frames` and then events with these marks, which need nothing more.
pub spec fn adds_marks(frames: [Frame], marks: [u8], longer: [Frame]) -> Bool {
  frames.is_prefix_of(longer)
    and longer.size == frames.size + marks.size
    and (every i in 0..marks.size { longer[frames.size + i].mark == marks[i] })
    and last_of(longer).pair_end == last_of(frames).pair_end
    and last_of(longer).text_end == last_of(frames).text_end
    and last_of(longer).entry_end == last_of(frames).entry_end
}

pub proof fn keys_extend_film(frames: [Frame], keys: [u8], lists: Lists) {
  spec scene = last_of(frames).scene
  spec longer = with_keys(frames, keys)

  require is_film(frames, lists), every key in keys { key < 0x80 }
  require scene.has_open(), scene.size() + keys.size <= lists.max_size

  claim is_film(longer, lists) and adds_marks(frames, keys, longer)
  claim last_of(longer).scene
    == if keys.size == 0 { scene } else { scene.spliced(scene.head, scene.head, keys) }

  if keys.last() is some(key) {
    before = with_keys(frames, keys[..keys.size - 1])
    keys_extend_film(frames, keys[..keys.size - 1], lists)
    event_extends_film(before, key, :insert(last_of(before).scene.head, [key]), lists)
  }
}

pub proof fn backspaces_extend_film(frames: [Frame], count: Int, lists: Lists) {
  spec scene = last_of(frames).scene
  spec longer = with_backspaces(frames, count)

  require is_film(frames, lists), scene.can_backspace(count)

  claim is_film(longer, lists)
  claim adds_marks(frames, repeated_byte(backspace_mark, count), longer)
  claim last_of(longer).scene
    == if count == 0 { scene } else { scene.spliced(scene.head - count, scene.head, []) }

  if count > 0 {
    before = with_backspaces(frames, count - 1)
    head = last_of(before).scene.head
    backspaces_extend_film(frames, count - 1, lists)
    event_extends_film(before, backspace_mark, :delete(head - 1, head), lists)
  }
}

// A run of keys does what one insertion of them all would.
pub proof fn keys_are_one_insertion(frames: [Frame], from: Int, keys: [u8], lists: Lists) {
  spec start = frames[from]
  spec end = frames[from + keys.size]

  require is_film(frames, lists), 0 <= from < from + keys.size < frames.size
  require every i in 0..keys.size { keys[i] == frames[from + i + 1].mark and keys[i] < 0x80 }

  claim end.scene == start.scene.spliced(start.scene.head, start.scene.head, keys)
  claim end.pair_end == start.pair_end and end.text_end == start.text_end
  claim end.entry_end == start.entry_end

  frame_follows(frames, from + keys.size - 1, lists)
  if keys.size > 1 {
    keys_are_one_insertion(frames, from, keys[..keys.size - 1], lists)
  }
}
