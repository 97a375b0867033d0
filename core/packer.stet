// Records a session as it happens.
import ./container { are_closed, events_in }
import ./document { Document, edited, fits, is_left_by, is_within }
import ./event { Action, Event, Refusal, Selection }
import ./format2/pieces { min_kept }
import ./format2/segment { SegmentWriter }

// This is about an hour of steady typing.
const default_checkpoint_interval = 16_384

// For the spacing of checkpoints, an edit counts once more for each time that it moves this many
// bytes.
const work_per_event = 4096

pub type Packer { current: Document, recording: Recording }
  // The selection, which the models predict from and a checkpoint saves, is always in the document.
  claim is_within(@current.selection, @current.content())

  // No segment is empty unless the session is, and their latest times never go down.
  claim are_closed(@recording.closed.parts)
  claim if @recording.closed.parts.last() is some(part) {
    @recording.segment.steps.added() > 0 and part.latest_time <= @latest_time()
  }

// Starts a session whose document begins as `text`, with the cursor at its start.
//
// A checkpoint is saved about every `checkpoint_interval` events. In a large document they're
// further apart.
pub fn Packer.new(
  text: Str = "",
  checkpoint_interval: Size = default_checkpoint_interval,
) -> Packer {
  claim result.content() == text.bytes and result.selection() == (Selection {})
  claim result.event_count() == 0 and result.latest_time() == Int.min_value()

  current = Document(text)
  segment = SegmentWriter(current, 0, Int.min_value())
  Packer { recording: Recording { checkpoint_interval, segment }, current }
}

// Records an event, unless it doesn't fit the document.
pub inline fn Packer.add(edit self, event: Event) fails Refusal {
  claim succeeds == fits((old self).content(), event.action)
  claim if fails { identical(self, old self) }
  claim @content() == edited((old self).content(), event.action)
  claim if succeeds {
    is_left_by(@selection(), event.action)
      and @event_count() == (old self).event_count() + 1
      and @latest_time() == max((old self).latest_time(), event.time)
  }

  // Most events are one key at the cursor, which takes only a few stores.
  if event.action is :insert(at, text)
      and text.size == 1
      and @current.is_ready_for_key(at)
      and @recording.segment.steps.add_key(text[0], event.time) {
    @current.type_key(text[0])
  } else {
    @add_any(event)
  }
}

fn Packer.add_any(edit self, event: Event) fails Refusal {
  claim succeeds == fits((old self).content(), event.action)
  claim if fails { identical(self, old self) }
  claim @content() == edited((old self).content(), event.action)
  claim if succeeds {
    is_left_by(@selection(), event.action)
      and @event_count() == (old self).event_count() + 1
      and @latest_time() == max((old self).latest_time(), event.time)
  }

  @current.check(event.action)
  @recording.add(@current, event)
  @current.apply(event.action)
  @recording.allow_keys(@current.size())
}

// Asks for a checkpoint before the next event, for a moment that teachers are likely to seek to.
pub fn Packer.checkpoint(edit self) {
  claim @content() == (old self).content() and @selection() == (old self).selection()
  claim @event_count() == (old self).event_count() and @latest_time() == (old self).latest_time()

  @recording.is_checkpoint_wanted = true
  @recording.allow_keys(@current.size())
}

// The document after the events so far.
pub fn Packer.document(self) -> Text {
  claim result.bytes == @content()

  @current.text()
}

pub spec fn Packer.content(self) -> [u8] { @current.content() }

pub spec fn Packer.selection(self) -> Selection { @current.selection }

// How many events it has accepted, and the latest of their times.
pub spec fn Packer.event_count(self) -> Int {
  events_in(@recording.closed.parts) + @recording.segment.steps.added()
}

pub spec fn Packer.latest_time(self) -> Int { @recording.segment.steps.latest_time }

// Returns a recording of the events so far. More can be added afterward, so this suits an autosave.
pub fn Packer.bytes(self) -> List<u8> {
  claim if @event_count() <= Int.max_value() {
    container.segments(result) returns found
      and found.last()?.end_event == @event_count()
      and found.last()?.latest_time == @latest_time()
  }

  steps = @recording.segment.steps
  @recording.closed.ended_with(steps.event_count(), steps.latest_time, @recording.segment.preview())
}

type Recording {
  checkpoint_interval: Size,
  is_checkpoint_wanted: Bool = false,

  // How much the last edit deleted, if that was most of the document.
  cut_size: Int = 0,

  // How many more events the open segment's large edits count as.
  work_weight: Int = 0,

  // The header, and the segments before the open one.
  closed: container.Draft = container.Draft(),
  segment: SegmentWriter,
}

inline fn Recording.add(edit self, document: Document, event: Event) {
  if @segment.steps.event_count() == 0 {
    @segment.steps.start_at(event.time)
  } else if @is_checkpoint_due(document.size(), event.action) {
    (event_count, latest_time) = (@segment.steps.event_count(), @segment.steps.latest_time)
    @closed.add(event_count, latest_time, @segment.finish(document))
    @work_weight = 0
  }

  @is_checkpoint_wanted = false
  @segment.add(document, event)
  @work_weight += document.work_of(event.action) / work_per_event
  match event.action {
    :delete(from, to) if to - from >= max(document.size() / 2, min_kept) => @cut_size = to - from
    :delete(_, _) | :insert(_, _) => @cut_size = 0
    :select(_, _) => {}
  }
}

// A checkpoint would forget a large cut, so it waits to see whether a paste brings that back.
inline fn Recording.is_checkpoint_due(self, document_size: Size, next: Action) -> Bool {
  if @events_before_checkpoint(document_size) > 0 { return false }
  if @is_checkpoint_wanted or @cut_size == 0 { return true }
  match next {
    :insert(_, text) => text.size < @cut_size / 2
    :delete(_, _) => true
    :select(_, _) => false
  }
}

// Keys only make the document larger, so they can't bring a checkpoint any sooner than this. One
// that follows a cut has to go through `add`, which takes note of it.
inline fn Recording.allow_keys(edit self, document_size: Size) {
  count = if @cut_size > 0 { 0 } else { @events_before_checkpoint(document_size) }
  @segment.steps.allow_keys(count, document_size)
}

// A checkpoint takes longer to read in a larger document, so there they're further apart. Pasted
// text slows a seek too, but it counts for little, since a checkpoint would only repeat it unless
// it has been deleted again.
inline fn Recording.events_before_checkpoint(self, document_size: Size) -> Int {
  if @is_checkpoint_wanted { return 0 }
  weight = @segment.steps.event_count() + @segment.steps.fresh_size / 8 + @work_weight
  max(@checkpoint_interval, document_size / 2) - weight
}
