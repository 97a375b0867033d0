// The packer as it was before it was tuned, which writes format 1. Tests compare the two, and use
// this one to make recordings like those that have already been saved.
import ../core/coder { Writer }
import ../core/container
import ../core/document { Document }
import ../core/event { Event, Refusal }
import ../core/format1/model { Model }

pub type PlainPacker { current: Document, recording: Recording }

// Starts a session whose document begins as `text`, with the cursor at its start.
//
// A checkpoint is saved about every `checkpoint_interval` events. It holds the whole document, so
// in a large one they're further apart.
pub fn PlainPacker.new(text: Str = "", checkpoint_interval: Size = 16_384) -> PlainPacker {
  current = Document(text)
  PlainPacker {
    recording: Recording { checkpoint_interval, segment: OpenSegment(current) },
    current,
  }
}

// Records an event, unless it doesn't fit the document.
pub fn PlainPacker.add(edit self, event: Event) fails Refusal {
  @current.check(event.action)
  @recording.add(@current, event)
  @current.apply(event.action)
}

// Asks for a checkpoint before the next event, for a moment that teachers are likely to seek to.
pub fn PlainPacker.checkpoint(edit self) { @recording.is_checkpoint_wanted = true }

// Returns a recording of the events so far. More can be added afterward, so this suits an autosave.
pub fn PlainPacker.bytes(self) -> List<u8> {
  var output = @recording.with_open_segment(copy @recording.closed)
  container.finish(edit output)
  output
}

type Recording {
  checkpoint_interval: Size,
  is_checkpoint_wanted: Bool = false,

  // The header, and the segments before the open one.
  closed: List<u8> = container.begin(1),
  segment: OpenSegment,
  latest_time: Int = Int.min_value(),
}

fn Recording.add(edit self, document: Document, event: Event) {
  if @is_checkpoint_due(document) {
    @closed = @with_open_segment(@closed.take())
    @segment = OpenSegment(document)
  }

  @is_checkpoint_wanted = false
  @segment.add(document, event)
  @latest_time = max(@latest_time, event.time)
}

// A checkpoint costs about as much as one event for every four bytes of the document. Waiting for
// twice that many keeps checkpoints the smaller part of a recording, however large the document is.
fn Recording.is_checkpoint_due(self, document: Document) -> Bool {
  if @segment.event_count == 0 { return false }
  @is_checkpoint_wanted or @segment.weight() >= max(@checkpoint_interval, document.size() / 2)
}

fn Recording.with_open_segment(self, take before: List<u8>) -> List<u8> {
  var output = take before
  container.add_segment(edit output, @segment.event_count, @latest_time, @segment.writer.bytes())
  output
}

type OpenSegment {
  model: Model,
  writer: Writer,
  event_count: Size = 0,
  fresh_at_checkpoint: Int = 0,
}

fn OpenSegment.new(document: Document) -> OpenSegment {
  var segment = OpenSegment { model: Model(Size.largest()), writer: Writer() }
  _ = segment.model.code_checkpoint(edit segment.writer, document) catch _ {
    panic("any document can be written")
  }

  segment.fresh_at_checkpoint = segment.model.fresh_size()
  segment
}

// Pasted text slows a seek too, but it counts for little, since a checkpoint would only repeat it
// unless it has been deleted again.
fn OpenSegment.weight(self) -> Int {
  @event_count + (@model.fresh_size() - @fresh_at_checkpoint) / 8
}

fn OpenSegment.add(edit self, document: Document, event: Event) {
  _ = @model.code_event(edit @writer, document, event) catch _ {
    panic("any event that fits can be written")
  }

  @event_count += 1
}
