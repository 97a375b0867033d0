// Records a session as it happens.
import ./coder { Writer }
import ./container
import ./document { Document, edited, fits }
import ./event { Event, Refusal }
import ./model { Model }

pub type Packer { current: Document, recording: Recording }

// Starts a session whose document begins as `text`, with the cursor at its start.
pub fn Packer.new(text: Str = "") -> Packer {
  claim result.content() == text.bytes

  current = Document(text)
  Packer { recording: Recording { segment: OpenSegment(current) }, current }
}

// Records an event, unless it doesn't fit the document.
pub fn Packer.add(edit self, event: Event) fails Refusal {
  claim succeeds == fits((old self).content(), event.action)
  claim if fails { identical(self, old self) }
  claim @content() == edited((old self).content(), event.action)

  @current.check(event.action)
  @recording.add(@current, event)
  @current.apply(event.action)
}

// The document after the events so far.
pub fn Packer.document(self) -> Text {
  claim result.bytes == @content()

  @current.text()
}

pub spec fn Packer.content(self) -> [u8] { @current.content() }

// Returns a recording of the events so far. More can be added afterward, so this suits an autosave.
pub fn Packer.bytes(self) -> List<u8> {
  var output = container.begin()
  container.add_segment(
    edit output,
    @recording.segment.event_count,
    @recording.latest_time,
    @recording.segment.writer.bytes(),
  )
  container.finish(edit output)
  output
}

type Recording { segment: OpenSegment, latest_time: Int = Int.min_value() }

fn Recording.add(edit self, document: Document, event: Event) {
  @segment.add(document, event)
  @latest_time = max(@latest_time, event.time)
}

type OpenSegment { model: Model, writer: Writer, event_count: Size = 0 }

fn OpenSegment.new(document: Document) -> OpenSegment {
  var segment = OpenSegment { model: Model(Size.largest()), writer: Writer() }
  _ = segment.model.code_checkpoint(edit segment.writer, document) catch _ {
    panic("any document can be written")
  }

  segment
}

fn OpenSegment.add(edit self, document: Document, event: Event) {
  _ = @model.code_event(edit @writer, document, event) catch _ {
    panic("any event that fits can be written")
  }

  @event_count += 1
}
