// Plays a recording back.
import ./coder { Reader }
import ./container { Segment }
import ./document { Document }
import ./event { Event, Selection, Unplayable }
import ./model { Model, unknown_event }

pub type Player {
  segments: List<Segment>,
  model: Model,
  reader: Reader,
  current: Document,

  // How many events have been played.
  pub readonly position: Int = 0,
}

// Opens a recording, before its first event. A few bytes can stand for gigabytes of text, so
// max_size says how large the document may get.
pub fn Player.new(recording: [u8], max_size: Size) -> Player fails Unplayable {
  segments = container.segments(recording)
  var model = Model(max_size), reader = Reader(recording[segments[0].start..segments[0].end])
  current = model.code_checkpoint(edit reader, Document(""))
  Player { segments, model, reader, current }
}

pub fn Player.event_count(self) -> Int { @segments[@segments.size - 1].end_event }

// The document after the events that have been played.
pub fn Player.document(self) -> Text { @current.text() }

pub fn Player.selection(self) -> Selection { @current.selection }

// Plays one event and returns it, or returns none at the end.
pub fn Player.next(edit self) -> Event? fails Unplayable {
  if @position == @event_count() { return none }
  event = @model.code_event(edit @reader, @current, unknown_event)
  @current.apply(event.action)
  @position += 1
  event
}
