// Records a session as it happens.
import ./container { are_closed, events_in }
import ./document { Document }
import ./event { Action, Event, File, Refusal, Selection }
import ./chained/segment { SegmentWriter }
import ./project { Project }
import ./scene { Scene, can_start_with, deed_of, scene_stays_sound }
import ./schedule { Schedule }
import ./shelf { listed, nowhere }

// This is about an hour of steady typing.
const default_checkpoint_interval = 16_384

// A join's recordings have their checkpoints already. But a packer holds every edit since its last
// one, and a small forged recording could have millions with none among them.
const join_checkpoint_interval = 16 * default_checkpoint_interval

pub type Packer { current: Project, recording: Recording }
  // Its names are good and distinct, and each selection is in its file.
  claim @current.scene().is_valid()

  // No segment is empty unless the session is, and their latest times never go down.
  claim are_closed(@recording.closed.parts)
  claim if @recording.closed.parts.last() is some(part) {
    @recording.segment.steps.added() > 0 and part.latest_time <= @latest_time()
  }

// Starts a session with one open file, which is named "main" and begins as `text`.
//
// A checkpoint is saved about every `checkpoint_interval` events. In a large project they're
// further apart.
pub fn Packer.new(
  text: Str = "",
  checkpoint_interval: Size = default_checkpoint_interval,
) -> Packer {
  claim result.scene().is_start_of([File { name: "main", text }])
  claim result.event_count() == 0 and result.latest_time() == Int.min_value()

  Packer.of(Project.of(Document(text)), checkpoint_interval)
}

// Starts a session with any number of files, of which the first is open.
pub fn Packer.of_files(
  files: [File],
  checkpoint_interval: Size = default_checkpoint_interval,
) -> Packer fails Refusal {
  claim succeeds == can_start_with(files)
  claim if succeeds { result.scene().is_start_of(files) }
  claim if succeeds {
    result.event_count() == 0 and result.latest_time() == Int.min_value()
  }

  Packer.of(Project.of_files(files), checkpoint_interval)
}

// Starts a session that's given its checkpoints. Since it can't have one wait until a cut is pasted
// back, it remembers text past them for as long as it can.
internal fn Packer.for_join(take start: Project) -> Packer {
  proved require start.scene().is_valid()
  claim result.scene() == (old start).scene()
  claim result.event_count() == 0 and result.latest_time() == Int.min_value()

  Packer.of(start, join_checkpoint_interval, stretches_chains: true)
}

fn Packer.of(
  take current: Project,
  checkpoint_interval: Size,
  stretches_chains: Bool = false,
) -> Packer {
  proved require current.scene().is_valid()
  claim identical(result.current, old current)
  claim result.event_count() == 0 and result.latest_time() == Int.min_value()

  segment = SegmentWriter(current, stretches_chains, 0, Int.min_value())
  Packer { recording: Recording { schedule: Schedule(checkpoint_interval), segment }, current }
}

// Records an event, unless it doesn't fit the project.
pub inline fn Packer.add(edit self, event: Event) fails Refusal {
  claim succeeds == (old self).scene().accepts(deed_of(event.action))
  claim if fails { identical(self, old self) }
  claim if succeeds {
    @scene() == (old self).scene().after(deed_of(event.action))
      and @event_count() == (old self).event_count() + 1
      and @latest_time() == max((old self).latest_time(), event.time)
  }

  // Most events are one key at the cursor, which takes only a few stores.
  if event.action is :insert(at, text)
      and text.size == 1
      and @current.has_open()
      and @current.document.is_ready_for_key(at)
      and @recording.segment.steps.add_key(text[0], event.time) {
    @current.document.type_key(text[0])
  } else {
    @add_any(event)
  }
}

fn Packer.add_any(edit self, event: Event) fails Refusal {
  claim succeeds == (old self).scene().accepts(deed_of(event.action))
  claim if fails { identical(self, old self) }
  claim if succeeds {
    @scene() == (old self).scene().after(deed_of(event.action))
      and @event_count() == (old self).event_count() + 1
      and @latest_time() == max((old self).latest_time(), event.time)
  }

  @current.check(event.action)
  proof scene_stays_sound(@scene(), deed_of(event.action), Int.max_value())
  @recording.add(@current, event)
  @current.apply(event.action)
  @recording.allow_keys(@current)
}

// Asks for a checkpoint before the next event, for a moment that teachers are likely to seek to.
pub fn Packer.checkpoint(edit self) {
  claim @scene() == (old self).scene()
  claim @event_count() == (old self).event_count() and @latest_time() == (old self).latest_time()

  @recording.schedule.ask()
  @recording.allow_keys(@current)
}

// The open file's text after the events so far. It's empty if none is open.
pub fn Packer.document(self) -> Text {
  claim result.bytes == @content()

  @current.document.text()
}

// The files' names, in byte order.
pub fn Packer.names(self) -> List<Text> {
  claim every name: Text { result.has(name) == (@scene().file(name) is not none) }
  claim result.is_sorted()

  listed(@current.shelf.names)
}

// The open file's name.
pub fn Packer.open_file(self) -> Text? {
  claim result == @scene().open_name()

  if @current.has_open() { @current.shelf.name_in(@current.shelf.open) } else { none }
}

pub fn Packer.text_of(self, name: Str) -> Text? {
  claim result?.bytes == @scene().file(name)?.text

  slot = @current.shelf.slot_of(name)
  if slot == nowhere { none } else { @current.document_in(slot).text() }
}

pub spec fn Packer.scene(self) -> Scene { @current.scene() }

pub spec fn Packer.content(self) -> [u8] { @current.document.content() }

pub spec fn Packer.selection(self) -> Selection { @current.document.selection }

// How many events it has accepted, and the latest of their times.
pub spec fn Packer.event_count(self) -> Int {
  events_in(@recording.closed.parts) + @recording.segment.steps.added()
}

pub spec fn Packer.latest_time(self) -> Int { @recording.segment.steps.latest_time }

// Returns a recording of the events so far. More can be added afterward, so this suits an autosave.
pub fn Packer.bytes(self) -> List<u8> {
  claim if @event_count() <= Int.max_value() {
    container.segments(result) returns found
      and found.last()?.end_event == @event_count()
      and found.last()?.latest_time == @latest_time()
  }

  steps = @recording.segment.steps
  @recording.closed.ended_with(steps.event_count(), steps.latest_time, @recording.segment.preview())
}

type Recording {
  schedule: Schedule,

  // The header, and the segments before the open one.
  closed: container.Draft = container.Draft(),
  segment: SegmentWriter,
}

inline fn Recording.add(edit self, project: Project, event: Event) {
  if @segment.steps.event_count() == 0 {
    @segment.steps.start_at(event.time)
  } else if @schedule.is_due(@segment.steps, project, event.action) {
    (event_count, latest_time) = (@segment.steps.event_count(), @segment.steps.latest_time)
    @closed.add(event_count, latest_time, @segment.finish(project))
    @schedule.note_checkpoint()
  }

  @segment.add(project, event)
  @schedule.note(project, event.action)
}

// Lets keys take the quick way, for as long as the schedule needn't see them.
inline fn Recording.allow_keys(edit self, project: Project) {
  @segment.steps.allow_keys(@schedule.free_keys(@segment.steps, project), project.document.size())
}
