// Records a session as it happens.
import ./container { are_closed, events_in }
import ./document { Document, edited, fits, is_left_by, is_within }
import ./event { Action, Event, File, Refusal, Selection }
import ./format2/pieces { max_stray_size, min_kept }
import ./format2/segment { SegmentWriter }
import ./project { Project }
import ./scene { Scene, can_start_with, deed_of, scene_stays_sound }
import ./shelf { listed, nowhere }

// This is about an hour of steady typing.
const default_checkpoint_interval = 16_384

// A join's recordings have their checkpoints already. But a packer holds every edit since its last
// one, and a small forged recording could have millions with none among them.
const join_checkpoint_interval = 16 * default_checkpoint_interval

// For the spacing of checkpoints, an edit counts once more for each time that it moves this many
// bytes.
const work_per_event = 4096

// This is enough to type and erase 20 keys, even if an editor reports each as two edits.
const max_stray_edits = 80

pub type Packer { current: Project, recording: Recording }
  // Its names are good and distinct, and each selection is in its file.
  claim @current.scene().is_valid()

  // No segment is empty unless the session is, and their latest times never go down.
  claim are_closed(@recording.closed.parts)
  claim if @recording.closed.parts.last() is some(part) {
    @recording.segment.steps.added() > 0 and part.latest_time <= @latest_time()
  }

// Starts a session with one open file, which is named "main" and begins as `text`.
//
// A checkpoint is saved about every `checkpoint_interval` events. In a large project they're
// further apart.
pub fn Packer.new(
  text: Str = "",
  checkpoint_interval: Size = default_checkpoint_interval,
) -> Packer {
  claim result.content() == text.bytes and result.selection() == (Selection {})
  claim result.scene().is_start_of([File { name: "main", text }])
  claim result.event_count() == 0 and result.latest_time() == Int.min_value()

  Packer.of(Project.of(Document(text)), checkpoint_interval)
}

// Starts a session with any number of files, of which the first is open.
pub fn Packer.of_files(
  files: [File],
  checkpoint_interval: Size = default_checkpoint_interval,
) -> Packer fails Refusal {
  claim succeeds == can_start_with(files)
  claim if succeeds { result.scene().is_start_of(files) }
  claim if succeeds {
    result.event_count() == 0 and result.latest_time() == Int.min_value()
  }

  Packer.of(Project.of_files(files), checkpoint_interval)
}

// Starts a session that's given its checkpoints. Since it can't have one wait until a cut is pasted
// back, it remembers text past them for as long as it can.
internal fn Packer.for_join(take start: Project) -> Packer {
  proved require start.scene().is_valid()
  claim result.scene() == (old start).scene()
  claim result.event_count() == 0 and result.latest_time() == Int.min_value()

  var packer = Packer.of(start, join_checkpoint_interval)
  packer.recording.stretches_chains = true
  packer
}

fn Packer.of(take current: Project, checkpoint_interval: Size) -> Packer {
  proved require current.scene().is_valid()
  claim identical(result.current, old current)
  claim result.event_count() == 0 and result.latest_time() == Int.min_value()

  segment = SegmentWriter(current, 0, Int.min_value())
  Packer { recording: Recording { checkpoint_interval, segment }, current }
}

// Records an event, unless it doesn't fit the project.
pub inline fn Packer.add(edit self, event: Event) fails Refusal {
  claim succeeds == (old self).scene().accepts(deed_of(event.action))
  claim if fails { identical(self, old self) }
  claim if succeeds {
    @scene() == (old self).scene().after(deed_of(event.action))
      and @event_count() == (old self).event_count() + 1
      and @latest_time() == max((old self).latest_time(), event.time)
  }

  claim if event.action.is_edit() and (old self).scene().has_open() {
    succeeds == fits((old self).content(), event.action)
      and @content() == edited((old self).content(), event.action)
      and (fails or is_left_by(@selection(), event.action))
  }

  // Most events are one key at the cursor, which takes only a few stores.
  if event.action is :insert(at, text)
      and text.size == 1
      and @current.has_open()
      and @current.document.is_ready_for_key(at)
      and @recording.segment.steps.add_key(text[0], event.time) {
    @current.document.type_key(text[0])
  } else {
    @add_any(event)
  }
}

fn Packer.add_any(edit self, event: Event) fails Refusal {
  claim succeeds == (old self).scene().accepts(deed_of(event.action))
  claim if fails { identical(self, old self) }
  claim if succeeds {
    @scene() == (old self).scene().after(deed_of(event.action))
      and @event_count() == (old self).event_count() + 1
      and @latest_time() == max((old self).latest_time(), event.time)
  }

  @current.check(event.action)
  proof scene_stays_sound(@scene(), deed_of(event.action), Int.max_value())
  @recording.add(@current, event)
  @current.apply(event.action)
  @recording.allow_keys(@current)
}

// Asks for a checkpoint before the next event, for a moment that teachers are likely to seek to.
pub fn Packer.checkpoint(edit self) {
  claim @scene() == (old self).scene()
  claim @event_count() == (old self).event_count() and @latest_time() == (old self).latest_time()

  @recording.is_checkpoint_wanted = true
  @recording.allow_keys(@current)
}

// The open file's text after the events so far. It's empty if none is open.
pub fn Packer.document(self) -> Text {
  claim result.bytes == @content()

  @current.document.text()
}

// The files' names, in byte order.
pub fn Packer.names(self) -> List<Text> {
  claim every name: Text { result.has(name) == (@scene().file(name) is not none) }
  claim result.is_sorted()

  listed(@current.shelf.names)
}

// The open file's name.
pub fn Packer.open_file(self) -> Text? {
  claim result == @scene().open_name()

  if @current.has_open() { @current.shelf.name_in(@current.shelf.open) } else { none }
}

pub fn Packer.text_of(self, name: Str) -> Text? {
  claim result?.bytes == @scene().file(name)?.text

  slot = @current.shelf.slot_of(name)
  if slot == nowhere { none } else { @current.document_in(slot).text() }
}

pub spec fn Packer.scene(self) -> Scene { @current.scene() }

pub spec fn Packer.content(self) -> [u8] { @current.document.content() }

pub spec fn Packer.selection(self) -> Selection { @current.document.selection }

// How many events it has accepted, and the latest of their times.
pub spec fn Packer.event_count(self) -> Int {
  events_in(@recording.closed.parts) + @recording.segment.steps.added()
}

pub spec fn Packer.latest_time(self) -> Int { @recording.segment.steps.latest_time }

// Returns a recording of the events so far. More can be added afterward, so this suits an autosave.
pub fn Packer.bytes(self) -> List<u8> {
  claim if @event_count() <= Int.max_value() {
    container.segments(result) returns found
      and found.last()?.end_event == @event_count()
      and found.last()?.latest_time == @latest_time()
  }

  steps = @recording.segment.steps
  @recording.closed.ended_with(steps.event_count(), steps.latest_time, @recording.segment.preview())
}

type Recording {
  checkpoint_interval: Size,
  is_checkpoint_wanted: Bool = false,
  stretches_chains: Bool = false,

  // How much the last edit or removal deleted, if that was most of a file. A few small edits after
  // it are only counted, since they may be undone along with it.
  cut_size: Int = 0,
  stray_edits: Int = 0,

  // How many more events the open segment's large edits count as.
  work_weight: Int = 0,

  // The header, and the segments before the open one.
  closed: container.Draft = container.Draft(),
  segment: SegmentWriter,
}

inline fn Recording.add(edit self, project: Project, event: Event) {
  if @segment.steps.event_count() == 0 {
    @segment.steps.start_at(event.time)
  } else if @is_checkpoint_due(project.size(), event.action) {
    (event_count, latest_time) = (@segment.steps.event_count(), @segment.steps.latest_time)
    @closed.add(event_count, latest_time, @segment.finish(project, @stretches_chains))
    (@work_weight, @cut_size) = (0, 0)
  }

  @is_checkpoint_wanted = false
  @segment.add(project, event)
  @work_weight += project.work_of(event.action) / work_per_event
  if @is_stray(event.action) {
    @stray_edits += 1
    return
  }

  match event.action {
    :delete(from, to) if to - from >= max(project.document.size() / 2, min_kept) =>
      (@cut_size, @stray_edits) = (to - from, 0)
    :remove(_) if project.size_removed_by(event.action) >= min_kept =>
      (@cut_size, @stray_edits) = (project.size_removed_by(event.action), 0)
    :create(_, text) if text.size >= @cut_size / 2 => @cut_size = 0
    :delete(_, _) | :insert(_, _) | :remove(_) => @cut_size = 0
    :select(_, _) | :create(_, _) | :open(_) | :rename(_, _) => {}
  }
}

// Whether an action is one of the few small edits that a cut is remembered through.
inline fn Recording.is_stray(self, action: Action) -> Bool {
  @cut_size > 0 and @stray_edits < max_stray_edits and match action {
    :insert(_, text) => text.size <= max_stray_size and text.size < @cut_size / 2
    :delete(from, to) => to - from <= max_stray_size
    else => false
  }
}

// A checkpoint would forget a large cut, so it waits to see whether a paste or a new file brings
// that back. For a small part of the project, it waits no longer than until the next would be due.
inline fn Recording.is_checkpoint_due(self, project_size: Size, next: Action) -> Bool {
  overdue = -@events_before_checkpoint(project_size)
  if overdue < 0 { return false }
  if @is_checkpoint_wanted or @cut_size == 0 { return true }
  if @is_stray(next) { return false }
  match next {
    :insert(_, text) => text.size < @cut_size / 2
    :delete(_, _) | :remove(_) => true
    :create(_, _) => false
    :select(_, _) | :open(_) | :rename(_, _) =>
      2 * @cut_size < project_size and overdue >= @spacing(project_size)
  }
}

// Keys only make the project larger, so they can't bring a checkpoint any sooner than this. One
// that follows a cut has to go through `add`, which takes note of it.
inline fn Recording.allow_keys(edit self, project: Project) {
  count = if @cut_size > 0 { 0 } else { @events_before_checkpoint(project.size()) }
  @segment.steps.allow_keys(count, project.document.size())
}

// A checkpoint takes longer to read in a larger project, so there they're further apart. Pasted
// text slows a seek too, but it counts for little, since a checkpoint would only repeat it unless
// it has been deleted again.
inline fn Recording.events_before_checkpoint(self, project_size: Size) -> Int {
  if @is_checkpoint_wanted { return 0 }
  weight = @segment.steps.event_count() + @segment.steps.fresh_size / 8 + @work_weight
  @spacing(project_size) - weight
}

inline fn Recording.spacing(self, project_size: Size) -> Int {
  max(@checkpoint_interval, project_size / 2)
}
