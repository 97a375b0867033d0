// Plays a recording back, and seeks in it.
import ./container
import ./decoder { Decoder }
import ./document { is_within }
import ./event { Event, Selection, Unplayable }
import ./project { Project }
import ./scene { Scene, deed_of }
import ./shelf { listed, nowhere, span_of }
import ./tape { Stop, Tape, latest_is_latest, playhead_is_labeled }

// The tape starts afresh once it's this much larger than the project, which takes about half a
// million events. A seek to before that starts from a checkpoint.
const default_tape_allowance = 4 << 20

pub type Player {
  decoder: Decoder,
  tape: Tape,
  tape_allowance: Int = default_tape_allowance,

  // How many events have been played.
  pub readonly position: Int = 0,

  // Why the event after the tape's last can't be decoded.
  failure: Unplayable? = none,
}
  // The decoder can go on from the end of the tape, unless it has failed.
  claim @position == @tape.position() and @decoder.is_at_end_of(@tape)
  claim @failure is not none or @decoder.can_add_to(@tape)
  claim @tape.first_position > 0 or @tape.latest_before() == Int.min_value()

// Opens a recording, before its first event. A few bytes can stand for gigabytes of text, so
// max_size says how large all the texts together may get.
pub fn Player.new(recording: [u8], max_size: Size) -> Player fails Unplayable {
  claim if succeeds { result.position == 0 and result.max_size() == max_size }
  claim if succeeds { result.tape.log.project.scene() == result.scene() }
  claim if succeeds { result.decoder.recording_size() == recording.size }
  claim if succeeds {
    container.segments(recording) returns found
      and found.last()?.end_event == result.event_count()
      and (result.event_count() == 0 or result.end_time() == found.last()?.latest_time)
  }

  claim never panics
  claim terminates

  decoder = Decoder(recording, max_size)
  Player { tape: decoder.new_tape(), decoder }
}

// Decodes every event, and keeps none.
pub fn verify(recording: [u8], max_size: Size) fails Unplayable {
  claim never panics
  claim terminates

  var player = Player(recording, max_size)
  player.tape_allowance = Int.min_value()
  player.decode_up_to(player.event_count(), Int.max_value())
  if player.failure is some(failure) { fail failure }
}

// The project that the recording starts with, from a player that has only just been opened.
internal fn Player.first_project(self) -> read Project {
  proved require @position == 0 and @tape.log.project.scene() == @scene()

  @tape.log.project
}

pub fn Player.event_count(self) -> Int {
  claim never panics
  claim terminates

  @decoder.event_count()
}

// The latest time of any event, or none if there are no events.
pub fn Player.end_time(self) -> Int? {
  claim never panics
  claim terminates

  if @event_count() > 0 { @decoder.segments[@decoder.segments.size - 1].latest_time } else { none }
}

// The positions that a seek can start from. The first is always 0.
pub fn Player.checkpoints(self) -> List<Int> {
  claim never panics
  claim terminates

  @decoder.segments.map(segment => segment.first_event)
}

// The open file's text after the events that have been played. It's empty if none is open.
pub fn Player.document(self) -> Text {
  claim result.bytes == @content() and result.size <= @max_size()
  claim never panics
  claim terminates

  @tape.text(@tape.open())
}

pub fn Player.selection(self) -> Selection {
  claim span_of(result) == @stop_at(@position).scene.span() and is_within(result, @content())
  claim never panics
  claim terminates

  @tape.selection()
}

// The files' names, in byte order.
pub fn Player.names(self) -> List<Text> {
  claim every name: Text { result.has(name) == (@scene().file(name) is not none) }
  claim result.is_sorted()
  claim never panics
  claim terminates

  proof playhead_is_labeled(@tape)
  listed(@tape.labels.labels.map(label => label.name))
}

// The open file's name.
pub fn Player.open_file(self) -> Text? {
  claim result == @scene().open_name()
  claim never panics
  claim terminates

  proof playhead_is_labeled(@tape)
  if @tape.open() == nowhere { none } else { @tape.labels.label_in(@tape.open()).name }
}

pub fn Player.text_of(self, name: Str) -> Text? {
  claim result?.bytes == @scene().file(name)?.text
  claim never panics
  claim terminates

  slot = @tape.slot_of(name)
  if slot == nowhere { none } else { @tape.text(slot) }
}

pub fn Player.selection_of(self, name: Str) -> Selection? {
  claim (result is none) == (@scene().file(name) is none)
  claim if result is some(selection) { @scene().file(name)?.span == span_of(selection) }
  claim never panics
  claim terminates

  proof playhead_is_labeled(@tape)
  slot = @tape.slot_of(name)
  if slot == nowhere { return none }
  if slot == @tape.open() { @tape.selection() } else { @tape.labels.label_in(slot).selection }
}

pub spec fn Player.scene(self) -> Scene { @stop_at(@position).scene }

pub spec fn Player.content(self) -> [u8] { @stop_at(@position).scene.text }

pub spec fn Player.max_size(self) -> Int { @decoder.max_size }

// A player remembers a stretch of the session, which always includes its position.
pub spec fn Player.remembers(self, position: Int) -> Bool {
  @tape.first_position <= position <= @tape.end_position()
}

pub spec fn Player.remembers_all(self) -> Bool { @remembers(0) and @remembers(@event_count()) }

// What it shows at a position that it remembers, however it gets there.
pub spec fn Player.stop_at(self, position: Int) -> Stop { @tape.stop_at(position) }

// Whether it's playing as many events as another, and remembers just the same ones.
pub spec fn Player.has_memory_of(self, other: Player) -> Bool {
  @event_count() == other.event_count() and @tape.has_events_of(other.tape)
}

// Whether it's at the same position as another, and shows the same project.
pub spec fn Player.is_where(self, other: Player) -> Bool {
  @position == other.position and @stop_at(@position).scene == other.stop_at(@position).scene
}

// However a recording was forged, it shows a project that a packer could have, within `max_size`.
pub proof fn scene_is_sound(player: Player) {
  claim player.scene().is_sound(player.max_size())
  claim player.scene().texts().sum(text => text.size) <= player.max_size()
}

// However a recording was forged, the text that was typed and pasted in formats 2 to 5 takes at
// most 86 times its size.
pub proof fn history_is_bounded(player: Player) {
  claim player.decoder.history_size() <= 86 * player.decoder.recording_size() + 33
}

// Plays one event and returns it, or returns none at the end.
pub inline fn Player.next(edit self) -> Event? fails Unplayable {
  claim if succeeds and result is some(event) {
    (old self).scene().accepts(deed_of(event.action))
      and @scene() == (old self).scene().after(deed_of(event.action))
      and @position == old @position + 1
      and @remembers(old @position)
      and @stop_at(@position).time == event.time
      and @stop_at(@position).deed == deed_of(event.action)
  } else {
    @is_where(old self)
  }

  claim if succeeds { (result is none) == (old @position == @event_count()) }
  claim if (old self).remembers(old @position + 1) { succeeds and @has_memory_of(old self) }
  claim @tape.continues(old @tape)
  claim never panics
  claim terminates

  if not @tape.is_ready() and not @get_ready() { return none }
  @position += 1
  @tape.next()
}

// The time of the event that `next` would play, or none at the end.
pub fn Player.next_time(edit self) -> Int? fails Unplayable {
  claim @is_where(old self)
  claim if succeeds and result is some(time) {
    @remembers(@position + 1) and time == @stop_at(@position + 1).time
  }

  claim if succeeds { (result is none) == (@position == @event_count()) }
  claim never panics
  claim terminates

  if @tape.is_ready() or @get_ready() { @tape.next_time() } else { none }
}

// Gets the tape ready for the next event, or returns false if there are no more.
fn Player.get_ready(edit self) -> Bool fails Unplayable {
  claim @is_where(old self)
  claim if succeeds {
    result == @tape.is_ready() and result == (@position < @event_count())
  }

  claim if (old self).remembers(old @position + 1) { succeeds and @has_memory_of(old self) }
  claim @tape.continues(old @tape)
  claim never panics
  claim terminates

  if @position < @event_count() { @decode_up_to(@position + 1, Int.max_value()) }
  @tape.enter_next_block()
  if not @tape.is_ready() and @failure is some(failure) { fail failure }
  @tape.is_ready()
}

// Goes to just after the first `position` events.
//
// Where the player doesn't remember the position, it starts from a checkpoint or decodes further.
// That it then finds the same events as playing would is only tested.
pub fn Player.seek(edit self, position: Int) fails Unplayable {
  require 0 <= position <= @event_count()
  claim if succeeds { @position == position }
  claim if (old self).remembers_all()
      or ((old self).remembers(position) and (old self).remembers(position + 1)) {
    succeeds and @has_memory_of(old self)
  }

  claim never panics
  claim terminates

  segment = @decoder.segments.partition_point(each => each.first_event <= position) - 1
  if position < @tape.first_position or segment > @decoder.segment { @go_to_checkpoint(segment) }
  @decode_up_to(position, Int.max_value())
  @go_to(min(position, @tape.end_position()))
  if @position < position and @failure is some(failure) { fail failure }
}

// Goes to just before the first event that's later than `time`, or to the end if none is.
pub fn Player.seek_time(edit self, time: Int) fails Unplayable {
  claim if (old self).remembers_all() { @has_memory_of(old self) }
  claim if succeeds { @stop_at(@position).latest <= time }
  claim if succeeds {
    every position in @tape.first_position + 1..@position + 1 { @stop_at(position).time <= time }
  }

  claim if succeeds and @position < @event_count() {
    @remembers(@position + 1) and @stop_at(@position + 1).time > time
  }

  claim never panics
  claim terminates

  segments = @decoder.segments
  segment = min(segments.partition_point(each => each.latest_time <= time), segments.size - 1)
  if time < @tape.latest_before() or segment > @decoder.segment { @go_to_checkpoint(segment) }
  @decode_up_to(@event_count(), time)
  @go_to(@tape.position_after(time))
  proof latest_is_latest(@tape, @position)
  if @position == @tape.end_position() and @failure is some(failure) { fail failure }
}

fn Player.go_to(edit self, position: Int) {
  proved require @remembers(position)
  claim @position == position

  @tape.seek(position)
  @position = position
}

fn Player.go_to_checkpoint(edit self, segment: Int) fails Unplayable {
  proved require 0 <= segment < @decoder.segments.size
  claim if succeeds {
    @tape.first_position == @decoder.segments[segment].first_event
      and @tape.latest_before() == @decoder.latest_before(segment)
  }

  claim never panics
  claim terminates

  @decoder.go_to(segment)
  @tape = @decoder.new_tape()
  (@position, @failure) = (@tape.first_position, none)
}

// Decodes until the tape reaches a position or has an event that's later than a time, or until
// there's a failure. If the tape is forgotten on the way, the player moves to its new start.
fn Player.decode_up_to(edit self, position: Int, time: Int) {
  spec tape = old @tape

  proved require position <= @event_count()
  claim @failure is not none or @tape.end_position() >= position or @tape.times.latest_time > time
  claim @tape.continues(tape) and @position == max(old @position, @tape.first_position)
  claim @tape.first_position == tape.first_position or @tape.first_position < position
  claim @tape.latest_before() <= max(tape.latest_before(), time)
  claim if tape.end_position() >= position { identical(self, old self) }
  claim never panics
  claim terminates

  while @tape.end_position() < position and @tape.times.latest_time <= time and @failure is none {
    invariant @tape.continues(tape) and @position == max(old @position, @tape.first_position)
    invariant @tape.latest_before() <= max(tape.latest_before(), time)
    decreases if @failure is none { max(position - @tape.end_position(), 0) } else { 0 }

    @tape.wind_to_end()
    if @tape.footprint() - @tape.log.project.size() > @tape_allowance {
      @tape.forget()
      @position = @tape.first_position
    }

    @decoder.add_block(edit @tape) catch failure { @failure = failure }
  }
}
