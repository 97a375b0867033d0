// Decides when a packer saves a checkpoint.
import ./event { Action }
import ./chained/cuts { Cut, cut_after }
import ./chained/steps { StepWriter }
import ./project { Project }

// An edit counts as one more event for each time that it moves this many bytes.
const work_per_event = 4096

// Pasted text slows a seek too, but it counts for little, since a checkpoint would only repeat it
// unless it has been deleted again.
const fresh_size_per_event = 8

// All but the interval are about the open segment, whose `steps` the methods are given.
pub type Schedule {
  interval: Size,
  is_asked_for: Bool = false,

  // How many more events its large edits count as.
  work_weight: Int = 0,
  cut: Cut? = none,
}

pub fn Schedule.new(interval: Size) -> Schedule { Schedule { interval } }

pub fn Schedule.ask(edit self) { @is_asked_for = true }

// Whether a checkpoint comes before the next action.
//
// One would forget a cut, so unless it's asked for, it waits to see whether that's brought back.
// For a small part of the project, events that add no text hold it only until the next would be
// due.
pub inline fn Schedule.is_due(self, steps: StepWriter, project: Project, next: Action) -> Bool {
  if @is_asked_for { return true }
  overdue = -@events_left(steps, project)
  if overdue < 0 { return false }
  cut = @cut else return true
  match cut.sequel(next) {
    :stray_edit | :small_new_file | :comeback => false
    :no_new_text => 2 * cut.size < project.size() and overdue >= @spacing(project)
    :other_edit => true
  }
}

pub fn Schedule.note_checkpoint(edit self) { self = Schedule(@interval) }

// Takes note of an action, before the project changes.
pub inline fn Schedule.note(edit self, project: Project, action: Action) {
  @is_asked_for = false
  @work_weight += project.work_of(action) / work_per_event
  @cut = cut_after(@cut, project, action)
}

// How many keys can be typed without `is_due` and `note`. They only make the project larger, so
// they can't bring a checkpoint any sooner. But each that follows a cut has to be counted.
pub inline fn Schedule.free_keys(self, steps: StepWriter, project: Project) -> Int {
  if @is_asked_for or @cut is not none { 0 } else { @events_left(steps, project) }
}

inline fn Schedule.events_left(self, steps: StepWriter, project: Project) -> Int {
  @spacing(project) - (steps.event_count() + steps.fresh_size / fresh_size_per_event + @work_weight)
}

// A checkpoint takes longer to read in a larger project, so there they're further apart.
inline fn Schedule.spacing(self, project: Project) -> Int { max(@interval, project.size() / 2) }
