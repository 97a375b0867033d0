// Records long sessions, whose every state would be too much to keep, and measures them.
import random
import replaypack { Action, Event, File, Packer, Player }
import ./model { State }
import ./samples { gibberish }
import ./sessions { max_size }

pub type Editor {
  pub packer: Packer,
  pub time: Int = 0,

  // Whether it reports the cursor again after each edit.
  pub is_echoing: Bool = false,
  pub readonly state: State,
  pub readonly events: List<Event> = [],
}

pub fn Editor.new(text: Str) -> Editor { Editor.of_files([File { name: "main", text }]) }

pub fn Editor.of_files(files: [File], checkpoint_interval: Size = 16_384) -> Editor {
  Editor { packer: Packer.of_files(files, checkpoint_interval), state: State.of_files(files) }
}

pub fn Editor.add(edit self, action: Action) {
  @record(action)
  if @is_echoing and action is :insert(_, _) | :delete(_, _) { @wait(1) }
}

// Adds events that change nothing.
pub fn Editor.wait(edit self, count: Size) {
  for _ in 0..count {
    @record(:select(@state.selection.anchor, @state.selection.head))
  }
}

fn Editor.record(edit self, action: Action) {
  event = Event { time: @time, action }
  @packer.add(event)
  @state.apply(action)
  @events.push(event)
}

// Types a text from a position on, with an event for each character.
pub fn Editor.type_keys(edit self, start: Int, text: Str) {
  var at = start
  for key in text.chars {
    @add(:insert(at, "{key}"))
    at += key.utf8_size()
  }
}

pub type Erasure = at_once | backspaces | forward_deletes | lines_upward

pub fn Editor.erase(edit self, from: Int, to: Int, way: Erasure) {
  text = copy @state.text[from..to]
  var end = to
  match way {
    :at_once => @add(:delete(from, to))
    :forward_deletes => for key in text.chars { @add(:delete(from, from + key.utf8_size())) }
    :backspaces | :lines_upward => {
      sizes = if way is :backspaces {
        text.char_list().map(key => Int(key.utf8_size()))
      } else {
        text.split_inclusive('\n').map(line => Int(line.size))
      }

      for size in reverse sizes {
        @add(:delete(end - size, end))
        end -= size
      }
    }
  }
}

// A checkpoint is only saved once an event follows it.
pub fn Editor.add_checkpoint(edit self) {
  @packer.checkpoint()
  @wait(1)
}

// Adds short words here and there, so that the text was never typed or pasted in its present order.
pub fn Editor.work_all_over(edit self, seed: Int) {
  var rng = random.new(seed)
  for round in 0..@state.text.size / 50 {
    at = @state.text.first_bytes(rng.below(@state.text.size)).size
    @add(:insert(at, gibberish(3, seed + round)))
  }
}

pub fn Editor.size(self) -> Int { @packer.bytes().size }

// A small recording that's wrong is no use. A seek starts from the last checkpoint, and playing
// checks each one.
pub fn Editor.expect_replay(self, recording: [u8]) {
  var player = Player(recording, max_size)
  player.seek(@events.size)
  expect State.shown_by(player) == @state
  player = Player(recording, max_size)
  for event in @events { expect player.next() == event }
  expect player.next() is none
}

// What some more events add to the recording.
pub fn Editor.cost_of(edit self, go_on: fn(edit Editor)) -> Int {
  size_before = @size()
  go_on(edit self)
  recording = @packer.bytes()
  @expect_replay(recording)
  recording.size - size_before
}
