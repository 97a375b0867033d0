// Gives events to a packer and to a plain project, and keeps them to check a replay against.
//
// Scripts use this too, so the checks that need `expect` are in checks.tests.
import random
import replaypack { Action, Event, File, Packer }
import ./model { State }
import ./samples { gibberish }

pub type Session {
  pub packer: Packer,
  pub readonly now: State,
  pub readonly events: List<Event> = [],

  // The packer before any event, and the state before each. A long session keeps only the first
  // state, since they'd be too much to hold.
  first_packer: Packer,
  pub readonly states: List<State>,
  is_long: Bool,

  // How `add` reports an action: at what time, whether it first asks for a checkpoint, and whether
  // it reports the cursor again after an edit.
  pub time: Int = 0,
  pub asks_for_checkpoints: Bool = false,
  pub is_echoing: Bool = false,
}

pub fn Session.new(text: Str = "", is_long: Bool = false) -> Session {
  Session.of(Packer(text), State { text }, is_long)
}

pub fn Session.of_files(
  files: [File],
  is_long: Bool = false,
  checkpoint_interval: Size = 16_384,
) -> Session {
  Session.of(Packer.of_files(files, checkpoint_interval), State.of_files(files), is_long)
}

fn Session.of(packer: Packer, start: State, is_long: Bool) -> Session {
  Session { packer, now: start, first_packer: packer, states: [start], is_long }
}

// It fails if the packer refuses the action, and panics if only the plain project does.
pub fn Session.add_at(edit self, time: Int, action: Action) {
  event = Event { time, action }
  @packer.add(event)
  @now.apply(action)
  @events.push(event)
  if not @is_long { @states.push(@now) }
}

pub fn Session.add(edit self, action: Action) {
  if @asks_for_checkpoints { @packer.checkpoint() }
  @add_at(@time, action)
  if @is_echoing and action is :insert(_, _) | :delete(_, _) { @wait(1) }
}

pub fn Session.add_all(edit self, actions: [Action]) {
  for action in actions { @add(action) }
}

// Adds events that change nothing.
pub fn Session.wait(edit self, count: Size) {
  for _ in 0..count {
    @add_at(@time, :select(@now.selection.anchor, @now.selection.head))
  }
}

// A checkpoint is only saved once an event follows it.
pub fn Session.add_checkpoint(edit self) {
  @packer.checkpoint()
  @wait(1)
}

// Types a text at the cursor, with an event for each character.
pub fn Session.type_keys(edit self, text: Str) { @type_at(@now.selection.head, text) }

pub fn Session.type_at(edit self, start: Int, text: Str) {
  var at = start
  for key in text.chars {
    @add(:insert(at, "{key}"))
    at += key.utf8_size()
  }
}

pub type Erasure = at_once | backspaces | forward_deletes | lines_upward

pub fn Session.erase(edit self, from: Int, to: Int, way: Erasure) {
  text = copy @now.text[from..to]
  var end = to
  match way {
    :at_once => @add(:delete(from, to))
    :forward_deletes => for key in text.chars { @add(:delete(from, from + key.utf8_size())) }
    :backspaces | :lines_upward => {
      sizes = if way is :backspaces {
        text.char_list().map(key => Int(key.utf8_size()))
      } else {
        text.split_inclusive('\n').map(line => Int(line.size))
      }

      for size in reverse sizes {
        @add(:delete(end - size, end))
        end -= size
      }
    }
  }
}

// Adds a word for every `spacing` bytes, here and there, so that the text was never typed or pasted
// in its present order.
pub fn Session.work_all_over(edit self, seed: Int, spacing: Size = 50, word_size: Size = 3) {
  var rng = random.new(seed)
  for round in 0..@now.text.size / spacing {
    at = @now.text.first_bytes(rng.below(@now.text.size)).size
    @add(:insert(at, gibberish(word_size, seed + round)))
  }
}

// The state after a number of events.
pub fn Session.state_at(self, position: Int) -> read State {
  if position == @events.size { @now } else { @states[position] }
}

pub fn Session.recording(self) -> List<u8> { @bytes_of(@packer) }

pub fn Session.size(self) -> Int { @recording().size }

// Packs the events again, and asks for checkpoints at just these positions.
pub fn Session.packed(self, checkpoints: [Int] = []) -> List<u8> {
  var packer = copy @first_packer
  for position, event in @events {
    if checkpoints.has(position) { packer.checkpoint() }
    packer.add(event)
  }

  @bytes_of(packer)
}

// It panics unless the packer shows what the plain project does.
fn Session.bytes_of(self, packer: Packer) -> List<u8> {
  if packer.document() != @now.text or packer.open_file() != @now.open {
    panic("the packer has another open file")
  }

  names = packer.names()
  if names != @now.names() or names.any(name => packer.text_of(name) != @now.text_of(name)) {
    panic("the packer has other files")
  }

  packer.bytes()
}
