// Packs an editing session into a small recording, and plays it back. README.md has an example.

pub module

import ./core/backdrop
import ./core/event
import ./core/join as joining
import ./core/packer
import ./core/player
import ./core/scene
import ./core/tape

pub type Event = event.Event
pub type Action = event.Action
pub type File = event.File
pub type Selection = event.Selection
pub type Refusal = event.Refusal
pub type Unplayable = event.Unplayable
pub type Unjoinable = event.Unjoinable
pub type Packer = packer.Packer
pub type Player = player.Player

// These are only for proofs. The player's claims are stated in terms of them.
pub type Stop = tape.Stop
pub type Scene = scene.Scene
pub type Sheet = scene.Sheet
pub type Deed = scene.Deed
pub type Backdrop = backdrop.Backdrop
pub type Span = backdrop.Span

// Plays a whole recording, to check that its checkpoints agree with its events. A seek skips the
// events before a checkpoint, so call this once when a recording is submitted.
pub fn verify(recording: [u8], max_size: Size) fails Unplayable {
  claim never panics
  claim terminates

  player.verify(recording, max_size)
}

// Makes one recording that plays the earlier one's events and then the later one's. The later one
// has to start with the files that the earlier one ends with. `max_size` is as for a Player.
pub fn join(earlier: [u8], later: [u8], max_size: Size) -> List<u8> fails Unjoinable {
  joining.join(earlier, later, max_size)
}
