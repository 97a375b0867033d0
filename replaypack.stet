// Packs an editing session into a small recording, and plays it back. README.md has an example.

pub module

import ./core/backdrop
import ./core/event
import ./core/packer
import ./core/player
import ./core/scene
import ./core/tape

pub type Event = event.Event
pub type Action = event.Action
pub type File = event.File
pub type Selection = event.Selection
pub type Refusal = event.Refusal
pub type Unplayable = event.Unplayable
pub type Packer = packer.Packer
pub type Player = player.Player

// These are only for proofs. The player's claims are stated in terms of them.
pub type Stop = tape.Stop
pub type Scene = scene.Scene
pub type Sheet = scene.Sheet
pub type Deed = scene.Deed
pub type Backdrop = backdrop.Backdrop
pub type Span = backdrop.Span

// Plays a whole recording, to check that its checkpoints agree with its events. A seek skips the
// events before a checkpoint, so call this once when a recording is submitted.
pub fn verify(recording: [u8], max_size: Size) fails Unplayable {
  claim never panics
  claim terminates

  player.verify(recording, max_size)
}
