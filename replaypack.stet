// Packs an editing session into a small recording, and plays it back. README.md has an example.

pub module

import ./core/event
import ./core/packer
import ./core/player

pub type Event = event.Event
pub type Action = event.Action
pub type Selection = event.Selection
pub type Refusal = event.Refusal
pub type Unplayable = event.Unplayable
pub type Packer = packer.Packer
pub type Player = player.Player
