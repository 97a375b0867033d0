// What a checkpoint says: the files that have changed since the one before.
//
// The first of a chain is compared with a project whose only file is an empty "main".
import ../event { Selection }
import ../shelf { Slot }
import ./pieces { Piece }

// `recalled` is erased text that may be typed again, and `recalled_pieces` is how it's coded.
pub data Checkpoint { changes: Changes, recalled: List<u8> = [], recalled_pieces: List<Piece> = [] }

pub type Changes =
  // Nothing has changed but the text and selection of a file that's still open.
  | open_file(Revision)

  // The revisions are in the order of their slots.
  | files(open: Slot, revisions: List<Revision>)

// A name that's none hasn't changed, and one with no pieces leaves the slot vacant.
pub data Revision { slot: Slot, name: List<Piece>? = none, text: List<Piece>, selection: Selection }
