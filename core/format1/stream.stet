// Decodes a segment of a recording in format 1.
import ../block { Block, block_size, selection_mark, work_limit }
import ../coder { Reader }
import ../document { Document }
import ../event { Action, Selection, Unplayable }
import ../project { Project }
import ../scene { Scene, deed_of }
import ../tape { Tape, draft_is_sound }
import ./model { Model, unknown_event }

pub type Stream { model: Model, reader: Reader, pub readonly checkpoint: Project }
  claim @checkpoint.scene().is_sound(@model.max_size)

pub spec fn Stream.max_size(self) -> Int { @model.max_size }

// This format only knows of one file.
pub spec fn Stream.suits(self, scene: Scene) -> Bool {
  scene.has_open() and scene.backdrop.size() == 0 and @model.suits(scene.text.size)
}

pub fn Stream.new(bytes: [u8], max_size: Size) -> Stream fails Unplayable {
  claim if succeeds {
    result.max_size() == max_size and result.suits(result.checkpoint.scene())
  }

  claim never panics
  claim terminates

  var model = Model(max_size), reader = Reader(bytes)
  checkpoint = Project.of(model.code_checkpoint(edit reader, Document("")))
  Stream { model, reader, checkpoint }
}

// Decodes up to `limit` events into an empty block. If it fails, the block has those before that.
pub fn Stream.read_block(edit self, edit tape: Tape, edit block: Block, limit: Int)
    fails Unplayable {
  proved require @suits(tape.drafted())
  claim if succeeds { @suits(tape.drafted()) }
  proved require tape.is_drafting(block) and tape.is_caught_up() and tape.max_size == @max_size()
  proved require block.count == 0, 0 < limit <= block_size
  claim tape.is_drafting(block) and block.count <= limit
  claim if succeeds { block.count > 0 and tape.is_caught_up() }
  claim never panics
  claim terminates

  var time = tape.times.last_time, work = 0
  while block.count < limit and work < work_limit(tape.log.project.document.size()) {
    invariant tape.is_drafting(block) and tape.is_caught_up() and block.count <= limit
    decreases limit - block.count

    event = @model.code_event(edit @reader, tape.log.project.document, unknown_event)
    work += tape.log.project.document.work_of(event.action)
    block.pauses[block.count] = u64.wrap(event.time -% time)
    record(edit tape, edit block, event.action)
    time = event.time
  }
}

// Puts an action on the tape.
fn record(edit tape: Tape, edit block: Block, action: Action) {
  claim tape.drafted() == (old tape).drafted().after(deed_of(action))
  proved require action.is_edit() and tape.can_add(block, deed_of(action)) and tape.is_caught_up()
  claim tape.is_drafting(block) and tape.is_caught_up() and block.count == old block.count + 1
  claim never panics
  claim terminates

  head = tape.log.project.document.selection.head
  match action {
    :insert(at, text) => {
      if at == head and text.size == 1 {
        block.marks[block.count] = text[0]
        tape.add_keys(edit block, 1)
      } else {
        tape.add_insertion(edit block, at, text)
      }

      tape.change(at, at, text)
      tape.select(Selection { anchor: at + text.size, head: at + text.size })
    }
    :delete(from, to) => {
      if to == head and from == to - 1 {
        tape.add_backspaces(edit block, 1)
      } else {
        tape.add_deletion(edit block, from, to)
      }

      tape.change(from, to, [])
      tape.select(Selection { anchor: from, head: from })
    }
    :select(anchor, to) => {
      tape.add_selection(edit block, Selection { anchor, head: to }, selection_mark)
      tape.select(Selection { anchor, head: to })
    }
    else => never
  }
}
