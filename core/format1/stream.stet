// Decodes a segment of a recording in format 1.
import ../block { Block, selection_mark, work_limit }
import ../coder { Reader }
import ../document { Document }
import ../event { Action, Selection, Unplayable }
import ../tape { Tape }
import ./model { Model, unknown_event }

pub type Stream { model: Model, reader: Reader, pub readonly checkpoint: Document }

pub fn Stream.new(bytes: [u8], max_size: Size) -> Stream fails Unplayable {
  var model = Model(max_size), reader = Reader(bytes)
  checkpoint = model.code_checkpoint(edit reader, Document(""))
  Stream { model, reader, checkpoint }
}

// Decodes up to `limit` events into an empty block. If it fails, the block has those before that.
pub fn Stream.read_block(edit self, edit tape: Tape, edit block: Block, limit: Int)
    fails Unplayable {
  var time = tape.times.last_time, work = 0
  while block.count < limit and work < work_limit(tape.log.document.size()) {
    event = @model.code_event(edit @reader, tape.log.document, unknown_event)
    work += tape.log.document.work_of(event.action)
    block.pauses[block.count] = u64.wrap(event.time -% time)
    record(edit tape, edit block, event.action)
    time = event.time
  }
}

// Puts an action on the tape.
fn record(edit tape: Tape, edit block: Block, action: Action) {
  head = tape.log.document.selection.head
  match action {
    :insert(at, text) => {
      if at == head and text.size == 1 {
        block.marks[block.count] = text[0]
        tape.add_keys(edit block, 1)
      } else {
        tape.add_insertion(edit block, at, text)
      }

      tape.change(at, at, text)
      tape.select(Selection { anchor: at + text.size, head: at + text.size })
    }
    :delete(from, to) => {
      if to == head and from == to - 1 {
        tape.add_backspaces(edit block, 1)
      } else {
        tape.add_deletion(edit block, from, to)
      }

      tape.change(from, to, [])
      tape.select(Selection { anchor: from, head: from })
    }
    :select(anchor, to) => {
      tape.add_selection(edit block, Selection { anchor, head: to }, selection_mark)
      tape.select(Selection { anchor, head: to })
    }
  }
}
