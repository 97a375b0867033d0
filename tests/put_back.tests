// Text that's erased and then put back costs little.
import replaypack { Action }
import ./editor { Editor }
import ./samples { python }

test "typing over all of a file and undoing that costs little, late in a session as well as early" {
  (size, event_count) = (each(170_000, 50_000), each(11_000, 22_000, 110_000))
  code = python(size + event_count, 1)
  var start = Editor(code[..size])
  start.type_keys(size, code[size..])
  for keys in ["x", "hello"] {
    var editor = copy start
    added = editor.cost_of((edit it) => {
      it.add(:delete(0, code.size))
      it.type_keys(0, keys)
      it.add(:delete(0, keys.size))
      it.add(:insert(0, code))
    })

    expect added < 100
  }
}
