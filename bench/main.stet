// Has a simulated student write out a program, and measures the recording's size and speed.
//
//   bench PROGRAM [PLAIN_LOG]
//
// PLAIN_LOG gets the same events as varints, to try other compressors on.
import io
import leb128
import replaypack { Event, Packer, Player }
import ./student

const seek_count = 20

fn main() -> u8 {
  arguments = Env.args()
  [path, ..] = arguments else {
    Log.line("usage: bench PROGRAM [PLAIN_LOG]")
    return 2
  }

  program = io.read_text("{path}")
  events = student.write_out(program, 1)
  log = plain_log(events)
  if arguments.get(1) is some(log_path) { io.save("{log_path}", log) }

  packing = Clock.monotonic()
  recording = pack(events)
  playing = Clock.monotonic()
  var player = Player(recording, max_size: 2 * program.size + 1000)
  for event in events {
    if player.next() != event { panic("replay changed an event") }
  }

  seeking = Clock.monotonic()
  if player.document() != program { panic("replay changed the document") }
  for step in reverse 0..seek_count { player.seek(events.size * step / seek_count) }
  done = Clock.monotonic()

  untimed = pack(events.map(event => Event { ..event, time: 0 }))
  Console.print(
    "{events.size} events, {program.size} bytes of program, {player.checkpoints().size} checkpoints"
  )
  Console.print("plain log      {size_text(log, events)}")
  Console.print("recording      {size_text(recording, events)}")
  Console.print("without times  {size_text(untimed, events)}")
  Console.print(
    "pack {playing - packing}, play {seeking - playing}, a seek {(done - seeking) / seek_count}"
  )
  0
}

fn size_text(bytes: [u8], events: [Event]) -> Text {
  "{bytes.size} bytes, {(8.0 * F64(bytes.size) / F64(events.size)).to_fixed(2)} bits an event"
}

fn pack(events: [Event]) -> List<u8> {
  var packer = Packer()
  for event in events { packer.add(event) }
  packer.bytes()
}

// Times and positions are relative to the event before, which is the best that's easily done.
fn plain_log(events: [Event]) -> List<u8> {
  var log = List<u8>(), time = 0, cursor = 0
  for event in events {
    (tag, first, second, cursor_after) = match event.action {
      :insert(at, text) => (0, at - cursor, text.size, at + text.size)
      :delete(from, to) => (1, to - cursor, to - from, from)
      :select(anchor, head) => (2, head - cursor, head - anchor, head)
      else => panic("the student only edits one file")
    }

    leb128.put_zigzag(edit log, event.time - time)
    leb128.put_zigzag(edit log, first)
    leb128.put_zigzag(edit log, 3 * second + tag)
    if event.action is :insert(_, text) { log.extend(text) }
    (time, cursor) = (event.time, cursor_after)
  }

  log
}
