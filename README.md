# replaypack

Packs a student's editing session into a small recording that a teacher can replay and seek in. Every insertion, deletion, selection and timestamp comes back exactly, including mistakes that were later erased.

Both sides keep a copy of the document. They predict keystrokes from the words it already has, and cursor jumps from its lines and from recent edit sites. Pasted or retyped text refers back to the earlier copy.

## Using it

Add the package with `stet add PATH/TO/replaypack school/replaypack`.

```stet
import school/replaypack { Event, Packer, Player }

fn main() {
  var packer = Packer("print()")
  packer.add(Event { time: 1000, action: :insert(6, "'helo'") })
  packer.add(Event { time: 4200, action: :select(7, 11) })
  packer.add(Event { time: 4900, action: :delete(7, 11) })
  packer.add(Event { time: 5300, action: :insert(7, "hello") })
  recording = packer.bytes()

  replaypack.verify(recording, max_size: 1_000_000)
  var player = Player(recording, max_size: 1_000_000)
  player.seek_time(3000)
  Console.print(player.document())  // print('helo')
  while player.next() is some(event) { Console.print("{event.time}: {player.document()}") }
}
```

An action is `:insert(at, text)`, `:delete(from, to)` or `:select(anchor, head)`. Positions count bytes of UTF-8. A time is any Int, in any unit. `stet run demo/main.stet` records a lesson, and finds where the student got stuck.

| Call | What it does |
|-|-|
| `Packer(text, checkpoint_interval)` | Starts a session. By default the text is empty, and checkpoints are about 16,384 events apart. |
| `packer.add(event)` | Records an event, or fails with a `Refusal` and changes nothing. |
| `packer.checkpoint()` | Asks for a checkpoint here, such as when the student runs their code. |
| `packer.document()` | Returns the text so far. |
| `packer.bytes()` | Returns the recording so far. You can go on adding events. |
| `Player(recording, max_size)` | Opens a recording. This and the calls that move fail with `Unplayable` if it's damaged, or if the document would pass `max_size` bytes. |
| `player.next()`, `player.next_time()` | Plays the next event, or says when it's due. Both return none at the end. |
| `player.seek(n)` | Goes to just after the first n events. n must be from 0 to `event_count()`. |
| `player.seek_time(time)` | Goes to just before the first event that's later than the time. |
| `player.document()`, `selection()`, `position` | Say where the player is. |
| `player.event_count()`, `end_time()`, `checkpoints()` | Describe the whole recording, for a timeline. |
| `verify(recording, max_size)` | Plays a whole recording, to check it. |

**Call `verify` when a student submits a recording.** Opening one checks its checksum, which catches accidents. But a student could forge a checkpoint that their edits don't lead to, and only playing up to it shows that. A few bytes can also stand for many thousands of events, so a server should look at `event_count()` first, and limit the time that it spends.

## Size and speed

bench/main.stet has a simulated student write out a Python program, with typos, jumps and pastes, timed to the millisecond. No sessions of real students have been measured. The plain log has the same events as deltas in varints.

| Program | Events | Plain log | With bzip2 -9 | Recording | Pack | Play | Average seek |
|-|-:|-:|-:|-:|-:|-:|-:|
| 1.7 KB | 1,796 | 9.5 KB | 4.6 KB | 2.9 KB | 2 ms | 2 ms | 0.6 ms |
| 20 KB | 18,697 | 99 KB | 40 KB | 32 KB | 19 ms | 14 ms | 4 ms |
| 2 MB | 1,907,739 | 10.3 MB | 3.8 MB | 3.2 MB | 1.3 s | 1.2 s | 180 ms |

xz and zstd did worse than bzip2. About two thirds of a recording is the jitter in its timestamps, which nothing can predict, so a coarser clock makes it much smaller. A checkpoint holds the whole document, so a seek takes about 0.2 s for each MB of that.

## What's proved

- The packer accepts an event exactly when its positions are in the document and between characters, and a deletion doesn't run backward. A refused event changes nothing in the packer, including its model.
- Each event changes the packer's text, and the player's, exactly as it says.
- Whatever bytes it's given, the player never plays an event that's outside its document. That's because it checks every event that it decodes.
- No input can crash the code that reads a recording's headers and checksum.

The first three are about calls that return.

## What's only tested

- Replay gives back every event, and any seek gives the same text and selection as playing from the start. Generated sessions are compared with a plain text.
- Cut, flipped and forged recordings don't crash the decoder, and `max_size` holds.
- Known words, arrow keys, returns to an edit site, pastes and retyped text take little space.
- A saved recording still plays, and sessions with megabytes of text round-trip.

## The code

replaypack.stet is the interface. In core/, container.stet describes the outer format, and model.stet codes each event with the help of keys, jumps, pastes and timing. Each of those is written once for both directions, over the range coder in coder.stet.
