# replaypack

Packs a student's editing session into a small recording that a teacher can replay and seek in. A session can have one file or a whole project. Every event and timestamp comes back exactly, including mistakes that were later erased.

Both sides keep a copy of the files. They predict keystrokes from the words that are already there, and cursor jumps from the lines and from recent edit sites. Pasted or retyped text refers back to the earlier copy, even in another file, so a file that's replaced by a new version costs only what has changed.

## Using it

Add the package with `stet add PATH/TO/replaypack school/replaypack`.

```stet
import school/replaypack { Event, Packer, Player }

fn main() {
  var packer = Packer("print()")
  packer.add(Event { time: 1000, action: :insert(6, "'helo'") })
  packer.add(Event { time: 4200, action: :select(7, 11) })
  packer.add(Event { time: 4900, action: :delete(7, 11) })
  packer.add(Event { time: 5300, action: :insert(7, "hello") })
  recording = packer.bytes()

  replaypack.verify(recording, max_size: 1_000_000)
  var player = Player(recording, max_size: 1_000_000)
  player.seek_time(3000)
  Console.print(player.document())  // print('helo')
  while player.next() is some(event) { Console.print("{event.time}: {player.document()}") }
}
```

An edit is `:insert(at, text)`, `:delete(from, to)` or `:select(anchor, head)`. It acts on the open file, and its positions count bytes of UTF-8 from that file's start. A time is any Int, in any unit. `stet run demo/main.stet` records a lesson, and finds where the student got stuck.

### Several files

A session that starts with one text has one open file, named `main`. It can also start with a list of files, of which the first is open:

```stet
import school/replaypack { Event, File, Packer, Player }

fn main() {
  var packer = Packer.of_files([File { name: "main.py", text: "import util\n" }])
  packer.add(Event { time: 10, action: :create("utils.py", "x = 1\n") })
  packer.add(Event { time: 20, action: :open("utils.py") })
  packer.add(Event { time: 30, action: :insert(5, "0") })
  packer.add(Event { time: 40, action: :rename("utils.py", "util.py") })

  var player = Player(packer.bytes(), max_size: 1_000_000)
  player.seek(4)
  Console.print(player.names().join(" "))  // main.py util.py
  if player.text_of("util.py") is some(text) { Console.print(text) }  // x = 10
}
```

| Action | What it does |
|-|-|
| `:create(name, text)` | Adds a file with its cursor at 0, and doesn't open it. |
| `:open(name)` | Makes it the one open file. Each file keeps its own selection. |
| `:rename(from, to)` | Keeps its text and selection, and leaves it open if it was. |
| `:remove(name)` | Removes it. If it was open, none is open afterward. |

A name is any text of 1 to 255 bytes, compared exactly, and a project has at most 1,000 files at once. Besides those for a bad position, a `Refusal` can be `:bad_name`, `:name_taken`, `:no_such_file`, `:too_many_files` or `:no_file_open`.

**Never trust a name as a path.** It's only a label, which the student chose. It can be `../../.bashrc` or `/etc/passwd`, hold a NUL or a line break, or differ from another only by case. To write a project to disk, choose the paths yourself, and escape a name before you show it. A failure's message does that for you: it's one line, and shows a control character, a line separator or a mark that changes the text's direction as an escape, such as `\u{1b}`. The failure itself holds the exact name.

### Joining recordings

If the editor starts a new recording each day, `join` makes one of two, so that a teacher can scrub through the whole assignment:

```stet
import school/replaypack { Event, Packer, Player }

fn main() {
  var monday = Packer("ab")
  monday.add(Event { time: 10, action: :insert(2, "c") })
  var tuesday = Packer("abc")
  tuesday.add(Event { time: 1000, action: :insert(3, "d") })

  both = replaypack.join(monday.bytes(), tuesday.bytes(), max_size: 1_000_000)
  var player = Player(both, max_size: 1_000_000)
  player.seek_time(500)
  Console.print(player.document())  // abc
}
```

The result starts as the earlier one does, and has the events of both with their times as given. Each file's selection carries on. It keeps the checkpoints of both, and has one at the join if there are events on both sides. Either recording may be in any format, or be a join itself.

**The later one has to start with the names and texts that the earlier one ends with,** in any order, since a join never makes up an event. It has to start in the same open file too, unless that makes no difference, as when its first event is an `:open`. So have the editor list the last open file first, or begin each day with an `:open`. A join that fails gives an `Unjoinable`:

| Failure | Why |
|-|-|
| `:earlier(reason)`, `:later(reason)` | That recording can't be played to its end, and the reason is the player's `Unplayable`. If neither can, it names the earlier. |
| `:file_differs(name)` | Both play, but that file has another text, or only one of them has it. |
| `:open_file_differs` | The files are the same, but another one is open. |

A join plays both recordings and packs them again, with no deadline, so check each submission first, as below.

### The calls

| Call | What it does |
|-|-|
| `Packer(text, checkpoint_interval)` | Starts a session. By default the text is empty, and checkpoints are about 16,384 events apart. |
| `Packer.of_files(files, checkpoint_interval)` | Starts one with a list of files, which may be empty, or fails with a `Refusal`. |
| `packer.add(event)` | Records an event, or fails with a `Refusal` and changes nothing. |
| `packer.checkpoint()` | Asks for a checkpoint here, such as when the student runs their code. |
| `packer.document()` | Returns the open file's text so far, which is empty if none is open. |
| `packer.names()`, `open_file()`, `text_of(name)` | Return the names in byte order, the open file's name or none, and a file's text or none. |
| `packer.bytes()` | Returns the recording so far. You can go on adding events. |
| `Player(recording, max_size)` | Opens a recording. This and the calls that move fail with `Unplayable` if it's damaged, or if all the texts together would pass `max_size` bytes. Names don't count. |
| `player.next()`, `player.next_time()` | Plays the next event, or says when it's due. Both return none at the end. |
| `player.seek(n)` | Goes to just after the first n events. n must be from 0 to `event_count()`. |
| `player.seek_time(time)` | Goes to just before the first event that's later than the time. |
| `player.document()`, `selection()`, `position` | Say where the player is. If no file is open, the text is empty and the cursor is at 0. |
| `player.names()`, `open_file()`, `text_of(name)`, `selection_of(name)` | Show the whole project there, as the packer's do. |
| `player.event_count()`, `end_time()`, `checkpoints()` | Describe the whole recording, for a timeline. |
| `verify(recording, max_size)` | Plays a whole recording, to check it. |
| `join(earlier, later, max_size)` | Makes one recording of two, or fails with an `Unjoinable`. `max_size` is as for a player. |

**Call `verify` when a student submits a recording.** Opening one checks its checksum, which catches accidents. But a student could forge a checkpoint that their edits don't lead to, and only playing up to it shows that. A few bytes can also stand for many thousands of events, and each event can replace the whole document: 43 KB that replace 1 MB 10,000 times take 3 s to verify. So a server should look at `event_count()` first, and limit the time that it spends. Playing every event checks all that `verify` does, and can give up at a deadline:

```stet
import school/replaypack { Player, Unplayable }

pub type OutOfTime { events_checked: Int }

pub fn check_submission(recording: [u8], deadline: MonotonicTime) fails Unplayable | OutOfTime {
  var player = Player(recording, max_size: 1_000_000)
  while player.next() is not none {
    if Clock.monotonic() >= deadline { fail OutOfTime { events_checked: player.position } }
  }
}
```

It can overrun by one call: opening the recording, or a `next` that reads a checkpoint and decodes up to 256 events.

**Limit the size of a submission too,** since `max_size` alone doesn't limit a player's memory. A player keeps the text that was typed and pasted, which a forger can make up to 86 times the size of the recording: one of 1.4 MB took 120 MB to open. Besides that, it holds the recording, about 4 MB of decoded events, and several times `max_size` (8 times, when the whole text kept being replaced). A project of 1,000 long names can add a few MB.

## Size and speed

bench/main.stet has a simulated student write out a Python program, with typos, jumps and pastes, timed to the millisecond. No sessions of real students have been measured. The plain log has the same events as deltas in varints.

| Program | Events | Plain log | With bzip2 -9 | Recording | Pack | Play | A seek after playing |
|-|-:|-:|-:|-:|-:|-:|-:|
| 1.7 KB | 1,796 | 9.5 KB | 4.6 KB | 3.0 KB | 0.3 ms | 0.2 ms | 1 µs |
| 20 KB | 20,149 | 109 KB | 43 KB | 32 KB | 1.2 ms | 1.5 ms | 4 µs |
| 2 MB | 1,910,325 | 10.3 MB | 3.8 MB | 3.0 MB | 160 ms | 70 ms | 0.8 ms |

About two thirds of a recording is the jitter in its timestamps, which nothing can predict, so a coarser clock makes it much smaller.

**A checkpoint costs about what has changed in the texts since the one before,** however the editor reported it: with several cursors, by replacing the whole text, or through a temporary file. That's about 100 bytes after 1,000 events of typing. To keep seeks quick, one now and then stores the whole project again: when that has halved, and otherwise once in a few hundred. A packer keeps a copy of the last checkpoint's texts to compare with.

**Text that's put back costs little, within these limits:**
- **Undoing a deletion,** as after typing over "select all", takes about 20 bytes for a text of any size. If one deletion took half the file or more, it's remembered through up to 80 edits of at most 80 bytes each. A checkpoint that's asked for in between may cost a copy.
- **Typing erased text again** takes under a bit a byte after the first 16, whatever else the project holds: 48 bytes for a program of 1,747. That's for up to 4 KB, erased at once or bit by bit, until 64 bytes of something else have been inserted. A longer deletion isn't remembered for retyping. A checkpoint in between may forget the parts that were put together from scraps of under 48 bytes, and one that stores the whole project forgets it all.

**Keep one Player for as long as a recording is open.** It remembers up to half a million events that it has decoded, or fewer if they're large, and seeks among those without decoding again. A seek anywhere else starts from a checkpoint, which takes a few tenths of a millisecond in a project of 100 KB, and about 15 ms for each MB of a larger one. It then repeats the edits since, which can take half a second for each MB if every key replaces the whole text. `document()` or `text_of` copies that one file's text, and repeats up to 256 events on the copy.

bench/class.stet packs, verifies, plays and scrubs a class's submissions: 60 lessons and 2 projects, with 796,184 events. Format 1 is what this package wrote before it was tuned. Those recordings still play, though decoding them is no faster than it was. It now writes format 5, which is format 2 with files, and with more ways to refer to text that has gone. Here that's the same size, and takes about 20% longer to pack. An older player refuses it as an unknown version, so update players before packers.

| | Format 1, before tuning | Format 2 |
|-|-:|-:|
| Pack, with autosaves | 1,990 ms | 54 ms |
| Verify | 1,740 ms | 25 ms |
| Play | 1,690 ms | 34 ms |
| Scrub | 7,100 ms | 14 ms |
| Recordings that ask for no checkpoints | 700 KB | 742 KB |
| Those that ask for one every 1,000 events | 2,861 KB | 719 KB |
| Peak memory to play a lesson | 2.6 MB | 0.6 MB |
| Peak memory to play a project | 5.9 MB | 2.1 MB |

**A project costs about what one file of the same size does.** Moving 3 KB of code to another file, copying a file, or removing one and creating it again each add at most 30 bytes. Opening one of two files takes under two bits, and one of 1,000 under two bytes, besides its time. A checkpoint only lists the files that have changed. test/projects.stet does the same 100,000 events both ways, with a checkpoint every 500:

| Project, against one file | Bytes that the events add | Pack | Play | Seeks from checkpoints |
|-|-:|-:|-:|-:|
| 2 files of 1 MB | 104% | 54% | 70% | 97% |
| 20 files of 5 KB | 112% | 81% | 94% | 120% |
| 1,000 files of 100 bytes, with names of 255 | 109% | 108% | 191% | 176% |

**A join is about as small as one session,** plus about 100 bytes for its checkpoint. It takes three or four times as long as verifying both recordings, however many cursors typed them: 0.2 s and 55 MB for two million events. Both take longer when the cursors are far apart, since each edit moves the text between it and the one before. test/joins.stet joins an assignment a day at a time:

| Assignment | Apart | Joined | As one session |
|-|-:|-:|-:|
| 5 days of 1,000 events, in 36 KB | 78.6 KB | 21.6 KB | 21.2 KB |
| 60 days of 300 events, in 36 KB | 912 KB | 45.8 KB | 41.2 KB |
| 3 days of 100,000 events, in 2 MB | 2,499 KB | 1,110 KB | 1,102 KB |

## What's proved

The proofs cover the packer and the player separately. **That a recording, joined or not, plays back the files, events and times that went into it is only tested.** So is that a good recording plays or joins at all.

**The packer.** These are about calls that return.
- It accepts an edit exactly when a file is open, the positions are in that file and between characters, and a deletion doesn't run backward. It accepts any other event, or a starting list, exactly when the rules above for names and files allow. A refused event changes nothing in the packer, not even its predictions.
- It starts with just the files that it was given. Each event changes the file that it's about exactly as it says, and every other file keeps its name, text and selection. Each selection is always in its file.
- Its recording has a valid header and checksum. If a player opens it, it has as many events as were accepted, and the same end time.

**The player.** These hold in every format, for any bytes, however they were forged. A player *remembers* the events that it has decoded since it last jumped to a checkpoint or filled its 4 MB.
- No call of a Player or of `verify` panics or runs forever, as long as `seek` is given a position in range. A call may still be slow, or run out of memory.
- An event that `next` returns is one that the packer would accept there, changes the project just as it would in the packer, and adds one to the position. `next` returns none only after the last event.
- `next_time` leaves the position and the project as they were, and so does a `next` that fails or finds the end. A seek that fails may have moved the player.
- `names`, `open_file`, `text_of`, `selection_of`, `document` and `selection` all show the project at the player's position. It has at most 1,000 files, with distinct names of 1 to 255 bytes. Each selection is in its file, and the texts together are never larger than `max_size`.
- A `seek` that succeeds is at the position that was asked for. A `seek_time` that succeeds is at the end, or just before an event that's later than the time. It's never past such an event that the player remembers.
- If a player remembers the whole recording, any seek shows the same names, texts, selections and open file as playing from the start. If it remembers a part, seeking agrees with playing anywhere in that part but its very end.
- Stepping back over the event that was just played always undoes it, and it then plays the same again.
- In formats 2 to 5, its store of the text that was typed or newly pasted is at most 86 times the recording's size, plus 33 bytes. That doesn't count its files, or the events and deletions that it remembers. A forger can't make it rebuild that text's decoding table more than once for each 512 bytes that it reads, plus once for each checkpoint.

**A join.** It plays both recordings into a new packer. These are about a join that succeeds, whatever bytes it was given.
- The result has as many events as the two together.
- Each recording's events go into the new packer once each, in order and with their times. Each leaves the same names, texts and open file there as it did in its own recording.

`stet add` reports unproved guards and loops, since it counts them without using these proofs. None of them can crash or hang a player.

## What's checked at run time

- Playing, and so `verify`, refuses a checkpoint whose names, texts, selections or open file aren't what the events before it lead to, and a segment whose latest time isn't that of its events. A seek that jumps to a checkpoint trusts both.

## What's only tested

- Replay gives back the events that were packed. No proof says that the decoders undo the packer's coding. Generated sessions are compared with a plain project (tests/model.stet), and with the packer of format 1.
- A seek to what the player doesn't remember finds the same events as playing from the start, since that decodes them again from a checkpoint.
- A join starts as the earlier recording does, has that one's events first, and carries each selection on. It plays and seeks as one session of the same events does, has the right checkpoints, and is about as small. It doesn't panic, even on a forgery, and it fails just when it should, with the right reason.
- A refusal gives the right reason, and `names` lists no name twice. No failure's message has a control character.
- The packer doesn't panic, and sessions with megabytes of text round-trip.
- Damage is noticed, and a recording that's within `max_size` isn't refused as too large.
- A player's decoded events stay within their allowance, plus one block. Its whole memory was only measured by hand.
- Known words, arrow keys, returns to an edit site, pastes, new versions of a text, undone deletions, retyped text, text from other files, openings and checkpoints take little space.
- An event near the cursor takes about as long in a large file as in a small one, and large edits bring checkpoints closer. Typing with any number of cursors takes at most six times as long to pack or join as to verify.
- Saved recordings in each format still play. They include ones that go to the formats' limits, such as the oldest text that can be referred to. tests/saved/extremes.stet makes those, and should be run for any new format.

## The code

replaypack.stet is the interface, and the rest is in core/.

- project.stet checks and carries out actions, for both the packer and the player. It has the open file in document.stet, and the names and the other files in shelf.stet.
- container.stet describes the outer format, and chained/segment.stet what's inside it in formats 2 to 5. There, checkpoints.stet says what has changed since the last checkpoint, which origins.stet works out from the edits, and baseline.stet and losses.stet from the texts. steps.stet codes that and what the events do, with the help of jumps, pieces and erasures. words.stet codes their text, and pauses.stet their times.
- format1/ has the models that older recordings need.
- decoder.stet decodes either format a block at a time onto tape.stet, which the player plays and seeks in. The tape keeps its changes in undo.stet, its pauses in times.stet, its file events in entry.stet, and the names and selections in labels.stet.
- join.stet plays two recordings into one packer.
- For the proofs, scene.stet and backdrop.stet say what a project means, and frames.stet what a tape does. file_rules.stet shows what each event does to the files. proved.stet, at the top, has the rules that take several calls.
