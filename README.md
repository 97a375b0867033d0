# replaypack

This Stet package packs a student's editing session into a small recording, so that a teacher can replay it and see where the student got stuck. A session can have one file or a whole project. Every event and timestamp comes back exactly, including mistakes that were later erased.

Recordings are small because the packer and the player both keep a copy of the files. They predict keys and cursor jumps from that copy, and refer back to text that's pasted or typed again.

## Recording and replaying

Add the package with `stet add PATH/TO/replaypack school/replaypack`. Give a `Packer` each event as it happens, and open its bytes with a `Player`:

```stet
import school/replaypack { Event, Packer, Player }

fn main() {
  var packer = Packer("print()")
  packer.add(Event { time: 1000, action: :insert(6, "'helo'") })
  packer.add(Event { time: 4200, action: :delete(7, 11) })
  packer.add(Event { time: 5300, action: :insert(7, "hello") })
  recording = packer.bytes()

  replaypack.verify(recording, max_size: 1_000_000)
  var player = Player(recording, max_size: 1_000_000)
  player.seek_time(3000)
  Console.print(player.document())  // print('helo')
  while player.next() is not none {}
  Console.print(player.document())  // print('hello')
}
```

An edit is `:insert(at, text)`, `:delete(from, to)` or `:select(anchor, head)`. It acts on the open file, and its positions count bytes of UTF-8. A time is any Int, in any unit. If an event doesn't fit the project, `add` fails with a `Refusal` and changes nothing. You can call `bytes()` for an autosave and then go on adding events.

A player moves by `next()`, by `seek(n)`, which goes to just after the first n events, or by `seek_time(time)`, which goes to just before the first event that's later. To draw a timeline, use `position`, `next_time()`, `event_count()`, `end_time()` and `checkpoints()`. A player fails with `Unplayable` if the recording is damaged, or if all the texts together would pass `max_size` bytes. Names don't count toward that.

A seek can start from any checkpoint. The packer saves one about every 16,384 events, unless you give it another `checkpoint_interval`. You can ask for one with `packer.checkpoint()`, such as when the student runs their code.

The packer writes format 5, and the player reads formats 1 to 5. An older player refuses a newer format, so update players before packers.

`stet run demo/main.stet` records a lesson and finds where the student got stuck.

## Several files

A session that starts with one text has one open file, named `main`. It can also start with a list of files, which may be empty. The first of them is open.

```stet
import school/replaypack { Event, File, Packer, Player }

fn main() {
  var packer = Packer.of_files([File { name: "main.py", text: "import util\n" }])
  packer.add(Event { time: 10, action: :create("utils.py", "x = 1") })
  packer.add(Event { time: 20, action: :open("utils.py") })
  packer.add(Event { time: 30, action: :insert(5, "0") })
  packer.add(Event { time: 40, action: :rename("utils.py", "util.py") })

  var player = Player(packer.bytes(), max_size: 1_000_000)
  player.seek(4)
  Console.print(player.names().join(" "))  // main.py util.py
  if player.text_of("util.py") is some(text) { Console.print(text) }  // x = 10
}
```

Creating a file doesn't open it. A renamed file keeps its text and selection, and stays open if it was. After `:remove(name)` takes away the open file, none is open, so the document is empty, its cursor is at 0, and edits are refused. A name is any text of 1 to 255 bytes, compared exactly, and a project has at most 1,000 files at once.

Both a packer and a player show the project by `names()`, which are in byte order, `open_file()`, `document()` and `text_of(name)`. A player also has `selection()` and `selection_of(name)`.

## Joining recordings

If the editor starts a new recording each day, `join` makes one of two, so that a teacher can scrub through the whole assignment:

```stet
import school/replaypack { Event, Packer, Player }

fn main() {
  var monday = Packer("ab")
  monday.add(Event { time: 10, action: :insert(2, "c") })
  var tuesday = Packer("abc")
  tuesday.add(Event { time: 1000, action: :insert(3, "d") })

  both = replaypack.join(monday.bytes(), tuesday.bytes(), max_size: 1_000_000)
  var player = Player(both, max_size: 1_000_000)
  player.seek_time(500)
  Console.print(player.document())  // abc
}
```

The result starts as the earlier recording does, and each file's selection carries on. It keeps the checkpoints of both, and has one at the join if there are events on both sides. Either recording may be in any format, or be a join itself, and the result is in format 5.

The later recording has to start with the names and texts that the earlier one ends with, in any order, or the join fails with `:file_differs(name)`. It has to start in the same open file too, unless that makes no difference, or the join fails with `:open_file_differs`. Beginning each day with an `:open` avoids that. A recording that can't be played is reported before either of those, as `:earlier(reason)` or else `:later(reason)`.

## Warnings for servers

**Check each submission by playing all of it, with a deadline.** Opening a recording checks its checksum, which only catches accidents. A student could forge a checkpoint that their edits don't lead to, and a seek would trust it. `verify` finds that, but it has no deadline, and a small recording can be slow: 43 KB that replace 1 MB 10,000 times take 3 s. So look at `event_count()` first, and then play every event, which checks all that `verify` does:

```stet
import school/replaypack { Packer, Player, Unplayable }

pub type OutOfTime { events_checked: Int }

pub fn check_submission(recording: [u8], deadline: MonotonicTime) fails Unplayable | OutOfTime {
  var player = Player(recording, max_size: 1_000_000)
  while player.next() is not none {
    if Clock.monotonic() >= deadline { fail OutOfTime { events_checked: player.position } }
  }
}

fn main() {
  check_submission(Packer("x = 1").bytes(), Clock.monotonic() + 2s)
  Console.print("accepted")  // accepted
}
```

This can overrun by one call, which is either opening the recording, or a `next` that reads a checkpoint and decodes up to 256 events.

**Limit the size of a submission,** since `max_size` alone doesn't limit a player's memory. A player keeps the text that was typed and pasted, which a forger can make up to 86 times the size of the recording. It also holds the recording, about 4 MB of decoded events, several times `max_size` (8 times, when the whole text kept being replaced), and a few MB if there are 1,000 long names.

**Limit the size of a join as well,** since it can be far larger than its two recordings. In one example, a text of 960 KB is deleted in two halves and pasted back 200 times, and recordings of 1.2 MB together join to 3.4 MB. A join has no deadline either, so check both submissions first.

**Never trust a name as a path.** The student chose it. It can be `../../.bashrc` or `/etc/passwd`, hold a NUL or a line break, or differ from another only by case. Choose the paths yourself if you write a project to disk, and escape a name before you show it. A failure holds the exact name, but its message is one safe line, which shows a control character, a line separator or a change of direction as an escape such as `\u{1b}`.

## Size, speed and limits

A simulated lesson of 20,000 events takes about 32 KB, and a few milliseconds to pack and play. About two thirds of that size is jitter in the timestamps, so a coarser clock makes it much smaller. The programs in bench/ measure this, but no sessions of real students have been measured.

A project costs about what one file of the same size does. A checkpoint costs about what has changed since the one before, however the editor reported it, though one now and then stores the whole project again. A join is usually about as small as one session, plus about 100 bytes, and takes three or four times as long as verifying both recordings.

Text that's put back costs little, within these limits:
- Undoing a deletion, as after typing over "select all", takes about 20 bytes for a text of any size. If one deletion took half the file or more, it's remembered through up to 80 edits of at most 80 bytes each. A checkpoint that's asked for in between may cost a copy.
- Typing erased text again takes under a bit a byte after the first 16, whatever else the project holds. That's for up to 4 KB, erased at once or bit by bit, until 64 bytes of something else have been inserted. A longer deletion isn't remembered for retyping. A checkpoint in between may forget the parts that were put together from scraps of under 48 bytes, and one that stores the whole project forgets it all.
- A cut of over about 510 KB that's pasted back in the next recording is stored twice in their join.

Keep one Player for as long as a recording is open. It remembers up to half a million events, and seeks among those without decoding again. Any other seek starts from a checkpoint, which takes about 15 ms for each MB of the project, and then repeats the edits since.

Each edit moves the text between it and the edit before, which sets two limits on speed:
- After edits that alternate between far places, a Player that's been kept can seek more slowly than a new one.
- A run whose cursors keep drawing apart takes time by the square of its length, to verify as well as to pack or join.

## What's proved

The proofs cover the packer and the player separately. **That a recording, joined or not, plays back the files, events and times that went into it is only tested.** So is that a good recording plays or joins at all.

These hold for each call of a packer that returns:
- It accepts an edit exactly when a file is open, the positions are in that file and between characters, and a deletion doesn't run backward. It accepts any other event, or a starting list, exactly when the rules for names and files allow. A refused event changes nothing in the packer.
- It starts with just the files that it was given. Each event changes the file that it's about exactly as it says, and every other file keeps its name, text and selection. Each selection is always in its file.
- Its recording has a valid header and checksum. If a player opens it, it has as many events as were accepted, and the same end time.

These hold for a player in every format, however the bytes were forged. A player *remembers* the events that it has decoded since it last jumped to a checkpoint or filled its 4 MB.
- No call of a Player or of `verify` panics or runs forever, as long as `seek` is given a position from 0 to `event_count()`. A call may still be slow, or run out of memory.
- An event that `next` returns is one that the packer would accept there, changes the project just as it would in the packer, and adds one to the position. `next` returns none only after the last event.
- `next_time` leaves the position and the project as they were, and so does a `next` that fails or finds the end. A seek that fails may have moved the player.
- The calls that show the project all show it at the player's position. It has at most 1,000 files, with distinct names of 1 to 255 bytes. Each selection is in its file, and the texts together are never larger than `max_size`.
- A `seek` that succeeds is at the position that was asked for. A `seek_time` that succeeds is at the end, or just before an event that's later than the time. It's never past such an event that the player remembers.
- If a player remembers the whole recording, any seek shows the same project as playing from the start. If it remembers a part, seeking agrees with playing anywhere in that part but its very end. Stepping back over the event that was just played always undoes it, and it then plays the same again.
- In formats 2 to 5, its store of typed and newly pasted text is at most 86 times the recording's size, plus 33 bytes. That doesn't count its files, or the events and deletions that it remembers. A forger can't make it rebuild that text's decoding table more than once for each 512 bytes that it reads, plus once for each checkpoint.

A join that succeeds has as many events as the two recordings together. Each recording's events go into the new packer once each, in order and with their times, and each leaves the same names, texts and open file there as it did in its own recording.

`stet add` reports unproved guards and loops, since it counts them without using these proofs. None of them can crash or hang a player.

One rule is checked at run time instead. Playing refuses a checkpoint whose project isn't what the events before it lead to, or that misstates the latest time of the events up to the next. A seek that jumps to a checkpoint trusts both.

## What's only tested

- Replay gives back the events that were packed. Generated sessions are compared with a plain project (tests/model.stet), and with the packer of format 1.
- A seek to what the player doesn't remember finds the same events as playing from the start.
- A join starts as the earlier recording does, has that one's events first, carries each selection on and has the right checkpoints. It plays and seeks as one session does. It doesn't panic, even on a forgery, and it fails just when it should.
- A failure gives the right reason, its message has no control character, and `names` lists no name twice.
- The packer doesn't panic, even with megabytes of text.
- Damage is noticed, and a recording that's within `max_size` isn't refused as too large.
- A player's decoded events stay within their allowance, plus one block. Its whole memory was only measured by hand.
- Known words, likely jumps, pastes, text that's put back, checkpoints and joins take little space.
- An event near the cursor takes about as long in a large file as in a small one. Typing with any number of cursors takes at most six times as long to pack or join as to verify.
- Saved recordings in each format still play. tests/saved/extremes.stet makes those that go to the formats' limits, and should be run for any new format.

## The code

replaypack.stet is the interface, and the rest is in core/. Start with packer.stet, player.stet and join.stet. project.stet carries out actions for all three, and schedule.stet decides when a checkpoint comes. container.stet describes the outer format. Inside that is either format1/, or chained/ for formats 2 to 5, where segment.stet is the place to start. A player decodes onto tape.stet, and seeks there.

For the proofs, scene.stet says what a project means, and file_rules.stet shows what each event does to it. proved.stet, at the top, has the rules that take several calls. NOTES.md lists the rules that must always hold, and the finer ones that this page leaves out.
