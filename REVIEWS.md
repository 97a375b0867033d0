# Reviews

## 2027-01-07, at 2d7309d

Two bugs, one of size and one of time. I found no wrong event, time, text or selection, and no panic.

### Bugs

**1. A join can be two or three times as large as one session, after ordinary editing.** The ticket asks that it be "about as small as the same events recorded in one session". README.md allows about 100 bytes more for each join, and says that a checkpoint takes about 100 after 1,000 events of typing. Every packer below has the default interval.

- *Several cursors.* The earlier starts with bench/gradebook.py, and types `"  # TODO: check this"` at the ends of all 68 lines at once. That's one insertion for each line, from top to bottom, with key k at time 200 × k. The later starts with the text that this leaves, and inserts "x" at 0 at time 86,400,000. One session takes 1,338 bytes, so the join should take about 1,440. It takes **2,773**, which is more than the two apart (1,318 and 822).
- *Format on save.* Start with the text of core/tape.stet (18 KB), and take the first N events of `student.build_on(text, gradebook.repeat(100), N, 1)`. Split them into equal recordings. End each with a save, which deletes the whole text and inserts it again unchanged, at the last event's time. Join them in turn:

  | Recordings | One session | Should be about | Joined |
  |-|-:|-:|-:|
  | 60 of 300 events | 31,923 | 38,000 | **53,989** |
  | 60 of 1,000 | 91,293 | 97,000 | **145,844** |
  | 180 of 100 | 34,011 | 52,000 | **100,454** |

  Without the saves, those joins take 36,167, 96,644 and 41,952. One packer that's asked for a `checkpoint()` after each save gives the same sizes as the joins, so this also costs an editor that asks for one when the student runs their code, as README.md suggests.
- *A saved recording.* tests/saved/extremes/far_jumps-4.replay has 1,775 bytes. Joined to one that starts with its final text and inserts "x" at 0 at time 1, it has **4,357**.

**2. A submission that verifies in about a second can take two minutes to join.** README.md says that a join takes about three times as long as verifying both recordings, and tells a server to protect itself by checking each submission first. This input is contrived, but it only uses `Packer.add`, so any student could submit it.

The earlier starts with `a` holding "\n" and `b` holding 900,000 "x". All its times are 0, and it does this 60 times: for each k below 40,000, `:insert(k, "a")` and `:insert(2 * k + 2, "a")`, as two cursors would, and then `:delete(1, 80_001)`. The later has the final files and no events, and `max_size` is 1,000,000.

The earlier has 974 KB and 4.8 million events. Both verify in 1.4 s, so the join should take about 4 s. It took **118 s**, and packing the earlier had taken 114 s. With 10 rounds (170 KB, 800,010 events), verifying took 0.23 s and joining **19 s**, where README.md gives 0.2 s for two million events.

### For the owner to decide

README.md or NOTES.md names each of these gaps. I tried them, and they could hurt a user.

- **One change between two days stops the assignment from being joined.** If the earlier ends with "abcd" and the later starts with "abcd\n", as when an editor adds a last line break on saving, the join fails with `:file_differs("main")`. This is the open question in NOTES.md.
- **So does another open file.** If the student ends a day by removing the open file, the next recording has to start with one of the rest open. If it begins by typing there, the join fails with `:open_file_differs`. Of README.md's two remedies, only beginning with an `:open` helps then.
- **A large cut that's pasted back the next day is stored twice.** With a table of 561 KB, the join takes 141,683 bytes, and one session 70,857. NOTES.md allows that, and the ticket makes no exception.
- **Without `verify`, a forgery can show two stories, with no failure.** I put the first segment of a recording that types "a" before the second of one that types "b", and mended the checksum. `next` showed "a" at position 1, and `seek(1)` then showed "b". `verify` refuses it.

### What else I tried

- 40,000 random assignments of one to five days (6.7 million events), joined a day at a time and compared with a plain project, by playing and by seeking with used and fresh players. They had no files or several, listed in any order, empty days, refused events, names of 255 and 256 bytes, NULs, lone CRs, emoji, tied times, and times at both ends of Int. The events, checkpoints and end times were all right.
- Each of those with `max_size` at its exact peak and one below, cut short, and with its bytes twice over. Each failed just when it should, and named the right recording.
- Joining all 28 saved extreme recordings, in formats 1 to 4. Their events came back exactly.
- Replacing whole files of code, tile maps and truth tables of up to 1 MB, changing every line's ending or indent, and pastes that nearly match 1 MB of repeated text. All were quick, and far smaller than a new copy would be, except in a table of nothing but zeros (about 500 bytes each).

### What README.md calls proved

I read each sentence against its claims, and corrected these:

- "A call that fails" leaves the player where it was only if it's `next` or `next_time`. A `seek(2)` that failed as too large moved it from 0 to 1.
- Seeking equals playing leaves out the last position that a player remembers, unless it remembers them all. The forgery above shows the difference.
- The bound of 86 times is on one store of text. It leaves out the decoded events, which hold whole pastes, and the files.
- No claim says that a join's result starts as the earlier recording does, or that its selections carry on. README.md now lists those as only tested.

## 2027-01-07, at 089fd55

The review above was mostly about joins, so this one looked at the packer, seeking and older recordings. Its two bugs are still open. I found one more, a small one of size, and no wrong event, time, text or selection, and no panic.

Below, *the code* is core/*.stet joined in the order of their names (170 KB), and every packer has the default interval.

### Bug

**Retyped text can cost as much as new text, in a project of about 70 KB or more.** SPEC.md says that retyped text becomes a reference, and that keys are predicted from words already present. README.md and rule 5 in NOTES.md say so too, and give no limit.

Start with `a` holding bench/gradebook.py (1,747 bytes), and then `b` holding the first 70,000 bytes of the code. Open `a`, delete all its text, and type that again a key at a time, all at time 0. The typing should add about 200 bytes, as it does if `b` is empty (196) or is listed first (201). It adds **688**. Typing it into a project that never had it adds 689.

It happens in one file too. tests/size.tests expects 200 random letters that are erased and retyped to take under 20 bytes. At the top of 200 KB of Python they take **170**, the same as new letters. The packer of format 1 took 52.

### For the owner to decide

README.md or NOTES.md names the first three gaps, and neither names the last two.

- **Typing over "select all" and undoing it can store the whole file again.** Start with the code, and add `student.build_on(code, gradebook.repeat(100), 20_000, 1)`, which makes 76,080 bytes. Delete everything, insert "x", delete it, and insert the old text. That adds **49,193** bytes, where after 10,000 events it adds 21. It needs no unlucky timing: texts of 50 KB and 100 KB did the same.
- **Two submissions of under 0.7 MB can join to 72 MB.** The earlier starts empty, and inserts 64 random letters at 0, 15,000 times. The later starts with that text, and does this 5,000 times: `:delete(0, 480_000)` twice, and then inserts the text again. With a `max_size` of 1,000,000, both verify in 1.2 s and 13 MB. Joining took 29 s and 271 MB, and the result grows by 14 KB for each round. One session of those events is as large, as NOTES.md allows for a paste. But a server that follows README.md, by limiting each submission's size and time, isn't protected.
- **The package's own messages show a student's file name unescaped.** With the name `"a\u{1b}[2J\nverified: ok"`, `Console.print("{failure}")` for `:file_differs` prints the code that clears a terminal, and a line of the student's choosing. README.md says to escape a name, but not that a failure's text has one. `Log.line` does escape it.
- **Now and then a checkpoint stores the whole project again.** README.md says that one takes about 100 bytes. With the code, 300,000 events of `build_on(code, gradebook.repeat(1000), …, 1)` and a checkpoint asked for every 1,000, the 290th took 55,523. With 900 KB of Python they averaged 1.2 KB.
- **Keeping one Player, as README.md advises, can make a seek over 100 times slower.** Start with the code four times over, and insert "a" near the top and at the end in turn, 15,000 times each. After playing it all, `seek(100)` took 0.5 s, where opening a new player and seeking took 3 ms.

### What else I tried

- 2,500 random sessions (37 million events), packed by this version and by the packers of formats 1, 2 and 3 from the history (9e11ef9, 5b9dade and f794c2d). Today's player gave back every event, and each seek matched a plain project. They had texts of up to several MB, random bytes, Cyrillic, long runs of one character, clocks that stand still, run backward or overflow, and intervals from 0 to 2^56.
- 3,000 random projects (311 million events), with up to a million events and 1,000 files each, and 100,000 autosaves on the way. They had swapped names, and whole projects removed and brought back. Playing, `seek` and `seek_time` were all right.
- Both sets with `max_size` at the exact peak, and at a random size below it. A seek failed just when the project was too large between its checkpoint and its target, and the player went on correctly after each failure.
- An editor that reports the whole text for each key, and changing every line ending, indent or use of a name, in real Python of up to 900 KB. All were quick. New line endings or indents took about half as much as a new copy.
- Adding the package to a new project with `stet add`, and running README.md's four examples there. They do what it says.
