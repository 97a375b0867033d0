# Reviews

## 2027-01-07, at 2d7309d

Two bugs, one of size and one of time. I found no wrong event, time, text or selection, and no panic.

### Bugs

**1. A join can be two or three times as large as one session, after ordinary editing.** The ticket asks that it be "about as small as the same events recorded in one session". README.md allows about 100 bytes more for each join, and says that a checkpoint takes about 100 after 1,000 events of typing. Every packer below has the default interval.

- *Several cursors.* The earlier starts with bench/gradebook.py, and types `"  # TODO: check this"` at the ends of all 68 lines at once. That's one insertion for each line, from top to bottom, with key k at time 200 × k. The later starts with the text that this leaves, and inserts "x" at 0 at time 86,400,000. One session takes 1,338 bytes, so the join should take about 1,440. It takes **2,773**, which is more than the two apart (1,318 and 822).
- *Format on save.* Start with the text of core/tape.stet (18 KB), and take the first N events of `student.build_on(text, gradebook.repeat(100), N, 1)`. Split them into equal recordings. End each with a save, which deletes the whole text and inserts it again unchanged, at the last event's time. Join them in turn:

  | Recordings | One session | Should be about | Joined |
  |-|-:|-:|-:|
  | 60 of 300 events | 31,923 | 38,000 | **53,989** |
  | 60 of 1,000 | 91,293 | 97,000 | **145,844** |
  | 180 of 100 | 34,011 | 52,000 | **100,454** |

  Without the saves, those joins take 36,167, 96,644 and 41,952. One packer that's asked for a `checkpoint()` after each save gives the same sizes as the joins, so this also costs an editor that asks for one when the student runs their code, as README.md suggests.
- *A saved recording.* tests/saved/extremes/far_jumps-4.replay has 1,775 bytes. Joined to one that starts with its final text and inserts "x" at 0 at time 1, it has **4,357**.

**2. A submission that verifies in about a second can take two minutes to join.** README.md says that a join takes about three times as long as verifying both recordings, and tells a server to protect itself by checking each submission first. This input is contrived, but it only uses `Packer.add`, so any student could submit it.

The earlier starts with `a` holding "\n" and `b` holding 900,000 "x". All its times are 0, and it does this 60 times: for each k below 40,000, `:insert(k, "a")` and `:insert(2 * k + 2, "a")`, as two cursors would, and then `:delete(1, 80_001)`. The later has the final files and no events, and `max_size` is 1,000,000.

The earlier has 974 KB and 4.8 million events. Both verify in 1.4 s, so the join should take about 4 s. It took **118 s**, and packing the earlier had taken 114 s. With 10 rounds (170 KB, 800,010 events), verifying took 0.23 s and joining **19 s**, where README.md gives 0.2 s for two million events.

### For the owner to decide

README.md or NOTES.md names each of these gaps. I tried them, and they could hurt a user.

- **One change between two days stops the assignment from being joined.** If the earlier ends with "abcd" and the later starts with "abcd\n", as when an editor adds a last line break on saving, the join fails with `:file_differs("main")`. This is the open question in NOTES.md.
- **So does another open file.** If the student ends a day by removing the open file, the next recording has to start with one of the rest open. If it begins by typing there, the join fails with `:open_file_differs`. Of README.md's two remedies, only beginning with an `:open` helps then.
- **A large cut that's pasted back the next day is stored twice.** With a table of 561 KB, the join takes 141,683 bytes, and one session 70,857. NOTES.md allows that, and the ticket makes no exception.
- **Without `verify`, a forgery can show two stories, with no failure.** I put the first segment of a recording that types "a" before the second of one that types "b", and mended the checksum. `next` showed "a" at position 1, and `seek(1)` then showed "b". `verify` refuses it.

### What else I tried

- 40,000 random assignments of one to five days (6.7 million events), joined a day at a time and compared with a plain project, by playing and by seeking with used and fresh players. They had no files or several, listed in any order, empty days, refused events, names of 255 and 256 bytes, NULs, lone CRs, emoji, tied times, and times at both ends of Int. The events, checkpoints and end times were all right.
- Each of those with `max_size` at its exact peak and one below, cut short, and with its bytes twice over. Each failed just when it should, and named the right recording.
- Joining all 28 saved extreme recordings, in formats 1 to 4. Their events came back exactly.
- Replacing whole files of code, tile maps and truth tables of up to 1 MB, changing every line's ending or indent, and pastes that nearly match 1 MB of repeated text. All were quick, and far smaller than a new copy would be, except in a table of nothing but zeros (about 500 bytes each).

### What README.md calls proved

I read each sentence against its claims, and corrected these:

- "A call that fails" leaves the player where it was only if it's `next` or `next_time`. A `seek(2)` that failed as too large moved it from 0 to 1.
- Seeking equals playing leaves out the last position that a player remembers, unless it remembers them all. The forgery above shows the difference.
- The bound of 86 times is on one store of text. It leaves out the decoded events, which hold whole pastes, and the files.
- No claim says that a join's result starts as the earlier recording does, or that its selections carry on. README.md now lists those as only tested.
