# Notes

## Rules that must always hold
1. Replay gives back every event and timestamp exactly, including mistakes that were later erased.
2. Seeking shows the same names, texts, selections and open file as playing from the start.
3. An event that doesn't fit the project, such as an edit outside the open file, is refused and leaves no trace in the recording. One that fits is never refused.
4. A damaged or forged recording is reported. It never crashes or hangs the teacher's program, and the player never returns an event or shows a project that the packer would refuse.
5. A recording is small: words that are already there, jumps to likely places, and pasted or retyped text cost little, even from one file to another.
6. A recording that was saved can still be played by later versions.
7. An event changes only the file that it's about. Every other file keeps its name, text and selection.
8. A joined recording has just the events of the two, in order, each with its own time, and each leaves the same names, texts and open file as it did in its own recording. So a join fails if the later recording doesn't start with the names and texts that the earlier one ends with, even if either has no events. It fails if the open file differs too, unless that makes no difference to what the later one's events leave, as when it starts by opening a file or has no events.
9. Packing or joining a long run of typing takes time about in step with verifying it, however many cursors typed it. All three take time about in step with the run's length plus the distances from each edit to the next.
10. Printing a failure never lets a student's file name control the terminal or start a line.

## Other rules
### Events
- A clock may go back, and its times are kept as given.
- A file has one selection, which starts as a cursor at its start. After an insertion the cursor is at the end of the new text, and after a deletion it's where the text was. Either ends the selection. Typing with several cursors is recorded as one edit for each.
- These are kept as events like any other: an empty insertion or deletion, opening the open file, or renaming a file to its own name.
- A name that no file could have, such as an empty one, is refused as no such file when it's opened, removed or renamed from.

### Pastes and retyped text
- Pasted text is new unless the whole paste was just deleted (perhaps before some deletions of at most 80 bytes), or is in the open file no further away than 1,024 times its size, or is found in another file, or the packer finds a run of 48 bytes or more that it has seen. A whole paste is found in another file if it's that file's selection or all of its text, or is within 1,024 times its size of the cursor in the file that was last left. The remaining files are searched up to a total of 2,048 times its size.
- A paste that's a changed copy costs only its changes if the original is right beside it or beside the cursor in the file that was last left, or was the last thing deleted or removed since the last checkpoint. Otherwise it costs a few bytes for each place where the original was ever edited, or a full copy if the packer has forgotten it.
- Erased text is only looked for if at least 25 bytes of it were side by side. Of the 64 other bytes that may then be inserted, each byte that matches gives one back, a skip to another part of the text takes 16, and a checkpoint takes 8. Another insertion of half its size ends the search at once.

### Checkpoints
- Checkpoints are at least as many events apart as half the size of all the texts in bytes, unless one is asked for or comes from a join. An edit counts once more for each whole 4 KB of its size plus its distance from the last edit, and for each eight bytes of new text that it pastes. Creating a file counts as pasting its text, and removing one as deleting it.
- After a deletion of half the open file or more, or a removal, a checkpoint that wasn't asked for waits out up to 80 edits of at most 80 bytes each, and then for the next edit or removal. If that pastes at least half as much back, it waits longer. If what went was under half of what's left, it waits only until a second checkpoint would be due.
- A checkpoint that's asked for is only saved if there are events both before and after it.
- A checkpoint counts a move of 48 bytes or more, even to another file, as a small change.
- A checkpoint stores the whole project again once that has halved, counting any text that may be retyped, or once the text and checkpoints that a seek would read come to four times its size plus 64 KB. In a join, a project that has shrunk is only stored again for that reason if it was over twice its size plus 510 KB, so a seek there can take as long as it did when the project was large.
- A join only adds checkpoints of its own as a packer with an interval of 262,144 would, which limits the memory that joining takes.

### Damage
- When a player meets damage, it stays at the last good event and repeats the failure until a seek takes it elsewhere.
