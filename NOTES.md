# Notes

## Open questions about the spec
- **What does a position count?** The spec doesn't say. Here it counts bytes of UTF-8. An editor that counts UTF-16 units, as browsers do, has to convert.
- **May the clock go backward?** A student's clock can be reset, and refusing those events would lose edits, so they're kept as given. Seeking to a time stops before the first event that's later than it.
- **Is a session one file with one selection?** It's taken to be. Typing with several cursors is recorded as one edit for each.
- **How small is small enough?** The spec gives no figure, and the tuning ticket puts time first. So a lesson with no checkpoints may be about a tenth larger than in format 1, or a fifth if it's mostly one large file or another alphabet, in return for speed.
- **May a player's memory depend on the recording's size?** The spec doesn't say. Since format 2 it does, by up to 86 times, whatever `max_size` is. An honest session can type and paste far more than its document ever holds, so a limit tied to `max_size` would refuse good recordings. A server has to limit the size of a submission instead.
- **Should a player limit its own time?** The spec doesn't say, and it doesn't. A small recording, honest or forged, can take time by its event count times `max_size`, so a server has to set a time limit. The alternative is a limit on work, passed in beside `max_size`.

## Rules that must always hold
1. Replay gives back every edit, selection and timestamp exactly, including mistakes that were later erased.
2. Seeking shows the same document as playing from the start.
3. An edit outside the document is refused and leaves no trace in the recording. An edit inside it is never refused.
4. A damaged or forged recording is reported. It never crashes or hangs the teacher's program, or edits outside the document.
5. A recording is small: words that are already there, jumps to likely places, and pasted or retyped text cost little.
6. A recording that was saved can still be played by later versions.

## Other rules
- A position in the middle of a character is refused, like one outside the document.
- An empty insertion or deletion is kept, like any other event.
- After an insertion the cursor is at the end of the new text, and after a deletion it's where the text was. Either ends the selection.
- A session starts with the cursor at the start of the document.
- Checkpoints are at least as many events apart as half the document's size in bytes, unless one is asked for. An edit counts once more for each whole 4 KB of its size plus its distance from the last edit, and for each eight bytes of new text that it pastes.
- Pasted text is new unless the whole paste was just deleted, or is in the document no further away than 1,024 times its size, or the packer finds a run of 48 bytes or more that it has seen.
- After a deletion of half the document or more, a checkpoint that wasn't asked for waits for the next edit. If that pastes at least half as much back, it waits longer.
- A checkpoint that's asked for is only saved if there are events both before and after it.
- When a player meets damage, it stays at the last good event and repeats the failure until a seek takes it elsewhere.
- The packer writes format 3, which a player from before it refuses as an unknown version.
- A paste that's a changed copy costs only its changes if the original is right beside it, or was the last thing deleted since the last checkpoint. Otherwise it costs a few bytes for each place where the original was ever edited, or a full copy if the packer has forgotten it.
