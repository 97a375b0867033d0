# replaypack

Packs a student's editing session into a small stream that a teacher can replay and seek in. SPEC.md describes it.
