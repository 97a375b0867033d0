// A segment that's being decoded. It's in format 1, or in one of the later formats, whose segments
// form chains.
import ./block { Block, block_size }
import ./container { Segment, are_in_order, version_of }
import ./event { Unplayable }
import ./format1/stream as format1
import ./chained/segment as chained
import ./project { Project }
import ./scene { Scene }
import ./tape { Tape }

pub type Stream = format1(Box<format1.Stream>) | chained(Box<chained.SegmentReader>)

pub spec fn Stream.max_size(self) -> Int {
  match self {
    :format1(stream) => stream.max_size()
    :chained(reader) => reader.max_size()
  }
}

// Whether it's decoding one of these segments.
pub spec fn Stream.is_of(self, segments: [Segment], recording_size: Int) -> Bool {
  if self is :chained(reader) { reader.is_of(segments, recording_size) } else { true }
}

// Whether it can go on from a scene.
pub spec fn Stream.suits(self, scene: Scene) -> Bool {
  if self is :format1(stream) { stream.suits(scene) } else { true }
}

// Whether it can start from its checkpoint.
pub spec fn Stream.has_checkpoint(self, max_size: Int) -> Bool {
  @checkpoint().scene().is_sound(max_size) and @suits(@checkpoint().scene())
}

// How many bytes a chain holds for the text that was typed and pasted.
pub spec fn Stream.history_size(self) -> Int {
  if self is :chained(reader) { reader.history_size() } else { 0 }
}

pub fn Stream.new(recording: [u8], segments: [Segment], target: Int, max_size: Size) -> Stream
    fails Unplayable {
  proved require are_in_order(segments, recording.size), 0 <= target < segments.size
  claim if succeeds { result.is_of(segments, recording.size) }
  claim if succeeds {
    result.max_size() == max_size and result.has_checkpoint(max_size)
  }

  claim never panics
  claim terminates

  if version_of(recording) == 1 {
    Segment { start, end, .. } = segments[target]
    return :format1(Box.of(format1.Stream(recording[start..end], max_size)))
  }

  :chained(Box.of(chained.SegmentReader(recording, segments, target, max_size)))
}

// Moves to another segment. If it fails, it can still go on with the one that it was decoding.
pub fn Stream.go_to(edit self, recording: [u8], segments: [Segment], target: Int, max_size: Size)
    fails Unplayable {
  proved require are_in_order(segments, recording.size), 0 <= target < segments.size
  proved require @is_of(segments, recording.size)
  claim @is_of(segments, recording.size)
  claim if succeeds {
    @has_checkpoint(max_size)
  } else {
    every scene: Scene { @suits(scene) == (old self).suits(scene) }
  }

  claim @max_size() == if succeeds { max_size } else { (old self).max_size() }
  claim never panics
  claim terminates

  match edit self {
    :format1(_) => self = Stream(recording, segments, target, max_size)
    :chained(reader) => reader.go_to(recording, segments, target, max_size)
  }
}

// The project that the segment starts with, just after moving to it.
pub fn Stream.checkpoint(self) -> read Project {
  match self {
    :format1(stream) => stream.checkpoint
    :chained(reader) => reader.checkpoint()
  }
}

// Decodes up to `limit` events into an empty block. If it fails, the block has those before that.
pub fn Stream.read_block(edit self, edit tape: Tape, edit block: Block, limit: Int)
    fails Unplayable {
  proved require @suits(tape.drafted())
  claim if succeeds { @suits(tape.drafted()) }
  claim every segments: List<Segment> {
    every size: Size { @is_of(segments, size) == (old self).is_of(segments, size) }
  }

  proved require block.count == 0 and tape.is_drafting(block) and tape.is_caught_up()
  proved require 0 < limit <= block_size, tape.max_size == @max_size()
  claim tape.has_drafted(block) and block.count <= limit and @max_size() == (old self).max_size()
  claim if succeeds {
    block.count > 0 and tape.is_drafting(block) and tape.is_caught_up()
  }

  claim never panics
  claim terminates

  match edit self {
    :format1(stream) => stream.read_block(edit tape, edit block, limit)
    :chained(reader) => reader.read_block(edit tape, edit block, limit)
  }
}
