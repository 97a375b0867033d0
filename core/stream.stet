// A segment that's being decoded, in either format.
import ./block { Block, block_size }
import ./container { Segment, version_of }
import ./document { Document }
import ./event { Unplayable }
import ./format1/stream as format1
import ./format2/segment as format2
import ./frames { is_sound }
import ./tape { Tape }

pub type Stream = format1(Box<format1.Stream>) | format2(Box<format2.SegmentReader>)

pub spec fn Stream.max_size(self) -> Int {
  match self {
    :format1(stream) => stream.max_size()
    :format2(reader) => reader.max_size()
  }
}

pub fn Stream.new(recording: [u8], segments: [Segment], target: Int, max_size: Size) -> Stream
    fails Unplayable {
  claim if succeeds {
    result.max_size() == max_size and is_sound(result.checkpoint(), max_size)
  }

  if version_of(recording) == 1 {
    Segment { start, end, .. } = segments[target]
    return :format1(Box.of(format1.Stream(recording[start..end], max_size)))
  }

  :format2(Box.of(format2.SegmentReader(recording, segments, target, max_size)))
}

// Moves to another segment. If it fails, it can still go on with the one that it was decoding.
pub fn Stream.go_to(edit self, recording: [u8], segments: [Segment], target: Int, max_size: Size)
    fails Unplayable {
  claim @max_size() == if succeeds { max_size } else { (old self).max_size() }
  claim if succeeds { is_sound(@checkpoint(), max_size) }

  match edit self {
    :format1(_) => self = Stream(recording, segments, target, max_size)
    :format2(reader) => reader.go_to(recording, segments, target, max_size)
  }
}

// The document that the segment starts with, just after moving to it.
pub fn Stream.checkpoint(self) -> read Document {
  match self {
    :format1(stream) => stream.checkpoint
    :format2(reader) => reader.checkpoint()
  }
}

// Decodes up to `limit` events into an empty block. If it fails, the block has those before that.
pub fn Stream.read_block(edit self, edit tape: Tape, edit block: Block, limit: Int)
    fails Unplayable {
  proved require block.count == 0 and tape.is_drafting(block) and tape.is_caught_up()
  proved require 0 < limit <= block_size, tape.max_size == @max_size()
  claim tape.has_drafted(block) and block.count <= limit and @max_size() == (old self).max_size()
  claim if succeeds {
    block.count > 0 and tape.is_drafting(block) and tape.is_caught_up()
  }

  match edit self {
    :format1(stream) => stream.read_block(edit tape, edit block, limit)
    :format2(reader) => reader.read_block(edit tape, edit block, limit)
  }
}
