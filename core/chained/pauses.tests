import crc
import random

// The events alternate between a key and a backspace.
fn blocks_of(pauses: [u64]) -> List<Block> {
  pauses.chunks(block_size).map(part => {
    var block = Block { count: part.size }
    for at, pause in part {
      block.marks[at] = if at % 2 == 0 { 'a' } else { backspace_mark }
      block.pauses[at] = pause
    }

    block
  })
}

// Checks that the pauses read back too.
fn size_of(pauses: [u64]) -> Int {
  var writer = PauseWriter(), blocks = blocks_of(pauses)
  for edit block in blocks { writer.write(edit block) }
  var reader = PauseReader(writer.bytes())
  for block in blocks_of(pauses) {
    var read_back = Block { count: block.count, marks: block.marks }
    reader.read(edit read_back)
    expect read_back == block
  }

  writer.bytes().size
}

test "any pauses read back, on a tick or off it" (ticks: List<u16>, tick: u16, others: List<u64>) {
  _ = size_of(ticks.map(count => u64(count) * u64(tick)).repeat(10) + others)
}

test "pauses of every magnitude read back, alone and among others" {
  var rng = random.new(1)
  typical = u64(1) << each(0..63)
  _ = size_of(List.filled_by(300, at => typical + u64(at % 2)))
  _ = size_of(List.filled_by(600, _ => (typical >> rng.below(12)) + u64(rng.below(3))))
}

test "a person's pauses take little more than their entropy" {
  var rng = random.new(1)
  pauses = List.filled_by(4000, _ => u64((130.0 * (0.45 * rng.normal()).exp()).to_int() else 0))

  // That's 7.92 bits each.
  expect size_of(pauses) < 4000 * 83 / 80
}

test "a coarse clock costs no more than a fine one with the same readings" {
  var rng = random.new(1)
  pauses = List.filled_by(1000, _ => u64(4 + rng.below(12)))
  expect size_of(pauses.map(pause => 1000 * pause)) <= size_of(pauses) + 12
}

test "each class of event has its own rhythm" {
  expect size_of(List.filled_by(1000, at => if at % 2 == 0 { 0 } else { 33 })) < 30
}

test "no stream crashes the reader" (stream: List<u8>) {
  var reader = PauseReader(stream), blocks = blocks_of(List.filled(300, u64(0)))
  for edit block in blocks {
    reader.read(edit block) catch _ { return }
  }
}

// No one recording uses them all.
test "the fixed codes are those that saved recordings were written with" {
  expect crc.crc32(0, all_codewords.map(each => "{each.bits} {each.width}").join(" "))
    == 0x9be3_9198
}

// The longest have 35 digits. A block's room is set aside before any of it is written.
test "a block of the longest codewords fits in an empty buffer" {
  var writer = PauseWriter(), block = Block { count: block_size }
  code = Code(63, Spread(each(1..variances.size)))
  pause = shortest_pause[code.start + span - 1]
  block.pauses.fill(pause)
  writer.codes.fill(code)
  expect writer.write_run(block, classes_of(block), [magnitude_of(pause); block_size], 0)
    == block_size
  expect writer.bytes().size == (Int(code.codeword(span - 1).width) + 35) * block_size / 8
}
