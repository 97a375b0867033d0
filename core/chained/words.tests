import random
import ../../tests/samples { gradebook }

// Writes each part as a stream, checks that it reads back, and returns the streams' sizes. Halfway
// through each, it checks a preview of the rest too.
fn sizes_of(parts: [List<u8>]) -> List<Int> {
  var writer = WordWriter(), reader = WordReader(), text = empty_text(), sizes = List<Int>()
  for part in parts {
    text.extend(part[..part.size / 2])
    writer.catch_up(text)
    preview = writer.preview(text, part[part.size / 2..])
    text.extend(part[part.size / 2..])
    var previewer = copy reader
    expect previewer.read(preview.bytes(), part.size) and previewer.padded[..text.size] == text

    stream = writer.finish(edit text)
    expect reader.read(stream, part.size) and reader.padded[..reader.size] == text
    sizes.push(stream.size)
  }

  sizes
}

test "any bytes read back" (parts: List<List<u8>>) { _ = sizes_of(parts.first_items(4)) }

test "texts that are full of repeats read back" (seed: u32, size: u8) {
  var rng = random.new(seed)
  phrases = List.filled_by(8, length => rng.bytes(1 + length * length).map(byte => byte % 4))
  _ = sizes_of(List.filled_by(3, _ => List.filled_by(size, _ => phrases[rng.below(8)]).flatten()))
}

test "a text reads back when the oldest continuations are out of reach" {
  var rng = random.new(1)
  rare = concat(["\x7frare word\x7f"])
  filler = rng.bytes((1 << 16) - rare.size + each(-1, 0, 1)).map(byte => 'a' + byte % 2)
  _ = sizes_of([rare + filler, rare, rare])
}

test "a program takes under half its size, and much less the second time" {
  [first, second] = sizes_of([copy gradebook.bytes, copy gradebook.bytes]) else panic("two parts")
  expect first < gradebook.size / 2 and second < gradebook.size / 8
}

test "the code adapts to another alphabet" {
  var rng = random.new(1)
  text = Text.from_chars(List.filled_by(5000, _ => Char.of(u32(0x430 + rng.below(32))) else 'а'))
  expect sizes_of([copy text.bytes])[0] < text.size * 6 / 10
}

test "no stream crashes the reader" (stream: List<u8>, size: u16) {
  var reader = WordReader()
  is_read = reader.read(stream, size)
  expect reader.size == 1 + (if is_read { Int(size) } else { 0 })
}

test "a stream that asks for one new code after another is refused" {
  var writer = WordWriter(), reader = WordReader(), text = empty_text() + ['a']
  for _ in 0..100 {
    writer.bits.put(u64(writer.code[relearn].bits), Int(writer.code[relearn].width))
    writer.code = relearned(edit writer.counts)
  }

  expect not reader.read(writer.finish(edit text), 1)
}

// Saved recordings may have one at each of these places.
test "a new code can come as soon as any packer has made one, and no sooner" {
  places = [512, 1024, 2048, 4096, 8192, 16_384, 32_768, 65_536, 98_304]
  early = each(0..=places.size)
  var writer = WordWriter { next_review: 1 << 30 }, reader = WordReader(), text = empty_text()
  text.grow_by(100_000, 'a')
  for number, place in places {
    at = place - Int(number == early)
    writer.write(text, at, at)
    writer.bits.put(u64(writer.code[relearn].bits), Int(writer.code[relearn].width))
    writer.code = relearned(edit writer.counts)
  }

  expect reader.read(writer.finish(edit text), 100_000) == (early == places.size)
}
