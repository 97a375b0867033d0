test "what's written reads back" (fields: List<(u64, Width)>, numbers: List<u64>) {
  var writer = BitWriter()
  for (value, width) in fields { writer.put(low_bits(value, width), width) }
  for number in numbers { writer.put_number(number) }

  var reader = BitReader(writer.bytes())
  for (value, width) in fields { expect reader.read(width) == low_bits(value, width) }
  for number in numbers { expect reader.read_number() == number }
  expect not reader.has_overrun()
}

test "bits fill each byte from the top" {
  var writer = BitWriter()
  expect writer.bytes().is_empty()
  writer.put(0b101, 3)
  writer.put(0, 0)
  writer.put(0xff, 8)
  expect writer.bytes() == [0b1011_1111, 0b1110_0000]
}

test "a reader notices when it has run out" {
  var reader = BitReader([0xff])
  expect reader.read(8) == 0xff and not reader.has_overrun()
  expect reader.read(1) == 0 and reader.has_overrun()
  expect reader.read(56) == 0 and reader.read(56) == 0
}
