import ../coder { Reader, Writer }

fn written(values: [Int]) -> List<u8> {
  var writer = Writer(), numbers = Numbers {}
  for value in values { _ = numbers.code_signed(edit writer, value) }
  writer.bytes()
}

fn read_back(values: [Int]) -> List<Int> {
  var reader = Reader(written(values)), numbers = Numbers {}
  List.filled_by(values.size, _ => numbers.code_signed(edit reader, 0))
}

test "numbers read back" (values: List<Int>) { expect read_back(values) == values }

test "numbers of every width read back" {
  var values: List<Int> = [Int.min_value(), Int.max_value()]
  for shift in 0..63 { values.extend([1 << shift, (1 << shift) - 1, -(1 << shift)]) }
  expect read_back(values) == values
}

test "a number that keeps coming is nearly free" { expect written(List.filled(1000, 3)).size <= 8 }

test "odds never reach certainty" {
  var odds = Odds {}
  value = each(true, false)
  for _ in 0..5000 { odds.learn(value) }
  expect margin <= odds.chance <= (1 << 16) - margin
}
