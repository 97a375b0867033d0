type Difference = Int where -(1 << 56) <= it <= 1 << 56

// Checks that the numbers read back too.
fn size_of(numbers: [Int]) -> Int {
  var writer = SymbolWriter(), widths = Shares()
  for number in numbers { _ = code_signed(edit writer, edit widths, number) }
  var reader = SymbolReader(writer.symbol_bytes(), writer.digit_bytes())
  widths = Shares()
  for number in numbers { expect code_signed(edit reader, edit widths, 0) == number }
  expect not reader.is_lost()
  writer.symbol_bytes().size + writer.digit_bytes().size
}

test "numbers read back" (numbers: List<Difference>) { _ = size_of(numbers.map(each => Int(each))) }

test "numbers of every width read back" {
  var numbers = List<Int>()
  for shift in 0..=56 {
    numbers.extend([1 << shift, (1 << shift) - 1, -(1 << shift)])
  }

  _ = size_of(numbers)
}

test "a number that keeps coming is nearly free" { expect size_of(List.filled(1000, 0)) <= 4 }

test "every symbol keeps a share" (runs: List<(Symbol, u8)>) {
  var shares = Shares()
  for (symbol, count) in runs {
    for _ in 0..4 * Int(count) { shares.learn(symbol) }
    expect shares.starts[0] == 0 and shares.share_of(symbol_count - 1).1 > 0
    for at in 1..symbol_count { expect shares.starts[at - 1] < shares.starts[at] }
  }
}

test "a reader of any bytes soon knows that it's lost" (symbols: List<u8>) {
  var reader = SymbolReader(symbols, [])
  for _ in 0..2 * symbols.size + 16 {
    var widths = Shares()
    _ = code_number(edit reader, edit widths, 0)
  }

  expect reader.is_lost()
}
