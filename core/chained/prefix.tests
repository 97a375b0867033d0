test "every string of bits starts with one codeword" (counts: List<u32>) {
  weights = [0, 1] + counts.first_items(62).map(count => Int(count))
  code = codewords(weights, 6)
  var table = [-1; 64]
  fill_table(edit table, code, symbol => symbol)
  expect not table.has(-1)
  for symbol, codeword in code {
    expect table.count(entry => entry == symbol) == 64 >> Int(codeword.width)
  }
}

test "commoner symbols get shorter codewords, up to the limit" {
  weights = [8, 1, 64, 2, 32, 1, 16, 4]
  expect codewords(weights, 8).map(codeword => Int(codeword.width)) == [4, 7, 1, 6, 2, 7, 3, 5]
  expect codewords(weights, 3).all(codeword => codeword.width == 3)
}

// A forger chooses which tokens the reader counts, and Fibonacci's numbers make the deepest tree.
test "the most lopsided weights still fill the table" {
  var weights: List<Int> = [1, 1]
  for at in 2..60 { weights.push(weights[at - 1] + weights[at - 2]) }
  weights.grow_to(377, each(0, 1, max_weight))
  var table = [-1; 4096]
  fill_table(edit table, codewords(weights, 12), symbol => symbol)
  expect Set.of(table) == Set.of(List.filled_by(377, symbol => symbol))
}
