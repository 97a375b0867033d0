test "every string of bits starts with one codeword" (counts: List<u32>) {
  weights = [0, 1] + counts.first_items(62).map(count => Int(count))
  code = codewords(weights, 6)
  var table = [-1; 64]
  fill_table(edit table, code, symbol => symbol)
  expect not table.has(-1)
  for symbol, codeword in code {
    expect table.count(entry => entry == symbol) == 64 >> Int(codeword.width)
  }
}

test "commoner symbols get shorter codewords, up to the limit" {
  weights = [8, 1, 64, 2, 32, 1, 16, 4]
  expect codewords(weights, 8).map(codeword => Int(codeword.width)) == [4, 7, 1, 6, 2, 7, 3, 5]
  expect codewords(weights, 3).all(codeword => codeword.width == 3)
}
