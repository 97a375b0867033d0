const sample = "def total(xs):\r\n    größe = 0\r\n\n\tfor x in xs: go(x)\n  end\n"

test "every route leads where it should" {
  document = Document(sample)
  goal: Size? = each(none, some(0), some(7), some(100))
  for from in 0..=sample.size {
    for to in 0..=sample.size {
      expect destination(document, from, route_between(document, from, to, goal), goal) == to
    }
  }
}

test "a jump is described as the key that makes it" {
  document = Document("one two\r\n  three\nx\nfour five six\n")
  expect route_between(document, 1, 3, none) == Route { way: :word_right }
  expect route_between(document, 1, 7, none) == Route { way: :line_end }
  expect route_between(document, 4, 13, none) == Route { way: :same_column, lines: 1 }
  expect route_between(document, 13, 18, none) == Route { way: :same_column, lines: 1 }
  expect route_between(document, 18, 23, 4) == Route { way: :same_column, lines: 1 }
  expect route_between(document, 30, 11, none) == Route { way: :line_indent, lines: -2 }
  expect route_between(document, 30, 5, none) == Route { way: :column, lines: -3, amount: 5 }
  expect route_between(document, 5, 33, none) == Route { way: :document_end }
}

test "a far jump, or one into a very long line, is an offset" {
  document = Document("a\n{"b".repeat(70_000)}")
  expect route_between(document, 0, 500, none) == Route { way: :offset, amount: 500 }
  expect route_between(document, 60_000, 1, none) == Route { way: :offset, amount: -59_999 }
}
