test "there's no line past either end" {
  expect line_from(Document("a\nb"), 0, each(-1, 2, Int.min_value(), Int.max_value())) is none
}
