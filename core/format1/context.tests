fn after(text: Str) -> Context { Context.at(Document(text), text.size) }

test "a word is the same word wherever it's typed" {
  expect after("x = tot").word == after("print(tot").word
  expect after("tot").word != after("top").word
  expect after("tot ").word == 0 and after("tot ").previous_word == after("tot").word
}

test "an indent is measured against the last line that had code" {
  level = after("a\n").indent_shape()
  expect after("    a\n\n    ").indent_shape() == level
  expect after("    a\r\n\r\n    ").indent_shape() == level
  expect after("    a\n  ").indent_shape() != level
  expect after("if a:\r\n").indent_shape() == after("  f(\n  ").indent_shape()
  expect after("if a:\n").indent_shape() != level
}
