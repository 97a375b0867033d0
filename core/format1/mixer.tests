import random
import ../coder { Writer }

test "the tables follow the logistic curve" {
  for logit in -logit_limit..=logit_limit {
    exact = 65_536.0 / (1.0 + (F64(-logit) / 256.0).exp())
    expect (F64(chance_of_logit[logit + logit_limit]) - exact).abs() < 1.1
  }

  expect logit_of_chance.is_sorted() and Int(logit_of_chance[2048]).abs() <= 1
}

test "it learns which context tells the answer" {
  var rng = random.new(1), writer = Writer(), mixer = Mixer<2>.new(), odds = [Odds(); 4]
  for _ in 0..8000 {
    (noise, answer) = (rng.below(2), rng.below(2))
    _ = mixer.code(edit writer, edit odds, [noise, 2 + answer], answer == 1)
  }

  expect writer.bytes().size < 10
}

// Their limit is part of the format, but no saved recording reaches it.
test "the weights stop where they did when the format was released" {
  var writer = Writer(), mixer = Mixer<2>.new(), faint = [Odds(); 2]
  for round in 0..1000 {
    faint[0].learn(round % 2 == 0 or round > 994)
    faint[1].learn(round % 2 == 1 and round <= 994)
  }

  for _ in 0..300_000 {
    var odds = copy faint
    _ = mixer.code(edit writer, edit odds, [0, 1], true)
  }

  expect mixer.weights == [1 << 20, -(1 << 20)]
}
