import random
import ../coder { Writer }

test "the tables follow the logistic curve" {
  for logit in -logit_limit..=logit_limit {
    exact = 65_536.0 / (1.0 + (F64(-logit) / 256.0).exp())
    expect (F64(chance_of_logit[logit + logit_limit]) - exact).abs() < 1.1
  }

  expect logit_of_chance.is_sorted() and Int(logit_of_chance[2048]).abs() <= 1
}

test "it learns which context tells the answer" {
  var rng = random.new(1), writer = Writer(), mixer = Mixer<2>.new(), odds = [Odds(); 4]
  for _ in 0..8000 {
    (noise, answer) = (rng.below(2), rng.below(2))
    _ = mixer.code(edit writer, edit odds, [noise, 2 + answer], answer == 1)
  }

  expect writer.bytes().size < 10
}
