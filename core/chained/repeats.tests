import random

test "repeats rebuild their text" (seed: u32, texts: List<List<u8>>) {
  var rng = random.new(seed), index = Index(), history = List<u8>()
  phrases = List.filled_by(6, size => rng.bytes(1 + 25 * size))
  for picks in texts {
    text = picks.flat_map(pick => phrases[pick % 6])
    var rebuilt = List<u8>()
    for repeat in index.repeats(history, text) {
      rebuilt.extend(text[rebuilt.size..repeat.offset])
      for at in repeat.source..repeat.source + repeat.size {
        rebuilt.push(if repeat.seen is :in_history { history[at] } else { rebuilt[at] })
      }
    }

    expect text.starts_with(rebuilt)
    history.extend(text)
  }
}

test "a repeat is found whole, wherever it starts and however much comes before it" {
  var rng = random.new(1), index = Index()
  history = rng.bytes(600)
  (from, before) = (each(0..16), each(3, 5000))
  expect index.repeats(history, rng.bytes(before) + history[from..500])
    == [Repeat { offset: before, size: 500 - from, source: from, seen: :in_history }]
}

test "a run refers to itself" {
  var index = Index()
  expect index.repeats([], "ab".repeat(500))
    == [Repeat { offset: 2, size: 998, source: 0, seen: :in_itself }]
}
