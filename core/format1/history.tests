import random

// Rebuilds a text from its matches, as a player would.
fn add_by_matches(edit history: History, text: [u8]) -> List<Match> {
  found = history.matches(text)
  var done = 0
  for part in found {
    history.add(text[done..part.offset])
    history.repeat(part.distance, part.size)
    done = part.offset + part.size
  }

  history.add(text[done..])
  expect history.last(text.size) == text
  found
}

test "matches rebuild their text" (seed: u32, texts: List<List<u8>>) {
  var rng = random.new(seed), history = History()
  phrases = List.filled_by(6, size => rng.bytes(1 + 9 * size))
  for picks in texts {
    _ = add_by_matches(edit history, picks.flat_map(pick => phrases[pick % 6]))
  }
}

test "a repeat is found whole, wherever it starts" {
  var rng = random.new(1), history = History()
  noise = rng.bytes(200)
  history.add(noise)
  from = each(0..8)
  expect add_by_matches(edit history, concat(["new", noise[from..100]]))
    == [Match { offset: 3, size: 100 - from, distance: 203 - from }]
}

test "a run refers to itself" {
  var history = History()
  expect add_by_matches(edit history, "ab".repeat(500))
    == [Match { offset: 2, size: 998, distance: 2 }]
}

test "trimming keeps the newest text, which can still be found" {
  var rng = random.new(1), history = History { kept: 100 }
  for _ in 0..20 {
    noise = rng.bytes(90)
    _ = add_by_matches(edit history, noise)
    history.trim(0)
    expect history.size() <= 200
    expect add_by_matches(edit history, noise).sum(part => part.size) == 90
  }
}

// A saved recording may refer to the oldest byte that was kept when it was packed.
test "trimming happens at exactly the sizes that saved recordings count on" {
  (document_size, kept) = each((0, 1_048_576), (1_100_000, 1_100_000))
  var history = History()
  history.trim(document_size)
  history.add(List.filled(2 * kept, u8(0)))
  history.trim(0)
  expect history.size() == 2 * kept
  history.add([0])
  history.trim(0)
  expect history.size() == kept
}
