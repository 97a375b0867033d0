import random

type Decision = bit(Chance, Bool) | below(Count, u16)

// Codes the decisions, and returns whether each came back as it was given.
fn code_all(edit coder: any Coder, decisions: [Decision]) -> Bool {
  for decision in decisions {
    is_same = match decision {
      :bit(chance, value) => coder.bit(chance, value and coder.is_writing()) == value
      :below(count, number) => {
        value = Int(number) % count
        coder.below(count, if coder.is_writing() { value } else { 0 }) == value
      }
    }

    if not is_same { return false }
  }

  not coder.has_overrun()
}

fn written(decisions: [Decision]) -> List<u8> {
  var writer = Writer()
  _ = code_all(edit writer, decisions)
  writer.bytes()
}

fn reads_back(decisions: [Decision]) -> Bool {
  var reader = Reader(written(decisions))
  code_all(edit reader, decisions)
}

test "what's written reads back" (decisions: List<Decision>) { expect reads_back(decisions) }

// Decisions at the top of the range make runs of 0xff, which a carry then has to cross.
test "long runs of extreme decisions read back" (seed: u32) {
  var rng = random.new(seed)
  choices: List<Decision> = [
    :bit(1, true),
    :bit(65_535, false),
    :bit(1, false),
    :below(65_536, 65_535),
    :below(3, 1),
  ]
  expect reads_back(List.filled_by(300, _ => choices[rng.below(choices.size)]))
}

test "a decision costs what its chance says" {
  expect written([]).is_empty()
  expect written(List.filled(8000, Decision.bit(32_768, false))).size == 1000

  // Each of these is worth 0.0227 bits.
  expect 22 <= written(List.filled(8000, Decision.bit(1024, false))).size <= 24
}

test "a reader notices when it has run out" {
  var reader = Reader([1, 2, 3])
  for _ in 0..8 { _ = reader.below(256, 0) }
  expect reader.has_overrun()
}
