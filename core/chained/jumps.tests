import ./symbols { SymbolReader, SymbolWriter }

const sample = "def total(xs):\r\n    größe = 0\r\n\n\tfor x in xs: go(x)\r \n  \n  end\n"

test "every route leads where it should" {
  document = Document(sample)
  jumps = Jumps { goal: each(none, some(0), some(7), some(100)), sites: [9, 40, 0, 0, 0, 0, 0, 0] }
  for from in 0..=sample.size {
    for to in 0..=sample.size {
      expect jumps.destination(document, from, jumps.plan(document, from, to)) == to
    }
  }
}

test "a jump is described as the key that makes it" {
  document = Document("one two\r\n  three\nx\nfour five six\n")
  jumps = Jumps()
  expect jumps.plan(document, 1, 3) == Route { way: :word_right }
  expect jumps.plan(document, 4, 13) == Route { way: :line_down }
  expect Jumps { goal: 4 }.plan(document, 18, 23) == Route { way: :line_down }
  expect jumps.plan(document, 30, 7) == Route { way: :line_end, amount: -3 }
  expect jumps.plan(document, 30, 11) == Route { way: :line_indent, amount: -2 }
  expect jumps.plan(document, 5, 33) == Route { way: :document_end }
}

test "edit sites move with the text, and typing on continues one" {
  var jumps = Jumps()
  jumps.note_edit(50, 50, 1)
  jumps.note_edit(51, 51, 1)
  jumps.note_edit(10, 10, 5)
  expect jumps.sites[..3] == [15, 57, 0]
  jumps.note_edit(56, 57, 0)
  expect jumps.sites[..3] == [56, 15, 0]
  jumps.note_edit(12, 60, 0)
  expect jumps.sites[..3] == [12, 12, 0]
}

test "jumps read back" (picks: List<(Purpose, u8)>) {
  document = Document(sample)
  stops = picks.map(((purpose, pick)) => (purpose, sample.first_bytes(pick % 70).size))
  var writer = SymbolWriter(), jumps = Jumps(), at = 0
  for (purpose, to) in stops { at = jumps.code(edit writer, document, purpose, at, to) }

  var reader = SymbolReader(writer.symbol_bytes(), writer.digit_bytes())
  (jumps, at) = (Jumps(), 0)
  for (purpose, to) in stops {
    at = jumps.code(edit reader, document, purpose, at, 0)
    expect at == to
  }
}

// The packer doesn't check most routes, so one that led elsewhere would change the event.
test "every route leads where it should, in every short text" {
  letters = ["a", " ", "\r", "\n", "é"]
  first = each(letters)
  for number in 0..letters.size.pow(4) {
    text = first + List.filled_by(4, at => letters[number / 5.pow(at) % 5]).join("")
    (document, jumps) = (Document("{text}."[..text.size + number % 2]), Jumps())
    stops = List
      .filled_by(document.size() + 1, at => at)
      .filter(at => at > text.size or text.is_boundary(at))
    for from in stops {
      for to in stops {
        expect jumps.destination(document, from, jumps.plan(document, from, to)) == to
      }
    }
  }
}
