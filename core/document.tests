test "an action that doesn't fit says why" {
  document = Document("aé")
  expect document.check(:insert(3, "x")) succeeds
  expect document.check(:insert(4, "x")) fails :outside_document(4, 3)
  expect document.check(:insert(-1, "x")) fails :outside_document(-1, 3)
  expect document.check(:delete(0, 2)) fails :inside_character(2)
  expect document.check(:delete(1, 0)) fails :backward_range(1, 0)
  expect document.check(:select(3, 0)) succeeds
  expect document.check(:select(0, Int.max_value())) fails :outside_document(_, 3)
}

test "the cursor follows an edit" {
  var document = Document("hello")
  document.apply(:select(4, 1))
  expect document.selection == Selection { anchor: 4, head: 1 }
  document.apply(:delete(1, 4))
  expect document.selection == Selection { anchor: 1, head: 1 }
  document.apply(:insert(1, "é"))
  expect document.selection == Selection { anchor: 3, head: 3 }
  expect document.text() == "héo"
}

test "it agrees with a plain text" (start: Text, replacements: List<(u8, u8, Text)>) {
  var document = Document(start), plain = copy start
  for (first, second, text) in replacements {
    from = plain.first_bytes(Int(first) % (plain.size + 1)).size
    to = plain.first_bytes(from + Int(second) % 8).size
    document.apply(:delete(from, to))
    document.apply(:insert(from, text))
    plain.replace_range(from, to, text)
    expect document.text() == plain
  }
}

test "lines and text are found on both sides of the gap" {
  text = "ab\n\ncde\nf"
  var document = Document(text)
  gap = each(0..=text.size)
  document.apply(:insert(gap, "\n\n"))
  document.apply(:delete(gap, gap + 2))
  expect List.filled_by(10, at => document.line_start(at)) == [0, 0, 0, 3, 4, 4, 4, 4, 8, 8]
  expect List.filled_by(10, at => document.line_break(at)) == [2, 2, 2, 3, 7, 7, 7, 7, 9, 9]
  for from in 0..=text.size {
    for to in from..=text.size {
      for wanted in ["b\n\ncd", "\nf", "ba", "\n"] {
        expect document.find(wanted, from, to)
          == text[from..to].find_bytes(wanted).map(at => from + at)
      }
    }
  }
}

test "the nth line break is found as a plain search would" (sizes: List<u8>, gap: u16, at: u16) {
  text = sizes.map(size => "x".repeat(size % 50)).join("\n")
  var document = Document(text)
  document.replace(gap % (text.size + 1), gap % (text.size + 1), "\n\n")
  document.replace(gap % (text.size + 1), gap % (text.size + 1) + 2, "")
  from = at % (text.size + 1)
  breaks = [-1] + text.bytes.find_all_bytes("\n")
  (before, after) = (breaks.filter(each => each < from), breaks.filter(each => each >= from))
  for n in 1..breaks.size + 2 {
    expect document.break_before(from, n) == before.get(before.size - n)
    expect document.break_after(from, n) == after.get(n - 1)
  }

  expect document.count_breaks(from, text.size) == after.size
  expect document.has_break(from, text.size) == (after.size > 0)
}

test "trimming gives up the room that a large deletion left" {
  var document = Document("ab".repeat(5000))
  document.apply(:delete(1, 9999))
  document.trim()
  expect document.buffer.size == 2 and document.text() == "ab" and document.selection.head == 1
}
