// Each byte's origin and place.
fn spelled_out(parts: [Part]) -> List<(Origin, Int)> {
  parts.flat_map(part => List.filled_by(part.size, at => {
    (part.origin, if part.origin is :unknown { 0 } else { part.place + at })
  }))
}

// Text that's typed comes next in the history, and a paste may be from anywhere in it.
type Addition = typed | pasted | unknown

test "it agrees with following every byte" (size: u8, picks: List<(Bool, u8, u8, Addition, u8)>) {
  var texts =
    List.filled_by(2, slot => spelled_out([Part { origin: :old_text(slot), size: size + slot }]))
  var log = EditLog(), used = 100
  for (is_second, start, length, addition, number) in picks {
    slot = Int(is_second)
    edit bytes = texts[slot]
    from = Int(start) % (bytes.size + 1)
    to = min(from + Int(length) % 20, bytes.size)
    added = match addition {
      :typed => Part { origin: :history, size: number % 8, place: used }
      :pasted => Part { origin: :history, size: number % 8, place: number }
      :unknown => Part { origin: :unknown, size: number % 8 }
    }

    log.add(Edit { slot, from, to, added })
    bytes.replace_range(from, to, spelled_out([added]))
    if addition is :typed { used += added.size }
  }

  found = log.texts(slot => size + slot)
  expect Set.of(found.map(text => text.slot)) == Set.of(log.edits.map(each => each.slot))
  for text in found { expect spelled_out(text.parts) == texts[text.slot] }
}

test "text that's added and then removed leaves one part" {
  var log = EditLog()
  log.add(Edit { slot: 1, from: 4, to: 4, added: Part { origin: :history, size: 3 } })
  log.add(Edit { slot: 1, from: 4, to: 7 })
  expect log.texts(_ => 9)[0].parts == [Part { origin: :old_text(1), size: 9 }]
}

test "the texts are in the order that recordings have always been made with" {
  (named_before, order) = each(([], [4, 2, 3, 1]), ([4], [1, 4, 2, 3]), ([2, 3], [4, 1, 2, 3]))
  var log = EditLog()
  for slot in [4, 2, 3, 1] {
    if named_before.has(slot) { log.note_naming() }
    log.add(Edit { slot, from: 0, to: 1 })
  }

  expect log.texts(_ => 1).map(text => Int(text.slot)) == order
}
