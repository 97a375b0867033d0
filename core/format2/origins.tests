import ./pieces { Source }

// Each byte's source and place.
fn spelled_out(pieces: [Piece]) -> List<(Source, Int)> {
  pieces.flat_map(piece => List.filled_by(piece.size, at => {
    (piece.source, if piece.source is :fresh { 0 } else { piece.place + at })
  }))
}

test "it agrees with following every byte" (size: u8, picks: List<(Bool, u8, u8, Source, u8)>) {
  var texts =
    List.filled_by(2, slot => spelled_out([Piece { source: :document, size: size + slot }]))
  var edits = List<Edit>(), used = 100
  for (is_second, start, length, source, added) in picks {
    slot = Int(is_second)
    edit bytes = texts[slot]
    from = Int(start) % (bytes.size + 1)
    to = min(from + Int(length) % 20, bytes.size)
    piece = Piece { source, size: added % 8, place: added }
    edits.push(Edit { slot, from, to, piece })
    bytes.replace_range(from, to, spelled_out([
      match source {
        :fresh => Piece { source: :history, size: piece.size, place: used }
        :history => piece
        else => Piece { source: :fresh, size: piece.size }
      },
    ]))
    if source is :fresh { used += piece.size }
  }

  found = origins(slot => size + slot, 100, edits)
  for slot, bytes in texts {
    if edits.any(each => each.slot == slot) { expect spelled_out(found[slot]) == bytes }
  }
}

test "text that's added and then removed leaves one piece" {
  added = Edit { slot: 1, from: 4, to: 4, piece: Piece { source: :fresh, size: 3 } }
  removed = Edit { slot: 1, from: 4, to: 7, piece: Piece { source: :fresh, size: 0 } }
  expect origins(_ => 9, 0, [added, removed])[1] == [Piece { source: :document, size: 9 }]
}
