import ./pieces { Source }

// Each byte's source and place.
fn spelled_out(pieces: [Piece]) -> List<(Source, Int)> {
  pieces.flat_map(piece => List.filled_by(piece.size, at => {
    (piece.source, if piece.source is :fresh { 0 } else { piece.place + at })
  }))
}

test "it agrees with following every byte" (size: u8, picks: List<(u8, u8, Source, u8)>) {
  var bytes = spelled_out([Piece { source: :document, size }]), edits = List<Edit>(), used = 100
  for (start, length, source, added) in picks {
    from = Int(start) % (bytes.size + 1)
    to = min(from + Int(length) % 20, bytes.size)
    piece = Piece { source, size: added % 8, place: added }
    edits.push(Edit { from, to, piece })
    bytes.replace_range(from, to, spelled_out([
      match source {
        :fresh => Piece { source: :history, size: piece.size, place: used }
        :history => piece
        else => Piece { source: :fresh, size: piece.size }
      },
    ]))
    if source is :fresh { used += piece.size }
  }

  expect spelled_out(origins(size, 100, edits)) == bytes
}

test "text that's added and then removed leaves one piece" {
  added = Edit { from: 4, to: 4, piece: Piece { source: :fresh, size: 3 } }
  removed = Edit { from: 4, to: 7, piece: Piece { source: :fresh, size: 0 } }
  expect origins(9, 0, [added, removed]) == [Piece { source: :document, size: 9 }]
}
