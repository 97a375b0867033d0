import random
import ./symbols { SymbolReader, SymbolWriter }

test "a text of every kind of piece reads back" {
  var rng = random.new(1), history = rng.bytes(300), index = Index(), pieces = List<Piece>()
  document = Document("{"a".repeat(30)}the document{"b".repeat(30)}")
  var project = Project.of(document)
  project.apply(:create("other", "another file"))
  var writing = Pieces(), reading = Pieces(), used = history.size
  writing.deletions.note(document, 0, 33)
  reading.deletions.note(document, 0, 33)
  start = "{"a".repeat(20)}document"
  pieces.push(writing.find(project, 0, start[..20]) else panic("it was deleted"))
  pieces.push(writing.find(project, 0, start[20..]) else panic("it's in the document"))
  rest = history[100..200] + rng.bytes(7).repeat(40)
  plan(edit index, edit history, rest, start.size, edit pieces)
  pieces.push(Piece { source: :within_deletion, size: 5, place: 28 })
  pieces.push(writing.find(project, 0, "file") else panic("it's in the other file"))
  expect pieces.map(piece => piece.source)
    == [:last_deletion, :document, :history, :fresh, :itself, :within_deletion, :other_file]

  var writer = SymbolWriter()
  writing.write(edit writer, pieces)
  var reader = SymbolReader(writer.symbol_bytes(), writer.digit_bytes())
  text = concat([start, rest, "aathefile"])
  expect reading.read(edit reader, document, project, history, edit used, text.size) == text
  expect used == history.size
}

test "a piece that's outside its source is refused" {
  var writer = SymbolWriter(), writing = Pieces(), reading = Pieces(), used = 2
  writing.write(edit writer, [Piece { source: each(Source.all), size: 3 }])
  var reader = SymbolReader(writer.symbol_bytes(), writer.digit_bytes())
  expect reading.read(edit reader, Document("ab"), Project {}, "cdef", edit used, 3) fails :damaged
}
