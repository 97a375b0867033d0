type Request = set_name(u8, u8) | exchange(u8, Text)

test "it agrees with plain lists" (requests: List<Request>) {
  var shelf = Shelf(), names = List.filled(6, Text()), texts = List.filled(6, Text())
  for request in requests {
    (before, lists) = (copy shelf, names + texts)
    match request {
      :set_name(pick, letter) => {
        (slot, name) = (1 + Int(pick) % 4, ["", "a", "b", "c"][letter % 4])
        if name != "" and names.has(name) { continue }
        shelf.set_name(slot, name)
        names[slot] = name
      }
      :exchange(pick, text) => {
        slot = 1 + Int(pick) % 4
        var document = Document(text)
        shelf.exchange(slot, edit document)
        expect document.text() == texts[slot]
        texts[slot] = text
      }
    }

    for name in ["", "a", "b", "c"] {
      expect shelf.slot_of(name) == (names.find(name) else nowhere)
    }

    for slot, name in names { expect shelf.name_in(slot) == name }
    expect names[1..].find("") == shelf.vacancy() - 1
    expect shelf.size == texts.join("").size
    expect shelf.matches(before) == (lists == names + texts)
  }
}
