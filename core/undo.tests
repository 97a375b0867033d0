type Request = change(u8, u8, Text) | type_on(Text) | seal | wind(u8)

test "winding and copying agree with a list of texts" (start: Text, requests: List<Request>) {
  var log = UndoLog(Project.of(Document(start))), text = copy start.bytes, cursor = 0
  var sealed: List<(Int, List<u8>)> = [(0, text)]
  for request in requests {
    log.wind(log.count())
    (from, to, added) = match request {
      :change(at, size, new) => {
        first = at % (text.size + 1)
        (first, min(first + size % 4, text.size), new)
      }
      :type_on(new) => (cursor, cursor, new)
      :seal => {
        log.seal()
        sealed.push((log.count(), text))
        continue
      }
      :wind(pick) => {
        (count, expected) = sealed[pick % sealed.size]
        expect is_just(log.copy_after(count, 1), expected)
        log.wind(count)
        expect is_just(log.project.document, expected)
        continue
      }
    }

    log.change(from, to, added)
    (text, cursor) = (concat([text[..from], added, text[to..]]), from + added.size)
    expect is_just(log.project.document, text)
  }
}

test "a stretch of typing is one change, unless it's sealed partway" {
  var log = UndoLog(Project.of(Document("ab")))
  for at in 1..4 { log.change(at, at, "x") }
  expect log.count() == 1
  log.seal()
  log.change(4, 4, "y")
  expect log.count() == 2
  log.wind(1)
  expect log.project.document.text() == "axxxb"
}

fn is_just(document: Document, text: [u8]) -> Bool {
  document.size() == text.size and document.has_at(0, text)
}

test "a copy of a file that isn't open leaves out the open one's changes" {
  var project = Project.of(Document("ab"))
  project.replace_in(2, 0, 0, "cd")
  var log = UndoLog(project)
  log.change(0, 1, "xyz")
  expect log.copy_after(0, 1).text() == "ab" and log.copy_after(0, 2).text() == "cd"
}
