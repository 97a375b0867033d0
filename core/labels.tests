type Request = add(u8, Label) | wind(u8) | forget

test "winding agrees with a list of versions" (requests: List<Request>) {
  var log = LabelLog(Shelf()), versions: List<List<Label>> = [List.filled(4, blank)], count = 0
  for request in requests {
    var last = copy versions[versions.size - 1]
    match request {
      :add(pick, label) => {
        log.add(pick % 4, label)
        last[pick % 4] = label
        versions.push(last)
      }
      :wind(pick) => {
        count = pick % versions.size
        log.wind(count)
      }
      :forget => {
        log.forget()
        (versions, count) = ([last], 0)
      }
    }

    for slot, label in versions[count] { expect log.label_in(slot) == label }
  }
}
