test "edit sites move with the text, and typing on continues one" {
  var jumps = Jumps()
  jumps.note_edit(50, 50, 1)
  jumps.note_edit(51, 51, 1)
  jumps.note_edit(10, 10, 5)
  expect jumps.sites[..3] == [15, 57, 0]
  jumps.note_edit(56, 57, 0)
  expect jumps.sites[..3] == [56, 15, 0]
  jumps.note_edit(12, 60, 0)
  expect jumps.sites[..3] == [12, 12, 0]
}
