import system { FakeLog, FakeStdout }

test "the demo finds the mistake that was later erased" {
  var stdout = FakeStdout.new()
  code = with Console = edit stdout, Log = FakeLog.new() { main() }
  expect code == 0
  printed = stdout.out.utf8_lossy()
  expect printed.starts_with("Refused: position 9999 is outside a document of 113 bytes\n")
  expect printed.contains("stuck here for 48 s:\ndef average")
  expect printed.contains("total = score\n\nThey handed in:") and printed.contains("total += score")
}
