import replaypack { Event, Packer }

test "a check passes, finds damage, or gives up at its deadline" {
  var packer = Packer()
  for time in 0..3 { packer.add(Event { time, action: :insert(0, "x") }) }
  (recording, now) = (packer.bytes(), Clock.monotonic())
  expect check_submission(recording, now + 2s) succeeds
  expect check_submission(recording[..recording.size - 1], now + 2s) fails Unplayable.damaged
  expect check_submission(recording, now) fails OutOfTime { events_checked: 1 }
}
