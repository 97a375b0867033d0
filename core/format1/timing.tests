import random
import ../coder { Reader, Writer }

fn written(times: [Int]) -> List<u8> {
  var writer = Writer(), timing = Timing()
  for at, time in times { _ = timing.code(edit writer, at % 2, time) }
  writer.bytes()
}

fn read_back(times: [Int]) -> List<Int> {
  var reader = Reader(written(times)), timing = Timing()
  List.filled_by(times.size, at => timing.code(edit reader, at % 2, 0))
}

fn after_pauses(pause: fn(Int) -> Int) -> List<Int> {
  var time = 1_800_000_000_000
  List.filled_by(1000, at => {
    time += pause(at)
    time
  })
}

test "any times read back, on a tick or off it" (ticks: List<i16>, tick: u16, others: List<Int>) {
  times = ticks.map(count => Int(count) * Int(tick)) + others
  expect read_back(times) == times
}

test "a coarse clock costs no more than a fine one with the same readings" {
  var rng = random.new(1)
  times = after_pauses(_ => 4 + rng.below(12))
  expect written(times.map(time => 1000 * time)).size <= written(times).size + 12
}

test "each class of event has its own rhythm" {
  expect written(after_pauses(at => if at % 2 == 0 { 0 } else { 33 })).size < 30
}
