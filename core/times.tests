// These are on each side of what fits in the short list, and of what wraps the clock around.
type Pause = short(u8) | nearly_long | long | longer(u32) | back(u8) | any(u64)

fn pause_of(pause: Pause) -> u64 {
  match pause {
    :short(n) => n
    :nearly_long => 0xfffe
    :long => 0xffff
    :longer(n) => n
    :back(n) => u64(0) -% u64(n)
    :any(n) => n
  }
}

test "times come back as their pauses add up" (blocks: List<List<Pause>>, limit: Int) {
  var times = Times(Int.min_value()), plain: List<Int> = [0]
  start = times.end()
  for block in blocks {
    pauses = block.first_items(block_size).map(pause_of)
    times.add(pauses, Int.max_value())
    for pause in pauses { plain.push(plain[plain.size - 1] +% Int.wrap(pause)) }
  }

  for count, time in plain {
    var place = copy start
    times.pass(edit place, 0, count)
    expect place.time == time
  }

  expect times.first_later(start, 0, limit)
    == (plain[1..].find_where(time => time > limit) else plain.size - 1)
}

test "adding stops before the first event that's too late" {
  var times = Times(Int.min_value())
  times.add([10, 10, 1, 0], 20)
  expect times.size() == 2 and times.latest_time == 20
}
