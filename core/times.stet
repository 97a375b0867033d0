// The times of a tape's events, kept as the pauses between them.
import ./block { block_size }

must only panic explicitly

// This stands for a pause that's in `long_pauses`.
const long_pause: u16 = 0xffff

// Where a reader is after some events: the last one's time, and how many had long pauses.
pub data Place { time: Int, long_count: Size }

// The same for proofs, with the latest time of any event up to there.
pub spec data Tick { time: Int, long_count: Int, latest: Int }

pub type Times {
  pauses: List<u16> = [],
  long_pauses: List<u64> = [],

  // The last event's time, and the latest time of any event up to there.
  pub readonly last_time: Int = 0,
  pub readonly latest_time: Int,

  // ticks[n] is the clock after n events.
  pub readonly ticks: ProofOnly<List<Tick>>,
}
  claim @ticks.size == @pauses.size + 1
  claim every i in 0..@pauses.size { leads_to(@ticks[i], @pauses[i], @ticks[i + 1], @long_pauses) }
  claim @ticks[@pauses.size]
    == (Tick { time: @last_time, long_count: @long_pauses.size, latest: @latest_time })

spec fn leads_to(before: Tick, pause: u16, after: Tick, long_pauses: [u64]) -> Bool {
  0 <= before.long_count
    and after.long_count == before.long_count + (if pause == long_pause { 1 } else { 0 })
    and after.long_count <= long_pauses.size
    and after.time == wrapped(
      before.time + if pause == long_pause { long_pauses[before.long_count] } else { pause }
    )
    and after.latest == max(before.latest, after.time)
}

// The Int that's the same modulo 2^64.
pub spec fn wrapped(time: Int) -> Int { (time + (1 << 63)).floor_mod(1 << 64) - (1 << 63) }

pub spec fn Place.is_at(self, tick: Tick) -> Bool {
  @time == tick.time and @long_count == tick.long_count
}

spec fn Tick.then(self, time: Int, long_count: Int) -> Tick {
  Tick { time, long_count, latest: max(@latest, time) }
}

// `latest_time` is the latest time of any event that came before these.
pub fn Times.new(latest_time: Int) -> Times {
  claim result.size() == 0 and result.latest_time == latest_time

  Times { latest_time, ticks: proof_only([Tick { time: 0, long_count: 0, latest: latest_time }]) }
}

pub fn Times.size(self) -> Size { @pauses.size }

pub fn Times.end(self) -> Place { Place { time: @last_time, long_count: @long_pauses.size } }

// About how many bytes they take.
pub fn Times.footprint(self) -> Int { 2 * @pauses.size + 8 * @long_pauses.size }

// Drops all the events, and goes on from the last one's time.
pub fn Times.forget(edit self) {
  claim @size() == 0

  @pauses.clear()
  @long_pauses.clear()
  @ticks = proof_only([Tick { time: @last_time, long_count: 0, latest: @latest_time }])
}

// Adds an event for each pause, up to the first that's later than `limit`.
pub inline fn Times.add(edit self, pauses: [u64], limit: Int) {
  spec start = old @size()

  proved require pauses.size <= block_size
  claim start <= @size() <= start + pauses.size and (old @ticks).is_prefix_of(@ticks)
  claim every i in start..@size() {
    @ticks[i + 1].time == wrapped(@ticks[i].time + pauses[i - start]) <= limit
  }

  claim @size() == start + pauses.size or wrapped(@last_time + pauses[@size() - start]) > limit

  var all_bits = u64(0), total = u64(0)
  for done, pause in pauses {
    invariant if all_bits <= long_pause {
      (every i in 0..done { pauses[i] < long_pause })
        and total == pauses[..done].sum()
        and total <= long_pause * done
    }

    all_bits |= pause | (pause +% 1)
    total = total +% pause
  }

  // Usually the pauses are all short, so the last event is the latest.
  end_time = @last_time +% Int.wrap(total)
  if all_bits <= u64(long_pause) and @last_time <= end_time <= limit and pauses.size > 0 {
    for done, pause in pauses {
      invariant @pauses.size == start + done and @ticks.size == @pauses.size + 1
      invariant @ticks[start + done].time == @last_time + pauses[..done].sum()
      invariant @ticks[start + done].long_count == @long_pauses.size
      invariant @ticks[start + done].latest
        == if done == 0 { @latest_time } else { max(@latest_time, @ticks[start + done].time) }

      prove pauses[..done + 1].sum() <= pauses.sum()
      spec last = @ticks[@pauses.size]
      @ticks = proof_only(@ticks + [last.then(last.time + pause, last.long_count)])
      @pauses.push(u16.wrap(pause))
    }

    (@last_time, @latest_time) = (end_time, max(@latest_time, end_time))
    return
  }

  for done, pause in pauses {
    invariant @size() == start + done and (old @ticks).is_prefix_of(@ticks)

    if @last_time +% Int.wrap(pause) > limit { return }
    @push(pause)
  }
}

inline fn Times.push(edit self, pause: u64) {
  claim @size() == old @size() + 1 and (old @ticks).is_prefix_of(@ticks)
  claim @last_time == wrapped(old @last_time + pause)

  time = @last_time +% Int.wrap(pause)
  if pause >= u64(long_pause) { @long_pauses.push(pause) }
  @ticks = proof_only(@ticks + [@ticks[@pauses.size].then(time, @long_pauses.size)])
  @pauses.push(u16(min(pause, u64(long_pause))))
  (@last_time, @latest_time) = (time, max(@latest_time, time))
}

// Moves a place past the event at an index.
pub inline fn Times.pass_one(self, edit place: Place, index: Size) {
  proved require index < @size() and place.is_at(@ticks[index])
  claim place.is_at(@ticks[index + 1])

  pause = @pauses[index]
  if pause == long_pause {
    place.time = place.time +% Int.wrap(@long_pauses[place.long_count])
    place.long_count += 1
  } else {
    place.time = place.time +% Int(pause)
  }
}

// Moves a place past the events from one index up to another.
pub inline fn Times.pass(self, edit place: Place, from: Size, to: Size) {
  spec start = old place

  proved require from <= to <= @size() and start.is_at(@ticks[from])
  claim place.is_at(@ticks[to])

  var total = 0, long_count = 0
  for done, pause in @pauses[from..to] {
    invariant @ticks[from + done].long_count == start.long_count + long_count
    invariant @ticks[from + done].time == wrapped(
      start.time
        + total
        + @long_pauses[start.long_count..][..long_count].sum()
        - long_pause * long_count
    )

    total = total +% Int(pause)
    long_count += Int(pause == long_pause)
  }

  place.time = place.time +% total
  for done, pause in @long_pauses[place.long_count..][..long_count] {
    invariant place.time == wrapped(
      start.time + total + @long_pauses[start.long_count..][..done].sum() - long_pause * done
    )

    place.time = place.time +% Int.wrap(pause) -% Int(long_pause)
  }

  place.long_count += long_count
}

// The index of the first event that's later than `limit`, or the size if none is. The search starts
// at a place that has none before it.
pub fn Times.first_later(self, start: Place, from: Size, limit: Int) -> Size {
  proved require from <= @size() and start.is_at(@ticks[from]) and @ticks[from].latest <= limit
  claim from <= result <= @size() and @ticks[result].latest <= limit
  claim result == @size() or @ticks[result + 1].time > limit

  var place = start
  for index in from..@pauses.size {
    @pass_one(edit place, index)
    if place.time > limit { return index }
  }

  @pauses.size
}
