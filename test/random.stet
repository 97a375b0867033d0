// Runs long random sessions through the built code, beside a plain project, and then joins and
// forges their recordings. They reach what short ones don't: full blocks, new codes, and the ends
// of chains.
//
//   random [SESSIONS]
import crc
import random
import replaypack { Action, Event, Packer, Player }
import ../tests/model { State }
import ../tests/samples { gradebook }
import ../tests/session { Session }

const max_size = 1 << 22

// A checksum of the names, the texts, the selections and which file is open.
type Digest = u32

// Makes up a session's events.
type Typist { rng: random.Rng, session: Session, tick: Int }

fn main() {
  for seed in 0..(Env.args().first()?.to_int() else 17) {
    for file_chance in [0.0, 0.3] {
      var rng = random.new(seed)
      start = gradebook.repeat(40).first_bytes(rng.below(1 << (seed % 17)))
      events = random_session(start, seed, file_chance).events
      digests = digests_of(start, events)
      recording = pack(start, events, digests, edit rng)
      scrub(recording, events, digests, edit rng)
      check_join(joined_from_parts(start, events, edit rng), events, digests)
      for _ in 0..30 { try_forgery(recording, edit rng) }
    }
  }
}

fn random_session(start: Str, seed: Int, file_chance: F64) -> Session {
  session = Session(start, is_long: true)
  var typist = Typist { rng: random.new(seed), session, tick: [1, 16, 1000][seed % 3] }
  for _ in 0..typist.rng.below(600) {
    if typist.rng.chance(file_chance) or typist.session.now.open is none {
      typist.manage_files()
    } else {
      typist.gesture()
    }
  }

  typist.session
}

fn Typist.manage_files(edit self) {
  (name, other) = (@name(), @name())
  text = copy (@session.now.text_of(other) else "")
  part = copy text.last_bytes(@distance()).first_bytes(@distance())
  actions: List<Action> = match @rng.below(10) {
    0 | 1 => [:open(name)]
    2 => [:create(name, part)]
    3 => [:create(name, "{part}#{text}"), :open(name)]
    4 => [:rename(name, other)]
    5 => [:rename(name, "swap"), :rename(other, name), :rename("swap", other)]
    6 => [:remove(name)]
    7 => [:remove(other), :create(name, text)]
    8 => [:open(other), :open(name), :insert(0, "{part}#{part}")]
    else => [:open(name), :insert(0, part)]
  }

  for action in actions {
    if @session.now.accepts(action) { @add(action) }
  }
}

fn Typist.name(edit self) -> Text {
  number = @rng.below(7)
  if number == 0 { "main" } else { "{"größe/".repeat(5 * number - 5)}{number}.py" }
}

fn Typist.gesture(edit self) {
  head = @session.now.selection.head
  (from, to) = (@boundary(head - @distance()), @boundary(head + @distance()))
  match @rng.below(22) {
    0..=4 =>
      @type_keys(gradebook.last_bytes(@rng.below(gradebook.size)).first_bytes(@distance() % 400))
    5 => @type_keys("größe 合計 🐍".first_bytes(@rng.below(20)))
    6..=9 => {
      for _ in 0..(if @rng.chance(0.02) { 300 } else { @rng.below(9) }) {
        @add(:delete(@boundary(@session.now.selection.head - 1), @session.now.selection.head))
      }
    }
    10 => @add(:insert(head, "{["\n", "\r\n", "é"][@rng.below(3)]}{" ".repeat(@rng.below(30))}"))
    11 => @add(:select(from, from))
    12 => @add(:select(to, to))
    13 => @add(:select(@session.now.selection.anchor, [from, head, to][@rng.below(3)]))
    14 => @add(:select(to, from))
    15 => @add(:delete([from, head][@rng.below(2)], to))
    16 => @add(
      :delete(min(@session.now.selection.anchor, head), max(@session.now.selection.anchor, head))
    )
    17 => @add(:insert(to, @session.now.text[from..to]))
    18 => {
      cut = copy @session.now.text[from..to]
      @add(:delete(from, to))
      @add(:insert(from, if @rng.chance(0.5) { cut } else { "{cut}#{cut}" }))
    }
    19 => @retype(from, @boundary(min(to, from + 200)))
    20 => {
      text = copy @session.now.text
      @add(:delete(0, text.size))
      @type_keys("🐍".repeat(@rng.below(10)))
      @add(:delete(0, @session.now.text.size))
      @add(:insert(0, text))
    }
    else => @add(:insert(from, @rng.bytes(@distance()).utf8_lossy()))
  }
}

// Erases a range in deletions of any size, and types it again with a few slips.
fn Typist.retype(edit self, from: Int, to: Int) {
  text = copy @session.now.text[from..to]
  var end = to
  while end > from {
    start = max(@boundary(end - 1 - @distance() % 50), from)
    @add(:delete(start, end))
    end = start
  }

  for key in text.chars {
    head = @session.now.selection.head
    if @rng.chance(0.02) {
      @add(:insert(head, "?"))
      @add(:delete(head, head + 1))
    }

    @add(:insert(head, "{key}"))
  }
}

fn Typist.distance(edit self) -> Int { @rng.below(1 << @rng.below(14)) }

fn Typist.boundary(self, rough: Int) -> Int { @session.now.text.first_bytes(max(rough, 0)).size }

fn Typist.type_keys(edit self, text: Str) {
  for key in text.chars { @add(:insert(@session.now.selection.head, "{key}")) }
}

fn Typist.add(edit self, take action: Action) {
  pause = if @rng.chance(0.01) { @rng.below(200_000) - 20_000 } else { @rng.below(300) }
  @session.time += @tick * pause
  @session.add(action)
}

// There's one for each position, since the states themselves would be too much to keep.
fn digests_of(start: Str, events: [Event]) -> List<Digest> {
  var state = State { text: start }, digests: List<Digest> = [digest_of(state)]
  for event in events {
    state.apply(event.action)
    digests.push(digest_of(state))
  }

  digests
}

fn digest_of(state: State) -> Digest {
  var digest = crc.crc32(crc.crc32(1, state.text), "{state.open else ""} {state.selection}")
  for name, file in state.closed {
    digest +%= crc.crc32(crc.crc32(0, file.text), "{name} {file.selection}")
  }

  digest
}

fn digest_shown(player: Player) -> Digest { digest_of(State.shown_by(player)) }

// Checks some autosaves on the way.
fn pack(start: Str, events: [Event], digests: [Digest], edit rng: random.Rng) -> List<u8> {
  var packer = Packer(start, rng.below(20_000))
  checkpoint_chance = [0.0, 0.001, 0.05][rng.below(3)]
  for position, event in events {
    packer.add(event)
    if rng.chance(checkpoint_chance) { packer.checkpoint() }
    if rng.chance(0.002) {
      var player = Player(packer.bytes(), max_size)
      player.seek(position)
      if player.next() != event or digest_shown(player) != digests[position + 1] {
        panic("an autosave changed event {position}")
      }
    }
  }

  packer.bytes()
}

// Starts a new recording here and there, and joins each to those before.
fn joined_from_parts(start: Str, events: [Event], edit rng: random.Rng) -> List<u8> {
  var state = State { text: start }, packer = Packer(start), joined = packer.bytes()
  for event in events {
    if state.open is not none and rng.below(events.size) < 8 {
      joined = replaypack.join(joined, packer.bytes(), max_size)
      packer = Packer.of_files(state.files(), rng.below(20_000))
    }

    packer.add(event)
    state.apply(event.action)
  }

  replaypack.join(joined, packer.bytes(), max_size)
}

// Going backward, each seek has to trust its checkpoint.
fn check_join(recording: [u8], events: [Event], digests: [Digest]) {
  var player = Player(recording, max_size)
  for position in reverse player.checkpoints() + [events.size] {
    player.seek(position)
    if digest_shown(player) != digests[position] { panic("a join differs at {position}") }
  }

  player.seek(0)
  for position, event in events {
    if player.next() != event { panic("a join changed event {position}") }
  }

  if player.next() is not none { panic("a join added an event") }
}

fn scrub(recording: [u8], events: [Event], digests: [Digest], edit rng: random.Rng) {
  replaypack.verify(recording, max_size)
  var player = Player(recording, max_size)
  for round in 0..40 {
    var position = if round == 20 { 0 } else { rng.below(events.size + 1) }
    if round % 2 == 1 and events.get(position)?.time is some(time) {
      position = events.find_where(event => event.time > time) else events.size
      player.seek_time(time)
    } else {
      player.seek(position)
    }

    for event in events[position..].first_items(if round == 20 { events.size } else { 5 }) {
      if digest_shown(player) != digests[position] { panic("the project differs at {position}") }
      if player.next() != event { panic("replay changed event {position}") }
      position += 1
    }
  }
}

// Whatever plays has to fit the document, and whatever verifies has to seek as it plays, and join.
fn try_forgery(recording: [u8], edit rng: random.Rng) {
  var bytes = copy recording[..recording.size - 4]
  bytes[5 + rng.below(bytes.size - 5)] ^= u8(1) << rng.below(8)
  bytes.put_le32(crc.crc32(0, bytes))
  var player = Player(bytes, max_size) catch _ { return }, seeker = copy player
  target = rng.below(player.event_count() + 1)
  seeker.seek(target) catch _ {}

  var state = State.shown_by(player)
  var is_same = target == 0
  while (player.next() catch _ { none }) is some(event) {
    state.apply(event.action)
    if player.position == target { is_same = digest_shown(player) == digest_shown(seeker) }
  }

  if State.shown_by(player) != state { panic("a forgery's events don't give its project") }
  ending = Packer.of_files(state.files()).bytes()
  replaypack.verify(bytes, max_size) catch reason {
    _ = replaypack.join(bytes, ending, max_size) catch failure {
      if failure == :earlier(reason) { return }
      []
    }

    panic("a join didn't give the player's reason")
  }

  if not is_same {
    panic("a forgery was verified, but seeks to another project")
  }

  var joined = Player(replaypack.join(bytes, ending, max_size), max_size)
  joined.seek(player.event_count())
  if State.shown_by(joined) != state { panic("a join changed a forgery's project") }
}
