// Runs long random sessions through the built code, beside a plain Text, and then forges their
// recordings. They reach what short ones don't: full blocks, new codes, and the ends of chains.
//
//   random [SESSIONS]
import crc
import random
import replaypack { Action, Event, Packer, Player, Selection }

const gradebook: Str = embed "../bench/gradebook.py"
const max_size = 1 << 22

// A state is the checksum of a text, and its selection.
type State = (u32, Selection)

type Editor {
  rng: random.Rng,
  text: Text,
  selection: Selection = Selection {},
  time: Int = 0,
  tick: Int,
  events: List<Event> = [],
  states: List<State>,
}

fn main() {
  for seed in 0..(Env.args().first()?.to_int() else 17) {
    var rng = random.new(seed)
    start = gradebook.repeat(40).first_bytes(rng.below(1 << (seed % 17)))
    editor = session(start, seed)
    recording = pack(start, editor, edit rng)
    scrub(recording, editor.events, editor.states, edit rng)
    for _ in 0..30 { try_forgery(recording, edit rng) }
  }
}

fn session(start: Str, seed: Int) -> Editor {
  states: List<State> = [(crc.crc32(0, start), Selection {})]
  var editor = Editor { rng: random.new(seed), text: start, tick: [1, 16, 1000][seed % 3], states }
  for _ in 0..editor.rng.below(600) { editor.gesture() }
  editor
}

fn Editor.gesture(edit self) {
  head = @selection.head
  (from, to) = (@boundary(head - @distance()), @boundary(head + @distance()))
  match @rng.below(20) {
    0..=4 =>
      @type_keys(gradebook.last_bytes(@rng.below(gradebook.size)).first_bytes(@distance() % 400))
    5 => @type_keys("größe 合計 🐍".first_bytes(@rng.below(20)))
    6..=9 => {
      for _ in 0..(if @rng.chance(0.02) { 300 } else { @rng.below(9) }) {
        @add(:delete(@boundary(@selection.head - 1), @selection.head))
      }
    }
    10 => @add(:insert(head, "{["\n", "\r\n", "é"][@rng.below(3)]}{" ".repeat(@rng.below(30))}"))
    11 => @add(:select(from, from))
    12 => @add(:select(to, to))
    13 => @add(:select(@selection.anchor, [from, head, to][@rng.below(3)]))
    14 => @add(:select(to, from))
    15 => @add(:delete([from, head][@rng.below(2)], to))
    16 => @add(:delete(min(@selection.anchor, head), max(@selection.anchor, head)))
    17 => @add(:insert(to, @text[from..to]))
    18 => {
      cut = copy @text[from..to]
      @add(:delete(from, to))
      @add(:insert(from, if @rng.chance(0.5) { cut } else { "{cut}#{cut}" }))
    }
    else => @add(:insert(from, @rng.bytes(@distance()).utf8_lossy()))
  }
}

fn Editor.distance(edit self) -> Int { @rng.below(1 << @rng.below(14)) }

fn Editor.boundary(self, rough: Int) -> Int { @text.first_bytes(max(rough, 0)).size }

fn Editor.type_keys(edit self, text: Str) {
  for key in text.chars { @add(:insert(@selection.head, "{key}")) }
}

fn Editor.add(edit self, take action: Action) {
  @time += @tick * (if @rng.chance(0.01) { @rng.below(200_000) - 20_000 } else { @rng.below(300) })
  @apply(action)
  @events.push(Event { time: @time, action })
  @states.push((crc.crc32(0, @text), @selection))
}

// It panics at an edit that doesn't fit.
fn Editor.apply(edit self, action: Action) {
  @selection = match action {
    :insert(at, text) => {
      @text.insert(at, text)
      Selection { anchor: at + text.size, head: at + text.size }
    }
    :delete(from, to) => {
      @text.replace_range(from, to, "")
      Selection { anchor: from, head: from }
    }
    :select(anchor, head) => Selection { anchor, head }
    else => panic("there's only one file")
  }
}

fn state_of(player: Player) -> State { (crc.crc32(0, player.document()), player.selection()) }

// Checks some autosaves on the way.
fn pack(start: Str, editor: Editor, edit rng: random.Rng) -> List<u8> {
  var packer = Packer(start, rng.below(20_000))
  checkpoint_chance = [0.0, 0.001, 0.05][rng.below(3)]
  for position, event in editor.events {
    packer.add(event)
    if rng.chance(checkpoint_chance) { packer.checkpoint() }
    if rng.chance(0.002) {
      var player = Player(packer.bytes(), max_size)
      player.seek(position)
      if player.next() != event or state_of(player) != editor.states[position + 1] {
        panic("an autosave changed event {position}")
      }
    }
  }

  packer.bytes()
}

fn scrub(recording: [u8], events: [Event], states: [State], edit rng: random.Rng) {
  replaypack.verify(recording, max_size)
  var player = Player(recording, max_size)
  for round in 0..40 {
    var position = if round == 20 { 0 } else { rng.below(events.size + 1) }
    if round % 2 == 1 and events.get(position)?.time is some(time) {
      position = events.find_where(event => event.time > time) else events.size
      player.seek_time(time)
    } else {
      player.seek(position)
    }

    for event in events[position..].first_items(if round == 20 { events.size } else { 5 }) {
      if state_of(player) != states[position] { panic("the document differs at {position}") }
      if player.next() != event { panic("replay changed event {position}") }
      position += 1
    }
  }
}

// Whatever plays has to fit the document, and whatever verifies has to seek as it plays.
fn try_forgery(recording: [u8], edit rng: random.Rng) {
  var bytes = copy recording[..recording.size - 4]
  bytes[5 + rng.below(bytes.size - 5)] ^= u8(1) << rng.below(8)
  bytes.put_le32(crc.crc32(0, bytes))
  var player = Player(bytes, max_size) catch _ { return }, seeker = copy player
  target = rng.below(player.event_count() + 1)
  seeker.seek(target) catch _ {}

  var editor = Editor { rng: random.new(0), text: player.document(), tick: 0, states: [] }
  var is_same = target == 0
  while (player.next() catch _ { none }) is some(event) {
    editor.apply(event.action)
    if player.position == target { is_same = state_of(player) == state_of(seeker) }
  }

  if player.document() != editor.text { panic("a forgery's edits don't give its document") }
  replaypack.verify(bytes, max_size) catch _ { return }
  if not is_same {
    panic("a forgery was verified, but seeks to another document")
  }
}
