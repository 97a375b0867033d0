// Sessions that go to the limits of the formats. Their text is repetitive, so that recordings of
// them are small enough to keep. Those recordings are never made again, so a session here can't
// change. To reach another limit, add a session.
//
// It saves them in the format that the packer now writes:
//
//   extremes FOLDER
import io
import random
import replaypack { Action, Event, Packer }

pub type Extreme =
  | old_pastes
  | large_document
  | long_history
  | far_jumps
  | odd_clock
  | thresholds
  | rewrites
  | second_thoughts

pub type Session {
  pub readonly events: List<Event> = [],
  pub readonly checkpoints: List<Int> = [],

  // The size of the document at its largest.
  pub readonly max_size: Size = 0,
  text: Text = "",
  head: Int = 0,
  time: Int = 0,
  rng: random.Rng = random.new(1),
}

fn main() {
  [folder] = Env.args() else panic("usage: extremes FOLDER")
  for extreme in Extreme.all {
    recording = Session(extreme).packed()
    io.save("{folder}/{extreme.name}-{recording[4]}.replay", recording)
  }
}

pub fn Session.new(extreme: Extreme) -> Session {
  var session = Session {}
  match extreme {
    :old_pastes => session.repeat_old_pastes()
    :large_document => session.edit_a_large_document()
    :long_history => session.type_a_long_history()
    :far_jumps => session.jump_around()
    :odd_clock => session.pause_oddly()
    :thresholds => session.cross_thresholds()
    :rewrites => session.rewrite()
    :second_thoughts => session.have_second_thoughts()
  }

  session
}

pub fn Session.packed(self) -> List<u8> {
  var packer = Packer(checkpoint_interval: 1 << 30)
  for position, event in @events {
    if @checkpoints.has(position) { packer.checkpoint() }
    packer.add(event)
  }

  packer.bytes()
}

// Format 1 keeps the last 1 MB of text, and lets that grow to 2 MB. Each repeat here reaches to
// within a paste of the oldest text that's kept.
fn Session.repeat_old_pastes(edit self) {
  pastes = List.filled_by(40, _ => @word(40).repeat(1500))
  for number, paste in pastes {
    @paste_and_cut(paste)
    if number == 16 { @paste_and_cut(pastes[0]) }
    if number == 17 { @paste_and_cut(pastes[10]) }
    if number == 29 { @paste_and_cut(pastes[18]) }
  }

  // It keeps more once the document has been larger than that.
  large = @word(40).repeat(40_000)
  @paste_and_cut(large)
  for paste in pastes[..12] { @paste_and_cut(paste) }
  @paste_and_cut(large[..1000])
}

// Format 2 makes each checkpoint from the one before, even if that was twice as large.
fn Session.edit_a_large_document(edit self) {
  parts = List.filled_by(4, _ => "{@word(49)}\n".repeat(8000))
  for part in parts { @insert(@text.size / 100 * 50, part) }
  @ask_for_checkpoint()
  @delete(400_000, 1_200_000)
  @ask_for_checkpoint()
  @paste_and_cut(@word(30).repeat(20_000))
  @insert(777_777, "{parts[2]}{parts[3]}")
  @select(1_500_000, 3)
  @ask_for_checkpoint()
  @delete(10, @text.size)
  @ask_for_checkpoint()
  @insert(5, "end")
}

// Format 2 remembers where words were modulo 2^16, keeps 256 of them after each byte, and makes a
// new code when the alphabet changes.
fn Session.type_a_long_history(edit self) {
  (first_paste, line) = (@word(200), "the same line once more\n")
  @insert(0, first_paste)
  for round in 0..3 {
    @insert(@head, "~{["a rare word", "another one", "another one"][round]}~")
    for _ in 0..2700 + 15 * round { @insert(@head, line) }
    @insert(@head, "~{["a rare word", "another one", "a rare word"][round]}~")
    for _ in 0..150 {
      @insert(@head, @letters_from([0x430, 0x3b1, 0x5d0][round], 6))
    }

    @ask_for_checkpoint()
    @delete(0, 100)
  }

  words = List.filled_by(300, _ => " {@word(5)}")
  for word in words + words[40..60] { @insert(@head, word) }
  @insert(@head, first_paste)
}

// Both formats describe a jump by words, lines and recent edit sites, as far as those reach.
fn Session.jump_around(edit self) {
  lines = List.filled_by(12, number => {
    "{["", "  ", "\t"][number % 3]}{"größe_".repeat(number * number / 6)} = {number}"
  })

  @insert(0, "{lines.join("\n")}\r\n{" ".repeat(70)}{"x".repeat(70)}\r\n".repeat(60))
  for size in 56..72 {
    from = (@text.find_bytes("x".repeat(70)) else panic("it was just inserted")) - 70
    for at in [from, from + size, from + 140, from + 140 - size] { @select(at, at) }
  }

  sites = List.filled_by(20, _ => @rng.below(@text.size))
  for _ in 0..700 {
    rough = match @rng.below(4) {
      0 => sites[@rng.below(sites.size)]
      1 => @text.bytes[..max(@head - @rng.below(9000), 0)].find_last('\n') else 0
      else => max(@head + @rng.below(1 << @rng.below(16)) * (2 * @rng.below(2) - 1), 0)
    }

    at = @text.first_bytes(rough + @rng.below(3)).size
    match @rng.below(5) {
      0 => @insert(at, "#")
      1 => @delete(at, @text.first_bytes(at + @rng.below(4)).size)
      2 => @select(@head, at)
      else => @select(at, at)
    }
  }
}

// Both formats fit their codes to the pauses' sizes, their spread, and the clock's tick.
fn Session.pause_oddly(edit self) {
  for round in 0..14 {
    tick = [48, 16, 1][min(round, 2)]
    for _ in 0..256 {
      middle = 1 << (round * 5 % 34)
      @time += tick * (middle + @rng.below(1 + (middle << (round % 7)) / 8))
      @insert(@head, if @rng.chance(0.8) { "e" } else { " " })
    }

    if round % 2 == 1 and round > 1 { @ask_for_checkpoint() }
  }

  for width in 0..64 {
    for step in [0, -1] {
      @time = @time +% (1 <<% width) +% step
      @select(0, 0)
    }
  }
}

// Each size here is on one side or the other of a size at which a format changes its method.
fn Session.cross_thresholds(edit self) {
  for size in 20..70 {
    (kept, next) = (@word(60), @word(size))
    @paste_and_cut(kept)
    @paste_and_cut(next)
    @paste_and_cut(if size % 2 == 0 { kept } else { next })
    @paste_and_cut(if size % 2 == 0 { next } else { kept })
  }

  for count in [1, 5, 6, 7, 15, 16, 17, 63, 64, 65, 255, 256, 257] {
    word = @word(count)
    for _ in 0..2 {
      for key in word.chars { @insert(@head, "{key}") }
      for _ in 0..count { @delete(@head - 1, @head) }
    }
  }

  for _ in 0..100 { @paste_and_cut("0123456789".repeat(300)) }
}

// Format 3 can refer to any part of the last deletion.
fn Session.rewrite(edit self) {
  @insert(0, @word(1000))
  for round in 0..30 {
    for _ in 0..5 { @insert(@rng.below(@text.size), @word(3)) }
    (text, cut) = (copy @text, @rng.below(@text.size))
    changed = if round % 3 == 0 {
      "{text[cut..]}{text[..cut]}"
    } else {
      "{text[..cut]} {text[cut..]}"
    }

    if round % 2 == 0 { @insert(text.size, changed) }
    @delete(0, text.size)
    if round % 2 == 1 { @insert(0, changed) }
    if round == 20 { @ask_for_checkpoint() }
  }
}

// Format 5 remembers a long deletion past those of up to 80 bytes. It also keeps up to 16 KB of
// those of up to 4 KB, in the document's order, and a checkpoint can pass them on.
fn Session.have_second_thoughts(edit self) {
  for size in [80, 81] {
    cut = @word(size + 100)
    @paste_and_cut(cut)
    @paste_and_cut(@word(size))
    @paste_and_cut(cut)
  }

  start = "{@word(40)}\n{@letters_from(0x430, 10)}"
  for size in [4096, 4097, 4095, 4000, 3000, 2000, 1000, 500] {
    text = "{start}{@word(20).repeat(205)}".first_bytes(size)
    @insert(0, text)
    if size < 4096 {
      for end in reverse 20..=30 { @delete(end - 1, end) }
      for _ in 0..3 { @delete(19, 20) }
    }

    if size == 3000 { @ask_for_checkpoint() }
    @delete(0, @text.size)
    if size <= 1000 { @ask_for_checkpoint() }
    for key in text.first_bytes(100).chars { @insert(@head, "{key}") }
    @delete(0, @text.size)
  }

  for _ in 0..6 {
    text = @word(40).repeat(100)
    @paste_and_cut(text)
    for key in text[..30].chars { @insert(@head, "{key}") }
  }
}

fn Session.word(edit self, size: Size) -> Text { @letters_from(Int('a'), size) }

fn Session.letters_from(edit self, first: Int, count: Size) -> Text {
  Text.from_chars(List.filled_by(count, _ => {
    Char.of(u32(first + @rng.below(17))) else panic("it's a letter")
  }))
}

fn Session.ask_for_checkpoint(edit self) { @checkpoints.push(@events.size) }

fn Session.paste_and_cut(edit self, text: Str) {
  @insert(0, text)
  @delete(0, text.size)
}

fn Session.insert(edit self, at: Int, text: Str) {
  @text.insert(at, text)
  @max_size = max(@max_size, @text.size)
  @add(:insert(at, text), at + text.size)
}

fn Session.delete(edit self, from: Int, to: Int) {
  @text.replace_range(from, to, "")
  @add(:delete(from, to), from)
}

fn Session.select(edit self, anchor: Int, head: Int) { @add(:select(anchor, head), head) }

fn Session.add(edit self, take action: Action, head: Int) {
  @events.push(Event { time: @time, action })
  @head = head
}
