// Texts and files for tests and scripts to edit.
import random
import replaypack { File, Packer }

pub const gradebook: Str = embed "../bench/gradebook.py"

// Random letters take 4.7 bits each, unless they've been seen before.
pub fn gibberish(size: Size, seed: Int) -> Text {
  var rng = random.new(seed)
  Text.from_chars(List.filled_by(size, _ => Char(u8(97 + rng.below(26)))))
}

// Lines of Python. As in real code, the names come up again and again, and so do a few passages.
pub fn python(size: Size, seed: Int) -> Text {
  var rng = random.new(seed), text = ""
  names = List.filled_by(200, i => gibberish(3 + i % 8, 1000 * seed + i))
  while text.size < size {
    if rng.chance(0.05) {
      text.add(copy text[rng.below(text.size + 1)..].first_bytes(80))
    }

    [a, b, c] = List.filled_by(3, _ => names[rng.below(1 + rng.below(names.size))]) else never
    text.add(match rng.below(6) {
      0 => "\ndef {a}({b}, {c}):\n"
      1 => "    for {a} in {b}.{c}():\n"
      2 => "        if {a} > {rng.below(100)}:\n"
      3 => "            {a}.append({b}[{c}])\n"
      4 => "    {a} = {b}({c}, {rng.below(1000)})\n"
      else => "    return {a}\n"
    })
  }

  text[..size]
}

// The gradebook, and then more Python.
pub fn program(size: Size) -> Text { "{gradebook}{python(size, 1)}".first_bytes(size) }

// Lines that each give a name a random number.
pub fn numbers(edit rng: random.Rng, size: Size) -> Text {
  var text = ""
  while text.size < size {
    text.add("item_{rng.below(1000)} = {rng.below(1_000_000)}\n")
  }

  text[..size]
}

// Each pair is a name and a text.
pub fn files_of(pairs: [(Str, Str)]) -> List<File> {
  pairs.map(((name, text)) => File { name, text })
}

// What a packer has now, in the order of the names, whichever file is open.
pub fn files_in(packer: Packer) -> List<File> {
  packer.names().map(name => File { name, text: packer.text_of(name) else panic("it's listed") })
}
