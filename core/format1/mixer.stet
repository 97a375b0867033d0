// Combines several contexts' odds of one decision, and learns which contexts to trust.
//
// This is logistic mixing, as in the PAQ compressors. It uses only integers, so that a recording
// plays the same on every machine.
import ./adaptive { Odds }
import ../coder { Coder }

// A logit is ln(p / (1 - p)) in 256ths, and is kept within this much of 0.
const logit_limit = 2047

// A weight of `one` passes its input on unchanged.
const one = 1 << 16
const weight_limit = 16 * one

const chance_of_logit: [u16; 2 * logit_limit + 1] = chance_table()

// It's indexed by a chance's top 12 bits.
const logit_of_chance: List<i16> = List.filled_by(4096, top => {
  i16(
    min(chance_of_logit.partition_point(chance => chance < 16 * top + 8) - logit_limit, logit_limit)
  )
})

fn chance_table() -> [u16; 2 * logit_limit + 1] {
  step = 1_069_555_701  // e^(-1/256), with 30 bits after the point.
  var chances = [u16(0); 2 * logit_limit + 1], odds_against = 1 << 30
  for logit in 0..=logit_limit {
    chance = (1 << 46) / ((1 << 30) + odds_against)
    chances[logit_limit + logit] = u16(chance)
    chances[logit_limit - logit] = u16((1 << 16) - chance)
    odds_against = (odds_against * step) >> 30
  }

  chances
}

pub type Mixer<n> { weights: [i32; n] }

// The weights start out adding up to a little over one, since the contexts seldom fully overlap.
pub fn Mixer.new() -> Mixer<n> { Mixer { weights: [i32(one * 5 / 4 / n); n] } }

// Codes a decision by the odds at each of `slots`, and teaches them the answer.
pub inline fn Mixer.code(
  edit self,
  edit coder: any Coder,
  edit odds: [Odds],
  slots: [Int; n],
  wanted: Bool,
) -> Bool {
  proved require every slot in slots { 0 <= slot < odds.size }
  claim never panics
  claim terminates

  var logits = [0; n], sum = 0
  for input in 0..n {
    logits[input] = Int(logit_of_chance[odds[slots[input]].chance >> 4])
    sum += logits[input] * Int(@weights[input])
  }

  chance = Int(chance_of_logit[(sum >> 16).clamp(-logit_limit, logit_limit) + logit_limit])
  value = coder.bit(chance, wanted)
  error = (Int(value) << 16) - chance
  for input in 0..n {
    change = (logits[input] * error + (1 << 14)) >> 15
    @weights[input] = i32((Int(@weights[input]) + change).clamp(-weight_limit, weight_limit))
    odds[slots[input]].learn(value)
  }

  value
}

// Codes a number of `bits` bits, from the highest down. Each of `trees` is the first of 2^bits
// odds.
pub inline fn Mixer.code_tree(
  edit self,
  edit coder: any Coder,
  edit odds: [Odds],
  trees: [Int; n],
  bits: Int,
  wanted: Int,
) -> Int {
  proved require 0 <= bits <= 8, every tree in trees { 0 <= tree <= odds.size - (1 << bits) }
  claim 0 <= result < 1 << bits
  claim never panics
  claim terminates

  var node = 1
  for shift in reverse 0..bits {
    invariant 1 << (bits - shift) <= node < 2 << (bits - shift)

    var slots = [0; n]
    for input in 0..n { slots[input] = trees[input] + node }
    node = 2 * node + Int(@code(edit coder, edit odds, slots, (wanted >> shift) & 1 == 1))
  }

  node - (1 << bits)
}
