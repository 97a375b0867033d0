// Huffman codes, which give the commoner symbols fewer bits and are read by one lookup.

// A symbol's bits are the lowest `width` of `bits`.
pub data Codeword { bits: u16, width: Width }

pub type Width = u16 where it <= 15

// Gives every symbol a codeword, such that any string of bits starts with exactly one of them.
pub fn codewords(weights: [Int], max_width: Int) -> List<Codeword> {
  require 1 <= max_width <= 15
  require 2 <= weights.size <= 1 << max_width

  // Raising the rarest symbols' weights shortens their codewords, which are the longest.
  order = weights.sorted_indexes((a, b) => a < b)
  var floor = max(weights.sum() >> (max_width + 1), 1)
  loop {
    depths = depths_of(order.map(symbol => max(weights[symbol], floor)))
    if depths[0] <= max_width { return assigned(order, depths, max_width) }
    floor += floor / 2 + 1
  }
}

// The depth of each leaf in Huffman's tree, which never rises along weights that are in order.
fn depths_of(take sorted_weights: List<Int>) -> List<Int> {
  leaf_count = sorted_weights.size
  var weights = take sorted_weights, parents = List.filled(2 * leaf_count - 1, 0)
  var next_leaf = 0, next_branch = leaf_count
  while weights.size < parents.size {
    var total = 0
    for _ in 0..2 {
      is_leaf = next_leaf < leaf_count
        and (next_branch == weights.size or weights[next_leaf] <= weights[next_branch])
      child = if is_leaf { next_leaf } else { next_branch }
      if is_leaf { next_leaf += 1 } else { next_branch += 1 }
      parents[child] = weights.size
      total += weights[child]
    }

    weights.push(total)
  }

  var depths = List.filled(parents.size, 0)
  for node in reverse 0..parents.size - 1 { depths[node] = depths[parents[node]] + 1 }
  depths.truncate(leaf_count)
  depths
}

fn assigned(order: [Int], depths: [Int], max_width: Int) -> List<Codeword> {
  var code = List.filled(order.size, Codeword { bits: 0, width: 0 }), used = 0
  for rank, symbol in reverse order {
    spare = max_width - depths[rank]
    code[symbol] = Codeword { bits: u16(used >> spare), width: Width(depths[rank]) }
    used += 1 << spare
  }

  code
}

// Fills a table that's indexed by the next bits of a stream, with an entry for the symbol that they
// start with.
pub fn fill_table<T: Copy + Owned>(edit table: [T], code: [Codeword], entry_for: fn(Int) -> T) {
  for symbol, codeword in code {
    span = table.size >> Int(codeword.width)
    table[Int(codeword.bits) * span..][..span].fill(entry_for(symbol))
  }
}
