// Huffman codes, which give the commoner symbols fewer bits and are read by one lookup.

part prefix_proofs

// A symbol's bits are the lowest `width` of `bits`.
pub data Codeword { bits: u16, width: Width }

pub type Width = u16 where it <= 15

// No symbol can be seen more often than a list has items.
pub const max_weight = 1 << 48

// Whether each codeword fits in its width, which is from one bit up to the limit.
pub spec fn is_code(code: [Codeword], max_width: Int) -> Bool {
  every codeword in code {
    1 <= codeword.width <= max_width and codeword.bits < 1 << codeword.width
  }
}

// Gives every symbol a codeword, such that any string of bits starts with exactly one of them.
pub fn codewords(weights: [Int], max_width: Int) -> List<Codeword> {
  require 1 <= max_width <= 12
  require 2 <= weights.size <= 1 << max_width
  require weights.all(weight => 0 <= weight <= max_weight)
  claim result.size == weights.size and is_code(result, max_width)
  claim never panics
  claim terminates

  // Raising the rarest symbols' weights shortens their codewords, which are the longest.
  order = weights.sorted_indexes((a, b) => a < b)
  prove every count in 0..weights.size + 1 { 0 <= weights[..count].sum() <= 1 << 60 } by {
    sum_is_at_most(weights[..count], max_weight)
  }

  var floor = max(weights.sum() >> (max_width + 1), 1)
  loop {
    invariant 1 <= floor <= 2 * max_weight
    decreases 2 * max_weight - floor

    depths = depths_of(order.map(symbol => max(weights[symbol], floor)), proof_only(max_width))
    if depths.all(depth => depth <= max_width) { return assigned(order, depths, max_width) }
    floor += floor / 2 + 1
  }
}

// The depth of each leaf in Huffman's tree. The weights have to be in order.
fn depths_of(take sorted_weights: List<Int>, max_width: ProofOnly<Int>) -> List<Int> {
  spec leaves = old sorted_weights
  spec are_equal = every weight in leaves { weight == leaves[0] }

  proved require 1 <= max_width <= 12, 2 <= leaves.size <= 1 << max_width
  proved require every weight in leaves { 0 <= weight <= 2 * max_weight }
  claim result.size == leaves.size and every depth in result { depth >= 1 }
  claim room_taken(result, max_width) <= 1 << max_width
  claim if are_equal {
    every depth in result { depth <= max_width }
  }

  claim terminates

  leaf_count = sorted_weights.size
  var weights = take sorted_weights, parents = List.filled(2 * leaf_count - 1, 0)
  var next_leaf = 0, next_branch = leaf_count, total = 0
  spec var leaves_used: List<Int> = [0]
  for used in 0..parents.size - 1 {
    invariant parents.size == 2 * leaf_count - 1 and weights.size == leaf_count + used / 2
    invariant 0 <= next_leaf <= leaf_count <= next_branch <= weights.size
    invariant next_leaf + next_branch - leaf_count == used
    invariant weights[..leaf_count] == leaves and total >= 0 and (used % 2 == 1 or total == 0)
    invariant every weight in weights { weight >= 0 }
    invariant leaves[next_leaf..].sum() + weights[next_branch..].sum() + total == leaves.sum()
    invariant leaves_used.size == used + 1 and leaves_used[used] == next_leaf
    invariant is_tree(leaves_used, parents, leaf_count)
    invariant every i in 0..used + 1 {
      leaves_used[i] <= next_leaf and i - leaves_used[i] <= used - next_leaf
    }

    invariant if are_equal {
      (every weight in weights { weight >= leaves[0] })
        and (used % 2 == 0 or total >= leaves[0])
        and every i in 0..used + 1 { leaves_used[i] == min(i, leaf_count) }
    }

    is_leaf = next_leaf < leaf_count
      and (next_branch == weights.size or weights[next_leaf] <= weights[next_branch])
    child = if is_leaf { next_leaf } else { next_branch }
    if is_leaf { next_leaf += 1 } else { next_branch += 1 }
    spec leaves_used = leaves_used + [next_leaf]
    parents[child] = weights.size
    proof sum_is_at_most(leaves, 2 * max_weight)
    prove leaves.sum() <= 1 << 61
    prove leaves[next_leaf..].sum() >= 0 and weights[next_branch..].sum() >= 0
    prove leaves[next_leaf..].sum() + weights[next_branch..].sum() + total + weights[child]
      == leaves.sum()
    total += weights[child]
    if used % 2 == 1 { weights.push(replace(edit total, 0)) }
  }

  prove next_leaf == leaf_count
  proof parents_come_later(leaves_used, parents, leaf_count, parents.size - 1)
  var depths = List.filled(parents.size, 0)
  for node in reverse 0..parents.size - 1 {
    invariant depths.size == parents.size and depths[parents.size - 1] == 0
    invariant every i in 0..depths.size { 0 <= depths[i] < parents.size - i }
    invariant every i in node..parents.size - 1 { depths[i] == depths[parents[i]] + 1 }

    depths[node] = depths[parents[node]] + 1
  }

  proof children_fit(leaves_used, parents, depths, leaf_count, leaf_count - 1, max_width)
  prove if are_equal {
    every i in 0..leaf_count { depths[i] <= max_width }
  } by {
    prove every i in 0..parents.size - 1 { parents[i] == leaf_count + i / 2 } by {
      prove child_of(leaves_used, leaf_count, i) == i
    }

    prove every i in 0..leaf_count { depths[i] <= max_width } by {
      even_tree_is_shallow(parents, depths, leaf_count, i, max_width)
    }
  }

  depths.truncate(leaf_count)
  depths
}

fn assigned(order: [Int], depths: [Int], max_width: Int) -> List<Codeword> {
  proved require 1 <= max_width <= 12, order.size == depths.size
  proved require every symbol in order { 0 <= symbol < order.size }
  proved require every depth in depths { 1 <= depth <= max_width }
  proved require room_taken(depths, max_width) <= 1 << max_width
  claim result.size == order.size and is_code(result, max_width)

  var code = List.filled(order.size, Codeword { bits: 0, width: 1 }), used = 0
  for rank, symbol in reverse order {
    invariant code.size == order.size and is_code(code, max_width)
    invariant used == room_taken(depths[rank..], max_width)

    prove used + room_of(depths[rank], max_width) <= 1 << max_width
    spare = max_width - depths[rank]
    code[symbol] = Codeword { bits: u16(used >> spare), width: Width(depths[rank]) }
    used += 1 << spare
  }

  code
}

// Fills a table that's indexed by the next bits of a stream, with an entry for the symbol that they
// start with.
pub inline fn fill_table<T: Copy + Owned>(
  edit table: [T],
  code: [Codeword],
  entry_for: fn(Int) -> T,
) {
  require table.size <= 1 << 12
  require code.all(
    codeword => codeword.width <= 12 and Int(codeword.bits) < 1 << Int(codeword.width)
  )
  claim table.size == old table.size

  for symbol, codeword in code {
    proof span_fits(table.size, codeword)
    span = table.size >> Int(codeword.width)
    table[Int(codeword.bits) * span..][..span].fill(entry_for(symbol))
  }
}
