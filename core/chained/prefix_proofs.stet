// Why the codewords from Huffman's tree never run out of bits.
part of prefix

// How many entries of a table a codeword takes up.
spec fn room_of(depth: Int, max_width: Int) -> Int {
  claim result >= 0

  if 0 <= depth <= max_width { 1 << (max_width - depth) } else { 0 }
}

spec fn room_taken(depths: [Int], max_width: Int) -> Int {
  depths.sum(depth => room_of(depth, max_width))
}

// The tree's nodes are its leaves and then its branches, and each kind is made a child in order.
// `leaves_used[n]` is how many of the first n children were leaves. This is the nth child.
spec fn child_of(leaves_used: [Int], leaf_count: Int, n: Int) -> Int {
  before = leaves_used.get(n) else 0
  if leaves_used.get(n + 1) == before + 1 { before } else { leaf_count + n - before }
}

// Whether each two children in a row have the next branch as their parent.
spec fn is_tree(leaves_used: [Int], parents: [Int], leaf_count: Int) -> Bool {
  leaves_used.first() == 0 and every n in 0..leaves_used.size - 1 {
    0 <= leaves_used[n] <= min(leaves_used[n + 1], n)
      and leaves_used[n + 1] <= min(leaves_used[n] + 1, leaf_count)
      and child_of(leaves_used, leaf_count, n) < leaf_count + n / 2
      and parents.get(child_of(leaves_used, leaf_count, n)) == leaf_count + n / 2
  }
}

spec fn is_finished(leaves_used: [Int], parents: [Int], leaf_count: Int) -> Bool {
  leaf_count >= 2
    and leaves_used.size == parents.size == 2 * leaf_count - 1
    and is_tree(leaves_used, parents, leaf_count)
}

proof fn parents_come_later(leaves_used: [Int], parents: [Int], leaf_count: Int, count: Int) {
  require is_finished(leaves_used, parents, leaf_count), 0 <= count < parents.size
  claim every node in 0..parents.size {
    if node < leaves_used[count] or leaf_count <= node < leaf_count + count - leaves_used[count] {
      node < parents[node] < parents.size
    }
  }

  if count > 0 {
    parents_come_later(leaves_used, parents, leaf_count, count - 1)
  }
}

// The children of the first `count` branches take no more room than those branches would.
proof fn children_fit(
  leaves_used: [Int],
  parents: [Int],
  depths: [Int],
  leaf_count: Int,
  count: Int,
  max_width: Int,
) {
  require is_finished(leaves_used, parents, leaf_count), 0 <= count < leaf_count
  require depths.size == parents.size, 0 <= max_width <= 12, every depth in depths { depth >= 0 }
  require every node in 0..parents.size - 1 { depths.get(parents[node]) == depths[node] - 1 }
  claim 0 <= leaves_used[2 * count] <= leaf_count
    and 0 <= 2 * count - leaves_used[2 * count] <= count
  claim room_of_children(leaves_used, depths, leaf_count, 2 * count, max_width)
    <= room_taken(depths[leaf_count..leaf_count + count], max_width)

  if count > 0 {
    children_fit(leaves_used, parents, depths, leaf_count, count - 1, max_width)
    child_takes_room(leaves_used, parents, depths, leaf_count, 2 * count - 2, max_width)
    child_takes_room(leaves_used, parents, depths, leaf_count, 2 * count - 1, max_width)
  }
}

spec fn room_of_children(
  leaves_used: [Int],
  depths: [Int],
  leaf_count: Int,
  count: Int,
  max_width: Int,
) -> Int {
  leaves = leaves_used.get(count) else 0
  room_taken(depths.slice(0, leaves) else [], max_width)
    + room_taken(depths.slice(leaf_count, leaf_count + count - leaves) else [], max_width)
}

proof fn child_takes_room(
  leaves_used: [Int],
  parents: [Int],
  depths: [Int],
  leaf_count: Int,
  n: Int,
  max_width: Int,
) {
  require is_finished(leaves_used, parents, leaf_count), 0 <= n < parents.size - 1
  require depths.size == parents.size
  require every node in 0..parents.size - 1 { depths.get(parents[node]) == depths[node] - 1 }
  claim room_of_children(leaves_used, depths, leaf_count, n + 1, max_width)
    == room_of_children(leaves_used, depths, leaf_count, n, max_width)
      + room_of(depths[leaf_count + n / 2] + 1, max_width)

  prove depths[child_of(leaves_used, leaf_count, n)] == depths[leaf_count + n / 2] + 1
}

// Equal weights pair up in order, so each step up the tree halves the distance to the root.
proof fn even_tree_is_shallow(
  parents: [Int],
  depths: [Int],
  leaf_count: Int,
  node: Int,
  limit: Int,
) {
  require depths.size == parents.size == 2 * leaf_count - 1, 0 <= node < parents.size
  require 0 <= limit <= 12, parents.size - node < 2 << limit, depths[parents.size - 1] == 0
  require every i in 0..parents.size - 1 {
    parents[i] == leaf_count + i / 2 and depths[i] == depths[parents[i]] + 1
  }

  decreases limit
  claim depths[node] <= limit

  if node < parents.size - 1 {
    even_tree_is_shallow(parents, depths, leaf_count, parents[node], limit - 1)
  }
}

proof fn span_fits(size: Int, codeword: Codeword) {
  require 0 <= size <= 1 << 12, codeword.width <= 12, codeword.bits < 1 << codeword.width
  claim (codeword.bits + 1) * (size >> codeword.width) <= size
}

proof fn sum_is_at_most(weights: [Int], limit: Int) {
  require every weight in weights { weight <= limit }
  claim weights.sum() <= limit * weights.size
}
