// What a tree keeps true, and why a search may skip a subtree.
part of bounds_tree

// Whether the list has each of its own positions, once.
pub spec fn is_ordering(items: [Int]) -> Bool {
  (every item in items { 0 <= item < items.size })
    and (every item in 0..items.size { items.has(item) })
    and are_distinct(items)
}

pub spec fn are_distinct(items: [Int]) -> Bool {
  every j in 0..items.size {
    every i in 0..j { items[i] != items[j] }
  }
}

spec fn is_indexed(entries: [Entry], entry_of_item: [Int]) -> Bool {
  entries.size == entry_of_item.size
    and (every at in 0..entries.size {
      0 <= entries[at].item < entries.size and entry_of_item[entries[at].item] == at
    })
    and every item in 0..entries.size {
      0 <= entry_of_item[item] < entries.size and entries[entry_of_item[item]].item == item
    }
}

spec fn is_power_of_two(n: Int) -> Bool {
  n == 1 or (n > 1 and n % 2 == 0 and is_power_of_two(n / 2))
}

spec fn has_room(node_count: Int, entry_count: Int) -> Bool {
  node_count >= 2
    and node_count % 2 == 0
    and is_power_of_two(node_count / 2)
    and entry_count <= node_count / 2 * leaf_size
}

spec fn encloses(outer: Bounds?, inner: Bounds?) -> Bool {
  small = inner else return true
  outer is some(large) and large.encloses(small)
}

// Whether a node's box holds its children's, or a leaf's holds its entries'.
spec fn is_fitted(nodes: [Bounds?], entries: [Entry], node: Int) -> Bool {
  require 1 <= node < nodes.size

  if node < nodes.size / 2 {
    return encloses(nodes[node], nodes[2 * node]) and encloses(nodes[node], nodes[2 * node + 1])
  }

  start = (node - nodes.size / 2) * leaf_size
  every at in start..min(start + leaf_size, entries.size) {
    encloses(nodes[node], entries[at].bounds)
  }
}

spec fn all_miss(entries: [Entry], bounds: Bounds, from: Int, to: Int) -> Bool {
  every at in 0..entries.size {
    if from <= at < to { not overlaps(entries[at].bounds, bounds) }
  }
}

// The entries below a node are those from `span_start` up to `span_end`.
spec fn span_start(first_leaf: Int, node: Int) -> Int {
  require 1 <= node < 2 * first_leaf
  decreases 2 * first_leaf - node

  claim 0 <= result < first_leaf * leaf_size

  if node < first_leaf { span_start(first_leaf, 2 * node) } else { (node - first_leaf) * leaf_size }
}

spec fn span_end(first_leaf: Int, node: Int) -> Int {
  require 1 <= node < 2 * first_leaf
  decreases 2 * first_leaf - node

  if node < first_leaf {
    span_end(first_leaf, 2 * node + 1)
  } else {
    (node + 1 - first_leaf) * leaf_size
  }
}

proof fn subtree_misses(tree: BoundsTree, bounds: Bounds, node: Int) {
  first_leaf = tree.nodes.size / 2

  require 1 <= node < tree.nodes.size, not overlaps(tree.nodes[node], bounds)
  decreases tree.nodes.size - node

  claim span_start(first_leaf, node) < span_end(first_leaf, node)
  claim all_miss(tree.entries, bounds, span_start(first_leaf, node), span_end(first_leaf, node))

  prove is_fitted(tree.nodes, tree.entries, node)
  if node < first_leaf {
    subtree_misses(tree, bounds, 2 * node)
    subtree_misses(tree, bounds, 2 * node + 1)
    spans_adjoin(first_leaf, 2 * node)
  }
}

// Each level of the tree starts at a power of two.
proof fn spans_adjoin(first_leaf: Int, node: Int) {
  require is_power_of_two(first_leaf), 1 <= node < 2 * first_leaf - 1, not is_power_of_two(node + 1)
  decreases 2 * first_leaf - node

  claim span_end(first_leaf, node) == span_start(first_leaf, node + 1)

  if node + 1 < first_leaf { spans_adjoin(first_leaf, 2 * node + 1) }
}

proof fn level_spans_all(first_leaf: Int, leftmost: Int) {
  require is_power_of_two(first_leaf), is_power_of_two(leftmost), 1 <= leftmost <= first_leaf
  decreases first_leaf - leftmost

  claim span_start(first_leaf, leftmost) == 0
  claim span_end(first_leaf, 2 * leftmost - 1) == first_leaf * leaf_size

  if leftmost < first_leaf {
    powers_double(leftmost, first_leaf)
    level_spans_all(first_leaf, 2 * leftmost)
  }
}

proof fn powers_double(small: Int, large: Int) {
  require is_power_of_two(small), is_power_of_two(large), 1 <= small < large
  decreases small

  claim 2 * small <= large

  if small > 1 { powers_double(small / 2, large / 2) }
}
