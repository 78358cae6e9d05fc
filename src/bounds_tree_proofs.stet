// What a tree keeps true, and why a search may skip a subtree.
part of bounds_tree

// Whether the list has each of its own positions, once.
pub spec fn is_ordering(items: [Int]) -> Bool {
  (every item in items { 0 <= item < items.size })
    and (every item in 0..items.size { items.has(item) })
    and are_distinct(items)
}

pub spec fn are_distinct(items: [Int]) -> Bool {
  every j in 0..items.size {
    every i in 0..j { items[i] != items[j] }
  }
}

spec fn is_indexed(entries: [Entry], entry_of_item: [Int]) -> Bool {
  entries.size == entry_of_item.size
    and (every at in 0..entries.size {
      0 <= entries[at].item < entries.size and entry_of_item[entries[at].item] == at
    })
    and every item in 0..entries.size {
      0 <= entry_of_item[item] < entries.size and entries[entry_of_item[item]].item == item
    }
}

spec fn is_power_of_two(n: Int) -> Bool {
  n == 1 or (n > 1 and n % 2 == 0 and is_power_of_two(n / 2))
}

spec fn has_room(node_count: Int, entry_count: Int) -> Bool {
  node_count >= 2
    and node_count % 2 == 0
    and is_power_of_two(node_count / 2)
    and entry_count <= node_count / 2 * leaf_size
}

spec fn encloses(outer: Bounds?, inner: Bounds?) -> Bool {
  small = inner else return true
  outer is some(large) and large.encloses(small)
}

// Whether a node's box holds its children's, or a leaf's holds its entries'.
spec fn is_fitted(nodes: [Bounds?], entries: [Entry], node: Int) -> Bool {
  require 1 <= node < nodes.size

  if node < nodes.size / 2 {
    return encloses(nodes[node], nodes[2 * node]) and encloses(nodes[node], nodes[2 * node + 1])
  }

  start = (node - nodes.size / 2) * leaf_size
  every at in start..min(start + leaf_size, entries.size) {
    encloses(nodes[node], entries[at].bounds)
  }
}

spec fn all_miss(entries: [Entry], bounds: Bounds, from: Int, to: Int) -> Bool {
  every at in 0..entries.size {
    if from <= at < to { not overlaps(entries[at].bounds, bounds) }
  }
}

// A node, the first node of its level, and the leaves below it.
spec data Span { node: Int, level: Int, skipped: Int, width: Int }

spec fn Span.is_in_tree(self, leaf_count: Int) -> Bool {
  1 <= @level <= @node < 2 * @level
    and @width >= 1
    and is_power_of_two(@level)
    and is_power_of_two(@width)
    and @level * @width == leaf_count
    and (@node - @level) * @width == @skipped
}

spec fn Span.left(self) -> Span {
  Span { ..self, node: 2 * @node, level: 2 * @level, width: @width / 2 }
}

spec fn Span.right(self) -> Span {
  Span { ..@left(), node: 2 * @node + 1, skipped: @skipped + @width / 2 }
}

proof fn span_is_in_range(span: Span, leaf_count: Int) {
  require span.is_in_tree(leaf_count)

  claim 0 <= span.skipped and span.skipped + span.width <= leaf_count
  claim if span.width == 1 {
    span.node == leaf_count + span.skipped
  } else {
    span.node < leaf_count
  }
}

proof fn subtree_misses(tree: BoundsTree, bounds: Bounds, span: Span) {
  leaf_count = tree.nodes.size / 2
  (start, end) = (span.skipped * leaf_size, (span.skipped + span.width) * leaf_size)

  require span.is_in_tree(leaf_count), span.node < tree.nodes.size
  require not overlaps(tree.nodes[span.node], bounds)
  decreases span.width

  claim all_miss(tree.entries, bounds, start, end)

  if span.width > 1 {
    subtree_misses(tree, bounds, span.left())
    subtree_misses(tree, bounds, span.right())
  }
}
