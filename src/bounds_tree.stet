// Finds the boxes that overlap, without comparing every pair.
part bounds_tree_proofs

import sorted
import ./bounds { Bounds }
import ./space { Point, offset }

const leaf_size = 8

type Width = Int where it >= 1

// An item is a box's position in the list that the tree was made from. The bounds are none once it
// has been removed.
type Entry { item: Int, bounds: Bounds? }

// A complete binary tree. Its root is node 1, and node n has the children 2n and 2n + 1. The second
// half of the nodes are leaves, each for a run of entries. A node's box holds all those below it.
pub type BoundsTree { nodes: List<Bounds?>, entries: List<Entry>, entry_of_item: List<Int> }
  claim has_room(@nodes.size, @entries.size)
  claim every node in 1..@nodes.size { is_fitted(@nodes, @entries, node) }
  claim is_indexed(@entries, @entry_of_item)

pub fn BoundsTree.size(self) -> Size { @entries.size }

pub spec fn BoundsTree.box_of(self, item: Int) -> Bounds? {
  (try @entries.get(try @entry_of_item.get(item))).bounds
}

// An item's rank is its position in `items()`.
pub data Found { item: Int, rank: Int }

pub spec fn BoundsTree.ranks_below(self, item: Int, rank: Int) -> Bool {
  @entry_of_item.get(item) is some(own) and 0 <= own < rank
}

pub fn overlaps(own: Bounds?, other: Bounds) -> Bool { own is some(box) and box.overlaps(other) }

pub fn BoundsTree.new(boxes: [Bounds]) -> BoundsTree {
  claim result.size() == boxes.size
  claim every item in 0..boxes.size { result.box_of(item) == boxes[item] }

  var leaf_count = 1
  while leaf_count * leaf_size < boxes.size {
    invariant is_power_of_two(leaf_count)

    leaf_count *= 2
  }

  items = spatial_order(boxes, leaf_count * leaf_size)
  entries = items.map(item => Entry { item, bounds: boxes[item] })
  var nodes = List<Bounds?>.filled(2 * leaf_count, none)
  for node in reverse 1..2 * leaf_count {
    invariant every done in node..nodes.size { is_fitted(nodes, entries, done) }

    refit(edit nodes, entries, node)
  }

  BoundsTree { nodes, entries, entry_of_item: positions_in(items) }
}

// Lists the items with near ones together, which is the quickest order to search around them in.
pub fn BoundsTree.items(self) -> List<Int> {
  claim result.size == @size() and is_ordering(result)

  @entries.map(entry => entry.item)
}

// Returns the first item whose box overlaps the given one, of those whose rank is `from` or more.
pub fn BoundsTree.find(self, bounds: Bounds, from: Int) -> Found? {
  require 0 <= from <= @size()

  claim if result is some(found) { from <= found.rank < @size() }
  claim if result is some(found) { 0 <= found.item < @size() }
  claim every item in 0..@size() {
    if overlaps(@box_of(item), bounds) and not @ranks_below(item, from) {
      result is some(found) and (found.item == item or not @ranks_below(item, found.rank + 1))
    }
  }

  rank = try @next_overlap(bounds, from)
  Found { item: @entries[rank].item, rank }
}

// Lists the items whose boxes overlap the given one.
pub fn BoundsTree.overlapping(self, bounds: Bounds) -> List<Int> {
  claim every item in result { 0 <= item < @size() }
  claim every item in 0..@size() {
    if overlaps(@box_of(item), bounds) { result.has(item) }
  }

  var items = List<Int>(), searched = 0
  while @find(bounds, searched) is some(found) {
    invariant every item in 0..@size() {
      if @ranks_below(item, searched) and overlaps(@box_of(item), bounds) { items.has(item) }
    }

    decreases @size() - searched

    items.push(found.item)
    searched = found.rank + 1
  }

  items
}

// Lists the greater items whose boxes overlap this one's.
pub fn BoundsTree.partners(self, item: Int) -> List<Int> {
  require 0 <= item < @size()

  claim are_distinct(result)
  claim every other in result { item < other < @size() }
  claim every other in item + 1..@size() {
    if @box_of(item) is some(bounds) and overlaps(@box_of(other), bounds) { result.has(other) }
  }

  bounds = @entries[@entry_of_item[item]].bounds else return []
  var partners = List<Int>(), from = 0
  while @next_overlap(bounds, from) is some(at) {
    invariant every other in partners { item < other < @size() and @entry_of_item[other] < from }
    invariant every done in 0..from {
      if overlaps(@entries[done].bounds, bounds) and item < @entries[done].item {
        partners.has(@entries[done].item)
      }
    }

    decreases @entries.size - from

    if item < @entries[at].item { partners.push(@entries[at].item) }
    from = at + 1
  }

  partners
}

// Gives an item a new box, or removes it if that's none.
pub fn BoundsTree.set(edit self, item: Int, bounds: Bounds?) {
  require 0 <= item < @size()

  claim @size() == (old self).size() and @box_of(item) == bounds
  claim every other in 0..@size() { other == item or @box_of(other) == (old self).box_of(other) }

  at = @entry_of_item[item]
  @entries[at].bounds = bounds
  var node = @nodes.size / 2 + at / leaf_size
  while node > 0 {
    invariant every other in 1..@nodes.size { other == node or is_fitted(@nodes, @entries, other) }

    refit(edit @nodes, @entries, node)
    node /= 2
  }
}

// Returns the position of the first entry, at `from` or later, whose box overlaps the given one.
fn BoundsTree.next_overlap(self, bounds: Bounds, from: Int) -> Int? {
  require 0 <= from <= @entries.size

  claim if result is some(at) {
    from <= at < @entries.size and overlaps(@entries[at].bounds, bounds)
  }

  claim all_miss(@entries, bounds, from, result else @entries.size)

  first_leaf = @nodes.size / 2

  // The node is above `width` leaves, which come after `skipped` others.
  var skipped = from / leaf_size
  var node = if from == 0 { 1 } else { first_leaf + skipped }
  var width: Width = if from == 0 { first_leaf } else { 1 }
  spec var level = if from == 0 { 1 } else { first_leaf }
  while skipped * leaf_size < @entries.size {
    // Nothing that has been skipped overlaps the box.
    invariant 0 <= skipped <= first_leaf and all_miss(@entries, bounds, from, skipped * leaf_size)
    invariant skipped == first_leaf or Span { node, level, skipped, width }.is_in_tree(first_leaf)
    decreases (max(@entries.size - skipped, 0), width)

    spec span = Span { node, level, skipped, width }
    proof span_is_in_range(span, first_leaf)
    if overlaps(@nodes[node], bounds) {
      if width > 1 {
        node *= 2
        width /= 2
        spec level *= 2
        continue
      }

      start = skipped * leaf_size
      for at in max(start, from)..min(start + leaf_size, @entries.size) {
        if overlaps(@entries[at].bounds, bounds) { return at }
      }
    } else {
      proof subtree_misses(self, bounds, span)
    }

    // Go on to the largest subtree that starts where this one ends.
    skipped += width
    node += 1
    while node % 2 == 0 and width < first_leaf {
      invariant skipped == first_leaf or Span { node, level, skipped, width }.is_in_tree(first_leaf)

      node /= 2
      width *= 2
      spec level /= 2
    }
  }

  none
}

fn refit(edit nodes: [Bounds?], entries: [Entry], node: Int) {
  proved require nodes.size % 2 == 0 and 1 <= node < nodes.size

  claim is_fitted(nodes, entries, node)
  claim every other in 1..nodes.size {
    if other != node / 2 and is_fitted(old nodes, entries, other) {
      is_fitted(nodes, entries, other)
    }
  }

  first_leaf = nodes.size / 2
  var around: Bounds? = none
  if node < first_leaf {
    around = union(nodes[2 * node], nodes[2 * node + 1])
  } else {
    // The last leaves may have fewer entries than the others, or none.
    start = (node - first_leaf) * leaf_size
    for at in start..min(start + leaf_size, entries.size) {
      around = union(around, entries[at].bounds)
    }
  }

  nodes[node] = around
}

fn union(first: Bounds?, second: Bounds?) -> Bounds? {
  if first is some(a) and second is some(b) { a.union(b) } else { first else second }
}

fn positions_in(items: [Int]) -> List<Int> {
  proved require is_ordering(items)

  claim result.size == items.size
  claim every at in 0..items.size { result[items[at]] == at }
  claim every item in 0..items.size {
    0 <= result[item] < items.size and items[result[item]] == item
  }

  var positions = List.filled(items.size, 0)
  for at, item in items { positions[item] = at }
  positions
}

// Lists the boxes' positions in the order for a tree with room for that many.
fn spatial_order(boxes: [Bounds], room: Int) -> List<Int> {
  claim result.size == boxes.size and is_ordering(result)

  var centers = List.filled_by(boxes.size, item => Center { item, point: center_of(boxes[item]) })
  group_neighbors(edit centers, room)
  items = centers.map(center => center.item)

  // Grouping only moves the centers about, but the prover can't show that of `select_nth` for a
  // record. Any order gives the right answers, so a check takes the place of that proof.
  if has_each_position_once(items) { items } else { List.filled_by(boxes.size, item => item) }
}

fn has_each_position_once(items: [Int]) -> Bool {
  claim if result { is_ordering(items) }

  var is_seen = List.filled(items.size, false)
  for at, item in items {
    invariant every other in 0..items.size { is_seen[other] == items[..at].has(other) }

    if is_seen.get(item) != false { return false }
    is_seen[item] = true
  }

  not is_seen.has(false)
}

type Center { item: Int, point: Point }

fn center_of(bounds: Bounds) -> Point {
  Bounds { low, high } = bounds
  Point(low.x / 2 + high.x / 2, low.y / 2 + high.y / 2, low.z / 2 + high.z / 2)
}

// Orders the centers for a subtree with room for that many, so that each half gets those on one
// side of a cut across their longest axis. Only speed depends on this.
fn group_neighbors(edit centers: [Center], room: Int) {
  decreases room

  if room <= leaf_size { return }
  half = room / 2
  if centers.size <= half { return group_neighbors(edit centers, half) }

  var around = Bounds.around(centers[0].point, centers[0].point)
  for center in centers {
    around = around.union(Bounds.around(center.point, center.point))
  }

  extent = offset(around.low, around.high)
  if extent.x >= max(extent.y, extent.z) {
    sorted.select_nth(edit centers, half, (a, b) => a.point.x < b.point.x)
  } else if extent.y >= extent.z {
    sorted.select_nth(edit centers, half, (a, b) => a.point.y < b.point.y)
  } else {
    sorted.select_nth(edit centers, half, (a, b) => a.point.z < b.point.z)
  }

  group_neighbors(edit centers[..half], half)
  group_neighbors(edit centers[half..], half)
}
