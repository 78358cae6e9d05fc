// Finds the boxes that overlap, without comparing every pair.
import sorted
import ./bounds { Bounds }
import ./space { Point, offset }

const leaf_size = 8

// An item is a box's position in the list that the tree was made from. The bounds are none once it
// has been removed.
type Entry { item: Int, bounds: Bounds? }

// A complete binary tree. Its root is node 1, and node n has the children 2n and 2n + 1. The second
// half of the nodes are leaves, each for a run of entries. A node's box holds all those below it.
pub type BoundsTree { nodes: List<Bounds?>, entries: List<Entry>, entry_of_item: List<Int> }

pub fn BoundsTree.new(boxes: [Bounds]) -> BoundsTree {
  var leaf_count = 1
  while leaf_count * leaf_size < boxes.size { leaf_count *= 2 }

  var centers = List.filled_by(boxes.size, item => Center { item, point: center_of(boxes[item]) })
  group_neighbors(edit centers, leaf_count * leaf_size)

  var tree = BoundsTree {
    nodes: List<Bounds?>.filled(2 * leaf_count, none),
    entries: centers.map(center => Entry { item: center.item, bounds: boxes[center.item] }),
    entry_of_item: List.filled(boxes.size, 0),
  }

  for at, center in centers { tree.entry_of_item[center.item] = at }
  for node in reverse 1..2 * leaf_count { tree.refit(node) }
  tree
}

// Returns an item whose box overlaps the given one and that passes the test, if there is one.
pub fn BoundsTree.find<E>(self, bounds: Bounds, matches: fn(Int) -> Bool fails E) -> Int? fails E {
  var node = 1
  loop {
    if @nodes[node] is some(around) and around.overlaps(bounds) {
      if node < @first_leaf() {
        node *= 2
        continue
      }

      for entry in @leaf_entries(node) {
        if entry.bounds is some(own) and own.overlaps(bounds) and matches(entry.item) {
          return entry.item
        }
      }
    }

    // Climb out of the subtrees that are finished, and go on to the next one.
    while node % 2 == 1 { node /= 2 }
    if node == 0 { return none }
    node += 1
  }
}

// Visits each pair of items whose boxes overlap once, with the lesser item first.
pub fn BoundsTree.each_overlap<E>(self, visit: fn(Int, Int) fails E) fails E {
  for entry in @entries {
    bounds = entry.bounds else continue
    _ = @find(bounds, other => {
      if entry.item < other { visit(entry.item, other) }
      false
    })
  }
}

// Gives an item a new box, or removes it if that's none.
pub fn BoundsTree.set(edit self, item: Int, bounds: Bounds?) {
  at = @entry_of_item[item]
  @entries[at].bounds = bounds
  var node = @first_leaf() + at / leaf_size
  while node > 0 {
    @refit(node)
    node /= 2
  }
}

fn BoundsTree.first_leaf(self) -> Int { @nodes.size / 2 }

// The last leaves may have fewer entries than the others, or none.
fn BoundsTree.leaf_entries(self, node: Int) -> [Entry] {
  start = (node - @first_leaf()) * leaf_size
  @entries[min(start, @entries.size)..].first_items(leaf_size)
}

fn BoundsTree.refit(edit self, node: Int) {
  var around: Bounds? = none
  if node < @first_leaf() {
    around = union(@nodes[2 * node], @nodes[2 * node + 1])
  } else {
    for entry in @leaf_entries(node) { around = union(around, entry.bounds) }
  }

  @nodes[node] = around
}

fn union(first: Bounds?, second: Bounds?) -> Bounds? {
  if first is some(a) and second is some(b) { a.union(b) } else { first else second }
}

type Center { item: Int, point: Point }

fn center_of(bounds: Bounds) -> Point {
  Bounds { low, high } = bounds
  Point(low.x / 2 + high.x / 2, low.y / 2 + high.y / 2, low.z / 2 + high.z / 2)
}

// Orders the centers for a subtree with room for that many, so that each half gets those on one
// side of a cut across their longest axis. Only speed depends on this.
fn group_neighbors(edit centers: [Center], room: Int) {
  decreases room

  if room <= leaf_size { return }
  half = room / 2
  if centers.size <= half { return group_neighbors(edit centers, half) }

  var around = Bounds.around(centers[0].point, centers[0].point)
  for center in centers {
    around = around.union(Bounds.around(center.point, center.point))
  }

  extent = offset(around.low, around.high)
  if extent.x >= max(extent.y, extent.z) {
    sorted.select_nth(edit centers, half, (a, b) => a.point.x < b.point.x)
  } else if extent.y >= extent.z {
    sorted.select_nth(edit centers, half, (a, b) => a.point.y < b.point.y)
  } else {
    sorted.select_nth(edit centers, half, (a, b) => a.point.z < b.point.z)
  }

  group_neighbors(edit centers[..half], half)
  group_neighbors(edit centers[half..], half)
}
