// Saves searching all along a long edge each time that one of its ends moves a little.
//
// On a grid, thousands of corners can tie for the smallest area, and then they go in order. One end
// of a long edge stays at a hub, while the other steps along a straight line. All those thin
// triangles lie in one larger one, so an edge that misses that needn't be looked at again.
part fan_proofs

import ./bounds { Bounds }
import ./bounds_tree { BoundsTree, overlaps }
import ./contact { Triangle, Weights, segments_touch, share_point }
import ./edges { Edge }
import ./indexes { are_below }
import ./piercing { pierces, pierces_at, piercing_meets }
import ./space { Point, Segment, offset }
import ./touching { Joints, Places, meet_at, segments_touch_is_exact, touch, touch_at }

// A fan isn't worth starting unless the long edge is this many steps long.
const fewest_steps = 8

pub type Fan {
  pub readonly edge_count: Size,
  // Its hub is at a, and its rim runs from b to c.
  pub readonly region: Triangle,
  // `near` has every edge whose box overlaps this one and that meets the region.
  searched: Bounds?,
  near: List<Int>,
}
  claim are_below(@near, @edge_count)

// At first its region is just a point.
pub fn Fan.new(edge_count: Size) -> Fan {
  claim result.edge_count == edge_count
  claim every at: Int {
    every edge: Edge { result.accounts_for(at, edge) }
  }

  origin = Point(0, 0, 0)
  Fan { edge_count, region: Triangle { a: origin, b: origin, c: origin }, searched: none, near: [] }
}

// Whether the corner has one end at the hub, and its other two points on the rim.
pub fn Fan.holds(self, triangle: Triangle) -> Bool {
  Triangle { a, b, c } = triangle
  ((a == @region.a and @has_on_rim(c)) or (c == @region.a and @has_on_rim(a))) and @has_on_rim(b)
}

fn Fan.has_on_rim(self, point: Point) -> Bool {
  segments_touch(Segment { from: point, to: point }, Segment { from: @region.b, to: @region.c })
}

// Lists the edges that meet the region and whose boxes overlap the given one.
pub fn Fan.edges_near(
  edit self,
  bounds: Bounds,
  tree: BoundsTree,
  edges: [Edge],
  is_removed: [Bool],
) -> List<Int> {
  proved require @accounts_for_all(edges, is_removed) and tree.size() == edges.size
  proved require every at in 0..edges.size {
    is_removed[at] or tree.box_of(at) == edges[at].bounds()
  }

  claim @accounts_for_all(edges, is_removed) and @region == old @region
  claim are_below(result, edges.size)
  claim every at in 0..edges.size {
    if not is_removed[at] and matters(edges[at], @region, bounds) { result.has(at) }
  }

  var found = replace(edit @near, [])
  found.append(newly_overlapping(tree, bounds, @searched))
  @near = still_near(found, edges, is_removed, @region, bounds)
  @searched = bounds
  @near
}

// Lists at least the items that overlap the bounds and didn't overlap the earlier ones.
fn newly_overlapping(tree: BoundsTree, bounds: Bounds, earlier: Bounds?) -> List<Int> {
  claim are_below(result, tree.size())
  claim every item in 0..tree.size() {
    if tree.box_of(item) is some(box) and box.has_a_point() and box.overlaps(bounds) {
      overlaps(earlier, box) or result.has(item)
    }
  }

  var items = List<Int>()
  parts = bounds.parts_outside(earlier)
  for at, part in parts {
    invariant every item in 0..tree.size() {
      every done in parts[..at] {
        if overlaps(tree.box_of(item), done) { items.has(item) }
      }
    }

    items.append(tree.overlapping(part))
  }

  items
}

// Drops the repeats, and the edges that are gone or can't matter.
fn still_near(
  take found: List<Int>,
  edges: [Edge],
  is_removed: [Bool],
  region: Triangle,
  bounds: Bounds,
) -> List<Int> {
  proved require are_below(found, edges.size) and is_removed.size == edges.size

  claim are_below(result, edges.size)
  claim every at in old found {
    if not is_removed[at] and matters(edges[at], region, bounds) { result.has(at) }
  }

  found.sort()
  var near = List<Int>()
  for count, at in found {
    invariant every done in found[..count] {
      if not is_removed[done] and matters(edges[done], region, bounds) { near.has(done) }
    }

    if near.last() == at or is_removed[at] { continue }
    proof piercing_meets(edges[at].segment, region)
    if edges[at].bounds().overlaps(bounds) and region.meets(edges[at].segment) { near.push(at) }
  }

  near
}

// Notes that an edge has been stretched across its corner's triangle. If that looks like the first
// step of another fan, this one moves there.
pub fn Fan.follow_cut(edit self, corner: Int, triangle: Triangle) {
  proved require 0 <= corner < @edge_count

  claim @edge_count == old @edge_count
  claim every at: Int {
    every edge: Edge {
      if at == corner or (old self).accounts_for(at, edge) { @accounts_for(at, edge) }
    }
  }

  if not @holds(triangle) and region_after(triangle) is some(region) {
    self = Fan { edge_count: @edge_count, region, searched: none, near: [] }
  } else if @searched is not none {
    @near.push(corner)
  }
}

// Guesses where the next cuts will be, if a corner has one long edge. Only speed depends on this.
fn region_after(triangle: Triangle) -> Triangle? {
  Triangle { a, b, c } = triangle
  (hub, tip) = if distance(a, b) > distance(c, b) { (a, c) } else { (c, a) }
  var steps = try distance(hub, b).checked_div(distance(tip, b))
  if steps < fewest_steps or triangle.is_flat() { return none }

  // An edge that's shrinking already lies beside the rest of the rim, so all the edges that end
  // there stay near. A shorter rim has fewer of them.
  if distance(hub, tip) <= distance(hub, b) { steps = steps.isqrt() }

  while steps > 1 {
    decreases steps

    if stepped(b, tip, steps) is some(end) { return Triangle { a: hub, b, c: end } }
    steps /= 2
  }

  none
}

// It's measured along the axis on which they're furthest apart.
fn distance(from: Point, to: Point) -> u64 {
  step = offset(from, to)
  u64(max(step.x.abs(), max(step.y.abs(), step.z.abs())))
}

// Takes that many steps like the first. It's none if that goes beyond what an Int holds.
fn stepped(from: Point, first: Point, steps: u64) -> Point? {
  step = offset(from, first)
  Point(
    try moved(from.x, step.x, steps),
    try moved(from.y, step.y, steps),
    try moved(from.z, step.z, steps),
  )
}

fn moved(start: Int, step: i128, steps: u64) -> Int? {
  Int.of(try (try step.checked_mul(steps)).checked_add(start))
}
