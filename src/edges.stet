// The straight pieces of a set of loops, and the check that none of them touch.
part edges_proofs

import ./bounds { Bounds }
import ./bounds_tree { BoundsTree }
import ./contact { doubles_back, segments_touch }
import ./loops {
  can_be_numbered, has_three_vertices, is_edge, is_link, is_on_the_way, is_repeated, leads_to,
  only_repeats, point_after, repeats_stay, segment_at, strands_touch,
}
import ./space { Point, Segment }
import ./touching {
  Joints, Places, doubles_back_is_exact, segments_touch_is_exact, touch, touches_there,
  touching_is_mutual,
}

// Names the edge from `loops[loop_index][vertex]` to the next vertex of that loop.
pub data EdgeId { loop_index: Int, vertex: Int }

EdgeId is Shown {
  fn text(self) -> Text { "edge {@vertex} of loop {@loop_index}" }
}

// `next` is the position, in the list of all edges, of the one that starts where this one ends.
pub data Edge { id: EdgeId, segment: Segment, next: Int }

// Why some loops aren't a link. `too_few_vertices` holds the loop's index.
pub type Refusal = too_few_vertices(Int) | touching(EdgeId, EdgeId)

Refusal is Shown {
  fn text(self) -> Text {
    match self {
      :too_few_vertices(index) => "loop {index} has fewer than three different vertices"
      :touching(first, second) => "{first} touches {second}"
    }
  }
}

pub spec fn Refusal.is_true_of(self, loops: [List<Point>]) -> Bool {
  match self {
    :too_few_vertices(index) => 0 <= index < loops.size and not has_three_vertices(loops[index])
    :touching(first, second) => strands_touch(loops, first, second)
  }
}

// Whether the list has each of the loops' edges once, in order, and joined to the right one.
pub spec fn are_edges_of(edges: [Edge], loops: [List<Point>]) -> Bool {
  (every at in 0..edges.size { is_true_edge(edges, loops, at) })
    and are_in_order(edges)
    and every id: EdgeId {
      if is_edge(loops, id) { lists(edges, id) }
    }
}

pub spec fn lists(edges: [Edge], id: EdgeId) -> Bool {
  any edge in edges { edge.id == id }
}

pub spec fn is_true_edge(edges: [Edge], loops: [List<Point>], at: Int) -> Bool {
  require 0 <= at < edges.size

  Edge { id, segment, next } = edges[at]
  is_edge(loops, id)
    and segment == segment_at(loops, id)
    and 0 <= next < edges.size
    and leads_to(loops, id, edges[next].id)
}

pub spec fn are_in_order(edges: [Edge]) -> Bool {
  every j in 0..edges.size {
    every i in 0..j { edges[i].id.is_before(edges[j].id) }
  }
}

spec fn EdgeId.is_before(self, other: EdgeId) -> Bool {
  @loop_index < other.loop_index or (@loop_index == other.loop_index and @vertex < other.vertex)
}

// Lists the edges in order, loop by loop. A vertex that's the same as the next one starts no edge.
pub fn edges_of(loops: [List<Point>]) -> List<Edge> {
  claim are_edges_of(result, loops)

  var edges = List<Edge>()
  for loop_index in 0..loops.size { add_loop(edit edges, loops, loop_index) }

  edges
}

fn add_loop(edit edges: List<Edge>, loops: [List<Point>], loop_index: Int) {
  require 0 <= loop_index < loops.size
  proved require lists_first_loops(edges, loops, loop_index)

  claim lists_first_loops(edges, loops, loop_index + 1)

  points = loops[loop_index]
  first = edges.size
  for vertex, from in points {
    // Each edge leads to the one after it, until the last is joined to the first below.
    invariant first <= edges.size and is_open_chain(edges, loops, loop_index, first, vertex)

    to = points[if vertex + 1 < points.size { vertex + 1 } else { 0 }]
    if from == to { continue }
    id = EdgeId { loop_index, vertex }
    edges.push(Edge { id, segment: Segment { from, to }, next: edges.size + 1 })
  }

  spec open = edges
  if edges.size > first { edges[edges.size - 1].next = first }
  proof closing_lists_loop(open, edges, loops, loop_index, first)
}

// The tree's items are the edges' positions.
pub fn tree_of(edges: [Edge]) -> BoundsTree {
  claim result.size() == edges.size
  claim every at in 0..edges.size { result.box_of(at) == edges[at].bounds() }

  BoundsTree(edges.map(edge => edge.bounds()))
}

pub fn Edge.bounds(self) -> Bounds { Bounds.around(@segment.from, @segment.to) }

// Fails unless the loops are closed curves that touch neither themselves nor each other.
pub fn validate(loops: [List<Point>]) fails Refusal {
  claim if succeeds { is_link(loops) }
  claim if fails refusal { refusal.is_true_of(loops) }

  edges = edges_of(loops)
  if find_short_loop(edges, loops) is some(index) { fail :too_few_vertices(index) }
  proof edges_are_joined(edges, loops)
  if find_touch(edges) is some((i, j)) { fail :touching(edges[i].id, edges[j].id) }

  proof apart_edges_make_link(edges, loops)
}

// Finds a loop that has fewer than three edges.
fn find_short_loop(edges: [Edge], loops: [List<Point>]) -> Int? {
  proved require are_edges_of(edges, loops)

  claim if result is some(index) {
    0 <= index < loops.size and not has_three_vertices(loops[index])
  }

  claim if result is none {
    every index in 0..loops.size { has_edge(edges, index) }
  }

  var is_short = List.filled(loops.size, true)
  for at, edge in edges {
    invariant every index in 0..loops.size { is_short[index] or has_edge(edges, index) }
    invariant every done in 0..at {
      if is_short[edges[done].id.loop_index] { edges[edges[done].next].next == done }
    }

    if edges[edge.next].next != at { is_short[edge.id.loop_index] = false }
  }

  index = try is_short.find(true)
  proof short_loop_lacks_vertices(edges, loops, index)
  index
}

fn find_touch(edges: [Edge]) -> (Int, Int)? {
  proved require are_joined(edges)

  claim if result is some((i, j)) { 0 <= i < j < edges.size and touch_in(edges, i, j) }
  claim if result is none { are_apart(edges) }

  tree = tree_of(edges)
  items = tree.items()
  for at, i in items {
    invariant every done in items[..at] { is_apart_from_later(edges, done) }

    partners = tree.partners(i)
    for count, j in partners {
      invariant every done in partners[..count] { not touch_in(edges, i, done) }

      if edges_touch(edges, i, j) { return (i, j) }
    }

    prove every j in i + 1..edges.size { not touch_in(edges, i, j) } by {
      touching_edges_overlap(edges, i, j)
    }
  }

  none
}

// The vertex that joins an edge to the next isn't a touch.
fn edges_touch(edges: [Edge], i: Int, j: Int) -> Bool {
  require 0 <= i < edges.size, 0 <= j < edges.size

  claim if are_joined(edges) { result == touch_in(edges, i, j) }

  (first, second) = (edges[i].segment, edges[j].segment)
  proof if are_joined(edges) {
    ways_to_touch(first, second, edges[i].next == j, edges[j].next == i)
  }

  if edges[i].next == j { return doubles_back(first.from, first.to, second.to) }
  if edges[j].next == i { return doubles_back(second.from, second.to, first.to) }
  segments_touch(first, second)
}
