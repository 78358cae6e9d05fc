// The straight pieces of a set of loops, and the check that none of them touch.
import ./bounds { Bounds }
import ./bounds_tree { BoundsTree }
import ./contact { doubles_back, segments_touch }
import ./space { Point, Segment }

// Names the edge from `loops[loop_index][vertex]` to the next vertex of that loop.
pub data EdgeId { loop_index: Int, vertex: Int }

EdgeId is Shown {
  fn text(self) -> Text { "edge {@vertex} of loop {@loop_index}" }
}

// `next` is the position, in the list of all edges, of the one that starts where this one ends.
pub data Edge { id: EdgeId, segment: Segment, next: Int }

// Why some loops aren't a link. `too_few_vertices` holds the loop's index.
pub type Refusal = too_few_vertices(Int) | touching(EdgeId, EdgeId)

Refusal is Shown {
  fn text(self) -> Text {
    match self {
      :too_few_vertices(index) => "loop {index} has fewer than three different vertices"
      :touching(first, second) => "{first} touches {second}"
    }
  }
}

// Lists the edges in order, loop by loop. A vertex that's the same as the next one starts no edge.
pub fn edges_of(loops: [List<Point>]) -> List<Edge> {
  var edges = List<Edge>()
  for loop_index, points in loops {
    first = edges.size
    for vertex, from in points {
      to = points[(vertex + 1) % points.size]
      if from == to { continue }
      id = EdgeId { loop_index, vertex }
      edges.push(Edge { id, segment: Segment { from, to }, next: edges.size + 1 })
    }

    if edges.size > first { edges[edges.size - 1].next = first }
  }

  edges
}

// The tree's items are the edges' positions.
pub fn tree_of(edges: [Edge]) -> BoundsTree {
  BoundsTree(edges.map(edge => Bounds.around(edge.segment.from, edge.segment.to)))
}

// Fails unless the loops are closed curves that touch neither themselves nor each other.
pub fn validate(loops: [List<Point>]) fails Refusal {
  edges = edges_of(loops)
  var edge_counts = List.filled(loops.size, 0)
  for edge in edges { edge_counts[edge.id.loop_index] += 1 }
  if edge_counts.find_where(count => count < 3) is some(index) { fail :too_few_vertices(index) }

  tree = tree_of(edges)
  for i in tree.items() {
    for j in tree.partners(i) {
      if edges_touch(edges, i, j) { fail :touching(edges[i].id, edges[j].id) }
    }
  }
}

// The vertex that joins an edge to the next isn't a touch.
fn edges_touch(edges: [Edge], i: Int, j: Int) -> Bool {
  (first, second) = (edges[i].segment, edges[j].segment)
  if edges[i].next == j { return doubles_back(first.from, first.to, second.to) }
  if edges[j].next == i { return doubles_back(second.from, second.to, first.to) }
  segments_touch(first, second)
}
