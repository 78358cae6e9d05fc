// Removes the vertices whose corner triangle nothing pierces. The two edges at such a corner can
// slide across the triangle to its third side without meeting any strand.
import ./bounds { Bounds }
import ./bounds_tree { BoundsTree }
import ./contact { Triangle }
import ./edges { Edge, edges_of, tree_of }
import ./space { Point, Segment }

// A corner is known by the position of the edge that leads into it. Cutting it stretches that edge
// to the end of the next one, which is removed.
type Strands {
  edges: List<Edge>,
  previous: List<Int>,
  is_removed: List<Bool>,
  loop_sizes: List<Int>,
  tree: BoundsTree,
}

// No strands may touch. When it returns, every loop is a triangle or has only blocked corners.
pub fn simplified(loops: [List<Point>]) -> List<List<Point>> {
  var strands = Strands(loops)
  count = strands.edges.size

  // A blocked corner isn't tried again until it changes, or the edge that's in its way does.
  var blocked_by = List.filled(count, List<Int>())
  var round = List.filled_by(count, corner => corner)
  while not round.is_empty() {
    var next_round = Set<Int>()
    for corner in round {
      // A corner beside a cut waits its turn. Otherwise one edge would swallow its neighbors one
      // by one, and ever larger triangles would have to be searched.
      if next_round.has(corner) or not strands.can_spare(corner) { continue }
      if strands.obstacle(corner) is some(edge) {
        blocked_by[edge].push(corner)
        continue
      }

      next_round.extend([strands.previous[corner], corner])
      for edge in [corner, strands.edges[corner].next] {
        next_round.extend(replace(edit blocked_by[edge], []))
      }

      strands.cut(corner)
    }

    round = next_round.keys()
  }

  strands.loops()
}

fn Strands.new(loops: [List<Point>]) -> Strands {
  edges = edges_of(loops)
  var previous = List.filled(edges.size, 0), loop_sizes = List.filled(loops.size, 0)
  for at, edge in edges {
    previous[edge.next] = at
    loop_sizes[edge.id.loop_index] += 1
  }

  is_removed = List.filled(edges.size, false)
  Strands { tree: tree_of(edges), edges, previous, is_removed, loop_sizes }
}

fn Strands.can_spare(self, corner: Int) -> Bool {
  not @is_removed[corner] and @loop_sizes[@edges[corner].id.loop_index] > 3
}

// Returns an edge that goes through the corner's triangle or touches it, if there is one.
fn Strands.obstacle(self, corner: Int) -> Int? {
  Edge { segment: Segment { from: a, to: b }, next, .. } = @edges[corner]
  c = @edges[next].segment.to
  triangle = Triangle { a, b, c }

  // No loop doubles back, so this vertex is partway along a straight run, and nothing will move.
  if triangle.is_flat() { return none }

  @tree.find(triangle.bounds(), other => {
    if other == corner or other == next { return false }

    // The edges on either side always touch the triangle at a or c. One that went on into it
    // would have to end there, since the only way out is across one of the corner's own edges.
    var segment = @edges[other].segment
    if other == @previous[corner] { segment.to = segment.from }
    if other == @edges[next].next { segment.from = segment.to }
    triangle.meets(segment)
  })
}

fn Strands.cut(edit self, corner: Int) {
  removed = @edges[corner].next
  Edge { id, segment, next } = @edges[removed]
  @edges[corner].segment.to = segment.to
  @edges[corner].next = next
  @previous[next] = corner
  @is_removed[removed] = true
  @loop_sizes[id.loop_index] -= 1
  @tree.set(removed, none)
  @tree.set(corner, Bounds.around(@edges[corner].segment.from, segment.to))
}

fn Strands.loops(self) -> List<List<Point>> {
  var loops = List.filled(@loop_sizes.size, List<Point>())
  for at, edge in @edges {
    if not @is_removed[at] { loops[edge.id.loop_index].push(edge.segment.from) }
  }

  loops
}
