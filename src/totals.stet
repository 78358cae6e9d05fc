// Proofs that a true list of crossings adds up to the totals in linking.stet.
import ./edges { EdgeId }
import ./linking { are_seen_clearly, crossing_total, edge_at, edge_total, is_clear_pair, sum_up_to }
import ./loops {
  can_be_numbered, has_three_vertices, is_edge, is_link, is_repeated, is_vertex, point_after,
  segment_at, strands_touch,
}
import ./picture {
  are_crossings_of, has_pair, is_between, is_clear, is_start_hidden, is_true_crossing,
  seem_to_cross,
}
import ./projection { Crossing }
import ./space { Point }
import ./touching { Joints }
import ./view { View, longer_edge_hides_too, one_passes_over, point_crosses_nothing }
import ./winding { crossing_sign, sign_is_mutual }

// The sum of the signs of the crossings between two loops.
pub spec fn signed_total(crossings: [Crossing], a: Int, b: Int) -> Int {
  crossings.sum(each => if vertices_of(each, a, b) is none { 0 } else { each.sign })
}

// The numbers of the crossing's edges in loops a and b, if it's between those.
spec fn vertices_of(crossing: Crossing, a: Int, b: Int) -> (Int, Int)? {
  Crossing { over, under, .. } = crossing
  if over.loop_index == a and under.loop_index == b { return (over.vertex, under.vertex) }
  if over.loop_index == b and under.loop_index == a { return (under.vertex, over.vertex) }
  none
}

spec fn are_two_loops(loops: [List<Point>], a: Int, b: Int) -> Bool {
  can_be_numbered(loops) and 0 <= a < loops.size and 0 <= b < loops.size and a != b
}

pub proof fn loops_are_seen_clearly(loops: [List<Point>], view: View, a: Int, b: Int) {
  require is_link(loops), is_clear(loops, view), are_two_loops(loops, a, b)

  claim are_seen_clearly(view, loops[a], loops[b])

  prove every i in 0..loops[a].size {
    every j in 0..loops[b].size {
      is_clear_pair(view, edge_at(loops[a], i), edge_at(loops[b], j))
    }
  } by {
    pair_is_clear(
      loops,
      view,
      EdgeId { loop_index: a, vertex: i },
      EdgeId { loop_index: b, vertex: j },
    )
  }
}

proof fn pair_is_clear(loops: [List<Point>], view: View, first: EdgeId, second: EdgeId) {
  (one, other) = (segment_at(loops, first), segment_at(loops, second))

  require can_be_numbered(loops)
  require is_link(loops), is_clear(loops, view), is_vertex(loops, first), is_vertex(loops, second)
  require first.loop_index != second.loop_index

  claim is_clear_pair(view, one, other)

  vertex_is_shown(loops, view, first, second.loop_index, other.from)
  vertex_is_shown(loops, view, first, second.loop_index, other.to)
  vertex_is_shown(loops, view, second, first.loop_index, one.from)
  if view.crosses(one, other) {
    point_crosses_nothing(view, one, other)
    prove not strands_touch(loops, first, second)
    one_passes_over(view, one, other, Joints {})
  }
}

proof fn vertex_is_shown(
  loops: [List<Point>],
  view: View,
  edge: EdgeId,
  loop_index: Int,
  point: Point,
) {
  segment = segment_at(loops, edge)

  require is_link(loops), is_clear(loops, view), is_vertex(loops, edge)
  require are_two_loops(loops, edge.loop_index, loop_index), loops[loop_index].has(point)

  claim not view.hides(segment, point)

  own = EdgeId { loop_index, vertex: edge_from(loops[loop_index], point) }
  hider = if is_edge(loops, edge) {
    edge
  } else {
    EdgeId { ..edge, vertex: edge_from(loops[edge.loop_index], segment.from) }
  }

  prove not is_start_hidden(loops, view, own, hider)
  longer_edge_hides_too(view, segment_at(loops, hider), point)
}

// Finds an edge that starts at one of a loop's points.
spec fn edge_from(points: [Point], point: Point) -> Int {
  opaque

  require has_three_vertices(points), points.has(point)

  claim 0 <= result < points.size and points[result] == point and not is_repeated(points, result)

  for vertex in 0..points.size {
    invariant every done in 0..vertex { points[done] != point or is_repeated(points, done) }

    if points[vertex] == point and not is_repeated(points, vertex) { return vertex }
  }

  start = points.find(point) else never
  prove every at in 0..points.size { points[at] == point } by {
    loop_never_leaves(points, start, at)
  }

  never
}

proof fn loop_never_leaves(points: [Point], start: Int, at: Int) {
  require 0 <= start < points.size, 0 <= at < points.size
  require every vertex in 0..points.size {
    points[vertex] != points[start] or is_repeated(points, vertex)
  }

  decreases if start <= at { at } else { at + points.size }

  claim points[at] == points[start]

  if at == start { return }
  before = if at == 0 { points.size - 1 } else { at - 1 }
  loop_never_leaves(points, start, before)
}

pub proof fn crossings_add_up(
  crossings: [Crossing],
  loops: [List<Point>],
  view: View,
  a: Int,
  b: Int,
) {
  require are_crossings_of(crossings, loops, view), are_two_loops(loops, a, b)

  claim signed_total(crossings, a, b) == crossing_total(view, loops[a], loops[b])

  all = Block { a, b, rows: (0, loops[a].size), columns: (0, loops[b].size) }
  rows_add_up(crossings, loops, view, all)
  prove every each in crossings { all.has(each) == (vertices_of(each, a, b) is not none) }
}

// The pairs of edges whose numbers are in one range in loop a, and in another in loop b.
spec data Block { a: Int, b: Int, rows: (Int, Int), columns: (Int, Int) }

spec fn Block.has(self, crossing: Crossing) -> Bool {
  vertices_of(crossing, @a, @b) is some((i, j))
    and @rows.0 <= i < @rows.1
    and @columns.0 <= j < @columns.1
}

spec fn Block.total(self, crossings: [Crossing]) -> Int {
  crossings.sum(each => if @has(each) { each.sign } else { 0 })
}

proof fn block_splits(crossings: [Crossing], whole: Block, one: Block, other: Block) {
  require every each in crossings {
    whole.has(each) == (one.has(each) or other.has(each))
      and not (one.has(each) and other.has(each))
  }

  claim whole.total(crossings) == one.total(crossings) + other.total(crossings)
}

proof fn rows_add_up(crossings: [Crossing], loops: [List<Point>], view: View, block: Block) {
  (first, second, end) = (loops[block.a], loops[block.b], block.rows.1)

  require are_crossings_of(crossings, loops, view), are_two_loops(loops, block.a, block.b)
  require block.rows.0 == 0, 0 <= end <= first.size, block.columns == (0, second.size)
  decreases end

  claim block.total(crossings) == sum_up_to(first, end, edge => edge_total(view, edge, second))

  if end == 0 { return }
  (earlier, last) = (Block { ..block, rows: (0, end - 1) }, Block { ..block, rows: (end - 1, end) })
  rows_add_up(crossings, loops, view, earlier)
  row_adds_up(crossings, loops, view, last)
}

proof fn row_adds_up(crossings: [Crossing], loops: [List<Point>], view: View, block: Block) {
  (first, second) = (loops[block.a], loops[block.b])
  (row, end) = (block.rows.0, block.columns.1)

  require are_crossings_of(crossings, loops, view), are_two_loops(loops, block.a, block.b)
  require 0 <= row < first.size,
    block.rows.1 == row + 1,
    block.columns.0 == 0,
    0 <= end <= second.size
  decreases end

  claim block.total(crossings)
    == sum_up_to(second, end, other => crossing_sign(view, edge_at(first, row), other))

  if end == 0 { return }
  earlier = Block { ..block, columns: (0, end - 1) }
  last = Block { ..block, columns: (end - 1, end) }
  row_adds_up(crossings, loops, view, earlier)
  pair_adds_up(
    crossings,
    loops,
    view,
    EdgeId { loop_index: block.a, vertex: row },
    EdgeId { loop_index: block.b, vertex: end - 1 },
    last,
  )
  block_splits(crossings, block, earlier, last)
}

proof fn pair_adds_up(
  crossings: [Crossing],
  loops: [List<Point>],
  view: View,
  first: EdgeId,
  second: EdgeId,
  block: Block,
) {
  (one, other) = (segment_at(loops, first), segment_at(loops, second))

  require are_crossings_of(crossings, loops, view),
    is_vertex(loops, first),
    is_vertex(loops, second)
  require every each in crossings { block.has(each) == is_between(each, first, second) }

  claim block.total(crossings) == crossing_sign(view, one, other)

  sign_is_mutual(view, one, other)
  point_crosses_nothing(view, one, other)
  if crossings.find_where(each => is_between(each, first, second)) is some(at) {
    prove every i in 0..crossings.size { i == at or not block.has(crossings[i]) }
  }
}
