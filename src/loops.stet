// What it means for loops to be a link. It's said of the caller's own lists of vertices, and uses
// none of the code that checks them.
part loops_proofs

import ./edges { EdgeId }
import ./space { Point, Segment }
import ./touching { Joints, reversing_keeps_touch, touch }

pub spec fn is_link(loops: [List<Point>]) -> Bool {
  opaque
  (every points in loops { has_three_vertices(points) }) and every first: EdgeId {
    every second: EdgeId { not strands_touch(loops, first, second) }
  }
}

pub spec fn has_three_vertices(points: [Point]) -> Bool {
  opaque
  any a in points {
    any b in points {
      any c in points { a != b and b != c and c != a }
    }
  }
}

pub spec fn strands_touch(loops: [List<Point>], first: EdgeId, second: EdgeId) -> Bool {
  opaque
  first != second
    and is_edge(loops, first)
    and is_edge(loops, second)
    and touch(segment_at(loops, first), segment_at(loops, second), Joints {
      first_leads: leads_to(loops, first, second),
      second_leads: leads_to(loops, second, first),
    })
}

pub spec fn is_vertex(loops: [List<Point>], id: EdgeId) -> Bool {
  0 <= id.loop_index < loops.size and 0 <= id.vertex < loops[id.loop_index].size
}

pub spec fn is_edge(loops: [List<Point>], id: EdgeId) -> Bool {
  is_vertex(loops, id) and not is_repeated(loops[id.loop_index], id.vertex)
}

pub spec fn is_repeated(points: [Point], vertex: Int) -> Bool {
  require 0 <= vertex < points.size

  points[vertex] == point_after(points, vertex)
}

pub spec fn point_after(points: [Point], vertex: Int) -> Point {
  require 0 <= vertex < points.size

  if vertex + 1 < points.size { points[vertex + 1] } else { points[0] }
}

pub spec fn segment_at(loops: [List<Point>], id: EdgeId) -> Segment {
  require is_vertex(loops, id)

  points = loops[id.loop_index]
  Segment { from: points[id.vertex], to: point_after(points, id.vertex) }
}

// Whether only repeated vertices come between two edges of a loop.
pub spec fn leads_to(loops: [List<Point>], first: EdgeId, second: EdgeId) -> Bool {
  is_vertex(loops, first)
    and first.loop_index == second.loop_index
    and only_repeats(loops[first.loop_index], first.vertex, second.vertex)
}

pub spec fn only_repeats(points: [Point], from: Int, to: Int) -> Bool {
  every vertex in 0..points.size {
    if is_on_the_way(from, vertex, to) { is_repeated(points, vertex) }
  }
}

// Whether counting on from one position, and round from the last to the first, passes `at` before
// it comes to the other.
pub spec fn is_on_the_way(from: Int, at: Int, to: Int) -> Bool {
  if from < to { from < at < to } else { from < at or at < to }
}
