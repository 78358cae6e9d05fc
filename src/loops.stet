// What it means for loops to be a link. It's said of the caller's own lists of vertices, and uses
// none of the code that checks them.
part loops_proofs

import ./edges { EdgeId }
import ./space { Point, Segment }
import ./touching { Joints, reversing_keeps_touch, touch }

pub spec fn is_link(loops: [List<Point>]) -> Bool {
  opaque
  (every points in loops { has_three_vertices(points) }) and every first: EdgeId {
    every second: EdgeId { not strands_touch(loops, first, second) }
  }
}

pub spec fn has_three_vertices(points: [Point]) -> Bool {
  opaque
  any a in points {
    any b in points {
      any c in points { a != b and b != c and c != a }
    }
  }
}

pub spec fn strands_touch(loops: [List<Point>], first: EdgeId, second: EdgeId) -> Bool {
  opaque
  first != second
    and is_edge(loops, first)
    and is_edge(loops, second)
    and touch(segment_at(loops, first), segment_at(loops, second), Joints {
      first_leads: leads_to(loops, first, second),
      second_leads: leads_to(loops, second, first),
    })
}

pub spec fn is_vertex(loops: [List<Point>], id: EdgeId) -> Bool {
  0 <= id.loop_index < loops.size and 0 <= id.vertex < loops[id.loop_index].size
}

pub spec fn is_edge(loops: [List<Point>], id: EdgeId) -> Bool {
  is_vertex(loops, id) and not is_repeated(loops[id.loop_index], id.vertex)
}

pub spec fn is_repeated(points: [Point], vertex: Int) -> Bool {
  require 0 <= vertex < points.size

  points[vertex] == point_after(points, vertex)
}

pub spec fn point_after(points: [Point], vertex: Int) -> Point {
  require 0 <= vertex < points.size

  if vertex + 1 < points.size { points[vertex + 1] } else { points[0] }
}

pub spec fn segment_at(loops: [List<Point>], id: EdgeId) -> Segment {
  require is_vertex(loops, id)

  points = loops[id.loop_index]
  Segment { from: points[id.vertex], to: point_after(points, id.vertex) }
}

// Whether only repeated vertices come between two edges of a loop.
pub spec fn leads_to(loops: [List<Point>], first: EdgeId, second: EdgeId) -> Bool {
  is_vertex(loops, first)
    and first.loop_index == second.loop_index
    and only_repeats(loops[first.loop_index], first.vertex, second.vertex)
}

pub spec fn only_repeats(points: [Point], from: Int, to: Int) -> Bool {
  every vertex in 0..points.size {
    if is_on_the_way(from, vertex, to) { is_repeated(points, vertex) }
  }
}

// Whether counting on from one position, and round from the last to the first, passes `at` before
// it comes to the other.
pub spec fn is_on_the_way(from: Int, at: Int, to: Int) -> Bool {
  if from < to { from < at < to } else { from < at or at < to }
}

// A loop's vertices, leaving out each that's the same as the next one round.
pub spec fn without_repeats(points: [Point]) -> [Point] { unrepeated_before(points, points.size) }

pub spec fn unrepeated_before(points: [Point], end: Int) -> [Point] {
  decreases max(end, 0)

  if not (0 < end <= points.size) { return [] }
  earlier = unrepeated_before(points, end - 1)
  if is_repeated(points, end - 1) { earlier } else { earlier + [points[end - 1]] }
}

// Whether leaving some points out of `all`, and moving none, gives `kept`.
pub spec fn is_subsequence(kept: [Point], all: [Point]) -> Bool {
  decreases all.size

  claim if result { kept.size <= all.size }

  last = all.last() else return kept.size == 0
  earlier = all[..all.size - 1]
  is_subsequence(kept, earlier)
    or (kept.last() == last and is_subsequence(kept[..kept.size - 1], earlier))
}

// Whether a loop still has what simplifying to a target has to leave it.
pub spec fn respects_target(before: [Point], after: [Point], target: Int) -> Bool {
  all = without_repeats(before)
  is_subsequence(after, all)
    and if all.size <= target { after == all } else { after.size >= target }
}
