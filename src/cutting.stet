// What simplifying is allowed to do: cut corners, one at a time, that no strand is in the way of.
part cutting_proofs, keeping_proofs

import ./contact { Triangle }
import ./edges {
  Edge, EdgeId, are_edges_of, edges_are_joined, is_joined, is_true_edge, lists,
  short_loop_lacks_vertices, three_vertices, touch_in, touches_match,
}
import ./loops {
  can_be_numbered, has_three_vertices, is_edge, is_link, is_on_the_way, is_repeated, is_vertex,
  leads_to, segment_at, strands_touch, is_subsequence, respects_target, unrepeated_before,
  without_repeats,
}
import ./piercing { keeps_off, pierces, shortcut_is_untouched, straight_run_is_clear }
import ./space { Point, Segment, arrow }
import ./touching { Joints, Places, folds, touches_there, touching_is_mutual }

// Some loops' edges, of which some have been removed. A corner is known by the position of the edge
// that leads into it.
pub spec data Tangle { edges: List<Edge>, is_removed: List<Bool>, loop_count: Int }

pub spec data Cuts { start: Tangle, corners: List<Int> }

pub spec fn simplifies_to(before: [List<Point>], after: [List<Point>]) -> Bool {
  opaque
  any cuts: Cuts { cuts.lead(before, after) }
}

pub spec fn Cuts.lead(self, before: [List<Point>], after: [List<Point>]) -> Bool {
  opaque
  @start.is_fresh_from(before) and @start.after(@corners) is some(end) and end.has_loops(after)
}

pub spec fn Tangle.is_fresh_from(self, loops: [List<Point>]) -> Bool {
  are_edges_of(@edges, loops)
    and @loop_count == loops.size
    and @is_removed.size == @edges.size
    and not @is_removed.has(true)
}

// Cuts the corners in order. It's none if one of them isn't clear when its turn comes.
pub spec fn Tangle.after(self, corners: [Int]) -> Tangle? {
  corner = corners.last() else return self
  before = try @after(corners[..corners.size - 1])
  if before.is_clear(corner) { before.cut(corner) } else { none }
}

// Whether the corner's loop has more than three edges, and no edge pierces the corner's triangle.
pub spec fn Tangle.is_clear(self, corner: Int) -> Bool {
  @can_spare(corner) and every other in 0..@edges.size { not @blocks(other, corner) }
}

pub spec fn Tangle.can_spare(self, corner: Int) -> Bool {
  @is_in_range() and @is_live(corner) and @next(@next(@next(corner))) != corner
}

pub spec fn Tangle.blocks(self, other: Int, corner: Int) -> Bool {
  require @can_spare(corner)

  @is_live(other)
    and other != corner
    and other != @next(corner)
    and pierces(@edges[other].segment, @triangle(corner), @joints(other, corner))
}

pub spec fn Tangle.joints(self, other: Int, corner: Int) -> Joints {
  require @can_spare(corner), @is_live(other)

  Joints { first_leads: @next(other) == corner, second_leads: @next(@next(corner)) == other }
}

pub spec fn Tangle.triangle(self, corner: Int) -> Triangle {
  require @is_in_range(), @is_live(corner)

  Segment { from, to } = @edges[corner].segment
  Triangle { a: from, b: to, c: @edges[@next(corner)].segment.to }
}

// Stretches the corner's first edge to the end of its second, which is removed.
pub spec fn Tangle.cut(self, corner: Int) -> Tangle {
  require @can_spare(corner)

  (first, second) = (@edges[corner], @edges[@next(corner)])
  segment = Segment { from: first.segment.from, to: second.segment.to }
  Tangle {
    ..self,
    edges: @edges.with_item_at(corner, Edge { id: first.id, segment, next: second.next }),
    is_removed: @is_removed.with_item_at(first.next, true),
  }
}

// Whether each loop's vertices are the starts of the edges that it has left, in order.
pub spec fn Tangle.has_loops(self, loops: [List<Point>]) -> Bool {
  @has_loops_up_to(loops, @edges.size)
}

pub spec fn Tangle.has_loops_up_to(self, loops: [List<Point>], end: Int) -> Bool {
  loops.size == @loop_count
    and every index in 0..loops.size { @start_at(@kept(index, end), loops[index]) }
}

spec fn Tangle.start_at(self, positions: [Int], points: [Point]) -> Bool {
  positions.size == points.size and every vertex in 0..points.size {
    0 <= positions[vertex] < @edges.size
      and @edges[positions[vertex]].segment.from == points[vertex]
  }
}

// The positions, before `end`, of the edges that a loop has left.
spec fn Tangle.kept(self, loop_index: Int, end: Int) -> [Int] {
  decreases max(end, 0)

  claim every at in result { at < end and @is_in_loop(at, loop_index) }
  claim every at in 0..end {
    if @is_in_loop(at, loop_index) { result.has(at) }
  }

  claim every j in 0..result.size {
    every i in 0..j { result[i] < result[j] }
  }

  if end <= 0 { return [] }
  earlier = @kept(loop_index, end - 1)
  if @is_in_loop(end - 1, loop_index) { earlier + [end - 1] } else { earlier }
}

pub spec fn Tangle.is_live(self, at: Int) -> Bool {
  0 <= at < @edges.size and at < @is_removed.size and not @is_removed[at]
}

spec fn Tangle.is_in_loop(self, at: Int, loop_index: Int) -> Bool {
  @is_live(at) and @edges[at].id.loop_index == loop_index
}

pub spec fn Tangle.next(self, at: Int) -> Int {
  require 0 <= at < @edges.size

  @edges[at].next
}

pub spec fn Tangle.is_in_range(self) -> Bool {
  @is_removed.size == @edges.size and every edge in @edges {
    0 <= edge.next < @edges.size and 0 <= edge.id.loop_index < @loop_count
  }
}
