// Proofs about which of a loop's vertices are left after some cuts, and how many.
part of cutting

pub spec fn Tangle.loop_size(self, index: Int) -> Int { @vertices(index, @edges.size).size }

// The starts of the edges, before `end`, that a loop has left.
spec fn Tangle.vertices(self, index: Int, end: Int) -> [Point] {
  decreases max(end, 0)

  if end <= 0 { return [] }
  earlier = @vertices(index, end - 1)
  if @is_in_loop(end - 1, index) { earlier + [@edges[end - 1].segment.from] } else { earlier }
}

// Whether each edge that's left was in the earlier tangle, in the same loop and with the same
// start.
spec fn Tangle.is_part_of(self, earlier: Tangle) -> Bool {
  @edges.size == earlier.edges.size and every at in 0..@edges.size {
    if @is_live(at) {
      earlier.is_live(at)
        and @edges[at].id == earlier.edges[at].id
        and @edges[at].segment.from == earlier.edges[at].segment.from
    }
  }
}

pub proof fn loops_have_their_sizes(tangle: Tangle, loops: [List<Point>]) {
  require tangle.has_loops(loops)

  claim every index in 0..loops.size { loops[index].size == tangle.loop_size(index) } by {
    loop_is_its_vertices(tangle, loops, index)
  }
}

pub proof fn cut_takes_one_vertex(tangle: Tangle, corner: Int) {
  require tangle.is_sound(), tangle.can_spare(corner)

  claim every index in 0..tangle.loop_count {
    tangle.cut(corner).loop_size(index)
      == tangle.loop_size(index) - Int(index == tangle.edges[corner].id.loop_index)
  } by {
    cut_takes_one_before(tangle, corner, index, tangle.edges.size)
  }
}

proof fn cut_takes_one_before(tangle: Tangle, corner: Int, index: Int, end: Int) {
  gone = tangle.next(corner)

  require tangle.can_spare(corner)
  decreases max(end, 0)

  claim tangle.cut(corner).vertices(index, end).size
    == tangle.vertices(index, end).size - Int(gone < end and tangle.is_in_loop(gone, index))

  if end > 0 { cut_takes_one_before(tangle, corner, index, end - 1) }
}

pub proof fn cuts_respect_target(
  cuts: Cuts,
  end: Tangle,
  before: [List<Point>],
  after: [List<Point>],
  index: Int,
  target: Int,
) {
  start = cuts.start

  require can_be_numbered(before), 0 <= index < before.size
  require start.is_fresh_from(before), start.after(cuts.corners) == end, end.has_loops(after)
  require after.size == before.size
  require end.loop_size(index) >= min(start.loop_size(index), target)

  claim respects_target(before[index], after[index], target)

  fresh_loop_has_no_repeats(start, before, index, start.edges.size, before[index].size)
  cuts_leave_a_part(start, cuts.corners)
  part_is_subsequence(end, start, index, start.edges.size)
  loop_is_its_vertices(end, after, index)
  all = without_repeats(before[index])
  if all.size <= target { whole_subsequence_is_all(after[index], all) }
}

// The loop's edges before position `end` are those that start before `vertex`.
proof fn fresh_loop_has_no_repeats(
  tangle: Tangle,
  loops: [List<Point>],
  index: Int,
  end: Int,
  vertex: Int,
) {
  edges = tangle.edges

  require can_be_numbered(loops), tangle.is_fresh_from(loops), 0 <= index < loops.size
  require 0 <= end <= edges.size, 0 <= vertex <= loops[index].size
  require every at in 0..edges.size {
    if edges[at].id.loop_index == index { (at < end) == (edges[at].id.vertex < vertex) }
  }

  decreases end + vertex

  claim tangle.vertices(index, end) == unrepeated_before(loops[index], vertex)

  if end > 0 and edges[end - 1].id.loop_index != index {
    fresh_loop_has_no_repeats(tangle, loops, index, end - 1, vertex)
  } else if vertex > 0 and is_repeated(loops[index], vertex - 1) {
    fresh_loop_has_no_repeats(tangle, loops, index, end, vertex - 1)
  } else if vertex > 0 {
    prove lists(edges, EdgeId { loop_index: index, vertex: vertex - 1 })
    fresh_loop_has_no_repeats(tangle, loops, index, end - 1, vertex - 1)
  }
}

proof fn cuts_leave_a_part(start: Tangle, corners: [Int]) {
  decreases corners.size

  claim if start.after(corners) is some(end) { end.is_part_of(start) }

  if corners.size > 0 { cuts_leave_a_part(start, corners[..corners.size - 1]) }
}

proof fn part_is_subsequence(later: Tangle, earlier: Tangle, index: Int, end: Int) {
  require later.is_part_of(earlier)
  decreases max(end, 0)

  claim is_subsequence(later.vertices(index, end), earlier.vertices(index, end))

  if end > 0 { part_is_subsequence(later, earlier, index, end - 1) }
}

proof fn loop_is_its_vertices(tangle: Tangle, loops: [List<Point>], index: Int) {
  require tangle.has_loops(loops), 0 <= index < loops.size

  claim loops[index] == tangle.vertices(index, tangle.edges.size)

  kept_edges_start_at_vertices(tangle, index, tangle.edges.size)
}

proof fn kept_edges_start_at_vertices(tangle: Tangle, index: Int, end: Int) {
  decreases max(end, 0)

  claim tangle.start_at(tangle.kept(index, end), tangle.vertices(index, end))

  if end > 0 { kept_edges_start_at_vertices(tangle, index, end - 1) }
}

proof fn whole_subsequence_is_all(kept: [Point], all: [Point]) {
  require is_subsequence(kept, all), kept.size >= all.size
  decreases all.size

  claim kept == all

  if all.size > 0 {
    whole_subsequence_is_all(kept[..kept.size - 1], all[..all.size - 1])
  }
}
