// Removes the vertices whose corner triangle nothing pierces. The two edges at such a corner can
// slide across the triangle to its third side without meeting any strand.
import ./bounds_tree { BoundsTree, overlaps }
import ./contact { Triangle }
import ./cutting {
  Cuts, Tangle, cut_stays_sound, flat_corner_is_clear, link_starts_sound, other_keeps_off,
  simplifies_to, sound_tangle_is_link,
}
import ./edges { Edge, edges_of, tree_of }
import ./loops { is_link }
import ./piercing { piercing_is_found, piercing_is_near }
import ./space { Point, Segment }
import ./touching { flat_means_parallel }

// A corner is known by the position of the edge that leads into it. Cutting it stretches that edge
// to the end of the next one, which is removed.
type Strands {
  edges: List<Edge>,
  previous: List<Int>,
  is_removed: List<Bool>,
  loop_count: Size,
  tree: BoundsTree,
}
  claim @tangle().is_in_range()
  claim @previous.size == @edges.size and are_below(@previous, @edges.size)
  claim @tree.size() == @edges.size
  claim every at in 0..@edges.size { @is_removed[at] or @tree.box_of(at) == @edges[at].bounds() }

spec fn Strands.tangle(self) -> Tangle {
  Tangle { edges: @edges, is_removed: @is_removed, loop_count: @loop_count }
}

spec fn are_below(positions: [Int], size: Int) -> Bool {
  every at in positions { 0 <= at < size }
}

// When it returns, every loop is a triangle or has only blocked corners.
pub fn simplified(loops: [List<Point>]) -> List<List<Point>> {
  proved require is_link(loops)

  claim is_link(result) and simplifies_to(loops, result)

  var strands = Strands(loops)
  count = strands.edges.size
  spec start = strands.tangle()
  spec var cuts: List<Int> = []
  proof link_starts_sound(start, loops)

  // A blocked corner isn't tried again until it changes, or the edge that's in its way does.
  var blocked_by = List.filled(count, List<Int>())
  var round = List.filled_by(count, corner => corner)
  for rounds_done in 0..count + 1 {
    invariant strands.edges.size == count and are_below(round, count)
    invariant blocked_by.size == count and every corners in blocked_by { are_below(corners, count) }
    invariant strands.tangle().is_sound() and start.after(cuts) == strands.tangle()
    invariant round.is_empty() or strands.is_removed.count_of(false) + rounds_done <= count

    if round.is_empty() { break }
    spec edges_left = strands.is_removed.count_of(false)
    var next_round = Set<Int>()
    for corner in round {
      invariant strands.edges.size == count and every waiting in next_round { 0 <= waiting < count }
      invariant blocked_by.size == count
        and every corners in blocked_by { are_below(corners, count) }
      invariant strands.tangle().is_sound() and start.after(cuts) == strands.tangle()
      invariant strands.is_removed.count_of(false) + min(next_round.size, 1) <= edges_left

      // A corner beside a cut waits its turn. Otherwise one edge would swallow its neighbors one
      // by one, and ever larger triangles would have to be searched.
      if next_round.has(corner) or not strands.can_spare(corner) { continue }
      if strands.obstacle(corner) is some(edge) {
        blocked_by[edge].push(corner)
        continue
      }

      next_round.extend([strands.previous[corner], corner])
      next_round.extend(replace(edit blocked_by[corner], []))
      next_round.extend(replace(edit blocked_by[strands.edges[corner].next], []))

      proof cut_stays_sound(strands.tangle(), corner)
      strands.cut(corner)
      spec cuts = cuts + [corner]
    }

    round = next_round.keys()
  }

  // Each round but the last removes an edge, so no corner is left waiting.
  prove round.is_empty()

  simpler = strands.loops()
  proof sound_tangle_is_link(strands.tangle(), simpler)
  prove Cuts { start, corners: cuts }.lead(loops, simpler)
  simpler
}

fn Strands.new(loops: [List<Point>]) -> Strands {
  claim result.tangle().is_fresh_from(loops)

  edges = edges_of(loops)
  var previous = List.filled(edges.size, 0)
  for at, edge in edges { previous[edge.next] = at }
  is_removed = List.filled(edges.size, false)
  Strands { tree: tree_of(edges), edges, previous, is_removed, loop_count: loops.size }
}

// Whether the corner is still there, in a loop that's more than a triangle.
fn Strands.can_spare(self, corner: Int) -> Bool {
  require 0 <= corner < @edges.size

  claim result == @tangle().can_spare(corner)

  not @is_removed[corner] and @edges[@edges[@edges[corner].next].next].next != corner
}

// Returns an edge that goes through the corner's triangle or touches it, if there is one.
fn Strands.obstacle(self, corner: Int) -> Int? {
  spec tangle = @tangle()

  proved require tangle.can_spare(corner)

  claim if result is some(edge) { 0 <= edge < @edges.size }
  claim if result is none and tangle.is_sound() { tangle.is_clear(corner) }

  Edge { segment: Segment { from: a, to: b }, next, .. } = @edges[corner]
  triangle = Triangle { a, b, c: @edges[next].segment.to }

  // No loop doubles back, so this vertex is partway along a straight run, and nothing will move.
  if triangle.is_flat() {
    proof flat_means_parallel(a, b, triangle.c)
    proof if tangle.is_sound() { flat_corner_is_clear(tangle, corner) }
    return none
  }

  bounds = triangle.bounds()
  var searched = 0
  while @tree.find(bounds, searched) is some(found) {
    invariant every other in 0..@edges.size {
      if tangle.is_sound()
          and @tree.ranks_below(other, searched)
          and overlaps(@tree.box_of(other), bounds) {
        not tangle.blocks(other, corner)
      }
    }

    decreases @tree.size() - searched

    if @is_in_the_way(found.item, corner, triangle) { return found.item }
    searched = found.rank + 1
  }

  prove every other in 0..@edges.size {
    if tangle.is_sound() { not tangle.blocks(other, corner) }
  } by {
    piercing_is_near(@edges[other].segment, triangle, tangle.joints(other, corner))
  }

  none
}

fn Strands.is_in_the_way(self, other: Int, corner: Int, triangle: Triangle) -> Bool {
  spec tangle = @tangle()
  spec is_blocked = tangle.is_sound()
    and tangle.can_spare(corner)
    and triangle == tangle.triangle(corner)
    and tangle.blocks(other, corner)

  require 0 <= other < @edges.size, 0 <= corner < @edges.size

  claim if is_blocked { result }

  next = @edges[corner].next
  if other == corner or other == next { return false }

  // The edges on either side always touch the triangle at a or c. One that went on into it
  // would have to end there, since the only way out is across one of the corner's own edges.
  var segment = @edges[other].segment
  if @edges[other].next == corner { segment.to = segment.from }
  if @edges[next].next == other { segment.from = segment.to }
  proof if is_blocked {
    other_keeps_off(tangle, other, corner)
    piercing_is_found(@edges[other].segment, triangle, tangle.joints(other, corner), segment)
  }

  triangle.meets(segment)
}

fn Strands.cut(edit self, corner: Int) {
  proved require @tangle().can_spare(corner)

  claim @tangle() == (old self).tangle().cut(corner)

  removed = @edges[corner].next
  Edge { segment, next, .. } = @edges[removed]
  @edges[corner].segment.to = segment.to
  @edges[corner].next = next
  @previous[next] = corner
  @is_removed[removed] = true
  @tree.set(removed, none)
  @tree.set(corner, @edges[corner].bounds())
}

fn Strands.loops(self) -> List<List<Point>> {
  claim @tangle().has_loops(result)

  var loops = List.filled(@loop_count, List<Point>())
  for at, edge in @edges {
    invariant @tangle().has_loops_up_to(loops, at)

    if not @is_removed[at] { loops[edge.id.loop_index].push(edge.segment.from) }
  }

  loops
}
