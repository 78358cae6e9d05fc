// Removes the vertices whose corner triangle nothing pierces. The two edges at such a corner can
// slide across the triangle to its third side without meeting any strand.
import ./agenda { Agenda, scale_count, scale_of }
import ./bounds_tree { BoundsTree, overlaps }
import ./contact { Triangle }
import ./cutting {
  Cuts, Tangle, cut_stays_sound, cut_takes_one_vertex, cuts_respect_target, loops_have_their_sizes,
  flat_corner_is_clear, link_starts_sound, other_keeps_off, simplifies_to, sound_tangle_is_link,
}
import ./edges { Edge, edges_of, tree_of }
import ./fan { Fan, piercing_meets_region }
import ./indexes { are_below }
import ./loops { is_link, respects_target }
import ./piercing { piercing_is_found, piercing_is_near }
import ./ranking { Ranking }
import ./space { Point, Segment }
import ./touching { flat_means_parallel }

// A corner is known by the position of the edge that leads into it. Cutting it stretches that edge
// to the end of the next one, which is removed.
type Strands {
  edges: List<Edge>,
  previous: List<Int>,
  is_removed: List<Bool>,
  loop_count: Size,
  tree: BoundsTree,
}
  claim @tangle().is_in_range()
  claim @previous.size == @edges.size and are_below(@previous, @edges.size)
  claim @tree.size() == @edges.size
  claim every at in 0..@edges.size { @is_removed[at] or @tree.box_of(at) == @edges[at].bounds() }

spec fn Strands.tangle(self) -> Tangle {
  Tangle { edges: @edges, is_removed: @is_removed, loop_count: @loop_count }
}

spec fn Strands.cut_count(self) -> Int { @is_removed.count_of(true) }

// When it returns, every loop is a triangle or has only blocked corners.
pub fn simplified(loops: [List<Point>]) -> List<List<Point>> {
  proved require is_link(loops)

  claim is_link(result) and simplifies_to(loops, result)
  claim result.size == loops.size

  var strands = Strands(loops)
  count = strands.edges.size
  spec start = strands.tangle()
  spec var cuts: List<Int> = []
  proof link_starts_sound(start, loops)

  // Small corners go first. Otherwise a straight run would become one long edge while the strands
  // around it still had many vertices, and each cut at its end would have to search them all.
  var agenda = Agenda(count)
  strands.schedule(edit agenda, List.filled_by(count, corner => corner))

  // A blocked corner isn't tried again until it changes, or the edge that's in its way does.
  var blocked_by = List.filled(count, List<Int>())
  for rounds_done in 0..scale_count * (count + 1) {
    invariant strands.edges.size == count and agenda.corner_count == count
    invariant blocked_by.size == count and every corners in blocked_by { are_below(corners, count) }
    invariant strands.tangle().is_sound() and start.after(cuts) == strands.tangle()
    invariant agenda.is_done() or rounds_done <= scale_count * strands.cut_count() + agenda.scale

    if agenda.is_done() { break }
    scale = agenda.scale
    for corner in agenda.take_round() {
      invariant strands.edges.size == count and agenda.corner_count == count
      invariant blocked_by.size == count
        and every corners in blocked_by { are_below(corners, count) }
      invariant strands.tangle().is_sound() and start.after(cuts) == strands.tangle()
      invariant rounds_done < scale_count * strands.cut_count() + agenda.scale

      // A corner that has grown was added again, at its new scale.
      if not strands.can_spare(corner) or scale_of(strands.triangle(corner)) > scale { continue }
      if strands.obstacle(corner) is some(edge) {
        blocked_by[edge].push(corner)
        continue
      }

      affected = take_affected(edit blocked_by, strands, corner)
      proof cut_stays_sound(strands.tangle(), corner)
      strands.cut(corner)
      spec cuts = cuts + [corner]
      strands.schedule(edit agenda, affected)
    }
  }

  // Each round removes an edge or goes on to a larger scale, so no corner is left waiting.
  prove agenda.is_done()

  simpler = strands.loops()
  proof sound_tangle_is_link(strands.tangle(), simpler)
  prove Cuts { start, corners: cuts }.lead(loops, simpler)
  simpler
}

// Always cuts the smallest clear corner of the loops that have more vertices than the target. When
// it returns, every loop is within the target or has only blocked corners.
pub fn simplified_to(loops: [List<Point>], target: Int) -> List<List<Point>> {
  proved require is_link(loops) and target >= 3

  claim is_link(result) and simplifies_to(loops, result)
  claim result.size == loops.size
  claim every index in 0..loops.size { respects_target(loops[index], result[index], target) }

  var strands = Strands(loops)
  count = strands.edges.size
  spec start = strands.tangle()
  spec var cuts: List<Int> = []
  proof link_starts_sound(start, loops)

  var sizes = strands.loop_sizes()
  var ranking = Ranking(count)
  strands.rank(edit ranking, List.filled_by(count, corner => corner))

  var blocked_by = List.filled(count, List<Int>()), fan = Fan(count)

  // Each pass removes an edge, so the corners run out before the passes do.
  for _ in 0..count {
    invariant strands.tangle().is_sound() and start.after(cuts) == strands.tangle()
    invariant every index in 0..loops.size {
      sizes[index] == strands.tangle().loop_size(index)
        and sizes[index] >= min(start.loop_size(index), target)
    }

    // No cut makes the fan lose track of an edge.
    invariant fan.accounts_for_all(strands.edges, strands.is_removed)

    corner = strands.next_to_cut(edit ranking, edit blocked_by, edit fan, sizes, target) else break
    affected = take_affected(edit blocked_by, strands, corner)
    fan.follow_cut(corner, strands.triangle(corner))
    proof cut_stays_sound(strands.tangle(), corner)
    proof cut_takes_one_vertex(strands.tangle(), corner)
    strands.cut(corner)
    spec cuts = cuts + [corner]
    sizes[strands.edges[corner].id.loop_index] -= 1
    strands.rank(edit ranking, affected)
  }

  simpler = strands.loops()
  proof sound_tangle_is_link(strands.tangle(), simpler)
  prove every index in 0..loops.size { respects_target(loops[index], simpler[index], target) } by {
    cuts_respect_target(
      Cuts { start, corners: cuts },
      strands.tangle(),
      loops,
      simpler,
      index,
      target,
    )
  }

  simpler
}

// Returns the smallest clear corner of the loops that are over the target. The smaller ones that
// are blocked are set aside, until they change or the edge that's in their way does.
fn Strands.next_to_cut(
  self,
  edit ranking: Ranking,
  edit blocked_by: [List<Int>],
  edit fan: Fan,
  sizes: [Int],
  target: Int,
) -> Int? {
  spec count = @edges.size

  proved require ranking.corner_count == count and blocked_by.size == count
  proved require every corners in blocked_by { are_below(corners, count) }
  proved require sizes.size == @loop_count and @tangle().is_sound()
  proved require fan.accounts_for_all(@edges, @is_removed)

  claim fan.accounts_for_all(@edges, @is_removed)
  claim ranking.corner_count == count and every corners in blocked_by { are_below(corners, count) }
  claim if result is some(corner) {
    @tangle().is_clear(corner) and sizes[@edges[corner].id.loop_index] > target
  }

  while ranking.take_smallest() is some(corner) {
    decreases ranking.entry_count()

    if sizes[@edges[corner].id.loop_index] <= target or not @can_spare(corner) { continue }
    edge = @obstacle_by(edit fan, corner) else return corner
    blocked_by[edge].push(corner)
  }

  none
}

// Lists the corners that a cut will change or may unblock, and forgets what blocked the latter.
fn take_affected(edit blocked_by: [List<Int>], strands: Strands, corner: Int) -> List<Int> {
  spec count = strands.edges.size

  proved require blocked_by.size == count and 0 <= corner < count
  proved require every corners in blocked_by { are_below(corners, count) }

  claim are_below(result, count) and every corners in blocked_by { are_below(corners, count) }

  var affected: List<Int> = [strands.previous[corner], corner]
  affected.append(replace(edit blocked_by[corner], []))
  affected.append(replace(edit blocked_by[strands.edges[corner].next], []))
  affected
}

fn Strands.new(loops: [List<Point>]) -> Strands {
  claim result.tangle().is_fresh_from(loops)

  edges = edges_of(loops)
  var previous = List.filled(edges.size, 0)
  for at, edge in edges { previous[edge.next] = at }
  is_removed = List.filled(edges.size, false)
  Strands { tree: tree_of(edges), edges, previous, is_removed, loop_count: loops.size }
}

fn Strands.triangle(self, corner: Int) -> Triangle {
  require 0 <= corner < @edges.size

  Edge { segment: Segment { from: a, to: b }, next, .. } = @edges[corner]
  Triangle { a, b, c: @edges[next].segment.to }
}

fn Strands.schedule(self, edit agenda: Agenda, corners: [Int]) {
  proved require agenda.corner_count == @edges.size and are_below(corners, @edges.size)

  claim agenda.corner_count == @edges.size

  for corner in corners { agenda.add(corner, scale_of(@triangle(corner))) }
}

fn Strands.rank(self, edit ranking: Ranking, corners: [Int]) {
  proved require ranking.corner_count == @edges.size and are_below(corners, @edges.size)

  claim ranking.corner_count == @edges.size

  for corner in corners { ranking.add(corner, @edges[corner].next, @triangle(corner)) }
}

// Whether the corner is still there, in a loop that's more than a triangle.
fn Strands.can_spare(self, corner: Int) -> Bool {
  require 0 <= corner < @edges.size

  claim result == @tangle().can_spare(corner)

  not @is_removed[corner] and @edges[@edges[@edges[corner].next].next].next != corner
}

// Returns an edge that goes through the corner's triangle or touches it, if there is one.
fn Strands.obstacle(self, corner: Int) -> Int? {
  spec tangle = @tangle()

  proved require tangle.can_spare(corner)

  claim if result is some(edge) { 0 <= edge < @edges.size }
  claim if result is none and tangle.is_sound() { tangle.is_clear(corner) }

  triangle = @triangle(corner)

  // No loop doubles back, so this vertex is partway along a straight run, and nothing will move.
  if triangle.is_flat() {
    proof flat_means_parallel(triangle.a, triangle.b, triangle.c)
    proof if tangle.is_sound() { flat_corner_is_clear(tangle, corner) }
    return none
  }

  bounds = triangle.bounds()
  var searched = 0
  while @tree.find(bounds, searched) is some(found) {
    invariant every other in 0..@edges.size {
      if tangle.is_sound()
          and @tree.ranks_below(other, searched)
          and overlaps(@tree.box_of(other), bounds) {
        not tangle.blocks(other, corner)
      }
    }

    decreases @tree.size() - searched

    if @is_in_the_way(found.item, corner, triangle) { return found.item }
    searched = found.rank + 1
  }

  prove every other in 0..@edges.size {
    if tangle.is_sound() { not tangle.blocks(other, corner) }
  } by {
    piercing_is_near(@edges[other].segment, triangle, tangle.joints(other, corner))
  }

  none
}

// Like `obstacle`, but quicker for a corner that the fan holds. It may find a different edge.
fn Strands.obstacle_by(self, edit fan: Fan, corner: Int) -> Int? {
  spec tangle = @tangle()

  proved require tangle.can_spare(corner) and tangle.is_sound()
  proved require fan.accounts_for_all(@edges, @is_removed)

  claim fan.accounts_for_all(@edges, @is_removed)
  claim if result is some(edge) { 0 <= edge < @edges.size } else { tangle.is_clear(corner) }

  triangle = @triangle(corner)
  if not fan.holds(triangle) { return @obstacle(corner) }

  near = fan.edges_near(triangle.bounds(), @tree, @edges, @is_removed)
  for at, other in near {
    invariant every done in near[..at] { not tangle.blocks(done, corner) }

    if @is_in_the_way(other, corner, triangle) { return other }
  }

  prove every other in 0..@edges.size { not tangle.blocks(other, corner) } by {
    piercing_is_near(@edges[other].segment, triangle, tangle.joints(other, corner))
    piercing_meets_region(fan, @edges[other].segment, triangle, tangle.joints(other, corner))
  }

  none
}

fn Strands.is_in_the_way(self, other: Int, corner: Int, triangle: Triangle) -> Bool {
  spec tangle = @tangle()
  spec is_blocked = tangle.is_sound()
    and tangle.can_spare(corner)
    and triangle == tangle.triangle(corner)
    and tangle.blocks(other, corner)

  require 0 <= other < @edges.size, 0 <= corner < @edges.size

  claim if is_blocked { result }

  next = @edges[corner].next
  if other == corner or other == next { return false }

  // The edges on either side always touch the triangle at a or c. One that went on into it
  // would have to end there, since the only way out is across one of the corner's own edges.
  var segment = @edges[other].segment
  if @edges[other].next == corner { segment.to = segment.from }
  if @edges[next].next == other { segment.from = segment.to }
  proof if is_blocked {
    other_keeps_off(tangle, other, corner)
    piercing_is_found(@edges[other].segment, triangle, tangle.joints(other, corner), segment)
  }

  triangle.meets(segment)
}

fn Strands.cut(edit self, corner: Int) {
  proved require @tangle().can_spare(corner)

  claim @tangle() == (old self).tangle().cut(corner)
  claim if (old self).tangle().is_sound() { @cut_count() == (old self).cut_count() + 1 }

  removed = @edges[corner].next
  Edge { segment, next, .. } = @edges[removed]
  @edges[corner].segment.to = segment.to
  @edges[corner].next = next
  @previous[next] = corner
  @is_removed[removed] = true
  @tree.set(removed, none)
  @tree.set(corner, @edges[corner].bounds())
}

fn Strands.loops(self) -> List<List<Point>> {
  claim @tangle().has_loops(result)

  var loops = List.filled(@loop_count, List<Point>())
  for at, edge in @edges {
    invariant @tangle().has_loops_up_to(loops, at)

    if not @is_removed[at] { loops[edge.id.loop_index].push(edge.segment.from) }
  }

  loops
}

fn Strands.loop_sizes(self) -> List<Int> {
  claim result.size == @loop_count
  claim every index in 0..@loop_count { result[index] == @tangle().loop_size(index) }

  loops = @loops()
  proof loops_have_their_sizes(@tangle(), loops)
  loops.map(points => points.size)
}
