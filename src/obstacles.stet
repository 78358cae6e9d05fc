// Two searches for an obstacle, which is an edge that goes through a corner's triangle or touches
// it. Each finds one if there are any, though they may not find the same one.
part of strands

// Tries every edge whose box overlaps the triangle's. This works for any corner.
pub fn Strands.obstacle_in_tree(self, corner: Int) -> Int? {
  spec tangle = @tangle()

  proved require tangle.can_spare(corner)

  claim if result is some(edge) { 0 <= edge < @edges.size }
  claim if result is none and tangle.is_sound() { tangle.is_clear(corner) }

  triangle = @triangle(corner)

  // No loop doubles back, so this vertex is partway along a straight run, and nothing will move.
  if triangle.is_flat() {
    proof flat_means_parallel(triangle.a, triangle.b, triangle.c)
    proof if tangle.is_sound() { flat_corner_is_clear(tangle, corner) }
    return none
  }

  bounds = triangle.bounds()
  var searched = 0
  while @tree.find(bounds, searched) is some(found) {
    invariant every other in 0..@edges.size {
      if tangle.is_sound()
          and @tree.ranks_below(other, searched)
          and overlaps(@tree.box_of(other), bounds) {
        not tangle.blocks(other, corner)
      }
    }

    decreases @tree.size() - searched

    if @is_in_the_way(found.item, corner, triangle) { return found.item }
    searched = found.rank + 1
  }

  prove every other in 0..@edges.size {
    if tangle.is_sound() { not tangle.blocks(other, corner) }
  } by {
    piercing_is_near(@edges[other].segment, triangle, tangle.joints(other, corner))
  }

  none
}

// Tries only the edges that meet the fan, which is quicker. The fan has to hold the corner.
pub fn Strands.obstacle_in_fan(self, edit fan: Fan, corner: Int) -> Int? {
  spec tangle = @tangle()

  proved require tangle.can_spare(corner) and tangle.is_sound()
  proved require fan.accounts_for_all(@edges, @is_removed) and fan.holds(tangle.triangle(corner))

  claim fan.accounts_for_all(@edges, @is_removed)
  claim if result is some(edge) { 0 <= edge < @edges.size } else { tangle.is_clear(corner) }

  triangle = @triangle(corner)
  near = fan.edges_near(triangle.bounds(), @tree, @edges, @is_removed)
  for at, other in near {
    invariant every done in near[..at] { not tangle.blocks(done, corner) }

    if @is_in_the_way(other, corner, triangle) { return other }
  }

  prove every other in 0..@edges.size { not tangle.blocks(other, corner) } by {
    piercing_is_near(@edges[other].segment, triangle, tangle.joints(other, corner))
    piercing_meets_region(fan, @edges[other].segment, triangle, tangle.joints(other, corner))
  }

  none
}

fn Strands.is_in_the_way(self, other: Int, corner: Int, triangle: Triangle) -> Bool {
  spec tangle = @tangle()
  spec is_blocked = tangle.is_sound()
    and tangle.can_spare(corner)
    and triangle == tangle.triangle(corner)
    and tangle.blocks(other, corner)

  require 0 <= other < @edges.size, 0 <= corner < @edges.size

  claim if is_blocked { result }

  next = @edges[corner].next
  if other == corner or other == next { return false }

  // The edges on either side always touch the triangle at a or c. One that went on into it
  // would have to end there, since the only way out is across one of the corner's own edges.
  var segment = @edges[other].segment
  if @edges[other].next == corner { segment.to = segment.from }
  if @edges[next].next == other { segment.from = segment.to }
  proof if is_blocked {
    other_keeps_off(tangle, other, corner)
    piercing_is_found(@edges[other].segment, triangle, tangle.joints(other, corner), segment)
  }

  triangle.meets(segment)
}
