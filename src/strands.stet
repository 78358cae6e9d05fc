// A link's edges, while its corners are being cut.
part obstacles

import ./bounds_tree { BoundsTree, overlaps }
import ./contact { Triangle }
import ./cutting { Tangle, flat_corner_is_clear, loops_have_their_sizes, other_keeps_off }
import ./edges { Edge, edges_of, tree_of }
import ./fan { Fan, piercing_meets_region }
import ./indexes { are_below }
import ./piercing { piercing_is_found, piercing_is_near }
import ./space { Point, Segment }
import ./touching { flat_means_parallel }

// A corner is known by the position of the edge that leads into it. Cutting it stretches that edge
// to the end of the next one, which is removed.
pub type Strands {
  pub readonly edges: List<Edge>,
  pub readonly previous: List<Int>,
  pub readonly is_removed: List<Bool>,
  pub readonly loop_count: Size,
  tree: BoundsTree,
}
  claim @tangle().is_in_range()
  claim @previous.size == @edges.size and are_below(@previous, @edges.size)
  claim @tree.size() == @edges.size
  claim every at in 0..@edges.size { @is_removed[at] or @tree.box_of(at) == @edges[at].bounds() }

pub spec fn Strands.tangle(self) -> Tangle {
  Tangle { edges: @edges, is_removed: @is_removed, loop_count: @loop_count }
}

pub spec fn Strands.cut_count(self) -> Int { @is_removed.count_of(true) }

pub fn Strands.new(loops: [List<Point>]) -> Strands {
  claim result.tangle().is_fresh_from(loops)

  edges = edges_of(loops)
  var previous = List.filled(edges.size, 0)
  for at, edge in edges { previous[edge.next] = at }
  is_removed = List.filled(edges.size, false)
  Strands { tree: tree_of(edges), edges, previous, is_removed, loop_count: loops.size }
}

pub fn Strands.triangle(self, corner: Int) -> Triangle {
  require 0 <= corner < @edges.size

  Edge { segment: Segment { from: a, to: b }, next, .. } = @edges[corner]
  Triangle { a, b, c: @edges[next].segment.to }
}

// Whether the corner is still there, in a loop that's more than a triangle.
pub fn Strands.can_spare(self, corner: Int) -> Bool {
  require 0 <= corner < @edges.size

  claim result == @tangle().can_spare(corner)

  not @is_removed[corner] and @edges[@edges[@edges[corner].next].next].next != corner
}

pub fn Strands.cut(edit self, corner: Int) {
  proved require @tangle().can_spare(corner)

  claim @tangle() == (old self).tangle().cut(corner)
  claim if (old self).tangle().is_sound() { @cut_count() == (old self).cut_count() + 1 }

  removed = @edges[corner].next
  Edge { segment, next, .. } = @edges[removed]
  @edges[corner].segment.to = segment.to
  @edges[corner].next = next
  @previous[next] = corner
  @is_removed[removed] = true
  @tree.set(removed, none)
  @tree.set(corner, @edges[corner].bounds())
}

pub fn Strands.loops(self) -> List<List<Point>> {
  claim @tangle().has_loops(result)

  var loops = List.filled(@loop_count, List<Point>())
  for at, edge in @edges {
    invariant @tangle().has_loops_up_to(loops, at)

    if not @is_removed[at] { loops[edge.id.loop_index].push(edge.segment.from) }
  }

  loops
}

pub fn Strands.loop_sizes(self) -> List<Int> {
  claim result.size == @loop_count
  claim every index in 0..@loop_count { result[index] == @tangle().loop_size(index) }

  loops = @loops()
  proof loops_have_their_sizes(@tangle(), loops)
  loops.map(points => points.size)
}
