// Simplifies loops to a target size. The corners go strictly in order of area, so that the loops
// keep their shape.
import ./cutting {
  Cuts, cut_stays_sound, cut_takes_one_vertex, cuts_respect_target, link_starts_sound,
  simplifies_to, sound_tangle_is_link,
}
import ./fan { Fan }
import ./indexes { are_below }
import ./loops { is_link, respects_target }
import ./ranking { Ranking }
import ./space { Point }
import ./strands { Strands }
import ./waitlist { Waitlist }

// Picks the corners to cut.
type Picker { ranking: Ranking, waitlist: Waitlist, fan: Fan }

spec fn Picker.fits(self, strands: Strands) -> Bool {
  @ranking.corner_count == strands.edges.size
    and @waitlist.corner_count == strands.edges.size
    and @fan.accounts_for_all(strands.edges, strands.is_removed)
}

// Always cuts the smallest clear corner of the loops that have more vertices than the target. When
// it returns, every loop is within the target or has only blocked corners.
pub fn simplified_to(loops: [List<Point>], target: Int) -> List<List<Point>> {
  proved require is_link(loops) and target >= 3

  claim is_link(result) and simplifies_to(loops, result)
  claim result.size == loops.size
  claim every index in 0..loops.size { respects_target(loops[index], result[index], target) }

  var strands = Strands(loops)
  count = strands.edges.size
  spec start = strands.tangle()
  spec var cuts: List<Int> = []
  proof link_starts_sound(start, loops)

  var sizes = strands.loop_sizes(), picker = Picker(strands)

  // Each pass removes an edge, so the corners run out before the passes do.
  for _ in 0..count {
    invariant strands.tangle().is_sound() and start.after(cuts) == strands.tangle()
    invariant every index in 0..loops.size {
      sizes[index] == strands.tangle().loop_size(index)
        and sizes[index] >= min(start.loop_size(index), target)
    }

    corner = picker.take_next(strands, sizes, target) else break
    proof cut_stays_sound(strands.tangle(), corner)
    proof cut_takes_one_vertex(strands.tangle(), corner)
    picker.cut(edit strands, corner)
    spec cuts = cuts + [corner]
    sizes[strands.edges[corner].id.loop_index] -= 1
  }

  simpler = strands.loops()
  proof sound_tangle_is_link(strands.tangle(), simpler)
  prove every index in 0..loops.size { respects_target(loops[index], simpler[index], target) } by {
    cuts_respect_target(
      Cuts { start, corners: cuts },
      strands.tangle(),
      loops,
      simpler,
      index,
      target,
    )
  }

  simpler
}

fn Picker.new(strands: Strands) -> Picker {
  claim result.fits(strands)

  count = strands.edges.size
  var ranking = Ranking(count)
  rank(edit ranking, strands, List.filled_by(count, corner => corner))
  Picker { ranking, waitlist: Waitlist(count), fan: Fan(count) }
}

// Takes the smallest clear corner of the loops that are over the target. The smaller ones that are
// blocked go on the waitlist.
fn Picker.take_next(edit self, strands: Strands, sizes: [Int], target: Int) -> Int? {
  proved require @fits(strands) and strands.tangle().is_sound() and sizes.size == strands.loop_count

  claim @fits(strands)
  claim if result is some(corner) {
    strands.tangle().is_clear(corner) and sizes[strands.edges[corner].id.loop_index] > target
  }

  while @ranking.take_smallest() is some(corner) {
    decreases @ranking.entry_count()

    is_over_target = sizes[strands.edges[corner].id.loop_index] > target
    if not is_over_target or not strands.can_spare(corner) { continue }
    obstacle = if @fan.holds(strands.triangle(corner)) {
      strands.obstacle_in_fan(edit @fan, corner)
    } else {
      strands.obstacle_in_tree(corner)
    }

    edge = obstacle else return corner
    @waitlist.add(corner, edge)
  }

  none
}

// Cuts a corner, and ranks again the ones that it affects.
fn Picker.cut(edit self, edit strands: Strands, corner: Int) {
  proved require @fits(strands) and strands.tangle().can_spare(corner)

  claim strands.tangle() == (old strands).tangle().cut(corner)

  // No cut makes the fan lose track of an edge.
  claim @fits(strands)

  affected = @waitlist.take_affected(strands, corner)
  @fan.follow_cut(corner, strands.triangle(corner))
  strands.cut(corner)
  rank(edit @ranking, strands, affected)
}

fn rank(edit ranking: Ranking, strands: Strands, corners: [Int]) {
  proved require ranking.corner_count == strands.edges.size
  proved require are_below(corners, strands.edges.size)

  claim ranking.corner_count == strands.edges.size

  for corner in corners {
    ranking.add(corner, strands.edges[corner].next, strands.triangle(corner))
  }
}
