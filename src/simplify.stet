// Removes the vertices whose corner triangle nothing pierces. The two edges at such a corner can
// slide across the triangle to its third side without meeting any strand.
import ./agenda { Agenda, scale_count, scale_of }
import ./cutting {
  Cuts, cut_stays_sound, cut_takes_one_vertex, cuts_respect_target, link_starts_sound,
  simplifies_to, sound_tangle_is_link,
}
import ./fan { Fan }
import ./indexes { are_below }
import ./loops { is_link, respects_target }
import ./ranking { Ranking }
import ./space { Point }
import ./strands { Strands }
import ./waitlist { Waitlist }

// When it returns, every loop is a triangle or has only blocked corners.
pub fn simplified(loops: [List<Point>]) -> List<List<Point>> {
  proved require is_link(loops)

  claim is_link(result) and simplifies_to(loops, result)
  claim result.size == loops.size

  var strands = Strands(loops)
  count = strands.edges.size
  spec start = strands.tangle()
  spec var cuts: List<Int> = []
  proof link_starts_sound(start, loops)

  // Small corners go first. Otherwise a straight run would become one long edge while the strands
  // around it still had many vertices, and each cut at its end would have to search them all.
  var agenda = Agenda(count)
  schedule(edit agenda, strands, List.filled_by(count, corner => corner))

  var waitlist = Waitlist(count)
  for rounds_done in 0..scale_count * (count + 1) {
    invariant strands.edges.size == count and agenda.corner_count == count
    invariant waitlist.corner_count == count
    invariant strands.tangle().is_sound() and start.after(cuts) == strands.tangle()
    invariant agenda.is_done() or rounds_done <= scale_count * strands.cut_count() + agenda.scale

    if agenda.is_done() { break }
    scale = agenda.scale
    for corner in agenda.take_round() {
      invariant strands.edges.size == count and agenda.corner_count == count
      invariant waitlist.corner_count == count
      invariant strands.tangle().is_sound() and start.after(cuts) == strands.tangle()
      invariant rounds_done < scale_count * strands.cut_count() + agenda.scale

      // A corner that has grown was added again, at its new scale.
      if not strands.can_spare(corner) or scale_of(strands.triangle(corner)) > scale { continue }
      if strands.obstacle_in_tree(corner) is some(edge) {
        waitlist.add(corner, edge)
        continue
      }

      affected = waitlist.take_affected(strands, corner)
      proof cut_stays_sound(strands.tangle(), corner)
      strands.cut(corner)
      spec cuts = cuts + [corner]
      schedule(edit agenda, strands, affected)
    }
  }

  // Each round removes an edge or goes on to a larger scale, so no corner is left waiting.
  prove agenda.is_done()

  simpler = strands.loops()
  proof sound_tangle_is_link(strands.tangle(), simpler)
  prove Cuts { start, corners: cuts }.lead(loops, simpler)
  simpler
}

// Always cuts the smallest clear corner of the loops that have more vertices than the target. When
// it returns, every loop is within the target or has only blocked corners.
pub fn simplified_to(loops: [List<Point>], target: Int) -> List<List<Point>> {
  proved require is_link(loops) and target >= 3

  claim is_link(result) and simplifies_to(loops, result)
  claim result.size == loops.size
  claim every index in 0..loops.size { respects_target(loops[index], result[index], target) }

  var strands = Strands(loops)
  count = strands.edges.size
  spec start = strands.tangle()
  spec var cuts: List<Int> = []
  proof link_starts_sound(start, loops)

  var sizes = strands.loop_sizes()
  var ranking = Ranking(count)
  rank(edit ranking, strands, List.filled_by(count, corner => corner))

  var waitlist = Waitlist(count), fan = Fan(count)

  // Each pass removes an edge, so the corners run out before the passes do.
  for _ in 0..count {
    invariant strands.tangle().is_sound() and start.after(cuts) == strands.tangle()
    invariant every index in 0..loops.size {
      sizes[index] == strands.tangle().loop_size(index)
        and sizes[index] >= min(start.loop_size(index), target)
    }

    // No cut makes the fan lose track of an edge.
    invariant fan.accounts_for_all(strands.edges, strands.is_removed)

    corner = next_to_cut(strands, edit ranking, edit waitlist, edit fan, sizes, target) else break
    affected = waitlist.take_affected(strands, corner)
    fan.follow_cut(corner, strands.triangle(corner))
    proof cut_stays_sound(strands.tangle(), corner)
    proof cut_takes_one_vertex(strands.tangle(), corner)
    strands.cut(corner)
    spec cuts = cuts + [corner]
    sizes[strands.edges[corner].id.loop_index] -= 1
    rank(edit ranking, strands, affected)
  }

  simpler = strands.loops()
  proof sound_tangle_is_link(strands.tangle(), simpler)
  prove every index in 0..loops.size { respects_target(loops[index], simpler[index], target) } by {
    cuts_respect_target(
      Cuts { start, corners: cuts },
      strands.tangle(),
      loops,
      simpler,
      index,
      target,
    )
  }

  simpler
}

// Returns the smallest clear corner of the loops that are over the target. The smaller ones that
// are blocked are set aside, until they change or the edge that's in their way does.
fn next_to_cut(
  strands: Strands,
  edit ranking: Ranking,
  edit waitlist: Waitlist,
  edit fan: Fan,
  sizes: [Int],
  target: Int,
) -> Int? {
  spec count = strands.edges.size

  proved require ranking.corner_count == count and waitlist.corner_count == count
  proved require sizes.size == strands.loop_count and strands.tangle().is_sound()
  proved require fan.accounts_for_all(strands.edges, strands.is_removed)

  claim fan.accounts_for_all(strands.edges, strands.is_removed)
  claim ranking.corner_count == count and waitlist.corner_count == count
  claim if result is some(corner) {
    strands.tangle().is_clear(corner) and sizes[strands.edges[corner].id.loop_index] > target
  }

  while ranking.take_smallest() is some(corner) {
    decreases ranking.entry_count()

    if sizes[strands.edges[corner].id.loop_index] <= target or not strands.can_spare(corner) {
      continue
    }

    obstacle = if fan.holds(strands.triangle(corner)) {
      strands.obstacle_in_fan(edit fan, corner)
    } else {
      strands.obstacle_in_tree(corner)
    }

    edge = obstacle else return corner
    waitlist.add(corner, edge)
  }

  none
}

fn schedule(edit agenda: Agenda, strands: Strands, corners: [Int]) {
  proved require agenda.corner_count == strands.edges.size
    and are_below(corners, strands.edges.size)

  claim agenda.corner_count == strands.edges.size

  for corner in corners { agenda.add(corner, scale_of(strands.triangle(corner))) }
}

fn rank(edit ranking: Ranking, strands: Strands, corners: [Int]) {
  proved require ranking.corner_count == strands.edges.size
    and are_below(corners, strands.edges.size)

  claim ranking.corner_count == strands.edges.size

  for corner in corners {
    ranking.add(corner, strands.edges[corner].next, strands.triangle(corner))
  }
}
