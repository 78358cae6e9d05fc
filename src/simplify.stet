// Removes the vertices whose corner triangle nothing pierces. The two edges at such a corner can
// slide across the triangle to its third side without meeting any strand. This goes as far as it
// can, whereas target.stet stops at a given size.
import ./agenda { Agenda, scale_count, scale_of }
import ./cutting { Cuts, cut_stays_sound, link_starts_sound, simplifies_to, sound_tangle_is_link }
import ./indexes { are_below }
import ./loops { is_link }
import ./space { Point }
import ./strands { Strands }
import ./waitlist { Waitlist }

// When it returns, every loop is a triangle or has only blocked corners.
pub fn simplified(loops: [List<Point>]) -> List<List<Point>> {
  proved require is_link(loops)

  claim is_link(result) and simplifies_to(loops, result)
  claim result.size == loops.size

  var strands = Strands(loops)
  count = strands.edges.size
  spec start = strands.tangle()
  spec var cuts: List<Int> = []
  proof link_starts_sound(start, loops)

  // Small corners go first. Otherwise a straight run would become one long edge while the strands
  // around it still had many vertices, and each cut at its end would have to search them all.
  var agenda = Agenda(count)
  schedule(edit agenda, strands, List.filled_by(count, corner => corner))

  var waitlist = Waitlist(count)
  for rounds_done in 0..scale_count * (count + 1) {
    invariant strands.tangle().is_sound() and start.after(cuts) == strands.tangle()
    invariant agenda.is_done() or rounds_done <= scale_count * strands.cut_count() + agenda.scale

    if agenda.is_done() { break }
    scale = agenda.scale
    for corner in agenda.take_round() {
      invariant strands.tangle().is_sound() and start.after(cuts) == strands.tangle()
      invariant rounds_done < scale_count * strands.cut_count() + agenda.scale

      // A corner that has grown was added again, at its new scale.
      if not strands.can_spare(corner) or scale_of(strands.triangle(corner)) > scale { continue }
      if strands.obstacle_in_tree(corner) is some(edge) {
        waitlist.add(corner, edge)
        continue
      }

      affected = waitlist.take_affected(strands, corner)
      proof cut_stays_sound(strands.tangle(), corner)
      strands.cut(corner)
      spec cuts = cuts + [corner]
      schedule(edit agenda, strands, affected)
    }
  }

  // Each round removes an edge or goes on to a larger scale, so no corner is left waiting.
  prove agenda.is_done()

  simpler = strands.loops()
  proof sound_tangle_is_link(strands.tangle(), simpler)
  prove Cuts { start, corners: cuts }.lead(loops, simpler)
  simpler
}

fn schedule(edit agenda: Agenda, strands: Strands, corners: [Int]) {
  proved require agenda.corner_count == strands.edges.size
    and are_below(corners, strands.edges.size)

  claim agenda.corner_count == strands.edges.size

  for corner in corners { agenda.add(corner, scale_of(strands.triangle(corner))) }
}
