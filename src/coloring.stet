// Counts a diagram's three-colorings.
//
// An arc is a stretch of a loop from one underpass to the next. A coloring gives each arc one of
// three colors, so that the three arcs at a crossing are all alike or all different. With the
// colors 0, 1 and 2, that's the same as adding up to a multiple of 3.
import big { Integer }
import ./indexes { are_below }
import ./mod3 { free_unknowns }
import ./passes { are_well_formed }
import ./projection { Pass }

pub fn count_colorings(loops: [List<Pass>], crossing_count: Size) -> Integer {
  proved require are_well_formed(loops, crossing_count) and crossing_count <= 1 << 48

  // For each crossing, the arc that goes over it, the one that ends there and the one that starts.
  var arcs_at = List.filled(crossing_count, [0; 3]), arc_count = 0
  for at, passes in loops {
    invariant at <= arc_count <= at + loops[..at].sum(done => done.size)
    invariant arcs_at.size == crossing_count
    invariant every triple in arcs_at { are_below(triple, max(arc_count, 1)) }

    // A loop that never goes under anything is one arc.
    first = arc_count
    arc_count += max(1, passes.count(pass => not pass.is_over))

    var arc = first
    for pass in passes {
      invariant first <= arc < arc_count and arcs_at.size == crossing_count
      invariant every triple in arcs_at { are_below(triple, arc_count) }

      edit arcs = arcs_at[pass.crossing]
      if pass.is_over {
        arcs[0] = arc
      } else {
        arcs[1] = arc
        arc = if arc + 1 == arc_count { first } else { arc + 1 }
        arcs[2] = arc
      }
    }
  }

  Integer.from_int(3).pow(free_unknowns(arc_count, arcs_at))
}
