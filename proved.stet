// Laws that compare several calls of the package. Each function is proved to return true.
import ./knots { Link, View }
import ./src/linking { reversing_flips_total, reversing_keeps_clear, total_ignores_view }
import ./src/totals { crossings_add_up, loops_are_seen_clearly }

// Every view that's accepted gives the linking numbers that the package's own view does.
pub fn linking_number_ignores_view(link: Link, view: View, a: Int, b: Int) -> Bool {
  require 0 <= a < link.loops.size, 0 <= b < link.loops.size, a != b

  claim result

  own = link.diagram()
  chosen = link.diagram_from(view) catch _ { return true }

  // Each diagram's crossings add up to its view's total, and clear views have the same total.
  proof {
    crossings_add_up(own.crossings, link.loops, own.view, a, b)
    crossings_add_up(chosen.crossings, link.loops, view, a, b)
    loops_are_seen_clearly(link.loops, own.view, a, b)
    loops_are_seen_clearly(link.loops, view, a, b)
    total_ignores_view(own.view, view, link.loops[a], link.loops[b])
  }

  chosen.linking_number(a, b) == own.linking_number(a, b)
}

// Reversing a loop flips the sign of its linking numbers, and changes no others.
pub fn reversing_flips_linking_number(link: Link, index: Int, a: Int, b: Int) -> Bool {
  require 0 <= index < link.loops.size, 0 <= a < link.loops.size, 0 <= b < link.loops.size, a != b

  claim result

  reversed = link.reversed(index)
  (before, after) = (link.diagram(), reversed.diagram())

  // The total flips in the first diagram's view, and the second's view has the same total.
  proof {
    (first, second) = if index == b { (b, a) } else { (a, b) }
    crossings_add_up(before.crossings, link.loops, before.view, first, second)
    crossings_add_up(after.crossings, reversed.loops, after.view, first, second)
    loops_are_seen_clearly(link.loops, before.view, first, second)
    loops_are_seen_clearly(reversed.loops, after.view, first, second)
    if first == index {
      reversing_flips_total(
        before.view,
        link.loops[first],
        reversed.loops[first],
        link.loops[second],
      )
      reversing_keeps_clear(
        before.view,
        link.loops[first],
        reversed.loops[first],
        link.loops[second],
      )
    }

    total_ignores_view(before.view, after.view, reversed.loops[first], link.loops[second])
  }

  sign = if index == a or index == b { -1 } else { 1 }
  after.linking_number(a, b) == sign * before.linking_number(a, b)
}
