// What it means for a view of some loops to be clear, and which crossings it shows in what order.
import ./edges { EdgeId }
import ./loops { is_edge, leads_to, segment_at }
import ./projection { Crossing, Pass }
import ./space { Point }
import ./view { View }
import ./winding { crossing_sign }

pub spec fn is_clear(loops: [List<Point>], view: View) -> Bool {
  every a: EdgeId {
    every b: EdgeId {
      not is_start_hidden(loops, view, a, b)
        and every c: EdgeId { not is_triple_crossing(loops, view, a, b, c) }
    }
  }
}

// Whether b and c seem to cross a at the same place.
pub spec fn is_triple_crossing(
  loops: [List<Point>],
  view: View,
  a: EdgeId,
  b: EdgeId,
  c: EdgeId,
) -> Bool {
  opaque
  is_edge(loops, a)
    and is_edge(loops, b)
    and is_edge(loops, c)
    and b != c
    and view.crosses_both_at_once(segment_at(loops, a), segment_at(loops, b), segment_at(loops, c))
}

// Whether one edge's start seems to be on another edge, which doesn't end there.
pub spec fn is_start_hidden(loops: [List<Point>], view: View, edge: EdgeId, other: EdgeId) -> Bool {
  opaque
  is_edge(loops, edge)
    and is_edge(loops, other)
    and edge != other
    and not leads_to(loops, other, edge)
    and view.hides(segment_at(loops, other), segment_at(loops, edge).from)
}

// Whether the list has each pair of edges that seem to cross, once, and nothing else.
pub spec fn are_crossings_of(crossings: [Crossing], loops: [List<Point>], view: View) -> Bool {
  (every crossing in crossings { is_true_crossing(crossing, loops, view) })
    and (every a: EdgeId {
      every b: EdgeId {
        if seem_to_cross(loops, view, a, b) { has_pair(crossings, a, b) }
      }
    })
    and every j in 0..crossings.size {
      every i in 0..j {
        not is_between(crossings[i], crossings[j].over, crossings[j].under)
      }
    }
}

pub spec fn is_true_crossing(crossing: Crossing, loops: [List<Point>], view: View) -> Bool {
  opaque
  if not is_edge(loops, crossing.over) or not is_edge(loops, crossing.under) { return false }
  (over, under) = (segment_at(loops, crossing.over), segment_at(loops, crossing.under))
  view.passes_over(over, under)
    and crossing.sign == view.hand(over, under)
    and crossing.sign == crossing_sign(view, over, under)
}

pub spec fn seem_to_cross(loops: [List<Point>], view: View, a: EdgeId, b: EdgeId) -> Bool {
  opaque
  is_edge(loops, a)
    and is_edge(loops, b)
    and view.crosses(segment_at(loops, a), segment_at(loops, b))
}

pub spec fn has_pair(crossings: [Crossing], a: EdgeId, b: EdgeId) -> Bool {
  any crossing in crossings { is_between(crossing, a, b) }
}

pub spec fn is_between(crossing: Crossing, a: EdgeId, b: EdgeId) -> Bool {
  (crossing.over == a and crossing.under == b) or (crossing.over == b and crossing.under == a)
}

// Whether each loop's list has just the passes that its edges make, in the order that it runs.
pub spec fn is_gauss_code(
  passes: [List<Pass>],
  crossings: [Crossing],
  loops: [List<Point>],
  view: View,
) -> Bool {
  opaque
  (every crossing, each in crossings {
    has_pass(passes, each.over.loop_index, crossing, true)
      and has_pass(passes, each.under.loop_index, crossing, false)
  })
    and (every index, listed in passes {
      every pass in listed {
        edges_at(pass, crossings) is some((own, _)) and own.loop_index == index
      }
    })
    and every listed in passes {
      every j in 0..listed.size {
        every i in 0..j { comes_sooner(listed[i], listed[j], crossings, loops, view) }
      }
    }
}

pub spec fn has_pass(passes: [List<Pass>], loop_index: Int, crossing: Int, is_over: Bool) -> Bool {
  0 <= loop_index < passes.size
    and any pass in passes[loop_index] { pass.crossing == crossing and pass.is_over == is_over }
}

// The edge that makes a pass, and the one that it crosses.
spec fn edges_at(pass: Pass, crossings: [Crossing]) -> (EdgeId, EdgeId)? {
  Crossing { over, under, .. } = try crossings.get(pass.crossing)
  if pass.is_over { (over, under) } else { (under, over) }
}

pub spec fn comes_sooner(
  first: Pass,
  second: Pass,
  crossings: [Crossing],
  loops: [List<Point>],
  view: View,
) -> Bool {
  opaque
  (edge, a) = edges_at(first, crossings) else return false
  (later_edge, b) = edges_at(second, crossings) else return false
  if edge != later_edge { return edge.vertex < later_edge.vertex }
  is_edge(loops, edge)
    and is_edge(loops, a)
    and is_edge(loops, b)
    and view.crosses_sooner(segment_at(loops, edge), segment_at(loops, a), segment_at(loops, b))
}
