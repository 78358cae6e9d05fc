// Finds the order in which each loop comes to its crossings, and refuses two at one place.
part passes_proofs

import ./bounds_tree { is_ordering }
import ./edges { Edge }
import ./exact { Fraction, sign_of }
import ./overpasses { Overpass, are_true }
import ./projection { Ambiguity, Pass }
import ./space { Segment }
import ./view { View, triple_crossing_is_a_tie }

// A pass, with the positions of the edge that makes it and of the edge that it crosses.
type Encounter { edge: Int, other: Int, pass: Pass }

// Returns a list of passes for each loop.
pub fn passes_of(
  overpasses: [Overpass],
  edges: [Edge],
  loop_count: Size,
  view: View,
) -> List<List<Pass>> fails Ambiguity {
  proved require are_true(overpasses, edges, view)
  proved require every edge in edges { 0 <= edge.id.loop_index < loop_count }

  claim if succeeds { has_no_triple(overpasses, edges, view) }
  claim if succeeds {
    result.size == loop_count and are_well_formed(result, overpasses.size)
  }

  claim never fails :hidden_vertex(_, _)

  encounters = sorted_encounters(overpasses, edges.size)
  var passes = List.filled(loop_count, List<Pass>()), start = 0
  while start < encounters.size {
    invariant passes.size == loop_count
      and every listed in passes { are_among(listed, overpasses.size) }
    invariant 0 <= start <= encounters.size
      and (start == 0
        or start == encounters.size
        or encounters[start - 1].edge < encounters[start].edge)
    invariant passes.sum(listed => listed.size) == start
    invariant have_no_tie(encounters[..start], edges, view)

    edge = encounters[start].edge
    var end = start + 1
    while end < encounters.size and encounters[end].edge == edge {
      invariant start < end <= encounters.size
        and every at in start..end { encounters[at].edge == edge }

      end += 1
    }

    along = passes_along(edge, encounters[start..end], edges, view)
    passes[edges[edge].id.loop_index].append(along)
    start = end
  }

  passes
}

// Only the claims use the number of edges.
fn sorted_encounters(overpasses: [Overpass], _edge_count: Size) -> List<Encounter> {
  proved require every each in overpasses {
    0 <= each.over < _edge_count and 0 <= each.under < _edge_count
  }

  claim result.size == 2 * overpasses.size
  claim are_sorted(result) and have_both_sides(result, overpasses)
  claim every each in result { each.is_in_range(_edge_count, overpasses.size) }

  var encounters = List<Encounter>()
  for crossing, Overpass { over, under, .. } in overpasses {
    encounters.push(Encounter { edge: over, other: under, pass: Pass { crossing, is_over: true } })
    encounters.push(Encounter { edge: under, other: over, pass: Pass { crossing, is_over: false } })
  }

  encounters.sort_by_int(encounter => encounter.edge)
  encounters
}

// Puts one edge's encounters in order from its start to its end.
fn passes_along(edge: Int, encounters: [Encounter], edges: [Edge], view: View) -> List<Pass>
    fails Ambiguity {
  require 0 <= edge < edges.size
  proved require every each in encounters { each.edge == edge and 0 <= each.other < edges.size }

  claim if succeeds {
    result.size == encounters.size and have_no_tie(encounters, edges, view)
  }

  claim if succeeds {
    every pass in result {
      any each in encounters { each.pass == pass }
    }
  }

  claim never fails :hidden_vertex(_, _)

  Edge { id, segment, .. } = edges[edge]
  places = encounters.map(each => view.place_along(segment, edges[each.other].segment))
  order = ascending_order(places)
  if find_tie(places, order) is some((a, b)) {
    fail :triple_crossing(id, edges[encounters[a].other].id, edges[encounters[b].other].id)
  }

  proof rising_places_have_no_tie(encounters, edges, view, places, order)
  order.map(at => encounters[at].pass)
}

fn ascending_order(places: [Fraction]) -> List<Int> {
  claim result.size == places.size and is_ordering(result)

  var order = List.filled_by(places.size, at => at)
  order.sort_with((a, b) => places[a].compare(places[b]) < 0)
  order
}

// Finds two neighbors in the order whose places don't rise.
fn find_tie(places: [Fraction], order: [Int]) -> (Int, Int)? {
  proved require order.size == places.size and is_ordering(order)

  claim if result is some((a, b)) { 0 <= a < places.size and 0 <= b < places.size }
  claim if result is none { rise(places, order, order.size) }

  for at in 1..order.size {
    (a, b) = (order[at - 1], order[at])
    if places[a].compare(places[b]) >= 0 { return (a, b) }
  }

  none
}

// Whether each pass names a crossing, and there are twice as many passes as crossings.
pub spec fn are_well_formed(loops: [List<Pass>], crossing_count: Int) -> Bool {
  loops.sum(passes => passes.size) == 2 * crossing_count
    and every passes in loops { are_among(passes, crossing_count) }
}

spec fn are_among(passes: [Pass], crossing_count: Int) -> Bool {
  every pass in passes { 0 <= pass.crossing < crossing_count }
}

// Whether no two of the overpasses are at one place on an edge that they share.
pub spec fn has_no_triple(overpasses: [Overpass], edges: [Edge], view: View) -> Bool {
  every i in 0..edges.size {
    every j in 0..edges.size {
      every k in 0..edges.size { not is_triple(overpasses, edges, view, i, j, k) }
    }
  }
}

pub spec fn is_triple(
  overpasses: [Overpass],
  edges: [Edge],
  view: View,
  i: Int,
  j: Int,
  k: Int,
) -> Bool {
  opaque
  is_listed(overpasses, i, j)
    and is_listed(overpasses, i, k)
    and cross_at_once(edges, view, i, j, k)
}

spec fn is_listed(overpasses: [Overpass], i: Int, j: Int) -> Bool {
  any overpass in overpasses { overpass.joins(min(i, j), max(i, j)) }
}

spec fn cross_at_once(edges: [Edge], view: View, i: Int, j: Int, k: Int) -> Bool {
  0 <= i < edges.size
    and 0 <= j < edges.size
    and 0 <= k < edges.size
    and j != k
    and view.crosses_both_at_once(edges[i].segment, edges[j].segment, edges[k].segment)
}
