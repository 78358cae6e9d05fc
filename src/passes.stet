// Finds the order in which each loop comes to its crossings, and refuses two at one place.
part passes_proofs

import ./edges { Edge }
import ./exact { Fraction, sign_of }
import ./overpasses { Overpass, are_true, have_no_repeat }
import ./picture { has_pass }
import ./projection { Ambiguity, Pass }
import ./space { Segment }
import ./view { View, lesser_place_is_sooner, tie_is_a_triple_crossing, triple_crossing_is_a_tie }

// A pass, with the positions of the edge that makes it and of the edge that it crosses.
type Encounter { edge: Int, other: Int, pass: Pass }

// Returns a list of passes for each loop.
pub fn passes_of(
  overpasses: [Overpass],
  edges: [Edge],
  loop_count: Size,
  view: View,
) -> List<List<Pass>> fails Ambiguity {
  proved require are_true(overpasses, edges, view) and have_no_repeat(overpasses)
  proved require every edge in edges { 0 <= edge.id.loop_index < loop_count }

  claim if succeeds { are_passes_of(result, overpasses, edges, view) }
  claim if succeeds { has_no_triple(overpasses, edges, view) }
  claim if succeeds {
    result.size == loop_count and are_well_formed(result, overpasses.size)
  }

  claim if fails ambiguity { names_triple(ambiguity, edges, view) }

  encounters = sorted_encounters(overpasses, edges.size)
  proof encounters_are_real(encounters, overpasses, edges, view)
  var passes = List.filled(loop_count, List<Pass>()), start = 0
  while start < encounters.size {
    invariant passes.size == loop_count
      and every listed in passes { are_among(listed, overpasses.size) }
    invariant 0 <= start <= encounters.size
      and (start == 0
        or start == encounters.size
        or encounters[start - 1].edge < encounters[start].edge)
    invariant passes.sum(listed => listed.size) == start
    invariant have_no_tie(encounters[..start], edges, view)
    invariant have_reached(passes, encounters, start, overpasses, edges, view)

    edge = encounters[start].edge
    var end = start + 1
    while end < encounters.size and encounters[end].edge == edge {
      invariant start < end <= encounters.size
        and every at in start..end { encounters[at].edge == edge }

      end += 1
    }

    along = passes_along(edge, encounters[start..end], overpasses, edges, view)
    spec before = passes
    spec added = along
    passes[edges[edge].id.loop_index].append(along)
    proof edge_is_passed(before, passes, added, encounters, start, end, overpasses, edges, view)
    start = end
  }

  passes
}

// Only the claims use the number of edges.
fn sorted_encounters(overpasses: [Overpass], _edge_count: Size) -> List<Encounter> {
  proved require every each in overpasses {
    0 <= each.over < _edge_count and 0 <= each.under < _edge_count
  }

  claim result.size == 2 * overpasses.size
  claim are_sorted(result) and have_both_sides(result, overpasses)
  claim every each in result { each.is_in_range(_edge_count, overpasses.size) }
  claim come_from(result, overpasses) and have_both_passes(result, overpasses.size)

  var encounters = List<Encounter>()
  for crossing, Overpass { over, under, .. } in overpasses {
    invariant every each in encounters { each.pass.crossing < crossing }
    invariant come_from(encounters, overpasses) and have_both_passes(encounters, crossing)

    encounters.push(Encounter { edge: over, other: under, pass: Pass { crossing, is_over: true } })
    encounters.push(Encounter { edge: under, other: over, pass: Pass { crossing, is_over: false } })
  }

  encounters.sort_by_int(encounter => encounter.edge)
  encounters
}

// Puts one edge's encounters in order from its start to its end. Only the claims use the
// overpasses.
fn passes_along(
  edge: Int,
  encounters: [Encounter],
  _overpasses: [Overpass],
  edges: [Edge],
  view: View,
) -> List<Pass> fails Ambiguity {
  require 0 <= edge < edges.size
  proved require every each in encounters { each.edge == edge and 0 <= each.other < edges.size }
  proved require are_real(encounters, edges, view)
  proved require every each in encounters { each.comes_from(_overpasses) }

  claim if succeeds { run_forward(result, _overpasses, edges, view) }
  claim if succeeds {
    every each in encounters { result.has(each.pass) }
  }

  claim if succeeds {
    result.size == encounters.size and have_no_tie(encounters, edges, view)
  }

  claim if succeeds {
    every pass in result {
      any each in encounters { each.pass == pass }
    }
  }

  claim if fails ambiguity { names_triple(ambiguity, edges, view) }

  Edge { id, segment, .. } = edges[edge]
  places = encounters.map(each => view.place_along(segment, edges[each.other].segment))
  order = rising_order(places, 0, places.size) catch Tie { a, b } {
    (second, third) = (encounters[a].other, encounters[b].other)
    proof tie_names_triple(edges, view, edge, second, third, places[a], places[b])
    fail :triple_crossing(id, edges[second].id, edges[third].id)
  }

  proof rising_places_have_no_tie(encounters, edges, view, places, order)
  prove every j in 0..order.size {
    every i in 0..j {
      precedes(encounters[order[i]].pass, encounters[order[j]].pass, _overpasses, edges, view)
    }
  } by {
    (a, b) = (order[i], order[j])
    rise_goes_on(places, order, i, j)
    lesser_place_precedes(
      encounters[a],
      encounters[b],
      places[a],
      places[b],
      _overpasses,
      edges,
      view,
    )
  }

  order.map(at => encounters[at].pass)
}

// The positions of two equal places.
type Tie { a: Int, b: Int }

// Sorts a range of positions by their places. With `sort_with`, a tie couldn't be proved real,
// because its claims don't cover a comparison of big integers.
fn rising_order(places: [Fraction], from: Int, to: Int) -> List<Int> fails Tie {
  require 0 <= from <= to <= places.size
  decreases to - from

  claim if fails tie { tie.is_true_of(places) }
  claim if succeeds {
    result.size == to - from and has_range(result, from, to) and rise(places, result)
  }

  if to - from <= 1 { return List.filled(to - from, from) }
  middle = (from + to) / 2
  merged(places, rising_order(places, from, middle), rising_order(places, middle, to))
}

fn merged(places: [Fraction], left: [Int], right: [Int]) -> List<Int> fails Tie {
  proved require rise(places, left) and rise(places, right)
  proved require every at in left { not right.has(at) }

  claim if fails tie { tie.is_true_of(places) }
  claim if succeeds {
    result.size == left.size + right.size and rise(places, result)
  }

  claim if succeeds {
    every at: Int { result.has(at) == (left.has(at) or right.has(at)) }
  }

  var order = List<Int>(), i = 0, j = 0
  order.reserve(left.size + right.size)
  for done in 0..left.size + right.size {
    invariant 0 <= i <= left.size and 0 <= j <= right.size and order.size == done and i + j == done
    invariant every at: Int { order.has(at) == (left[..i].has(at) or right[..j].has(at)) }
    invariant done == 0 or i == left.size or is_less(places[order[done - 1]], places[left[i]])
    invariant done == 0 or j == right.size or is_less(places[order[done - 1]], places[right[j]])

    if j == right.size or (i < left.size and comes_first(places, left[i], right[j])) {
      order.push(left[i])
      i += 1
    } else {
      order.push(right[j])
      j += 1
    }
  }

  order
}

fn comes_first(places: [Fraction], a: Int, b: Int) -> Bool fails Tie {
  require 0 <= a < places.size, 0 <= b < places.size, a != b

  claim if fails tie { tie.is_true_of(places) }
  claim if succeeds {
    if result { is_less(places[a], places[b]) } else { is_less(places[b], places[a]) }
  }

  comparison = places[a].compare(places[b])
  if comparison == 0 { fail Tie { a, b } }
  comparison < 0
}

// Whether each pass names a crossing, and there are twice as many passes as crossings.
pub spec fn are_well_formed(loops: [List<Pass>], crossing_count: Int) -> Bool {
  loops.sum(passes => passes.size) == 2 * crossing_count
    and every passes in loops { are_among(passes, crossing_count) }
}

pub spec fn are_among(passes: [Pass], crossing_count: Int) -> Bool {
  every pass in passes { 0 <= pass.crossing < crossing_count }
}

// Whether both sides of each overpass are in their loops' lists, in order, and nothing else is.
pub spec fn are_passes_of(
  passes: [List<Pass>],
  overpasses: [Overpass],
  edges: [Edge],
  view: View,
) -> Bool {
  are_in_place(passes, overpasses, edges, view) and every crossing, each in overpasses {
    0 <= each.over < edges.size
      and 0 <= each.under < edges.size
      and has_pass(passes, edges[each.over].id.loop_index, crossing, true)
      and has_pass(passes, edges[each.under].id.loop_index, crossing, false)
  }
}

// Whether no two of the overpasses are at one place on an edge that they share.
pub spec fn has_no_triple(overpasses: [Overpass], edges: [Edge], view: View) -> Bool {
  every i in 0..edges.size {
    every j in 0..edges.size {
      every k in 0..edges.size { not is_triple(overpasses, edges, view, i, j, k) }
    }
  }
}

pub spec fn is_triple(
  overpasses: [Overpass],
  edges: [Edge],
  view: View,
  i: Int,
  j: Int,
  k: Int,
) -> Bool {
  opaque
  is_listed(overpasses, i, j)
    and is_listed(overpasses, i, k)
    and cross_at_once(edges, view, i, j, k)
}

pub spec fn names_triple(ambiguity: Ambiguity, edges: [Edge], view: View) -> Bool {
  opaque
  :triple_crossing(a, b, c) = ambiguity else return false
  any i in 0..edges.size {
    any j in 0..edges.size {
      any k in 0..edges.size {
        edges[i].id == a
          and edges[j].id == b
          and edges[k].id == c
          and cross_at_once(edges, view, i, j, k)
      }
    }
  }
}

spec fn is_listed(overpasses: [Overpass], i: Int, j: Int) -> Bool {
  any overpass in overpasses { overpass.joins(min(i, j), max(i, j)) }
}

spec fn cross_at_once(edges: [Edge], view: View, i: Int, j: Int, k: Int) -> Bool {
  0 <= i < edges.size
    and 0 <= j < edges.size
    and 0 <= k < edges.size
    and j != k
    and view.crosses_both_at_once(edges[i].segment, edges[j].segment, edges[k].segment)
}
