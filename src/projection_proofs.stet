// Proofs that what's found among the edges is true of the loops that they came from.
part of projection

spec fn position_of(edges: [Edge], id: EdgeId) -> Int? { edges.find_where(edge => edge.id == id) }

spec fn are_all_settled(found: [Overpass], edges: [Edge], view: View) -> Bool {
  every i in 0..edges.size { is_settled(found, edges, view, i) }
}

spec fn names(crossing: Crossing, overpass: Overpass, edges: [Edge]) -> Bool {
  0 <= overpass.over < edges.size
    and 0 <= overpass.under < edges.size
    and crossing.over == edges[overpass.over].id
    and crossing.under == edges[overpass.under].id
    and crossing.sign == overpass.sign
}

proof fn pair_is_settled(found: [Overpass], edges: [Edge], view: View, i: Int, j: Int) {
  require are_all_settled(found, edges, view), 0 <= i < edges.size, 0 <= j < edges.size

  claim i == j or not hides_start(edges, view, i, j)
  claim if view.crosses(edges[i].segment, edges[j].segment) {
    any overpass in found { overpass.joins(min(i, j), max(i, j)) }
  }

  crossing_is_mutual(view, edges[i].segment, edges[j].segment)
}

proof fn overpasses_are_the_crossings(
  crossings: [Crossing],
  found: [Overpass],
  edges: [Edge],
  loops: [List<Point>],
  view: View,
) {
  require is_link(loops), are_edges_of(edges, loops)
  require are_all_settled(found, edges, view), are_true(found, edges, view), have_no_repeat(found)
  require crossings.size == found.size,
    every at in 0..found.size { names(crossings[at], found[at], edges) }

  claim are_crossings_of(crossings, loops, view)

  link_has_apart_edges(edges, loops)

  prove every a: EdgeId {
    every b: EdgeId {
      if seem_to_cross(loops, view, a, b) { has_pair(crossings, a, b) }
    }
  } by {
    if position_of(edges, a) is some(i) and position_of(edges, b) is some(j) {
      pair_is_settled(found, edges, view, i, j)
    }
  }

  prove every j in 0..found.size {
    every i in 0..j {
      not is_between(crossings[i], crossings[j].over, crossings[j].under)
    }
  }
}

proof fn no_crossing_is_triple(found: [Overpass], edges: [Edge], loops: [List<Point>], view: View) {
  require are_edges_of(edges, loops),
    are_all_settled(found, edges, view),
    has_no_triple(found, edges, view)

  claim every a: EdgeId {
    every b: EdgeId {
      every c: EdgeId { not is_triple_crossing(loops, view, a, b, c) }
    }
  } by {
    if position_of(edges, a) is some(i)
        and position_of(edges, b) is some(j)
        and position_of(edges, c) is some(k) {
      triple_crossing_is_a_tie(view, edges[i].segment, edges[j].segment, edges[k].segment)
      pair_is_settled(found, edges, view, i, j)
      pair_is_settled(found, edges, view, i, k)
      prove is_triple(found, edges, view, i, j, k)
    }
  }
}

proof fn passes_are_the_code(
  passes: [List<Pass>],
  crossings: [Crossing],
  found: [Overpass],
  edges: [Edge],
  loops: [List<Point>],
  view: View,
) {
  require are_edges_of(edges, loops), are_passes_of(passes, found, edges, view)
  require crossings.size == found.size,
    every at in 0..found.size { names(crossings[at], found[at], edges) }

  claim is_gauss_code(passes, crossings, loops, view)

  prove every listed in passes {
    every j in 0..listed.size {
      every i in 0..j { comes_sooner(listed[i], listed[j], crossings, loops, view) }
    }
  }
}
