// Proofs that sorting an edge's crossings finds a tie exactly if two are at one place.
part of passes

spec fn Encounter.is_in_range(self, edge_count: Int, crossing_count: Int) -> Bool {
  0 <= @edge < edge_count and 0 <= @other < edge_count and 0 <= @pass.crossing < crossing_count
}

spec fn Encounter.ties(self, rival: Encounter, edges: [Edge], view: View) -> Bool {
  @edge == rival.edge and cross_at_once(edges, view, @edge, @other, rival.other)
}

spec fn have_no_tie(encounters: [Encounter], edges: [Edge], view: View) -> Bool {
  every a in encounters {
    every b in encounters { not a.ties(b, edges, view) }
  }
}

spec fn are_sorted(encounters: [Encounter]) -> Bool {
  every j in 0..encounters.size {
    every i in 0..j { encounters[i].edge <= encounters[j].edge }
  }
}

spec fn has_encounter(encounters: [Encounter], edge: Int, other: Int) -> Bool {
  any each in encounters { each.edge == edge and each.other == other }
}

spec fn have_both_sides(encounters: [Encounter], overpasses: [Overpass]) -> Bool {
  every each in overpasses {
    has_encounter(encounters, each.over, each.under)
      and has_encounter(encounters, each.under, each.over)
  }
}

spec fn Encounter.comes_from(self, overpasses: [Overpass]) -> Bool {
  overpasses.get(@pass.crossing) is some(each)
    and @edge == (if @pass.is_over { each.over } else { each.under })
    and @other == (if @pass.is_over { each.under } else { each.over })
}

// Whether each encounter is a different side of one of the overpasses.
spec fn come_from(encounters: [Encounter], overpasses: [Overpass]) -> Bool {
  encounters.all_distinct(each => each.pass)
    and every each in encounters { each.comes_from(overpasses) }
}

spec fn Encounter.is_real(self, edges: [Edge], view: View) -> Bool {
  0 <= @edge < edges.size
    and 0 <= @other < edges.size
    and view.crosses(edges[@edge].segment, edges[@other].segment)
}

// Whether each encounter's edges seem to cross, and no edge comes to the same one twice.
spec fn are_real(encounters: [Encounter], edges: [Edge], view: View) -> Bool {
  (every each in encounters { each.is_real(edges, view) }) and every j in 0..encounters.size {
    every i in 0..j {
      encounters[i].edge != encounters[j].edge or encounters[i].other != encounters[j].other
    }
  }
}

proof fn encounters_are_real(
  encounters: [Encounter],
  overpasses: [Overpass],
  edges: [Edge],
  view: View,
) {
  require come_from(encounters, overpasses),
    are_true(overpasses, edges, view),
    have_no_repeat(overpasses)

  claim are_real(encounters, edges, view)
}

// The numerator of the first fraction less the second.
spec fn excess(first: Fraction, second: Fraction) -> Int {
  first.numerator.value() * second.denominator.value()
    - second.numerator.value() * first.denominator.value()
}

spec fn is_less(first: Fraction, second: Fraction) -> Bool {
  opaque
  sign_of(excess(first, second)) * sign_of(first.denominator.value())
      * sign_of(second.denominator.value())
    < 0
}

// Whether each place in the order is less than the next.
spec fn rise(places: [Fraction], order: [Int]) -> Bool {
  (every at in order { 0 <= at < places.size })
    and every at in 1..order.size { is_less(places[order[at - 1]], places[order[at]]) }
}

spec fn has_range(order: [Int], from: Int, to: Int) -> Bool {
  (every at in order { from <= at < to }) and every at in from..to { order.has(at) }
}

spec fn Tie.is_true_of(self, places: [Fraction]) -> Bool {
  0 <= @a < places.size
    and 0 <= @b < places.size
    and @a != @b
    and not is_less(places[@a], places[@b])
    and not is_less(places[@b], places[@a])
}

proof fn less_is_total(a: Fraction, b: Fraction) {
  require a.denominator.value() != 0, b.denominator.value() != 0

  claim is_less(a, b) or is_less(b, a) or excess(a, b) == 0
}

proof fn tie_names_triple(
  edges: [Edge],
  view: View,
  i: Int,
  j: Int,
  k: Int,
  p: Fraction,
  q: Fraction,
) {
  require 0 <= i < edges.size, 0 <= j < edges.size, 0 <= k < edges.size, j != k
  require view.crosses(edges[i].segment, edges[j].segment),
    view.crosses(edges[i].segment, edges[k].segment)
  require view.is_place_along(p, edges[i].segment, edges[j].segment),
    view.is_place_along(q, edges[i].segment, edges[k].segment)
  require not is_less(p, q), not is_less(q, p)

  claim names_triple(:triple_crossing(edges[i].id, edges[j].id, edges[k].id), edges, view)

  (first, second, third) = (edges[i].segment, edges[j].segment, edges[k].segment)
  less_is_total(p, q)
  tie_is_a_triple_crossing(view, first, second, third)
}

proof fn rising_places_have_no_tie(
  encounters: [Encounter],
  edges: [Edge],
  view: View,
  places: [Fraction],
  order: [Int],
) {
  require order.size == places.size, has_range(order, 0, places.size), rise(places, order)
  require places.size == encounters.size
  require every at, each in encounters {
    0 <= each.edge < edges.size
      and 0 <= each.other < edges.size
      and view.is_place_along(places[at], edges[each.edge].segment, edges[each.other].segment)
  }

  claim have_no_tie(encounters, edges, view)

  prove every a in 0..encounters.size {
    every b in 0..encounters.size { not encounters[a].ties(encounters[b], edges, view) }
  } by {
    first = edges[encounters[a].edge].segment
    (second, third) = (edges[encounters[a].other].segment, edges[encounters[b].other].segment)
    triple_has_equal_places(view, first, second, third, places[a], places[b])
    rising_places_differ(places, order, a, b)
  }
}

proof fn triple_has_equal_places(
  view: View,
  first: Segment,
  second: Segment,
  third: Segment,
  p: Fraction,
  q: Fraction,
) {
  require view.crosses_both_at_once(first, second, third)
  require view.is_place_along(p, first, second), view.is_place_along(q, first, third)

  claim excess(p, q) == 0

  triple_crossing_is_a_tie(view, first, second, third)
}

proof fn rising_places_differ(places: [Fraction], order: [Int], a: Int, b: Int) {
  require order.size == places.size, has_range(order, 0, places.size), rise(places, order)
  require 0 <= a < places.size, 0 <= b < places.size

  claim a == b or excess(places[a], places[b]) != 0

  prove order.has(a) and order.has(b)

  if a != b and order.find(a) is some(i) and order.find(b) is some(j) {
    rise_goes_on(places, order, min(i, j), max(i, j))
  }
}

proof fn rise_goes_on(places: [Fraction], order: [Int], i: Int, j: Int) {
  require order.size == places.size, has_range(order, 0, places.size), rise(places, order)
  require 0 <= i < j < order.size
  decreases j

  claim is_less(places[order[i]], places[order[j]])

  (first, middle, last) = (places[order[i]], places[order[j - 1]], places[order[j]])
  if i < j - 1 {
    rise_goes_on(places, order, i, j - 1)
    less_is_transitive(first, middle, last)
  }
}

proof fn less_is_transitive(a: Fraction, b: Fraction, c: Fraction) {
  require is_less(a, b), is_less(b, c)

  claim is_less(a, c)

  excesses_add_up(
    excess(a, b),
    excess(b, c),
    excess(a, c),
    a.denominator.value(),
    b.denominator.value(),
    c.denominator.value(),
  )
}

proof fn excesses_add_up(ab: Int, bc: Int, ac: Int, a: Int, b: Int, c: Int) {
  require sign_of(ab) * sign_of(a) * sign_of(b) < 0, sign_of(bc) * sign_of(b) * sign_of(c) < 0
  require ac * b == ab * c + bc * a

  claim sign_of(ac) * sign_of(a) * sign_of(c) < 0
}

spec fn edge_making(pass: Pass, overpasses: [Overpass]) -> Int? {
  each = try overpasses.get(pass.crossing)
  if pass.is_over { each.over } else { each.under }
}

spec fn segment_crossed(pass: Pass, overpasses: [Overpass], edges: [Edge]) -> Segment? {
  each = try overpasses.get(pass.crossing)
  (try edges.get(if pass.is_over { each.under } else { each.over })).segment
}

pub spec fn precedes(
  first: Pass,
  second: Pass,
  overpasses: [Overpass],
  edges: [Edge],
  view: View,
) -> Bool {
  opaque
  edge = edge_making(first, overpasses) else return false
  later_edge = edge_making(second, overpasses) else return false
  if edge != later_edge { return edge < later_edge }
  a = segment_crossed(first, overpasses, edges) else return false
  b = segment_crossed(second, overpasses, edges) else return false
  0 <= edge < edges.size and view.crosses_sooner(edges[edge].segment, a, b)
}

spec fn run_forward(listed: [Pass], overpasses: [Overpass], edges: [Edge], view: View) -> Bool {
  every j in 0..listed.size {
    every i in 0..j { precedes(listed[i], listed[j], overpasses, edges, view) }
  }
}

spec fn are_in_place(
  passes: [List<Pass>],
  overpasses: [Overpass],
  edges: [Edge],
  view: View,
) -> Bool {
  every index, listed in passes {
    run_forward(listed, overpasses, edges, view) and every pass in listed {
      edge_making(pass, overpasses) is some(edge)
        and 0 <= edge < edges.size
        and edges[edge].id.loop_index == index
    }
  }
}

spec fn have_both_passes(encounters: [Encounter], crossing_count: Int) -> Bool {
  every crossing in 0..crossing_count {
    has_side(encounters, crossing, true) and has_side(encounters, crossing, false)
  }
}

spec fn has_side(encounters: [Encounter], crossing: Int, is_over: Bool) -> Bool {
  any each in encounters {
    each.pass.crossing == crossing and each.pass.is_over == is_over
  }
}

// Whether the lists have the passes of the encounters before `end`, and none of a later edge.
spec fn have_reached(
  passes: [List<Pass>],
  encounters: [Encounter],
  end: Int,
  overpasses: [Overpass],
  edges: [Edge],
  view: View,
) -> Bool {
  opaque
  0 <= end <= encounters.size
    and are_in_place(passes, overpasses, edges, view)
    and (every at in 0..end { encounters[at].is_listed_in(passes, edges) })
    and (end == encounters.size or every listed in passes {
      every pass in listed {
        edge_making(pass, overpasses) is some(edge) and edge < encounters[end].edge
      }
    })
}

spec fn Encounter.is_listed_in(self, passes: [List<Pass>], edges: [Edge]) -> Bool {
  0 <= @edge < edges.size
    and has_pass(passes, edges[@edge].id.loop_index, @pass.crossing, @pass.is_over)
}

proof fn edge_is_passed(
  before: [List<Pass>],
  after: [List<Pass>],
  added: [Pass],
  encounters: [Encounter],
  start: Int,
  end: Int,
  overpasses: [Overpass],
  edges: [Edge],
  view: View,
) {
  require 0 <= start < end <= encounters.size, 0 <= encounters[start].edge < edges.size

  edge = encounters[start].edge
  index = edges[edge].id.loop_index

  require have_reached(before, encounters, start, overpasses, edges, view)
  require end == encounters.size or edge < encounters[end].edge
  require every at in start..end {
    encounters[at].edge == edge and added.has(encounters[at].pass)
  }

  require run_forward(added, overpasses, edges, view),
    every pass in added { edge_making(pass, overpasses) == edge }
  require 0 <= index < before.size, after.size == before.size, after[index] == before[index] + added
  require every other in 0..before.size { other == index or after[other] == before[other] }

  claim have_reached(after, encounters, end, overpasses, edges, view)
}

proof fn lesser_place_precedes(
  a: Encounter,
  b: Encounter,
  p: Fraction,
  q: Fraction,
  overpasses: [Overpass],
  edges: [Edge],
  view: View,
) {
  require a.edge == b.edge, a.is_real(edges, view), b.is_real(edges, view)
  require a.comes_from(overpasses), b.comes_from(overpasses), is_less(p, q)
  require view.is_place_along(p, edges[a.edge].segment, edges[a.other].segment)
  require view.is_place_along(q, edges[a.edge].segment, edges[b.other].segment)

  claim precedes(a.pass, b.pass, overpasses, edges, view)

  lesser_place_is_sooner(
    view,
    edges[a.edge].segment,
    edges[a.other].segment,
    edges[b.other].segment,
  )
}
