// Proofs that the tests of a view decide just what they're meant to.
part of view

proof fn when_point_is_hidden(view: View, segment: Segment, point: Point) {
  (p, a, b) = (view.image(point), view.image(segment.from), view.image(segment.to))
  is_hidden = area(segment.from, segment.to, point, view.ideal()) == 0 and is_in_box(p, a, b)

  claim view.hides(segment, point) == is_hidden

  images_line_up(view, segment, point)
  prove every places: Places {
    if view.hides_at(segment, point, places) { is_hidden }
  } by {
    mean_is_in_line(p, a, b, places)
  }

  if is_hidden { prove view.hides_at(segment, point, place_in_line(p, a, b)) }
}

spec fn is_in_box(p: Ideal, a: Ideal, b: Ideal) -> Bool { boxes_overlap(a, b, p, p) }

spec fn boxes_overlap(a: Ideal, b: Ideal, c: Ideal, d: Ideal) -> Bool {
  ranges_overlap(a.x, b.x, c.x, d.x)
    and ranges_overlap(a.y, b.y, c.y, d.y)
    and ranges_overlap(a.z, b.z, c.z, d.z)
}

spec fn ranges_overlap(a: Int, b: Int, c: Int, d: Int) -> Bool {
  min(a, b) <= max(c, d) and min(c, d) <= max(a, b)
}

spec fn is_in_line(p: Ideal, a: Ideal, b: Ideal) -> Bool { b.minus(a).cross(p.minus(a)).is_zero() }

spec fn is_mean(p: Ideal, a: Ideal, b: Ideal, places: Places) -> Bool {
  places.are_valid()
    and places.agree(a.x, b.x, p.x, p.x)
    and places.agree(a.y, b.y, p.y, p.y)
    and places.agree(a.z, b.z, p.z, p.z)
}

proof fn images_line_up(view: View, segment: Segment, point: Point) {
  (p, a, b) = (view.image(point), view.image(segment.from), view.image(segment.to))
  size = area(segment.from, segment.to, point, view.ideal())

  claim is_in_line(p, a, b) == (size == 0)

  prove b.minus(a).cross(p.minus(a)) == view.ideal().times(size)
  prove if view.ideal().is_zero() { size == 0 }
}

proof fn mean_is_in_line(p: Ideal, a: Ideal, b: Ideal, places: Places) {
  require is_mean(p, a, b, places)

  claim is_in_line(p, a, b) and is_in_box(p, a, b)

  prove b.minus(a).cross(p.minus(a)).times(places.whole).is_zero()
}

proof fn agreeing_ranges_overlap(places: Places, a: Int, b: Int, c: Int, d: Int) {
  require places.are_valid(), places.agree(a, b, c, d)

  claim ranges_overlap(a, b, c, d)
}

spec fn place_in_line(p: Ideal, a: Ideal, b: Ideal) -> Places {
  opaque

  claim if is_in_line(p, a, b) and is_in_box(p, a, b) { is_mean(p, a, b, result) }

  (part, all) = (p.minus(a), b.minus(a))
  if all.x != 0 {
    return Places { first: part.x.abs(), second: 0, whole: all.x.abs() }
  }

  if all.y != 0 {
    return Places { first: part.y.abs(), second: 0, whole: all.y.abs() }
  }

  Places { first: part.z.abs(), second: 0, whole: max(all.z.abs(), 1) }
}

// Where the segments' lines seem to cross. The whole may be negative, or 0.
internal spec fn View.line_crossing(self, first: Segment, second: Segment) -> Places {
  crossing_places(first, second, @ideal())
}

internal spec fn View.is_place_along(
  self,
  place: Fraction,
  first: Segment,
  second: Segment,
) -> Bool {
  opaque
  found = @line_crossing(first, second)
  place.numerator.value() == found.first and place.denominator.value() == found.whole
}

pub spec fn made_positive(places: Places) -> Places {
  if places.whole >= 0 { return places }
  Places { first: -places.first, second: -places.second, whole: -places.whole }
}

spec fn swapped(places: Places) -> Places {
  Places { ..places, first: places.second, second: places.first }
}

proof fn lines_cross_there(view: View, first: Segment, second: Segment) {
  found = view.line_crossing(first, second)

  claim view.seem_to_meet_at(first, second, found)
  claim view.hand(first, second) == sign_of(found.whole)

  (u, w) = (arrow(first.from, first.to), arrow(second.from, second.to))
  cramers_rule(u, w, arrow(first.from, second.from), view.ideal(), found)
}

// The image of the way between the places, on segments that run along u and w and start a gap
// apart.
spec fn miss(u: Ideal, w: Ideal, gap: Ideal, view: Ideal, places: Places) -> Ideal {
  opaque
  u.times(places.first).minus(w.times(places.second)).minus(gap.times(places.whole)).cross(view)
}

proof fn meeting_leaves_no_miss(view: View, first: Segment, second: Segment, places: Places) {
  (u, w) = (arrow(first.from, first.to), arrow(second.from, second.to))
  missed = miss(u, w, arrow(first.from, second.from), view.ideal(), places)

  claim view.seem_to_meet_at(first, second, places) == missed.is_zero()
}

proof fn cramers_rule(u: Ideal, w: Ideal, gap: Ideal, view: Ideal, places: Places) {
  (first, second, whole) = (gap.cross(w).dot(view), gap.cross(u).dot(view), u.cross(w).dot(view))
  missed = miss(u, w, gap, view, places)

  claim if places == Places { first, second, whole } { missed.is_zero() }
  claim missed.dot(w) == first * places.whole - places.first * whole
  claim missed.dot(u) == second * places.whole - places.second * whole
}

pub proof fn hands_are_opposite(view: View, first: Segment, second: Segment) {
  claim view.hand(second, first) == -view.hand(first, second)
}

proof fn lines_cross_once(view: View, first: Segment, second: Segment, places: Places) {
  found = view.line_crossing(first, second)

  require view.seem_to_meet_at(first, second, places)

  claim places.first * found.whole == found.first * places.whole
  claim places.second * found.whole == found.second * places.whole

  (u, w) = (arrow(first.from, first.to), arrow(second.from, second.to))
  meeting_leaves_no_miss(view, first, second, places)
  cramers_rule(u, w, arrow(first.from, second.from), view.ideal(), places)
}

pub proof fn when_segments_cross(view: View, first: Segment, second: Segment) {
  found = made_positive(view.line_crossing(first, second))

  claim view.crosses(first, second) == are_inside(found)
  claim if are_inside(found) { view.crosses_at(first, second, found) }

  lines_cross_there(view, first, second)
  if are_inside(found) { prove view.crosses_at(first, second, found) }
  prove every places: Places {
    if view.crosses_at(first, second, places) { are_inside(found) }
  } by {
    lines_cross_once(view, first, second, places)
    equal_fraction_is_inside(places.first, places.whole, found.first, found.whole)
    equal_fraction_is_inside(places.second, places.whole, found.second, found.whole)
  }
}

proof fn equal_fraction_is_inside(a: Int, b: Int, c: Int, d: Int) {
  require 0 < a < b, d > 0, a * d == c * b

  claim 0 < c < d
}

pub proof fn end_on_line_is_hidden(view: View, first: Segment, second: Segment) {
  found = made_positive(view.line_crossing(first, second))

  claim if found.are_valid() and not are_inside(found) {
    view.hides(first, second.from)
      or view.hides(first, second.to)
      or view.hides(second, first.from)
      or view.hides(second, first.to)
  }

  lines_cross_there(view, first, second)
  if found.are_valid() {
    meeting_at_end_hides_it(view, first, second, found)
    meeting_at_end_hides_it(view, second, first, swapped(found))
  }
}

proof fn meeting_at_end_hides_it(view: View, first: Segment, second: Segment, places: Places) {
  require places.are_valid(), view.seem_to_meet_at(first, second, places)

  claim if places.second == 0 { view.hides(first, second.from) }

  claim if places.second == places.whole { view.hides(first, second.to) }
}

// Here p and q are the arrows between the point and the edge's ends, whose heights are given.
pub proof fn level_point_is_hidden(
  view: View,
  edge: Segment,
  point: Point,
  p: Ideal,
  q: Ideal,
  from: Int,
  to: Int,
) {
  require (p == arrow(point, edge.from) and q == arrow(point, edge.to))
    or (p == arrow(edge.from, point) and q == arrow(edge.to, point))
  require from <= 0 < to or to <= 0 < from,
    q.times(from).minus(p.times(to)).cross(view.ideal()).is_zero()

  claim view.hides(edge, point)

  places = Places { first: from, second: 0, whole: from - to }
  prove view.seem_to_meet_at(edge, Segment { from: point, to: point }, places)
  prove view.hides_at(edge, point, made_positive(places))
}

pub proof fn parallel_view_shows_crossing(one: View, other: View, first: Segment, second: Segment) {
  require one.ideal().cross(other.ideal()).is_zero(), not other.hides(first, second.from)

  claim if one.crosses(first, second) { other.crosses(first, second) }

  if not one.crosses(first, second) { return }
  prove not other.hides_at(first, second.from, Places { first: 0, second: 0, whole: 1 })
  prove not other.ideal().is_zero()
  when_segments_cross(one, first, second)
  when_segments_cross(other, first, second)
  prove not one.ideal().is_zero()
  (m, n) = if one.x != 0 {
    (one.x, other.x)
  } else if one.y != 0 {
    (one.y, other.y)
  } else {
    (one.z, other.z)
  }

  prove one.ideal().times(n) == other.ideal().times(m)
  prove m != 0 and n != 0
  (u, w) = (arrow(first.from, first.to), arrow(second.from, second.to))
  gap = arrow(first.from, second.from)
  dots_scale(gap.cross(w), one.ideal(), other.ideal(), m, n)
  dots_scale(gap.cross(u), one.ideal(), other.ideal(), m, n)
  dots_scale(u.cross(w), one.ideal(), other.ideal(), m, n)
  scaled_places_are_inside(
    one.line_crossing(first, second),
    other.line_crossing(first, second),
    m,
    n,
  )
}

proof fn dots_scale(normal: Ideal, one: Ideal, other: Ideal, m: Int, n: Int) {
  require one.times(n) == other.times(m)

  claim normal.dot(one) * n == normal.dot(other) * m
}

proof fn scaled_places_are_inside(p: Places, q: Places, m: Int, n: Int) {
  require m != 0, n != 0, are_inside(made_positive(p))
  require p.first * n == q.first * m, p.second * n == q.second * m, p.whole * n == q.whole * m

  claim are_inside(made_positive(q))
}

pub proof fn reversing_keeps_crossing(view: View, first: Segment, second: Segment) {
  claim if view.crosses(first, second) { view.crosses(first.reversed(), second) }
  claim view.hand(first.reversed(), second) == -view.hand(first, second)

  prove every places: Places {
    if view.crosses_at(first, second, places) { view.crosses(first.reversed(), second) }
  } by {
    prove view.crosses_at(first.reversed(), second, Places {
      ..places,
      first: places.whole - places.first,
    })
  }
}

pub proof fn reversing_keeps_hiding(view: View, edge: Segment, point: Point) {
  claim if view.hides(edge.reversed(), point) { view.hides(edge, point) }

  prove every places: Places {
    if view.hides_at(edge.reversed(), point, places) { view.hides(edge, point) }
  } by {
    prove view.hides_at(edge, point, Places { ..places, first: places.whole - places.first })
  }
}

pub proof fn longer_edge_hides_too(view: View, edge: Segment, point: Point) {
  start = Segment { from: edge.from, to: edge.from }

  claim if view.hides(start, point) { view.hides(edge, point) } by {
    prove view.hides_at(edge, point, Places { first: 0, second: 0, whole: 1 })
  }
}

pub proof fn point_crosses_nothing(view: View, first: Segment, second: Segment) {
  claim if view.crosses(first, second) { first.from != first.to and second.from != second.to }
}

pub proof fn crossing_is_mutual(view: View, first: Segment, second: Segment) {
  claim if view.crosses(first, second) { view.crosses(second, first) and first != second }

  when_segments_cross(view, first, second)
  if view.crosses(first, second) {
    prove view.crosses_at(second, first, swapped(made_positive(view.line_crossing(first, second))))
  }
}

// Of two edges that seem to cross but don't touch, the twist tells which is nearer.
pub proof fn one_passes_over(view: View, first: Segment, second: Segment, joints: Joints) {
  spanned = volume(first.from, first.to, second.from, second.to)

  require view.crosses(first, second), not touch(first, second, joints)

  claim spanned != 0 and view.hand(first, second) != 0
  claim if view.hand(first, second) == sign_of(spanned) {
    view.passes_over(first, second)
  } else {
    view.passes_over(second, first)
  }

  found = made_positive(view.line_crossing(first, second))
  when_segments_cross(view, first, second)
  lines_cross_there(view, first, second)
  if spanned == 0 {
    coplanar_lines_meet(first, second, view.ideal())
    touches_there(first, second, joints, found)
  }

  rise_follows_volume(view, first, second)
  rise_is_odd(view, first, second, view.line_crossing(first, second))
  prove view.crosses_at(second, first, swapped(found))
}

proof fn rise_is_odd(view: View, first: Segment, second: Segment, places: Places) {
  rise = view.rise(first, second, made_positive(places))

  claim view.rise(first, second, places) == if places.whole >= 0 { rise } else { -rise }
  claim view.rise(second, first, swapped(made_positive(places))) == -rise
}

proof fn rise_follows_volume(view: View, first: Segment, second: Segment) {
  spanned = volume(first.from, first.to, second.from, second.to)
  rise = view.rise(first, second, view.line_crossing(first, second))

  require view.hand(first, second) != 0

  claim sign_of(rise) == sign_of(spanned)

  prove not view.ideal().is_zero()
  (u, w) = (arrow(first.from, first.to), arrow(second.from, second.to))
  gap = arrow(first.from, second.from)
  prove spanned == u.cross(gap).dot(w)
  gap_is_along_view(u, w, gap, view.ideal(), view.line_crossing(first, second), spanned)
  scaling_keeps_sign(rise, spanned, view.ideal().dot(view.ideal()))
}

proof fn gap_is_along_view(
  u: Ideal,
  w: Ideal,
  gap: Ideal,
  view: Ideal,
  places: Places,
  spanned: Int,
) {
  require places.first == gap.cross(w).dot(view), places.second == gap.cross(u).dot(view)
  require places.whole == u.cross(w).dot(view), spanned == u.cross(gap).dot(w)

  claim places.first * u.dot(view) - places.second * w.dot(view) - places.whole * gap.dot(view)
    == spanned * view.dot(view)
}

proof fn scaling_keeps_sign(product: Int, n: Int, positive: Int) {
  require positive > 0, product == n * positive

  claim sign_of(product) == sign_of(n)
}

pub proof fn triple_crossing_is_a_tie(view: View, first: Segment, second: Segment, third: Segment) {
  (p, q) = (view.line_crossing(first, second), view.line_crossing(first, third))
  is_tie = p.first * q.whole == q.first * p.whole

  claim if view.crosses_both_at_once(first, second, third) {
    is_tie and view.crosses(first, second) and view.crosses(first, third)
  }

  prove every one: Places {
    every other: Places {
      if view.crosses_at(first, second, one)
          and view.crosses_at(first, third, other)
          and one.first * other.whole == other.first * one.whole {
        is_tie
      }
    }
  } by {
    lines_cross_once(view, first, second, one)
    lines_cross_once(view, first, third, other)
    ties_carry_over(one, other, p, q)
  }
}

pub proof fn tie_is_a_triple_crossing(view: View, first: Segment, second: Segment, third: Segment) {
  (p, q) = (view.line_crossing(first, second), view.line_crossing(first, third))

  require view.crosses(first, second), view.crosses(first, third)
  require p.first * q.whole == q.first * p.whole

  claim view.crosses_both_at_once(first, second, third)

  when_segments_cross(view, first, second)
  when_segments_cross(view, first, third)
}

pub proof fn lesser_place_is_sooner(view: View, first: Segment, second: Segment, third: Segment) {
  (p, q) = (view.line_crossing(first, second), view.line_crossing(first, third))

  require view.crosses(first, second), view.crosses(first, third)
  require sign_of(p.first * q.whole - q.first * p.whole) * sign_of(p.whole) * sign_of(q.whole) < 0

  claim view.crosses_sooner(first, second, third)

  when_segments_cross(view, first, second)
  when_segments_cross(view, first, third)
}

proof fn ties_carry_over(one: Places, other: Places, p: Places, q: Places) {
  require one.whole > 0, other.whole > 0, one.first * other.whole == other.first * one.whole
  require one.first * p.whole == p.first * one.whole, other.first * q.whole == q.first * other.whole

  claim p.first * q.whole == q.first * p.whole
}

// Whether the boxes around the segments' images overlap.
internal spec fn View.are_near(self, first: Segment, second: Segment) -> Bool {
  opaque
  boxes_overlap(@image(first.from), @image(first.to), @image(second.from), @image(second.to))
}

pub proof fn far_segments_seem_apart(view: View, first: Segment, second: Segment) {
  require not view.are_near(first, second) or not view.are_near(second, first)

  claim not view.crosses(first, second) and not view.hides(first, second.from)

  when_point_is_hidden(view, first, second.from)
  (a, b, c, d) =
    (view.image(first.from), view.image(first.to), view.image(second.from), view.image(second.to))
  prove every places: Places { not view.crosses_at(first, second, places) } by {
    agreeing_ranges_overlap(places, a.x, b.x, c.x, d.x)
    agreeing_ranges_overlap(places, a.y, b.y, c.y, d.y)
    agreeing_ranges_overlap(places, a.z, b.z, c.z, d.z)
  }
}

spec fn View.is_within(self, segment: Segment, limit: Int) -> Bool {
  is_at_most(@image(segment.from), limit) and is_at_most(@image(segment.to), limit)
}

spec fn is_at_most(image: Ideal, limit: Int) -> Bool {
  -limit <= image.x <= limit and -limit <= image.y <= limit and -limit <= image.z <= limit
}

spec fn View.is_shadow_box(self, box: Bounds, segment: Segment, divisor: Int) -> Bool {
  opaque
  (a, b) = (@image(segment.from), @image(segment.to))
  is_shrunken(box.low.x, box.high.x, a.x, b.x, divisor)
    and is_shrunken(box.low.y, box.high.y, a.y, b.y, divisor)
    and is_shrunken(box.low.z, box.high.z, a.z, b.z, divisor)
}

spec fn is_shrunken(low: Int, high: Int, a: Int, b: Int, divisor: Int) -> Bool {
  divisor > 0 and low == min(a / divisor, b / divisor) and high == max(a / divisor, b / divisor)
}

proof fn near_boxes_overlap(
  view: View,
  first: Segment,
  second: Segment,
  divisor: Int,
  one: Bounds,
  other: Bounds,
) {
  require view.is_shadow_box(one, first, divisor),
    view.is_shadow_box(other, second, divisor),
    view.are_near(first, second)

  claim one.overlaps(other)
}
