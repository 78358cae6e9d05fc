// The algebra of two edges' parallelogram.
part of winding

// The edges run along u and w, and the gap is from the first one's start to the second one's.
spec data Shape { u: Ideal, w: Ideal, gap: Ideal }

// How far up each of a shape's arrows goes.
spec data Heights { u: Int, w: Int, gap: Int }

spec fn shape_of(first: Segment, second: Segment) -> Shape {
  opaque
  Shape {
    u: arrow(first.from, first.to),
    w: arrow(second.from, second.to),
    gap: arrow(first.from, second.from),
  }
}

spec fn Shape.places(self, view: Ideal) -> Places {
  opaque
  Places {
    first: @gap.cross(@w).dot(view),
    second: @gap.cross(@u).dot(view),
    whole: @u.cross(@w).dot(view),
  }
}

spec fn Shape.heights(self, up: Ideal) -> Heights {
  opaque
  Heights { u: @u.dot(up), w: @w.dot(up), gap: @gap.dot(up) }
}

spec fn Shape.volume(self) -> Int {
  opaque
  @u.cross(@gap).dot(@w)
}

// In order round the rim.
spec fn Shape.corners(self) -> (Ideal, Ideal, Ideal, Ideal) {
  (a, b) = (@gap.times(-1), @u.minus(@gap))
  (a, b, b.minus(@w), a.minus(@w))
}

spec fn Heights.corners(self) -> (Int, Int, Int, Int) {
  (-@gap, @u - @gap, @u - @gap - @w, -@gap - @w)
}

// The area that each side of the rim seems to sweep out round the line of sight.
spec fn sweeps(places: Places) -> (Int, Int, Int, Int) {
  (-places.second, places.first - places.whole, places.second - places.whole, -places.first)
}

spec fn Shape.flow(self, gate: Gate) -> Int {
  opaque
  (a, b, c, d) = @corners()
  gate.flow(a, b) + gate.flow(b, c) - gate.flow(d, c) - gate.flow(a, d)
}

// A point that's exactly level counts as below.
spec fn climb(from: Int, to: Int) -> Int {
  if from <= 0 < to { 1 } else if to <= 0 < from { -1 } else { 0 }
}

spec fn are_opposite(a: Int, b: Int) -> Bool { a < 0 < b or b < 0 < a }

spec fn through_half(from: Int, to: Int, sweep: Int) -> Int {
  if climb(from, to) == sign_of(sweep) { climb(from, to) } else { 0 }
}

spec fn through_wedges(from: Int, to: Int, one: Int, other: Int) -> Int {
  if are_opposite(one, other) { climb(from, to) } else { 0 }
}

spec fn half_flow(places: Places, heights: Heights) -> Int {
  opaque
  (a, b, c, d) = heights.corners()
  (ab, bc, cd, da) = sweeps(places)
  through_half(a, b, ab) + through_half(b, c, bc) + through_half(c, d, cd) + through_half(d, a, da)
}

spec fn wedge_flow(one: Places, other: Places, heights: Heights) -> Int {
  opaque
  (a, b, c, d) = heights.corners()
  (p, q) = (sweeps(one), sweeps(other))
  through_wedges(a, b, p.0, q.0)
    + through_wedges(b, c, p.1, q.1)
    + through_wedges(c, d, p.2, q.2)
    + through_wedges(d, a, p.3, q.3)
}

// Whether the rim passes through the level plane only away from the line of sight.
spec fn avoids_sight(places: Places, heights: Heights) -> Bool {
  opaque
  (a, b, c, d) = heights.corners()
  (ab, bc, cd, da) = sweeps(places)
  (climb(a, b) == 0 or ab != 0)
    and (climb(b, c) == 0 or bc != 0)
    and (climb(c, d) == 0 or cd != 0)
    and (climb(d, a) == 0 or da != 0)
}

spec fn is_inside(places: Places) -> Bool { are_inside(made_positive(places)) }

spec fn is_on_rim(places: Places) -> Bool {
  made_positive(places).are_valid() and not is_inside(places)
}

proof fn places_decide(view: View, first: Segment, second: Segment) {
  found = shape_of(first, second).places(view.ideal())

  require show_their_ends(view, first, second)

  claim view.crosses(first, second) == is_inside(found) and not is_on_rim(found)
  claim view.hand(first, second) == sign_of(found.whole)

  when_segments_cross(view, first, second)
  end_on_line_is_hidden(view, first, second)
}

proof fn rim_follows_shape(gate: Gate, first: Segment, second: Segment) {
  claim gate.flow_round_rim(first, second) == shape_of(first, second).flow(gate)

  claim volume(first.from, first.to, second.from, second.to) == shape_of(first, second).volume()
}

proof fn sides_are_measured(shape: Shape, view: Ideal, up: Ideal) {
  (corners, swept, heights) =
    (shape.corners(), sweeps(shape.places(view)), shape.heights(up).corners())

  claim corners.0.cross(corners.1).dot(view) == swept.0
  claim corners.1.cross(corners.2).dot(view) == swept.1
  claim corners.3.cross(corners.2).dot(view) == -swept.2
  claim corners.0.cross(corners.3).dot(view) == -swept.3
  claim heights == (corners.0.dot(up), corners.1.dot(up), corners.2.dot(up), corners.3.dot(up))
}

proof fn half_flow_is_counted(shape: Shape, view: Ideal, up: Ideal) {
  claim shape.flow(:half(view, up)) == half_flow(shape.places(view), shape.heights(up))

  sides_are_measured(shape, view, up)
}

proof fn wedge_flow_is_counted(shape: Shape, one: Ideal, other: Ideal) {
  up = one.cross(other)

  claim shape.flow(:wedges(one, other))
    == wedge_flow(shape.places(one), shape.places(other), shape.heights(up))

  sides_are_measured(shape, one, up)
  sides_are_measured(shape, other, up)
}

proof fn rim_avoids_sight(view: View, up: Ideal, first: Segment, second: Segment) {
  shape = shape_of(first, second)

  require show_their_ends(view, first, second), view.ideal().dot(up) == 0

  claim avoids_sight(shape.places(view.ideal()), shape.heights(up))

  (a, b, c, d) = shape.corners()
  sides_are_measured(shape, view.ideal(), up)
  side_avoids_sight(view, up, first, second.from, a, b)
  side_avoids_sight(view, up, first, second.to, d, c)
  side_avoids_sight(view, up, second, first.from, a, d)
  side_avoids_sight(view, up, second, first.to, b, c)
}

proof fn side_avoids_sight(view: View, up: Ideal, edge: Segment, point: Point, p: Ideal, q: Ideal) {
  require not view.hides(edge, point), view.ideal().dot(up) == 0
  require (p == arrow(point, edge.from) and q == arrow(point, edge.to))
    or (p == arrow(edge.from, point) and q == arrow(edge.to, point))

  claim climb(p.dot(up), q.dot(up)) == 0 or p.cross(q).dot(view.ideal()) != 0

  (from, to) = (p.dot(up), q.dot(up))
  if climb(from, to) != 0 and p.cross(q).dot(view.ideal()) == 0 {
    level_point_is_in_sight(p, q, from, to, view.ideal(), up)
    level_point_is_hidden(view, edge, point, p, q, from, to)
  }
}

proof fn level_point_is_in_sight(p: Ideal, q: Ideal, from: Int, to: Int, view: Ideal, up: Ideal) {
  image = q.times(from).minus(p.times(to)).cross(view)

  require from == p.dot(up), to == q.dot(up), p.cross(q).dot(view) == 0, view.dot(up) == 0

  claim image.is_zero()
}

// The line of sight meets the parallelogram's plane at a level point, and that plane isn't level.
spec fn is_level(places: Places, heights: Heights) -> Bool {
  opaque
  places.whole * heights.gap == places.first * heights.u - places.second * heights.w
    and (places.whole == 0 or heights.u != 0 or heights.w != 0)
}

proof fn sight_is_level(shape: Shape, view: Ideal, up: Ideal) {
  (places, heights) = (shape.places(view), shape.heights(up))

  require not up.is_zero(), view.dot(up) == 0

  claim is_level(places, heights)

  four_arrows_are_dependent(shape, view, up)
}

proof fn four_arrows_are_dependent(shape: Shape, view: Ideal, up: Ideal) {
  (places, heights) = (shape.places(view), shape.heights(up))

  claim places.first * heights.u - places.second * heights.w - places.whole * heights.gap
    == shape.volume() * view.dot(up)
  claim up.times(places.whole)
    == shape.u.cross(shape.w)
      .times(view.dot(up))
      .minus(view.cross(shape.w).times(heights.u))
      .minus(shape.u.cross(view).times(heights.w))
}

spec fn are_related(p: Places, q: Places, heights: Heights, spanned: Int) -> Bool {
  opaque
  p.first * q.second - q.first * p.second == spanned * heights.gap
    and p.whole * q.second - q.whole * p.second == spanned * heights.u
    and p.whole * q.first - q.whole * p.first == spanned * heights.w
}

proof fn volume_relates_views(shape: Shape, one: Ideal, other: Ideal) {
  claim are_related(
    shape.places(one),
    shape.places(other),
    shape.heights(one.cross(other)),
    shape.volume(),
  )
}

proof fn rim_winds_once(places: Places, heights: Heights) {
  require is_level(places, heights), not is_on_rim(places)

  claim winds_once(places, heights)

  (a, b, c, d) = heights.corners()
  (ab, bc, cd, da) = sweeps(places)
  (ac, bd) = (places.first - places.second, places.first + places.second - places.whole)
  signs_balance(a, bc, b, -ac, c, ab)
  signs_balance(a, cd, c, da, d, ac)
}

spec fn winds_once(places: Places, heights: Heights) -> Bool {
  half_flow(places, heights) == if is_inside(places) { -sign_of(places.whole) } else { 0 }
}

spec fn product_sign(a: Int, b: Int) -> Int {
  if a == 0 or b == 0 { 0 } else if are_opposite(a, b) { -1 } else { 1 }
}

// Of three products that add up to 0, one is positive only if another is negative.
proof fn signs_balance(a: Int, b: Int, c: Int, d: Int, e: Int, f: Int) {
  (ab, cd, ef) = (product_sign(a, b), product_sign(c, d), product_sign(e, f))

  require a * b + c * d + e * f == 0

  claim (ab > 0 or cd > 0 or ef > 0) == (ab < 0 or cd < 0 or ef < 0)
}

proof fn rim_tells_change(one: Places, other: Places, heights: Heights, spanned: Int) {
  require winds_once(one, heights), winds_once(other, heights)
  require avoids_sight(one, heights),
    avoids_sight(other, heights),
    are_related(one, other, heights, spanned)

  claim wedge_flow(one, other, heights)
    == (if is_inside(other) { sign_of(spanned) } else { 0 })
      - (if is_inside(one) { sign_of(spanned) } else { 0 })

  (a, b, c, d) = heights.corners()
  (p, q) = (sweeps(one), sweeps(other))
  signs_balance(p.3, q.0, -q.3, p.0, spanned, a)
  signs_balance(p.0, q.1, -q.0, p.1, spanned, b)
  signs_balance(p.1, q.2, -q.1, p.2, spanned, c)
  signs_balance(p.2, q.3, -q.2, p.3, spanned, d)
  signs_balance(p.0, q.2, -q.0, p.2, spanned, b - a)
}
