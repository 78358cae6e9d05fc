// Proofs that the tests of contact never miss a common point.
//
// A point of a shape is a weighted mean of its corners. Shapes with integer corners that meet at
// all do so at a rational point, so whole weights are enough.
part of contact

// A weight for each end of a segment, and for each corner of a triangle.
pub spec data Weights { from: Int, to: Int, a: Int, b: Int, c: Int }

// Whether a quantity with these values has the same mean over the ends as over the corners.
pub spec fn Weights.balance(self, from: Int, to: Int, a: Int, b: Int, c: Int) -> Bool {
  @from * from + @to * to == @a * a + @b * b + @c * c
}

pub spec fn Weights.are_valid(self) -> Bool {
  @from >= 0
    and @to >= 0
    and @a >= 0
    and @b >= 0
    and @c >= 0
    and @from + @to == @a + @b + @c
    and @from + @to > 0
}

// Whether the weights pick the same point of the segment as of the triangle.
pub spec fn share_point(segment: Segment, triangle: Triangle, weights: Weights) -> Bool {
  Segment { from, to } = segment
  Triangle { a, b, c } = triangle
  weights.are_valid()
    and weights.balance(from.x, to.x, a.x, b.x, c.x)
    and weights.balance(from.y, to.y, a.y, b.y, c.y)
    and weights.balance(from.z, to.z, a.z, b.z, c.z)
}

pub proof fn no_touch_is_missed(first: Segment, second: Segment, weights: Weights) {
  // A segment has the same points as a triangle with one of its ends twice.
  sliver = Triangle { a: second.from, b: second.to, c: second.to }

  require share_point(first, sliver, weights)

  claim segments_touch(first, second)

  ranges_overlap(weights, first.from.x, first.to.x, second.from.x, second.to.x, second.to.x)
  ranges_overlap(weights, first.from.y, first.to.y, second.from.y, second.to.y, second.to.y)
  ranges_overlap(weights, first.from.z, first.to.z, second.from.z, second.to.z, second.to.z)
  touching_segments_are_coplanar(first, sliver, weights)
  prove every axis in axes { first.straddles(second, axis) } by {
    no_line_separates(first, sliver, weights, first.from, first.to, axis.ideal())
    no_line_separates(first, sliver, weights, second.from, second.to, axis.ideal())
  }
}

pub proof fn no_piercing_is_missed(segment: Segment, triangle: Triangle, weights: Weights) {
  require share_point(segment, triangle, weights)

  claim triangle.meets(segment)

  reaches_plane(segment, triangle, weights)
  hands_agree(segment, triangle, weights)
  prove every axis in axes { not triangle.seems_apart(segment, axis) } by {
    no_line_separates(segment, triangle, weights, triangle.a, triangle.b, axis.ideal())
    no_line_separates(segment, triangle, weights, triangle.b, triangle.c, axis.ideal())
    no_line_separates(segment, triangle, weights, triangle.c, triangle.a, axis.ideal())
    no_line_separates(segment, triangle, weights, segment.from, segment.to, axis.ideal())
  }
}

// A mean is between the least and the greatest of its values.
pub proof fn ranges_overlap(weights: Weights, from: Int, to: Int, a: Int, b: Int, c: Int) {
  require weights.are_valid(), weights.balance(from, to, a, b, c)

  claim min(from, to) <= max(a, max(b, c)) and min(a, min(b, c)) <= max(from, to)
}

// In no view are the two shapes on different sides of the line through p and q.
proof fn no_line_separates(
  segment: Segment,
  triangle: Triangle,
  weights: Weights,
  p: Point,
  q: Point,
  view: Ideal,
) {
  from = area(p, q, segment.from, view)
  to = area(p, q, segment.to, view)
  a = area(p, q, triangle.a, view)
  b = area(p, q, triangle.b, view)
  c = area(p, q, triangle.c, view)

  require share_point(segment, triangle, weights)

  claim min(from, to) <= max(a, max(b, c)) and min(a, min(b, c)) <= max(from, to)
  claim area(p, q, p, view) == 0 and area(p, q, q, view) == 0

  ranges_overlap(weights, from, to, a, b, c)
}

// The segment isn't all on one side of the triangle's plane.
proof fn reaches_plane(segment: Segment, triangle: Triangle, weights: Weights) {
  from = volume(triangle.a, triangle.b, triangle.c, segment.from)
  to = volume(triangle.a, triangle.b, triangle.c, segment.to)

  require share_point(segment, triangle, weights)

  claim min(from, to) <= 0 <= max(from, to)

  volumes_balance(segment, triangle, weights, triangle.a, triangle.b, triangle.c)
  corners_span_nothing(triangle.a, triangle.b, triangle.c)
}

// The volume that the segment spans with each side is in proportion to the far corner's weight.
proof fn volumes_follow_weights(segment: Segment, triangle: Triangle, weights: Weights) {
  ab = volume(segment.from, segment.to, triangle.a, triangle.b)
  bc = volume(segment.from, segment.to, triangle.b, triangle.c)
  ca = volume(segment.from, segment.to, triangle.c, triangle.a)

  require share_point(segment, triangle, weights)

  claim weights.b * ab == weights.c * ca
  claim weights.c * bc == weights.a * ab
  claim weights.a * ca == weights.b * bc

  (from, to) = (segment.from, segment.to)
  Triangle { a, b, c } = triangle

  // The common point is in each plane through the segment and a corner.
  volumes_balance(segment, triangle, weights, from, to, a)
  volumes_balance(segment, triangle, weights, from, to, b)
  volumes_balance(segment, triangle, weights, from, to, c)
  corners_span_nothing(from, to, a)
  corners_span_nothing(from, to, b)
  corners_span_nothing(from, to, c)
  swapping_flips_volume(from, to, a, b)
  swapping_flips_volume(from, to, b, c)
  swapping_flips_volume(from, to, c, a)
}

// The common point is at one height above the plane through p, q and r.
proof fn volumes_balance(
  segment: Segment,
  triangle: Triangle,
  weights: Weights,
  p: Point,
  q: Point,
  r: Point,
) {
  require share_point(segment, triangle, weights)

  claim weights.balance(
    volume(p, q, r, segment.from),
    volume(p, q, r, segment.to),
    volume(p, q, r, triangle.a),
    volume(p, q, r, triangle.b),
    volume(p, q, r, triangle.c),
  )
}

proof fn corners_span_nothing(p: Point, q: Point, r: Point) {
  claim volume(p, q, r, p) == 0 and volume(p, q, r, q) == 0 and volume(p, q, r, r) == 0
}

proof fn swapping_flips_volume(p: Point, q: Point, r: Point, s: Point) {
  claim volume(p, q, s, r) == -volume(p, q, r, s)
}

proof fn hands_agree(segment: Segment, triangle: Triangle, weights: Weights) {
  ab = volume(segment.from, segment.to, triangle.a, triangle.b)
  bc = volume(segment.from, segment.to, triangle.b, triangle.c)
  ca = volume(segment.from, segment.to, triangle.c, triangle.a)

  require share_point(segment, triangle, weights)

  claim (ab >= 0 and bc >= 0 and ca >= 0) or (ab <= 0 and bc <= 0 and ca <= 0)

  volumes_follow_weights(segment, triangle, weights)
}

proof fn touching_segments_are_coplanar(segment: Segment, sliver: Triangle, weights: Weights) {
  require share_point(segment, sliver, weights), sliver.b == sliver.c

  claim volume(segment.from, segment.to, sliver.a, sliver.b) == 0

  volumes_follow_weights(segment, sliver, weights)
}
