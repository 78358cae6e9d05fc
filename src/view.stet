// How points and segments look from far away in one direction.
import ./bounds { Bounds }
import ./exact { Fraction, Vector, determinant, sign_of }
import ./space { Point, Segment, arrow, offset, side, turn, volume }

// The direction from the loops to the viewer, so that (0, 0, 1) looks straight down.
pub data View { x: Int, y: Int, z: Int }

pub fn View.new(x: Int, y: Int, z: Int) -> View { View { x, y, z } }

// Whether the point is in front of the segment or behind it.
internal fn View.lines_up(self, point: Point, segment: Segment) -> Bool {
  if turn(segment.from, segment.to, point, @vector()) != 0 { return false }
  (p, a, b) = (@shadow(point), @shadow(segment.from), @shadow(segment.to))
  is_between(p.x, a.x, b.x) and is_between(p.y, a.y, b.y) and is_between(p.z, a.z, b.z)
}

// Whether the segments seem to cross, at a place that's not an end of either.
internal fn View.shows_crossing(self, first: Segment, second: Segment) -> Bool {
  @splits(first, second) and @splits(second, first)
}

// For segments that seem to cross, whether the first is the nearer one there.
internal fn View.is_over(self, first: Segment, second: Segment) -> Bool {
  determinant(first.direction(), second.direction(), @vector()).sign() == twist(first, second)
}

// For segments that seem to cross, how far along the first they do, from 0 to 1.
internal fn View.place_along(self, first: Segment, second: Segment) -> Fraction {
  Fraction {
    numerator: determinant(offset(first.from, second.from), second.direction(), @vector()),
    denominator: determinant(first.direction(), second.direction(), @vector()),
  }
}

// Returns the sign that two segments' crossing has in any view that shows one: 1 if it's
// right-handed, and -1 if it's left-handed.
pub fn twist(first: Segment, second: Segment) -> Int {
  side(first.from, first.to, second.from, second.to)
}

// Returns a box for each segment, such that the boxes of two that seem to meet overlap.
internal fn View.shadow_boxes(self, segments: [Segment]) -> List<Bounds> {
  var largest = i128(0)
  for segment in segments {
    largest = max(largest, max(reach(@shadow(segment.from)), reach(@shadow(segment.to))))
  }

  // Division never swaps two numbers' order, so it can add overlaps but can't lose any.
  divisor = largest / Int.max_value() + 1
  segments.map(segment => {
    Bounds.around(shrunk(@shadow(segment.from), divisor), shrunk(@shadow(segment.to), divisor))
  })
}

fn View.vector(self) -> Vector { Vector { x: @x, y: @y, z: @z } }

// Whether the segment's ends seem to be on opposite sides of the line.
fn View.splits(self, line: Segment, segment: Segment) -> Bool {
  Segment { from, to } = line
  turn(from, to, segment.from, @vector()) * turn(from, to, segment.to, @vector()) < 0
}

// The cross product with the view, which is a projection along it that needs no division.
fn View.shadow(self, point: Point) -> Vector {
  Vector {
    x: i128(point.y) * @z - i128(point.z) * @y,
    y: i128(point.z) * @x - i128(point.x) * @z,
    z: i128(point.x) * @y - i128(point.y) * @x,
  }
}

fn is_between(n: i128, a: i128, b: i128) -> Bool { min(a, b) <= n <= max(a, b) }

fn reach(shadow: Vector) -> i128 { max(shadow.x.abs(), max(shadow.y.abs(), shadow.z.abs())) }

fn shrunk(shadow: Vector, divisor: i128) -> Point {
  Point(Int(shadow.x / divisor), Int(shadow.y / divisor), Int(shadow.z / divisor))
}

// A crossing's sign is the same whichever edge is named first, and flips if one is reversed.
pub proof fn reversing_flips_twist(first: Segment, second: Segment) {
  claim twist(first, second) == twist(second, first)
  claim twist(Segment { from: first.to, to: first.from }, second) == -twist(first, second)

  original = volume(first.from, first.to, second.from, second.to)
  prove volume(second.from, second.to, first.from, first.to) == original
  prove volume(first.to, first.from, second.from, second.to) == -original
}

// Says what "over" means. Take the points that are s / whole along the first segment and t / whole
// along the second. If the way from the second point to the first is a multiple of the view, the
// first segment is over exactly when that multiple is positive.
pub proof fn nearer_is_over(
  view: View,
  first: Segment,
  second: Segment,
  s: Int,
  t: Int,
  whole: Int,
  multiple: Int,
) {
  gap = arrow(second.from, first.from)
  u = arrow(first.from, first.to)
  w = arrow(second.from, second.to)

  require whole > 0, twist(first, second) != 0
  require whole * gap.x + s * u.x - t * w.x == multiple * view.x
  require whole * gap.y + s * u.y - t * w.y == multiple * view.y
  require whole * gap.z + s * u.z - t * w.z == multiple * view.z

  claim view.is_over(first, second) == (multiple > 0)

  spanned = volume(first.from, first.to, second.from, second.to)
  facing = u.cross(w).dot(view.vector().ideal())

  // Measured square to both segments, the gap is the same wherever along them the points are.
  prove whole * u.cross(w).dot(gap) == multiple * facing
  signs_match(whole, spanned, multiple, facing)
}

proof fn signs_match(positive: Int, a: Int, factor: Int, b: Int) {
  require positive > 0, a != 0, positive * a == factor * b

  claim (sign_of(a) == sign_of(b)) == (factor > 0)
}
