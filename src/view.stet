// How points and segments look from far away in one direction.
import ./bounds { Bounds }
import ./exact { Fraction, Vector, determinant }
import ./space { Point, Segment, offset, turn }

// The direction from the loops to the viewer, so that (0, 0, 1) looks straight down.
pub data View { x: Int, y: Int, z: Int }

pub fn View.new(x: Int, y: Int, z: Int) -> View { View { x, y, z } }

// Whether the point is in front of the segment or behind it.
internal fn View.lines_up(self, point: Point, segment: Segment) -> Bool {
  if turn(segment.from, segment.to, point, @vector()) != 0 { return false }
  (p, a, b) = (@shadow(point), @shadow(segment.from), @shadow(segment.to))
  is_between(p.x, a.x, b.x) and is_between(p.y, a.y, b.y) and is_between(p.z, a.z, b.z)
}

// Whether the segments seem to cross, at a place that's not an end of either.
internal fn View.shows_crossing(self, first: Segment, second: Segment) -> Bool {
  @splits(first, second) and @splits(second, first)
}

// For segments that seem to cross, whether the first is the nearer one there.
internal fn View.is_over(self, first: Segment, second: Segment) -> Bool {
  determinant(first.direction(), second.direction(), @vector()).sign() == twist(first, second)
}

// For segments that seem to cross, how far along the first they do, from 0 to 1.
internal fn View.place_along(self, first: Segment, second: Segment) -> Fraction {
  Fraction {
    numerator: determinant(offset(first.from, second.from), second.direction(), @vector()),
    denominator: determinant(first.direction(), second.direction(), @vector()),
  }
}

// Returns the sign that two segments' crossing has in any view that shows one: 1 if it's
// right-handed, and -1 if it's left-handed.
pub fn twist(first: Segment, second: Segment) -> Int {
  determinant(first.direction(), second.direction(), offset(second.from, first.from)).sign()
}

// Returns a box for each segment, such that the boxes of two that seem to meet overlap.
internal fn View.shadow_boxes(self, segments: [Segment]) -> List<Bounds> {
  var largest = i128(0)
  for segment in segments {
    largest = max(largest, max(reach(@shadow(segment.from)), reach(@shadow(segment.to))))
  }

  // Division never swaps two numbers' order, so it can add overlaps but can't lose any.
  divisor = largest / Int.max_value() + 1
  segments.map(segment => {
    Bounds.around(shrunk(@shadow(segment.from), divisor), shrunk(@shadow(segment.to), divisor))
  })
}

fn View.vector(self) -> Vector { Vector { x: @x, y: @y, z: @z } }

// Whether the segment's ends seem to be on opposite sides of the line.
fn View.splits(self, line: Segment, segment: Segment) -> Bool {
  Segment { from, to } = line
  turn(from, to, segment.from, @vector()) * turn(from, to, segment.to, @vector()) < 0
}

// The cross product with the view, which is a projection along it that needs no division.
fn View.shadow(self, point: Point) -> Vector {
  Vector {
    x: i128(point.y) * @z - i128(point.z) * @y,
    y: i128(point.z) * @x - i128(point.x) * @z,
    z: i128(point.x) * @y - i128(point.y) * @x,
  }
}

fn is_between(n: i128, a: i128, b: i128) -> Bool { min(a, b) <= n <= max(a, b) }

fn reach(shadow: Vector) -> i128 { max(shadow.x.abs(), max(shadow.y.abs(), shadow.z.abs())) }

fn shrunk(shadow: Vector, divisor: i128) -> Point {
  Point(Int(shadow.x / divisor), Int(shadow.y / divisor), Int(shadow.z / divisor))
}
