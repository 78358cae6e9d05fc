// Points and segments, and which side of a plane or a line a point is on.
import ./exact { Ideal, Vector, determinant, sign_of }

// The axes are right-handed. A coordinate can be any Int.
pub data Point { x: Int, y: Int, z: Int }

Point is Shown {
  fn text(self) -> Text { "({@x}, {@y}, {@z})" }
}

// It includes both of its ends.
pub data Segment { from: Point, to: Point }

pub fn Point.new(x: Int, y: Int, z: Int) -> Point { Point { x, y, z } }

pub fn offset(from: Point, to: Point) -> Vector {
  claim result.ideal() == arrow(from, to)

  Vector { x: i128(to.x) - from.x, y: i128(to.y) - from.y, z: i128(to.z) - from.z }
}

pub fn Segment.direction(self) -> Vector { offset(@from, @to) }

// Returns 1 if a, b and c go counterclockwise to someone who is far off in the direction of view,
// -1 if they go clockwise, and 0 if they seem to be in a line.
pub fn turn(a: Point, b: Point, c: Point, view: Vector) -> Int {
  claim result == sign_of(area(a, b, c, view.ideal()))

  determinant(offset(a, b), offset(a, c), view).sign()
}

// Returns 1 or -1 for the side of the plane through a, b and c that the point is on, or 0 if all
// four are in one plane.
pub fn side(a: Point, b: Point, c: Point, point: Point) -> Int {
  claim result == sign_of(volume(a, b, c, point))

  turn(a, b, c, offset(a, point))
}

// Whether, in this view, each segment reaches the line through the other. If they don't, they seem
// to be apart. If they do, they seem to meet or to be in one line.
pub fn Segment.straddles(self, other: Segment, view: Vector) -> Bool {
  @reaches_line(other, view) and other.reaches_line(self, view)
}

fn Segment.reaches_line(self, line: Segment, view: Vector) -> Bool {
  turn(line.from, line.to, @from, view) * turn(line.from, line.to, @to, view) <= 0
}

pub spec fn Segment.reversed(self) -> Segment { Segment { from: @to, to: @from } }

pub spec fn arrow(from: Point, to: Point) -> Ideal {
  Ideal { x: to.x - from.x, y: to.y - from.y, z: to.z - from.z }
}

// The signed area that the triangle seems to have, times twice the view's length.
pub spec fn area(a: Point, b: Point, c: Point, view: Ideal) -> Int {
  opaque
  arrow(a, b).cross(arrow(a, c)).dot(view)
}

// Six times the tetrahedron's signed volume.
pub spec fn volume(a: Point, b: Point, c: Point, d: Point) -> Int { area(a, b, c, arrow(a, d)) }
