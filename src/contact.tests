import random
import ../tests/hulls { cross, hulls_meet, minus }

fn segment(from: Point, to: Point) -> Segment { Segment { from, to } }

test "segments of one line touch only if they overlap" {
  first = segment(Point(0, 0, 0), Point(2, 2, 2))
  expect segments_touch(first, segment(Point(2, 2, 2), Point(5, 5, 5)))
  expect not segments_touch(first, segment(Point(3, 3, 3), Point(5, 5, 5)))
}

test "a miss by 2^-64 of a unit isn't a touch" {
  (low, high) = (Int.min_value(), Int.max_value())
  ramp = segment(Point(low, 0, 0), Point(high, 0, 1))
  expect not segments_touch(ramp, segment(Point(low + 1, low, 0), Point(low + 1, high, 0)))
  expect segments_touch(ramp, segment(Point(low, low, 0), Point(low, high, 0)))
}

test "a path doubles back only if it turns right round" {
  (a, b) = (Point(0, 0, 0), Point(2, 4, 6))
  expect doubles_back(a, b, each(Point(1, 2, 3), a, Point(-1, -2, -3)))
  expect not doubles_back(a, b, each(Point(3, 6, 9), Point(1, 2, 4)))
}

// Returns five points of a grid that's small enough for them to line up often. Half of the time
// they're all in one plane.
fn crowded_points(edit rng: random.Rng) -> List<Point> {
  points = List.filled_by(5, _ => Point(rng.below(4), rng.below(4), rng.below(4)))
  match rng.below(8) {
    0 => points.map(p => Point { ..p, x: 0 })
    1 => points.map(p => Point { ..p, y: 0 })
    2 => points.map(p => Point { ..p, z: 0 })
    3 => points.map(p => Point { ..p, z: p.x - 2 * p.y })
    else => points
  }
}

test "segments touch exactly when the model says so" {
  var rng = random.new(1)
  for _ in 0..10_000 {
    p = crowded_points(edit rng)
    expect segments_touch(segment(p[0], p[1]), segment(p[2], p[3])) == hulls_meet(p[..2], p[2..4])
  }
}

test "a segment meets a triangle exactly when the model says so" {
  var rng = random.new(2)
  for _ in 0..10_000 {
    p = crowded_points(edit rng)
    triangle = Triangle { a: p[0], b: p[1], c: p[2] }
    expect triangle.is_flat() == (cross(minus(p[1], p[0]), minus(p[2], p[0])) == Point(0, 0, 0))
    if triangle.is_flat() { continue }
    expect triangle.meets(segment(p[3], p[4])) == hulls_meet(p[..3], p[3..])
  }
}
