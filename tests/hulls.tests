// Slow, plain geometry for the tests' models. It shares no code with the package.
import knots { Point }

// Two convex shapes meet when the origin is in the hull of their corners' differences.
// Otherwise the hull's point that's nearest to the origin is on a corner, an edge or a face, and
// every difference is strictly on one side of the plane that's square to it.
pub fn hulls_meet(first: [Point], second: [Point]) -> Bool {
  corners = first.flat_map(p => second.map(q => minus(p, q)))
  for a in corners {
    for b in corners {
      for c in corners {
        along = minus(b, a)
        for nearest in [a, cross(along, cross(a, along)), cross(along, minus(c, a))] {
          if corners.all(corner => dot(corner, nearest) > 0) { return false }
        }
      }
    }
  }

  true
}

pub fn minus(p: Point, q: Point) -> Point { Point(p.x - q.x, p.y - q.y, p.z - q.z) }

pub fn times(p: Point, n: Int) -> Point { Point(p.x * n, p.y * n, p.z * n) }

pub fn dot(p: Point, q: Point) -> Int { p.x * q.x + p.y * q.y + p.z * q.z }

pub fn cross(p: Point, q: Point) -> Point {
  Point(p.y * q.z - p.z * q.y, p.z * q.x - p.x * q.z, p.x * q.y - p.y * q.x)
}
