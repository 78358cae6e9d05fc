// A slow model of links with small coordinates, which compares every pair of edges.
import knots { Crossing, EdgeId, Point, View }
import ./hulls { cross, dot, hulls_meet, minus, times }

// An edge, and the one that follows it.
pub data Side { id: EdgeId, next: EdgeId, from: Point, to: Point }

pub fn sides_of(loops: [List<Point>]) -> List<Side> {
  var sides = List<Side>()
  for loop_index, points in loops {
    ids = List
      .filled_by(points.size, vertex => EdgeId { loop_index, vertex })
      .filter(id => points[id.vertex] != points[(id.vertex + 1) % points.size])
    for at, id in ids {
      next = ids[(at + 1) % ids.size]
      sides.push(Side { id, next, from: points[id.vertex], to: points[next.vertex] })
    }
  }

  sides
}

// Sides that are joined touch only if the far end of one is on the other.
pub fn Side.touches(self, other: Side) -> Bool {
  (own, others) = ([@from, @to], [other.from, other.to])
  if @id == other.id { return false }
  if @next == other.id {
    return hulls_meet([@from], others) or hulls_meet([other.to], own)
  }

  if other.next == @id {
    return hulls_meet([@to], others) or hulls_meet([other.from], own)
  }

  hulls_meet(own, others)
}

// Drops the point square onto the plane that faces the viewer, and scales it to stay whole.
fn flattened(point: Point, view: View) -> Point {
  toward = Point(view.x, view.y, view.z)
  (scale, height) = (dot(toward, toward), dot(point, toward))
  minus(times(point, scale), times(toward, height))
}

// Whether this side seems to go through the start of another, which isn't one of its own ends.
pub fn Side.hides(self, other: Side, view: View) -> Bool {
  other.id != @id
    and other.id != @next
    and hulls_meet([flattened(other.from, view)], [flattened(@from, view), flattened(@to, view)])
}

// A crossing, and how far along a side it is. Equal fractions of small numbers give equal floats.
pub data Meeting { place: F64, other: EdgeId, crossing: Crossing }

// Solves for the point of each side at which they seem to cross, and compares the two heights.
pub fn Side.meeting(self, other: Side, view: View) -> Meeting? {
  toward = Point(view.x, view.y, view.z)
  (u, w, gap) = (minus(@to, @from), minus(other.to, other.from), minus(other.from, @from))
  facing = dot(cross(u, w), toward)
  (hand, whole) = (facing.sign(), facing.abs())
  (s, t) = (hand * dot(cross(gap, w), toward), hand * dot(cross(gap, u), toward))
  if not (0 < s < whole and 0 < t < whole) { return none }

  crossing = if s * dot(u, toward) > whole * dot(gap, toward) + t * dot(w, toward) {
    Crossing { over: @id, under: other.id, sign: hand }
  } else {
    Crossing { over: other.id, under: @id, sign: -hand }
  }

  Meeting { place: F64(s) / F64(whole), other: other.id, crossing }
}

// Whether any side meets the triangle, apart from at the corners that it's joined to.
pub fn is_blocked(triangle: [Point], sides: [Side]) -> Bool {
  sides.any(side => {
    free_ends = [side.from, side.to].filter(end => not triangle.has(end))
    not free_ends.is_empty() and hulls_meet(triangle, free_ends)
  })
}

// Measures every corner afresh before each removal.
pub fn slowly_simplified_to(given: [List<Point>], target: Int) -> List<List<Point>> {
  var loops = given.map(points => without_repeats(points))
  while next_to_go(loops, target) is some((index, vertex)) { loops[index].remove(vertex) }
  loops
}

fn without_repeats(points: [Point]) -> List<Point> {
  var kept = copy points
  kept.dedup()
  if kept.last() == kept.first() { _ = kept.pop() }
  kept
}

fn next_to_go(loops: [List<Point>], target: Int) -> (Int, Int)? {
  var corners = List<(Int, Int, Int)>()
  for index, points in loops {
    if points.size <= target { continue }
    for vertex in 0..points.size {
      [a, b, c] = corner_at(points, vertex)
      normal = cross(minus(a, b), minus(c, b))
      corners.push((dot(normal, normal), index, vertex))
    }
  }

  sides = sides_of(loops)
  for (_, index, vertex) in corners.sorted() {
    if not is_blocked(corner_at(loops[index], vertex), sides) { return (index, vertex) }
  }

  none
}

fn corner_at(points: [Point], vertex: Int) -> [Point; 3] {
  size = points.size
  [points[(vertex + size - 1) % size], points[vertex], points[(vertex + 1) % size]]
}
