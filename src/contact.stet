// Exact tests of whether shapes in space have a point in common.
//
// Shapes in one plane are looked at along all three axes. If they meet, they seem to from
// everywhere. If they don't, an axis that isn't parallel to their plane shows the gap.
part contact_proofs

import ./bounds { Bounds }
import ./exact { Ideal, Vector }
import ./space { Point, Segment, area, arrow, side, turn, volume }

const axes = [Vector { x: 1, y: 0, z: 0 }, Vector { x: 0, y: 1, z: 0 }, Vector { x: 0, y: 0, z: 1 }]

// It includes its inside and its three sides.
pub data Triangle { a: Point, b: Point, c: Point }

pub fn segments_touch(first: Segment, second: Segment) -> Bool {
  // The boxes are what separates two segments of one line.
  Bounds.around(first.from, first.to).overlaps(Bounds.around(second.from, second.to))
    and side(first.from, first.to, second.from, second.to) == 0
    and axes.all(axis => first.straddles(second, axis))
}

// Whether the path from a through b to c turns right round at b, and so runs along itself.
pub fn doubles_back(a: Point, b: Point, c: Point) -> Bool {
  not Bounds.around(a, c).overlaps(Bounds.around(b, b)) and Triangle { a, b, c }.is_flat()
}

pub fn Triangle.bounds(self) -> Bounds { Bounds.around(@a, @b).union(Bounds.around(@b, @c)) }

// Whether its corners are in one line.
pub fn Triangle.is_flat(self) -> Bool { axes.all(axis => turn(@a, @b, @c, axis) == 0) }

// Whether the segment, which may be a single point, goes through the triangle or touches it. For a
// flat triangle it may say so wrongly.
pub fn Triangle.meets(self, segment: Segment) -> Bool {
  Segment { from, to } = segment
  from_side = side(@a, @b, @c, from)
  if from_side == side(@a, @b, @c, to) {
    return from_side == 0 and not axes.any(axis => @seems_apart(segment, axis))
  }

  // The segment reaches the plane at one point. That's outside if it passes two of the triangle's
  // sides on opposite hands.
  hands = [side(from, to, @a, @b), side(from, to, @b, @c), side(from, to, @c, @a)]
  not (hands.has(1) and hands.has(-1))
}

// Two convex shapes in a picture are apart exactly when a side of one separates them.
fn Triangle.seems_apart(self, segment: Segment, view: Vector) -> Bool {
  Segment { from, to } = segment
  is_beyond(segment, @a, @b, @c, view)
    or is_beyond(segment, @b, @c, @a, view)
    or is_beyond(segment, @c, @a, @b, view)
    or (turn(from, to, @a, view) + turn(from, to, @b, view) + turn(from, to, @c, view)).abs() == 3
}

// Whether all of the segment seems to be on a side of the line through a and b that c isn't on.
fn is_beyond(segment: Segment, a: Point, b: Point, c: Point, view: Vector) -> Bool {
  hand = turn(a, b, segment.from, view)
  hand != 0 and hand == turn(a, b, segment.to, view) and hand != turn(a, b, c, view)
}
