// How points and segments look from far away in one direction.
part view_proofs

import ./bounds { Bounds }
import ./exact { Fraction, Ideal, Vector, determinant, sign_of }
import ./space { Point, Segment, area, arrow, offset, side, turn, volume }
import ./touching {
  Joints, Places, areas_follow_places, coplanar_lines_meet, crossing_places, touch, touches_there,
}

// The direction from the loops to the viewer, so that (0, 0, 1) looks straight down.
pub data View { x: Int, y: Int, z: Int }

pub fn View.new(x: Int, y: Int, z: Int) -> View { View { x, y, z } }

// Whether the point is in front of the segment or behind it.
internal fn View.lines_up(self, point: Point, segment: Segment) -> Bool {
  claim result == @hides(segment, point)

  proof when_point_is_hidden(self, segment, point)
  if turn(segment.from, segment.to, point, @vector()) != 0 { return false }
  (p, a, b) = (@shadow(point), @shadow(segment.from), @shadow(segment.to))
  is_between(p.x, a.x, b.x) and is_between(p.y, a.y, b.y) and is_between(p.z, a.z, b.z)
}

// Whether the segments seem to cross, at a place that's not an end of either.
internal fn View.shows_crossing(self, first: Segment, second: Segment) -> Bool {
  claim result == @crosses(first, second)

  proof when_segments_cross(self, first, second)
  proof areas_follow_places(first, second, @ideal())
  @splits(first, second) and @splits(second, first)
}

// For segments that seem to cross, whether the first is the nearer one there.
internal fn View.is_over(self, first: Segment, second: Segment) -> Bool {
  claim result
    == (@hand(first, second) == sign_of(volume(first.from, first.to, second.from, second.to)))

  determinant(first.direction(), second.direction(), @vector()).sign() == twist(first, second)
}

// For segments that seem to cross, how far along the first they do, from 0 to 1.
internal fn View.place_along(self, first: Segment, second: Segment) -> Fraction {
  claim @is_place_along(result, first, second)

  Fraction {
    numerator: determinant(offset(first.from, second.from), second.direction(), @vector()),
    denominator: determinant(first.direction(), second.direction(), @vector()),
  }
}

// Returns the sign that two segments' crossing has in any view that shows one: 1 if it's
// right-handed, and -1 if it's left-handed.
pub fn twist(first: Segment, second: Segment) -> Int {
  side(first.from, first.to, second.from, second.to)
}

// Returns a box for each segment, such that the boxes of two that seem to meet overlap.
internal fn View.shadow_boxes(self, segments: [Segment]) -> List<Bounds> {
  claim result.size == segments.size
  claim every i in 0..segments.size {
    every j in 0..segments.size {
      if @are_near(segments[i], segments[j]) { result[i].overlaps(result[j]) }
    }
  }

  var largest = i128(0)
  for at, segment in segments {
    invariant largest >= 0 and every done in segments[..at] { @is_within(done, largest) }

    largest = max(largest, max(reach(@shadow(segment.from)), reach(@shadow(segment.to))))
  }

  // Division never swaps two numbers' order, so it can add overlaps but can't lose any.
  divisor = largest / Int.max_value() + 1
  boxes = segments.map(segment => @shadow_box(segment, divisor))
  prove every i in 0..segments.size {
    every j in 0..segments.size {
      if @are_near(segments[i], segments[j]) { boxes[i].overlaps(boxes[j]) }
    }
  } by {
    near_boxes_overlap(self, segments[i], segments[j], divisor, boxes[i], boxes[j])
  }

  boxes
}

fn View.shadow_box(self, segment: Segment, divisor: i128) -> Bounds {
  proved require divisor > 0 and @is_within(segment, divisor * Int.max_value())

  claim @is_shadow_box(result, segment, divisor)

  Bounds.around(shrunk(@shadow(segment.from), divisor), shrunk(@shadow(segment.to), divisor))
}

fn View.vector(self) -> Vector { Vector { x: @x, y: @y, z: @z } }

// Whether the segment's ends seem to be on opposite sides of the line.
fn View.splits(self, line: Segment, segment: Segment) -> Bool {
  Segment { from, to } = line
  turn(from, to, segment.from, @vector()) * turn(from, to, segment.to, @vector()) < 0
}

// The cross product with the view, which is a projection along it that needs no division.
fn View.shadow(self, point: Point) -> Vector {
  claim result.ideal() == @image(point)

  Vector {
    x: i128(point.y) * @z - i128(point.z) * @y,
    y: i128(point.z) * @x - i128(point.x) * @z,
    z: i128(point.x) * @y - i128(point.y) * @x,
  }
}

fn is_between(n: i128, a: i128, b: i128) -> Bool { min(a, b) <= n <= max(a, b) }

fn reach(shadow: Vector) -> i128 {
  proved require is_at_most(shadow.ideal(), i128.max_value())

  max(shadow.x.abs(), max(shadow.y.abs(), shadow.z.abs()))
}

fn shrunk(shadow: Vector, divisor: i128) -> Point {
  proved require divisor > 0 and is_at_most(shadow.ideal(), divisor * Int.max_value())

  Point(Int(shadow.x / divisor), Int(shadow.y / divisor), Int(shadow.z / divisor))
}

// Claims about a view are written in terms of the definitions below.

internal spec fn View.ideal(self) -> Ideal { Ideal { x: @x, y: @y, z: @z } }

// Points have the same image exactly if one is in front of the other.
internal spec fn View.image(self, point: Point) -> Ideal {
  Ideal { x: point.x, y: point.y, z: point.z }.cross(@ideal())
}

internal spec fn View.seem_to_meet_at(
  self,
  first: Segment,
  second: Segment,
  places: Places,
) -> Bool {
  (a, b, c, d) = (@image(first.from), @image(first.to), @image(second.from), @image(second.to))
  places.agree(a.x, b.x, c.x, d.x)
    and places.agree(a.y, b.y, c.y, d.y)
    and places.agree(a.z, b.z, c.z, d.z)
}

// Whether the point seems to be on the segment.
internal spec fn View.hides(self, segment: Segment, point: Point) -> Bool {
  opaque
  any places: Places { @hides_at(segment, point, places) }
}

spec fn View.hides_at(self, segment: Segment, point: Point, places: Places) -> Bool {
  opaque
  places.are_valid() and @seem_to_meet_at(segment, Segment { from: point, to: point }, places)
}

// It's 1 if the second segment seems to go from right to left as you travel along the first, -1 if
// it goes the other way, and 0 if they seem to be parallel.
internal spec fn View.hand(self, first: Segment, second: Segment) -> Int {
  sign_of(arrow(first.from, first.to).cross(arrow(second.from, second.to)).dot(@ideal()))
}

internal spec fn View.crosses(self, first: Segment, second: Segment) -> Bool {
  opaque
  any places: Places { @crosses_at(first, second, places) }
}

spec fn View.crosses_at(self, first: Segment, second: Segment, places: Places) -> Bool {
  opaque
  are_inside(places) and @seem_to_meet_at(first, second, places) and @hand(first, second) != 0
}

pub spec fn are_inside(places: Places) -> Bool {
  0 < places.first < places.whole and 0 < places.second < places.whole
}

// Whether the segments seem to cross, and the first is nearer the viewer there.
internal spec fn View.passes_over(self, first: Segment, second: Segment) -> Bool {
  opaque
  any places: Places {
    @crosses_at(first, second, places) and @rise(first, second, places) > 0
  }
}

// How much nearer the viewer the first place is than the second, up to a positive factor.
spec fn View.rise(self, first: Segment, second: Segment, places: Places) -> Int {
  opaque
  places.whole * arrow(second.from, first.from).dot(@ideal())
    + places.first * arrow(first.from, first.to).dot(@ideal())
    - places.second * arrow(second.from, second.to).dot(@ideal())
}

// Whether, on the way along the first segment, the second seems to cross it before the third does.
internal spec fn View.crosses_sooner(
  self,
  first: Segment,
  second: Segment,
  third: Segment,
) -> Bool {
  opaque
  any one: Places {
    any other: Places {
      @crosses_at(first, second, one)
        and @crosses_at(first, third, other)
        and one.first * other.whole < other.first * one.whole
    }
  }
}

// Whether two segments seem to cross the first at the same place.
internal spec fn View.crosses_both_at_once(
  self,
  first: Segment,
  second: Segment,
  third: Segment,
) -> Bool {
  opaque
  any one: Places {
    any other: Places {
      @crosses_at(first, second, one)
        and @crosses_at(first, third, other)
        and one.first * other.whole == other.first * one.whole
    }
  }
}
