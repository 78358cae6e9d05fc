// What it means for two edges to touch, and proofs that the tests in contact.stet decide just that.
import ./bounds { Bounds }
import ./contact { Triangle, Weights, doubles_back, no_touch_is_missed, segments_touch }
import ./exact { Ideal, Vector }
import ./space { Point, Segment, area, arrow, volume }

// A point on each of two segments, `first / whole` and `second / whole` of the way along them.
// Segments with integer ends that meet at all do so at a rational point.
pub spec data Places { first: Int, second: Int, whole: Int }

pub spec fn Places.are_valid(self) -> Bool {
  @whole > 0 and 0 <= @first <= @whole and 0 <= @second <= @whole
}

// Whether the places on the ranges from a to b and from c to d are the same number.
pub spec fn Places.agree(self, a: Int, b: Int, c: Int, d: Int) -> Bool {
  @whole * a + @first * (b - a) == @whole * c + @second * (d - c)
}

pub spec fn meet_at(first: Segment, second: Segment, places: Places) -> Bool {
  places.are_valid()
    and places.agree(first.from.x, first.to.x, second.from.x, second.to.x)
    and places.agree(first.from.y, first.to.y, second.from.y, second.to.y)
    and places.agree(first.from.z, first.to.z, second.from.z, second.to.z)
}

// Whether each of two edges leads straight into the other.
pub spec data Joints { first_leads: Bool = false, second_leads: Bool = false }

pub spec fn touch_at(first: Segment, second: Segment, joints: Joints, places: Places) -> Bool {
  opaque
  meet_at(first, second, places)
    and not (joints.first_leads and places.first == places.whole)
    and not (joints.second_leads and places.second == places.whole)
}

// Whether two edges have a point in common, other than a vertex that joins them.
pub spec fn touch(first: Segment, second: Segment, joints: Joints) -> Bool {
  opaque
  any places: Places { touch_at(first, second, joints, places) }
}

// Whether the path from a through b to c touches itself.
pub spec fn folds(a: Point, b: Point, c: Point) -> Bool {
  touch(Segment { from: a, to: b }, Segment { from: b, to: c }, Joints { first_leads: true })
}

pub proof fn touches_there(first: Segment, second: Segment, joints: Joints, places: Places) {
  require meet_at(first, second, places)
  require not (joints.first_leads and places.first == places.whole)
  require not (joints.second_leads and places.second == places.whole)

  claim touch(first, second, joints)
}

pub proof fn touching_is_mutual(first: Segment, second: Segment, joints: Joints) {
  swapped = Joints { first_leads: joints.second_leads, second_leads: joints.first_leads }

  claim if touch(first, second, joints) { touch(second, first, swapped) }

  prove every places: Places {
    if touch_at(first, second, joints, places) { touch(second, first, swapped) }
  } by {
    touches_there(second, first, swapped, Places {
      ..places,
      first: places.second,
      second: places.first,
    })
  }
}

// Edges that are joined can only be reversed together.
pub proof fn reversing_keeps_touch(first: Segment, second: Segment, joints: Joints) {
  swapped = Joints { first_leads: joints.second_leads, second_leads: joints.first_leads }
  still_touch = touch(first.reversed(), second.reversed(), swapped)
    and touch(first.reversed(), second, Joints {})
    and touch(first, second.reversed(), Joints {})

  require first.from != first.to, second.from != second.to
  require not joints.first_leads or first.to == second.from
  require not joints.second_leads or second.to == first.from

  claim if touch(first, second, joints) { still_touch }

  prove every places: Places {
    if touch_at(first, second, joints, places) { still_touch }
  } by {
    back = Places {
      ..places,
      first: places.whole - places.first,
      second: places.whole - places.second,
    }

    if joints.first_leads { joint_ends_both(first, second, places) }

    touches_there(first.reversed(), second.reversed(), swapped, back)
    touches_there(first.reversed(), second, Joints {}, Places { ..places, first: back.first })
    touches_there(first, second.reversed(), Joints {}, Places { ..places, second: back.second })
  }
}

proof fn joint_ends_both(first: Segment, second: Segment, places: Places) {
  require meet_at(first, second, places), first.to == second.from, first.from != first.to

  claim if places.second == 0 { places.first == places.whole }
}

pub proof fn segments_touch_is_exact(first: Segment, second: Segment) {
  claim segments_touch(first, second) == touch(first, second, Joints {})

  prove every places: Places {
    if touch_at(first, second, Joints {}, places) { segments_touch(first, second) }
  } by {
    no_touch_is_missed(first, second, Weights {
      from: places.whole - places.first,
      to: places.first,
      a: places.whole - places.second,
      b: places.second,
      c: 0,
    })
  }

  if segments_touch(first, second) {
    normal = arrow(first.from, first.to).cross(arrow(second.from, second.to))
    if normal.is_zero() {
      parallel_segments_line_up(first, second, Vector { x: 1, y: 0, z: 0 })
      parallel_segments_line_up(first, second, Vector { x: 0, y: 1, z: 0 })
      parallel_segments_line_up(first, second, Vector { x: 0, y: 0, z: 1 })
      lined_up_segments_touch(first, second)
    } else if normal.x != 0 {
      crossing_segments_touch(first, second, Vector { x: 1, y: 0, z: 0 })
    } else if normal.y != 0 {
      crossing_segments_touch(first, second, Vector { x: 0, y: 1, z: 0 })
    } else {
      crossing_segments_touch(first, second, Vector { x: 0, y: 0, z: 1 })
    }
  }
}

// Where the segments' lines seem to cross, by Cramer's rule. The whole may be negative, or 0.
pub spec fn crossing_places(first: Segment, second: Segment, view: Ideal) -> Places {
  (u, w) = (arrow(first.from, first.to), arrow(second.from, second.to))
  gap = arrow(first.from, second.from)
  Places {
    first: gap.cross(w).dot(view),
    second: gap.cross(u).dot(view),
    whole: u.cross(w).dot(view),
  }
}

pub proof fn areas_follow_places(first: Segment, second: Segment, view: Ideal) {
  places = crossing_places(first, second, view)

  claim area(second.from, second.to, first.from, view) == places.first
  claim area(second.from, second.to, first.to, view) == places.first - places.whole
  claim area(first.from, first.to, second.from, view) == -places.second
  claim area(first.from, first.to, second.to, view) == places.whole - places.second
}

pub proof fn coplanar_lines_meet(first: Segment, second: Segment, view: Ideal) {
  places = crossing_places(first, second, view)
  (a, b, c, d) = (first.from, first.to, second.from, second.to)

  require volume(a, b, c, d) == 0

  claim places.agree(a.x, b.x, c.x, d.x)
  claim places.agree(a.y, b.y, c.y, d.y)
  claim places.agree(a.z, b.z, c.z, d.z)
}

proof fn crossing_segments_touch(first: Segment, second: Segment, view: Vector) {
  places = crossing_places(first, second, view.ideal())

  require volume(first.from, first.to, second.from, second.to) == 0
  require places.whole != 0, first.straddles(second, view)

  claim touch(first, second, Joints {})

  areas_follow_places(first, second, view.ideal())
  coplanar_lines_meet(first, second, view.ideal())
  if places.whole > 0 {
    touches_there(first, second, Joints {}, places)
  } else {
    touches_there(
      first,
      second,
      Joints {},
      Places { first: -places.first, second: -places.second, whole: -places.whole },
    )
  }
}

proof fn parallel_segments_line_up(first: Segment, second: Segment, view: Vector) {
  places = crossing_places(first, second, view.ideal())

  require places.whole == 0, first.straddles(second, view)

  claim places.first == 0 and places.second == 0

  areas_follow_places(first, second, view.ideal())
}

// Picks an end of one range that's in the other.
spec fn common_end(a: Int, b: Int, c: Int, d: Int) -> Places {
  opaque

  claim if min(a, b) <= max(c, d) and min(c, d) <= max(a, b) {
    result.are_valid() and result.agree(a, b, c, d)
  }

  if a == c { return Places { first: 0, second: 0, whole: 1 } }
  whole = (b - a).abs()
  if min(a, b) <= c <= max(a, b) { return Places { first: (c - a).abs(), second: 0, whole } }
  if min(c, d) <= a <= max(c, d) {
    return Places { first: 0, second: (a - c).abs(), whole: (d - c).abs() }
  }

  Places { first: (d - a).abs(), second: whole, whole }
}

// On one line, points that agree in a coordinate that varies along it agree in all three.
proof fn lined_up_segments_touch(first: Segment, second: Segment) {
  (a, b, c, d) = (first.from, first.to, second.from, second.to)
  (u, w, gap) = (arrow(a, b), arrow(c, d), arrow(a, c))

  require Bounds.around(a, b).overlaps(Bounds.around(c, d))
  require u.cross(w).is_zero(), gap.cross(u).is_zero(), gap.cross(w).is_zero()

  claim touch(first, second, Joints {})

  if u.x != 0 or w.x != 0 {
    places = common_end(a.x, b.x, c.x, d.x)
    agreement_spreads(places, u.x, w.x, gap.x, u.y, w.y, gap.y)
    agreement_spreads(places, u.x, w.x, gap.x, u.z, w.z, gap.z)
    touches_there(first, second, Joints {}, places)
  } else if u.y != 0 or w.y != 0 {
    places = common_end(a.y, b.y, c.y, d.y)
    agreement_spreads(places, u.y, w.y, gap.y, u.z, w.z, gap.z)
    touches_there(first, second, Joints {}, places)
  } else {
    touches_there(first, second, Joints {}, common_end(a.z, b.z, c.z, d.z))
  }
}

proof fn agreement_spreads(
  places: Places,
  u: Int,
  w: Int,
  gap: Int,
  other_u: Int,
  other_w: Int,
  other_gap: Int,
) {
  miss = places.whole * other_gap + places.second * other_w - places.first * other_u

  require u != 0 or w != 0, places.whole * gap + places.second * w == places.first * u
  require u * other_w == other_u * w, gap * other_u == other_gap * u, gap * other_w == other_gap * w

  claim miss == 0
}

pub proof fn doubles_back_is_exact(a: Point, b: Point, c: Point) {
  (first, second) = (Segment { from: a, to: b }, Segment { from: b, to: c })
  joints = Joints { first_leads: true }

  require a != b

  claim doubles_back(a, b, c) == folds(a, b, c)

  (back, on) = (arrow(b, a), arrow(b, c))
  flat_means_parallel(a, b, c)
  prove every places: Places {
    if touch_at(first, second, joints, places) { doubles_back(a, b, c) }
  } by {
    multiples_are_parallel(back, on, places.whole - places.first, places.second)
  }

  if doubles_back(a, b, c) {
    (back_size, on_size) = if same_sign(back.x, on.x) {
      (back.x.abs(), on.x.abs())
    } else if same_sign(back.y, on.y) {
      (back.y.abs(), on.y.abs())
    } else {
      (back.z.abs(), on.z.abs())
    }

    prove back_size > 0 and on_size > 0
    prove back.times(on_size) == on.times(back_size)
    touches_there(first, second, joints, Places {
      first: back_size,
      second: back_size,
      whole: back_size + on_size,
    })
  }
}

spec fn same_sign(a: Int, b: Int) -> Bool { (a > 0 and b > 0) or (a < 0 and b < 0) }

pub proof fn flat_means_parallel(a: Point, b: Point, c: Point) {
  normal = arrow(b, a).cross(arrow(b, c))

  claim Triangle { a, b, c }.is_flat() == normal.is_zero()

  prove area(a, b, c, Ideal { x: 1, y: 0, z: 0 }) == -normal.x
  prove area(a, b, c, Ideal { x: 0, y: 1, z: 0 }) == -normal.y
  prove area(a, b, c, Ideal { x: 0, y: 0, z: 1 }) == -normal.z
}

proof fn multiples_are_parallel(u: Ideal, w: Ideal, m: Int, n: Int) {
  require m > 0, n >= 0, not u.is_zero(), u.times(m) == w.times(n)

  claim u.cross(w).is_zero()
  claim same_sign(u.x, w.x) or same_sign(u.y, w.y) or same_sign(u.z, w.z)
}
