// What it means for an edge to be in the way of cutting a corner. The corner is at the triangle's
// b. Here the joints say whether the edge leads into a, and whether c leads into the edge.
import ./bounds { Bounds }
import ./contact { Triangle, Weights, no_piercing_is_missed, ranges_overlap, share_point }
import ./space { Point, Segment, arrow }
import ./touching { Joints, Places, folds, touch, touch_at, touches_there }

// Whether the edge has a point in the triangle or on its rim, other than a vertex that joins them.
pub spec fn pierces(edge: Segment, triangle: Triangle, joints: Joints) -> Bool {
  opaque
  any weights: Weights { pierces_at(edge, triangle, joints, weights) }
}

pub spec fn pierces_at(
  edge: Segment,
  triangle: Triangle,
  joints: Joints,
  weights: Weights,
) -> Bool {
  opaque
  share_point(edge, triangle, weights)
    and not (joints.first_leads and weights.from == 0)
    and not (joints.second_leads and weights.to == 0)
}

// Whether the edge is joined to the corner as the joints say, at one end at most, and otherwise
// touches neither of the corner's own edges.
pub spec fn keeps_off(edge: Segment, triangle: Triangle, joints: Joints) -> Bool {
  Triangle { a, b, c } = triangle
  Joints { first_leads, second_leads } = joints
  (not first_leads or edge.to == a)
    and (not second_leads or edge.from == c)
    and not (first_leads and second_leads)
    and edge.from != edge.to
    and not touch(edge, Segment { from: a, to: b }, Joints { first_leads })
    and not touch(edge, Segment { from: b, to: c }, Joints { second_leads })
}

pub proof fn piercing_is_near(edge: Segment, triangle: Triangle, joints: Joints) {
  (a, b, c) = (triangle.a, triangle.b, triangle.c)
  is_near = Bounds.around(edge.from, edge.to).overlaps(triangle.bounds())

  claim if pierces(edge, triangle, joints) { is_near }

  prove every weights: Weights {
    if pierces_at(edge, triangle, joints, weights) { is_near }
  } by {
    ranges_overlap(weights, edge.from.x, edge.to.x, a.x, b.x, c.x)
    ranges_overlap(weights, edge.from.y, edge.to.y, a.y, b.y, c.y)
    ranges_overlap(weights, edge.from.z, edge.to.z, a.z, b.z, c.z)
  }
}

pub proof fn piercing_meets(edge: Segment, triangle: Triangle) {
  claim if pierces(edge, triangle, Joints {}) { triangle.meets(edge) }

  prove every weights: Weights {
    if pierces_at(edge, triangle, Joints {}, weights) { triangle.meets(edge) }
  } by {
    no_piercing_is_missed(edge, triangle, weights)
  }
}

// An edge that's joined to the corner, and goes on into the triangle, has its other end there.
pub proof fn piercing_is_found(edge: Segment, triangle: Triangle, joints: Joints, tested: Segment) {
  (a, b, c) = (triangle.a, triangle.b, triangle.c)

  require keeps_off(edge, triangle, joints)
  require tested.from == if joints.second_leads { edge.to } else { edge.from }
  require tested.to == if joints.first_leads { edge.from } else { edge.to }

  claim if pierces(edge, triangle, joints) { triangle.meets(tested) }

  prove every w: Weights {
    if pierces_at(edge, triangle, joints, w) { triangle.meets(tested) }
  } by {
    if joints.first_leads and w.a < w.to {
      touches_by_weights(edge, Segment { from: b, to: c }, Joints {}, w.from, w.to - w.a, w.b, w.c)
    } else if joints.first_leads {
      no_piercing_is_missed(tested, triangle, Weights { ..w, to: 0, a: w.a - w.to })
    } else if joints.second_leads and w.c < w.from {
      touches_by_weights(edge, Segment { from: a, to: b }, Joints {}, w.from - w.c, w.to, w.a, w.b)
    } else if joints.second_leads {
      no_piercing_is_missed(tested, triangle, Weights { ..w, from: 0, c: w.c - w.from })
    } else {
      no_piercing_is_missed(tested, triangle, w)
    }
  }
}

// The triangle of a corner on a straight run has only the points of the corner's own edges.
pub proof fn straight_run_is_clear(edge: Segment, triangle: Triangle, joints: Joints) {
  (a, b, c) = (triangle.a, triangle.b, triangle.c)
  (back, on) = (arrow(b, a), arrow(b, c))

  require keeps_off(edge, triangle, joints)
  require a != b, b != c, back.cross(on).is_zero(), not folds(a, b, c)

  claim not pierces(edge, triangle, joints)

  (m, n) = if back.x != 0 {
    (back.x, on.x)
  } else if back.y != 0 {
    (back.y, on.y)
  } else {
    (back.z, on.z)
  }

  prove back.times(n) == on.times(m)
  prove m != 0 and n != 0
  (before, after) = (m.abs(), n.abs())
  if (m > 0) == (n > 0) {
    touches_by_weights(
      Segment { from: a, to: b },
      Segment { from: b, to: c },
      Joints { first_leads: true },
      after,
      before,
      after,
      before,
    )
  } else {
    prove every weights: Weights { not pierces_at(edge, triangle, joints, weights) } by {
      run_has_no_other_point(edge, triangle, joints, weights, before, after)
    }
  }
}

// The corner's two edges have lengths in the ratio of `before` to `after`.
proof fn run_has_no_other_point(
  edge: Segment,
  triangle: Triangle,
  joints: Joints,
  w: Weights,
  before: Int,
  after: Int,
) {
  (a, b, c) = (triangle.a, triangle.b, triangle.c)

  require keeps_off(edge, triangle, joints)
  require before > 0, after > 0, arrow(a, b).times(after) == arrow(b, c).times(before)

  claim not pierces_at(edge, triangle, joints, w)

  if not pierces_at(edge, triangle, joints, w) { return }
  reweigh(w, before, after, edge.from.x, edge.to.x, a.x, b.x, c.x)
  reweigh(w, before, after, edge.from.y, edge.to.y, a.y, b.y, c.y)
  reweigh(w, before, after, edge.from.z, edge.to.z, a.z, b.z, c.z)
  lean = before * w.a - after * w.c
  if lean >= 0 {
    touches_by_weights(
      edge,
      Segment { from: a, to: b },
      Joints { first_leads: joints.first_leads },
      before * w.from,
      before * w.to,
      lean,
      before * w.b + (before + after) * w.c,
    )
  } else {
    touches_by_weights(
      edge,
      Segment { from: b, to: c },
      Joints { second_leads: joints.second_leads },
      after * w.from,
      after * w.to,
      after * w.b + (before + after) * w.a,
      -lean,
    )
  }
}

// Since b is a mean of a and c, the weight of either of those can be moved to b.
proof fn reweigh(w: Weights, before: Int, after: Int, from: Int, to: Int, a: Int, b: Int, c: Int) {
  lean = before * w.a - after * w.c

  require w.balance(from, to, a, b, c), after * (b - a) == before * (c - b)

  claim before * w.from * from + before * w.to * to
    == lean * a + (before * w.b + (before + after) * w.c) * b
  claim after * w.from * from + after * w.to * to
    == (after * w.b + (before + after) * w.a) * b + -lean * c
}

// What's clear of the triangle is clear of its third side.
pub proof fn shortcut_is_untouched(edge: Segment, triangle: Triangle, joints: Joints) {
  shortcut = Segment { from: triangle.a, to: triangle.c }

  require not pierces(edge, triangle, joints)
  require triangle.a != triangle.c, not joints.second_leads or edge.from == triangle.c

  claim not touch(edge, shortcut, joints)

  prove every places: Places { not touch_at(edge, shortcut, joints, places) } by {
    Places { first, second, whole } = places
    weights = Weights { from: whole - first, to: first, a: whole - second, b: 0, c: second }
    prove not pierces_at(edge, triangle, joints, weights)
  }
}

// The first segment's ends have the weights p and q, and the second's have r and s.
proof fn touches_by_weights(
  first: Segment,
  second: Segment,
  joints: Joints,
  p: Int,
  q: Int,
  r: Int,
  s: Int,
) {
  require p >= 0, q >= 0, r >= 0, s >= 0, p + q == r + s, p + q > 0
  require p * first.from.x + q * first.to.x == r * second.from.x + s * second.to.x
  require p * first.from.y + q * first.to.y == r * second.from.y + s * second.to.y
  require p * first.from.z + q * first.to.z == r * second.from.z + s * second.to.z
  require not joints.first_leads or p > 0
  require not joints.second_leads or (q > 0 and first.from == second.to and first.from != first.to)

  claim touch(first, second, joints)

  touches_there(first, second, joints, Places { first: q, second: s, whole: p + q })
}
