// What a fan keeps true, and why an edge that misses its region misses each triangle that it holds.
part of fan

pub spec fn matters(edge: Edge, region: Triangle, bounds: Bounds?) -> Bool {
  overlaps(bounds, edge.bounds()) and pierces(edge.segment, region, Joints {})
}

// Whether it lists this edge, or needn't.
pub spec fn Fan.accounts_for(self, at: Int, edge: Edge) -> Bool {
  @near.has(at) or not matters(edge, @region, @searched)
}

pub spec fn Fan.accounts_for_all(self, edges: [Edge], is_removed: [Bool]) -> Bool {
  @edge_count == edges.size
    and is_removed.size == edges.size
    and every at in 0..edges.size { is_removed[at] or @accounts_for(at, edges[at]) }
}

pub proof fn piercing_meets_region(fan: Fan, edge: Segment, triangle: Triangle, joints: Joints) {
  (region, b) = (fan.region, triangle.b)
  rim = Segment { from: region.b, to: region.c }

  require fan.holds(triangle)

  claim if pierces(edge, triangle, joints) { pierces(edge, region, Joints {}) }

  is_forward = triangle.a == region.a and fan.has_on_rim(triangle.c)
  tip = if is_forward { triangle.c } else { triangle.a }
  segments_touch_is_exact(Segment { from: b, to: b }, rim)
  segments_touch_is_exact(Segment { from: tip, to: tip }, rim)
  prove every w: Weights {
    if pierces_at(edge, triangle, joints, w) { pierces(edge, region, Joints {}) }
  } by {
    from_hub = if is_forward { w } else { Weights { ..w, a: w.c, c: w.a } }
    slice_is_inside(region, edge, b, tip, from_hub)
  }
}

// The slice runs from the hub to two points of the rim.
proof fn slice_is_inside(region: Triangle, edge: Segment, p: Point, q: Point, w: Weights) {
  rim = Segment { from: region.b, to: region.c }
  (first, second) = (Segment { from: p, to: p }, Segment { from: q, to: q })

  require touch(first, rim, Joints {}), touch(second, rim, Joints {})
  require share_point(edge, Triangle { a: region.a, b: p, c: q }, w)

  claim pierces(edge, region, Joints {})

  prove every at_p: Places {
    every at_q: Places {
      if touch_at(first, rim, Joints {}, at_p) and touch_at(second, rim, Joints {}, at_q) {
        pierces(edge, region, Joints {})
      }
    }
  } by {
    weights_move_to_ends(region, edge, p, q, w, at_p, at_q)
  }
}

// Each of the two points is a mean of the rim's ends, so its weight can be shared between those.
proof fn weights_move_to_ends(
  region: Triangle,
  edge: Segment,
  p: Point,
  q: Point,
  w: Weights,
  at_p: Places,
  at_q: Places,
) {
  (a, b, c) = (region.a, region.b, region.c)

  require meet_at(Segment { from: p, to: p }, Segment { from: b, to: c }, at_p)
  require meet_at(Segment { from: q, to: q }, Segment { from: b, to: c }, at_q)
  require share_point(edge, Triangle { a, b: p, c: q }, w)

  claim pierces(edge, region, Joints {})

  balance_is_kept(w, at_p, at_q, edge.from.x, edge.to.x, a.x, b.x, c.x, p.x, q.x)
  balance_is_kept(w, at_p, at_q, edge.from.y, edge.to.y, a.y, b.y, c.y, p.y, q.y)
  balance_is_kept(w, at_p, at_q, edge.from.z, edge.to.z, a.z, b.z, c.z, p.z, q.z)
  weights_stay_valid(w, at_p, at_q)

  // The new weights pick the same point.
  prove pierces_at(edge, region, Joints {}, on_ends(w, at_p, at_q))
}

spec fn on_ends(w: Weights, at_p: Places, at_q: Places) -> Weights {
  scale = at_p.whole * at_q.whole
  (of_p, of_q) = (w.b * at_q.whole, w.c * at_p.whole)
  Weights {
    from: scale * w.from,
    to: scale * w.to,
    a: scale * w.a,
    b: of_p * (at_p.whole - at_p.second) + of_q * (at_q.whole - at_q.second),
    c: of_p * at_p.second + of_q * at_q.second,
  }
}

proof fn weights_stay_valid(w: Weights, at_p: Places, at_q: Places) {
  require w.are_valid(), at_p.are_valid(), at_q.are_valid()

  claim on_ends(w, at_p, at_q).are_valid()
}

proof fn balance_is_kept(
  w: Weights,
  at_p: Places,
  at_q: Places,
  from: Int,
  to: Int,
  a: Int,
  b: Int,
  c: Int,
  p: Int,
  q: Int,
) {
  require w.balance(from, to, a, p, q), at_p.agree(p, p, b, c), at_q.agree(q, q, b, c)

  claim on_ends(w, at_p, at_q).balance(from, to, a, b, c)
}
