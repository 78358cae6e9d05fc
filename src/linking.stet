// The total of two loops' signed crossings, and proofs that it's even, is the same from every clear
// view, and flips when a loop is reversed.
import ./exact { Ideal }
import ./loops { are_opposite, mirrored, point_after }
import ./space { Point, Segment }
import ./view { View, reversing_keeps_crossing, reversing_keeps_hiding }
import ./winding {
  Gate, change_of_sign_is_flow, crossing_hand, crossing_sign, hand_is_flow, reversing_flips_sign,
  show_their_ends,
}

// The edge that starts at a vertex. At a repeated vertex it's a point, which crosses nothing.
pub spec fn edge_at(points: [Point], vertex: Int) -> Segment {
  opaque

  require 0 <= vertex < points.size

  Segment { from: points[vertex], to: point_after(points, vertex) }
}

pub spec fn sum_round(points: [Point], term: fn(Segment) -> Int) -> Int {
  range_list(0, points.size).sum(vertex => term(edge_at(points, vertex)))
}

pub spec fn crossing_total(view: View, first: [Point], second: [Point]) -> Int {
  sum_round(first, edge => edge_total(view, edge, second))
}

pub spec fn edge_total(view: View, edge: Segment, points: [Point]) -> Int {
  sum_round(points, other => crossing_sign(view, edge, other))
}

// Whether neither loop hides a vertex of the other, or touches it where they seem to cross.
pub spec fn are_seen_clearly(view: View, first: [Point], second: [Point]) -> Bool {
  every vertex in 0..first.size { is_seen_clearly(view, edge_at(first, vertex), second) }
}

pub spec fn is_seen_clearly(view: View, edge: Segment, points: [Point]) -> Bool {
  every vertex in 0..points.size { is_clear_pair(view, edge, edge_at(points, vertex)) }
}

pub spec fn is_clear_pair(view: View, first: Segment, second: Segment) -> Bool {
  show_their_ends(view, first, second)
    and crossing_sign(view, first, second).abs() == crossing_hand(view, first, second).abs()
}

pub proof fn total_is_even(view: View, first: [Point], second: [Point]) {
  require are_seen_clearly(view, first, second)

  claim crossing_total(view, first, second) % 2 == 0

  up = if view.x == 0 { Ideal { x: 1, y: 0, z: 0 } } else { Ideal { x: -view.y, y: view.x, z: 0 } }
  gate = Gate.half(view.ideal(), up)
  prove every vertex in 0..first.size {
    edge = edge_at(first, vertex)
    (edge_total(view, edge, second) - edge_flow(gate, edge, second)) % 2 == 0
  } by {
    edge_total_has_parity_of_flow(view, up, edge_at(first, vertex), second)
  }

  sums_share_parity(
    first,
    first.size,
    edge => edge_total(view, edge, second),
    edge => edge_flow(gate, edge, second),
  )
  flows_cancel(gate, first, second)
}

proof fn edge_total_has_parity_of_flow(view: View, up: Ideal, edge: Segment, points: [Point]) {
  gate = Gate.half(view.ideal(), up)

  require is_seen_clearly(view, edge, points), not up.is_zero(), view.ideal().dot(up) == 0

  claim (edge_total(view, edge, points) - edge_flow(gate, edge, points)) % 2 == 0

  prove every vertex in 0..points.size {
    other = edge_at(points, vertex)
    (crossing_sign(view, edge, other) - gate.flow_round_rim(edge, other)) % 2 == 0
  } by {
    hand_is_flow(view, up, edge, edge_at(points, vertex))
  }

  sums_share_parity(
    points,
    points.size,
    other => crossing_sign(view, edge, other),
    other => gate.flow_round_rim(edge, other),
  )
}

pub proof fn total_ignores_view(one: View, other: View, first: [Point], second: [Point]) {
  require are_seen_clearly(one, first, second), are_seen_clearly(other, first, second)

  claim crossing_total(one, first, second) == crossing_total(other, first, second)

  gate = Gate.wedges(one.ideal(), other.ideal())
  prove every vertex in 0..first.size {
    edge = edge_at(first, vertex)
    edge_total(other, edge, second) == edge_total(one, edge, second) + edge_flow(gate, edge, second)
  } by {
    edge_total_changes_by_flow(one, other, edge_at(first, vertex), second)
  }

  flows_cancel(gate, first, second)
}

proof fn edge_total_changes_by_flow(one: View, other: View, edge: Segment, points: [Point]) {
  gate = Gate.wedges(one.ideal(), other.ideal())

  require is_seen_clearly(one, edge, points), is_seen_clearly(other, edge, points)

  claim edge_total(other, edge, points)
    == edge_total(one, edge, points) + edge_flow(gate, edge, points)

  prove every vertex in 0..points.size {
    second = edge_at(points, vertex)
    crossing_sign(other, edge, second)
      == crossing_sign(one, edge, second) + gate.flow_round_rim(edge, second)
  } by {
    change_of_sign_is_flow(one, other, edge, edge_at(points, vertex))
  }
}

pub proof fn reversing_flips_total(
  view: View,
  forward: [Point],
  backward: [Point],
  other: [Point],
) {
  require are_opposite(forward, backward)

  claim crossing_total(view, backward, other) == -crossing_total(view, forward, other)

  size = forward.size
  prove every vertex in 0..size {
    edge_total(view, edge_at(backward, vertex), other)
      == -edge_total(view, edge_at(forward, mirrored(vertex, size)), other)
  } by {
    edge = edge_at(forward, mirrored(vertex, size))
    prove edge_at(backward, vertex) == edge.reversed()
    reversing_flips_edge_total(view, edge, other)
  }

  if size > 0 {
    mirrored_sums_cancel(forward, backward, size - 1, edge => edge_total(view, edge, other))
  }
}

pub proof fn reversing_keeps_clear(
  view: View,
  forward: [Point],
  backward: [Point],
  other: [Point],
) {
  require are_opposite(forward, backward), are_seen_clearly(view, forward, other)

  claim are_seen_clearly(view, backward, other)

  prove every i in 0..backward.size {
    every j in 0..other.size { is_clear_pair(view, edge_at(backward, i), edge_at(other, j)) }
  } by {
    edge = edge_at(forward, mirrored(i, forward.size))
    reversed_pair_is_clear(view, edge, edge_at(other, j))
  }
}

proof fn reversed_pair_is_clear(view: View, first: Segment, second: Segment) {
  require is_clear_pair(view, first, second)

  claim is_clear_pair(view, first.reversed(), second)

  reversing_flips_sign(view, first, second)
  reversing_keeps_crossing(view, first.reversed(), second)
  reversing_keeps_hiding(view, first, second.from)
}

proof fn reversing_flips_edge_total(view: View, edge: Segment, points: [Point]) {
  claim edge_total(view, edge.reversed(), points) == -edge_total(view, edge, points)

  prove every vertex in 0..points.size {
    other = edge_at(points, vertex)
    crossing_sign(view, edge.reversed(), other) == -crossing_sign(view, edge, other)
  } by {
    reversing_flips_sign(view, edge, edge_at(points, vertex))
  }
}

spec fn edge_flow(gate: Gate, edge: Segment, points: [Point]) -> Int {
  sum_round(points, other => gate.flow_round_rim(edge, other))
}

spec fn point_flow(gate: Gate, point: Point, points: [Point]) -> Int {
  sum_round(points, other => gate.flow_along_second(point, other))
}

// Each side of a parallelogram is a side of its neighbor too, which runs along it the other way.
proof fn flows_cancel(gate: Gate, first: [Point], second: [Point]) {
  claim sum_round(first, edge => edge_flow(gate, edge, second)) == 0

  prove every vertex in 0..first.size {
    edge = edge_at(first, vertex)
    edge_flow(gate, edge, second)
      == point_flow(gate, edge.to, second) - point_flow(gate, edge.from, second)
  } by {
    edge_flow_is_a_change(gate, edge_at(first, vertex), second)
  }

  changes_cancel(first, point => point_flow(gate, point, second))
}

proof fn edge_flow_is_a_change(gate: Gate, edge: Segment, points: [Point]) {
  claim edge_flow(gate, edge, points)
    == point_flow(gate, edge.to, points) - point_flow(gate, edge.from, points)

  changes_cancel(points, point => gate.flow_along_first(edge, point))
}

pub spec fn sum_up_to(points: [Point], end: Int, term: fn(Segment) -> Int) -> Int {
  require 0 <= end <= points.size

  range_list(0, end).sum(vertex => term(edge_at(points, vertex)))
}

proof fn changes_cancel(points: [Point], value: fn(Point) -> Int) {
  claim sum_round(points, edge => value(edge.to) - value(edge.from)) == 0

  if points.size > 0 { changes_add_up(points, points.size, value) }
}

proof fn changes_add_up(points: [Point], end: Int, value: fn(Point) -> Int) {
  require 0 < end <= points.size
  decreases end

  claim sum_up_to(points, end, edge => value(edge.to) - value(edge.from))
    == value(point_after(points, end - 1)) - value(points[0])

  if end > 1 { changes_add_up(points, end - 1, value) }
}

proof fn sums_share_parity(
  points: [Point],
  end: Int,
  one: fn(Segment) -> Int,
  other: fn(Segment) -> Int,
) {
  require 0 <= end <= points.size
  require every vertex in 0..points.size {
    (one(edge_at(points, vertex)) - other(edge_at(points, vertex))) % 2 == 0
  }

  decreases end

  claim (sum_up_to(points, end, one) - sum_up_to(points, end, other)) % 2 == 0

  if end > 0 { sums_share_parity(points, end - 1, one, other) }
}

proof fn mirrored_sums_cancel(
  forward: [Point],
  backward: [Point],
  end: Int,
  term: fn(Segment) -> Int,
) {
  size = forward.size

  require backward.size == size, 0 <= end < size
  require every vertex in 0..size {
    term(edge_at(backward, vertex)) == -term(edge_at(forward, mirrored(vertex, size)))
  }

  decreases end

  claim sum_up_to(backward, end, term)
    == sum_up_to(forward, size - 1 - end, term) - sum_up_to(forward, size - 1, term)

  if end > 0 { mirrored_sums_cancel(forward, backward, end - 1, term) }
}
