// Writes what two edges add to a linking number as a sum of terms that cancel round closed loops.
//
// The arrows from the points of one edge to the points of another fill a parallelogram. The edges
// seem to cross when the line of sight through the origin goes through it. That can be told from
// its rim, at the two places where that passes through a level plane which holds the line.
part winding_proofs

import ./exact { Ideal, sign_of }
import ./space { Point, Segment, arrow, volume }
import ./touching { Places }
import ./view {
  View, are_inside, crossing_is_mutual, reversing_keeps_crossing, end_on_line_is_hidden,
  made_positive, when_segments_cross, level_point_is_hidden, parallel_view_shows_crossing,
}

// Whether neither edge hides an end of the other.
pub spec fn show_their_ends(view: View, first: Segment, second: Segment) -> Bool {
  not (view.hides(first, second.from)
    or view.hides(first, second.to)
    or view.hides(second, first.from)
    or view.hides(second, first.to))
}

pub spec fn crossing_sign(view: View, first: Segment, second: Segment) -> Int {
  opaque
  if view.crosses(first, second) {
    sign_of(volume(first.from, first.to, second.from, second.to))
  } else {
    0
  }
}

// The sign that the crossing would have if the first edge were over.
pub spec fn crossing_hand(view: View, first: Segment, second: Segment) -> Int {
  opaque
  if view.crosses(first, second) { view.hand(first, second) } else { 0 }
}

// A part of a level plane: the half on one side of a line of sight, given which way is up, or the
// two wedges between two lines of sight.
pub spec type Gate = half(Ideal, Ideal) | wedges(Ideal, Ideal)

// It's 1 if the way from p to q rises through the gate, -1 if it falls through it, and otherwise 0.
pub spec fn Gate.flow(self, p: Ideal, q: Ideal) -> Int {
  opaque
  normal = p.cross(q)
  match self {
    :half(view, up) => through_half(p.dot(up), q.dot(up), normal.dot(view))
    :wedges(one, other) => {
      up = one.cross(other)
      through_wedges(p.dot(up), q.dot(up), normal.dot(one), normal.dot(other))
    }
  }
}

pub spec fn Gate.flow_along_first(self, first: Segment, point: Point) -> Int {
  opaque
  @flow(arrow(point, first.from), arrow(point, first.to))
}

pub spec fn Gate.flow_along_second(self, point: Point, second: Segment) -> Int {
  opaque
  @flow(arrow(second.from, point), arrow(second.to, point))
}

pub spec fn Gate.flow_round_rim(self, first: Segment, second: Segment) -> Int {
  (@flow_along_second(first.to, second) - @flow_along_second(first.from, second))
    - (@flow_along_first(first, second.to) - @flow_along_first(first, second.from))
}

pub proof fn hand_is_flow(view: View, up: Ideal, first: Segment, second: Segment) {
  require show_their_ends(view, first, second), not up.is_zero(), view.ideal().dot(up) == 0

  claim crossing_hand(view, first, second)
    == -Gate.half(view.ideal(), up).flow_round_rim(first, second)

  shape = shape_of(first, second)
  (found, heights) = (shape.places(view.ideal()), shape.heights(up))
  places_decide(view, first, second)
  half_flow_is_counted(shape, view.ideal(), up)
  sight_is_level(shape, view.ideal(), up)
  rim_winds_once(found, heights)
}

pub proof fn change_of_sign_is_flow(one: View, other: View, first: Segment, second: Segment) {
  gate = Gate.wedges(one.ideal(), other.ideal())
  up = one.ideal().cross(other.ideal())

  require show_their_ends(one, first, second), show_their_ends(other, first, second)

  claim crossing_sign(other, first, second) - crossing_sign(one, first, second)
    == gate.flow_round_rim(first, second)

  if up.is_zero() {
    parallel_views_agree(one, other, first, second)
    prove gate.flow_round_rim(first, second) == 0
    return
  }

  shape = shape_of(first, second)
  (p, q, heights) = (shape.places(one.ideal()), shape.places(other.ideal()), shape.heights(up))
  places_decide(one, first, second)
  places_decide(other, first, second)
  rim_follows_shape(gate, first, second)
  wedge_flow_is_counted(shape, one.ideal(), other.ideal())
  sight_is_level(shape, one.ideal(), up)
  sight_is_level(shape, other.ideal(), up)

  // In each view, the rim goes round the line of sight just if the edges cross.
  rim_winds_once(p, heights)
  rim_winds_once(q, heights)
  rim_avoids_sight(one, up, first, second)
  rim_avoids_sight(other, up, first, second)
  volume_relates_views(shape, one.ideal(), other.ideal())
  rim_tells_change(p, q, heights, shape.volume())
}

proof fn parallel_views_agree(one: View, other: View, first: Segment, second: Segment) {
  require one.ideal().cross(other.ideal()).is_zero()
  require show_their_ends(one, first, second), show_their_ends(other, first, second)

  claim crossing_sign(one, first, second) == crossing_sign(other, first, second)

  parallel_view_shows_crossing(other, one, first, second)
}

pub proof fn reversing_flips_sign(view: View, first: Segment, second: Segment) {
  claim crossing_sign(view, first.reversed(), second) == -crossing_sign(view, first, second)

  reversing_keeps_crossing(view, first, second)
  reversing_keeps_crossing(view, first.reversed(), second)
  prove volume(first.to, first.from, second.from, second.to)
    == -volume(first.from, first.to, second.from, second.to)
}

pub proof fn sign_is_mutual(view: View, first: Segment, second: Segment) {
  claim crossing_sign(view, first, second) == crossing_sign(view, second, first)

  crossing_is_mutual(view, first, second)
  prove volume(second.from, second.to, first.from, first.to)
    == volume(first.from, first.to, second.from, second.to)
}
