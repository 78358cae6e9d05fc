// Proofs that a link stays one when a loop is reversed, or is taken by itself.
part of loops

// A proof's lists have no limit, so this says that an EdgeId can name each of their vertices.
pub spec fn can_be_numbered(loops: [List<Point>]) -> Bool {
  loops.size <= Int.max_value() and every points in loops { points.size <= Int.max_value() }
}

// A loop stays at one point from the end of an edge to the start of the next.
pub proof fn repeats_stay(points: [Point], from: Int, at: Int, to: Int) {
  require 0 <= from < points.size, 0 <= at < points.size, 0 <= to < points.size
  require only_repeats(points, from, to), at == to or is_on_the_way(from, at, to)
  decreases if from < at { at } else { at + points.size }

  claim points[at] == point_after(points, from)

  before = if at == 0 { points.size - 1 } else { at - 1 }
  if before != from { repeats_stay(points, from, before, to) }
}

pub proof fn one_loop_is_link(loops: [List<Point>], alone: [List<Point>], loop_index: Int) {
  require can_be_numbered(loops)
  require is_link(loops),
    0 <= loop_index < loops.size,
    alone.size == 1,
    alone[0] == loops[loop_index]

  claim is_link(alone)

  prove every first: EdgeId {
    every second: EdgeId { not strands_touch(alone, first, second) }
  } by {
    prove not strands_touch(loops, EdgeId { ..first, loop_index }, EdgeId { ..second, loop_index })
  }
}

spec fn is_reversal(before: [List<Point>], after: [List<Point>], index: Int) -> Bool {
  0 <= index < before.size
    and after.size == before.size
    and before[index].size <= Int.max_value()
    and are_opposite(before[index], after[index])
    and every other in 0..before.size { other == index or after[other] == before[other] }
}

pub spec fn are_opposite(forward: [Point], backward: [Point]) -> Bool {
  forward.size == backward.size
    and every at in 0..forward.size { backward[at] == forward[forward.size - 1 - at] }
}

// The number that an edge has when its loop runs the other way.
pub spec fn mirrored(vertex: Int, size: Int) -> Int {
  if vertex == size - 1 { vertex } else { size - 2 - vertex }
}

spec fn counterpart(before: [List<Point>], after: [List<Point>], index: Int, id: EdgeId) -> EdgeId {
  require is_reversal(before, after, index), is_vertex(after, id)

  if id.loop_index == index {
    EdgeId { ..id, vertex: mirrored(id.vertex, after[index].size) }
  } else {
    id
  }
}

pub proof fn reversing_keeps_link(before: [List<Point>], after: [List<Point>], index: Int) {
  require is_link(before), is_reversal(before, after, index)

  claim is_link(after)

  prove every first: EdgeId {
    every second: EdgeId { not strands_touch(after, first, second) }
  } by {
    touch_was_there_before(before, after, index, first, second)
  }
}

proof fn touch_was_there_before(
  before: [List<Point>],
  after: [List<Point>],
  index: Int,
  first: EdgeId,
  second: EdgeId,
) {
  old_first = counterpart(before, after, index, first)
  old_second = counterpart(before, after, index, second)

  require is_reversal(before, after, index),
    is_edge(after, first),
    is_edge(after, second),
    strands_touch(after, first, second)

  claim strands_touch(before, old_first, old_second)

  (one, other) = (segment_at(after, first), segment_at(after, second))
  prove segment_at(before, old_first)
    == if first.loop_index == index { one.reversed() } else { one }
  prove segment_at(before, old_second)
    == if second.loop_index == index { other.reversed() } else { other }
  joints = Joints {
    first_leads: leads_to(after, first, second),
    second_leads: leads_to(after, second, first),
  }

  points = after[first.loop_index]
  if joints.first_leads {
    repeats_stay(points, first.vertex, second.vertex, second.vertex)
  }

  if joints.second_leads {
    repeats_stay(points, second.vertex, first.vertex, first.vertex)
  }

  reversing_keeps_touch(one, other, joints)
  if first.loop_index == index and second.loop_index == index {
    reversing_keeps_repeats(before[index], points, first.vertex, second.vertex)
  }
}

proof fn reversing_keeps_repeats(forward: [Point], backward: [Point], from: Int, to: Int) {
  size = forward.size

  require are_opposite(forward, backward), 0 <= from < size, 0 <= to < size

  claim only_repeats(backward, from, to)
    == only_repeats(forward, mirrored(to, size), mirrored(from, size))
}
