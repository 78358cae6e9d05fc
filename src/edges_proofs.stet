// Proofs that the list of edges stands for the loops that it was made from.
part of edges

// Whether each edge has some length, and ends where the next one starts.
pub spec fn are_joined(edges: [Edge]) -> Bool {
  every at in 0..edges.size { is_joined(edges, at) }
}

pub spec fn is_joined(edges: [Edge], at: Int) -> Bool {
  require 0 <= at < edges.size

  Edge { segment, next, .. } = edges[at]
  segment.from != segment.to and 0 <= next < edges.size and edges[next].segment.from == segment.to
}

pub spec fn touch_in(edges: [Edge], i: Int, j: Int) -> Bool {
  require 0 <= i < edges.size, 0 <= j < edges.size

  joints = Joints { first_leads: edges[i].next == j, second_leads: edges[j].next == i }
  touch(edges[i].segment, edges[j].segment, joints)
}

pub spec fn are_apart(edges: [Edge]) -> Bool {
  opaque
  every i in 0..edges.size { is_apart_from_later(edges, i) }
}

spec fn is_apart_from_later(edges: [Edge], i: Int) -> Bool {
  i >= 0 and every j in i + 1..edges.size { not touch_in(edges, i, j) }
}

pub spec fn has_edge(edges: [Edge], loop_index: Int) -> Bool {
  any edge in edges { edge.id.loop_index == loop_index }
}

spec fn lists_first_loops(edges: [Edge], loops: [List<Point>], count: Int) -> Bool {
  (every at in 0..edges.size {
    is_true_edge(edges, loops, at) and edges[at].id.loop_index < count
  })
    and are_in_order(edges)
    and every id: EdgeId {
      if is_edge(loops, id) and id.loop_index < count { lists(edges, id) }
    }
}

// Whether the edges from `first` on are those that start before one vertex of a loop.
spec fn is_open_chain(
  edges: [Edge],
  loops: [List<Point>],
  loop_index: Int,
  first: Int,
  end: Int,
) -> Bool {
  require 0 <= loop_index < loops.size, 0 <= first <= edges.size

  points = loops[loop_index]
  all_repeat(points, 0, start_of(edges, first, end))
    and (every j in first..edges.size {
      every i in first..j { edges[i].id.vertex < edges[j].id.vertex }
    })
    and every at in first..edges.size {
      Edge { id, segment, next } = edges[at]
      id.loop_index == loop_index
        and id.vertex < end
        and is_edge(loops, id)
        and segment == segment_at(loops, id)
        and next == at + 1
        and all_repeat(points, id.vertex + 1, start_of(edges, at + 1, end))
    }
}

spec fn start_of(edges: [Edge], at: Int, end: Int) -> Int {
  if 0 <= at < edges.size { edges[at].id.vertex } else { end }
}

spec fn all_repeat(points: [Point], from: Int, to: Int) -> Bool {
  every vertex in 0..points.size {
    if from <= vertex < to { is_repeated(points, vertex) }
  }
}

proof fn closing_lists_loop(
  open: [Edge],
  closed: [Edge],
  loops: [List<Point>],
  loop_index: Int,
  first: Int,
) {
  require 0 <= loop_index < loops.size, 0 <= first <= open.size, closed.size == open.size
  require lists_first_loops(open[..first], loops, loop_index)
  require is_open_chain(open, loops, loop_index, first, loops[loop_index].size)
  require every at in 0..open.size {
    closed[at].id == open[at].id
      and closed[at].segment == open[at].segment
      and closed[at].next == if at >= first and at == open.size - 1 { first } else { open[at].next }
  }

  claim lists_first_loops(closed, loops, loop_index + 1)

  prove every id: EdgeId {
    if is_edge(loops, id) and id.loop_index <= loop_index { lists(closed, id) }
  } by {
    if id.loop_index == loop_index { chain_lists(open, loops, id, first, first) }
  }
}

proof fn chain_lists(edges: [Edge], loops: [List<Point>], id: EdgeId, first: Int, at: Int) {
  require is_edge(loops, id), 0 <= first <= at <= edges.size
  require is_open_chain(edges, loops, id.loop_index, first, loops[id.loop_index].size)
  require start_of(edges, at, loops[id.loop_index].size) <= id.vertex
  decreases edges.size - at

  claim lists(edges, id)

  if edges[at].id != id { chain_lists(edges, loops, id, first, at + 1) }
}

pub proof fn edges_are_joined(edges: [Edge], loops: [List<Point>]) {
  require are_edges_of(edges, loops)

  claim are_joined(edges)

  prove every at in 0..edges.size { is_joined(edges, at) } by {
    Edge { id, next, .. } = edges[at]
    repeats_stay(loops[id.loop_index], id.vertex, edges[next].id.vertex, edges[next].id.vertex)
  }
}

pub proof fn touches_match(edges: [Edge], loops: [List<Point>], i: Int, j: Int) {
  require are_edges_of(edges, loops), 0 <= i < edges.size, 0 <= j < edges.size

  claim strands_touch(loops, edges[i].id, edges[j].id) == (i != j and touch_in(edges, i, j))
}

proof fn ways_to_touch(first: Segment, second: Segment, first_leads: Bool, second_leads: Bool) {
  touches = touch(first, second, Joints { first_leads, second_leads })

  require first.from != first.to, second.from != second.to
  require not first_leads or first.to == second.from, not second_leads or second.to == first.from

  claim if first_leads { touches == doubles_back(first.from, first.to, second.to) }
  claim if second_leads and not first_leads {
    touches == doubles_back(second.from, second.to, first.to)
  }

  claim if not (first_leads or second_leads) { touches == segments_touch(first, second) }

  doubles_back_is_exact(first.from, first.to, second.to)
  segments_touch_is_exact(first, second)
  touching_is_mutual(first, second, Joints { second_leads: true })
  touching_is_mutual(second, first, Joints { first_leads: true })
  if first_leads and second_leads {
    middles = Places { first: 1, second: 1, whole: 2 }
    touches_there(first, second, Joints { first_leads }, middles)
  }
}

proof fn touching_edges_overlap(edges: [Edge], i: Int, j: Int) {
  require are_joined(edges), 0 <= i < edges.size, 0 <= j < edges.size

  claim if touch_in(edges, i, j) { edges[j].bounds().overlaps(edges[i].bounds()) }

  segments_touch_is_exact(edges[i].segment, edges[j].segment)
}

pub proof fn link_has_apart_edges(edges: [Edge], loops: [List<Point>]) {
  require are_edges_of(edges, loops), is_link(loops)

  claim are_apart(edges)

  prove every i in 0..edges.size {
    every j in i + 1..edges.size { not touch_in(edges, i, j) }
  } by {
    touches_match(edges, loops, i, j)
  }
}

pub proof fn pair_is_apart(edges: [Edge], i: Int, j: Int) {
  require are_apart(edges), 0 <= i < edges.size, 0 <= j < edges.size

  claim i == j or not touch_in(edges, i, j)

  joints = Joints { first_leads: edges[i].next == j, second_leads: edges[j].next == i }
  touching_is_mutual(edges[i].segment, edges[j].segment, joints)
}

proof fn apart_edges_make_link(edges: [Edge], loops: [List<Point>]) {
  require are_edges_of(edges, loops), are_apart(edges)
  require every index in 0..loops.size { has_edge(edges, index) }

  claim is_link(loops)

  prove every index in 0..loops.size { has_three_vertices(loops[index]) } by {
    if edges.find_where(edge => edge.id.loop_index == index) is some(at) {
      corner_has_three_vertices(edges, loops, at)
    }
  }

  prove every first: EdgeId {
    every second: EdgeId { not strands_touch(loops, first, second) }
  } by {
    if edges.find_where(edge => edge.id == first) is some(i)
        and edges.find_where(edge => edge.id == second) is some(j) {
      touches_match(edges, loops, i, j)
      pair_is_apart(edges, i, j)
    }
  }
}

proof fn corner_has_three_vertices(edges: [Edge], loops: [List<Point>], at: Int) {
  require are_edges_of(edges, loops), are_apart(edges), 0 <= at < edges.size

  claim has_three_vertices(loops[edges[at].id.loop_index])

  Edge { id, segment, next } = edges[at]
  edges_are_joined(edges, loops)
  prove is_true_edge(edges, loops, at) and is_joined(edges, at)
  prove is_true_edge(edges, loops, next)
  pair_is_apart(edges, at, next)
  far = edges[next].segment.to
  if far == segment.from {
    joints = Joints { first_leads: true, second_leads: edges[next].next == at }
    touches_there(segment, edges[next].segment, joints, Places { first: 1, second: 1, whole: 2 })
  }

  three_vertices(loops[id.loop_index], segment.from, segment.to, far)
}

pub proof fn three_vertices(points: [Point], a: Point, b: Point, c: Point) {
  require points.has(a), points.has(b), points.has(c), a != b, b != c, c != a

  claim has_three_vertices(points)
}

pub proof fn short_loop_lacks_vertices(edges: [Edge], loops: [List<Point>], index: Int) {
  require can_be_numbered(loops)
  require are_edges_of(edges, loops), 0 <= index < loops.size
  require every at in 0..edges.size {
    if edges[at].id.loop_index == index { edges[edges[at].next].next == at }
  }

  claim not has_three_vertices(loops[index])

  points = loops[index]
  if edges.find_where(edge => edge.id.loop_index == index) is some(at) {
    two_edges_have_two_vertices(points, edges[at].id.vertex, edges[edges[at].next].id.vertex)
  } else if not points.is_empty() {
    prove every vertex in 0..points.size { is_repeated(points, vertex) } by {
      prove not lists(edges, EdgeId { loop_index: index, vertex })
    }

    two_edges_have_two_vertices(points, 0, 0)
  }
}

proof fn two_edges_have_two_vertices(points: [Point], out: Int, back: Int) {
  require 0 <= out < points.size, 0 <= back < points.size
  require only_repeats(points, out, back), only_repeats(points, back, out)

  claim not has_three_vertices(points)

  prove every at in 0..points.size {
    points[at] == point_after(points, out) or points[at] == point_after(points, back)
  } by {
    if at == back or is_on_the_way(out, at, back) {
      repeats_stay(points, out, at, back)
    } else {
      repeats_stay(points, back, at, out)
    }
  }
}
