// Proofs that cutting clear corners of a link leaves a link.
part of cutting

// Whether the edges that are left make a link.
pub spec fn Tangle.is_sound(self) -> Bool {
  opaque
  @is_in_range()
    and (every at in 0..@edges.size {
      if @is_live(at) { @is_chained(at) }
    })
    and (every i in 0..@edges.size {
      every j in 0..@edges.size { @are_apart(i, j) }
    })
    and every index in 0..@loop_count { @has_edge(index) }
}

// Whether the edge is joined to the next one that its loop has left.
spec fn Tangle.is_chained(self, at: Int) -> Bool {
  opaque

  require 0 <= at < @edges.size

  loop_index = @edges[at].id.loop_index
  is_joined(@edges, at) and @is_in_loop(@next(at), loop_index) and every other in 0..@edges.size {
    if @is_in_loop(other, loop_index) { not is_on_the_way(at, other, @next(at)) }
  }
}

spec fn Tangle.are_apart(self, i: Int, j: Int) -> Bool {
  opaque
  not (@is_live(i) and @is_live(j) and i != j and touch_in(@edges, i, j))
}

spec fn Tangle.has_edge(self, loop_index: Int) -> Bool {
  opaque
  any at in 0..@edges.size { @is_in_loop(at, loop_index) }
}

pub proof fn link_starts_sound(tangle: Tangle, loops: [List<Point>]) {
  edges = tangle.edges

  require can_be_numbered(loops)
  require tangle.is_fresh_from(loops), is_link(loops), edges.size <= 1 << 48

  claim tangle.is_sound()

  edges_are_joined(edges, loops)

  prove every i in 0..edges.size {
    every j in 0..edges.size { tangle.are_apart(i, j) }
  } by {
    touches_match(edges, loops, i, j)
  }

  prove every index in 0..loops.size { tangle.has_edge(index) } by {
    if edges.find_where(edge => edge.id.loop_index == index) is some(at) {} else {
      short_loop_lacks_vertices(edges, loops, index)
    }
  }
}

proof fn corner_is_open(tangle: Tangle, corner: Int) {
  triangle = tangle.triangle(corner)

  require tangle.is_sound(), tangle.is_in_range(), tangle.is_live(corner)

  claim triangle.a != triangle.b and triangle.b != triangle.c and triangle.c != triangle.a
  claim not folds(triangle.a, triangle.b, triangle.c)
  claim tangle.is_live(tangle.next(corner)) and tangle.is_live(tangle.next(tangle.next(corner)))
  claim is_joined(tangle.edges, corner) and is_joined(tangle.edges, tangle.next(corner))

  next = tangle.next(corner)
  prove tangle.is_chained(corner)
  prove tangle.is_live(next)
  prove tangle.is_chained(next) and tangle.are_apart(corner, next)
  prove not touch_in(tangle.edges, corner, next)
  if triangle.a == triangle.c {
    joints = Joints { first_leads: true, second_leads: tangle.next(next) == corner }
    middles = Places { first: 1, second: 1, whole: 2 }
    touches_there(tangle.edges[corner].segment, tangle.edges[next].segment, joints, middles)
  }
}

pub proof fn other_keeps_off(tangle: Tangle, other: Int, corner: Int) {
  require tangle.is_sound(), tangle.can_spare(corner), tangle.is_live(other)
  require other != corner, other != tangle.next(corner)

  claim keeps_off(
    tangle.edges[other].segment,
    tangle.triangle(corner),
    tangle.joints(other, corner),
  )

  next = tangle.next(corner)
  prove tangle.is_chained(other)
    and tangle.are_apart(other, corner)
    and tangle.are_apart(other, next)
}

pub proof fn flat_corner_is_clear(tangle: Tangle, corner: Int) {
  triangle = tangle.triangle(corner)

  require tangle.is_sound(), tangle.can_spare(corner)
  require arrow(triangle.b, triangle.a).cross(arrow(triangle.b, triangle.c)).is_zero()

  claim tangle.is_clear(corner)

  corner_is_open(tangle, corner)
  prove every other in 0..tangle.edges.size { not tangle.blocks(other, corner) } by {
    other_keeps_off(tangle, other, corner)
    straight_run_is_clear(tangle.edges[other].segment, triangle, tangle.joints(other, corner))
  }
}

pub proof fn cut_stays_sound(tangle: Tangle, corner: Int) {
  require tangle.is_sound(), tangle.is_clear(corner)

  claim tangle.cut(corner).is_sound()
  claim tangle.cut(corner).is_removed.count_of(false) < tangle.is_removed.count_of(false)

  corner_is_open(tangle, corner)
  (cut, size) = (tangle.cut(corner), tangle.edges.size)
  prove every at in 0..size {
    if cut.is_live(at) { cut.is_chained(at) }
  }

  prove every i in 0..size {
    every j in 0..size { cut.are_apart(i, j) }
  } by {
    cut_stays_apart(tangle, corner, i, j)
  }
}

proof fn cut_stays_apart(tangle: Tangle, corner: Int, i: Int, j: Int) {
  require tangle.is_sound(), tangle.is_clear(corner)

  claim tangle.cut(corner).are_apart(i, j)

  cut = tangle.cut(corner)
  if not cut.is_live(i) or not cut.is_live(j) or i == j { return }
  if i != corner and j != corner {
    prove tangle.are_apart(i, j)
    return
  }

  other = if i == corner { j } else { i }
  (segment, joints) = (tangle.edges[other].segment, tangle.joints(other, corner))
  corner_is_open(tangle, corner)
  shortcut_is_untouched(segment, tangle.triangle(corner), joints)
  touching_is_mutual(cut.edges[corner].segment, segment, Joints {
    first_leads: joints.second_leads,
    second_leads: joints.first_leads,
  })
}

pub proof fn sound_tangle_is_link(tangle: Tangle, loops: [List<Point>]) {
  require tangle.is_sound(), tangle.has_loops(loops)

  claim is_link(loops)

  prove every index in 0..loops.size { has_three_vertices(loops[index]) } by {
    loop_keeps_three(tangle, loops, index)
  }

  prove every first: EdgeId {
    every second: EdgeId { not strands_touch(loops, first, second) }
  } by {
    kept_edges_are_apart(tangle, loops, first, second)
  }
}

// The position of the edge that starts at one of the vertices that are left.
spec fn Tangle.position(self, loop_index: Int, vertex: Int) -> Int {
  @kept(loop_index, @edges.size).get(vertex) else -1
}

proof fn next_is_kept_next(tangle: Tangle, index: Int, vertex: Int) {
  kept = tangle.kept(index, tangle.edges.size)
  following = if vertex + 1 < kept.size { vertex + 1 } else { 0 }

  require tangle.is_sound(), 0 <= vertex < kept.size

  claim tangle.is_in_loop(kept[vertex], index)
  claim tangle.next(kept[vertex]) == kept[following] and is_joined(tangle.edges, kept[vertex])
}

proof fn vertex_starts_edge(tangle: Tangle, loops: [List<Point>], id: EdgeId) {
  at = tangle.position(id.loop_index, id.vertex)

  require tangle.is_sound(), tangle.has_loops(loops), is_vertex(loops, id)

  claim tangle.is_in_loop(at, id.loop_index) and segment_at(loops, id) == tangle.edges[at].segment

  next_is_kept_next(tangle, id.loop_index, id.vertex)
}

proof fn next_leads_on(tangle: Tangle, loops: [List<Point>], first: EdgeId, second: EdgeId) {
  i = tangle.position(first.loop_index, first.vertex)
  j = tangle.position(second.loop_index, second.vertex)

  require tangle.is_sound(),
    tangle.has_loops(loops),
    is_vertex(loops, first),
    is_vertex(loops, second)

  claim tangle.is_live(i) and (tangle.next(i) == j) == leads_to(loops, first, second)
  claim first == second or i != j

  (index, points) = (first.loop_index, loops[first.loop_index])
  following = if first.vertex + 1 < points.size { first.vertex + 1 } else { 0 }
  prove tangle.start_at(tangle.kept(index, tangle.edges.size), points)
  next_is_kept_next(tangle, index, first.vertex)
  next_is_kept_next(tangle, index, following)
}

proof fn kept_edges_are_apart(tangle: Tangle, loops: [List<Point>], first: EdgeId, second: EdgeId) {
  require tangle.is_sound(), tangle.has_loops(loops)

  claim not strands_touch(loops, first, second)

  if not is_vertex(loops, first) or not is_vertex(loops, second) { return }
  vertex_starts_edge(tangle, loops, first)
  next_leads_on(tangle, loops, second, first)
  i = tangle.position(first.loop_index, first.vertex)
  j = tangle.position(second.loop_index, second.vertex)
  prove tangle.are_apart(i, j)
}

proof fn loop_keeps_three(tangle: Tangle, loops: [List<Point>], index: Int) {
  require tangle.is_sound(), tangle.has_loops(loops), 0 <= index < loops.size

  claim has_three_vertices(loops[index])

  (kept, points) = (tangle.kept(index, tangle.edges.size), loops[index])
  prove tangle.has_edge(index) and tangle.start_at(kept, points)
  next_is_kept_next(tangle, index, 0)
  corner_is_open(tangle, kept[0])
}
