import knots { Crossing, EdgeId, Link, Point, View }
import ./shapes { hook, path, square }

const above = View(0, 0, 1)
const below = View(0, 0, -1)

fn edge(loop_index: Int, vertex: Int) -> EdgeId { EdgeId { loop_index, vertex } }

test "a diagram says which strand passes over which" {
  crossings = Link([square(), hook()]).diagram_from(above).crossings
  expect crossings.size == 2
  expect crossings.has(Crossing { over: edge(1, 1), under: edge(0, 1), sign: 1 })
  expect crossings.has(Crossing { over: edge(0, 1), under: edge(1, 2), sign: 1 })
}

test "from behind, over and under change places but the signs stay" {
  link = Link([square(), hook()])
  flipped =
    link.diagram_from(above).crossings.map(c => Crossing { ..c, over: c.under, under: c.over })
  expect link.diagram_from(below).crossings == flipped
}

test "passes on one edge are in the order that the loop travels" {
  forward = Link([square(), hook()]).diagram_from(above)
  expect forward.passes[0].map(pass => pass.is_over) == [true, false]
  expect forward.crossings[forward.passes[0][0].crossing].under == edge(1, 2)

  backward = Link([square().reversed(), hook()]).diagram_from(above)
  expect backward.passes[0].map(pass => pass.is_over) == [false, true]
}

test "a view is refused if a vertex is in front of an edge" {
  link = Link([square(), path([(4, 2, 1), (9, 1, 1), (9, 3, 1)])])
  expect link.diagram_from(above) fails :hidden_vertex(
    EdgeId { loop_index: 1, vertex: 0 },
    EdgeId { loop_index: 0, vertex: 1 },
  )
}

test "a view is refused if it's along an edge, in a loop's plane, or no direction at all" {
  view = each(View(0, 1, 1), View(6, 0, 0), View(0, 0, 0))
  expect Link([hook()]).diagram_from(view) fails :hidden_vertex(_, _)
}

test "a view is refused if three edges cross at one point" {
  link = Link([
    path([(-9, 0, 0), (9, 0, 0), (1, 31, 0)]),
    path([(0, -8, 1), (0, 7, 1), (37, 2, 1)]),
    path([(-3, -3, 2), (2, 2, 2), (-41, 11, 2)]),
  ])

  expect link.diagram_from(above) fails :triple_crossing(_, _, _)
}

test "edges that seem to be in one line aren't ambiguous if there's a gap between them" {
  beside = square().map(p => Point(p.x + 5, p.y, 7))
  expect Link([square(), beside]).diagram_from(above).crossings.is_empty()
}

test "the search goes on past any number of ambiguous views" {
  var loops: List<List<Point>> = [square()], spoiled = List<View>()
  for round in 1..=30 {
    view = Link(loops).diagram().view
    expect not spoiled.has(view)
    spoiled.push(view)

    // This sliver has an edge that points straight at the viewer.
    x = -10 * round
    loops.push(path([(x, 0, 0), (x + view.x, view.y, view.z), (x + 1, 0, 0)]))
  }
}
