import knots { Ambiguity, Crossing, EdgeId, Link, Point, View }
import random
import ../bench/links { enlarged }
import ../src/diagram { draw }
import ./model { sides_of }
import ./shapes { crowded_link, hook, path, sliver, square, stuttered }

const above = View(0, 0, 1)
const below = View(0, 0, -1)

fn edge(loop_index: Int, vertex: Int) -> EdgeId { EdgeId { loop_index, vertex } }

test "a diagram says which strand passes over which" {
  crossings = Link([square(), hook()]).diagram_from(above).crossings
  expect crossings.size == 2
  expect crossings.has(Crossing { over: edge(1, 1), under: edge(0, 1), sign: 1 })
  expect crossings.has(Crossing { over: edge(0, 1), under: edge(1, 2), sign: 1 })
}

test "a crossing's edges are numbered as the caller gave them, repeats included" {
  crossings = Link([stuttered(square()), hook()]).diagram_from(above).crossings
  expect crossings.size == 2
  expect crossings.has(Crossing { over: edge(1, 1), under: edge(0, 3), sign: 1 })
  expect crossings.has(Crossing { over: edge(0, 3), under: edge(1, 2), sign: 1 })
}

test "from behind, over and under change places but the signs stay" {
  link = Link([square(), hook()])
  flipped =
    link.diagram_from(above).crossings.map(c => Crossing { ..c, over: c.under, under: c.over })
  expect link.diagram_from(below).crossings == flipped
}

test "passes on one edge are in the order that the loop travels" {
  forward = Link([square(), hook()]).diagram_from(above)
  expect forward.passes[0].map(pass => pass.is_over) == [true, false]
  expect forward.crossings[forward.passes[0][0].crossing].under == edge(1, 2)

  backward = Link([square().reversed(), hook()]).diagram_from(above)
  expect backward.passes[0].map(pass => pass.is_over) == [false, true]
}

test "a view is refused if a vertex is in front of an edge" {
  link = Link([square(), path([(4, 2, 1), (9, 1, 1), (9, 3, 1)])])
  expect link.diagram_from(above) fails :hidden_vertex(
    EdgeId { loop_index: 1, vertex: 0 },
    EdgeId { loop_index: 0, vertex: 1 },
  )
}

test "a view is refused if it's along an edge, in a loop's plane, or no direction at all" {
  view = each(View(0, 1, 1), View(6, 0, 0), View(0, 0, 0))
  expect Link([hook()]).diagram_from(view) fails :hidden_vertex(_, _)
}

test "a view is refused if three edges cross at one point" {
  link = Link([
    path([(-9, 0, 0), (9, 0, 0), (1, 31, 0)]),
    path([(0, -8, 1), (0, 7, 1), (37, 2, 1)]),
    path([(-3, -3, 2), (2, 2, 2), (-41, 11, 2)]),
  ])

  expect link.diagram_from(above) fails :triple_crossing(_, _, _)
}

test "edges that seem to be in one line aren't ambiguous if there's a gap between them" {
  beside = square().map(p => Point(p.x + 5, p.y, 7))
  expect Link([square(), beside]).diagram_from(above).crossings.is_empty()
}

test "a vertex partway along a straight run isn't hidden, whichever axes are used" {
  var loop_and_view = path([(0, 0, 0), (0, 2, 0), (0, 4, 0), (0, 0, 4), (1, 0, 0)])
  for _ in 0..each(0..3) { loop_and_view = loop_and_view.map(p => Point(p.y, p.z, p.x)) }
  Point { x, y, z } = loop_and_view[4]
  expect Link([loop_and_view[..4]]).diagram_from(View(x, y, z)).crossings.is_empty()
}

test "an ambiguity and a point are shown in words" {
  (a, b, c) = (edge(0, 1), edge(2, 3), edge(4, 5))
  expect "{Ambiguity.hidden_vertex(a, b)}" == "in this view, the start of {a} lines up with {b}"
  expect "{Ambiguity.triple_crossing(a, b, c)}"
    == "in this view, {a}, {b} and {c} cross at one point"
  expect "{Point(1, -2, 3)}" == "(1, -2, 3)"
}

test "the package's first view is chosen if it's clear" {
  expect Link([stuttered(square()), hook()]).diagram().view == View(104_940, 245_614, 465_503)
}

test "the same loops get the same view, even if the first is ambiguous" {
  first = Link([square()]).diagram().view
  link = Link([square(), sliver(-10, first)])
  view = link.diagram().view
  expect view != first and Link(link.loops).diagram().view == view
}

test "a crowded tangle has the model's Gauss code, or an ambiguity that the model sees too" {
  var rng = random.new(each(0..600))
  link = crowded_link(edit rng)
  reach = [1, 3, 9, 30][rng.below(4)]
  view = View(rng.between(-reach, reach), rng.between(-reach, reach), rng.between(-reach, reach))

  sides = sides_of(link.loops)
  var ambiguities = List<Ambiguity>()
  var codes = List.filled(link.loops.size, List<(Crossing, Bool)>())
  for side in sides {
    for other in sides {
      if side.hides(other, view) { ambiguities.push(:hidden_vertex(other.id, side.id)) }
    }

    meetings = sides.filter_map(other => side.meeting(other, view)).sorted_by(met => met.place)
    for met in meetings {
      codes[side.id.loop_index].push((met.crossing, met.crossing.over == side.id))
      for tie in meetings.filter(tie => tie.place == met.place and tie.other != met.other) {
        ambiguities.push(:triple_crossing(side.id, met.other, tie.other))
      }
    }
  }

  // Scaling changes nothing in the picture, but takes big integers and shrunken boxes.
  scale = [1, 1 << 58][rng.below(2)]
  scaled = enlarged(link, scale)
  diagram = scaled.diagram_from(View(view.x * scale, view.y * scale, view.z * scale)) catch e {
    expect ambiguities.has(e)
    return
  }

  expect ambiguities.is_empty()
  expect 2 * diagram.crossings.size == codes.sum(code => code.size)
  for index, passes in diagram.passes {
    expect passes.map(pass => (diagram.crossings[pass.crossing], pass.is_over)) == codes[index]
  }
}

fn promptly_found_view(link: Link) -> View {
  tested claim draw.calls.size <= 3

  link.diagram().view
}

test "spoiling every view that has been chosen so far doesn't make the search longer" {
  var rng = random.new(each(0..20))
  var loops = crowded_link(edit rng).loops
  for round in 1..=12 {
    view = promptly_found_view(Link(loops))
    loops.insert(rng.below(loops.size + 1), sliver(-10 * round, view))
  }
}
