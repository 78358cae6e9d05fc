import knots { EdgeId, Link, Point, Refusal }
import random
import ./model { sides_of }
import ./shapes { crowded_link, path, square, stuttered }

fn refusal(loops: [List<Point>]) -> Text? {
  _ = Link(loops) catch e { return "{e}" }
  none
}

test "loops that keep apart are accepted as they were given" {
  loops: List<List<Point>> = [square(), path([(2, 0, 1), (2, -1, 0), (2, -5, 5)])]
  expect Link(loops).loops == loops
  expect Link([]).loops.is_empty()
}

test "a loop needs three different vertices" {
  (a, b) = (Point(9, 9, 9), Point(8, 9, 9))
  short: List<List<Point>> = [[], [a], [a, b], [a, a, a], [a, b, b, a]]
  for points in short { expect Link([square(), points]) fails :too_few_vertices(1) }
  expect refusal([[a]]) == "loop 0 has fewer than three different vertices"
}

test "a vertex on another loop's edge is refused, and the edges are named" {
  spike = path([(4, 2, 0), (9, 2, 1), (9, 2, -1)])
  expect Link([square(), spike]) fails :touching(
    EdgeId { loop_index: 0, vertex: 1 },
    EdgeId { loop_index: 1, vertex: 0 },
  )
}

test "a loop with too few vertices is named, even if earlier loops touch" {
  (spike, short) = (path([(4, 2, 0), (9, 2, 1), (9, 2, -1)]), path([(20, 0, 0), (21, 0, 0)]))
  expect refusal([square(), spike, short]) == "loop 2 has fewer than three different vertices"
}

test "edges that cross between grid points are refused" {
  bow_tie = path([(0, 0, 0), (1, 1, 1), (1, 0, 0), (0, 1, 1)])
  expect refusal([bow_tie]) == "edge 0 of loop 0 touches edge 2 of loop 0"
}

test "a loop that comes back to a vertex is refused" {
  eight = path([(0, 0, 0), (1, 1, 0), (1, -1, 0), (0, 0, 0), (-1, 0, 1), (-1, 0, -1)])
  expect Link([eight]) fails :touching(_, _)
}

test "a loop that runs back along itself is refused" {
  flat = path([(0, 0, 0), (1, 1, 1), (2, 2, 2)])
  expect refusal([flat]) == "edge 0 of loop 0 touches edge 2 of loop 0"

  from_middle = path([(1, 1, 1), (0, 0, 0), (2, 2, 2)])
  expect Link([from_middle]) fails :touching(_, _)
}

test "a repeated vertex isn't a touch, and keeps its place in the numbering" {
  stuttering = stuttered(square())
  expect refusal([stuttering]) is none

  crossing = path([(2, 4, -1), (2, 4, 1), (2, 9, 0)])
  expect refusal([stuttering, crossing]) == "edge 5 of loop 0 touches edge 0 of loop 1"
}

fn expect_same_refusal_as_model(loops: [List<Point>]) {
  sides = sides_of(loops)
  counts = List.filled_by(loops.size, index => sides.count(side => side.id.loop_index == index))
  touches = sides.flat_map(a => sides.filter(b => a.touches(b)).map(b => (a.id, b.id)))
  _ = Link(loops) catch e {
    match e {
      :too_few_vertices(index) => expect counts[index] < 3
      :touching(first, second) => expect touches.has((first, second))
    }

    return
  }

  expect touches.is_empty() and counts.all(count => count >= 3)
}

test "every loop of four vertices in a 3 by 3 grid is refused exactly when the model says so" {
  for digits in 0..9.pow(4) {
    cells = List.filled_by(4, at => digits / 9.pow(at) % 9)
    expect_same_refusal_as_model([cells.map(cell => Point(cell % 3, cell / 3, cell % 3))])
  }
}

test "a crowded tangle with one more vertex is refused exactly when the model says so" {
  var rng = random.new(each(0..300))
  var loops = crowded_link(edit rng).loops
  edit points = loops[rng.below(loops.size)]
  points.insert(rng.below(points.size + 1), Point(rng.below(4), rng.below(4), rng.below(2)))
  expect_same_refusal_as_model(loops)
}
