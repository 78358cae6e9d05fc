import knots { Link, Point }
import random
import sim
import tasks { StopReport }
import ../bench/links { enlarged, lattice_pair, zigzag }
import ./braids { distorted, random_braid }
import ./model { slowly_simplified_to }
import ./shapes { crowded_link, hook, path, ringed_zigzag, square, trefoil }

fn cut_down(points: List<Point>, target: Int) -> List<Point> {
  Link([points]).simplified_to(target).loops[0]
}

fn without(points: [Point], gone: [(Int, Int, Int)]) -> List<Point> {
  points.filter(point => not path(gone).has(point))
}

test "the smallest corner goes first, and the earliest of those that tie" {
  points = path([(0, 0, 0), (4, 0, 0), (10, 0, 0), (10, 6, 0), (5, 7, 0), (0, 6, 0)])
  expect cut_down(points, each(Int.max_value(), 9, 6)) == points
  expect cut_down(points, 5) == without(points, [(4, 0, 0)])
  expect cut_down(points, 4) == without(points, [(4, 0, 0), (5, 7, 0)])
  expect cut_down(points, 3) == path([(10, 0, 0), (10, 6, 0), (0, 6, 0)])
}

test "repeats go first, and don't count" {
  points = path([(0, 0, 0), (0, 0, 0), (4, 0, 0), (4, 4, 0), (0, 4, 0), (0, 0, 0)])
  expect cut_down(points, each(10, 4)) == square()
  expect cut_down(points, 3) == path([(4, 0, 0), (4, 4, 0), (0, 4, 0)])
}

test "a corner is measured with the neighbors that it now has" {
  points = path([(0, 4, 2), (3, 0, 4), (1, 1, 4), (4, 2, 6), (9, 4, 2), (0, 8, 0)])
  expect cut_down(points, 5) == without(points, [(3, 0, 4)])
  expect cut_down(points, 4) == path([(1, 1, 4), (4, 2, 6), (9, 4, 2), (0, 8, 0)])
}

test "huge areas are compared exactly" {
  m = 1_000_000_000_000_000_000
  points = path([(0, 0, 0), (m, 0, 0), (m, m, 0), (0, m + 1, 0)])
  expect cut_down(points, 3) == without(points, [(m, 0, 0)])
}

test "corners that span every Int are compared exactly too" {
  (low, high) = (Int.min_value(), Int.max_value())
  points = path([(low, low, low), (high, low, low), (high, high - 1, high), (low, high, high)])
  expect cut_down(points, 3) == without(points, [(high, low, low)])
}

test "a loop that's within the target is left alone" {
  ring = path([(0, 0, 0), (4, -1, 0), (8, 0, 0), (8, 8, 0), (0, 8, 0)])
  small = path([(4, 3, -2), (4, 5, 2), (16, 4, 0)])
  expect Link([ring, small]).simplified_to(4).loops == [without(ring, [(4, -1, 0)]), small]
}

test "a trefoil loses the vertices along its sides" {
  points = path([(18, 16, 16), (11, 10, 10), (4, 4, 4), (5, 2, 11), (6, 0, 18), (9, 8, 17)])
    + path([(12, 16, 16), (10, 11, 9), (8, 6, 2), (8, 8, 10), (8, 10, 18), (13, 13, 17)])
  expect cut_down(points, 9) == without(points, [(11, 10, 10), (5, 2, 11), (9, 8, 17)])
  expect cut_down(points, 6)
    == path([(18, 16, 16), (4, 4, 4), (6, 0, 18), (12, 16, 16), (8, 6, 2), (8, 10, 18)])
}

test "a zigzag is straightened from its start" {
  points = zigzag(20)
  expect cut_down(points, 10) == [16, 24, 31].map(at => points[at]) + points[33..]
}

test "a zigzag reaches its target without losing the ring that's threaded on it" {
  link = ringed_zigzag()
  (points, coarse) = (link.loops[0], link.simplified_to(10))
  expect coarse.loops == [[16, 24, 27, 30, 33].map(at => points[at]) + points[35..], link.loops[1]]
  expect each(link, coarse).diagram().linking_number(0, 1) == 1
}

test "a target below 3 panics, for any link" {
  link = if each(true, false) { Link([square(), hook()]) } else { Link([]) }
  target = each(2, 0, -1, Int.min_value())
  sim.allow_panics(1)
  expect tasks.isolated(() => link.simplified_to(target)) fails StopReport { .. }
}

expect Link([]).simplified_to(3).loops.is_empty()

test "a knot stays over the target rather than come untied" {
  expect cut_down(trefoil(), each(3..=5)) == trefoil()
}

// The other loop goes through the smallest corner's triangle, or touches its third side.
test "the next smallest corner goes if the smallest has a strand in its way" {
  ring = path([(0, 0, 0), (4, -2, 0), (8, 0, 0), (8, 8, 0), (0, 8, 0)])
  y = each(-1, 0)
  link = Link([ring, path([(4, y, -2), (4, y, 2), (4, -9, 0)])])
  expect link.simplified_to(4).loops == [without(ring, [(0, 0, 0)]), link.loops[1]]
}

// The second loop's spike pokes through that corner's triangle, and is a larger corner itself.
test "a corner that had to wait goes once its way is clear" {
  ring = path([(0, 0, 0), (4, -2, 0), (8, 0, 0), (8, 80, 0), (0, 80, 0)])
  spiked = path([(3, -1, 20), (4, -1, -1), (5, -1, 20), (50, -1, 90), (-50, -1, 90)])
  expect Link([ring, spiked]).simplified_to(4).loops
    == [without(ring, [(4, -2, 0)]), without(spiked, [(4, -1, -1)])]
}

// Repeats some vertices, and closes some loops with their first vertex again.
fn with_random_repeats(link: Link, edit rng: random.Rng) -> Link {
  Link(link.loops.map(points => {
    points.flat_map(point => List.filled(1 + rng.below(4) / 3, point))
      + List.filled(rng.below(3), points[0])
  }))
}

test "a crowded tangle loses the same vertices as in the model" {
  var rng = random.new(each(0..500))
  link = with_random_repeats(crowded_link(edit rng), edit rng)
  target = 3 + rng.below(8)
  expect link.simplified_to(target).loops == slowly_simplified_to(link.loops, target)
}

// Their long edges move a step at a time, until they come to a dent or a small loop.
fn dented_strands(edit rng: random.Rng) -> Link {
  var link = Link([if rng.chance(0.3) { zigzag(40) } else { lattice_pair(40, edit rng) }])
  for _ in 0..rng.below(12) {
    var loops = link.loops
    at = rng.below(loops[0].size)
    Point { x, y, z } = loops[0][at]
    nearby = List.filled_by(
      4,
      _ => Point(x + rng.between(-2, 2), y + rng.between(-2, 2), z + rng.between(-2, 2)),
    )
    if rng.chance(0.5) { loops[0][at] = nearby[0] } else { loops.push(nearby) }
    link = Link(loops) catch _ { continue }
  }

  link
}

test "strands that repeat on a grid lose the same vertices as in the model" {
  var rng = random.new(each(0..60))
  link = dented_strands(edit rng)
  target = 3 + rng.below(12)
  expect link.simplified_to(target).loops == slowly_simplified_to(link.loops, target)
}

test "a zigzag that spans every Int loses the same vertices as a small one" {
  points = zigzag(128).map(p => Point(p.x - 64, p.y, 0))
  link = Link([if each(true, false) { points } else { points.reversed() }])
  expect enlarged(link, 1 << 57).simplified_to(20).loops
    == enlarged(link.simplified_to(20), 1 << 57).loops
}

test "a tangle loses the same vertices at any scale" {
  var rng = random.new(each(0..200))
  link = crowded_link(edit rng)
  (target, factor) = (3 + rng.below(8), (1 << (28 + rng.below(33))) - 1)
  expect enlarged(link, factor).simplified_to(target).loops
    == enlarged(link.simplified_to(target), factor).loops
}

test "no target changes a linking number, a coloring count or a polynomial" {
  var rng = random.new(each(0..200))
  link = if each(true, false) {
    Link(distorted(random_braid(edit rng).loops(), edit rng))
  } else {
    crowded_link(edit rng)
  }

  // Building it again shows that no strands touch.
  simpler = Link(link.simplified_to(3 + rng.below(8)).loops)
  (before, after) = (link.diagram(), simpler.diagram())
  expect after.linking_numbers() == before.linking_numbers()
  expect after.coloring_count() == before.coloring_count()
  for index in 0..link.loops.size {
    expect after.alexander_polynomial(index) == before.alexander_polynomial(index)
  }
}
