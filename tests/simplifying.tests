import knots { Link, Point }
import random
import ./braids { distorted, random_braid, several_diagrams }
import ./hulls { cross, minus }
import ./model { is_blocked, sides_of }
import ./shapes { crowded_link, path, ringed_zigzag, square }

test "a loop with nothing in its way becomes a triangle" {
  corners = [(0, 0, 0), (1, 0, 0), (1, 0, 0), (2, 0, 0), (4, 0, 0), (4, 4, 3), (0, 4, 0), (0, 0, 0)]
  expect Link([path(corners)]).simplified().loops[0].size == 3
}

test "a corner that spans every Int is cut too" {
  (low, high) = (Int.min_value(), Int.max_value())
  points = path([(low, low, 0), (high, low, 0), (high, high, 0), (low, high, 0)])
  expect Link([points]).simplified().loops[0].size == 3
}

// The square's middle is on the third side of all four of its corner triangles.
test "a corner stays if cutting it would leave strands touching" {
  link = Link([square(), path([(2, 2, each(-1, 0)), (2, 2, 5), (9, 2, 1)])])
  expect link.simplified().loops == link.loops
}

test "a loop isn't flattened onto its own fourth vertex" {
  points = path([(0, 0, 0), (2, 5, 0), (4, 0, 0), (2, 0, 0)])
  start = each(0..4)
  kept = Link([points[start..] + points[..start]]).simplified().loops[0]
  expect kept.size == 3 and kept.has(Point(2, 5, 0))
}

test "a zigzag comes down to a triangle that still holds its ring" {
  link = ringed_zigzag()
  simpler = link.simplified()
  expect simpler.loops == [link.loops[0][27..30], link.loops[1]]
  expect simpler.diagram().linking_number(0, 1) == 1
}

fn is_subsequence(kept: [Point], all: [Point]) -> Bool {
  var found = 0
  for point in all { found += Int(kept.get(found) == point) }
  found == kept.size
}

fn expect_safe_simplifying(link: Link, edit rng: random.Rng) {
  // Building it again shows that no strands touch.
  simpler = Link(link.simplified().loops)
  expect simpler.loops.size == link.loops.size
  for index, points in simpler.loops { expect is_subsequence(points, link.loops[index]) }
  expect simpler.simplified().loops == simpler.loops

  before = link.diagram()
  for after in several_diagrams(simpler, edit rng) {
    expect after.linking_numbers() == before.linking_numbers()
    expect after.coloring_count() == before.coloring_count()
  }
}

test "simplifying a closed braid keeps its invariants, and leaves nothing to do" {
  var rng = random.new(each(0..200))
  link = Link(distorted(random_braid(edit rng).loops(), edit rng))
  expect_safe_simplifying(link, edit rng)
}

test "simplifying a crowded tangle keeps its invariants, and leaves nothing to do" {
  var rng = random.new(each(0..500))
  link = crowded_link(edit rng)
  expect_safe_simplifying(link, edit rng)
}

test "every corner that's left has a strand in its way, unless its loop is a triangle" {
  var rng = random.new(each(0..300))
  loops = crowded_link(edit rng).simplified().loops
  sides = sides_of(loops)
  for points in loops.filter(points => points.size > 3) {
    for at, a in points {
      (b, c) = (points[(at + 1) % points.size], points[(at + 2) % points.size])
      expect cross(minus(b, a), minus(c, a)) != Point(0, 0, 0)
      expect is_blocked([a, b, c], sides)
    }
  }
}
