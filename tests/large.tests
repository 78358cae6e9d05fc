import knots { Link, Point, View }
import random
import ../bench/links { chain, curtain, noose, polymer, rope, snarl }
import ./shapes { mirrored, sliver }

test "a long rope in a trefoil comes down to a few vertices, and is knotted" {
  link = Link([rope(50_000)])
  expect 6 <= link.simplified().loops[0].size <= 12
  expect link.verdict(0) == :knotted
  expect link.alexander_polynomial(0).matching_knot() == "3_1"
}

test "a long rope comes down to its target, or as near as it can, and is still a trefoil" {
  link = Link([rope(10_000)])
  (coarse, coarsest) = (link.simplified_to(200), link.simplified_to(3))
  expect coarse.loops[0].size == 200 and 6 <= coarsest.loops[0].size <= 12
  expect coarse.alexander_polynomial(0).matching_knot() == "3_1"
  expect coarsest.alexander_polynomial(0).matching_knot() == "3_1"
}

test "each ring of a hanging chain is linked to its neighbors, and crosses few others" {
  diagram = Link(chain(10_000)).diagram()
  pairs = diagram.linking_numbers().map(pair => (pair.first, pair.second, pair.number.abs()))
  expect pairs == List.filled_by(9_999, at => (at, at + 1, 1))
  expect diagram.crossings.size < 100_000
}

test "every ring of a curtain is linked to the rail alone" {
  diagram = Link(curtain(10_000)).diagram()
  pairs = diagram.linking_numbers().map(pair => (pair.first, pair.second, pair.number))
  expect pairs == List.filled_by(10_000, at => (0, at + 1, 1))
  expect diagram.coloring_count().to_int() == 3
}

test "simplifying a large random knot keeps its colorings" {
  link = Link([if each(true, false) { polymer(30_000, 1_000_000) } else { snarl(200, 1 << 61) }])
  expect link.simplified().diagram().coloring_count() == link.diagram().coloring_count()
}

test "a random walk has the same polynomial before it's simplified, and in a mirror" {
  link = Link([polymer(3_000, 1_000_000, each(1..=3))])
  polynomial = link.alexander_polynomial(0)
  expect polynomial.coefficients.size > 20 and link.verdict(0) == :knotted
  expect mirrored(link).diagram().alexander_polynomial(0) == polynomial
}

test "a verdict doesn't wait for a huge polynomial, even if colorings show nothing" {
  link = Link([snarl(301, 1_000_000)])
  expect link.diagram().coloring_count().to_int() == 3 and link.verdict(0) == :knotted
}

test "thousands of crossings that tie no knot leave the polynomial 1" {
  diagram = Link([noose(10_000)]).diagram()
  expect diagram.crossings.size > 5_000 and "{diagram.alexander_polynomial(0)}" == "1"
}

test "a long noose unwinds within a test's time limit" {
  expect Link([noose(40_000)]).simplified().loops[0].size == 3
}

test "a link that's built to spoil a series of views is drawn within a test's time limit" {
  var rng = random.new(0), grid = 1 << 16, loops = List<List<Point>>()
  for at in 0..200 {
    view = View(grid + rng.below(grid), 3 * grid + rng.below(grid), 7 * grid + rng.below(grid))
    loops.push(sliver(-10 * at, view))
    grid = min(4 * grid, 1 << 60)
  }

  expect Link(loops).diagram().linking_numbers().is_empty()
}
