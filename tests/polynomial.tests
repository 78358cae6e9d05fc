import big { Integer }
import knots { Link, Point, Polynomial }
import random
import sim
import tasks { StopReport }
import ../bench/links { enlarged, hoop, snarl, trefoils }
import ./braids { Braid, distorted, random_braid, random_one_loop_braid, several_diagrams }
import ./shapes {
  crowded_link, figure_eight, mirrored, path, ringed_figure_eight, stuttered, trefoil,
}

fn polynomial_of(loops: [List<Point>]) -> Polynomial { Link(loops).alexander_polynomial(0) }

fn expect_knot(link: Link, index: Int, coefficients: Str, determinant: Int, name: Text?) {
  polynomial = link.alexander_polynomial(index)
  expect "{polynomial}" == coefficients
  expect polynomial.determinant().to_int() == determinant and polynomial.matching_knot() == name
  expect (link.verdict(index) == :knotted) == (coefficients != "1")
}

test "a trefoil is the same when it's reversed, mirrored or enlarged" {
  link = Link([trefoil()])
  huge = enlarged(link, 10.pow(18))
  expect_knot(each(link, link.reversed(0), mirrored(link), huge), 0, "1,-1,1", 3, "3_1")
}

test "a figure eight is told from a circle, though it has only three colorings" {
  link = Link([figure_eight()])
  expect_knot(link, 0, "-1,3,-1", 5, "4_1")
  expect link.diagram().coloring_count().to_int() == 3
}

test "a ring through a figure eight changes neither's polynomial" {
  link = ringed_figure_eight()
  expect_knot(link, 0, "-1,3,-1", 5, "4_1")
  expect_knot(link, 1, "1", 1, none)

  var rng = random.new(each(0..20))
  for diagram in several_diagrams(link, edit rng) {
    expect diagram.linking_number(0, 1) == 2 and diagram.coloring_count().to_int() == 9
    expect diagram.alexander_polynomial(0) == link.alexander_polynomial(0)
    expect diagram.alexander_polynomial(1) == link.alexander_polynomial(1)
  }
}

test "the (3, 5) torus knot keeps the zeros inside its polynomial" {
  link = Link(Braid(3, List.filled_by(10, at => 1 + at % 2)).loops())
  expect_knot(link, 0, "1,-1,0,1,-1,1,0,-1,1", 1, none)
}

test "a hoop with repeats, listed after another loop, is the (41, 2) torus knot" {
  triangle = path([(10_000_000, 0, 0), (10_000_005, 0, 0), (10_000_000, 5, 1)])
  link = Link([triangle, stuttered(hoop(41, 2))])
  expect_knot(link, 1, "1" + ",-1,1".repeat(20), 41, none)
  expect link.diagram().alexander_polynomial(1) == link.alexander_polynomial(1)
  expect link.verdict(0) == :inconclusive
}

test "Conway's knot has the polynomial of a circle" {
  expect_knot(Link(Braid(4, [2, 2, 2, 1, -3, -2, -2, 1, -2, 1, -3]).loops()), 0, "1", 1, none)
}

test "two trefoils share their polynomial with a knot of eight crossings" {
  granny = Braid(3, [1, 1, 1, 2, 2, 2]).loops()
  other = Braid(3, [1, 1, 1, -2, -1, -1, -1, -2]).loops()
  expect polynomial_of(granny) == polynomial_of(other)
  expect polynomial_of(granny) != polynomial_of([trefoil()])
  expect_knot(Link(each(granny, other)), 0, "1,-2,3,-2,1", 9, "3_1#3_1")
}

test "a row of two trefoils has the square of one's polynomial" {
  expect_knot(Link([trefoils(2)]), 0, "1,-2,3,-2,1", 9, "3_1#3_1")
}

test "thirty figure eights have coefficients beyond what an Int holds" {
  word = List.filled_by(30, at => 2 * at + 1).flat_map(n => [n, -n - 1, n, -n - 1])
  link = Link(Braid(61, word).loops())
  polynomial = link.alexander_polynomial(0)
  expect polynomial == link.diagram().alexander_polynomial(0)
  expect polynomial.coefficients.size == 61 and "{polynomial}".starts_with("1,-90,3945,")
  expect "{polynomial.coefficients[30]}" == "107038120823055828549"
  expect "{polynomial.determinant()}" == "931322574615478515625"
  expect polynomial.matching_knot() is none and link.verdict(0) == :knotted
}

test "each knot of three to seven crossings is matched, from its published braid" {
  words: List<(Text, List<Int>)> = [
    ("3_1", [1, 1, 1]),
    ("4_1", [1, -2, 1, -2]),
    ("5_1", [1, 1, 1, 1, 1]),
    ("5_2", [1, 1, 1, 2, -1, 2]),
    ("6_1", [1, 1, 2, -1, -3, 2, -3]),
    ("6_2", [1, 1, 1, -2, 1, -2]),
    ("6_3", [1, 1, -2, 1, -2, -2]),
    ("3_1#3_1", [1, 1, 1, -2, -2, -2]),
    ("7_1", [1, 1, 1, 1, 1, 1, 1]),
    ("7_2", [1, 1, 1, 2, -1, 2, 3, -2, 3]),
    ("7_3", [1, 1, 1, 1, 1, 2, -1, 2]),
    ("7_4", [1, 1, 2, -1, 2, 2, 3, -2, 3]),
    ("7_5", [1, 1, 1, 1, 2, -1, 2, 2]),
    ("7_6", [1, 1, -2, 1, 3, -2, 3]),
    ("7_7", [1, -2, 1, -2, 3, -2, 3]),
    ("3_1#4_1", [1, 1, 1, 2, -3, 2, -3]),
  ]

  for (name, word) in words {
    lanes = Set.of(word.map(n => n.abs())).size + 1
    expect polynomial_of(Braid(lanes, word).loops()).matching_knot() == name
  }

  // The polynomial of 9_1 begins with those of 3_1, 5_1 and 7_1.
  expect polynomial_of(Braid(2, [1; 9]).loops()).matching_knot() is none
}

test "a closed braid has the polynomial of its word, from every view" {
  var rng = random.new(each(0..120))
  braid = random_one_loop_braid(edit rng, 2 + rng.below(5), [4, 12, 12, 60][rng.below(4)])
  link = Link(distorted(braid.loops(), edit rng))
  expected = braid.coefficients()
  expect link.alexander_polynomial(0).coefficients == expected
  for diagram in several_diagrams(link, edit rng) {
    expect diagram.alexander_polynomial(0).coefficients == expected
  }
}

fn expect_invariant(link: Link, edit rng: random.Rng) {
  diagrams = several_diagrams(link, edit rng)
  for index, points in link.loops {
    alone = polynomial_of([points])
    for diagram in diagrams { expect diagram.alexander_polynomial(index) == alone }
    for changed in [link, link.simplified(), link.reversed(index), mirrored(link)] {
      expect changed.alexander_polynomial(index) == alone
      expect (changed.verdict(index) == :knotted) == ("{alone}" != "1")
    }

    colorings = Link([points]).diagram().coloring_count()
    thirds = alone.determinant().div_rem_floor(Integer.from_int(3))
    expect thirds?.remainder.is_zero() == (colorings.to_int() != 3)

    var sum = Integer.from_int(0)
    for n in alone.coefficients { sum = sum.add(n) }
    expect sum.to_int() == 1
    expect alone.coefficients == alone.coefficients.reversed()
      and not alone.coefficients[0].is_zero()
  }
}

test "a polynomial ignores the view, simplifying, reversing, mirroring and other loops" {
  var rng = random.new(each(0..100))
  link = if each(true, false) {
    crowded_link(edit rng)
  } else {
    Link(distorted(random_braid(edit rng).loops(), edit rng))
  }

  expect_invariant(link, edit rng)
}

test "so do those of two snarls that are tangled together" {
  var rng = random.new(0)
  size = each(10, 15, 20, 25, 30, 40)
  points = snarl(2 * size, 1_000_000)
  expect_invariant(Link([points[..size], points[size..]]), edit rng)
}

test "a loop index that's out of range panics" {
  link = ringed_figure_eight()
  index = each(-1, 2)
  sim.allow_panics(2)
  expect tasks.isolated(() => link.alexander_polynomial(index)) fails StopReport { .. }
  expect tasks.isolated(() => link.diagram().alexander_polynomial(index)) fails StopReport { .. }
}
