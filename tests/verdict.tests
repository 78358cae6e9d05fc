import knots { Link }
import random
import ./braids { Braid, distorted, random_braid }
import ./shapes { square }

test "a trefoil and a figure eight are knotted, and a circle is inconclusive" {
  expect Link(Braid(2, [1, 1, 1]).loops()).verdict(0) == :knotted
  expect Link(Braid(3, [1, -2, 1, -2]).loops()).verdict(0) == :knotted
  expect Link([square()]).verdict(0) == :inconclusive
}

test "a loop with more than nine colorings is knotted too" {
  square_knot = Braid(3, [1, 1, 1, -2, -2, -2])
  expect Link(square_knot.loops()).verdict(0) == :knotted

  // Forty trefoils in a row have more colorings than an Int holds.
  trefoils = Link(Braid(41, List.filled_by(120, at => 1 + at / 3)).loops())
  expect "{trefoils.diagram().coloring_count()}" == "36472996377170786403"
  expect trefoils.verdict(0) == :knotted
}

test "a braid that closes into one loop is knotted exactly when its polynomial isn't 1" {
  var rng = random.new(each(0..150))
  var braid = random_braid(edit rng)
  while braid.loops().size > 1 { braid = random_braid(edit rng) }
  verdict = Link(distorted(braid.loops(), edit rng)).verdict(0)
  expect (verdict == :knotted) == (braid.coefficients().size > 1)
  expect verdict == :knotted or braid.coloring_count() == 3
}

test "a circle isn't called knotted because of another loop" {
  // Two circles that wind round each other three times have nine colorings between them.
  wound = Link(Braid(2, [1, 1, 1, 1, 1, 1]).loops())
  expect wound.diagram().coloring_count().to_int() == 9
  expect wound.verdict(each(0, 1)) == :inconclusive

  ringed_trefoil = Link(Braid(3, [1, 1, 1, 2, 2]).loops())
  expect ringed_trefoil.verdict(0) == :knotted and ringed_trefoil.verdict(1) == :inconclusive
}

test "among many loops, just the knotted one is called knotted" {
  knotted = each(0..6)
  link = Link(Braid(7, List.filled(3, knotted + 1)).loops())
  for index in 0..6 {
    expect (link.verdict(index) == :knotted) == (index == knotted)
  }
}
