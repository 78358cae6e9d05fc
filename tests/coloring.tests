import knots { Link, Point }
import random
import ./braids { Braid, distorted, random_braid, several_diagrams }
import ./shapes { hook, square, trefoil }

fn colorings(loops: [List<Point>]) -> Int? { Link(loops).diagram().coloring_count().to_int() }

test "well-known knots and links have their published counts" {
  expect colorings([square()]) == 3
  expect colorings(Braid(2, [1, 1, 1]).loops()) == 9                      // The trefoil.
  expect colorings(Braid(3, [1, -2, 1, -2]).loops()) == 3                 // The figure eight.
  expect colorings(Braid(2, [1, 1, 1, 1, 1]).loops()) == 3                // The cinquefoil.
  expect colorings(Braid(3, [1, 1, 1, -2, -2, -2]).loops()) == 27         // The square knot.
  expect colorings(Braid(3, [1, -2, 1, -2, 1, -2, 1, -2]).loops()) == 27  // The Carrick mat, 8_18.
  expect colorings([square(), hook()]) == 3                               // The Hopf link.
  expect colorings(Braid(3, [1, -2, 1, -2, 1, -2]).loops()) == 3          // The Borromean rings.
}

test "each separate ring triples the count, beyond what an Int holds" {
  expect colorings([]) == 1
  expect "{Link(Braid(50, []).loops()).diagram().coloring_count()}" == "717897987691852588770249"
}

test "a trefoil beside its mirror image has 81 colorings, and each is still a trefoil" {
  link = Link([trefoil(), trefoil().map(p => Point(p.x + 20, p.y, -p.z))])
  expect colorings(link.loops) == 81 and link.diagram().linking_numbers().is_empty()
  expect link.alexander_polynomial(each(0, 1)).matching_knot() == "3_1"
}

test "a closed braid has the colorings of its word, from every view" {
  var rng = random.new(each(0..150))
  braid = random_braid(edit rng)
  link = Link(distorted(braid.loops(), edit rng))
  for diagram in several_diagrams(link, edit rng) {
    expect diagram.coloring_count().to_int() == braid.coloring_count()
  }
}
