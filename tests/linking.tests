import knots { Link, Linking, Point, View }
import math { tau }
import random
import ./braids { Braid, distorted, random_braid, several_diagrams }
import ./hulls { cross, dot, minus }
import ./shapes { crowded_link, hook, path, square }

test "a loop that rises through a counterclockwise one has linking number 1" {
  diagram = Link([square(), hook()]).diagram()
  expect diagram.linking_number(0, 1) == 1 and diagram.linking_number(1, 0) == 1
  expect diagram.linking_numbers() == [Linking { first: 0, second: 1, number: 1 }]
}

test "the Whitehead link and the Borromean rings have no linking numbers but 0" {
  braid = each(Braid(3, [1, -2, 1, -2, 1]), Braid(3, [1, -2, 1, -2, 1, -2]))
  expect Link(braid.loops()).diagram().linking_numbers().is_empty()
}

test "loops that span every Int, and only just catch each other, are exact" {
  (low, high) = (Int.min_value(), Int.max_value())
  floor = path([(low, low, 0), (high, low, 0), (high, high, 0)])
  (x, expected) = each((1, 1), (-1, 0))
  link = Link([floor, path([(x, 0, low), (x, 0, high), (low, high, low)])])
  expect link.diagram().linking_number(0, 1) == expected
  expect link.diagram_from(View(low, high, low + 7)).linking_number(0, 1) == expected
}

test "a closed braid has the linking numbers of its word, from every view" {
  var rng = random.new(each(0..150))
  braid = random_braid(edit rng)
  link = Link(distorted(braid.loops(), edit rng))
  var expected = List<Linking>()
  for first in 0..link.loops.size {
    for second in first + 1..link.loops.size {
      number = braid.linking_number(first, second)
      if number != 0 { expected.push(Linking { first, second, number }) }
    }
  }

  for diagram in several_diagrams(link, edit rng) { expect diagram.linking_numbers() == expected }
}

test "reversing a loop flips its linking numbers and no others" {
  var rng = random.new(each(0..100))
  link = Link(random_braid(edit rng).loops())
  index = rng.below(link.loops.size)
  expected = link.diagram().linking_numbers().map(pair => {
    if [pair.first, pair.second].has(index) {
      Linking { ..pair, number: -pair.number }
    } else {
      pair
    }
  })

  expect link.reversed(index).diagram().linking_numbers() == expected
}

// Gauss's linking integral, which uses no view: the solid angle that one loop sweeps out as it's
// seen from the other, in whole spheres.
fn gauss_integral(first: [Point], second: [Point]) -> F64 {
  var total = 0.0
  for i, a in first {
    for j, c in second {
      (b, d) = (first[(i + 1) % first.size], second[(j + 1) % second.size])
      total += solid_angle(minus(a, c), minus(a, d), minus(b, d))
      total += solid_angle(minus(a, c), minus(b, d), minus(b, c))
    }
  }

  total / (2.0 * tau)
}

// The formula is Van Oosterom and Strackee's.
fn solid_angle(u: Point, v: Point, w: Point) -> F64 {
  (p, q, r) = (length(u), length(v), length(w))
  denominator = p * q * r + F64(dot(u, v)) * r + F64(dot(v, w)) * p + F64(dot(w, u)) * q
  2.0 * F64(dot(cross(u, v), w)).atan2(denominator)
}

fn length(p: Point) -> F64 { F64(dot(p, p)).sqrt() }

test "a crowded tangle's linking numbers equal Gauss's integral, from every view" {
  var rng = random.new(each(0..500))
  link = crowded_link(edit rng)
  diagrams = several_diagrams(link, edit rng)
  for first in 0..link.loops.size {
    for second in 0..first {
      integral = gauss_integral(link.loops[first], link.loops[second])
      for diagram in diagrams {
        expect (F64(diagram.linking_number(first, second)) - integral).abs() < 1e-6
      }
    }
  }
}
