// Large loops and links of several shapes, for the benchmarks and the tests.
import knots { Link, Point }
import math { tau }
import random

// A smooth trefoil.
pub fn rope(size: Size) -> List<Point> { torus_knot(size, 2, 3, 1e9) }

// A rope that's coiled into a hoop, with `sides` edges to a turn.
pub fn hoop(turns: Size, twists: Int, sides: Size = 60) -> List<Point> {
  torus_knot(sides * turns, turns, twists, 1e6)
}

// It goes `turns` times round a torus's hole, and `twists` times round its thickness.
fn torus_knot(size: Size, turns: Int, twists: Int, scale: F64) -> List<Point> {
  List.filled_by(size, at => {
    t = tau * F64(at) / F64(size)
    (along, around) = (F64(turns) * t, F64(twists) * t)
    radius = 2.0 + around.cos()
    Point(
      scaled(radius * along.cos(), scale),
      scaled(radius * along.sin(), scale),
      scaled(around.sin(), scale),
    )
  })
}

fn scaled(x: F64, scale: F64 = 1e9) -> Int {
  (x * scale).round().to_int() else panic("the rope is a few units wide")
}

// Square rings, each hanging from the one before.
pub fn chain(size: Size) -> List<List<Point>> {
  List.filled_by(size, at => {
    [(-1, 0), (1, 0), (1, 4), (-1, 4)].map(((side, down)) => {
      Point(side * (at % 2), side * (1 - at % 2), -3 * at - down)
    })
  })
}

// Small rings, all threaded on one edge of a large one.
pub fn curtain(size: Size) -> List<List<Point>> {
  var loops: List<List<Point>> = [[Point(-9, 0, 0), Point(9 * size, 0, 0), Point(-9, 9 * size, 0)]]
  for at in 0..size {
    loops.push([Point(9 * at, -1, -1), Point(9 * at, 1, -1), Point(9 * at, 0, 1)])
  }

  loops
}

// A closed random walk.
pub fn polymer(size: Size, stride: Int, seed: Int = 1) -> List<Point> {
  var rng = random.new(seed)
  axes = List.filled_by(3, _ => closed_walk(edit rng, size, stride))
  List.filled_by(size, at => Point(axes[0][at], axes[1][at], axes[2][at]))
}

// It takes each of its steps in both directions, and so ends where it began.
fn closed_walk(edit rng: random.Rng, size: Size, stride: Int) -> List<Int> {
  var places = List.filled_by(size / 2, _ => rng.below(stride)).flat_map(step => [step, -step])
  rng.shuffle(edit places)
  for at in 1..places.size { places[at] += places[at - 1] }
  places
}

// A ring of random unit steps, which is kept within a radius of its start.
pub fn confined_ring(size: Size, radius: F64) -> List<Point> {
  var rng = random.new(1)
  loop {
    var points = List<Point>(), place = [0.0; 3]
    while points.size < size {
      step = [rng.normal(), rng.normal(), rng.normal()]
      var next = place
      for axis in 0..3 { next[axis] += step[axis] / length_of(step) }
      if length_of(next) > radius { continue }
      points.push(Point(scaled(place[0]), scaled(place[1]), scaled(place[2])))
      place = next
    }

    if length_of(place) < 0.5 { return points }
  }
}

fn length_of(vector: [F64]) -> F64 { vector.sum(x => x * x).sqrt() }

// Closed random walks that are packed closely together.
pub fn melt(count: Size, size: Size) -> List<List<Point>> {
  var rng = random.new(1)
  List.filled_by(count, seed => {
    Point { x, y, z } = random_point(edit rng, 12_000_000)
    polymer(size, 1_000_000, seed).map(p => Point(p.x + x, p.y + y, p.z + z))
  })
}

// Every edge spans the whole cube, so crossings grow with the square of the size.
pub fn snarl(size: Size, reach: Int) -> List<Point> {
  var rng = random.new(2)
  List.filled_by(size, _ => random_point(edit rng, reach))
}

fn random_point(edit rng: random.Rng, reach: Int) -> Point {
  Point(rng.between(-reach, reach), rng.between(-reach, reach), rng.between(-reach, reach))
}

// A rope that winds up round its own straight part, as in a noose.
pub fn noose(size: Size) -> List<Point> {
  turn = [(3, 0), (0, 3), (-3, 0), (0, -3)]
  coil = List.filled_by(size / 2, z => Point(turn[z % 4].0, turn[z % 4].1, z))
  core = List.filled_by(size / 2 + 2, at => Point(0, 0, size / 2 - at))
  coil + core
}

// A rope that winds round its own straight parts. The seed picks how, and where its list starts.
pub fn winding(size: Size, seed: Int) -> List<Point> {
  var rng = random.new(seed)
  (sides, cores, slant) = (3 + rng.below(7), 1 + 2 * rng.below(2), rng.below(2))
  height = size / (1 + cores)
  var places = List.filled_by(height, z => {
    t = tau * F64(z % sides) / F64(sides)
    (3.0 * t.cos(), 3.0 * t.sin(), z)
  })

  for core in 0..cores {
    down = List.filled_by(height + 2 + core, at => (0.3 * F64(core), 0.1, height - at))
    places.extend(if core % 2 == 0 { down } else { down.reversed() })
  }

  var points =
    places.map(((x, y, z)) => Point(scaled(x + F64(slant * z)), scaled(y), scaled(F64(z))))
  if rng.chance(0.5) { points.reverse() }
  start = rng.below(8) * points.size / 8
  points[start..] + points[..start]
}

// A flat rope that's folded back and forth, with one long edge for each fold. On a slant, every
// such edge's box overlaps most of the others.
pub fn hank(size: Size, slant: Int) -> List<Point> {
  folds = List.filled_by(size, at => ((at + 1) / 2 % 2 * size, at / 2))
  corners = folds + [(-1, size / 2), (-1, 0)]
  corners.map(((x, y)) => Point(x - slant * y, y + slant * x, 0))
}

// A rope with knots tied one after another. Each lies in a cube of that width at the origin.
pub fn row(knots: [List<Point>], width: Int) -> List<Point> {
  var points = List<Point>()
  for at, knot in knots {
    points.append(knot.map(p => Point(p.x + width * at, p.y, p.z)))
  }

  for x in [width * knots.size, 0] { points.push(Point(x, width * 4 / 5, 2 * width)) }
  points
}

// It goes from one face of a cube to the opposite one, by way of that many random points.
pub fn random_path(size: Size, width: Int, edit rng: random.Rng) -> List<Point> {
  inside =
    List.filled_by(size, _ => Point(rng.between(1, width - 2), rng.below(width), rng.below(width)))
  [Point(0, width / 2, width / 2)] + inside + [Point(width - 1, width / 2, width / 2)]
}

pub fn trefoils(count: Size) -> List<Point> {
  corners = [(8, 8, 9), (2, 2, 2), (9, 0, 3), (8, 8, 6), (1, 3, 4), (9, 5, 4), (9, 8, 9)]
  row(List.filled(count, corners.map(((x, y, z)) => Point(x, y, z))), 10)
}

// A twisted rubber band. Each strand has `sides` edges to a twist, and rises that much along each.
pub fn band(twists: Size, sides: Size = 6, rise: Int = 5_000) -> List<Point> {
  up = List.filled_by(sides * twists, at => {
    t = tau * F64(at) / F64(sides)
    Point(scaled(t.cos(), 1e4), scaled(t.sin(), 1e4), rise * at)
  })

  up + up.reversed().map(p => Point(-p.x, -p.y, p.z))
}

// A flat strand that zigzags along the x axis, and comes back just beside itself.
pub fn zigzag(length: Size) -> List<Point> {
  out = List.filled_by(length, x => Point(x, x % 2, 0))
  out + out.reversed().map(p => Point(p.x, p.y + 1, 0))
}

// Two close strands, joined at their ends, that each repeat a short random pattern on a grid. They
// may be flat, and may run on a slant.
pub fn lattice_pair(length: Size, edit rng: random.Rng) -> List<Point> {
  loop {
    (width, depth, gap) = (rng.between(2, 3), rng.between(1, 3), rng.below(3))
    slant = if rng.chance(0.5) { (0, 0) } else { (rng.below(3), rng.below(2)) }
    strands = List.filled_by(2, side => {
      pattern =
        List.filled_by(rng.between(2, 4), _ => (rng.below(width) + side * gap, rng.below(depth)))
      List.filled_by(length, x => {
        (y, z) = pattern[x % pattern.size]
        Point(x, y + slant.0 * x, z + slant.1 * x)
      })
    })

    link = Link([strands[0] + strands[1].reversed()]) catch _ { continue }
    return reoriented(link.loops[0], edit rng)
  }
}

// Swaps and mirrors a loop's axes, and picks its direction and first vertex, all at random.
pub fn reoriented(points: [Point], edit rng: random.Rng) -> List<Point> {
  var axes = [0, 1, 2]
  rng.shuffle(edit axes)
  signs = List.filled_by(3, _ => 2 * rng.below(2) - 1)
  var moved = points.map(p => {
    mirrored = [signs[0] * p.x, signs[1] * p.y, signs[2] * p.z]
    Point(mirrored[axes[0]], mirrored[axes[1]], mirrored[axes[2]])
  })

  if rng.chance(0.5) { moved.reverse() }
  start = rng.below(moved.size)
  moved[start..] + moved[..start]
}

pub fn enlarged(link: Link, factor: Int) -> Link {
  Link(link.loops.map(points => points.map(p => Point(p.x * factor, p.y * factor, p.z * factor))))
}
