// Loops that several tests use.
import knots { Link, Point, View }
import random

pub fn path(corners: [(Int, Int, Int)]) -> List<Point> {
  corners.map(((x, y, z)) => Point(x, y, z))
}

// It's counterclockwise from above.
pub fn square() -> List<Point> { path([(0, 0, 0), (4, 0, 0), (4, 4, 0), (0, 4, 0)]) }

// It goes up through the middle of the square, and comes down outside it.
pub fn hook() -> List<Point> { path([(2, 1, -1), (2, 3, 1), (8, 2, 0)]) }

pub fn trefoil() -> List<Point> {
  path([(9, 8, 8), (2, 2, 2), (3, 0, 9), (6, 8, 8), (4, 3, 1), (4, 5, 9)])
}

pub fn figure_eight() -> List<Point> {
  path([(5, 8, 6), (1, 6, 8), (3, 6, 2), (6, 9, 9), (8, 7, 2)])
    + path([(6, 2, 2), (1, 7, 7), (8, 7, 9), (2, 2, 4)])
}

// A triangle goes through the figure eight twice.
pub fn ringed_figure_eight() -> Link {
  Link([figure_eight(), path([(7, 9, 4), (1, 9, 3), (1, 2, 8)])])
}

// Gives each vertex twice, and then the first once more.
pub fn stuttered(points: [Point]) -> List<Point> {
  points.flat_map(point => [point, point]) + [points[0]]
}

// A triangle is threaded on a flat zigzag of 40 vertices, with linking number 1.
pub fn ringed_zigzag() -> Link {
  out = List.filled_by(20, x => Point(4 * x, 4 * (x % 2), 0))
  back = out.reversed().map(p => Point(p.x, p.y + 4, 0))
  Link([out + back, path([(44, 5, -1), (44, 5, 1), (44, -9, 0)])])
}

pub fn mirrored(link: Link) -> Link {
  Link(link.loops.map(points => points.map(p => Point(p.x, p.y, -p.z))))
}

// It has an edge that points straight at the viewer, which makes that view ambiguous.
pub fn sliver(x: Int, view: View) -> List<Point> {
  path([(x, 0, 0), (x + view.x, view.y, view.z), (x + 1, 0, 0)])
}

// Grows up to three loops in a grid so small that strands often line up or only just miss. The grid
// is sometimes a single plane.
pub fn crowded_link(edit rng: random.Rng) -> Link {
  (width, depth) = (3 + rng.below(5), 1 + rng.below(6))
  loop_count = 1 + rng.below(3)
  var link = Link([])
  for _ in 0..80 {
    points = List.filled_by(3, _ => Point(rng.below(width), rng.below(width), rng.below(depth)))
    var loops = link.loops
    index = rng.below(loop_count)
    if index < loops.size {
      loops[index].insert(rng.below(loops[index].size), points[0])
    } else {
      loops.push(points)
    }

    link = Link(loops) catch _ { continue }
  }

  link
}
