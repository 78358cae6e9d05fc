// Loops that several tests use.
import knots { Point }

pub fn path(corners: [(Int, Int, Int)]) -> List<Point> {
  corners.map(((x, y, z)) => Point(x, y, z))
}

// It's counterclockwise from above.
pub fn square() -> List<Point> { path([(0, 0, 0), (4, 0, 0), (4, 4, 0), (0, 4, 0)]) }

// It goes up through the middle of the square, and comes down outside it.
pub fn hook() -> List<Point> { path([(2, 1, -1), (2, 3, 1), (8, 2, 0)]) }
