// A program that uses the package. A knotted rope has a ring threaded on it.
import knots { Link, Point }

fn rope() -> List<Point> {
  corners = [
    (30, 0, 0),
    (10, 17, 10),
    (-5, 9, 0),
    (-20, 0, -10),
    (-15, -26, 0),
    (10, -17, 10),
    (10, 0, 0),
    (10, 17, -10),
    (-15, 26, 0),
    (-20, 0, 10),
    (-5, -9, 0),
    (10, -17, -10),
  ]

  corners.map(((x, y, z)) => Point(x, y, z))
}

// The rope passes through it at x = 30, as long as `left` is less than that.
fn ring(left: Int) -> List<Point> {
  [Point(left, 0, -5), Point(left, 0, 5), Point(40, 0, 5), Point(40, 0, -5)]
}

fn describe(title: Str, link: Link) {
  diagram = link.diagram()
  vertices = link.loops.sum(points => points.size)
  Console.print("{title}: {vertices} vertices, {diagram.crossings.size} crossings")
  Console.print("  linking number {diagram.linking_number(0, 1)}")
  Console.print("  {diagram.coloring_count()} colorings")
}

fn main() {
  link = Link([rope(), ring(25)])
  describe("As given", link)
  describe("Simplified", link.simplified())
  describe("With the ring reversed", link.reversed(1))
  Console.print("Verdicts: rope {link.verdict(0)}, ring {link.verdict(1)}")

  polynomial = link.alexander_polynomial(0)
  name = polynomial.matching_knot() else "no small knot"
  Console.print("The rope's polynomial is {polynomial}, which matches {name}")

  _ = Link([rope(), ring(30)]) catch refusal { Console.print("A tighter ring: {refusal}") }
}
