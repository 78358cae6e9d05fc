// Times simplifying a long loop on a grid to a target.
import knots { Link, Point }
import ./jobs { job_name }
import ./links { zigzag }
import ./timing { timed }

const length = 25_000
const target = 200

fn measure_target(points: List<Point>) -> List<Point> {
  Console.print("{job_name()}: {points.size} vertices")
  link = Link([points])
  timed("simplify", () => link.simplified_to(target)).loops[0]
}

fn measure_zigzag() {
  points = zigzag(length)[0]
  expected = [24_996, 25_004, 49_801].map(at => points[at]) + points[49_803..]
  if measure_target(points) != expected { panic("the wrong vertices are left") }
}

fn main() {
  match job_name() {
    "zigzag" => measure_zigzag()
    else => panic("there's no such job")
  }
}
