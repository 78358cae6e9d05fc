// Times simplifying a long loop on a grid to a target.
import knots { Link, Point }
import ./jobs { job_name, job_rng }
import ./links { lattice_pair, zigzag }
import ./timing { timed }

const length = 25_000
const target = 200

fn measure_target(points: List<Point>) -> List<Point> {
  Console.print("{job_name()}: {points.size} vertices")
  link = Link([points])
  timed("simplify", () => link.simplified_to(target)).loops[0]
}

fn measure_zigzag() {
  points = zigzag(length)
  expected = [24_996, 25_004, 49_801].map(at => points[at]) + points[49_803..]
  if measure_target(points) != expected { panic("the wrong vertices are left") }
}

// A zigzag that comes back by one long edge.
fn measure_saw() {
  points = zigzag(length)[length..] + [Point(length, 0, 0)]
  if measure_target(points.reversed()).size != target { panic("the target was missed") }
}

// Some of these are knotted all along, and so stay over the target.
fn measure_drawn() {
  var rng = job_rng()
  left = measure_target(lattice_pair(length, edit rng))
  is_stuck = Link([left]).simplified().loops == [left]
  if left.size != target and not is_stuck { panic("the target was missed") }
}

fn main() {
  match job_name() {
    "zigzag" => measure_zigzag()
    "saw" => measure_saw()
    else => measure_drawn()
  }
}
