// Checks and times simplifying a long loop on a grid to a target.
import knots { Link, Point }
import random
import ../bench/jobs { run_jobs_or_seeds }
import ../bench/links { lattice_pair, zigzag }
import ../bench/timing { timed }

const length = 25_000
const target = 200

type Job = zigzag | saw

fn cut_down(points: List<Point>) -> List<Point> {
  Console.print("  {points.size} vertices")
  link = Link([points])
  timed("simplify", () => link.simplified_to(target)).loops[0]
}

fn check_zigzag() {
  points = zigzag(length)
  expected = [24_996, 25_004, 49_801].map(at => points[at]) + points[49_803..]
  if cut_down(points) != expected { panic("the wrong vertices are left") }
}

// A zigzag that comes back by one long edge.
fn check_saw() {
  points = zigzag(length)[length..] + [Point(length, 0, 0)]
  if cut_down(points.reversed()).size != target { panic("the target was missed") }
}

// Some of these are knotted all along, and so stay over the target.
fn check_drawn(seed: Int) {
  var rng = random.new(seed)
  left = cut_down(lattice_pair(length, edit rng))
  is_stuck = Link([left]).simplified().loops == [left]
  if left.size != target and not is_stuck { panic("the target was missed") }
}

fn run(job: Job) {
  match job {
    :zigzag => check_zigzag()
    :saw => check_saw()
  }
}

fn main() { run_jobs_or_seeds(Job.all, run, check_drawn) }
