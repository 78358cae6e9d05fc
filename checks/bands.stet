// Checks and times the polynomial of a twisted rubber band, which isn't knotted.
import big { Integer }
import knots { Link, Point }
import random
import ../bench/jobs { run_jobs_or_seeds }
import ../bench/links { band, noose, reoriented }
import ./answers { check_both_polynomials }

const twists = 40_000

type Job = band | long

fn check_band(points: List<Point>) {
  link = Link([points])
  check_both_polynomials(link, [Integer.from_int(1)])
  if link.verdict(0) != :inconclusive { panic("the verdict is wrong") }
}

// Its strands wind round each other, or now and then just one does. It's any way round.
fn check_drawn(seed: Int) {
  var rng = random.new(seed)
  (sides, rise) = (rng.between(3, 6), rng.between(5_000, 20_000))
  points = if rng.chance(0.25) { noose(8 * twists) } else { band(twists, sides, rise) }
  check_band(reoriented(points, edit rng))
}

fn run(job: Job) {
  match job {
    :band => check_band(band(twists))
    :long => check_band(band(3 * twists, 3, 20_000))
  }
}

fn main() { run_jobs_or_seeds(Job.all, run, check_drawn) }
