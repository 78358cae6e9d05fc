// Checks and times the polynomial of a twisted rubber band, which isn't knotted.
import big { Integer }
import knots { Link, Point }
import ../bench/jobs { job_name, job_rng }
import ../bench/links { band, noose, reoriented }
import ./answers { check_both_polynomials }

const twists = 40_000

fn check_band(points: List<Point>) {
  link = Link([points])
  check_both_polynomials(link, [Integer.from_int(1)])
  if link.verdict(0) != :inconclusive { panic("the verdict is wrong") }
}

// Its strands wind round each other, or now and then just one does. It's any way round.
fn drawn_band() -> List<Point> {
  var rng = job_rng()
  (sides, rise) = (rng.between(3, 6), rng.between(5_000, 20_000))
  points = if rng.chance(0.25) { noose(8 * twists) } else { band(twists, sides, rise) }
  reoriented(points, edit rng)
}

fn main() {
  match job_name() {
    "band" => check_band(band(twists))
    "long" => check_band(band(3 * twists, 3, 20_000))
    else => check_band(drawn_band())
  }
}
