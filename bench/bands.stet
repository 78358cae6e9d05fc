// Times the polynomial of a twisted rubber band, which isn't knotted.
import big { Integer }
import knots { Link, Point }
import ./jobs { job_name, job_rng, measure_both_polynomials }
import ./links { band, noose, reoriented }

const twists = 40_000

fn measure_band(points: List<Point>) {
  link = Link([points])
  measure_both_polynomials(link, [Integer.from_int(1)])
  if link.verdict(0) != :inconclusive { panic("the verdict is wrong") }
}

// Its strands wind round each other, or now and then just one does. It's any way round.
fn drawn_band() -> List<Point> {
  var rng = job_rng()
  (sides, rise) = (rng.between(3, 6), rng.between(5_000, 20_000))
  points = if rng.chance(0.25) { noose(8 * twists) } else { band(twists, sides, rise) }
  reoriented(points, edit rng)
}

fn main() {
  match job_name() {
    "band" => measure_band(band(twists))
    "long" => measure_band(band(3 * twists, 3, 20_000))
    else => measure_band(drawn_band())
  }
}
