// Times the polynomial of a twisted rubber band, which isn't knotted.
import big { Integer }
import knots { Link, Point }
import ./jobs { job_name, measure_both_polynomials }
import ./links { band }

const twists = 40_000

fn measure_band(points: List<Point>) {
  link = Link([points])
  measure_both_polynomials(link, [Integer.from_int(1)])
  if link.verdict(0) != :inconclusive { panic("the verdict is wrong") }
}

fn main() {
  if job_name() != "band" { panic("there's no such job") }
  measure_band(band(twists)[0])
}
