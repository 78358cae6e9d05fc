// Checks and times the polynomials and verdicts of large loops.
import knots { Link, Point }
import ../bench/jobs { run_jobs }
import ../bench/links { polymer, rope, snarl }
import ../bench/timing { timed }

// The answer is how many coefficients the polynomial has, or how many of the loops are knotted.
table Job       | vertices: Size | answer: Int {
  rope          | 1_000_000      | 3
  short_walk    | 3_000          | 55
  medium_walk   | 10_000         | 89
  long_walk     | 30_000         | 329
  walk_verdict  | 100_000        | 1
  ring_verdicts | 300            | 630
  snarl_verdict | 1_000          | 1
}

fn walk(size: Size, seed: Int = 1) -> List<Point> { polymer(size, 1_000_000, seed) }

fn link_for(job: Job, points: List<Point>) -> Link {
  if points.size != job.vertices { panic("the loop is the wrong size") }
  Link([points])
}

fn check_polynomial(job: Job, points: List<Point>) {
  link = link_for(job, points)
  count = timed("polynomial", () => link.alexander_polynomial(0)).coefficients.size
  Console.print("  {job.vertices} vertices, {count} coefficients")
  if count != job.answer { panic("the polynomial is wrong") }
}

fn check_verdicts(job: Job, loops: [List<Point>]) {
  links = loops.map(points => link_for(job, points))
  count = timed("verdicts", () => links.count(link => link.verdict(0) == :knotted))
  Console.print("  {job.vertices} vertices, {count} of {links.size} knotted")
  if count != job.answer { panic("a verdict is wrong") }
}

fn run(job: Job) {
  size = job.vertices
  match job {
    :rope => check_polynomial(job, rope(size))
    :short_walk | :medium_walk | :long_walk => check_polynomial(job, walk(size))
    :walk_verdict => check_verdicts(job, [walk(size)])
    :ring_verdicts => check_verdicts(job, List.filled_by(1_000, seed => walk(size, seed)))
    :snarl_verdict => check_verdicts(job, [snarl(size, 1_000_000)])
  }
}

fn main() { run_jobs(Job.all, run) }
