// Times the jobs that README.md warns are slow. They take minutes, and no script runs them.
import knots { Link, Point }
import random
import ./jobs { run_jobs }
import ./links { band, confined_ring, hoop, melt, polymer, random_path, reoriented, row, winding }
import ./timing { timed }

type Job = ring | melt | row | hoop | upright | band | wound | coil | doubled

fn measure_link(link: Link) {
  verdict = timed("verdict", () => link.verdict(0))
  polynomial = timed("polynomial", () => link.alexander_polynomial(0))
  Console.print("  {verdict}, {polynomial.coefficients.size} coefficients")
}

fn measure_diagram(link: Link) {
  diagram = timed("diagram", () => link.diagram())
  polynomial = timed("polynomial", () => diagram.alexander_polynomial(0))
  Console.print("  {diagram.crossings.size} crossings, {polynomial.coefficients.size} coefficients")
}

fn measure_colorings(link: Link) {
  diagram = timed("diagram", () => link.diagram())
  Console.print("  {diagram.crossings.size} crossings")
  Console.print("  {timed("colorings", () => diagram.coloring_count())} colorings")
}

fn measure_target(link: Link, target: Int) {
  simpler = timed("simplify", () => link.simplified_to(target))
  Console.print("  {simpler.loops[0].size} vertices left")
}

// Two strands that repeat on a grid, of which the second winds round the first.
fn wound_pair() -> Link {
  (inner, outer) = ([(2, 2), (3, 1)], [(2, 0), (2, 2), (4, 2), (5, 1)])
  out = List.filled_by(25_000, x => Point(x, inner[x % 2].0, inner[x % 2].1))
  back = List.filled_by(25_000, x => Point(x, outer[x % 4].0, outer[x % 4].1))
  Link([out + back.reversed()])
}

// It follows a random walk and comes back close beside it, so it's tangled but not knotted.
fn doubled_walk() -> Link {
  out = polymer(300_000, 1_000_000)
  Link([out + out.reversed().map(p => Point(p.x + 3, p.y + 2, p.z + 1))])
}

fn row_of_large_knots() -> Link {
  var rng = random.new(4)
  knots = List.filled(130, random_path(30, 1_000_000, edit rng))
  Link([reoriented(row(knots, 1_000_000), edit rng)])
}

fn run(job: Job) {
  match job {
    :ring => measure_link(Link([confined_ring(3_000, 6.0)]))
    :melt => measure_colorings(Link(melt(1_000, 100)))
    :row => measure_link(row_of_large_knots())
    :hoop => measure_link(Link([hoop(401, 2)]).simplified())
    :upright => measure_link(Link([hoop(1_001, 2).map(p => Point(p.x, p.z, p.y))]))
    :band => measure_diagram(Link([band(40_000, 6, 1_500)]))
    :wound => measure_target(wound_pair(), 200)
    :coil => measure_target(Link([winding(400_000, 12)]), 1_000)
    :doubled => measure_link(doubled_walk())
  }
}

fn main() { run_jobs(Job.all, run) }
