// Times each call on large links. No script runs this.
import knots { Link, Point }
import ./jobs { run_jobs }
import ./links { chain, curtain, hank, noose, polymer, rope, snarl }
import ./timing { timed }

type Job = rope | noose | chain | curtain | polymer | huge_polymer | snarl | hank | slanted_hank

fn measure(loops: [List<Point>]) {
  Console.print("  {loops.sum(points => points.size)} vertices")
  link = timed("check", () => Link(loops))
  simpler = timed("simplify", () => link.simplified())
  diagram = timed("diagram", () => link.diagram())
  count = timed("colorings", () => diagram.coloring_count())
  kept = simpler.loops.sum(points => points.size)
  Console.print("  {diagram.crossings.size} crossings, and {kept} vertices after simplifying")

  after = simpler.diagram()
  if after.coloring_count() != count or after.linking_numbers() != diagram.linking_numbers() {
    panic("simplifying changed an invariant")
  }
}

fn run(job: Job) {
  match job {
    :rope => measure([rope(1_000_000)])
    :noose => measure([noose(1_000_000)])
    :chain => measure(chain(100_000))
    :curtain => measure(curtain(100_000))
    :polymer => measure([polymer(1_000_000, 1_000_000)])
    :huge_polymer => measure([polymer(100_000, 1 << 50)])
    :snarl => measure([snarl(1_000, 1_000_000)])
    :hank => measure([hank(10_000, 0)])
    :slanted_hank => measure([hank(10_000, 1)])
  }
}

fn main() { run_jobs(Job.all, run) }
