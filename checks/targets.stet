// Checks and times simplifying large loops to a target.
import knots { Link }
import ../bench/jobs { run_jobs }
import ../bench/links { enlarged, noose, polymer, rope, winding }
import ../bench/timing { timed }

const target = 1_000

type Job = rope | huge_rope | noose | walk | coil

fn check_target(link: Link, expected: Int) {
  left = timed("simplify", () => link.simplified_to(target)).loops[0].size
  Console.print("  {left} of {link.loops[0].size} vertices left")
  if left != expected { panic("the wrong number of vertices is left") }
}

fn run(job: Job) {
  match job {
    :rope => check_target(Link([rope(1_000_000)]), target)
    :huge_rope => check_target(enlarged(Link([rope(1_000_000)]), 1_000_000_000), target)
    :noose => check_target(Link([noose(1_000_000)]), target)
    :walk => check_target(Link([polymer(1_000_000, 1_000_000)]), 42_680)
    :coil => check_target(Link([winding(100_000, 12)]), target)
  }
}

fn main() { run_jobs(Job.all, run) }
