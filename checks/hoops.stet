// Checks and times the polynomial and the verdict of a hoop, which is a torus knot.
import big { Integer }
import knots { Link }
import random
import ../bench/jobs { run_jobs_or_seeds }
import ../bench/links { hoop, reoriented }
import ../bench/timing { timed }
import ./answers { check_both_polynomials }

type Job = long | twisted | verdict

// It's 1 - t times the sum of the powers of t that can be made by adding up turns and twists.
fn torus_coefficients(turns: Int, twists: Int) -> List<Integer> {
  var is_made: List<Bool> = [true]
  for power in 1..=(turns - 1) * (twists - 1) {
    is_made.push(is_made.get(power - turns) == true or is_made.get(power - twists) == true)
  }

  List.filled_by(is_made.size, power => {
    Integer.from_int(Int(is_made[power]) - Int(is_made.get(power - 1) == true))
  })
}

// With an even number of twists, the determinant is the number of turns.
fn check_hoop(turns: Size, twists: Int) {
  link = Link([hoop(turns, twists)])
  check_both_polynomials(link, torus_coefficients(turns, twists))
  if link.alexander_polynomial(0).determinant().to_int() != turns {
    panic("the determinant is wrong")
  }

  if link.verdict(0) != :knotted { panic("the verdict is wrong") }
}

fn check_verdict(turns: Size) {
  link = Link([hoop(turns, 2)])
  Console.print("  {link.loops[0].size} vertices")
  if timed("verdict", () => link.verdict(0)) != :knotted { panic("the verdict is wrong") }
}

// Its turns are coarse or smooth, and it's any way round.
fn check_drawn(seed: Int) {
  var rng = random.new(seed)
  twists = rng.between(2, 6)
  turns = rng.between(300, 400) / twists * twists + 1
  points = hoop(turns, twists, [12, 30, 60, 200][rng.below(4)])
  check_both_polynomials(Link([reoriented(points, edit rng)]), torus_coefficients(turns, twists))
}

fn run(job: Job) {
  match job {
    :long => check_hoop(401, 2)
    :twisted => check_hoop(101, 30)
    :verdict => check_verdict(1_001)
  }
}

fn main() { run_jobs_or_seeds(Job.all, run, check_drawn) }
