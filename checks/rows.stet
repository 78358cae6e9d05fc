// Checks and times the polynomial of a row of knots, which is the product of theirs.
import big { Integer }
import knots { Link, Point }
import random
import ../bench/jobs { run_jobs_or_seeds }
import ../bench/links { random_path, reoriented, row, trefoils }
import ./answers { check_both_polynomials }

const count = 130
const width = 1_000_000

type Job = trefoils | reversed | swapped | mirrored | restarted

fn product(factors: [List<Integer>]) -> List<Integer> {
  var total: List<Integer> = [Integer.from_int(1)]
  for factor in factors {
    var sums = List.filled(total.size + factor.size - 1, Integer.from_int(0))
    for i, a in total {
      for j, b in factor { sums[i + j] = sums[i + j].add(a.mul(b)) }
    }

    total = sums
  }

  total
}

fn check_trefoils(points: List<Point>) {
  one_trefoil = [1, -1, 1].map(n => Integer.from_int(n))
  check_both_polynomials(Link([points]), product(List.filled(count, one_trefoil)))
}

fn random_knotted_path(edit rng: random.Rng) -> List<Point> {
  loop {
    knot = random_path(16, width, edit rng)
    if coefficients_of(knot).size > 1 { return knot }
  }
}

fn coefficients_of(knot: List<Point>) -> List<Integer> {
  Link([row([knot], width)]).alexander_polynomial(0).coefficients
}

// Either the trefoils or a few random knots in turn, any way round.
fn check_drawn(seed: Int) {
  var rng = random.new(seed)
  if rng.chance(0.5) { return check_trefoils(reoriented(trefoils(count), edit rng)) }

  kinds = List.filled_by(1 + rng.below(3), _ => random_knotted_path(edit rng))
  knots = List.filled_by(count, at => kinds[at % kinds.size])
  link = Link([reoriented(row(knots, width), edit rng)])
  check_both_polynomials(link, product(knots.map(knot => coefficients_of(knot))))
}

fn run(job: Job) {
  points = trefoils(count)
  match job {
    :trefoils => check_trefoils(points)
    :reversed => check_trefoils(points.reversed())
    :swapped => check_trefoils(points.map(p => Point(p.z, p.y, p.x)))
    :mirrored => check_trefoils(points.map(p => Point(p.x, -p.y, p.z)))
    :restarted => check_trefoils(points[456..] + points[..456])
  }
}

fn main() { run_jobs_or_seeds(Job.all, run, check_drawn) }
