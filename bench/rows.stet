// Times the polynomial of a row of knots, which is the product of theirs.
import big { Integer }
import knots { Link, Point }
import ./jobs { job_name, measure_both_polynomials }
import ./links { trefoils }

const count = 130

fn product(factors: [List<Integer>]) -> List<Integer> {
  var total: List<Integer> = [Integer.from_int(1)]
  for factor in factors {
    var sums = List.filled(total.size + factor.size - 1, Integer.from_int(0))
    for i, a in total {
      for j, b in factor { sums[i + j] = sums[i + j].add(a.mul(b)) }
    }

    total = sums
  }

  total
}

fn measure_trefoils(points: List<Point>) {
  one_trefoil = [1, -1, 1].map(n => Integer.from_int(n))
  measure_both_polynomials(Link([points]), product(List.filled(count, one_trefoil)))
}

fn main() {
  points = trefoils(count)[0]
  match job_name() {
    "trefoils" => measure_trefoils(points)
    "reversed" => measure_trefoils(points.reversed())
    "swapped" => measure_trefoils(points.map(p => Point(p.z, p.y, p.x)))
    "mirrored" => measure_trefoils(points.map(p => Point(p.x, -p.y, p.z)))
    "restarted" => measure_trefoils(points[456..] + points[..456])
    else => panic("there's no such job")
  }
}
