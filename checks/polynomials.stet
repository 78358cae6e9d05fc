// Times polynomials and verdicts. With the argument `all`, it adds one that takes much longer.
import knots { Link }
import ../bench/links { polymer, rope, snarl }
import ../bench/timing { timed }

fn walk(size: Size, seed: Int = 1) -> Link { Link([polymer(size, 1_000_000, seed)]) }

fn measure_polynomial(name: Str, link: Link) {
  Console.print("{name}, {link.loops[0].size} vertices")
  polynomial = timed("polynomial", () => link.alexander_polynomial(0))
  Console.print("  {polynomial.coefficients.size} coefficients")
}

fn measure_verdicts(name: Str, links: [Link]) {
  Console.print("{name}, {links[0].loops[0].size} vertices")
  count = timed("verdicts", () => links.count(link => link.verdict(0) == :knotted))
  Console.print("  {count} of {links.size} knotted")
}

fn main() {
  measure_polynomial("rope", Link([rope(1_000_000)]))
  measure_polynomial("walk", walk(3_000))
  measure_verdicts("walk", [walk(100_000)])
  measure_verdicts("rings", List.filled_by(1_000, seed => walk(300, seed)))
  measure_verdicts("snarl", [Link([snarl(1_000, 1_000_000)])])
  measure_polynomial("walk", walk(10_000))
  if Env.args().any(arg => arg == "all") { measure_polynomial("walk", walk(30_000)) }
}
