// Times simplifying to a target. With the argument `all`, it adds links other than the trefoil.
import knots { Link, Point }
import ../bench/links { enlarged, noose, polymer, rope, winding }
import ../bench/timing { timed }

const target = 1_000

fn measure(name: Str, loops: [List<Point>]) {
  Console.print("{name}, {loops[0].size} vertices")
  link = Link(loops)
  simpler = timed("simplify", () => link.simplified_to(target))
  Console.print("  {simpler.loops[0].size} vertices left")
}

fn main() {
  measure("rope", [rope(1_000_000)])
  if not Env.args().any(arg => arg == "all") { return }
  measure("huge rope", enlarged(Link([rope(1_000_000)]), 1_000_000_000).loops)
  measure("noose", [noose(1_000_000)])
  measure("walk", [polymer(1_000_000, 1_000_000)])
  measure("coil", [winding(100_000, 12)])
}
