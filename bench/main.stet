// Times each call on large links.
import knots { Link, Point }
import ./links { chain, curtain, hank, noose, polymer, rope, snarl }
import ./timing { timed }

fn measure(name: Str, loops: [List<Point>]) {
  Console.print("{name}, {loops.sum(points => points.size)} vertices")
  link = timed("check", () => Link(loops))
  simpler = timed("simplify", () => link.simplified())
  diagram = timed("diagram", () => link.diagram())
  count = timed("colorings", () => diagram.coloring_count())
  kept = simpler.loops.sum(points => points.size)
  Console.print("  {diagram.crossings.size} crossings, and {kept} vertices after simplifying")

  after = simpler.diagram()
  if after.coloring_count() != count or after.linking_numbers() != diagram.linking_numbers() {
    panic("simplifying changed an invariant")
  }
}

fn main() {
  measure("rope", [rope(1_000_000)])
  measure("noose", [noose(1_000_000)])
  measure("chain", chain(100_000))
  measure("curtain", curtain(100_000))
  measure("polymer", [polymer(1_000_000, 1_000_000)])
  measure("polymer with huge steps", [polymer(100_000, 1 << 50)])
  measure("snarl", [snarl(1_000, 1_000_000)])
  measure("hank", [hank(10_000, 0)])
  measure("slanted hank", [hank(10_000, 1)])
}
