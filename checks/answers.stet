// What this folder's programs share. Each of their jobs is timed, and panics at a wrong answer.
import big { Integer }
import knots { Link }
import ../bench/timing { timed }

// Times the polynomial of a link and of its diagram, and panics unless both are as expected.
pub fn check_both_polynomials(link: Link, expected: List<Integer>) {
  Console.print("  {link.loops[0].size} vertices, {expected.size} coefficients")
  of_link = timed("link", () => link.alexander_polynomial(0))
  of_diagram = timed("diagram", () => link.diagram().alexander_polynomial(0))
  if of_link.coefficients != expected or of_diagram != of_link { panic("a polynomial is wrong") }
}
