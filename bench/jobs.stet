// Helpers for the benchmarks that do one job a run, so that a script can limit each job's time.
import big { Integer }
import knots { Link }
import random
import ./timing { timed }

// Returns the program's argument.
pub fn job_name() -> Text {
  [name] = Env.args() else panic("name one job")
  "{name}"
}

// A job that's named by a number is drawn at random, with that seed.
pub fn job_rng() -> random.Rng {
  random.new(job_name().to_int() else panic("there's no such job"))
}

// Times the polynomial of a link and of its diagram, and panics unless both are as expected.
pub fn measure_both_polynomials(link: Link, expected: List<Integer>) {
  Console.print("{job_name()}: {link.loops[0].size} vertices, {expected.size} coefficients")
  of_link = timed("link", () => link.alexander_polynomial(0))
  of_diagram = timed("diagram", () => link.diagram().alexander_polynomial(0))
  if of_link.coefficients != expected or of_diagram != of_link { panic("a polynomial is wrong") }
}
