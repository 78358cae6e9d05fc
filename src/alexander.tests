import knots { Link }
import random
import ../tests/braids { random_one_loop_braid }

// Every polynomial is 1 at 1, so that sample leaves the whole question to the exact polynomial.
test "whether a polynomial is 1 doesn't depend on where it's sampled" {
  var rng = random.new(each(0..100))
  braid = random_one_loop_braid(edit rng, 2 + rng.below(4), rng.below(12))
  diagram = Link(braid.loops()).diagram()
  for sample in [1, -1, 2, usual_sample] {
    answer = polynomial_is_one(diagram.passes[0], diagram.crossings, sample)
    expect answer == (braid.coefficients().size == 1)
  }
}
