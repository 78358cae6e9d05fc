// A loop's Alexander polynomial, and what can be read from it.
import big { Integer }

// The lowest power comes first, and the coefficients add up to 1.
pub type Polynomial { pub readonly coefficients: List<Integer> }

Polynomial is Equal

Polynomial is Shown {
  fn text(self) -> Text { @coefficients.map(n => n.decimal()).join(",") }
}

// A diagram only settles the coefficients up to their sign.
pub fn with_positive_sum(coefficients: [Integer]) -> Polynomial {
  var sum = Integer.from_int(0)
  for n in coefficients { sum = sum.add(n) }
  Polynomial { coefficients: coefficients.map(n => if sum.negative { n.neg() } else { n }) }
}
