// A loop's Alexander polynomial, and what can be read from it.
import big { Integer }

data Knot { name: Text, coefficients: List<Int> }

// The knots of three to seven crossings.
const small_knots: List<Knot> = [
  Knot { name: "3_1", coefficients: [1, -1, 1] },
  Knot { name: "4_1", coefficients: [-1, 3, -1] },
  Knot { name: "5_1", coefficients: [1, -1, 1, -1, 1] },
  Knot { name: "5_2", coefficients: [2, -3, 2] },
  Knot { name: "6_1", coefficients: [-2, 5, -2] },
  Knot { name: "6_2", coefficients: [-1, 3, -3, 3, -1] },
  Knot { name: "6_3", coefficients: [1, -3, 5, -3, 1] },
  Knot { name: "3_1#3_1", coefficients: [1, -2, 3, -2, 1] },
  Knot { name: "7_1", coefficients: [1, -1, 1, -1, 1, -1, 1] },
  Knot { name: "7_2", coefficients: [3, -5, 3] },
  Knot { name: "7_3", coefficients: [2, -3, 3, -3, 2] },
  Knot { name: "7_4", coefficients: [4, -7, 4] },
  Knot { name: "7_5", coefficients: [2, -4, 5, -4, 2] },
  Knot { name: "7_6", coefficients: [-1, 5, -7, 5, -1] },
  Knot { name: "7_7", coefficients: [1, -5, 9, -5, 1] },
  Knot { name: "3_1#4_1", coefficients: [-1, 4, -5, 4, -1] },
]

// The lowest power comes first, and the coefficients add up to 1.
pub type Polynomial { pub readonly coefficients: List<Integer> }
  claim has_no_zero_end(@coefficients)

pub spec fn has_no_zero_end(coefficients: [Integer]) -> Bool {
  coefficients.size == 0
    or (coefficients[0].value() != 0 and coefficients[coefficients.size - 1].value() != 0)
}

// Leaves out the coefficients before `start`.
spec fn value_at(coefficients: [Integer], t: Int, start: Int) -> Int {
  decreases max(coefficients.size - start, 0)

  lowest = coefficients.get(start) else return 0
  lowest.value() + t * value_at(coefficients, t, start + 1)
}

Polynomial is Equal

Polynomial is Shown {
  fn text(self) -> Text { @coefficients.map(n => n.decimal()).join(",") }
}

// A diagram only settles the coefficients up to their sign.
pub fn with_positive_sum(coefficients: [Integer]) -> Polynomial {
  proved require has_no_zero_end(coefficients)

  var sum = Integer.from_int(0)
  for n in coefficients { sum = sum.add(n) }
  Polynomial { coefficients: coefficients.map(n => if sum.negative { n.neg() } else { n }) }
}

pub fn is_one(polynomial: Polynomial) -> Bool {
  claim result == (polynomial.coefficients.size == 1 and polynomial.coefficients[0].value() == 1)

  polynomial.has_coefficients([1])
}

// Returns the absolute value at -1.
pub fn Polynomial.determinant(self) -> Integer {
  claim result.value() == value_at(@coefficients, -1, 0).abs()

  var value = Integer.from_int(0)
  for at, n in reverse @coefficients {
    invariant value.value() == value_at(@coefficients, -1, at)

    value = n.sub(value)
  }

  value.abs()
}

// Returns the name of the knot of three to seven crossings that has this polynomial, such as "3_1".
// A match isn't proof, since mirror images and larger knots share these polynomials.
pub fn Polynomial.matching_knot(self) -> Text? {
  claim (result is none) == every knot in small_knots { not @has_coefficients(knot.coefficients) }
  claim if result is some(name) {
    any knot in small_knots { knot.name == name and @has_coefficients(knot.coefficients) }
  }

  // Real knots have the polynomial 1 too, so it must never get a name.
  claim if @coefficients.size == 1 { result is none }

  small_knots.first_where(knot => @has_coefficients(knot.coefficients))?.name
}

fn Polynomial.has_coefficients(self, expected: [Int]) -> Bool {
  claim result
    == (@coefficients.size == expected.size
      and every at, n in expected { @coefficients[at].value() == n })

  if @coefficients.size != expected.size { return false }
  for at, n in expected {
    if @coefficients[at].to_int() != n { return false }
  }

  true
}
