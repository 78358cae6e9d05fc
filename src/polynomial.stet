// A loop's Alexander polynomial, and what can be read from it.
import big { Integer }

data Knot { name: Text, coefficients: List<Int> }

// The knots of three to seven crossings.
const small_knots: List<Knot> = [
  Knot { name: "3_1", coefficients: [1, -1, 1] },
  Knot { name: "4_1", coefficients: [-1, 3, -1] },
  Knot { name: "5_1", coefficients: [1, -1, 1, -1, 1] },
  Knot { name: "5_2", coefficients: [2, -3, 2] },
  Knot { name: "6_1", coefficients: [-2, 5, -2] },
  Knot { name: "6_2", coefficients: [-1, 3, -3, 3, -1] },
  Knot { name: "6_3", coefficients: [1, -3, 5, -3, 1] },
  Knot { name: "3_1#3_1", coefficients: [1, -2, 3, -2, 1] },
  Knot { name: "7_1", coefficients: [1, -1, 1, -1, 1, -1, 1] },
  Knot { name: "7_2", coefficients: [3, -5, 3] },
  Knot { name: "7_3", coefficients: [2, -3, 3, -3, 2] },
  Knot { name: "7_4", coefficients: [4, -7, 4] },
  Knot { name: "7_5", coefficients: [2, -4, 5, -4, 2] },
  Knot { name: "7_6", coefficients: [-1, 5, -7, 5, -1] },
  Knot { name: "7_7", coefficients: [1, -5, 9, -5, 1] },
  Knot { name: "3_1#4_1", coefficients: [-1, 4, -5, 4, -1] },
]

// The lowest power comes first, and the coefficients add up to 1.
pub type Polynomial { pub readonly coefficients: List<Integer> }

Polynomial is Equal

Polynomial is Shown {
  fn text(self) -> Text { @coefficients.map(n => n.decimal()).join(",") }
}

// A diagram only settles the coefficients up to their sign.
pub fn with_positive_sum(coefficients: [Integer]) -> Polynomial {
  var sum = Integer.from_int(0)
  for n in coefficients { sum = sum.add(n) }
  Polynomial { coefficients: coefficients.map(n => if sum.negative { n.neg() } else { n }) }
}

pub fn is_one(polynomial: Polynomial) -> Bool { polynomial.has_coefficients([1]) }

// Returns the absolute value at -1.
pub fn Polynomial.determinant(self) -> Integer {
  var value = Integer.from_int(0)
  for n in reverse @coefficients { value = n.sub(value) }
  value.abs()
}

// Returns the name of the knot of three to seven crossings that has this polynomial, such as "3_1".
// A match isn't proof, since mirror images and larger knots share these polynomials.
pub fn Polynomial.matching_knot(self) -> Text? {
  small_knots.first_where(knot => @has_coefficients(knot.coefficients))?.name
}

fn Polynomial.has_coefficients(self, expected: [Int]) -> Bool {
  @coefficients == expected.map(n => Integer.from_int(n))
}
