// Finds the Alexander polynomial of one loop of a diagram.
//
// The loop is cut into arcs wherever it goes under itself. Its matrix has a row for each of those
// crossings, and a column for each arc. Without any one row and column, the matrix's determinant
// is the polynomial, times a power of t and perhaps -1.
import ./elimination { Cell, Factors, determinant }
import ./laurent { Laurent }
import ./passes { are_among }
import ./polynomial { Polynomial, is_one, with_positive_sum }
import ./projection { Crossing, Pass }
import ./residue { Residue }
import ./ring { Ring }

// Its powers run through every residue but 0, so few knots look like a circle there.
const usual_sample = 37

pub fn polynomial_of(passes: [Pass], crossings: [Crossing]) -> Polynomial {
  proved require are_among(passes, crossings.size)

  // The units are just signs and powers of t.
  with_positive_sum(determinant_at(Laurent([0, 1]), passes, crossings).rest.span())
}

// The answer is exact, whatever the sample is. One value of the polynomial, modulo a prime, nearly
// always shows that it isn't 1, and a large knot's whole polynomial would take far longer.
pub fn polynomial_is_one(
  passes: [Pass],
  crossings: [Crossing],
  sample: Int = usual_sample,
) -> Bool {
  proved require are_among(passes, crossings.size)

  // A sample alone never settles that it's 1.
  claim if result {
    any polynomial_of(given, among) returned polynomial {
      given == passes and among == crossings and is_one(polynomial)
    }
  }

  claim terminates

  could_be_one(Residue(sample), passes, crossings) and is_one(polynomial_of(passes, crossings))
}

// If the polynomial is 1, the determinant is a power of t or its negative. No entry has a power
// other than 0 or 1, so that power is between 0 and the number of crossings.
fn could_be_one(t: Residue, passes: [Pass], crossings: [Crossing]) -> Bool {
  proved require are_among(passes, crossings.size)

  factors = determinant_at(t, passes, crossings)
  var value = factors.rest, power = Residue(1)
  for unit in factors.units { value = value.times(unit) }
  for _ in 0..=crossings.size {
    if value == power or value == Residue(0).minus(power) { return true }
    power = power.times(t)
  }

  false
}

fn determinant_at<R: Ring>(t: R, passes: [Pass], crossings: [Crossing]) -> Factors<R> {
  proved require are_among(passes, crossings.size)

  // Arc n starts at the crossing that has row n.
  var rows = Map<Int, Int>()
  for pass in passes {
    Crossing { over, under, .. } = crossings[pass.crossing]
    if not pass.is_over and over.loop_index == under.loop_index { rows[pass.crossing] = rows.size }
  }

  (minus_one, one_minus_t) = (R.from_int(-1), R.from_int(1).minus(t))
  var cells = List<Cell<R>>(), arc = -1
  for pass in passes {
    row = rows.get(pass.crossing) else continue
    if pass.is_over {
      cells.push(Cell { row, column: arc, value: one_minus_t })
    } else {
      is_positive = crossings[pass.crossing].sign > 0
      cells.push(Cell { row, column: arc, value: if is_positive { t } else { minus_one } })
      arc = row
      cells.push(Cell { row, column: arc, value: if is_positive { minus_one } else { t } })
    }
  }

  // The last arc is left out. It runs on through the loop's start, where it was numbered -1.
  size = max(rows.size - 1, 0)
  cells.retain(cell => 0 <= cell.row < size and 0 <= cell.column < size)
  determinant(size, cells)
}
