// Finds the Alexander polynomial of one loop of a diagram.
//
// The loop is cut into arcs wherever it goes under itself. Its matrix has a row for each of those
// crossings, and a column for each arc. Without any one row and column, the matrix's determinant
// is the polynomial, times a power of t and perhaps -1.
import ./elimination { Cell, Factors, Ring, determinant }
import ./laurent { Laurent }
import ./passes { are_among }
import ./polynomial { Polynomial, with_positive_sum }
import ./projection { Crossing, Pass }

pub fn polynomial_of(passes: [Pass], crossings: [Crossing]) -> Polynomial {
  proved require are_among(passes, crossings.size)

  // The units are just signs and powers of t.
  with_positive_sum(determinant_at(Laurent([0, 1]), passes, crossings).rest.span())
}

fn determinant_at<R: Ring>(t: R, passes: [Pass], crossings: [Crossing]) -> Factors<R> {
  proved require are_among(passes, crossings.size)

  // Arc n ends at the crossing that has row n.
  var rows = Map<Int, Size>()
  for pass in passes {
    Crossing { over, under, .. } = crossings[pass.crossing]
    if not pass.is_over and over.loop_index == under.loop_index { rows[pass.crossing] = rows.size }
  }

  (minus_one, one_minus_t) = (R.from_int(-1), R.from_int(1).minus(t))
  var cells = List<Cell<R>>(), arc = 0
  for pass in passes {
    row = rows.get(pass.crossing) else continue
    if pass.is_over {
      cells.push(Cell { row, column: arc, value: one_minus_t })
    } else {
      is_positive = crossings[pass.crossing].sign > 0
      arc = row + 1
      cells.push(Cell { row, column: row, value: if is_positive { t } else { minus_one } })
      cells.push(Cell { row, column: arc, value: if is_positive { minus_one } else { t } })
    }
  }

  // The arc that's left out is the one that runs through the loop's start, and so has two numbers.
  size = max(rows.size - 1, 0)
  cells.retain(cell => cell.row < size and 1 <= cell.column <= size)
  for edit cell in cells { cell.column -= 1 }
  determinant(size, cells)
}
