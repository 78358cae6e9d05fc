// Finds the determinant of a sparse matrix, without fractions.
//
// Each pivot clears its column from the other rows. If that needs no denominator, it's done as in
// Gaussian elimination. Otherwise it's done by Bareiss's method, in which entries grow no more than
// they must. That method would scale every row at every step. Here a row is only scaled by the
// groups of pivots that have updated it, so the rows of one part of a knot don't grow with the work
// on another. row.stet says what a row stands for, and why each division is exact.
import ./indexes { are_below }
import ./minors { Minors }
import ./ring { Ring }
import ./row { Row }

// These three were tuned on the benchmarks, and only affect the order of the pivots.
const first_budget = 4.0   // The most that a pivot may cost in the first sweep.
const budget_growth = 1.5  // Each sweep's budget is at least this many times the one before.
const moving_cost = 0.03   // The cost of moving a term, where multiplying two costs 1.

pub data Cell<R: Ring> { row: Int, column: Int, value: R }

// The determinant is the product of all of these, or its negative.
pub data Factors<R: Ring> { units: List<R>, rest: R }

type Method = gauss | bareiss

// The cost is about how many pairs of terms it would multiply.
type Pivot { row: Int, column: Int, method: Method, cost: F64 }

spec fn Pivot.is_within(self, size: Int) -> Bool { 0 <= @row < size and 0 <= @column < size }

type Matrix<R: Ring> {
  // A row is left empty once it has held a pivot.
  rows: List<Row<R>>,
  // For each column, the rows that have an entry in it. A row may be listed twice, or after its
  // entry cancels, until `best_pivot` is called.
  rows_with: List<List<Int>>,
  // The product of these two is the determinant of the rows and columns that have been eliminated.
  units: List<R>,
  minors: Minors<R>,
}
  claim @rows_with.size == @rows.size
  claim every row in @rows { row.is_within(@rows.size) }
  claim every row in @rows { are_below(row.groups, @minors.size()) }
  claim every listed in @rows_with { are_below(listed, @rows.size) }
  claim every method { @rows.size == old @rows.size }

spec fn are_within<R: Ring>(cells: [Cell<R>], size: Int) -> Bool {
  every cell in cells { 0 <= cell.row < size and 0 <= cell.column < size }
}

// Cells in the same place are added together.
pub fn determinant<R: Ring>(size: Size, cells: [Cell<R>]) -> Factors<R> {
  proved require are_within(cells, size)

  claim terminates

  var matrix = Matrix<R>.new(size, cells)

  // Rows stay short if the cheapest columns go first, so each sweep has a larger budget.
  var waiting = List.filled_by(size, column => column), budget = first_budget
  while not waiting.is_empty() {
    decreases waiting.size

    skipped = matrix.sweep(waiting, budget)
    var pivots = List<Pivot>()
    for column in skipped {
      invariant every pivot in pivots { pivot.is_within(size) }

      pivots.push(matrix.best_pivot(column) else return Factors { units: [], rest: R.from_int(0) })
    }

    // The cheapest of the rest goes whatever it costs, so that every sweep gets somewhere.
    best = pivots.find_min_by(pivot => pivot.cost) else break
    budget = budget_growth * max(budget, pivots[best].cost)
    matrix.eliminate(pivots.remove(best))
    waiting = pivots.map(pivot => pivot.column)
  }

  Factors { units: matrix.units, rest: matrix.minors.product() }
}

fn Matrix.new(size: Size, cells: [Cell<R>]) -> Matrix<R> {
  proved require are_within(cells, size)

  claim result.rows.size == size

  var rows = List.filled(size, Row<R>.new()), rows_with = List.filled(size, List<Int>())
  for Cell { row, column, value } in cells {
    rows[row].add(column, value)
    rows_with[column].push(row)
  }

  Matrix { rows, rows_with, units: [], minors: Minors<R>.new() }
}

// Eliminates each column whose best pivot is within the budget, and returns the others.
fn Matrix.sweep(edit self, columns: [Int], budget: F64) -> List<Int> {
  proved require are_below(columns, @rows.size)

  claim are_below(result, @rows.size)

  // This has a line to itself, so that `stet add` can see that the sweeps end.
  claim result.size <= columns.size

  var skipped = List<Int>()
  for column in columns {
    if @best_pivot(column) is some(pivot) and pivot.cost <= budget {
      @eliminate(pivot)
    } else {
      skipped.push(column)
    }
  }

  skipped
}

// Returns none if the column is all zeros.
fn Matrix.best_pivot(edit self, column: Int) -> Pivot? {
  proved require 0 <= column < @rows.size

  claim if result is some(pivot) { pivot.is_within(@rows.size) }

  edit listed = @rows_with[column]
  listed.retain(row => @rows[row].get(column) is not none)
  listed.sort()
  listed.dedup()

  var in_column = 0.0, in_rows = 0.0
  for row in listed {
    if @rows[row].get(column) is some(value) { in_column += F64(value.length()) }
    in_rows += @rows[row].terms
  }

  pivots = listed.filter_map(row => {
    value = try @rows[row].get(column)
    (length, terms) = (F64(value.length()), @rows[row].terms)
    method: Method = if value.is_unit() and @rows[row].is_whole() { :gauss } else { :bareiss }

    // Gauss's method only moves the entries of the rows that it updates, and doesn't scale them. It
    // gets no other preference, since a long chain of units can fill the matrix with long entries.
    subtracting = (terms - length) * (in_column - length)
    rewriting = (if method == :gauss { moving_cost } else { length }) * (in_rows - terms + 1.0)
    Pivot { row, column, method, cost: subtracting + rewriting }
  })

  pivots.min_by(pivot => pivot.cost)
}

// Uses up the pivot's row to take its column out of all the others.
fn Matrix.eliminate(edit self, pivot: Pivot) {
  proved require pivot.is_within(@rows.size)

  used = replace(edit @rows[pivot.row], Row<R>.new())
  match pivot.method {
    :gauss => @eliminate_by_gauss(used, pivot.column)
    :bareiss => @eliminate_by_bareiss(used, pivot.column)
  }
}

// The pivot is a unit in a whole row, so it divides that row exactly, and no denominator changes.
fn Matrix.eliminate_by_gauss(edit self, take used: Row<R>, column: Int) {
  proved require 0 <= column < @rows.size and used.is_within(@rows.size)

  unit = used.remove(column) else return
  used.multiply(R.from_int(1).divided_by(unit))
  @units.push(unit)
  for row in replace(edit @rows_with[column], []) {
    factor = @rows[row].remove(column) else continue
    @subtract(row, factor, used)
  }
}

// Rather than divide its own row by the pivot, this multiplies the others by it.
fn Matrix.eliminate_by_bareiss(edit self, take used: Row<R>, column: Int) {
  proved require 0 <= column < @rows.size and used.is_within(@rows.size)
  proved require are_below(used.groups, @minors.size())

  // Once its row has caught up, the pivot is the minor of the group that it makes.
  used.catch_up(@minors)
  minor = used.remove(column) else return
  group = @minors.join(used.groups, minor)
  for row in replace(edit @rows_with[column], []) {
    factor = @rows[row].remove(column) else continue
    @rows[row].multiply(minor)
    @subtract(row, factor, used)
    @rows[row].rescale(@minors, group)
  }
}

// Subtracts a multiple of the used row from another, and lists that one in its new columns.
fn Matrix.subtract(edit self, row: Int, factor: R, used: Row<R>) {
  proved require 0 <= row < @rows.size and used.is_within(@rows.size)

  for column in @rows[row].subtract(factor, used) { @rows_with[column].push(row) }
}
