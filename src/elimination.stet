// Finds the determinant of a sparse matrix, without fractions.
//
// A pivot that's a unit clears its column as in Gaussian elimination. Any other does so by
// Bareiss's method, in which every entry is a minor of the matrix, so that each division is exact
// and entries grow no more than they must.
import ./indexes { are_below }
import ./minors { Minors }
import ./ring { Ring }

// These three were tuned on the benchmarks, and only affect the order of the pivots.
const first_budget = 4.0   // The most that a pivot may cost in the first sweep.
const budget_growth = 1.5  // Each sweep's budget is at least this many times the one before.
const moving_cost = 0.03   // The cost of moving a term, where multiplying two costs 1.

pub data Cell<R: Ring> { row: Int, column: Int, value: R }

// The determinant is the product of all of these, or its negative.
pub data Factors<R: Ring> { units: List<R>, rest: R }

type Entry<R: Ring> { column: Int, value: R }

// The entries are in the order of their columns, and none is 0. Bareiss's method would scale every
// row at every step. Here a row's denominator is the product of the minors of just those groups
// that have updated it, so the rows of one part of a knot don't grow with the work on another.
type Row<R: Ring> {
  entries: List<Entry<R>>,
  denominator: R,
  groups: List<Int>,
  // The total length of the entries. This only affects the order of the pivots.
  terms: F64,
}

type Matrix<R: Ring> {
  rows: List<Row<R>>,
  // For each column, the rows that have an entry in it. A row stays listed after its entry cancels,
  // until `best_pivot` is called.
  rows_with: List<List<Int>>,
  // The product of these two is the determinant of the rows and columns that have been eliminated.
  units: List<R>,
  minors: Minors<R>,
}
  claim @rows_with.size == @rows.size
  claim every row in @rows { are_within(row.entries, @rows.size) }
  claim every row in @rows { are_below(row.groups, @minors.size()) }
  claim every listed in @rows_with { are_below(listed, @rows.size) }
  claim every method { @rows.size == old @rows.size }

spec fn are_within<R: Ring>(entries: [Entry<R>], size: Int) -> Bool {
  every entry in entries { 0 <= entry.column < size }
}

spec fn have_same_columns<R: Ring>(first: [Entry<R>], second: [Entry<R>]) -> Bool {
  first.size == second.size and every at in 0..first.size { first[at].column == second[at].column }
}

// The cost is about how many pairs of terms it would multiply.
type Pivot { row: Int, column: Int, is_unit: Bool, cost: F64 }

spec fn Pivot.is_within(self, size: Int) -> Bool { 0 <= @row < size and 0 <= @column < size }

// Cells in the same place are added together.
pub fn determinant<R: Ring>(size: Size, cells: [Cell<R>]) -> Factors<R> {
  proved require every cell in cells { 0 <= cell.row < size and 0 <= cell.column < size }

  claim terminates

  var matrix = Matrix<R>.new(size)
  minus_one = R.from_int(-1)
  for Cell { row, column, value } in cells {
    matrix.subtract(row, minus_one, [Entry { column, value }])
  }

  // Rows stay short if the cheapest columns go first, so each sweep has a larger budget.
  var waiting = List.filled_by(size, column => column), budget = first_budget
  while not waiting.is_empty() {
    invariant matrix.rows.size == size and are_below(waiting, size)
    decreases waiting.size

    var skipped = List<Int>()
    for at, column in waiting {
      invariant matrix.rows.size == size and are_below(skipped, size) and skipped.size <= at

      if matrix.best_pivot(column) is some(pivot) and pivot.cost <= budget {
        matrix.eliminate(pivot)
      } else {
        skipped.push(column)
      }
    }

    var pivots = List<Pivot>()
    for column in skipped {
      invariant every pivot in pivots { pivot.is_within(size) }

      pivots.push(matrix.best_pivot(column) else return Factors { units: [], rest: R.from_int(0) })
    }

    best = pivots.find_min_by(pivot => pivot.cost) else break
    budget = budget_growth * max(budget, pivots[best].cost)
    matrix.eliminate(pivots.remove(best))
    waiting = pivots.map(pivot => pivot.column)
  }

  Factors { units: matrix.units, rest: matrix.minors.product() }
}

fn Matrix.new(size: Size) -> Matrix<R> {
  Matrix {
    rows: List.filled(size, Row<R>.new()),
    rows_with: List.filled(size, List<Int>()),
    units: [],
    minors: Minors<R>.new(),
  }
}

fn Row.get(self, column: Int) -> read R? {
  entry = try @entries.get(@entries.partition_point(each => each.column < column))
  if entry.column == column { entry.value } else { none }
}

// Returns none if the column is all zeros.
fn Matrix.best_pivot(edit self, column: Int) -> Pivot? {
  proved require 0 <= column < @rows.size

  claim if result is some(pivot) { pivot.is_within(@rows.size) }

  edit listed = @rows_with[column]
  listed.retain(row => @rows[row].get(column) is not none)
  listed.sort()
  listed.dedup()

  var in_column = 0.0, in_rows = 0.0
  for row in listed {
    if @rows[row].get(column) is some(value) { in_column += F64(value.length()) }
    in_rows += @rows[row].terms
  }

  pivots = listed.filter_map(row => {
    Row { groups, terms, .. } = @rows[row]
    value = try @rows[row].get(column)
    (length, is_unit) = (F64(value.length()), value.is_unit() and groups.is_empty())

    // A unit only moves the entries of the rows that it updates, and doesn't scale them. It gets no
    // other preference, since a long chain of units can fill the matrix with long entries.
    subtracting = (terms - length) * (in_column - length)
    rewriting = (if is_unit { moving_cost } else { length }) * (in_rows - terms + 1.0)
    Pivot { row, column, is_unit, cost: subtracting + rewriting }
  })

  pivots.min_by(pivot => pivot.cost)
}

// Uses up the pivot's row to take its column out of all the others.
fn Matrix.eliminate(edit self, pivot: Pivot) {
  proved require pivot.is_within(@rows.size)

  var used = replace(edit @rows[pivot.row], Row<R>.new())
  if pivot.is_unit {
    unit = used.remove(pivot.column) else return
    used.multiply(R.from_int(1).divided_by(unit))
    @units.push(unit)
    for row in replace(edit @rows_with[pivot.column], []) {
      if @rows[row].remove(pivot.column) is some(factor) { @subtract(row, factor, used.entries) }
    }
  } else {
    @eliminate_by_bareiss(used, pivot.column)
  }
}

fn Matrix.eliminate_by_bareiss(edit self, take used: Row<R>, column: Int) {
  proved require 0 <= column < @rows.size and are_within(used.entries, @rows.size)
  proved require are_below(used.groups, @minors.size())

  used.catch_up(@minors)
  minor = used.remove(column) else return
  group = @minors.join(used.groups, minor)
  for row in replace(edit @rows_with[column], []) {
    factor = @rows[row].remove(column) else continue
    @rows[row].multiply(minor)
    @subtract(row, factor, used.entries)
    @rows[row].rescale(@minors, group)
  }
}

// Its groups may have grown since they last updated it.
fn Row.catch_up(edit self, minors: Minors<R>) {
  proved require are_below(@groups, minors.size())

  claim are_below(@groups, minors.size()) and have_same_columns(@entries, old @entries)

  current = minors.current(@groups)
  if current == @groups { return }
  scale = minors.product_of(current)
  @multiply(scale)
  @divide(replace(edit @denominator, scale))
  @groups = current
}

// Finishes a step of Bareiss's method, for a row that the group's newest pivot has just updated.
fn Row.rescale(edit self, minors: Minors<R>, group: Int) {
  proved require are_below(@groups, minors.size()) and 0 <= group < minors.size()

  claim are_below(@groups, minors.size()) and have_same_columns(@entries, old @entries)

  others = minors.current(@groups).filter(other => other != group)
  if not others.is_empty() { @multiply(minors.product_of(others)) }
  @divide(@denominator)
  @groups = others + [group]
  @denominator = minors.product_of(@groups)
  @cancel_denominator()
  @count_terms()
}

fn Row.new() -> Row<R> {
  Row { entries: [], denominator: R.from_int(1), groups: [], terms: 0.0 }
}

fn Row.count_terms(edit self) { @terms = @entries.sum(entry => F64(entry.value.length())) }

fn Row.remove(edit self, column: Int) -> R? {
  claim every size: Int {
    if are_within(old @entries, size) { are_within(@entries, size) }
  }

  at = try @entries.find_where(entry => entry.column == column)
  @entries.remove(at).value
}

fn Row.multiply(edit self, factor: R) {
  claim have_same_columns(@entries, old @entries)

  for edit entry in @entries { entry.value = entry.value.times(factor) }
}

fn Row.divide(edit self, divisor: R) {
  claim have_same_columns(@entries, old @entries)

  for edit entry in @entries { entry.value = entry.value.divided_by(divisor) }
}

// A row whose entries are all multiples of its denominator is as good as one that was never
// updated. So where one knot of a rope ends, the next one's group needn't join it.
fn Row.cancel_denominator(edit self) {
  claim have_same_columns(@entries, old @entries)
  claim @groups.is_empty() or @groups == old @groups

  var quotients = List<Entry<R>>()
  for Entry { column, value } in @entries {
    if value.length() < @denominator.length() { return }
    quotient = value.divided_by(@denominator)
    if quotient.times(@denominator) != value { return }
    quotients.push(Entry { column, value: quotient })
  }

  self = Row { ..Row<R>.new(), entries: quotients }
}

// Subtracts a multiple of some entries from a row.
fn Matrix.subtract(edit self, row: Int, factor: R, others: [Entry<R>]) {
  proved require 0 <= row < @rows.size and are_within(others, @rows.size)

  var rest = replace(edit @rows[row].entries, []), merged = List<Entry<R>>()
  merged.reserve(rest.size + others.size)
  rest.reverse()
  for Entry { column, value } in others {
    var own = R.from_int(0)
    while rest.last() is some(next) and next.column <= column {
      entry = rest.remove(rest.size - 1)
      if entry.column == column { own = entry.value } else { merged.push(entry) }
    }

    if own.is_zero() { @rows_with[column].push(row) }
    difference = own.minus(factor.times(value))
    if not difference.is_zero() { merged.push(Entry { column, value: difference }) }
  }

  rest.reverse()
  merged.append(rest)
  @rows[row].entries = merged
  @rows[row].count_terms()
}
