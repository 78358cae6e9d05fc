// One row of a sparse matrix, part of the way through elimination.
//
// What a row stands for. Gaussian elimination, with the same pivots, would leave a row of
// fractions. Those are this row's entries, each divided by its denominator. Its groups (see
// minors.stet) hold the pivots that have updated it by Bareiss's method, and its denominator is the
// product of the minors that those groups had at its last update. A row with no groups is called
// whole, and its denominator is 1.
//
// Why each division is exact. Take some groups that hold all of those pivots, and multiply one of
// the row's fractions by their minors. By Sylvester's identity, that gives a determinant: that of
// the groups' rows and columns of the starting matrix, along with the fraction's own row and
// column. A determinant needs no division, so it's in the ring. `catch_up` and `rescale` each move
// the row to just such a denominator, and divide by the old one last, so they leave no remainder.
//
// Two shortcuts keep that true, since each only swaps the starting matrix for another without
// fractions, in which the groups have the same minors.
// - A row whose denominator cancels counts as having been in the starting matrix as it now is.
// - A unit in a whole row clears its column without joining a group. That has the same effect as
//   subtracting multiples of its column from the others, and then dropping its row and column.
import ./indexes { are_below }
import ./minors { Minors }
import ./ring { Ring, sum_of }

type Entry<R: Ring> { column: Int, value: R }

pub type Row<R: Ring> {
  // They're in the order of their columns, and none is 0.
  entries: List<Entry<R>>,
  denominator: R,
  pub readonly groups: List<Int>,
  // The total length of the entries. Each method that changes them keeps it up to date.
  pub readonly terms: F64,
}

pub spec fn Row.is_within(self, size: Int) -> Bool {
  every entry in @entries { 0 <= entry.column < size }
}

pub spec fn Row.has_columns_of(self, other: Row<R>) -> Bool {
  @entries.size == other.entries.size
    and every at in 0..@entries.size { @entries[at].column == other.entries[at].column }
}

// It's all zeros.
pub fn Row.new() -> Row<R> { whole_row(List<Entry<R>>()) }

fn whole_row<R: Ring>(take entries: List<Entry<R>>) -> Row<R> {
  Row { terms: total_length(entries), entries, denominator: R.from_int(1), groups: [] }
}

fn total_length<R: Ring>(entries: [Entry<R>]) -> F64 {
  entries.sum(entry => F64(entry.value.length()))
}

pub fn Row.is_whole(self) -> Bool { @groups.is_empty() }

pub fn Row.get(self, column: Int) -> read R? {
  entry = try @entries.get(@entries.partition_point(each => each.column < column))
  if entry.column == column { entry.value } else { none }
}

// The next five methods work on the entries, and leave the denominator as it is.

pub fn Row.add(edit self, column: Int, take value: R) {
  claim @groups == old @groups
  claim every size: Int {
    if (old self).is_within(size) and 0 <= column < size { @is_within(size) }
  }

  sum = if @remove(column) is some(own) { sum_of(own, value) } else { value }
  if sum.is_zero() { return }
  @terms += F64(sum.length())
  at = @entries.partition_point(entry => entry.column < column)
  @entries.insert(at, Entry { column, value: sum })
}

pub fn Row.remove(edit self, column: Int) -> R? {
  claim @groups == old @groups
  claim every size: Int {
    if (old self).is_within(size) { @is_within(size) }
  }

  at = try @entries.find_where(entry => entry.column == column)
  @terms -= F64(@entries[at].value.length())
  @entries.remove(at).value
}

// Subtracts a multiple of another row's entries, and returns the columns that were 0 until now.
pub fn Row.subtract(edit self, factor: R, other: Row<R>) -> List<Int> {
  claim @groups == old @groups
  claim every size: Int {
    if (old self).is_within(size) and other.is_within(size) {
      @is_within(size) and are_below(result, size)
    }
  }

  var rest = replace(edit @entries, []), merged = List<Entry<R>>(), filled = List<Int>()
  merged.reserve(rest.size + other.entries.size)
  rest.reverse()
  for Entry { column, value } in other.entries {
    var own = R.from_int(0)
    while rest.last() is some(next) and next.column <= column {
      entry = rest.remove(rest.size - 1)
      if entry.column == column { own = entry.value } else { merged.push(entry) }
    }

    if own.is_zero() { filled.push(column) }
    difference = own.minus(factor.times(value))
    if not difference.is_zero() { merged.push(Entry { column, value: difference }) }
  }

  rest.reverse()
  merged.append(rest)
  @entries = merged
  @terms = total_length(@entries)
  filled
}

pub fn Row.multiply(edit self, factor: R) {
  claim @groups == old @groups and @has_columns_of(old self)

  for edit entry in @entries { entry.value = entry.value.times(factor) }
  @terms = total_length(@entries)
}

fn Row.divide(edit self, divisor: R) {
  claim @groups == old @groups and @has_columns_of(old self)

  for edit entry in @entries { entry.value = entry.value.divided_by(divisor) }
  @terms = total_length(@entries)
}

// Its groups may have grown since they last updated it. This puts the same fractions over the
// minors that they have now.
pub fn Row.catch_up(edit self, minors: Minors<R>) {
  proved require are_below(@groups, minors.size())

  claim are_below(@groups, minors.size()) and @has_columns_of(old self)

  current = minors.current(@groups)
  if current == @groups { return }
  scale = minors.product_of(current)
  @multiply(scale)
  @divide(replace(edit @denominator, scale))
  @groups = current
}

// Finishes a step of Bareiss's method. The group's newest pivot has just updated the row, which
// left its fractions over the old denominator times that group's minor.
pub fn Row.rescale(edit self, minors: Minors<R>, group: Int) {
  proved require are_below(@groups, minors.size()) and 0 <= group < minors.size()

  claim are_below(@groups, minors.size()) and @has_columns_of(old self)

  others = minors.current(@groups).filter(other => other != group)
  if not others.is_empty() { @multiply(minors.product_of(others)) }
  @divide(@denominator)
  @groups = others + [group]
  @denominator = minors.product_of(@groups)
  @cancel_denominator()
}

// Makes the row whole, if its entries are all multiples of its denominator. So where one knot of a
// rope ends, the next one's group needn't join it.
fn Row.cancel_denominator(edit self) {
  claim @has_columns_of(old self)
  claim @groups.is_empty() or @groups == old @groups

  var quotients = List<Entry<R>>()
  for Entry { column, value } in @entries {
    if value.length() < @denominator.length() { return }

    // This division needn't be exact, so it's checked.
    quotient = value.divided_by(@denominator)
    if quotient.times(@denominator) != value { return }
    quotients.push(Entry { column, value: quotient })
  }

  self = whole_row(quotients)
}
