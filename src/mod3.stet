// Sparse Gaussian elimination, modulo 3.

// No unknown can cost this much to eliminate, since a list has at most 2^48 items.
const ample_budget = i128(1) << 100

type Residue = Int where 0 <= it <= 2

// The coefficient isn't 0.
type Term { unknown: Int, coefficient: Residue }

type System {
  // Each row's terms add up to 0, and are in the order of their unknowns.
  rows: List<List<Term>>,
  // For each unknown, the rows that have it. A row stays listed after the unknown cancels out of
  // it, until `tidy` is called.
  rows_with: List<List<Int>>,
}
  claim every terms in @rows { are_known(terms, @rows_with.size) }
  claim every listed in @rows_with { are_below(listed, @rows.size) }
  claim every method { @rows_with.size == old @rows_with.size }

spec fn are_known(terms: [Term], unknown_count: Int) -> Bool {
  every term in terms { 0 <= term.unknown < unknown_count }
}

pub spec fn are_below(numbers: [Int], limit: Int) -> Bool {
  every n in numbers { 0 <= n < limit }
}

// Returns how many of the unknowns can be chosen freely, if each triple of them has to add up to 0.
// A triple may name an unknown more than once.
pub fn free_unknowns(unknown_count: Size, triples: [[Int; 3]]) -> Size {
  proved require every triple in triples { are_below(triple, unknown_count) }

  claim terminates

  var system = System { rows: [], rows_with: List.filled(unknown_count, List<Int>()) }
  for triple in triples { system.add_row(triple) }

  // Rows stay short if the cheapest unknowns go first, so each sweep has a larger budget.
  var waiting = List.filled_by(unknown_count, unknown => unknown), budget = i128(0), free = 0
  while not waiting.is_empty() {
    invariant system.rows_with.size == unknown_count and are_below(waiting, unknown_count)
    invariant 0 <= free <= unknown_count - waiting.size
    invariant 0 <= budget < if waiting.is_empty() { 2 * ample_budget } else { ample_budget }
    decreases 2 * ample_budget - budget

    budget += budget / 2 + 3
    var too_costly = List<Int>()
    for at, unknown in waiting {
      invariant system.rows_with.size == unknown_count and are_below(too_costly, unknown_count)
      invariant 0 <= free <= unknown_count - too_costly.size - (waiting.size - at)
      invariant too_costly.is_empty() or budget < ample_budget

      system.tidy(unknown)
      pivot = system.shortest_row_with(unknown) else {
        free += 1
        continue
      }

      if system.cost(unknown, pivot) > budget {
        too_costly.push(unknown)
      } else {
        system.eliminate(unknown, pivot)
      }
    }

    waiting = too_costly
  }

  free
}

fn System.add_row(edit self, triple: [Int; 3]) {
  proved require are_below(triple, @rows_with.size)

  @rows.push([])
  for unknown in triple {
    @add_to(@rows.size - 1, 1, [Term { unknown, coefficient: 1 }])
  }
}

fn System.tidy(edit self, unknown: Int) {
  require 0 <= unknown < @rows_with.size

  edit listed = @rows_with[unknown]
  listed.retain(row => coefficient_of(@rows[row], unknown) != 0)
  listed.sort()
  listed.dedup()
}

fn System.shortest_row_with(self, unknown: Int) -> Int? {
  require 0 <= unknown < @rows_with.size

  claim if result is some(row) { 0 <= row < @rows.size }

  @rows_with[unknown].min_by(row => @rows[row].size)
}

// About how many terms `eliminate` would read.
fn System.cost(self, unknown: Int, pivot: Int) -> i128 {
  require 0 <= unknown < @rows_with.size, 0 <= pivot < @rows.size

  claim result < ample_budget

  var total = i128(0)
  for row in @rows_with[unknown] {
    if row != pivot { total += @rows[row].size + @rows[pivot].size }
  }

  total
}

// Uses up the pivot row to take the unknown out of all the others.
fn System.eliminate(edit self, unknown: Int, pivot: Int) {
  require 0 <= unknown < @rows_with.size, 0 <= pivot < @rows.size

  pivot_terms = replace(edit @rows[pivot], [])

  // Modulo 3, each of 1 and 2 is its own inverse, and doubling negates.
  inverse = coefficient_of(pivot_terms, unknown)
  for row in replace(edit @rows_with[unknown], []) {
    if row == pivot { continue }
    @add_to(row, 2 * coefficient_of(@rows[row], unknown) * inverse % 3, pivot_terms)
  }
}

fn coefficient_of(terms: [Term], unknown: Int) -> Residue {
  at = terms.partition_point(term => term.unknown < unknown)
  if terms.get(at) is some(term) and term.unknown == unknown { term.coefficient } else { 0 }
}

// Adds a multiple of some terms to a row.
fn System.add_to(edit self, row: Int, factor: Residue, added: [Term]) {
  require 0 <= row < @rows.size
  proved require are_known(added, @rows_with.size)

  claim @rows.size == old @rows.size

  terms = replace(edit @rows[row], [])
  var sum = List<Term>(), at = 0
  sum.reserve(terms.size + added.size)
  for Term { unknown, coefficient } in added {
    while at < terms.size and terms[at].unknown < unknown {
      sum.push(terms[at])
      at += 1
    }

    var total = factor * coefficient
    if at < terms.size and terms[at].unknown == unknown {
      total += terms[at].coefficient
      at += 1
    } else {
      @rows_with[unknown].push(row)
    }

    if total % 3 != 0 { sum.push(Term { unknown, coefficient: total % 3 }) }
  }

  sum.extend(terms[at..])
  @rows[row] = sum
}
