// Sparse Gaussian elimination, modulo 3.

// The coefficient is 1 or 2.
type Term { unknown: Int, coefficient: Int }

type System {
  // Each row's terms add up to 0, and are in the order of their unknowns.
  rows: List<List<Term>>,
  // For each unknown, the rows that have it. A row stays listed after the unknown cancels out of
  // it, until `tidy` is called.
  rows_with: List<List<Int>>,
}

// Returns how many of the unknowns can be chosen freely, if each triple of them has to add up to 0.
// A triple may name an unknown more than once.
pub fn free_unknowns(unknown_count: Size, triples: [[Int; 3]]) -> Size {
  var system = System { rows: [], rows_with: List.filled(unknown_count, List<Int>()) }
  for triple in triples { system.add_row(triple) }

  // Rows stay short if the cheapest unknowns go first, so each sweep has a larger budget.
  var waiting = List.filled_by(unknown_count, unknown => unknown), budget = 0, free = 0
  while not waiting.is_empty() {
    budget += budget / 2 + 3
    waiting.retain(unknown => {
      system.tidy(unknown)
      pivot = system.shortest_row_with(unknown) else {
        free += 1
        return false
      }

      if system.cost(unknown, pivot) > budget { return true }
      system.eliminate(unknown, pivot)
      false
    })
  }

  free
}

fn System.add_row(edit self, triple: [Int; 3]) {
  @rows.push([])
  for unknown in triple {
    @add_to(@rows.size - 1, 1, [Term { unknown, coefficient: 1 }])
  }
}

fn System.tidy(edit self, unknown: Int) {
  edit listed = @rows_with[unknown]
  listed.retain(row => coefficient_of(@rows[row], unknown) != 0)
  listed.sort()
  listed.dedup()
}

fn System.shortest_row_with(self, unknown: Int) -> Int? {
  @rows_with[unknown].min_by(row => @rows[row].size)
}

// About how many terms `eliminate` would read.
fn System.cost(self, unknown: Int, pivot: Int) -> Int {
  @rows_with[unknown].sum(row => if row == pivot { 0 } else { @rows[row].size + @rows[pivot].size })
}

// Uses up the pivot row to take the unknown out of all the others.
fn System.eliminate(edit self, unknown: Int, pivot: Int) {
  pivot_terms = replace(edit @rows[pivot], [])

  // Modulo 3, each of 1 and 2 is its own inverse.
  inverse = coefficient_of(pivot_terms, unknown)
  for row in replace(edit @rows_with[unknown], []) {
    if row == pivot { continue }
    @add_to(row, 3 - coefficient_of(@rows[row], unknown) * inverse % 3, pivot_terms)
  }
}

fn coefficient_of(terms: [Term], unknown: Int) -> Int {
  at = terms.partition_point(term => term.unknown < unknown)
  if terms.get(at) is some(term) and term.unknown == unknown { term.coefficient } else { 0 }
}

// Adds a multiple of some terms to a row.
fn System.add_to(edit self, row: Int, factor: Int, added: [Term]) {
  terms = replace(edit @rows[row], [])
  var sum = List<Term>(), at = 0
  sum.reserve(terms.size + added.size)
  for Term { unknown, coefficient } in added {
    while at < terms.size and terms[at].unknown < unknown {
      sum.push(terms[at])
      at += 1
    }

    var total = factor * coefficient
    if at < terms.size and terms[at].unknown == unknown {
      total += terms[at].coefficient
      at += 1
    } else {
      @rows_with[unknown].push(row)
    }

    if total % 3 != 0 { sum.push(Term { unknown, coefficient: total % 3 }) }
  }

  sum.extend(terms[at..])
  @rows[row] = sum
}
