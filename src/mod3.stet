// Sparse Gaussian elimination, modulo 3.
part mod3_proofs

import ./indexes { are_below }

// No unknown can cost this much to eliminate, since a list has at most 2^48 items.
const ample_budget = i128(1) << 100

type Mod3 = Int where 0 <= it <= 2

type Term { unknown: Int, coefficient: Mod3 } where coefficient != 0

type System {
  // Each row's terms add up to 0, and are in the order of their unknowns.
  rows: List<List<Term>>,
  // For each unknown, the rows that have it. A row stays listed after the unknown cancels out of
  // it, until `tidy` is called.
  rows_with: List<List<Int>>,
}
  claim every terms in @rows { are_known(terms, @rows_with.size) and are_in_order(terms) }
  claim every listed in @rows_with { are_below(listed, @rows.size) }
  claim every method { @rows_with.size == old @rows_with.size }

spec fn are_known(terms: [Term], unknown_count: Int) -> Bool {
  every term in terms { 0 <= term.unknown < unknown_count }
}

// A value for each unknown.
spec data Values { list: List<Int> }

spec fn Values.of(self, unknown: Int) -> Int { @list.get(unknown) else 0 }

spec fn Values.setting(self, unknown: Int, value: Int) -> Values {
  require 0 <= unknown < @list.size

  Values { list: @list.with_item_at(unknown, value) }
}

// Whether each triple of the values adds up to a multiple of 3.
spec fn are_solution(values: Values, triples: [[Int; 3]]) -> Bool {
  every triple in triples { total_of(triple, values) % 3 == 0 }
}

spec fn total_of(triple: [Int; 3], values: Values) -> Int {
  values.of(triple[0]) + values.of(triple[1]) + values.of(triple[2])
}

// Counts solutions by trying 0, 1 and 2 for each of the values before `end`.
spec fn solution_count(triples: [[Int; 3]], values: Values, end: Int) -> Int {
  decreases max(end, 0)

  if not (0 < end <= values.list.size) { return Int(are_solution(values, triples)) }
  solution_count(triples, values.setting(end - 1, 0), end - 1)
    + solution_count(triples, values.setting(end - 1, 1), end - 1)
    + solution_count(triples, values.setting(end - 1, 2), end - 1)
}

// Returns how many of the unknowns can be chosen freely, if each triple of them has to add up to 0.
// A triple may name an unknown more than once.
pub fn free_unknowns(unknown_count: Size, triples: [[Int; 3]]) -> Size {
  spec solutions = solution_count(triples, zeros(unknown_count), unknown_count)

  proved require every triple in triples { are_below(triple, unknown_count) }

  claim power_of_3(result) == solutions
  claim terminates

  var system = System { rows: [], rows_with: List.filled(unknown_count, List<Int>()) }
  for at, triple in triples {
    invariant system.rows_with.size == unknown_count and stand_for(system.rows, triples[..at])
    invariant every unknown in 0..unknown_count { system.lists_all(unknown) }

    system.add_row(triple)
  }

  spec var is_open: List<Bool> = List.filled(unknown_count, true)
  proof rows_count_solutions(system.rows, triples, is_open, zeros(unknown_count), unknown_count)

  // Rows stay short if the cheapest unknowns go first, so each sweep has a larger budget.
  var waiting = List.filled_by(unknown_count, unknown => unknown), budget = i128(0), free = 0
  while not waiting.is_empty() {
    invariant system.rows_with.size == unknown_count and are_below(waiting, unknown_count)
    invariant 0 <= free <= unknown_count - waiting.size
    invariant 0 <= budget < if waiting.is_empty() { 2 * ample_budget } else { ample_budget }
    invariant system.accounts_for(solutions, free, is_open) and are_open(waiting, [], is_open)
    decreases 2 * ample_budget - budget

    budget += budget / 2 + 3
    var too_costly = List<Int>()
    for at, unknown in waiting {
      invariant system.rows_with.size == unknown_count and are_below(too_costly, unknown_count)
      invariant 0 <= free <= unknown_count - too_costly.size - (waiting.size - at)
      invariant too_costly.is_empty() or budget < ample_budget
      invariant system.accounts_for(solutions, free, is_open)
      invariant are_open(waiting[at..], too_costly, is_open)

      system.tidy(unknown)
      spec rows = system.rows
      pivot = system.shortest_row_with(unknown) else {
        proof absent_unknown_triples_count(rows, is_open, unknown)
        spec is_open = is_open.with_item_at(unknown, false)
        free += 1
        continue
      }

      if system.cost(unknown, pivot) > budget {
        too_costly.push(unknown)
      } else {
        system.eliminate(unknown, pivot)
        proof eliminating_keeps_count(rows, system.rows, is_open, unknown, pivot)
        spec is_open = is_open.with_item_at(unknown, false)
      }
    }

    waiting = too_costly
  }

  proof zeros_are_all_that_is_left(system.rows, is_open, unknown_count)
  free
}

fn System.add_row(edit self, triple: [Int; 3]) {
  proved require are_below(triple, @rows_with.size)

  claim @rows.size == old @rows.size + 1
    and every row in 0..old @rows.size { @rows[row] == (old @rows)[row] }
  claim stands_for(@rows[@rows.size - 1], triple)
  claim @lists_as_well_as(old self)

  @rows.push([])
  for unknown in triple {
    @add_to(@rows.size - 1, 1, [Term { unknown, coefficient: 1 }])
  }
}

fn System.tidy(edit self, unknown: Int) {
  require 0 <= unknown < @rows_with.size

  claim @rows == old @rows and @lists_as_well_as(old self) and @is_tidy(unknown)

  edit listed = @rows_with[unknown]
  listed.retain(row => coefficient_of(@rows[row], unknown) != 0)
  listed.sort()
  listed.dedup()
}

fn System.shortest_row_with(self, unknown: Int) -> Int? {
  require 0 <= unknown < @rows_with.size

  claim if result is some(row) { 0 <= row < @rows.size and @rows_with[unknown].has(row) }

  @rows_with[unknown].min_by(row => @rows[row].size)
}

// About how many terms `eliminate` would read.
fn System.cost(self, unknown: Int, pivot: Int) -> i128 {
  require 0 <= unknown < @rows_with.size, 0 <= pivot < @rows.size

  claim result < ample_budget

  var total = i128(0)
  for row in @rows_with[unknown] {
    if row != pivot { total += @rows[row].size + @rows[pivot].size }
  }

  total
}

// Uses up the pivot row to take the unknown out of all the others.
fn System.eliminate(edit self, unknown: Int, pivot: Int) {
  require 0 <= unknown < @rows_with.size, 0 <= pivot < @rows.size

  proved require @lists_all(unknown) and @is_tidy(unknown)

  claim are_reduced(old @rows, @rows, unknown, pivot)
  claim every other in 0..@rows_with.size {
    if other != unknown and (old self).lists_all(other) { @lists_all(other) }
  }

  spec before = @rows
  pivot_terms = replace(edit @rows[pivot], [])

  // Modulo 3, each of 1 and 2 is its own inverse, and doubling negates.
  inverse = coefficient_of(pivot_terms, unknown)
  listed = replace(edit @rows_with[unknown], [])
  for at, row in listed {
    invariant @rows.size == before.size
      and @rows[pivot].is_empty()
      and @rows_with.size == old @rows_with.size

    invariant every other in 0..@rows.size {
      other == pivot
        or if listed[..at].has(other) {
          is_reduced(before[other], @rows[other], unknown, pivot_terms)
        } else {
          @rows[other] == before[other]
        }
    }

    if row == pivot { continue }
    @add_to(row, 2 * coefficient_of(@rows[row], unknown) * inverse % 3, pivot_terms)
  }
}

fn coefficient_of(terms: [Term], unknown: Int) -> Mod3 {
  claim if are_in_order(terms) { result == weight_of(terms, unknown) }

  at = terms.partition_point(term => term.unknown < unknown)
  if terms.get(at) is some(term) and term.unknown == unknown { term.coefficient } else { 0 }
}

// Adds a multiple of some terms to a row.
fn System.add_to(edit self, row: Int, factor: Mod3, added: [Term]) {
  require 0 <= row < @rows.size
  proved require are_known(added, @rows_with.size) and are_in_order(added)

  claim @rows.size == old @rows.size and @lists_as_well_as(old self)
  claim every other in 0..@rows.size { other == row or @rows[other] == (old @rows)[other] }
  claim is_sum(@rows[row], (old @rows)[row], factor, added)

  terms = replace(edit @rows[row], [])
  var sum = List<Term>(), at = 0
  sum.reserve(terms.size + added.size)
  for done, Term { unknown, coefficient } in added {
    invariant 0 <= at <= terms.size and are_in_order(sum) and are_known(sum, @rows_with.size)
    invariant at == terms.size or every term in sum { term.unknown < terms[at].unknown }
    invariant done == added.size or every term in sum { term.unknown < added[done].unknown }
    invariant is_sum(sum, terms[..at], factor, added[..done])

    while at < terms.size and terms[at].unknown < unknown {
      invariant is_sum(sum, terms[..at], factor, added[..done])

      sum.push(terms[at])
      at += 1
    }

    var total = factor * coefficient
    if at < terms.size and terms[at].unknown == unknown {
      total += terms[at].coefficient
      at += 1
    } else {
      @rows_with[unknown].push(row)
    }

    if total % 3 != 0 { sum.push(Term { unknown, coefficient: total % 3 }) }
  }

  sum.extend(terms[at..])
  @rows[row] = sum
}
