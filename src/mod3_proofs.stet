// Proofs that elimination counts the solutions. An unknown is open until it has been eliminated or
// found to be free, and each step keeps account of the ways to choose the open ones.
part of mod3

spec fn power_of_3(n: Int) -> Int {
  decreases max(n, 0)

  if n <= 0 { 1 } else { 3 * power_of_3(n - 1) }
}

spec fn zeros(size: Int) -> Values { Values { list: range_list(0, size).map(_ => 0) } }

spec fn are_in_order(terms: [Term]) -> Bool {
  every j in 0..terms.size {
    every i in 0..j { terms[i].unknown < terms[j].unknown }
  }
}

spec fn mentions(terms: [Term], unknown: Int) -> Bool {
  any term in terms { term.unknown == unknown }
}

// A product with 0, 1 or 2, written so that the proofs stay linear.
spec fn times(residue: Int, n: Int) -> Int {
  if residue == 0 { 0 } else if residue == 1 { n } else { 2 * n }
}

spec fn value_of(terms: [Term], values: Values) -> Int {
  terms.sum(term => times(term.coefficient, values.of(term.unknown)))
}

spec fn weight_of(terms: [Term], unknown: Int) -> Int {
  terms.sum(term => if term.unknown == unknown { Int(term.coefficient) } else { 0 })
}

spec fn is_sum(sum: [Term], terms: [Term], factor: Int, added: [Term]) -> Bool {
  every values: Values {
    (value_of(sum, values) - value_of(terms, values) - times(factor, value_of(added, values))) % 3
      == 0
  }
}

spec fn stands_for(terms: [Term], triple: [Int; 3]) -> Bool {
  every values: Values {
    (value_of(terms, values) - total_of(triple, values)) % 3 == 0
  }
}

spec fn stand_for(rows: [List<Term>], triples: [[Int; 3]]) -> Bool {
  rows.size == triples.size and every at in 0..rows.size { stands_for(rows[at], triples[at]) }
}

spec fn is_reduced(before: [Term], after: [Term], unknown: Int, pivot: [Term]) -> Bool {
  is_sum(after, before, 2 * weight_of(before, unknown) * weight_of(pivot, unknown) % 3, pivot)
}

spec fn are_reduced(before: [List<Term>], after: [List<Term>], unknown: Int, pivot: Int) -> Bool {
  after.size == before.size
    and 0 <= pivot < before.size
    and after[pivot].is_empty()
    and every row in 0..before.size {
      row == pivot or is_reduced(before[row], after[row], unknown, before[pivot])
    }
}

spec fn System.lists_all(self, unknown: Int) -> Bool {
  0 <= unknown < @rows_with.size and every row in 0..@rows.size {
    if mentions(@rows[row], unknown) { @rows_with[unknown].has(row) }
  }
}

spec fn System.lists_as_well_as(self, other: System) -> Bool {
  every unknown in 0..@rows_with.size {
    if other.lists_all(unknown) { @lists_all(unknown) }
  }
}

spec fn System.is_tidy(self, unknown: Int) -> Bool {
  @rows_with.get(unknown) is some(listed)
    and (every row in listed {
      0 <= row < @rows.size and weight_of(@rows[row], unknown) != 0
    })
    and every j in 0..listed.size {
      every i in 0..j { listed[i] != listed[j] }
    }
}

spec fn System.accounts_for(self, solutions: Int, free: Int, is_open: [Bool]) -> Bool {
  is_open.size == @rows_with.size
    and solutions == power_of_3(free) * open_count(@rows, is_open)
    and every unknown in 0..is_open.size {
      if is_open[unknown] { @lists_all(unknown) }
    }
}

// Whether the two lists have each open unknown once between them, and no other.
spec fn are_open(first: [Int], second: [Int], is_open: [Bool]) -> Bool {
  every unknown in 0..is_open.size {
    first.count_of(unknown) + second.count_of(unknown) == Int(is_open[unknown])
  }
}

spec fn satisfy(values: Values, rows: [List<Term>]) -> Bool {
  opaque
  every terms in rows { value_of(terms, values) % 3 == 0 }
}

spec fn open_count(rows: [List<Term>], is_open: [Bool]) -> Int {
  opaque
  ways(rows, is_open, zeros(is_open.size), is_open.size)
}

// Counts the ways to satisfy the rows by changing the open values before `end`.
spec fn ways(rows: [List<Term>], is_open: [Bool], values: Values, end: Int) -> Int {
  decreases max(end, 0)

  if not (0 < end <= min(values.list.size, is_open.size)) { return Int(satisfy(values, rows)) }
  if not is_open[end - 1] { return ways(rows, is_open, values, end - 1) }
  ways(rows, is_open, values.setting(end - 1, 0), end - 1)
    + ways(rows, is_open, values.setting(end - 1, 1), end - 1)
    + ways(rows, is_open, values.setting(end - 1, 2), end - 1)
}

// A change of the rows that closes an unknown.
spec data Step { before: List<List<Term>>, after: List<List<Term>>, unknown: Int, is_free: Bool }

spec fn Step.scaled(self, count: Int) -> Int {
  if @is_free { 3 * count } else { count }
}

spec fn Step.holds_at(self, values: Values) -> Bool {
  opaque
  0 <= @unknown < values.list.size
    and Int(satisfy(values.setting(@unknown, 0), @before))
        + Int(satisfy(values.setting(@unknown, 1), @before))
        + Int(satisfy(values.setting(@unknown, 2), @before))
      == @scaled(Int(satisfy(values, @after)))
}

// Whether the step scales the ways to choose the values before `end`, and its own unknown's.
spec fn Step.holds_up_to(self, is_open: [Bool], values: Values, end: Int) -> Bool {
  opaque
  if not (0 <= @unknown < min(values.list.size, is_open.size)) { return false }
  @scaled(ways(@after, is_open.with_item_at(@unknown, false), values, end))
    == if @unknown < end {
      ways(@before, is_open, values, end)
    } else {
      ways(@before, is_open, values.setting(@unknown, 0), end)
        + ways(@before, is_open, values.setting(@unknown, 1), end)
        + ways(@before, is_open, values.setting(@unknown, 2), end)
    }
}

proof fn step_scales_ways(step: Step, is_open: [Bool], values: Values, end: Int) {
  require is_open.get(step.unknown) == true,
    0 <= end <= values.list.size,
    values.list.size == is_open.size
  require every others: Values {
    if others.list.size == is_open.size { step.holds_at(others) }
  }

  decreases end

  claim step.holds_up_to(is_open, values, end)

  if end == 0 {
    // With nothing else to choose, this is what the step itself says.
    prove step.holds_at(values)
  } else if end - 1 == step.unknown or not is_open[end - 1] {
    step_scales_ways(step, is_open, values, end - 1)
  } else {
    step_scales_ways(step, is_open, values.setting(end - 1, 0), end - 1)
    step_scales_ways(step, is_open, values.setting(end - 1, 1), end - 1)
    step_scales_ways(step, is_open, values.setting(end - 1, 2), end - 1)
    step_passes_open_value(step, is_open, values, end - 1)
  }
}

proof fn step_passes_open_value(step: Step, is_open: [Bool], values: Values, at: Int) {
  require is_open.get(step.unknown) == true, values.list.size == is_open.size
  require at != step.unknown, is_open.get(at) == true
  require step.holds_up_to(is_open, values.setting(at, 0), at)
  require step.holds_up_to(is_open, values.setting(at, 1), at)
  require step.holds_up_to(is_open, values.setting(at, 2), at)

  claim step.holds_up_to(is_open, values, at + 1)

  if at < step.unknown {
    choices_commute(step.before, is_open, values, at, step.unknown, 0)
    choices_commute(step.before, is_open, values, at, step.unknown, 1)
    choices_commute(step.before, is_open, values, at, step.unknown, 2)
  }
}

proof fn choices_commute(
  rows: [List<Term>],
  is_open: [Bool],
  values: Values,
  at: Int,
  other: Int,
  value: Int,
) {
  require 0 <= at < other < values.list.size, is_open.get(at) == true

  changed = values.setting(other, value)

  claim ways(rows, is_open, changed, at + 1)
    == ways(rows, is_open, values.setting(at, 0).setting(other, value), at)
      + ways(rows, is_open, values.setting(at, 1).setting(other, value), at)
      + ways(rows, is_open, values.setting(at, 2).setting(other, value), at)
}

proof fn absent_unknown_triples_count(rows: [List<Term>], is_open: [Bool], unknown: Int) {
  require 0 <= unknown < is_open.size, is_open[unknown]
  require every terms in rows { not mentions(terms, unknown) }

  claim open_count(rows, is_open) == 3 * open_count(rows, is_open.with_item_at(unknown, false))

  step = Step { before: rows, after: rows, unknown, is_free: true }
  prove every values: Values {
    if values.list.size == is_open.size { step.holds_at(values) }
  } by {
    // Each of its three values does as well as any other.
    absent_unknown_is_free(rows, values, unknown, 0)
    absent_unknown_is_free(rows, values, unknown, 1)
    absent_unknown_is_free(rows, values, unknown, 2)
  }

  step_scales_ways(step, is_open, zeros(is_open.size), is_open.size)
}

proof fn absent_unknown_is_free(rows: [List<Term>], values: Values, unknown: Int, value: Int) {
  require 0 <= unknown < values.list.size, every terms in rows { not mentions(terms, unknown) }

  changed = values.setting(unknown, value)

  claim satisfy(changed, rows) == satisfy(values, rows)
}

proof fn eliminating_keeps_count(
  before: [List<Term>],
  after: [List<Term>],
  is_open: [Bool],
  unknown: Int,
  pivot: Int,
) {
  require 0 <= unknown < is_open.size,
    is_open[unknown],
    every terms in before { are_in_order(terms) }
  require are_reduced(before, after, unknown, pivot), weight_of(before[pivot], unknown) != 0

  claim open_count(before, is_open) == open_count(after, is_open.with_item_at(unknown, false))

  step = Step { before, after, unknown, is_free: false }
  prove every values: Values {
    if values.list.size == is_open.size { step.holds_at(values) }
  } by {
    elimination_holds(step, values, pivot)
  }

  step_scales_ways(step, is_open, zeros(is_open.size), is_open.size)
}

proof fn elimination_holds(step: Step, values: Values, pivot: Int) {
  (before, after, unknown) = (step.before, step.after, step.unknown)

  require 0 <= unknown < values.list.size, every terms in before { are_in_order(terms) }
  require are_reduced(before, after, unknown, pivot), weight_of(before[pivot], unknown) != 0

  claim step.is_free or step.holds_at(values)

  pivot_decides_unknown(before, after, values, unknown, pivot, 0)
  pivot_decides_unknown(before, after, values, unknown, pivot, 1)
  pivot_decides_unknown(before, after, values, unknown, pivot, 2)
  one_value_fits(before[pivot], values, unknown)
}

spec fn fits(terms: [Term], values: Values, unknown: Int, value: Int) -> Bool {
  opaque
  0 <= unknown < values.list.size and value_of(terms, values.setting(unknown, value)) % 3 == 0
}

proof fn one_value_fits(terms: [Term], values: Values, unknown: Int) {
  require 0 <= unknown < values.list.size, are_in_order(terms), weight_of(terms, unknown) != 0

  claim Int(fits(terms, values, unknown, 0))
      + Int(fits(terms, values, unknown, 1))
      + Int(fits(terms, values, unknown, 2))
    == 1

  value_follows_weight(terms, values, unknown, 0)
  value_follows_weight(terms, values, unknown, 1)
  value_follows_weight(terms, values, unknown, 2)
}

proof fn pivot_decides_unknown(
  before: [List<Term>],
  after: [List<Term>],
  values: Values,
  unknown: Int,
  pivot: Int,
  value: Int,
) {
  require 0 <= unknown < values.list.size, every terms in before { are_in_order(terms) }
  require are_reduced(before, after, unknown, pivot), weight_of(before[pivot], unknown) != 0

  changed = values.setting(unknown, value)

  claim satisfy(changed, before)
    == (fits(before[pivot], values, unknown, value) and satisfy(values, after))

  if fits(before[pivot], values, unknown, value) {
    prove every row in 0..before.size {
      (value_of(before[row], changed) % 3 == 0) == (value_of(after[row], values) % 3 == 0)
    } by {
      if row != pivot {
        reduced_row_agrees(before[row], after[row], before[pivot], values, unknown, value)
      }
    }
  }
}

proof fn reduced_row_agrees(
  before: [Term],
  after: [Term],
  pivot: [Term],
  values: Values,
  unknown: Int,
  value: Int,
) {
  require 0 <= unknown < values.list.size,
    are_in_order(before),
    are_in_order(pivot),
    weight_of(pivot, unknown) != 0
  require is_reduced(before, after, unknown, pivot), fits(pivot, values, unknown, value)

  claim fits(before, values, unknown, value) == (value_of(after, values) % 3 == 0)

  value_follows_weight(before, values, unknown, value)
  value_follows_weight(pivot, values, unknown, value)
}

proof fn value_follows_weight(terms: [Term], values: Values, unknown: Int, value: Int) {
  require 0 <= unknown < values.list.size, are_in_order(terms)
  decreases terms.size

  claim 0 <= weight_of(terms, unknown) <= 2
  claim value_of(terms, values.setting(unknown, value))
    == value_of(terms, values) + times(weight_of(terms, unknown), value - values.of(unknown))

  if terms.size > 0 {
    value_follows_weight(terms[..terms.size - 1], values, unknown, value)
  }
}

proof fn rows_count_solutions(
  rows: [List<Term>],
  triples: [[Int; 3]],
  is_open: [Bool],
  values: Values,
  end: Int,
) {
  require stand_for(rows, triples),
    not is_open.has(false),
    0 <= end <= values.list.size,
    values.list.size == is_open.size
  decreases end

  claim ways(rows, is_open, values, end) == solution_count(triples, values, end)

  if end > 0 {
    rows_count_solutions(rows, triples, is_open, values.setting(end - 1, 0), end - 1)
    rows_count_solutions(rows, triples, is_open, values.setting(end - 1, 1), end - 1)
    rows_count_solutions(rows, triples, is_open, values.setting(end - 1, 2), end - 1)
  }
}

proof fn zeros_are_all_that_is_left(rows: [List<Term>], is_open: [Bool], end: Int) {
  require not is_open.has(true), 0 <= end <= is_open.size
  decreases end

  claim ways(rows, is_open, zeros(is_open.size), end) == 1

  if end > 0 { zeros_are_all_that_is_left(rows, is_open, end - 1) }
}
