import random
import ./laurent { Laurent }

fn drawn_value(edit rng: random.Rng) -> Laurent {
  Laurent(List.filled_by(1 + rng.below(3), _ => 2 * rng.below(2) - 1))
}

test "a row's entries stay in order and its terms stay counted, after each kind of change" {
  var rng = random.new(each(0..50))
  var row = Row<Laurent>.new(), other = Row<Laurent>.new()
  for _ in 0..3 { other.add(rng.below(5), drawn_value(edit rng)) }
  for _ in 0..20 {
    (column, value) = (rng.below(5), drawn_value(edit rng))
    match rng.below(5) {
      0 => row.add(column, value)
      1 => _ = row.remove(column)
      2 => _ = row.subtract(value, other)
      3 => row.multiply(value)
      else => {
        row.multiply(value)
        row.divide(value)
      }
    }

    columns = row.entries.map(entry => entry.column)
    expect columns == Set.of(columns).keys().sorted()
    expect row.entries.all(entry => not entry.value.is_zero())
    expect row.terms == F64(row.entries.sum(entry => entry.value.span().size))
  }
}

test "values in one column are added together, and leave no entry if they cancel" {
  var row = Row<Laurent>.new()
  row.add(2, Laurent([1, -1]))
  row.add(2, Laurent([0, 1]))
  expect row.get(2) == Laurent([1])
  row.add(2, Laurent([-1]))
  expect row.get(2) is none and row.terms == 0.0
}
