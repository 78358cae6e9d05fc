import random
import ./laurent { Laurent }
import ./residue { Residue }

// Expands along the first row.
fn expansion<R: Ring>(rows: [List<R>]) -> R {
  first = rows.first() else return R.from_int(1)
  var total = R.from_int(0)
  for column, value in reverse first {
    minor = rows[1..].map(row => row[..column] + row[column + 1..])
    total = (if value.is_zero() { value } else { value.times(expansion(minor)) }).minus(total)
  }

  total
}

fn agrees_with_expansion<R: Ring>(
  size: Size,
  edit rng: random.Rng,
  draw: fn(edit random.Rng) -> R,
) -> Bool {
  cells = List.filled_by(size * (2 + rng.below(5)), _ => {
    Cell { row: rng.below(size), column: rng.below(size), value: draw(edit rng) }
  })

  is_as_expanded(size, cells)
}

fn is_as_expanded<R: Ring>(size: Size, cells: [Cell<R>]) -> Bool {
  zero = R.from_int(0)
  var rows = List.filled(size, List.filled(size, zero))
  for Cell { row, column, value } in cells {
    rows[row][column] = rows[row][column].minus(zero.minus(value))
  }

  factors = determinant(size, cells)
  var product = factors.rest
  for unit in factors.units { product = product.times(unit) }
  factors.units.all(unit => unit.is_unit()) and [product, zero.minus(product)].has(expansion(rows))
}

test "it agrees with expansion by minors, whether or not there are units to pivot on" {
  var rng = random.new(each(0..300))
  (size, terms, reach) = (rng.below(7), 1 + rng.below(3), [1, 1, 2, 1 << 61][rng.below(4)])
  expect agrees_with_expansion(size, edit rng, (edit source) => {
    Laurent(
      List.filled(source.below(3), 0) + List.filled_by(terms, _ => source.between(-reach, reach))
    )
  })
}

test "it agrees with expansion by minors modulo a prime" {
  var rng = random.new(each(0..300))
  reach = [1, 2, 1 << 61][rng.below(3)]
  expect agrees_with_expansion(
    rng.below(7),
    edit rng,
    (edit source) => Residue(source.between(-reach, reach)),
  )
}

// Pivots that are far apart along the band start groups of their own, which meet later.
test "it agrees with expansion by minors on a shuffled band" {
  var rng = random.new(each(0..150))
  size = 6 + rng.below(6)
  var columns = List.filled_by(size, column => column), cells = List<Cell<Laurent>>()
  rng.shuffle(edit columns)
  for row in 0..size {
    // A factor that a whole row shares often leaves other rows as multiples of their denominators.
    common = Laurent([1 + rng.below(2), rng.below(2)])
    for step in 0..2 + rng.below(2) {
      value = Laurent([rng.between(-2, 2), rng.between(-1, 1)]).times(common)
      cells.push(Cell { row, column: columns[(row + step) % size], value })
    }
  }

  expect is_as_expanded(size, cells)
}
