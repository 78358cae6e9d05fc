type Power = Int where -6 <= it <= 6

// Some coefficients, and the power of the first.
data Drawn { coefficients: List<Int>, lowest: Power }

fn Drawn.laurent(self) -> Laurent {
  padded = List.filled(6 + @lowest, 0) + @coefficients + List.filled(6, 0)
  trimmed(padded.map(n => Whole.small(n)), :small(-6))
}

fn Drawn.coefficient(self, power: Int) -> Integer {
  Integer.from_int(@coefficients.get(power - @lowest) else 0)
}

fn Laurent.of_power(self, power: Int) -> Integer {
  lowest = @lowest.to_int() else panic("these powers are small")
  @span().get(power - lowest) else Integer.from_int(0)
}

test "subtracting and multiplying go power by power" (a: Drawn, b: Drawn) {
  (difference, product) = (a.laurent().minus(b.laurent()), a.laurent().times(b.laurent()))
  for power in -14..a.coefficients.size + b.coefficients.size + 14 {
    expect difference.of_power(power) == a.coefficient(power).sub(b.coefficient(power))

    var sum = Integer.from_int(0)
    for part in a.lowest..a.lowest + a.coefficients.size {
      sum = sum.add(a.coefficient(part).mul(b.coefficient(power - part)))
    }

    expect product.of_power(power) == sum
  }
}

test "dividing undoes multiplying" (a: Drawn, b: Drawn) {
  if b.coefficients.all(n => n == 0) { return }
  expect a.laurent().times(b.laurent()).divided_by(b.laurent()) == a.laurent()
}

test "a span drops the zeros at its ends, and keeps those inside" {
  expect "{Laurent([0, 0, 2, 0, -1, 0]).span()}" == "[2, 0, -1]"
  expect Laurent([0, 0]).span().is_empty()
}

test "a power of t is one coefficient, even if the power is beyond an i128" {
  t = Laurent([0, 1])
  var power = if each(true, false) { t } else { Laurent([1]).divided_by(t) }
  for _ in 0..200 { power = power.times(power) }
  expect power.coefficients.size == 1

  difference = power.minus(power.times(t).times(t))
  expect "{difference.span()}" == "[1, 0, -1]"
  expect difference.divided_by(power).minus(Laurent([1, 0, -1])).is_zero()
}
