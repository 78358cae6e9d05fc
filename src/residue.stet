// Arithmetic modulo a large prime.
import ./ring { Ring }

const radix = 1 << 61
const prime = radix - 1

pub type Residue { value: Int } where 0 <= value < prime

pub Residue is Ring {
  fn from_int(n: Int) -> Residue { Residue(n) }

  fn is_zero(self) -> Bool { @value == 0 }

  fn is_unit(self) -> Bool { @value != 0 }

  fn length(self) -> Size { 1 }

  fn minus(take self, other: Residue) -> Residue { Residue(@value - other.value) }

  // The radix leaves a remainder of 1, so adding the two digits saves a slow division.
  fn times(self, other: Residue) -> Residue {
    claim result.value == @value * other.value % prime

    product = i128(@value) * other.value
    Residue(Int(product / radix) + Int(product % radix))
  }

  // By Fermat's little theorem, the divisor's inverse is its power prime - 2.
  fn divided_by(take self, divisor: Residue) -> Residue {
    var quotient = self, square = divisor
    for bit in 0..61 {
      if (((prime - 2) >> bit) & 1) == 1 { quotient = quotient.times(square) }
      square = square.times(square)
    }

    quotient
  }
}

pub fn Residue.new(n: Int) -> Residue { Residue { value: n.floor_mod(prime) } }
