// Exact fractions of any size, for the exact model.
import big { Integer }

// It's in lowest terms, and the denominator is positive.
pub type Fraction { numerator: Integer, denominator: Integer }

pub fn Fraction.of(n: i128) -> Fraction {
  Fraction { numerator: Integer.from_i128(n), denominator: Integer.from_int(1) }
}

fn quotient(dividend: Integer, divisor: Integer, rounding: Round) -> Integer {
  dividend.div_rounded(divisor, rounding) else panic("division by 0")
}

fn reduced(numerator: Integer, denominator: Integer) -> Fraction {
  gcd = numerator.magnitude.gcd(denominator.magnitude)
  common = Integer.from_sign_and_magnitude(denominator.negative, gcd)
  Fraction {
    numerator: quotient(numerator, common, :floor),
    denominator: quotient(denominator, common, :floor),
  }
}

pub fn Fraction.plus(self, other: Fraction) -> Fraction {
  sum = @numerator.mul(other.denominator).add(other.numerator.mul(@denominator))
  reduced(sum, @denominator.mul(other.denominator))
}

pub fn Fraction.minus(self, other: Fraction) -> Fraction {
  @plus(Fraction { numerator: other.numerator.neg(), denominator: other.denominator })
}

pub fn Fraction.times(self, other: Fraction) -> Fraction {
  reduced(@numerator.mul(other.numerator), @denominator.mul(other.denominator))
}

pub fn Fraction.over(self, other: Fraction) -> Fraction {
  reduced(@numerator.mul(other.denominator), @denominator.mul(other.numerator))
}

pub fn Fraction.sign(self) -> Int { @numerator.sign() }

pub fn Fraction.rounded(self, rounding: Round) -> Int {
  quotient(@numerator, @denominator, rounding).to_int() else panic("too large for an Int")
}

test "fractions are exact" {
  third = Fraction.of(1).over(Fraction.of(3))
  expect third.plus(third).plus(third) == Fraction.of(1)
  expect third.minus(Fraction.of(1)) == Fraction.of(4).over(Fraction.of(-6))
  seven_thirds = third.times(Fraction.of(7))
  expect (seven_thirds.rounded(:floor), seven_thirds.rounded(:ceiling)) == (2, 3)
}
