// Exact arithmetic on fractions of any size.
pub module

import big { Integer, Nat }
import ./facts { ExactValue, Number }

// It isn't kept in lowest terms, since reducing a long one would cost more than all the rest.
pub type Fraction { numerator: Integer, denominator: Nat } where not denominator.is_zero()

pub fn Fraction.whole(n: Int) -> Fraction {
  Fraction { numerator: Integer.from_int(n), denominator: Nat.from_u64(1) }
}

pub fn Fraction.of(number: Number) -> Fraction {
  ExactValue { is_negative, digits, exponent } = number.exact()
  if digits.is_empty() { return Fraction.whole(0) }
  magnitude = Nat.parse_decimal(digits, digits.size) else panic("these are digits")
  ten = Nat.from_u64(10)
  Fraction {
    numerator: Integer.from_sign_and_magnitude(
      is_negative,
      magnitude.mul(ten.pow(max(0, exponent))),
    ),
    denominator: ten.pow(max(0, -exponent)),
  }
}

// The result is over the least common denominator, which keeps a long sum's from growing.
pub fn Fraction.plus(self, other: Fraction) -> Fraction {
  common = @denominator.gcd(other.denominator)
  mine = quotient(@denominator, common)
  theirs = quotient(other.denominator, common)
  Fraction {
    numerator: @numerator.mul(theirs.to_integer()).add(other.numerator.mul(mine.to_integer())),
    denominator: @denominator.mul(theirs),
  }
}

pub fn Fraction.minus(self, other: Fraction) -> Fraction {
  @plus(Fraction { ..other, numerator: other.numerator.neg() })
}

pub fn Fraction.times(self, other: Fraction) -> Fraction {
  Fraction {
    numerator: @numerator.mul(other.numerator),
    denominator: @denominator.mul(other.denominator),
  }
}

pub fn Fraction.squared(self) -> Fraction { @times(self) }

pub fn Fraction.inverse(self) -> Fraction {
  require not @numerator.is_zero()

  Fraction {
    numerator: Integer.from_sign_and_magnitude(@numerator.negative, @denominator),
    denominator: @numerator.magnitude,
  }
}

pub fn Fraction.is_at_most(self, other: Fraction) -> Bool { @minus(other).numerator.sign() <= 0 }

// The nearest float. The fraction has to be within a float's range.
pub fn Fraction.float(self) -> F64 {
  @numerator.divide_to_float(@denominator.to_integer()) else panic("it's too large for a float")
}

// The fractions' numerators, once they're over their least common denominator.
pub fn common_numerators(fractions: [Fraction]) -> List<Integer> {
  var common = Nat.from_u64(1)
  for item in fractions {
    common = common.mul(quotient(item.denominator, common.gcd(item.denominator)))
  }

  fractions.map(item => item.numerator.mul(quotient(common, item.denominator).to_integer()))
}

fn quotient(multiple: Nat, divisor: Nat) -> Nat {
  multiple.div_rem(divisor)?.quotient else panic("a denominator isn't 0")
}
