fn Fraction.equals(self, other: Fraction) -> Bool { @is_at_most(other) and other.is_at_most(self) }

fn ratio(numerator: Int, denominator: Int) -> Fraction {
  Fraction.whole(numerator).times(Fraction.whole(denominator).inverse())
}

test "a number is read exactly, however it's written" {
  quarter = each("0.25", "+.25", "25e-2", "25.E-2", "000.2500", "0.0025e+02")
  expect Fraction.of(Number(quarter)).equals(ratio(1, 4))
  expect Fraction.of(Number("-1200")).equals(ratio(-1200, 1))
  expect not Fraction.of(Number("0.25{"0".repeat(6000)}1")).is_at_most(ratio(1, 4))
}

test "a huge exponent isn't worked out" {
  zero = each("0", "-0.0", "0e99999999999999999999", "1e-99999999999999999999")
  expect Fraction.of(Number(zero)).equals(Fraction.whole(0))
}

test "every number can be read" (number: Number) {
  expect Fraction.of(number).is_at_most(Fraction.whole(0)) == (number.float() <= 0.0)
}

type Denominator = Int where 1 <= it <= 1000

test "fractions add, subtract and compare as on paper" (
  a: i16,
  b: Denominator,
  c: i16,
  d: Denominator,
) {
  (ad, cb) = (Int(a) * d, Int(c) * b)
  expect ratio(a, b).plus(ratio(c, d)).equals(ratio(ad + cb, b * d))
  expect ratio(a, b).minus(ratio(c, -d)).equals(ratio(ad + cb, b * d))
  expect ratio(a, b).is_at_most(ratio(c, d)) == (ad <= cb)
}

test "common numerators keep the fractions' signs and proportions" {
  expect common_numerators([ratio(1, 4), ratio(5, -6), ratio(0, 9), ratio(2, 1)])
    == [9, -30, 0, 72].map(n => Integer.from_int(n))
}
