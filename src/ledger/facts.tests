test "a label is one visible line" {
  expect Label.of(each("PTB", "TÜBİTAK UME", "µΩ/Ω")) is not none
  expect Label.of(each("", " ", "a\nb", "a\tb", "\u{1b}[2J", "\u{202e}BTP")) is none
}

test "a number is finite, and keeps its spelling" {
  expect Number.of(each("", "abc", "1,5", " 1", "NaN", "inf", "1e31", "-1e31", "1e999")) is none
  expect "{Number("-2.50e-7")}" == "-2.50e-7"
  expect Number("-2.50e-7").float() == -0.00000025
}

test "a zero has no sign, and a number that's too small for a float is one" {
  zero = each("-0.0", "+.0", "0e99999999999999999999", "1e-999", "-1e-99999999999999999999")
  expect Number(zero).exact() == Number("0").exact()
  expect Number("5e-324").exact() != Number(each("0", "-5e-324", "6e-324")).exact()
}

test "an uncertainty is positive, and large enough to compute with" {
  expect not is_resolved(Number("0"), Number(each("0", "-0.1", "1e-31", "1e-999")))
  expect not is_resolved(Number(each("1000", "-1000")), Number("9e-11"))
  expect is_resolved(Number("1000"), Number("2e-10"))
  expect is_resolved(Number("0"), Number("1e-30"))
}

type Exponent = Int where -17 <= it <= 20

test "an uncertainty that's exactly on its limit is enough" (digits: i32, exponent: Exponent) {
  least = max(1, Int(digits).abs())
  expect is_resolved(Number("{digits}e{exponent}"), Number("{least}e{exponent - 13}"))
}

test "a shared part is from 1e-30 to 1e30, to the last digit" {
  nines = "9".repeat(30)
  expect SharedPart.of(Number(each("1e-30", "0.0100e-28", "+.004", nines, "10.0e29"))) is not none
  outside = each("0", "-0.004", "-1e30", "1e-999", "0.{nines}e-30", "1{"0".repeat(30)}.1")
  expect SharedPart.of(Number(outside)) is none
}
