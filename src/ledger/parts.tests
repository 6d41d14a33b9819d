import ./samples { measured }

fn certified(value: Str, uncertainty: Str) -> Measurement {
  Measurement { ..measured("NPL", [2]), value: Number(value), uncertainty: Number(uncertainty) }
}

test "numbers are compared past the digits of a float" {
  (low, high) = each(("0.003", "0.004"), ("0.004", "0.00400000000000000000001"), ("9", "1e1"))
  expect is_below(Number(low), Number(high)) and not is_below(Number(high), Number(low))
  expect not is_below(Number(each("0.004", "4e-3")), Number(each("0.004", "+.00400")))
}

test "the own part is what's left in quadrature" {
  expect own_uncertainty(certified("100", "5"), Number("4")) == 3.0
  expect own_uncertainty(certified("100", "0.005"), none) == 0.005
}

test "parts that a float can't tell apart still leave their difference" {
  // The squares differ by 4e-30.
  nearly_one = Number("0.{"9".repeat(29)}8")
  expect (own_uncertainty(certified("0", "1"), nearly_one) / 2e-15 - 1.0).abs() < 1e-15
  expect unshared(Number("1"), nearly_one).float() == 2e-30
  expect unshared(Number("0.004"), none).float() == 0.004 and unshared(none, none).float() == 0.0
}

type Exponent = Int where -30 <= it <= 15

test "an own part may be exactly 1e-13 of the value, and no less" (exponent: Exponent) {
  sign = each("", "-")
  (uncertainty, part) = ("5e{exponent}", Number("4e{exponent}"))
  expect is_own_part_resolved(certified("{sign}3e{exponent + 13}", uncertainty), part)
  larger = "{sign}3.{"0".repeat(30)}1e{exponent + 13}"
  expect not is_own_part_resolved(certified(larger, uncertainty), part)
}

test "an own part may be exactly 1e-30 or 1e30, and nothing beyond" {
  expect is_own_part_resolved(certified("0", "2.6e-30"), Number("2.4e-30"))
  expect not is_own_part_resolved(certified("0", "2.6e-30"), Number("2.4{"0".repeat(30)}1e-30"))

  // With t = 1e-10, (1 + t²)² - (2t)² is (1 - t²)², and (1 + t²)² - t² is above 1.
  largest = certified("0", "1.00000000000000000001e30")
  expect is_own_part_resolved(largest, Number("2e20"))
  expect not is_own_part_resolved(largest, Number("1e20"))
}

test "a shared part that's as large as the uncertainty leaves too small an own part" {
  expect not is_own_part_resolved(certified("0", "0.004"), Number(each("4e-3", "0.005", "1e30")))
}

type Nines = Int where 0 <= it <= 40
type Decades = Int where -20 <= it <= 12

test "floats only accept an own part that fractions would" (
  exponent: Exponent,
  nines: Nines,
  above: Decades,
) {
  measurement = certified("{each("", "-")}1e{exponent + above}", "1e{exponent}")
  part = Number("0.{"9".repeat(nines)}5e{exponent}")
  expect leaves_own_part(measurement, part) == is_own_part_resolved(measurement, part)
}

test "floats don't overlook an own part's upper limit, or a gap that's only rounding" {
  expect not leaves_own_part(certified("0", "1.00000000000000000001e30"), Number("1"))

  // This lies midway between 1 and the next float, and rounds down.
  midway = "1.00000000000000011102230246251565404236316680908203125"
  expect not leaves_own_part(certified("0", "{midway}{"0".repeat(20)}1"), Number(midway))
}
