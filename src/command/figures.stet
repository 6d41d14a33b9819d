// Rounds computed numbers for printing. A value is shown to the decimal place of the second
// significant digit of its uncertainty.
import drift/evaluation { ShownDay }

internal fn rounded(value: F64, uncertainty: F64) -> Text {
  magnitude =
    uncertainty.log10().floor().to_int() else panic("an uncertainty is positive and finite")
  fixed(value, max(0, 1 - magnitude))
}

internal fn rounded_uncertainty(uncertainty: F64) -> Text { rounded(uncertainty, uncertainty) }

internal fn rounded_day(day: ShownDay) -> Text { fixed(F64(day), 2) }

// Leaves the sign off a number that rounds to zero.
internal fn fixed(value: F64, places: Int) -> Text {
  text = value.to_fixed(places)
  if text.to_float() == 0.0 { text.trim_prefix("-") } else { text }
}

expect rounded(100.001234, 0.00025) == "100.00123"
expect rounded(1.0000001234567, 2.5e-12) == "1.0000001234567"
expect rounded(1234.56, 250.0) == "1235"
expect rounded(-0.0001, 0.1) == "0.00"
expect rounded_uncertainty(0.001) == "0.0010"
