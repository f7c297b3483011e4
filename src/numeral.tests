type Part = u32 where it > 0
type Shift = Int where -30 <= it <= 30

fn ratio(top: u64, bottom: u64) -> Fraction { Fraction(Nat.from_u64(top), Nat.from_u64(bottom)) }

fn written(digits: u64, exponent: Int) -> Text {
  Numeral { digits: Nat.from_u64(digits), exponent }.text()
}

test "a numeral is written as people would" {
  expect written(5280, 0) == "5,280" and written(350, -2) == "3.50" and written(35, -2) == "0.35"
  expect written(1, 9) == "10⁹" and written(1_000_000, 0) == "10⁶" and written(300, 6) == "3.00×10⁸"
  expect written(1, -4) == "0.0001" and written(25, -6) == "2.5×10⁻⁵" and written(1, 5) == "100,000"
  expect written(31_557_600, 0) == "31,557,600" and written(123_456_789, -3) == "123,456.789"
}

test "an answer has three significant figures" {
  expect rounded(ratio(100, 193)).text() == "0.518"
  expect rounded(ratio(2, 1)).text() == "2.00"
  expect rounded(ratio(123_456, 1)).text() == "123,000"
  expect rounded(ratio(1, 3_000_000)).text() == "3.33×10⁻⁷"
}

test "a half rounds up, and may carry" {
  expect rounded(ratio(1005, 1000)).text() == "1.01"
  expect rounded(ratio(9995, 10)).text() == "1,000"
  expect rounded(ratio(9995, 10_000)).text() == "1.00"
  expect rounded(ratio(99_949, 100_000)).text() == "0.999"
}

test "rounding keeps three digits at any size" (top: Part, bottom: Part, shift: Shift) {
  expect rounded(ratio(top, bottom).times(power_of_ten(shift))).digits.decimal().size == 3
}

test "an exact number is a decimal if it can be" {
  expect exact_text(ratio(254, 100)) == "2.54" and exact_text(ratio(7200, 2)) == "3,600"
  expect exact_text(ratio(1, 1024)) == "0.0009765625"
  expect exact_text(ratio(1000, 1930)) == "100/193"
  expect exact_text(ratio(1, 193_000_000)) == "1/(1.93×10⁸)"
}

// A power of two has the most places for its size.
expect exact_decimal(ratio(1, 2).pow(each(1, 64, 300))) is not none
expect exact_decimal(ratio(1, 2).pow(300).times(ratio(1, 3))) is none

test "a decimal is found again from its value" (digits: Part, exponent: Shift) {
  value = Numeral { digits: Nat.from_u64(digits), exponent }.value()
  found = exact_decimal(value) else panic("it's a decimal")
  expect found.value().compare(value) == 0
}
