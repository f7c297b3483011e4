// Lemmas about powers of ten and decimal digits.
part of numeral

proof fn size_of_decimal(whole: Int) {
  require whole >= 0
  claim decimal(whole).size >= 1 and whole < big.power(10, decimal(whole).size)
  claim whole == 0 or big.power(10, decimal(whole).size - 1) <= whole
  claim (decimal(whole).size <= 3) == (whole <= 999)
  decreases whole

  if whole >= 10 { size_of_decimal(whole / 10) }
}

proof fn one_place_more(number: Fraction, exponent: Int) {
  claim needs_four_figures(number, exponent - 1)
    == (20 * number.top.value() * big.power(10, -exponent)
      >= 1999 * number.bottom.value() * big.power(10, exponent))
}

proof fn first_guess_is_fine(number: Fraction, exponent: Int) {
  require exponent == decimal(number.top.value()).size - decimal(number.bottom.value()).size - 3
  claim needs_four_figures(number, exponent - 1)

  (top, bottom) = (number.top.value(), number.bottom.value())
  (top_size, bottom_size) = (decimal(top).size, decimal(bottom).size)
  size_of_decimal(top)
  size_of_decimal(bottom)
  (up, down) = (max(1 - exponent, 0), max(exponent - 1, 0))
  big.exponents_add(10, top_size - 1, up)
  big.exponents_add(10, bottom_size, down)
  big.exponents_add(10, bottom_size + down, 3)
}

// Cutting a number's digits in two divides it by a power of ten.
proof fn cut_digits(whole: Int, places: Int) {
  require whole >= 0, 0 <= places < decimal(whole).size

  spec at = decimal(whole).size - places
  claim decimal(whole)[..at] == decimal(whole / big.power(10, places))
  claim value_of_digits(decimal(whole)[at..], 10) == whole % big.power(10, places)

  decreases places

  if places > 0 { cut_digits(whole / 10, places - 1) }
}

proof fn point_among_digits(whole: Int, places: Int) {
  require whole >= 0, 0 < places < decimal(whole).size

  spec at = decimal(whole).size - places
  spec before = whole / big.power(10, places)
  claim decimal(whole)[..at] == decimal(before)
  claim spelling.is_plain(decimal_with_commas(before) + ['.'] + decimal(whole)[at..], whole, places)

  cut_digits(whole, places)
}

proof fn zeros_after_point(whole: Int, places: Int) {
  require whole >= 0, places >= decimal(whole).size

  spec after = "0".repeat(places - decimal(whole).size).bytes + decimal(whole)
  claim spelling.is_plain("0.".bytes + after, whole, places)

  size_of_decimal(whole)
  leading_zeros("0".repeat(places - decimal(whole).size).bytes, decimal(whole))
}

proof fn leading_zeros(zeros: [u8], digits: [u8]) {
  require every byte in zeros { byte == '0' }
  claim value_of_digits(zeros + digits, 10) == value_of_digits(digits, 10)
  decreases zeros.size + digits.size

  if digits.size > 0 {
    leading_zeros(zeros, digits[..digits.size - 1])
  } else if zeros.size > 0 {
    leading_zeros(zeros[..zeros.size - 1], digits)
  }
}

proof fn add_zeros(whole: Int, count: Int) {
  require whole > 0, count >= 0
  claim decimal(whole) + "0".repeat(count).bytes == decimal(whole * big.power(10, count))
  decreases count

  if count > 0 { add_zeros(whole, count - 1) }
}

proof fn drop_zeros(whole: Int, count: Int) {
  require whole >= 0, 0 <= count < decimal(whole).size
  require every at in decimal(whole).size - count..decimal(whole).size { decimal(whole)[at] == '0' }

  spec kept = decimal(whole)[..decimal(whole).size - count]
  claim whole % big.power(10, count) == 0
  claim kept == decimal(whole / big.power(10, count))
  claim value_of_digits(kept, 10) == whole / big.power(10, count)

  cut_digits(whole, count)
  leading_zeros(decimal(whole)[kept.size..], [])
}

proof fn shift_point(digits: Int, zeros: Int, places: Int, number: Fraction) {
  require zeros >= 0, places >= 0
  require digits * big.power(10, zeros) * number.bottom.value()
    == number.top.value() * big.power(10, places)
  claim digits * big.power(10, zeros - places) * number.bottom.value()
    == number.top.value() * big.power(10, places - zeros)

  if zeros >= places {
    big.exponents_add(10, places, zeros - places)
  } else {
    big.exponents_add(10, zeros, places - zeros)
  }
}

proof fn nearest_is_exact(whole: Int, top: Int, bottom: Int) {
  require top >= 0, bottom > 0, top % bottom == 0, fraction.is_nearest(whole, top, bottom)
  claim whole * bottom == top
}
