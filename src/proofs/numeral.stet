// Lemmas about powers of ten and decimal digits.
part of numeral

proof fn size_of_decimal(whole: Int) {
  require whole >= 0
  claim decimal(whole).size >= 1 and whole < big.power(10, decimal(whole).size)
  claim whole == 0 or big.power(10, decimal(whole).size - 1) <= whole
  claim (decimal(whole).size <= 3) == (whole <= 999)
  decreases whole

  if whole >= 10 { size_of_decimal(whole / 10) }
}

proof fn one_place_more(number: Fraction, exponent: Int) {
  claim needs_four_figures(number, exponent - 1)
    == (20 * number.top.value() * big.power(10, -exponent)
      >= 1999 * number.bottom.value() * big.power(10, exponent))
}

proof fn first_guess_is_fine(number: Fraction, exponent: Int) {
  require exponent == decimal(number.top.value()).size - decimal(number.bottom.value()).size - 3
  claim needs_four_figures(number, exponent - 1)

  (top, bottom) = (number.top.value(), number.bottom.value())
  (top_size, bottom_size) = (decimal(top).size, decimal(bottom).size)
  size_of_decimal(top)
  size_of_decimal(bottom)
  (up, down) = (max(1 - exponent, 0), max(exponent - 1, 0))
  big.exponents_add(10, top_size - 1, up)
  big.exponents_add(10, bottom_size, down)
  big.exponents_add(10, bottom_size + down, 3)
  prove big.power(10, top_size - 1) * big.power(10, up)
    == 1000 * big.power(10, bottom_size) * big.power(10, down)
  prove top * big.power(10, up) >= 1000 * bottom * big.power(10, down)
}
