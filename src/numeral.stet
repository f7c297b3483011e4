// Decimal numbers as people write them, and the rounding of an answer to one.
part proofs/numeral

import big { Nat }
import ./fraction { Fraction }
import ./spelling

// This stands for digits × 10^exponent. Zeros that were written are kept, so 3.50 isn't 3.5.
pub data Numeral { digits: Nat, exponent: Int } where not digits.is_zero()

pub const superscript_digits = ['⁰', '¹', '²', '³', '⁴', '⁵', '⁶', '⁷', '⁸', '⁹']

const answer_digits = 3

pub fn Numeral.one() -> Numeral { Numeral { digits: Nat.from_u64(1), exponent: 0 } }

pub fn Numeral.is_one(self) -> Bool { @value().compare(Fraction.one()) == 0 }

pub fn Numeral.pow(self, power: Size) -> Numeral {
  Numeral { digits: @digits.pow(power), exponent: @exponent * power }
}

pub fn Numeral.value(self) -> Fraction {
  claim result.top.value() == @digits.value() * big.power(10, @exponent)
  claim result.bottom.value() == big.power(10, -@exponent)

  Fraction(@digits, Nat.from_u64(1)).times(power_of_ten(@exponent))
}

// In a claim, `big.power` is 1 for a negative exponent.
fn power_of_ten(exponent: Int) -> Fraction {
  claim result.top.value() == big.power(10, exponent)
  claim result.bottom.value() == big.power(10, -exponent)

  ten = Nat.from_u64(10)
  Fraction(ten.pow(max(exponent, 0)), ten.pow(max(-exponent, 0)))
}

// Rounds to three significant figures.
pub fn rounded(number: Fraction) -> Numeral {
  claim is_rounding_of(result, number)

  // This leaves three or four digits before the point, and rounding may carry into one more.
  var exponent = number.top.decimal().size - number.bottom.decimal().size - answer_digits
  proof first_guess_is_fine(number, exponent)
  loop {
    invariant needs_four_figures(number, exponent - 1)

    digits = number.over(power_of_ten(exponent)).nearest_whole()
    proof size_of_decimal(digits.value())
    proof one_place_more(number, exponent)
    if digits.decimal().size <= answer_digits { return Numeral { digits, exponent } }
    exponent += 1
  }
}

// It's off by at most half of its last digit. It has three figures, and one more place would have
// made it four, so 99.6 doesn't become 100.
pub spec fn is_rounding_of(figures: Numeral, number: Fraction) -> Bool {
  fraction.is_nearest(
    figures.digits.value(),
    number.top.value() * big.power(10, -figures.exponent),
    number.bottom.value() * big.power(10, figures.exponent),
  )
    and 100 <= figures.digits.value() <= 999
    and needs_four_figures(number, figures.exponent - 1)
}

// Rounded to a multiple of 10^exponent, the number would be 1,000 or more of those.
pub spec fn needs_four_figures(number: Fraction, exponent: Int) -> Bool {
  2 * number.top.value() * big.power(10, -exponent)
    >= 1999 * number.bottom.value() * big.power(10, exponent)
}

// Returns the number as a decimal, or none if its digits would repeat forever.
pub fn exact_decimal(number: Fraction) -> Numeral? {
  claim if result is some(found) { has_value(found, number) }

  reduced = number.in_lowest_terms()

  // A bottom has fewer twos, and fewer fives, than it has bits.
  places = reduced.bottom.bit_length()
  shifted = reduced.times(power_of_ten(places)).in_lowest_terms()
  if shifted.bottom != Nat.from_u64(1) { return none }

  written = shifted.top.decimal()
  zeros = written.size - without_final_zeros(written).size
  digits = shifted.over(power_of_ten(zeros)).nearest_whole()
  proof drop_zeros(shifted.top.value(), zeros)
  prove shifted.bottom.value() == 1
  proof nearest_is_exact(digits.value(), shifted.top.value(), big.power(10, zeros))
  prove shifted.top.value() * number.bottom.value() == number.top.value() * big.power(10, places)
  proof shift_point(digits.value(), zeros, places, number)
  Numeral { digits, exponent: zeros - places }
}

pub spec fn has_value(written: Numeral, number: Fraction) -> Bool {
  written.digits.value() * big.power(10, written.exponent) * number.bottom.value()
    == number.top.value() * big.power(10, -written.exponent)
}

// Writes the number with nothing lost, as in "2.54" or "10/193".
pub fn exact_text(number: Fraction) -> Text {
  claim spelling.is_exactly(result, number)

  if exact_decimal(number) is some(decimal) { return decimal.text() }
  reduced = number.in_lowest_terms()
  (top, bottom) = (whole_text(reduced.top), whole_text(reduced.bottom))
  "{top}/{bottom}"
}

fn whole_text(whole: Nat) -> Text {
  claim spelling.is_whole(result, whole.value())

  digits = whole.decimal()
  if not digits.ends_with("000000") { return digits.with_commas() }

  significant = without_final_zeros(digits)
  proof drop_zeros(whole.value(), digits.size - significant.size)
  "({scientific_text(significant, digits.size - 1)})"
}

// As in "5,280", "0.35" and "3.00×10⁸". It's scientific only where that saves a run of zeros.
pub fn Numeral.text(self) -> Text {
  claim spelling.stands_for(result, @digits.value(), @exponent)
  claim if @digits.value() <= 999 { spelling.has_figures(result, @digits.value(), @exponent) }

  digits = @digits.decimal()
  whole_size = digits.size + @exponent
  significant = without_final_zeros(digits)
  proof size_of_decimal(@digits.value())
  proof drop_zeros(@digits.value(), digits.size - significant.size)
  proof add_zeros(@digits.value(), max(@exponent, 0))
  if whole_size <= -4 or (whole_size > 6 and whole_size - significant.size >= 4) {
    return scientific_text(if @exponent == 0 { significant } else { digits }, whole_size - 1)
  }

  if @exponent >= 0 { return (digits + "0".repeat(@exponent)).with_commas() }
  if whole_size <= 0 {
    proof zeros_after_point(@digits.value(), -@exponent)
    return "0.{"0".repeat(-whole_size)}{digits}"
  }

  proof point_among_digits(@digits.value(), -@exponent)
  "{digits[..whole_size].with_commas()}.{digits[whole_size..]}"
}

fn scientific_text(digits: Str, exponent: Int) -> Text {
  proved require digits == decimal(value_of_digits(digits, 10))
  claim spelling.is_scientific(result, value_of_digits(digits, 10), exponent - (digits.size - 1))

  proof if digits.size > 1 {
    point_among_digits(value_of_digits(digits, 10), digits.size - 1)
  }

  power = "10{superscript(exponent)}"
  if digits == "1" { return power }
  if digits.size == 1 { "{digits}×{power}" } else { "{digits[..1]}.{digits[1..]}×{power}" }
}

fn without_final_zeros(digits: Str) -> Str {
  claim 0 < result.size <= digits.size and result == digits[..result.size]
  claim every at in result.size..digits.size { digits[at] == '0' }

  last = digits.bytes.find_last_where(digit => digit != '0') else panic("the number isn't zero")
  digits[..last + 1]
}

pub fn superscript(number: Int) -> Text {
  claim result == spelling.raised(number)

  var text = ""
  written = "{number}"
  for at, byte in written.bytes {
    invariant text == written.bytes[..at].flat_map(sign => spelling.raised_sign(sign))

    text.push_char(if byte == '-' { '⁻' } else { superscript_digits[byte - '0'] })
  }

  text
}
