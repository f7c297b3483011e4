// What a reader takes a written number or unit to mean. Only claims use this, and it shares no code
// with what writes them.
import big
import ./fraction { Fraction }
import ./numeral { Numeral }
import ./units { Unit, Vocabulary }

// The text has exactly this value, as a decimal or as one whole number over another.
pub spec fn is_exactly(text: [u8], number: Fraction) -> Bool {
  (any written: Numeral {
    numeral.has_value(written, number)
      and stands_for(text, written.digits.value(), written.exponent)
  })
    or (any written: Fraction {
      fraction.is_same_number(written, number) and is_ratio(text, written)
    })
}

// As "100/193" and "1/(1.93×10⁸)" are.
pub spec fn is_ratio(text: [u8], number: Fraction) -> Bool {
  any bar in 0..text.size {
    text[bar] == '/'
      and is_whole(text[..bar], number.top.value())
      and is_whole(text[bar + 1..], number.bottom.value())
  }
}

pub spec fn is_whole(text: [u8], whole: Int) -> Bool {
  is_plain(text, whole, 0)
    or (text.size >= 2
      and text[0] == '('
      and text[text.size - 1] == ')'
      and is_shortened(text[1..text.size - 1], whole))
}

// The text has the value digits × 10^exponent. A long whole number may have dropped its last zeros.
pub spec fn stands_for(text: [u8], digits: Int, exponent: Int) -> Bool {
  has_figures(text, digits, exponent) or (exponent == 0 and is_shortened(text, digits))
}

// The text has that value and all of those digits, as in "2.00", "3.33×10⁻⁷" or "123,000".
pub spec fn has_figures(text: [u8], digits: Int, exponent: Int) -> Bool {
  is_plain(text, digits * big.power(10, exponent), max(-exponent, 0))
    or is_scientific(text, digits, exponent)
}

// As "1,234.50" is, with the digits 123450 and two places.
pub spec fn is_plain(text: [u8], digits: Int, places: Int) -> Bool {
  if places == 0 { return text == decimal_with_commas(digits) }

  point = text.size - places - 1
  0 <= point < text.size
    and text[..point] == decimal_with_commas(digits / big.power(10, places))
    and text[point] == '.'
    and (every byte in text[point + 1..] { '0' <= byte <= '9' })
    and value_of_digits(text[point + 1..], 10) == digits % big.power(10, places)
}

// As "3.00×10⁸" is, with the digits 300 and the exponent 6, or "10⁹".
pub spec fn is_scientific(text: [u8], digits: Int, exponent: Int) -> Bool {
  if digits == 1 { return text == "10".bytes + raised(exponent) }

  places = decimal(digits.abs()).size - 1
  ending = "×10".bytes + raised(exponent + places)
  at = text.size - ending.size
  at >= 0 and is_plain(text[..at], digits, places) and text[at..] == ending
}

// As "1.93×10⁸" is, for 193,000,000.
pub spec fn is_shortened(text: [u8], whole: Int) -> Bool {
  any zeros in 0..decimal(whole.abs()).size {
    whole % big.power(10, zeros) == 0 and is_scientific(text, whole / big.power(10, zeros), zeros)
  }
}

// As in "cm³" and "beats".
pub spec fn raised_unit(unit: Unit, power: Int, is_plural: Bool, vocabulary: Vocabulary) -> [u8] {
  name = unit_name(unit, is_plural, vocabulary)
  if power == 1 { name } else { name + raised(power) }
}

spec fn unit_name(unit: Unit, is_plural: Bool, vocabulary: Vocabulary) -> [u8] {
  if vocabulary.own.get(Int(unit) - Int(Unit.own_1)) is some(own) {
    return if is_plural { own.plural.bytes } else { own.singular.bytes }
  }

  word = if is_plural { unit.plural.bytes } else { unit.symbol.bytes }
  if has_own_measure(vocabulary, unit) { "US_".bytes + word } else { word }
}

// One of the problem's own units has a word for this kitchen measure.
pub spec fn has_own_measure(vocabulary: Vocabulary, unit: Unit) -> Bool {
  any own in vocabulary.own {
    names_measure(own.singular, unit) or names_measure(own.plural, unit)
  }
}

spec fn names_measure(word: Str, unit: Unit) -> Bool {
  match unit {
    :quart => word is "qt" | "quart" | "quarts"
    :cup => word is "cup" | "cups"
    :tablespoon => word is "tbsp" | "tablespoon" | "tablespoons"
    :teaspoon => word is "tsp" | "teaspoon" | "teaspoons"
    :ounce => word is "oz" | "ounce" | "ounces"
    else => false
  }
}

// As "⁻⁷" is, for -7.
pub spec fn raised(number: Int) -> [u8] {
  signed_decimal(number).flat_map(byte => raised_sign(byte))
}

pub spec fn raised_sign(byte: u8) -> [u8] {
  match byte {
    '0' => "⁰".bytes
    '1' => "¹".bytes
    '2' => "²".bytes
    '3' => "³".bytes
    '4' => "⁴".bytes
    '5' => "⁵".bytes
    '6' => "⁶".bytes
    '7' => "⁷".bytes
    '8' => "⁸".bytes
    '9' => "⁹".bytes
    else => "⁻".bytes
  }
}
