// A product of units such as g/cm³, kept as the power of each unit.
import ./numeral
import ./spelling
import ./units { Unit, Vocabulary }

pub type Power = Int where it >= 1
pub data Term { unit: Unit, power: Power }

const unit_count = Unit.all.size

pub type Powers { by_unit: [Int; unit_count] }

pub fn Powers.new() -> Powers {
  claim every unit: Unit { result.of(unit) == 0 }

  Powers { by_unit: [0; unit_count] }
}

pub fn Powers.from_terms(terms: [Term]) -> Powers {
  claim every unit: Unit { result.of(unit) == total_power(terms, unit) }

  var powers = Powers.new()
  for term in terms { powers.add(term.unit, term.power) }

  powers
}

pub spec fn total_power(terms: [Term], unit: Unit) -> Int {
  terms.sum(term => if term.unit == unit { term.power } else { 0 })
}

// This is negative for a unit that's below the bar.
pub fn Powers.of(self, unit: Unit) -> Int { @by_unit[Int(unit)] }

pub fn Powers.is_empty(self) -> Bool {
  claim result == every unit: Unit { @of(unit) == 0 }

  Unit.all.all(unit => @of(unit) == 0)
}

pub fn Powers.add(edit self, unit: Unit, power: Int) { @by_unit[Int(unit)] += power }

// Multiplies by `other` raised to `power`.
pub fn Powers.times(self, other: Powers, power: Int = 1) -> Powers {
  claim every unit: Unit { result.of(unit) == @of(unit) + other.of(unit) * power }

  var product = self
  for at in 0..unit_count { product.by_unit[at] += other.by_unit[at] * power }
  product
}

pub fn Powers.over(self, other: Powers) -> Powers { @times(other, -1) }

pub fn Powers.above(self) -> List<Term> {
  Unit.all.filter_map(unit => Term { unit, power: try Power.of(@of(unit)) })
}

pub fn Powers.below(self) -> List<Term> { Powers.new().over(self).above() }

// As in "m²", "km/h" and "cm³/(nm·s)".
pub fn Powers.text(self, vocabulary: Vocabulary) -> Text {
  above = @above()
  below = @below()
  if @is_empty() { return "no units" }

  top = if above.is_empty() { "1" } else { terms_text(above, vocabulary, is_plural: true) }
  match below.size {
    0 => top
    1 => "{top}/{terms_text(below, vocabulary)}"
    else => "{top}/({terms_text(below, vocabulary)})"
  }
}

pub fn Term.text(self, vocabulary: Vocabulary, is_plural: Bool = false) -> Text {
  claim result == spelling.raised_unit(@unit, @power, is_plural, vocabulary)

  name = vocabulary.name(@unit, is_plural)
  if @power == 1 { "{name}" } else { "{name}{numeral.superscript(@power)}" }
}

pub fn terms_text(terms: [Term], vocabulary: Vocabulary, is_plural: Bool = false) -> Text {
  terms.map(term => term.text(vocabulary, is_plural)).join("·")
}

pub fn raised_word(power: Power) -> Text {
  match power {
    2 => "squared"
    3 => "cubed"
    else => "raised to the power {power}"
  }
}
