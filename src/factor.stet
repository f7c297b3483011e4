// A fraction with units, as it's written, and what a chain of them multiplies out to.
part proofs/factor

import big
import ./fraction { Fraction }
import ./numeral { Numeral }
import ./powers { Power, Powers, Term }
import ./units { Unit, Vocabulary }

pub data Side { number: Numeral = Numeral.one(), terms: List<Term> = [] }

// This stands for (top / bottom)^power.
pub data Factor { top: Side, bottom: Side = Side {}, power: Power = 1 }

pub fn Side.raised_terms(self, power: Power) -> List<Term> {
  claim result.size == @terms.size
  claim every at, term in @terms {
    result[at].unit == term.unit and result[at].power == term.power * power
  }

  claim every unit: Unit {
    powers.total_power(result, unit) == powers.total_power(@terms, unit) * power
  }

  @terms.map(term => Term { ..term, power: term.power * power })
}

// The units as they're written, above the bar and then below it.
pub fn Factor.terms(self) -> List<Term> { @top.terms + @bottom.terms }

pub fn Factor.flipped(self) -> Factor {
  claim numerator(result) == denominator(self) and denominator(result) == numerator(self)
  claim every unit: Unit { power_in(result, unit) == -power_in(self, unit) }

  Factor { top: @bottom, bottom: @top, power: @power }
}

// Returns the same fraction with this power in place of its own. A negative power flips it.
pub fn Factor.with_power(self, power: Int) -> Factor {
  require power != 0
  claim every unit: Unit {
    power_in(result, unit) * @power == power_in(self, unit) * power
  }

  if power > 0 { Factor { ..self, power } } else { Factor { ..@flipped(), power: -power } }
}

pub fn Factor.value(self) -> Fraction {
  claim result.top.value() == numerator(self) and result.bottom.value() == denominator(self)

  @top.number.value().over(@bottom.number.value()).pow(@power)
}

pub fn Factor.units(self) -> Powers {
  claim every unit: Unit { result.of(unit) == power_in(self, unit) }

  Powers.new().times(Powers.from_terms(@top.terms).over(Powers.from_terms(@bottom.terms)), @power)
}

pub fn value_of(factors: [Factor]) -> Fraction {
  claim result.top.value() == numerator_of(factors)
  claim result.bottom.value() == denominator_of(factors)

  var value = Fraction.one()
  for factor in factors { value = value.times(factor.value()) }

  value
}

pub fn units_of(factors: [Factor]) -> Powers {
  claim every unit: Unit { result.of(unit) == power_in_all(factors, unit) }

  var product = Powers.new()
  for factor in factors { product = product.times(factor.units()) }

  product
}

// Multiplies the factors out into one fraction.
pub fn as_one(factors: [Factor]) -> Factor {
  (value, product) = (value_of(factors).in_lowest_terms(), units_of(factors))
  Factor {
    top: Side { number: Numeral { digits: value.top, exponent: 0 }, terms: product.above() },
    bottom: Side { number: Numeral { digits: value.bottom, exponent: 0 }, terms: product.below() },
  }
}

// As in "2.54 cm" and "72 beats".
pub fn Side.text(self, vocabulary: Vocabulary) -> Text {
  if @terms.is_empty() { return @number.text() }
  "{@number.text()} {powers.terms_text(@terms, vocabulary, is_plural: not @number.is_one())}"
}

// As in "1 in / 2.54 cm" and "(1 m / 100 cm)³".
pub fn Factor.text(self, vocabulary: Vocabulary) -> Text {
  top = @top.text(vocabulary)
  fraction = if @bottom == Side {} { top } else { "{top} / {@bottom.text(vocabulary)}" }
  if @power == 1 { fraction } else { "({fraction}){numeral.superscript(@power)}" }
}

// What factors mean, in whole numbers of any size.

spec fn cross_product(upper: Numeral, lower: Numeral) -> Int {
  upper.digits.value() * big.power(10, upper.exponent) * big.power(10, -lower.exponent)
}

pub spec fn numerator(factor: Factor) -> Int {
  big.power(cross_product(factor.top.number, factor.bottom.number), factor.power)
}

pub spec fn denominator(factor: Factor) -> Int {
  big.power(cross_product(factor.bottom.number, factor.top.number), factor.power)
}

pub spec fn numerator_of(factors: [Factor]) -> Int {
  last = factors.last() else return 1
  numerator_of(factors[..factors.size - 1]) * numerator(last)
}

pub spec fn denominator_of(factors: [Factor]) -> Int {
  last = factors.last() else return 1
  denominator_of(factors[..factors.size - 1]) * denominator(last)
}

pub spec fn have_same_value(one: [Factor], other: [Factor]) -> Bool {
  numerator_of(one) * denominator_of(other) == numerator_of(other) * denominator_of(one)
}

pub spec fn power_in(factor: Factor, unit: Unit) -> Int {
  above = powers.total_power(factor.top.terms, unit)
  below = powers.total_power(factor.bottom.terms, unit)
  (above - below) * factor.power
}

pub spec fn power_in_all(factors: [Factor], unit: Unit) -> Int {
  factors.sum(factor => power_in(factor, unit))
}

pub spec fn has_units(factors: [Factor], units: Powers) -> Bool {
  every unit: Unit { units.of(unit) == power_in_all(factors, unit) }
}
