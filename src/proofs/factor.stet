// Lemmas about products of factors.
part of factor

pub spec fn all_flipped(factors: [Factor]) -> [Factor] {
  factors.map(factor => Factor { top: factor.bottom, bottom: factor.top, power: factor.power })
}

pub proof fn is_positive(factors: [Factor]) {
  claim numerator_of(factors) > 0 and denominator_of(factors) > 0
  decreases factors.size

  if factors.size > 0 { is_positive(factors[..factors.size - 1]) }
}

pub proof fn join_values(first: [Factor], second: [Factor]) {
  claim numerator_of(first + second) == numerator_of(first) * numerator_of(second)
  claim denominator_of(first + second) == denominator_of(first) * denominator_of(second)
  decreases second.size

  if second.size > 0 { join_values(first, second[..second.size - 1]) }
}

pub proof fn flip_all(factors: [Factor]) {
  claim numerator_of(all_flipped(factors)) == denominator_of(factors)
  claim denominator_of(all_flipped(factors)) == numerator_of(factors)
  claim every unit: Unit {
    power_in_all(all_flipped(factors), unit) == -power_in_all(factors, unit)
  }

  decreases factors.size

  if factors.size > 0 { flip_all(factors[..factors.size - 1]) }
}

pub proof fn same_value_carries(first: [Factor], middle: [Factor], last: [Factor]) {
  require have_same_value(first, middle), have_same_value(middle, last)
  claim have_same_value(first, last)

  is_positive(middle)
}

pub proof fn same_values_multiply(
  first: [Factor],
  like_first: [Factor],
  second: [Factor],
  like_second: [Factor],
) {
  require have_same_value(first, like_first), have_same_value(second, like_second)
  claim have_same_value(first + second, like_first + like_second)

  join_values(first, second)
  join_values(like_first, like_second)
}

// Raising a factor raises its top and its bottom.
pub proof fn value_of_power(raised: Factor, plain: Factor) {
  require plain.power == 1
  claim if raised.top == plain.top and raised.bottom == plain.bottom {
    numerator(raised) == big.power(numerator(plain), raised.power)
      and denominator(raised) == big.power(denominator(plain), raised.power)
  }

  claim if raised.top == plain.bottom and raised.bottom == plain.top {
    numerator(raised) == big.power(denominator(plain), raised.power)
      and denominator(raised) == big.power(numerator(plain), raised.power)
  }
}

pub spec fn is_same_numeral(one: Numeral, other: Numeral) -> Bool {
  cross_product(one, other) == cross_product(other, one)
}

// A factor's value doesn't depend on how its numbers are written.
pub proof fn same_numbers_same_value(one: Factor, other: Factor) {
  require is_same_numeral(one.top.number, other.top.number)
  require is_same_numeral(one.bottom.number, other.bottom.number)
  require one.power == other.power
  claim numerator(one) * denominator(other) == numerator(other) * denominator(one)

  (a, b, c, d) = (one.top.number, one.bottom.number, other.top.number, other.bottom.number)
  regroup(a, b, d, c)
  regroup(c, d, b, a)
  powers_multiply(cross_product(a, b), cross_product(d, c), one.power)
  powers_multiply(cross_product(c, d), cross_product(b, a), one.power)
}

proof fn regroup(a: Numeral, b: Numeral, c: Numeral, d: Numeral) {
  claim cross_product(a, b) * cross_product(c, d) == cross_product(a, d) * cross_product(c, b)
}

proof fn powers_multiply(a: Int, b: Int, power: Int) {
  claim big.power(a, power) * big.power(b, power) == big.power(a * b, power)
  decreases power

  if power > 0 { powers_multiply(a, b, power - 1) }
}
