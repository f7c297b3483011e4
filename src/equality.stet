// Tells whether two products of factors have the same value.
//
// A sheet's facts can feed each other's powers, so that a short false factor has a route with a
// power in the millions. Remainders tell such products apart without multiplying them out.
import big { Nat }
import ./factor { Factor }

const prime = 2_305_843_009_213_693_951

pub fn has_same_value(one: [Factor], other: [Factor]) -> Bool {
  claim result == factor.have_same_value(one, other)

  (ours, theirs) = (remainders_of(one), remainders_of(other))
  proof factor.is_positive(one)
  proof remainders_multiply(factor.numerator_of(one), factor.denominator_of(other))
  proof remainders_multiply(factor.numerator_of(other), factor.denominator_of(one))
  if times(ours.top, theirs.bottom).compare(times(theirs.top, ours.bottom)) != 0 { return false }
  factor.value_of(one).compare(factor.value_of(other)) == 0
}

data Remainders { top: Nat, bottom: Nat }

fn remainders_of(factors: [Factor]) -> Remainders {
  claim are_remainders_of(result, factors)

  var found = Remainders { top: Nat.from_u64(1), bottom: Nat.from_u64(1) }
  for at, next in factors {
    invariant are_remainders_of(found, factors[..at])

    plain = next.top.number.value().over(next.bottom.number.value())
    proof remainders_multiply(factor.numerator_of(factors[..at]), factor.numerator(next))
    proof remainders_multiply(factor.denominator_of(factors[..at]), factor.denominator(next))
    found = Remainders {
      top: times(found.top, raised(plain.top, next.power)),
      bottom: times(found.bottom, raised(plain.bottom, next.power)),
    }
  }

  found
}

spec fn are_remainders_of(found: Remainders, factors: [Factor]) -> Bool {
  found.top.value() == factor.numerator_of(factors) % prime
    and found.bottom.value() == factor.denominator_of(factors) % prime
}

fn times(a: Nat, b: Nat) -> Nat {
  claim result.value() == a.value() * b.value() % prime

  big.mul_mod(a, b, Nat.from_u64(prime)) else panic("the prime isn't zero")
}

fn raised(base: Nat, power: Size) -> Nat {
  claim result.value() == big.power(base.value(), power) % prime

  big.pow_mod(base, Nat.from_u64(u64(power)), Nat.from_u64(prime))
    else panic("the prime isn't zero")
}

proof fn remainders_multiply(a: Int, b: Int) {
  require a >= 0, b >= 0
  claim (a % prime) * (b % prime) % prime == a * b % prime
}
