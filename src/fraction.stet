// Exact positive fractions of any size.
import big { Nat }

// A fraction is reduced only for display, so compare two with `compare` and not with ==.
pub type Fraction { pub readonly top: Nat, pub readonly bottom: Nat }
  claim @top.value() > 0 and @bottom.value() > 0

pub fn Fraction.new(take top: Nat, take bottom: Nat) -> Fraction {
  require not top.is_zero() and not bottom.is_zero()
  claim result.top.value() == top.value() and result.bottom.value() == bottom.value()

  Fraction { top, bottom }
}

pub fn Fraction.one() -> Fraction { Fraction(Nat.from_u64(1), Nat.from_u64(1)) }

pub fn Fraction.times(self, other: Fraction) -> Fraction {
  claim result.top.value() == @top.value() * other.top.value()
  claim result.bottom.value() == @bottom.value() * other.bottom.value()

  Fraction { top: @top.mul(other.top), bottom: @bottom.mul(other.bottom) }
}

pub fn Fraction.over(self, other: Fraction) -> Fraction {
  claim result.top.value() == @top.value() * other.bottom.value()
  claim result.bottom.value() == @bottom.value() * other.top.value()

  Fraction { top: @top.mul(other.bottom), bottom: @bottom.mul(other.top) }
}

pub fn Fraction.pow(self, power: Size) -> Fraction {
  claim result.top.value() == big.power(@top.value(), power)
  claim result.bottom.value() == big.power(@bottom.value(), power)

  Fraction { top: @top.pow(power), bottom: @bottom.pow(power) }
}

pub spec fn is_same_number(a: Fraction, b: Fraction) -> Bool {
  a.top.value() * b.bottom.value() == b.top.value() * a.bottom.value()
}

// Returns -1, 0 or 1 if this is less than, equal to or greater than `other`.
pub fn Fraction.compare(self, other: Fraction) -> Int {
  claim (result == 0) == is_same_number(self, other)
  claim (result < 0) == (@top.value() * other.bottom.value() < other.top.value() * @bottom.value())

  @top.mul(other.bottom).compare(other.top.mul(@bottom))
}

pub fn Fraction.in_lowest_terms(self) -> Fraction {
  claim is_same_number(result, self)

  common = @top.gcd(@bottom)
  Fraction { top: divide_evenly(@top, common), bottom: divide_evenly(@bottom, common) }
}

fn divide_evenly(number: Nat, divisor: Nat) -> Nat {
  claim result.value() * divisor.value() == number.value()

  division = number.div_rem(divisor) else panic("a common divisor isn't zero")
  if not division.remainder.is_zero() { panic("a common divisor leaves no remainder") }
  division.quotient
}

// Returns the nearest whole number. A half rounds up.
pub fn Fraction.nearest_whole(self) -> Nat {
  claim is_nearest(result.value(), @top.value(), @bottom.value())

  division = @top.shl(1).add(@bottom).div_rem(@bottom.shl(1)) else panic("a bottom isn't zero")
  division.quotient
}

// whole - 1/2 <= top / bottom < whole + 1/2
pub spec fn is_nearest(whole: Int, top: Int, bottom: Int) -> Bool {
  (2 * whole - 1) * bottom <= 2 * top < (2 * whole + 1) * bottom
}
