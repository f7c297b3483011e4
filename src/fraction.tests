type Part = u32 where it > 0

fn fraction(top: u64, bottom: u64) -> Fraction { Fraction(Nat.from_u64(top), Nat.from_u64(bottom)) }

expect fraction(6, 4).in_lowest_terms() == fraction(3, 2)
expect fraction(1, 3).times(fraction(3, 1)).compare(Fraction.one()) == 0
expect fraction(1, 3).compare(fraction(333_333, 1_000_000)) == 1
expect fraction(5, 2).nearest_whole() == Nat.from_u64(3)
expect fraction(1, 3).nearest_whole().is_zero()

test "dividing undoes multiplying, far beyond 64 bits" (a: Part, b: Part, c: Part, d: Part) {
  huge = fraction(c, d).pow(9)
  expect fraction(a, b).times(huge).over(huge).in_lowest_terms() == fraction(a, b).in_lowest_terms()
}
