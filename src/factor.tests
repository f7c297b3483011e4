import ./units { no_own_units }

fn side(digits: u64, exponent: Int, unit: Unit, power: Power = 1) -> Side {
  number = Numeral { digits: big.Nat.from_u64(digits), exponent }
  Side { number, terms: [Term { unit, power }] }
}

test "a chain multiplies out exactly" {
  gold = Factor { top: side(1, 0, :gram) }
  density = Factor { top: side(193, -1, :gram), bottom: side(1, 0, :centimeter, 3) }
  length = Factor { top: side(1, 0, :meter), bottom: side(100, 0, :centimeter) }
  chain = [gold, density.flipped(), length.with_power(3)]

  expect chain.map(link => link.text(no_own_units)) == ["1 g", "1 cm³ / 19.3 g", "(1 m / 100 cm)³"]
  expect numeral.exact_text(value_of(chain)) == "1/19,300,000"
  expect units_of(chain).text(no_own_units) == "m³"
}

test "a negative power flips a factor" {
  pulse = Factor { top: side(72, 0, :beat), bottom: side(1, 0, :minute) }
  expect pulse.with_power(-2).text(no_own_units) == "(1 min / 72 beats)²"
}
