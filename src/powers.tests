import ./units { no_own_units }

fn single(unit: Unit, power: Power = 1) -> Powers { Powers.from_terms([Term { unit, power }]) }

test "units are written with one bar" {
  density = single(:gram).over(single(:centimeter, 3))
  expect density.text(no_own_units) == "g/cm³"
  expect density.over(single(:second)).text(no_own_units) == "g/(cm³·s)"
  expect single(:beat).over(single(:day)).text(no_own_units) == "beats/day"
  expect Powers.new().over(single(:meter)).text(no_own_units) == "1/m"
  expect density.over(density).text(no_own_units) == "no units"
}

test "only the same unit cancels" {
  expect single(:meter).over(single(:meter)).is_empty()
  expect not single(:meter).over(single(:centimeter)).is_empty()
}
