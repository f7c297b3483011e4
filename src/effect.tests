import ./parse { known_factor }

const area = known_factor("g cm2 / s").units()

test "a unit cancels, even in part, only from the other side of the bar" {
  expect cancelled_units(known_factor("m s / cm"), area) == [Unit.centimeter, :second]
  expect not cancels(known_factor(each("cm / s", "m / kg", "g / g")), area)
}

test "a factor only piles up if it cancels nothing, and flipped it would" {
  expect only_piles_up(known_factor("cm / m"), area)
  expect not only_piles_up(known_factor(each("m / cm", "cm / g", "m / kg")), area)
  expect piled_up(known_factor("(cm / m)^2"), area) == Term { unit: :centimeter, power: 4 }
  expect piled_up(known_factor("min / s"), area) == Term { unit: :second, power: 2 }
  expect piled_up(known_factor("m / cm"), area) is none
}
