import ./samples { gold }

fn mistake_in(typed: Str) -> Mistake {
  expect gold().known.justify(parse.known_factor(typed)) is none
  diagnose(parse.known_factor(typed), gold())
}

fn said_of(typed: Str) -> Text { explain(parse.known_factor(typed), gold()) }

test "swapped numbers are upside down" {
  expect mistake_in(each("100 m / 1 cm", "(100 m / cm)^2", "19.3 cm^3 / g", "100 / nm"))
    is :upside_down(_)
  expect said_of("1 g / 19.3 cm^3").ends_with("Did you mean 19.3 g / 1 cm³?")
}

test "unsquared and uncubed lengths" {
  expect mistake_in(each("1 m^2 / 100 cm^2", "12 in^2 / ft^2")) == :unsquared(2)
  expect mistake_in(each("1 m^3 / 100 cm^3", "1 m^3 / 10000 cm^3", "1.93 kg / m^3"))
    == :unsquared(3)
  expect mistake_in(each("1 m^2 / 100 cm", "1 m / 10000 cm^2")) == :uneven_powers
  expect said_of("1 m^2 / 100 cm^2")
    == "The length is squared, so its conversion has to be squared too. 1 m² = 10,000 cm²."
}

test "a length with the wrong power isn't an unsquared conversion" {
  typed = each("1 cm^2 / 19.3 g", "19.3 g / cm^4", "100 nm^2", "1 ha / 10000 m^3")
  expect mistake_in(typed) is not :unsquared(_)
}

test "a rounded conversion gets the exact one" {
  expect mistake_in(each("1.609 km / mi", "365 days / yr", "2.2 lb / kg")) == :rounded
  expect said_of(each("1.609 km / mi", "0.621 mi / km")).ends_with(" 1 mi = 1.609344 km.")
  expect said_of("2.2 lb / kg").ends_with(" 1 lb = 0.45359237 kg.")
}

test "a wrong number" {
  expect mistake_in(each("10 m^2 / cm^2", "60 s / h", "2", "1 g / cm^3")) == :wrong_number
  expect said_of("60 s / h").ends_with(" 1 h = 3,600 s.")
}

test "a guess at the answer doesn't give it away" {
  expect said_of("1 m^2 / 5 g").ends_with(`Look again at "Density" and "Thickness".`)
}

test "units that nothing relates" {
  expect mistake_in(each("1 g / 1 s", "5 g", "1 g / 1 m")) == :unrelated
  expect mistake_in(each("1 g", "1 / 1 g")) == :repeats_start
}

type Few = Int where 1 <= it <= 3

test "every false factor has an explanation" (top: Unit, bottom: Unit, above: Few, below: Few) {
  number = each("1", "100", "19.3")
  typed = parse.known_factor("{number} {top.symbol}^{above} / {bottom.symbol}^{below}")
  if gold().known.justify(typed) is none { expect not explain(typed, gold()).is_empty() }
}
