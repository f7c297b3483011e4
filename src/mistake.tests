import random
import ./question { Topic }
import ./samples { full_vocabulary, gold }
import ./units { no_own_units }

fn mistake_in(typed: Str) -> Mistake {
  expect gold().known.justify(parse.known_factor(typed)) is none
  diagnose(parse.known_factor(typed), gold())
}

fn said_of(typed: Str) -> Text { explain(parse.known_factor(typed), gold()) }

test "swapped numbers are upside down" {
  expect mistake_in(each("100 m / 1 cm", "(100 m / cm)^2", "19.3 cm^3 / g", "100 / nm"))
    is :swapped_numbers(_)
  expect said_of("1 g / 19.3 cm^3").ends_with("Did you mean 19.3 g / 1 cm³?")
}

test "unsquared and uncubed lengths" {
  expect mistake_in(each("1 m^2 / 100 cm^2", "12 in^2 / ft^2")) == :unsquared(2)
  expect mistake_in(each("1 m^3 / 100 cm^3", "1 m^3 / 10000 cm^3", "1.93 kg / m^3"))
    == :unsquared(3)
  expect mistake_in(each("1 m^2 / 100 cm", "1 m / 10000 cm^2")) == :uneven_powers
  expect said_of("1 m^2 / 100 cm^2")
    == "The length is squared, so its conversion has to be squared too. 1 m² = 10,000 cm²."
}

test "a length with the wrong power isn't an unsquared conversion" {
  typed = each("1 cm^2 / 19.3 g", "19.3 g / cm^4", "100 nm^2", "1 ha / 10000 m^3")
  expect mistake_in(typed) is not :unsquared(_)
}

test "a miscopied power is pointed at, however the numbers are written" {
  typed = each("1.0 cm2 / 193e-1 g", "19.3 g / cm cm", "(1 cm)^2 / 19.3 g", "(19.3 g cm-2)^-9")
  expect said_of(typed) == `Check the power: "Density" has cm³, not cm².`
  expect said_of("19.3 g2 / cm3") == `Check the power: "Density" has g, not g².`
  expect said_of("1 / (10 nm)^2") == `Check the power: "Thickness" has nm, not nm².`
}

test "a factor that takes more than one power to mend isn't miscopied" {
  typed = each(
    "2 cm2 / 38.6 g",
    "19.3 cm2 / g",
    "1 mm2 / 19.3 g",
    "19.3 g",
    "19.3 g s / cm2",
    "19.3 g cm / cm3",
    "19.3 g cm3",
    "19.3 g cm2",
    "19.3 g / cm^-2",
    "(10 nm)^2",
  )
  expect mistake_in(typed) is not :miscopied(_)
}

test "the first fact that fits is named, whatever order its units are typed in" {
  (first, second) = each(("2 g L / cm3", "2 g L / cm"), ("2 g L / cm", "2 g L / cm3"))
  asked = Question(:gold_leaf, "", "1 g", "m^2", [("First", first), ("Second", second)])
  expect explain(parse.known_factor("2 L g / cm2"), asked).starts_with(`Check the power: "First"`)
}

test "a repeat of the starting amount isn't a miscopied fact" {
  asked = Question(:rain, "", "3 m2", "L", [("Depth", "3 m")])
  expect diagnose(parse.known_factor(each("3 m2", "(3 m2)^-2")), asked) == :repeats_start
  expect diagnose(parse.known_factor("3 m3"), asked) is :miscopied(_)
}

test "a rounded conversion gets the exact one" {
  expect mistake_in(each("1.609 km / mi", "365 days / yr", "2.2 lb / kg")) == :rounded
  expect said_of(each("1.609 km / mi", "0.621 mi / km")).ends_with(" 1 mi = 1.609344 km.")
  expect said_of("2.2 lb / kg").ends_with(" 1 lb = 0.45359237 kg.")
}

test "a wrong number" {
  expect mistake_in(each("10 m^2 / cm^2", "60 s / h", "2", "1 g / cm^3")) == :wrong_number
  expect said_of("60 s / h").ends_with(" 1 h = 3,600 s.")
}

test "a guess at the answer doesn't give it away" {
  expect said_of("1 m^2 / 5 g").ends_with(`Look again at "Density" and "Thickness".`)
}

test "units that nothing relates" {
  expect mistake_in(each("1 g / 1 s", "5 g", "1 g / 1 m")) == :unrelated
  expect mistake_in(each("1 g", "1 / 1 g")) == :repeats_start
}

type Few = Int where 1 <= it <= 3

test "every false factor has an explanation" (top: Unit, bottom: Unit, above: Few, below: Few) {
  number = each("1", "100", "19.3")
  (upper, lower) = (full_vocabulary.name(top), full_vocabulary.name(bottom))
  typed = parse.factor("{number} {upper}^{above} / {lower}^{below}", full_vocabulary)
  given = each(gold(), samples.tablets())
  asked = Question.of("", "", full_vocabulary, given.start, given.target, given.facts)
    else panic("they're the same facts")
  if asked.known.justify(typed) is none { expect not explain(typed, asked).is_empty() }
}

// Facts whose length is changed to another unit, by a student who may get either power wrong.

table Length | unit: Unit  | meters: Str {
  meter      | :meter      | "1"
  centimeter | :centimeter | "0.01"
  millimeter | :millimeter | "0.001"
  nanometer  | :nanometer  | "1e-9"
  inch       | :inch       | "0.0254"
  kilometer  | :kilometer  | "1000"
  micrometer | :micrometer | "1e-6"
}

// Returns the fact with its length on top, if it has one.
fn with_length_on_top(fact: Factor) -> (Factor, Length)? {
  for way in [fact, fact.flipped()] {
    [term] = way.top.terms[..] else continue
    if Length.all.first_where(length => length.unit == term.unit) is some(length) {
      return (way, length)
    }
  }

  none
}

test "a fact is unsquared exactly if its length was converted too few times" (
  topic: Topic,
  seed: u8,
  to: Length,
) {
  var rng = random.new(seed)
  asked = question.generate(topic, edit rng)
  for given in asked.known.facts {
    (fact, from) = with_length_on_top(given) else continue
    power = fact.top.terms[0].power
    for written in 1..=4 {
      for converted in 0..=4 {
        top = "{fact.top.number.text()}{" * {from.meters}".repeat(converted)}"
        bottom = "{"{to.meters} * ".repeat(converted)}{fact.bottom.text(no_own_units)}"
        typed = parse.known_factor("{top} {to.unit.symbol}^{written} / {bottom}")
        if asked.known.justify(typed) is not none { continue }

        is_unsquared = written == power and 1 <= converted < power
        expect (diagnose(typed, asked) is :unsquared(_)) == is_unsquared
      }
    }
  }
}
