import random
import ./chain { Chain }
import ./parse
import ./question { Topic }
import ./samples { gold, gold_chain }
import ./units { no_own_units }

fn advice_on(earlier: [Str], typed: Str) -> Advice {
  assess(parse.known_factor(typed), gold_chain(earlier).units(), gold())
}

const to_square_cm = ["cm^3 / 19.3 g", "1 / 1e-5 cm"]

test "a true factor can be upside down" {
  expect advice_on([], each("19.3 g / cm^3", "1000 g / kg")) == :upside_down
  expect advice_on(["cm^3 / 19.3 g"], "100 nm") == :upside_down
  expect advice_on(to_square_cm, "(100 cm / m)^2") == :upside_down
  expect explain(
    :upside_down,
    parse.known_factor("19.3 g / cm^3"),
    gold().start.units(),
    no_own_units,
  ).contains("g piles up to g²")
}

test "a true factor can leave a length unsquared" {
  expect advice_on(to_square_cm, "m / 100 cm") == :unsquared(Term { unit: :centimeter, power: 2 })
  expect advice_on(["cm^3 / 19.3 g"], each("m / 100 cm", "(m / 100 cm)^2"))
    == :unsquared(Term { unit: :centimeter, power: 3 })
}

test "cancelling part of a volume is fine where one length is all that has to change" {
  expect advice_on(["cm^3 / 19.3 g", "1 / 100 nm"], "1e7 nm / cm") == :on_track
}

test "a fact that's used once too often isn't called upside down, as flipping it wouldn't help" {
  expect advice_on(["cm^3 / 19.3 g", "1 / 100 nm"], each("19300 kg / m^3", "m^3 / 19300 kg"))
    == :unneeded_fact
}

expect advice_on([], "1 lb / 453.59237 g") == :detour

test "a short chain draws no warning, and each of its factors does if it's flipped" (seed: u8) {
  var rng = random.new(seed)
  asked = question.generate(each(Topic.all), edit rng)
  var units = asked.start.units()
  for step in chain.short_chain(asked).steps {
    expect assess(step.factor, units, asked) == :on_track
    expect assess(step.factor.flipped(), units, asked) == :upside_down
    units = units.times(step.factor.units())
  }
}

// The power of each fact in a physicist's formula for the answer, in the order that they're given.
table formula_powers(topic: Topic) -> List<Int> {
  :gold_leaf                => [-1, -1]
  :heart or :air or :lamp   => [1, 1]
  :road_trip                => [0, 1, 1]
  :rain or :hair or :sprint => [1]
  :light                    => [-1]
  :tap                      => [1, -1]
  :chocolate or :coin       => [1, -1, 1]
  :oil_slick                => [0, -1]
  :paper                    => [-1, 1, 0]
  :breath                   => [1, 1, 1]
}

type FactPower = Int where -2 <= it <= 2

fn product_of(facts: [Factor], powers: [FactPower]) -> Factor {
  var used = List<Factor>()
  for at, fact in facts {
    if powers[at] != 0 { used.push(fact.with_power(powers[at])) }
  }

  samples.as_one_factor(used, "1")
}

test "a factor is on track only if none of its facts has to be undone" (
  seed: u8,
  earlier: [FactPower; 3],
  typed: [FactPower; 3],
) {
  for topic in Topic.all {
    var rng = random.new(seed), work = Chain.new(question.generate(topic, edit rng))
    facts = work.question.known.facts
    expect work.add(product_of(facts, earlier))
    verdict = assess(product_of(facts, typed), work.units(), work.question)

    var is_surplus = false, is_backward = false
    for at, in_formula in formula_powers(topic) {
      missing = in_formula - earlier[at]
      if typed[at].abs() > missing.abs() { is_surplus = true }
      if typed[at] * missing < 0 { is_backward = true }
    }

    expect (verdict == :unneeded_fact) == is_surplus
    expect (verdict is :on_track | :unsquared(_)) == not (is_surplus or is_backward)

    // Nobody is told to flip a factor that would still be wrong.
    if verdict == :upside_down {
      flipped = product_of(facts, typed).flipped()
      expect assess(flipped, work.units(), work.question) is :on_track | :unsquared(_)
    }
  }
}
