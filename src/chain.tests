import random
import ./numeral
import ./parse
import ./question { Topic }
import ./samples { gold, gold_chain }
import ./units { no_own_units }

test "the short chain for gold leaf" {
  short = short_chain(gold())
  expect short.links().map(link => link.text(no_own_units))
    == ["1 g", "1 cm³ / 19.3 g", "1 / 100 nm", "10⁹ nm / 1 m", "(1 m / 100 cm)³"]
  expect numeral.exact_text(short.answer()) == "100/193"
}

test "chains that go different ways have the same exact answer" {
  chains = [
    gold_chain(["1 m^2 / 1.93 g"]),
    gold_chain([
      "1 / 100 nm", "1e7 nm / cm", "mL / 19.3 g", "cm^3 / mL", "m / 100 cm", "m / 100 cm",
    ]),
    gold_chain([
      "1 lb / 453.59237 g",
      "0.45359237 kg / lb",
      "1 m^3 / 19300 kg",
      "(1 ft / 0.3048 m)^3",
      "1 / 0.1 um",
      "304800 um / ft",
      "0.09290304 m^2 / ft^2",
    ]),
  ]
  for finished in chains { expect numeral.exact_text(finished.answer()) == "100/193" }
}

test "a refused factor changes nothing" {
  var work = gold_chain(["1 cm^3 / 19.3 g"])
  expect not work.add(parse.known_factor("1 m^3 / 100 cm^3"))
  expect work.steps.size == 1 and work.still_needed().text(no_own_units) == "m²/cm³"
}

test "the starting amount isn't a factor, and can't be taken back" {
  var work = gold_chain(["1 / 100 nm"])
  expect not work.add(parse.known_factor("1 / 1 g"))
  expect work.take_back() is not none and work.take_back() is none
  expect work.links() == [gold().start]
}

test "an area in other units isn't finished" {
  expect not gold_chain(["1 cm^2 / 0.000193 g"]).is_finished()
}

test "any detour can be finished, with the same answer" (topic: Topic, seed: u8, detour: [u8; 6]) {
  var rng = random.new(seed)
  asked = question.generate(topic, edit rng)
  sources = asked.known.facts + knowledge.table_lines

  var work = Chain.new(asked)
  for pick in detour {
    expect work.add(sources[pick % sources.size].with_power([1, -1, 2, -3][pick / 64]))
  }

  for next in work.way_to_finish() { expect work.add(next) }
  expect work.is_finished() and work.value().compare(short_chain(asked).value()) == 0
}
