// Questions and chains that several modules' tests share.
import ./chain { Chain }
import ./factor { Factor, Side }
import ./numeral
import ./parse
import ./question { Fact, Question }
import ./units { OwnName, Vocabulary }

pub fn gold() -> Question {
  facts = [("Density", "19.3 g / cm^3"), ("Thickness", "100 nm")]
  Question(:gold_leaf, "How much wall will 1 g of gold cover?", "1 g", "m^2", facts)
}

pub fn gold_chain(typed: [Str]) -> Chain {
  var built = Chain.new(gold())
  for text in typed { expect built.add(parse.known_factor(text)) }
  built
}

// Writes a chain's product as one fraction, with its top multiplied by `error`.
pub fn as_one_factor(chain: [Factor], error: Str) -> Factor {
  value = factor.value_of(chain).times(parse.known_factor(error).value())
  units = factor.units_of(chain)
  Factor {
    top: Side { number: numeral.Numeral { digits: value.top, exponent: 0 }, terms: units.above() },
    bottom: Side {
      number: numeral.Numeral { digits: value.bottom, exponent: 0 },
      terms: units.below(),
    },
  }
}

// It has a name for every unit.
pub const full_vocabulary = Vocabulary {
  own: [
    OwnName { singular: "tsp", plural: "tsp" },
    OwnName { singular: "tablet", plural: "tablets" },
    OwnName { singular: "Mg", plural: "Mg" },
    OwnName { singular: "egg", plural: "eggs" },
  ],
}

pub fn tablets() -> Question {
  dose = Fact { label: "Dose", factor: parse.factor("3 tablets / day", full_vocabulary) }
  target = parse.factor("tablets", full_vocabulary).units()
  Question.of("Tablets", "How many?", full_vocabulary, parse.known_factor("2 weeks"), target, [
    dose,
  ]) else panic("there's one fact")
}

pub const week3 = """
  # Week 3
  Problem: Cough syrup
  Story: A dose is 2 tsp. How much of the drug is that?
  Unit: tsp
  Start: 2 tsp
  Answer in: mg
  Fact: Teaspoon: 5 mL per tsp
  Fact: Strength: 160 mg per 5 mL

  Problem: Speed limit
  Story: The sign says 65 mi/h. How fast is that?
  Start: 65 mi/h
  Answer in: m s^-1

  Problem: Tablets
  Story: How many tablets will you need for 2 weeks?
  Start: 2 weeks
  Answer in: tablets
  Fact: Dose: 750 mg / day
  Fact: Strength: 0.25 g / tablet
  Unit: tablet tablets
  """

// This is the sheet in README.md.
pub const cough_syrup: Text = week3.cut_text("\n\n").0

// Returns week3 with these lines in place of those that have their numbers.
pub fn week3_with(changes: [(Int, Str)]) -> Text {
  var lines = week3.lines()
  for (number, text) in changes { lines[number - 1] = text }
  lines.join("\n")
}

pub const kitchen = """
  Problem: Pancakes
  Story: You need 1.5 cups of milk, and have only a teaspoon.
  Start: 1.5 cups
  Answer in: tsp

  Problem: Butter
  Story: What does half a pound of butter weigh?
  Start: 8 ounces
  Answer in: g

  Problem: Honey
  Story: What do 2 tablespoons of honey weigh?
  Start: 2 tablespoons
  Answer in: g
  Fact: Density of honey: 1.42 g / mL
  """
