import random
import ./question { Topic }
import ./samples { as_one_factor }

fn knowing(facts: [Str]) -> Knowledge? { Knowledge.of(facts.map(fact => parse.known_factor(fact))) }

fn gold() -> Knowledge {
  knowing(["100 nm", "19.3 g / cm^3"]) else panic("they're independent")
}

fn accepts(typed: Str) -> Bool { gold().justify(parse.known_factor(typed)) is not none }

// These are the published sizes, so they check the table as well as the routes through it.
const in_si_units = [
  "km / 1000 m",
  "cm / 0.01 m",
  "mm / 0.001 m",
  "um / 1e-6 m",
  "nm / 1e-9 m",
  "in / 0.0254 m",
  "ft / 0.3048 m",
  "yd / 0.9144 m",
  "mi / 1609.344 m",
  "ha / 1e4 m2",
  "mL / 1e-6 m3",
  "L / 1e-3 m3",
  "gal / 0.003785411784 m3",
  "qt / 0.946352946e-3 m3",
  "cup / 236.5882365e-6 m3",
  "tbsp / 14.78676478125e-6 m3",
  "tsp / 4.92892159375e-6 m3",
  "g / 1e-3 kg",
  "mg / 1e-6 kg",
  "t / 1e3 kg",
  "lb / 0.45359237 kg",
  "oz / 0.028349523125 kg",
  "min / 60 s",
  "h / 3600 s",
  "day / 86400 s",
  "week / 604800 s",
  "yr / 31557600 s",
  "kJ / 1e3 J",
  "kcal / 4184 J",
  "kWh / 3.6e6 J",
]

test "every unit has its published size" {
  expect in_si_units.size == table_lines.size
  for size in in_si_units { expect accepts(size) }
}

expect accepts("768 tsp / gal")

test "whatever follows is accepted" {
  expect accepts(
    each(
      "1 cm^3 / 19.3 g",
      "19.3 g / 1 cm^3",
      "19300 kg / m^3",
      "38.6 g / 2 mL",
      "1 / 100 nm",
      "1e7 / m",
      "(1 m / 100 cm)^3",
      "1 ft^2 / 144 in^2",
      "1 m^2 / 1.93 g",
      "3.6 km s / h m",
      "7 / 7",
    )
  )
}

test "whatever doesn't follow is refused" {
  expect not accepts(
    each(
      "100 m / 1 cm",
      "1 m^2 / 100 cm^2",
      "1.609 km / 1 mi",
      "1 g / 1 cm^3",
      "19.3000000000000000000001 g / cm^3",
      "1 g / 1 s",
      "1 g",
      "1 / 1 nm",
      "2",
    )
  )
}

test "a fact can't be used in part" {
  fuel = knowing(["1 / 4 m^2"]) else panic("it's independent")
  expect fuel.justify(parse.known_factor("1 / 4 m")) is none
  expect fuel.justify(parse.known_factor("1 / 16 m^4")) is not none
}

test "facts that could contradict each other are turned down" {
  expect knowing(["19.3 g / cm^3", "5 lb / gal"]) is none
  expect knowing(["2 m / s", "3 g / s", "5 g / m"]) is none
  expect knowing(["5 mg / kg"]) is none
}

// A route gives a fact a power in place of its own, so it would use the wrong amount of this one.
expect knowing(["(2 m / s)^2"]) is none

// A source to multiply by, which is a fact as often as it's a line of the table.
data Pick { is_fact: Bool, index: u8, power: SmallPower, is_flipped: Bool }
type SmallPower = Int where 1 <= it <= 3

fn known_in(topic: Topic, seed: u8) -> Knowledge {
  var rng = random.new(seed)
  question.generate(topic, edit rng).known
}

fn picked(known: Knowledge, picks: [Pick]) -> List<Factor> {
  picks.map(pick => {
    sources = if pick.is_fact { known.facts } else { table_lines }
    power = if pick.is_flipped { -pick.power } else { pick.power }
    sources[pick.index % sources.size].with_power(power)
  })
}

test "any product of facts and lines follows, and no other number does" (
  seed: u8,
  picks: [Pick; 8],
) {
  for topic in Topic.all {
    known = known_in(topic, seed)
    chain = picked(known, picks)
    expect known.justify(as_one_factor(chain, "1")) is not none
    expect known.justify(as_one_factor(chain, "1.000000000000000000001")) is none
  }
}

test "a conversion is what follows without the facts" (seed: u8, picks: [Pick; 3]) {
  for topic in Topic.all {
    typed = as_one_factor(picked(known_in(topic, seed), picks), "1")
    expect is_conversion(typed) == (knowing([])?.justify(typed) is not none)
  }
}

test "facts can share all their units" {
  paper = knowing(["80 g / m^2", "0.8 g / cm^3"]) else panic("they're independent")
  expect paper.justify(parse.known_factor(each("0.1 mm", "8 g / 1000 cm^2"))) is not none
  expect paper.justify(parse.known_factor(each("1 mm", "1 g", "1 s"))) is none
}

test "a fact is turned down if a power of its units is related" {
  expect knowing(each(["4 m^2", "2 m"], ["2 m^3", "5 ha"], ["g m", "g / m", "3 lb"])) is none
}

// Facts on a few units, so that they often depend on each other.

type FactPower = Int where -3 <= it <= 3
type FactCount = Int where 1 <= it <= 4

// The mixed units are there so that the table comes into it.
fn fact_from(row: [FactPower; 4], number: Int) -> Factor {
  var text = "{number}"
  for at, name in ["ft", "kg", "s", "mol"] {
    if row[at] != 0 { text.add(" {name}^{row[at]}") }
  }

  parse.known_factor(text)
}

// Rows are independent if some square part of them has a determinant that isn't zero. This expands
// along the first row, with the columns that aren't yet used.
fn determinant(rows: [[FactPower; 4]], columns: [Int]) -> Int {
  first = rows.first() else return 1
  var total = 0
  for at, column in columns {
    rest = determinant(rows[1..], columns.filter(other => other != column))
    total += first[column] * rest * if at % 2 == 0 { 1 } else { -1 }
  }

  total
}

fn are_independent(rows: [[FactPower; 4]]) -> Bool {
  for chosen in 0..16 {
    columns = [0, 1, 2, 3].filter(column => ((chosen >> column) & 1) == 1)
    if columns.size == rows.size and determinant(rows, columns) != 0 { return true }
  }

  false
}

test "facts are taken exactly if they're independent, and then their products follow" (
  rows: [[FactPower; 4]; 4],
  count: FactCount,
  picks: [Pick; 4],
) {
  found = Knowledge.of(List.filled_by(count, at => fact_from(rows[at], at + 2)))
  expect (found is not none) == are_independent(rows[..count])

  known = found else return
  chain = picked(known, picks)
  expect known.justify(as_one_factor(chain, "1")) is not none
  expect known.justify(as_one_factor(chain, "1.000000000000000000001")) is none
}
