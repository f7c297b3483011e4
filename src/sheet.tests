import random
import ./answer
import ./helpers { answer_to, faults_in, follow_hint, has_one_fault, one_problem, tutor_for }
import ./samples { week3, week3_with }
import ./tutor { Tutor }
import ./units { Unit }

const week3_key = """
  1. Cough syrup: 320 mg
    5 mL / 1 tsp
    160 mg / 5 mL
  2. Speed limit: about 29.1 m/s   exactly 29.0576 m/s
    1 h / 60 min
    1 min / 60 s
    5,280 ft / 1 mi
    12 in / 1 ft
    2.54 cm / 1 in
    1 m / 100 cm
  3. Tablets: 42.0 tablets
    7 days / 1 week
    750 mg / 1 day
    1 g / 1,000 mg
    1 tablet / 0.25 g

  """

test "the key is the same with a byte order mark, Windows line endings or spaces around lines" {
  text = each(week3, "\u{feff}" + week3.replace("\n", "\r\n"), week3.replace("\n", " \t\n\u{a0} "))
  expect key_text(read(text)) == week3_key
}

test "one change gives one fault, at its line" {
  (line, text, words) = each(
    (7, "Fact: Teaspoon: (5 mL / tsp)^2", "power on the whole"),
    (11, "Storey: How fast?", "has to begin with"),
    (12, "Start: 65 tablets", `no unit called "tablets"`),
    (14, "Unit: mins", "already means"),
    (14, "Unit: per", "already means"),
    (14, "Start: 1 m", "just one"),
    (19, "Fact: Dose: 15 mg / kg", "units cancel"),
  )
  expect has_one_fault(week3_with([(line, text)]), line, words)
}

expect has_one_fault(week3_with([(13, "Answer in: mi/h")]), 10, "starts with the units asked for")

// This tsp is the table's, which doesn't lead to a speed.
expect has_one_fault(week3_with([(12, "Start: 65 tsp")]), 10, "can't be finished")

test "another problem's facts neither finish a problem nor clash with its own" {
  expect has_one_fault(
    week3_with([(12, "Start: 5 mL"), (13, "Answer in: mg")]),
    10,
    "can't be finished",
  )
  expect faults_in(week3_with([(14, "Unit: tsp\nFact: A: 6 mL / tsp\nFact: B: 1 g / L")])) == []
}

test "a problem can't be finished with half of a fact" {
  expect has_one_fault(
    one_problem("Start: 1 g\nAnswer in: g m\nFact: C: 4 m2"),
    1,
    "can't be finished",
  )
}

test "a short chain can't have a power above 9" {
  first = one_problem("Answer in: g\n")
  expect faults_in(first + "Start: 1 g m9 / cm9") == []
  expect has_one_fault(first + "Start: 1 g m9 km / cm9 in", 1, "couldn't be typed")
}

test "a short chain whose powers run into the millions is refused without being worked out" {
  var text = one_problem("Start: 1 g9\nAnswer in: s")
  names = ["g", "s", "J", "mol", "atom", "beat"]
  for at, name in names {
    below = if at == 5 { "" } else { "{names[at + 1]}9" }
    text.add("\nFact: C: {"7".repeat(99)} {name} / 3 {below}")
  }

  expect has_one_fault(text, 1, "couldn't be typed")
}

test "a fault in the whole file is the only one" {
  one = one_problem("Start: 1 m\nAnswer in: cm\n")
  expect read(one.repeat(100)).size == 100
  expect has_one_fault(one.repeat(100) + "Problem:\nProblem:", 401, "up to 100 problems")
  expect has_one_fault(each("", "\u{feff}", "# Week 3\n\n"), 0, "no problems")
  expect has_one_fault("\nWeek 3\nProblem:", 2, "has to begin with")
}

test "any text is read or refused" (text: Text, line: u8) {
  _ = faults_in(text)
  word = each("", "Problem:", "Story:", "Start:", "Answer in:", "Fact:", "Fact: A:", "Unit:")
  _ = faults_in(week3_with([(line % 21 + 1, word + text)]))
}

// Problems with few units, so that many can be finished, and their facts get in each other's way.

const few_units = ["m", "cm", "L", "g", "kg", "s", "min", "cups", "eggs"]
const few_in_kitchen = ["cm", "mL", "g", "qt", "tbsp", "tsp", "oz"]

fn any_units(edit rng: random.Rng, names: [Str]) -> Text {
  List
    .filled_by(rng.between(1, 3), _ => {
      "{names[rng.below(names.size)]}^{[1, 1, 1, -1, -1, 2, -3][rng.below(7)]}"
    })
    .join(" ")
}

fn any_problem(edit rng: random.Rng, own: Str, names: [Str]) -> Text {
  var text = one_problem("{own}\n")
  text.add(
    "Start: {rng.between(1, 99)} {any_units(edit rng, names)}\nAnswer in: {any_units(edit rng, names)}\n"
  )
  for _ in 0..rng.below(6) {
    text.add("Fact: C: {rng.between(1, 99)}.5 {any_units(edit rng, names)}\n")
  }

  text
}

fn expect_refused_or_solved(seed: Int, own: Str, names: [Str]) {
  var rng = random.new(seed)
  for _ in 0..30 {
    problems = read(any_problem(edit rng, own, names)) catch _ { continue }
    (asked, listed) = (problems[0].question, problems[0].key)
    var by_key = Tutor.on_sheet([asked]), by_hints = Tutor.on_sheet([asked])
    for line in listed.factors { expect by_key.submit(line) }

    // Whatever is typed first, true or false, gets a remark.
    for _ in 0..6 {
      _ = by_hints.submit("{[1, 60, 100][rng.below(3)]} {any_units(edit rng, names)}")
    }

    for fact in asked.known.facts {
      if rng.below(3) == 0 { _ = by_hints.submit(fact.text(asked.vocabulary)) }
    }

    while by_hints.stage == :working { expect follow_hint(edit by_hints) }
    for student in [by_key, by_hints] {
      (rounded, exact) = answer.in_words(student.work)
      expect student.credit == 1 and rounded + exact == listed.answer
    }
  }
}

test "a problem is refused, or its key and its hints both lead to the key's answer" (seed: Int) {
  expect_refused_or_solved(seed, "Unit: cup cups\nUnit: egg eggs", few_units)
}

test "so is one with kitchen measures, whichever of their names it takes" (seed: Int) {
  var rng = random.new(seed), choices = ["qt", "cup", "cups", "tbsp", "teaspoon tsp", "oz"]
  rng.shuffle(edit choices)
  taken = choices[..rng.below(5)]

  // Without its mark, "cups" would only get the problem refused.
  cups = if taken.has("cup") and not taken.has("cups") { "US_cups" } else { "cups" }
  own = taken.map(names => "Unit: {names}").join("\n")
  expect_refused_or_solved(seed, own, few_in_kitchen + [cups])
}

test "a hint draws no warning where a conversion that's needed would only pile up" {
  rest =
    each("Start: 5 m\nAnswer in: m2/s\nFact: C: 3 cm/s", "Start: 5 m s\nAnswer in: m2 s2 / cm min")
  var student = tutor_for(rest)
  while student.stage == :working { expect follow_hint(edit student) }
}

// The tutor gave this key, for each of these names, before its table had them.
test "a problem that has its own kitchen measure keeps its key" {
  for name in [Unit.quart, :cup, :tablespoon, :teaspoon, :ounce].flat_map(unit => unit.names()) {
    text = one_problem("Start: 2 {name}\nAnswer in: L\nFact: C: 250 mL / {name}")
    expect key_text(read("{text}\nUnit: {name}"))
      == "1. A: 0.500 L\n  250 mL / 1 {name}\n  1 L / 1,000 mL\n"
  }
}

test "a short chain can go through the table's cup to a problem's own" {
  text = one_problem("Unit: cup cups\nStart: 8 tbsp\nAnswer in: cups\nFact: C: 4.5 cups / qt")
  expect key_text(read(text)) == """
    1. A: about 0.563 cups   exactly 0.5625 cups
      1 US_cup / 16 tbsp
      1 qt / 4 US_cups
      4.5 cups / 1 qt

    """
}

test "a problem that has its own cup can't say cups without saying whose" {
  rest = "Answer in: mL\nFact: Cup: 250 mL per cup"
  unclear = one_problem("Unit: cup\nStart: 2 cups\n{rest}")
  expect has_one_fault(unclear, 4, `"cup"`) and has_one_fault(unclear, 4, `"US_cups"`)
  expect answer_to("Unit: cup cups\nStart: 2 cups\n{rest}") == "500 mL"
  expect answer_to("Unit: cup\nStart: 2 cup\n{rest}") == "500 mL"
  expect answer_to("Unit: cup\nStart: 2 US_cups\n{rest}").starts_with("about 473 mL")
  expect answer_to("Unit: cup\nStart: 2 tablespoons\n{rest}").starts_with("about 29.6 mL")
}

test "the problems around one that has its own cup still have the table's" {
  own = one_problem("Unit: cup\nStart: 2 cup\nAnswer in: mL\nFact: Cup: 250 mL per cup")
  plain = one_problem("Start: 1 qt\nAnswer in: cups")
  listed = read("{plain}\n{own}\n{plain}")
  expect listed[1].key.answer == "500 mL"
  for at in [0, 2] {
    expect listed[at].key.answer == "4.00 cups" and listed[at].key.factors == ["4 cups / 1 qt"]
  }
}

expect has_one_fault(week3_with([(5, "Start: 2 teaspoons")]), 5, `"tsp"`)

test "a problem that has its own ounce reads and writes the table's as US_oz" {
  troy = "Start: 2 ounces\nAnswer in: g\nFact: Troy: 31.1 g per ounce\nUnit: ounce"
  expect has_one_fault(one_problem(troy), 3, `"ounce"`)
  expect answer_to("{troy} ounces") == "62.2 g"

  var student = tutor_for("{troy} ounces")
  expect not student.submit("16 oz / 1 lb")
  expect student.remark.text.contains(`"ounce"`) and student.remark.text.contains(`"US_oz"`)
  expect student.submit("16 US_oz / 1 lb")

  listed = read(one_problem("{troy} ounces".replace("in: g", "in: US_oz")))[0].key
  expect listed.answer.starts_with("about 2.19 US_oz ")
  expect listed.factors.last() == "16 US_oz / 1 lb"
}

test "two words for one measure can be two units, and a third is then neither" {
  spoons = "Unit: teaspoon\nUnit: tsp\nStart: 2 tsp\nAnswer in: teaspoon\n"
    + "Fact: Large: 5 mL per teaspoon\nFact: Small: 4 mL per tsp"
  expect answer_to(spoons) == "1.60 teaspoon"
  unclear = one_problem(spoons.replace("in: teaspoon", "in: teaspoons"))
  expect has_one_fault(unclear, 6, `"teaspoon" or "tsp"`)
}

test "a quarter of an inch isn't taken for 1 per 4 inches" {
  batter = "Start: 2 cups\nAnswer in: in^2\nFact: Thickness:"
  expect has_one_fault(one_problem("{batter} 1/4 in"), 5, each("decimal", `"per"`))
  expect answer_to("{batter} 0.25 in").ends_with("exactly 115.5 in²")
  expect answer_to("{batter} {each("1 per 4 in", "1 / 4 in")}").starts_with("about 7.22 in²")
  expect has_one_fault(one_problem("Start: 1/2 cup\nAnswer in: tsp"), 3, "decimal")
}

test "12 x $3 is $36, and not 12 dollars cubed" {
  rest = "Answer in: h\nFact: Wage: $15 / h\nFact: Shift: 8 h"
  start = each("12 x $3", "12 * $3", "$3 x 12", "24 × $1.50", "2 x $3 x 6")
  expect answer_to("Start: {start}\n{rest}") == "2.40 h"
  expect answer_to("Start: 12 x $30\n{rest}") == "24.0 h"
  expect has_one_fault(one_problem("Start: 12 $3\n{rest}"), 3, "can't read")
  expect answer_to("Start: 3 $\n{rest}") == "0.200 h"
  expect answer_to("Start: 12 $^3\n{rest}").starts_with("about 5.56×10⁻⁵ h")
}

test "a raised decimal point isn't taken for a times sign" {
  gold = "Start: 2 mL\nAnswer in: g\nFact: Density:"
  for number in ["19·3", "19⋅3", "19·10"] {
    expect has_one_fault(one_problem("{gold} {number} g/mL"), 5, "a point for decimals")
  }

  for density in ["1.93·10^1 g/mL", "1.93·10¹ g/mL", "19.3 g·cm^-3"] {
    expect answer_to("{gold} {density}") == "38.6 g"
  }

  expect answer_to("{gold} 19 · 3 g/mL") == "114 g"
}
