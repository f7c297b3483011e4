// Which problems have a key, and that it solves them.
import random
import ./helpers { answer_to, faults_in, follow_hint, has_one_fault, one_problem }
import ./samples { week3_with }
import ./sheet

expect has_one_fault(week3_with([(13, "Answer in: mi/h")]), 10, "starts with the units asked for")

// This tsp is the table's, which doesn't lead to a speed.
expect has_one_fault(week3_with([(12, "Start: 65 tsp")]), 10, "can't be finished")

test "a problem can't be finished with half of a fact" {
  expect has_one_fault(
    one_problem("Start: 1 g\nAnswer in: g m\nFact: C: 4 m2"),
    1,
    "can't be finished",
  )
}

test "a short chain can't have a power above 9" {
  first = one_problem("Answer in: g\n")
  expect faults_in(first + "Start: 1 g m9 / cm9") == []
  expect has_one_fault(first + "Start: 1 g m9 km / cm9 in", 1, "couldn't be typed")
}

test "a short chain whose powers run into the millions is refused without being worked out" {
  var text = one_problem("Start: 1 g9\nAnswer in: s")
  names = ["g", "s", "J", "mol", "atom", "beat"]
  for at, name in names {
    below = if at == 5 { "" } else { "{names[at + 1]}9" }
    text.add("\nFact: C: {"7".repeat(99)} {name} / 3 {below}")
  }

  expect has_one_fault(text, 1, "couldn't be typed")
}

fn key_to(lines: Str) -> Key { sheet.read(one_problem(lines))[0].key }

test "a key may leave a fact out" {
  dose = "Answer in: g\nFact: Dose: 15 mg / kgbody"
  expect answer_to("Unit: kgbody\nStart: 20 kgbody\n{dose}") == "0.300 g"
  slip = key_to("Unit: kgbody\nStart: 20 kg\n{dose}")
  expect slip.answer == "20,000 g" and slip.factors == ["1,000 g / 1 kg"]
}

test "a key may use a fact several times" {
  fuel = "Start: 30 mi/gal\nAnswer in: L/km"
  expect has_one_fault(one_problem(fuel), 1, "can't be finished")
  trip = key_to("{fuel}\nFact: Trip: 300 km")
  expect trip.answer.starts_with("about 1.03×10³⁵ L/km ") and trip.factors[0] == "(300 km)⁴"
}

// Problems with few units, so that many can be finished, and their facts get in each other's way.

const few_units = ["m", "cm", "L", "g", "kg", "s", "min", "cups", "eggs"]
const few_in_kitchen = ["cm", "mL", "g", "qt", "tbsp", "tsp", "oz"]

fn any_units(edit rng: random.Rng, names: [Str]) -> Text {
  List
    .filled_by(rng.between(1, 3), _ => {
      "{names[rng.below(names.size)]}^{[1, 1, 1, -1, -1, 2, -3][rng.below(7)]}"
    })
    .join(" ")
}

fn any_problem(edit rng: random.Rng, own: Str, names: [Str]) -> Text {
  var text = one_problem("{own}\n")
  text.add(
    "Start: {rng.between(1, 99)} {any_units(edit rng, names)}\nAnswer in: {any_units(edit rng, names)}\n"
  )
  for _ in 0..rng.below(6) {
    text.add("Fact: C: {rng.between(1, 99)}.5 {any_units(edit rng, names)}\n")
  }

  text
}

fn expect_refused_or_solved(seed: Int, own: Str, names: [Str]) {
  var rng = random.new(seed)
  for _ in 0..30 {
    problems = sheet.read(any_problem(edit rng, own, names)) catch _ { continue }
    (asked, listed) = (problems[0].question, problems[0].key)
    var by_key = Tutor.on_sheet([asked]), by_hints = Tutor.on_sheet([asked])
    for line in listed.factors { expect by_key.submit(line) }

    // Whatever is typed first, true or false, gets a remark.
    for _ in 0..6 {
      _ = by_hints.submit("{[1, 60, 100][rng.below(3)]} {any_units(edit rng, names)}")
    }

    for fact in asked.known.facts {
      if rng.below(3) == 0 { _ = by_hints.submit(fact.text(asked.vocabulary)) }
    }

    while by_hints.stage == :working { expect follow_hint(edit by_hints) }
    for student in [by_key, by_hints] {
      expect student.credit == 1 and on_one_line(Answer.of(student.work)) == listed.answer
    }
  }
}

test "a problem is refused, or its key and its hints both lead to the key's answer" (seed: Int) {
  expect_refused_or_solved(seed, "Unit: cup cups\nUnit: egg eggs", few_units)
}

test "so is one with kitchen measures, whichever of their names it takes" (seed: Int) {
  var rng = random.new(seed), choices = ["qt", "cup", "cups", "tbsp", "teaspoon tsp", "oz"]
  rng.shuffle(edit choices)
  taken = choices[..rng.below(5)]

  // Without its mark, "cups" would only get the problem refused.
  cups = if taken.has("cup") and not taken.has("cups") { "US_cups" } else { "cups" }
  own = taken.map(names => "Unit: {names}").join("\n")
  expect_refused_or_solved(seed, own, few_in_kitchen + [cups])
}
