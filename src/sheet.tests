import ./helpers { faults_in, has_one_fault, one_problem }
import ./samples { week3, week3_with }

const week3_key = """
  1. Cough syrup: 320 mg
    5 mL / 1 tsp
    160 mg / 5 mL
  2. Speed limit: about 29.1 m/s   exactly 29.0576 m/s
    1 h / 60 min
    1 min / 60 s
    5,280 ft / 1 mi
    12 in / 1 ft
    2.54 cm / 1 in
    1 m / 100 cm
  3. Tablets: 42.0 tablets
    7 days / 1 week
    750 mg / 1 day
    1 g / 1,000 mg
    1 tablet / 0.25 g

  """

test "the key is the same with a byte order mark, Windows line endings or spaces around lines" {
  text = each(week3, "\u{feff}" + week3.replace("\n", "\r\n"), week3.replace("\n", " \t\n\u{a0} "))
  expect key_text(read(text)) == week3_key
}

test "one change gives one fault, at its line" {
  (line, text, words) = each(
    (7, "Fact: Teaspoon: (5 mL / tsp)^2", "power on the whole"),
    (11, "Storey: How fast?", "has to begin with"),
    (12, "Start: 65 tablets", `no unit called "tablets"`),
    (14, "Unit: mins", "already means"),
    (14, "Unit: per", "already means"),
    (14, "Start: 1 m", "just one"),
    (19, "Fact: Dose: 15 mg / kg", "units cancel"),
  )
  expect has_one_fault(week3_with([(line, text)]), line, words)
}

test "another problem's facts neither finish a problem nor clash with its own" {
  expect has_one_fault(
    week3_with([(12, "Start: 5 mL"), (13, "Answer in: mg")]),
    10,
    "can't be finished",
  )
  expect faults_in(week3_with([(14, "Unit: tsp\nFact: A: 6 mL / tsp\nFact: B: 1 g / L")])) == []
}

test "a fault in the whole file is the only one" {
  one = one_problem("Start: 1 m\nAnswer in: cm\n")
  expect read(one.repeat(100)).size == 100
  expect has_one_fault(one.repeat(100) + "Problem:\nProblem:", 401, "up to 100 problems")
  expect has_one_fault(each("", "\u{feff}", "# Week 3\n\n"), 0, "no problems")
  expect has_one_fault("\nWeek 3\nProblem:", 2, "has to begin with")
}

test "any text is read or refused" (text: Text, line: u8) {
  _ = faults_in(text)
  word = each("", "Problem:", "Story:", "Start:", "Answer in:", "Fact:", "Fact: A:", "Unit:")
  _ = faults_in(week3_with([(line % 21 + 1, word + text)]))
}
