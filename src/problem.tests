import ./helpers { answer_to, faults_in, has_one_fault, one_problem }
import ./units { no_own_units }

// The heading is line 1.
pub fn question_from(title: Str, texts: [Text]) -> Question {
  heading = "Problem: {title}"
  var lines = List<Line>()
  for at, text in texts { lines.push(Line { number: at + 2, text }) }
  read_question(Line { number: 1, text: heading }, lines)
}

// A sheet of one problem, with these lines from line 2.
pub fn sheet_of(texts: [Text], title: Str = "Walk") -> Text {
  "Problem: {title}\n{texts.join("\n")}"
}

// Unlike a sheet, this doesn't ask whether the problem can be finished.
fn is_read(texts: [Text]) -> Bool {
  _ = question_from("Walk", texts) catch _ { return false }
  true
}

// These are lines 2 to 4.
pub const walk: List<Text> = ["Story: How far?", "Start: 2 km", "Answer in: m"]

// The lines of a problem.

test "a problem's lines come in any order" {
  var lines: List<Text> = [
    "Story: How many: tablets?",
    "Start: 2 weeks",
    "Answer in: tablets",
    "Fact: Strength : 0.25 g tablet^-1",
    "Unit: tablet  tablets",
  ]
  lines.swap(each(0..5), each(0..5))
  asked = question_from("A: B", lines)
  expect asked.title == "A: B" and asked.story == "How many: tablets?"
  expect asked.start.text(no_own_units) == "2 weeks"
    and asked.target.text(asked.vocabulary) == "tablets"
  expect asked.facts.map(fact => fact.text(asked.vocabulary)) == ["Strength: 0.25 g per tablet"]
}

test "a story, a start and the answer's units are each needed once" {
  at = each(0..3)
  word = walk[at].cut(':').0
  expect has_one_fault(
    sheet_of(walk[..at] + walk[at + 1..]),
    1,
    "needs a line that begins \"{word}:\"",
  )
  expect has_one_fault(sheet_of(walk + [walk[at]]), 5, "just one \"{word}:\"")
}

test "a title, a story and a label have a length in characters, and no control character" {
  (kind, limit) = each(("title", 40), ("story", 300), ("label", 40))
  (text, words) = each(
    ("é".repeat(limit), ""),
    ("é".repeat(limit + 1), "has {limit + 1} characters"),
    ("\u{a0}", "is empty"),
    ("a{each("\t", "\x1b", "\x7f", "\u{9b}", "\r", "\u{202e}")}b", "has a control character"),
  )
  (written, line) = match kind {
    "title" => (sheet_of(walk, title: text), 1)
    "story" => (sheet_of(["Story: {text}"] + walk[1..]), 2)
    else => (sheet_of(walk + ["Fact: {text}: 2 g"]), 5)
  }

  if words.is_empty() {
    expect faults_in(written) == []
  } else {
    expect has_one_fault(written, line, "{line}: The {kind} {words}")
  }
}

// Starts, answers and facts.

test "the answer is in units alone" {
  good = each("m s^-1", "1/s", "m2", "(m/s)^2", "g/(cm³·s)", "$ per L")
  expect is_read(walk[..2] + ["Answer in: {good}"])
  bad = each("", "1", "1 m", "2/s", "L / 100 km", "m / (1 s)", "$1", "(1 m)^2")
  expect has_one_fault(sheet_of(walk[..2] + ["Answer in: {bad}"]), 4, "units alone")
}

test "a fact or a start has no power on the whole" {
  word = each("Fact: A", "Start")
  expect has_one_fault(
    sheet_of(["{word}: (2 m / s){each("^2", "²", "^-1", "**1")}"]),
    2,
    "power on the whole",
  )
  expect has_one_fault(
    sheet_of(["{word}: {each("(2 m / s)", "(2 m)^2 / s^2", "(2)^2 s^-1")}"]),
    1,
    "Story",
  )
}

test "12 x $3 is $36, and not 12 dollars cubed" {
  rest = "Answer in: h\nFact: Wage: $15 / h\nFact: Shift: 8 h"
  start = each("12 x $3", "12 * $3", "$3 x 12", "24 × $1.50", "2 x $3 x 6")
  expect answer_to("Start: {start}\n{rest}") == "2.40 h"
  expect answer_to("Start: 12 x $30\n{rest}") == "24.0 h"
  expect has_one_fault(one_problem("Start: 12 $3\n{rest}"), 3, "can't read")
  expect answer_to("Start: 3 $\n{rest}") == "0.200 h"
  expect answer_to("Start: 12 $^3\n{rest}").starts_with("about 5.56×10⁻⁵ h")
}

test "a fact has a label and a factor" {
  expect has_one_fault(
    sheet_of(walk + [each("Fact: 2 g", "Fact: A: B: 2 g", "Fact:")]),
    5,
    "Give a label",
  )
  expect has_one_fault(sheet_of(walk + ["Fact: A: 0 g"]), 5, "can't have a zero")
}

test "a fact that's already related is refused, even if its number agrees" {
  expect has_one_fault(
    sheet_of(walk + ["Fact: A: {each("5", "2 g / g", "15 mg / kg", "100 cm / m")}"]),
    5,
    "cancel",
  )
  second = each("2 m", "3 ft", "4 m2", "1 / 8 L")
  expect has_one_fault(sheet_of(walk + ["Fact: A: 2 m", "Fact: B: {second}"]), 6, "already relate")
  expect is_read(walk + ["Fact: A: 15 mg / kgbody", "Unit: kgbody"])
}

test "there can be six facts and four units" {
  facts = ["g", "s", "J", "mol", "atom", "beat", "drop"].map(unit => "Fact: A: 2 {unit}")
  expect is_read(walk + facts[..6]) and has_one_fault(sheet_of(walk + facts), 11, "up to 6 facts")
  own = ["a", "X", "Per", "abcdefghijkl sheep", "c"].map(name => "Unit: {name}")
  expect is_read(walk + own[..4]) and has_one_fault(sheet_of(walk + own), 9, "up to 4 new units")
}

// New units.

test "a new unit's name is a new word of letters" {
  first = walk + ["Unit: cup cups", "Unit: sheep sheep"]
  taken = each("m", "mins", "metres", "per", "x", "e", "E", "cup", "cups")
  expect has_one_fault(
    sheet_of(first + [each("Unit: {taken}", "Unit: mug {taken}")]),
    7,
    "already means",
  )
  expect has_one_fault(
    sheet_of(first + ["Unit: {each("abcdefghijklm", "a2", "µg", "a b_c")}"]),
    7,
    "1 to 12 letters",
  )
  expect has_one_fault(sheet_of(first + [each("Unit:", "Unit: a b c")]), 7, "Give the unit's name")
}

test "a new unit can have a kitchen measure's name, but no other unit's" {
  kitchen =
    "qt quart quarts cup cups tbsp tablespoon tablespoons tsp teaspoon teaspoons oz ounce ounces"
  for name in units.Unit.all.flat_map(unit => unit.names()) {
    expect is_read(walk + ["Unit: {name}"]) == kitchen.words().has(name)
  }
}

test "the first faulty line is given, but not for using a unit that's refused further down" {
  expect has_one_fault(sheet_of(["Start: 2 jugs", "Unit: per", "Oops"]), 2, `no unit called "jugs"`)
  expect has_one_fault(sheet_of(["Unit: per", "Start: 2 jugs", "Unit: x"]), 2, "already means")
  expect has_one_fault(
    sheet_of(["Start: 2 jugs", "Unit: jug jugs mugs", "Oops"]),
    3,
    "Give the unit's name",
  )
  expect has_one_fault(
    sheet_of(["Start: 2 jugs", "Oops", "Unit: jug jugs mugs"]),
    3,
    "has to begin with",
  )
}

test "a kitchen measure's name isn't read as the table's if its own line is refused" {
  (fact, refused) = ("Fact: A: 250 mL / cup", "Unit: cup cups mugs")
  expect has_one_fault(sheet_of([fact, refused]), 3, "Give the unit's name")
  expect has_one_fault(
    sheet_of(["Fact: A: 120 g / cup", "Fact: B: 1 g / mL", refused]),
    4,
    "Give the unit's",
  )
  expect has_one_fault(sheet_of([fact, "Unit: cups", refused]), 4, "Give the unit's name")
  expect has_one_fault(sheet_of([fact, "Unit: jug jugs mugs"]), 2, "the table already relates")
  expect has_one_fault(
    sheet_of(["Fact: A: 60 s / min", "Unit: min"]),
    2,
    "the table already relates",
  )
}

test "a line is judged only as far as a name whose own line is refused" {
  refused = "Unit: {each("cup", "jug")} cups mugs"
  expect has_one_fault(sheet_of(["Start: 0 cups", refused]), 2, "can't have a zero")
  expect has_one_fault(sheet_of(["Start: 2 pots / cups", refused]), 2, `no unit called "pots"`)
  expect has_one_fault(sheet_of(["Start: 2 cups / {each("0", "pots")}", refused]), 3, "Give the")
}

test "a word that isn't a unit gets advice on how to make it one" {
  (lines, reason) = each(
    (
      "Start: 2 KG\nAnswer in: g",
      `There's no unit called "KG". Did you mean kg? A "Unit:" line makes a new unit.`,
    ),
    (
      "Start: 2 ounces\nAnswer in: g\nFact: Troy: 31.1 g per ounce\nUnit: ounce",
      `"ounces" could be this problem's own unit or the table's. Write "ounce" for its own, or `
        + `"US_ounces" for the table's. A "Unit:" line can give both a name and its plural.`,
    ),
    (
      "Start: 2 US_cups\nAnswer in: mL\nUnit: cup cups mugs",
      `There's no unit called "US_cups" in the table or the facts. A "Unit:" line makes a new unit.`,
    ),
  )
  expect faults_in(one_problem(lines)) == ["3: {reason}"]
}
