import ./helpers { answer_to, has_one_fault, one_problem }
import ./parse
import ./problem { question_from, sheet_of, walk }
import ./tutor { Tutor }
import ./units { no_own_units }

// Returns the reason for refusing this as a start, or else checks that it's read as if typed.
fn refusal_of(amount: Str) -> Text? {
  asked = question_from("A", [walk[0], "Start: {amount}", walk[2]]) catch fault {
    expect fault.line == 3
      and has_one_fault(sheet_of(walk + ["Fact: A: {amount}"]), 5, fault.reason)
    return fault.reason
  }

  expect asked.start == parse.factor(amount, no_own_units)
  expect question_from("A", walk + ["Fact: A: {amount}"]).facts[0].factor == asked.start
  none
}

test "a student can type what a sheet can't have" {
  var tutor = Tutor.new(22)
  expect tutor.submit(each("1/100 nm", "60·60 s / h"))
}

// A recipe's fractions.

test "a quarter of an inch isn't taken for 1 per 4 inches" {
  batter = "Start: 2 cups\nAnswer in: in^2\nFact: Thickness:"
  expect has_one_fault(one_problem("{batter} 1/4 in"), 5, each("decimal", `"per"`))
  expect answer_to("{batter} 0.25 in").ends_with("exactly 115.5 in²")
  expect answer_to("{batter} {each("1 per 4 in", "1 / 4 in")}").starts_with("about 7.22 in²")
  expect has_one_fault(one_problem("Start: 1/2 cup\nAnswer in: tsp"), 3, "decimal")
}

test "a fraction with no slash between digits has its inches below the bar" {
  (thickness, area) = each(("1÷4 in", "7.21875"), ("1/.5 in", "57.75"), ("10²/4 in", "721.875"))
  expect answer_to("Start: 2 cups\nAnswer in: in^2\nFact: Thickness: {thickness}")
    .ends_with("   exactly {area} in²")
}

const numbers = ["1", "0.5", "1,000", "2e3", "2E-3", "10^3", "2 x 3", "2x3", "2²×3", "(2)^2", "x 3"]
const with_units = ["1 cm3", "cm^3", "2 s-1", "2 x µm2", "$6", "$6 x 2", "(2 m)^2", "2 m"]

test "a slash between digits is refused just when there's only a number above it" {
  (above, is_number) =
    each((numbers[each(0..numbers.size)], true), (with_units[each(0..with_units.size)], false))
  bar = each("/", " /", "/ ", " per ", "÷")
  (below, is_digit) = each(("4 g", true), ("4 g^-1", true), ("g", false), ("(4 g)", false))
  reason = refusal_of(each("{above}{bar}{below}", "({above}{bar}{below})").replace("(x", "x ("))
  expect (reason is not none) == (is_number and bar == "/" and is_digit)
  if reason is some(said) { expect said.contains("decimal") and said.contains(`"per"`) }
}

test "a recipe's fraction gets the same advice where it couldn't be read at all" {
  expect refusal_of(each("1 1/2 cups", "(1/4) in", "1/2 cup / day"))?.contains("decimal") == true
}

expect ["120/min", "1 cm3/19.3 g", "$6/1000 sheets"].all(amount => refusal_of(amount) is none)

// Raised dots.

test "a raised decimal point isn't taken for a times sign" {
  gold = "Start: 2 mL\nAnswer in: g\nFact: Density:"
  for number in ["19·3", "19⋅3", "19·10"] {
    expect has_one_fault(one_problem("{gold} {number} g/mL"), 5, "a point for decimals")
  }

  for density in ["1.93·10^1 g/mL", "1.93·10¹ g/mL", "19.3 g·cm^-3"] {
    expect answer_to("{gold} {density}") == "38.6 g"
  }

  expect answer_to("{gold} 19 · 3 g/mL") == "114 g"
}

const powers_of_ten = ["10^8", "10⁸", "10^-3", "10⁻³", "10**2", "10^(2)", "10 ^ 2"]

const other_digits = [
  "3", "05", "10", "100", "105", "10.5", "10e2", "1e2", "100^2", "2²", "02·10²³",
]

test "a raised dot between digits is refused unless a power of ten follows" {
  (after, is_ten) = each(
    (powers_of_ten[each(0..powers_of_ten.size)], true),
    (other_digits[each(0..other_digits.size)], false),
  )
  sign = each("·", "⋅", " ·", "⋅ ", "×", "*")
  number = "{each("19", "$1", "2·10^3")}{sign}{after}"
  reason = refusal_of(each("{number} g·s", "1 s / {number} g"))
  expect (reason is not none) == (sign is "·" | "⋅" and not is_ten)
  if reason is some(said) {
    expect said.contains("a point for decimals") and said.contains("× to multiply")
  }
}

test "a raised point beside a zero isn't blamed on the zero" {
  expect refusal_of(each("0·5 g", "19·0 g"))?.contains("a point for decimals") == true
}
