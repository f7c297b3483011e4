// The table's kitchen measures, and problems that take their words for units of their own.
import extra/tui
import ./helpers { answer_to, has_one_fault, hinted_factor, one_problem, tutor_for }
import ./samples { week3_with }
import ./sheet
import ./units { Unit }
import ./screens { Screen, clear, down, frame_after, screen_after, skip, struck_in }

// The table's measures.

test "the kitchen measures work without a sheet" {
  frame = frame_after("1 oz / 28.349523125 g\r")
  expect frame.text().contains("Units left oz ")
  expect struck_in(frame.runs()) == ["Units", "g", "g"]
  expect screen_after("1 oz / 28 g\r").contains("✗ Those units go together, but not with that")
  expect screen_after("1 Cup / 16 tbsp\r").contains(`✗ There's no unit called "Cup".`)
}

fn in_kitchen(keys: Str) -> tui.Frame {
  var screen = Screen.on_sheet(samples.kitchen)
  screen.press(keys)
}

test "cups become teaspoons in one factor, once it's flipped" {
  typed = "1 cup / 48 teaspoons\r"
  expect in_kitchen(typed).text().contains("! True, but upside down")
  solved = in_kitchen(typed + down)
  expect solved.text().contains("Answer: 72.0 tsp\n") and solved.text().contains("in 1 factor,")

  // These are the rows of the student's chain. The short chain has struck cups too.
  top = solved.text().lines().find_where(line => line.contains("48 tsp")) else panic("it's drawn")
  expect struck_in(solved.runs()[top..top + 3]) == ["cups", "cup"]
}

test "a rounded cup and a fluid ounce are refused, and a quart is a way round" {
  expect in_kitchen("236.6 mL / 1 cup\r")
    .text()
    .contains("✗ Close, but factors have to be exact. 1 cup = 236.5882365 mL.")
  expect in_kitchen("8 oz / 1 cup\r").text().contains("✗ Neither the table nor the facts")
  expect in_kitchen("1 quart / 4 cups\r").text().contains("Units left qt ")
  expect in_kitchen("1 quart / 4 cups\r192 tsp / qt\r").text().contains("Answer: 72.0 tsp\n")
}

test "the honey is weighed by its hints, with no warning, or in two factors" {
  var screen = Screen.on_sheet(samples.kitchen)
  var hinted_to_end = screen.press(skip + skip).text()
  for _ in 0..7 {
    _ = screen.press("??")
    hinted = hinted_factor(screen.app.tutor)
    hinted_to_end = screen.press("{hinted}\r").text()
    expect screen.app.tutor.remark.tone == :good
  }

  for shown in [
    hinted_to_end,
    in_kitchen(skip + skip + "14.78676478125 mL / tbsp\r1.42 g / mL\r").text(),
  ] {
    expect shown.contains("Solved 1")
    expect shown.contains("Answer: about 42.0 g   exactly 41.99441197875 g")
  }
}

// A problem's own measures.

test "any word for a kitchen measure can be a problem's own unit, in its key too" {
  for name in [Unit.quart, :cup, :tablespoon, :teaspoon, :ounce].flat_map(unit => unit.names()) {
    text = one_problem("Start: 2 {name}\nAnswer in: L\nFact: C: 250 mL / {name}")
    expect sheet.key_text(sheet.read("{text}\nUnit: {name}"))
      == "1. A: 0.500 L\n  250 mL / 1 {name}\n  1 L / 1,000 mL\n"
  }
}

test "a problem that has its own cup can't say cups without saying whose" {
  rest = "Answer in: mL\nFact: Cup: 250 mL per cup"
  unclear = one_problem("Unit: cup\nStart: 2 cups\n{rest}")
  expect has_one_fault(unclear, 4, `"cup"`) and has_one_fault(unclear, 4, `"US_cups"`)
  expect answer_to("Unit: cup cups\nStart: 2 cups\n{rest}") == "500 mL"
  expect answer_to("Unit: cup\nStart: 2 cup\n{rest}") == "500 mL"
  expect answer_to("Unit: cup\nStart: 2 US_cups\n{rest}").starts_with("about 473 mL")
  expect answer_to("Unit: cup\nStart: 2 tablespoons\n{rest}").starts_with("about 29.6 mL")
}

expect has_one_fault(week3_with([(5, "Start: 2 teaspoons")]), 5, `"tsp"`)

test "a problem that has its own ounce reads and writes the table's as US_oz" {
  troy = "Start: 2 ounces\nAnswer in: g\nFact: Troy: 31.1 g per ounce\nUnit: ounce"
  expect has_one_fault(one_problem(troy), 3, `"ounce"`)
  expect answer_to("{troy} ounces") == "62.2 g"

  var student = tutor_for("{troy} ounces")
  expect not student.submit("16 oz / 1 lb")
  expect student.remark.text.contains(`"ounce"`) and student.remark.text.contains(`"US_oz"`)
  expect student.submit("16 US_oz / 1 lb")

  listed = sheet.read(one_problem("{troy} ounces".replace("in: g", "in: US_oz")))[0].key
  expect listed.answer.starts_with("about 2.19 US_oz ")
  expect listed.factors.last() == "16 US_oz / 1 lb"
}

test "two words for one measure can be two units, and a third is then neither" {
  spoons = "Unit: teaspoon\nUnit: tsp\nStart: 2 tsp\nAnswer in: teaspoon\n"
    + "Fact: Large: 5 mL per teaspoon\nFact: Small: 4 mL per tsp"
  expect answer_to(spoons) == "1.60 teaspoon"
  unclear = one_problem(spoons.replace("in: teaspoon", "in: teaspoons"))
  expect has_one_fault(unclear, 6, `"teaspoon" or "tsp"`)
}

test "a short chain can go through the table's cup to a problem's own" {
  text = one_problem("Unit: cup cups\nStart: 8 tbsp\nAnswer in: cups\nFact: C: 4.5 cups / qt")
  expect sheet.key_text(sheet.read(text)) == """
    1. A: about 0.563 cups   exactly 0.5625 cups
      1 US_cup / 16 tbsp
      1 qt / 4 US_cups
      4.5 cups / 1 qt

    """
}

test "the problems around one that has its own cup still have the table's" {
  own = one_problem("Unit: cup\nStart: 2 cup\nAnswer in: mL\nFact: Cup: 250 mL per cup")
  plain = one_problem("Start: 1 qt\nAnswer in: cups")
  listed = sheet.read("{plain}\n{own}\n{plain}")
  expect listed[1].key.answer == "500 mL"
  for at in [0, 2] {
    expect listed[at].key.answer == "4.00 cups" and listed[at].key.factors == ["4 cups / 1 qt"]
  }
}

test "a problem's own tsp isn't the table's, which is shown and typed as US_tsp" {
  var screen = Screen.on_sheet(samples.week3)
  expect screen.all_scrolled("\t").contains("1 tbsp = 3 US_tsp")
  expect screen.press("1 tbsp / 3 tsp\r").text().contains("✗ ")
  frame = screen.press("{clear}1 tbsp / 3 US_tsp\r")
  expect frame.text().contains("Units left tbsp·tsp/US_tsp ")
  expect struck_in(frame.runs()) == ["Units"]
}
