// The table's kitchen measures, and problems that take their words for units of their own.
import extra/tui
import ./helpers
import ./samples
import ./screens { Screen, clear, down, frame_after, screen_after, skip, struck_in }

// The table's measures.

test "the kitchen measures work without a sheet" {
  frame = frame_after("1 oz / 28.349523125 g\r")
  expect frame.text().contains("Units left oz ")
  expect struck_in(frame.runs()) == ["Units", "g", "g"]
  expect screen_after("1 oz / 28 g\r").contains("✗ Those units go together, but not with that")
  expect screen_after("1 Cup / 16 tbsp\r").contains(`✗ There's no unit called "Cup".`)
}

fn in_kitchen(keys: Str) -> tui.Frame {
  var screen = Screen.on_sheet(samples.kitchen)
  screen.press(keys)
}

test "cups become teaspoons in one factor, once it's flipped" {
  typed = "1 cup / 48 teaspoons\r"
  expect in_kitchen(typed).text().contains("! True, but upside down")
  solved = in_kitchen(typed + down)
  expect solved.text().contains("Answer: 72.0 tsp\n") and solved.text().contains("in 1 factor,")

  // These are the rows of the student's chain. The short chain has struck cups too.
  top = solved.text().lines().find_where(line => line.contains("48 tsp")) else panic("it's drawn")
  expect struck_in(solved.runs()[top..top + 3]) == ["cups", "cup"]
}

test "a rounded cup and a fluid ounce are refused, and a quart is a way round" {
  expect in_kitchen("236.6 mL / 1 cup\r")
    .text()
    .contains("✗ Close, but factors have to be exact. 1 cup = 236.5882365 mL.")
  expect in_kitchen("8 oz / 1 cup\r").text().contains("✗ Neither the table nor the facts")
  expect in_kitchen("1 quart / 4 cups\r").text().contains("Units left qt ")
  expect in_kitchen("1 quart / 4 cups\r192 tsp / qt\r").text().contains("Answer: 72.0 tsp\n")
}

test "the honey is weighed by its hints, with no warning, or in two factors" {
  var screen = Screen.on_sheet(samples.kitchen)
  var hinted_to_end = screen.press(skip + skip).text()
  for _ in 0..7 {
    _ = screen.press("??")
    hinted = helpers.hinted_factor(screen.app.tutor)
    hinted_to_end = screen.press("{hinted}\r").text()
    expect screen.app.tutor.remark.tone == :good
  }

  for shown in [
    hinted_to_end,
    in_kitchen(skip + skip + "14.78676478125 mL / tbsp\r1.42 g / mL\r").text(),
  ] {
    expect shown.contains("Solved 1")
    expect shown.contains("Answer: about 42.0 g   exactly 41.99441197875 g")
  }
}

// A problem's own measures.

test "a problem's own tsp isn't the table's, which is shown and typed as US_tsp" {
  var screen = Screen.on_sheet(samples.week3)
  expect screen.all_scrolled("\t").contains("1 tbsp = 3 US_tsp")
  expect screen.press("1 tbsp / 3 tsp\r").text().contains("✗ ")
  frame = screen.press("{clear}1 tbsp / 3 US_tsp\r")
  expect frame.text().contains("Units left tbsp·tsp/US_tsp ")
  expect struck_in(frame.runs()) == ["Units"]
}
