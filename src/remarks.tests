// What the tutor says about a factor, as it's shown on the screen.
import extra/tui
import ./screens { down, frame_after, screen_after, skip, unwrapped, wide_screen_after }

fn color_of(words: Str, keys: Str) -> tui.Color? {
  runs = frame_after(keys).runs().flat_map(line => line)
  runs.first_where(run => run.text.contains(words))?.style.color
}

test "a remark is green, yellow or red" {
  expect color_of("it cancels g", "1 cm3/19.3 g\r") == :green
  expect color_of("upside down", "19.3 g/cm3\r") == :yellow
  expect color_of("Upside down", "100 m/1 cm\r") == :red
}

// Factors that can't be read, or are false.

test "a bad power is refused with the powers that can be typed" {
  screen = screen_after(each("1 cm^0 / 19.3 g\r", "1 cm^-10\r", "1 cm^9 / 1 g cm^-1\r"))
  expect screen.contains("✗ Except on 10, a power goes from 1 to 9, or from -1 to -9 on a unit")
  expect screen.contains("whole factor. A unit's powers can add up to 9 on each side of the bar.")
  expect screen.contains("Units left g ")
}

test "ms isn't meters, or meters and seconds" {
  expect screen_after("3e8 ms^-1\r").contains(`✗ There's no unit called "ms"`)
}

test "the tutor says why a factor is refused" {
  expect screen_after("100 m/1 cm\r").contains("✗ Upside down")
}

test "each reason for refusing a factor has its own words" {
  (typed, remark) = each(
    ("1 g", "The chain already starts with 1 g. What would cancel its units?"),
    ("5 g", "5 g isn't one of the facts. A factor has the same amount above and below."),
    ("2", "Those units go together, but not with that number. The top has to equal the bottom."),
    (
      "1 m4 / 100 cm4",
      "The length is raised to the power 4, so its conversion has to be raised to the power 4 too. "
        + "1 m⁴ = 10⁸ cm⁴.",
    ),
    (
      "2,54 cm / 1 in",
      "Commas go between thousands, as in 5,280. For decimals use a point, as in 2.54.",
    ),
  )
  expect unwrapped(frame_after("{typed}\r")).contains("Exact value 1 ✗ {remark} × {typed} ")
}

test "a fact with a miscopied power is refused, and stays on the line" {
  (typed, remark) = each(
    ("1 cm^2 / 19.3 g", `"Density of gold" has cm³, not cm².`),
    ("19.30 g cm^-2", `"Density of gold" has cm³, not cm².`),
    ("(1 cm^2 / 19.3 g)^3", `"Density of gold" has cm³, not cm².`),
    ("1 cm / 19.3 g", `"Density of gold" has cm³, not cm.`),
    ("1 / 100 nm2", `"Thickness of the leaf" has nm, not nm².`),
  )
  screen = screen_after("{typed}\r")
  expect screen.contains("✗ Check the power: {remark}\n") and screen.contains("× {typed}\n")
  expect screen.contains("Units left g ")
}

test "a factor with more wrong than one power keeps its own remark" {
  expect wide_screen_after("1 cm2 / 20 g\r").contains(
    `✗ Those units go together, but not with that number. Look again at "Density of gold" and "Thickness of the leaf".`
  )
  expect wide_screen_after("1 cm2 / 19.3 g2\r")
    .contains("✗ Neither the table nor the facts say that 1 cm² goes with 19.3 g².")
  expect wide_screen_after("1 m2 / 100 cm2\r").contains(
    "✗ The length is squared, so its conversion has to be squared too. 1 m² = 10,000 cm²."
  )
}

// Conversions that are true, but may be upside down or unsquared.

test "a conversion that gets rid of the rain's centimeters is right, though m piles up" {
  typed = skip + "2.4 cm\r1 m / 100 cm\r"
  screen = wide_screen_after(typed, seed: 82)
  expect screen.contains("✓ True, and it cancels cm.") and screen.contains("Units left m³ ")
  expect wide_screen_after(typed + "1000 L / 1 m^3\r", seed: 82).contains("Answer: 1,440 L")
}

test "each step from inches of rain to cubic meters gets a tick" {
  var typed: Text = skip
  for line in ["2 in", "2.54 cm / 1 in", "1 m / 100 cm"] {
    typed.add("{line}\r")
    expect wide_screen_after(typed, seed: 120).contains("✓ True")
  }

  expect wide_screen_after(typed + "1000 L / 1 m^3\r", seed: 120)
    .contains("Answer: about 11,700 L   exactly 11,684 L")
}

const to_grams_per_cm = "1 / 100 nm\r1e7 nm / 1 cm\r"

test "a conversion that cancels isn't upside down for leading away from the short chain" {
  screen = wide_screen_after(to_grams_per_cm + each("100 cm / 1 m\r", "1 m / 100 cm\r{down}"))
  expect screen.contains("! True, though it's a longer way round.")
    and screen.contains("Units left g/m ")
}

test "a conversion that only piles up is upside down, even if the short chain has it" {
  expect wide_screen_after(to_grams_per_cm + "1 m / 100 cm\r").contains(
    "! True, but upside down: cm piles up to cm² instead of cancelling. Press ↓ to flip it."
  )
  expect wide_screen_after(skip + "(1 m / 1000 mm)^2\r", seed: 28).contains(
    "! True, but upside down: m piles up to m⁴ instead of cancelling. Press ↓ to flip it."
  )
}

test "a conversion that cancels part of the roof's area is unsquared, and not upside down" {
  typed = skip + "1000 mm / 1 m\r"
  expect wide_screen_after(typed, seed: 28).contains(
    "! True, but it cancels only part of m². The whole factor has to be squared: press ^ to raise it."
  )

  raised = wide_screen_after(typed + "^", seed: 28)
  expect raised.contains("! True, though it's a longer way round.")
    and raised.contains("Units left mm² ")
}

test "where either way up gets rid of a unit, the way that leads from the answer is upside down" {
  unsquared = "1 cm^3 / 19.3 g\r1 / 100 nm\r1e7 nm / 1 cm\r1 m / 100 cm\r"
  screen = wide_screen_after(unsquared)
  expect screen.contains("has to be squared") and screen.contains("Units left m·cm ")
  expect wide_screen_after(unsquared + "100 cm / 1 m\r").contains("! True, but upside down")
  expect wide_screen_after(unsquared + "100 cm / 1 m\r{down}").contains("Answer: about 0.518 m²")
}

// True factors that use a fact.

test "a fact that's used the wrong way up is upside down, even if it cancels" {
  typed = skip.repeat(7) + "1 / 3.4 m\r"
  expect wide_screen_after(typed).contains("! True, but upside down")

  flipped = wide_screen_after(typed + down)
  expect flipped.contains("✓ True") and flipped.contains("Units left m³ ")
}

test "a factor that misuses one fact gets no tick for using another well" {
  // This is the fuel used times the average speed, which the answer doesn't need.
  expect wide_screen_after(skip.repeat(2) + "6.4 L / h\r").contains("! True, but")

  // This has the thickness the right way up, and the density the wrong way.
  expect wide_screen_after("19.3 g / 100 cm3 nm\r").contains("! True, but")
}

test "a fact that's needed once gets no tick if it's squared" {
  expect wide_screen_after("1 cm3 / 19.3 g\r^").contains("! True, but")
}
