import ./fraction { Fraction }
import ./helpers
import ./numeral
import ./question
import ./samples
import ./screens {
  Screen, clear, down, frame_after, give_up, gold_solution, page_down, page_up, screen_after, skip,
  struck_in, up, wide_screen_after,
}
import ./units { Unit }

test "the first screen has the question, its facts and the start of the chain" {
  screen = screen_after("")
  expect screen.contains("How much wall will 1 g of gold cover")
  expect screen.contains("Thickness of the leaf: 100 nm") and screen.contains("1 g × ┄┄┄┄ = ? m²")
}

test "every topic shows the units to answer in, and all of its facts" {
  var screen = Screen.new((200, 24))
  for _ in question.Topic.all {
    shown = screen.press("").text()
    asked = screen.app.tutor.work.question
    expect shown.contains("{asked.story} Answer in {asked.target.text()}.")
    expect shown.count("• ") == asked.facts.size
    for fact in asked.facts { expect shown.contains("• {fact.text()} ") }
    _ = screen.press(skip)
  }
}

fn color_of(words: Str, keys: Str) -> tui.Color? {
  runs = frame_after(keys).runs().flat_map(line => line)
  runs.first_where(run => run.text.contains(words))?.style.color
}

test "a remark is green, yellow or red" {
  expect color_of("it cancels g", "1 cm3/19.3 g\r") == :green
  expect color_of("upside down", "19.3 g/cm3\r") == :yellow
  expect color_of("Upside down", "100 m/1 cm\r") == :red
}

test "a factor cancels units, and the rest show what's needed" {
  frame = frame_after("1 cm3/19.3 g\r")
  expect frame.text().contains("Units left cm³   Still needed m²/cm³   Exact value 10/193")
  expect struck_in(frame.runs()) == ["Units", "g", "g"]
}

test "a refused factor stays on the line to be mended" {
  screen = screen_after("1 cm3/19 g\r")
  expect screen.contains("× 1 cm3/19 g")
    and screen.contains("✗")
    and screen.contains("Units left g ")
}

test "the tutor says why a factor is refused" {
  expect screen_after("100 m/1 cm\r").contains("✗ Upside down")
}

test "a fact with a miscopied power is refused, and stays on the line" {
  (typed, remark) = each(
    ("1 cm^2 / 19.3 g", `"Density of gold" has cm³, not cm².`),
    ("19.30 g cm^-2", `"Density of gold" has cm³, not cm².`),
    ("(1 cm^2 / 19.3 g)^3", `"Density of gold" has cm³, not cm².`),
    ("1 cm / 19.3 g", `"Density of gold" has cm³, not cm.`),
    ("1 / 100 nm2", `"Thickness of the leaf" has nm, not nm².`),
  )
  screen = screen_after("{typed}\r")
  expect screen.contains("✗ Check the power: {remark}\n") and screen.contains("× {typed}\n")
  expect screen.contains("Units left g ")
}

test "a factor with more wrong than one power keeps its own remark" {
  expect wide_screen_after("1 cm2 / 20 g\r").contains(
    `✗ Those units go together, but not with that number. Look again at "Density of gold" and "Thickness of the leaf".`
  )
  expect wide_screen_after("1 cm2 / 19.3 g2\r")
    .contains("✗ Neither the table nor the facts say that 1 cm² goes with 19.3 g².")
  expect wide_screen_after("1 m2 / 100 cm2\r").contains(
    "✗ The length is squared, so its conversion has to be squared too. 1 m² = 10,000 cm²."
  )
}

test "Up takes a factor back to edit" {
  screen = screen_after("1 cm3/19.3 g\r{up}")
  expect screen.contains("× 1 cm³ / 19.3 g") and screen.contains("Units left g ")
  expect screen_after("1 cm3/19.3 g\r{up}\r").contains("Units left cm³")
}

test "Up replaces whatever is being typed" {
  screen = screen_after("1 cm3 / 19.3 g\r1/100 n{up}")
  expect screen.contains("× 1 cm³ / 19.3 g\n") and not screen.contains("1/100 n")
  expect screen.contains("Units left g ") and screen.contains("Exact value 1\n")
}

test "a factor that's taken back can be entered again, however near the limits it is" {
  longest = "7".repeat(99)
  typed = each(
    "(1 / 1e8 nm4)^3\r{down}",
    "{longest}e1 / {longest}e1\r",
    "{longest}e-101 / {longest}e-101\r",
  )
  expect screen_after("{typed}{up}\r") == screen_after(typed)
}

test "a squared thickness that's entered again is still cubed by ^" {
  expect screen_after("100 nm\r^{up}\r^").contains("Units left nm³·g ")
}

test "Down flips an upside-down factor" {
  expect screen_after("19.3 g/cm3\r").contains("! True, but upside down")
  expect screen_after("19.3 g/cm3\r{down}").contains("✓ True, and it cancels g.")
}

test "Down flips what's being typed, if there is any, and leaves the chain alone" {
  screen = screen_after("1 cm3/19.3 g\r100 nm{down}")
  expect screen.contains("× 1 / 100 nm") and screen.contains("Units left cm³ ")
}

test "^ on an empty line squares an unsquared factor" {
  unsquared = "1 cm3/19.3 g\r1/100 nm\r1e7 nm/cm\r1 m/100 cm\r"
  expect screen_after(unsquared).contains("cancels only part of cm²")
  expect screen_after(unsquared + "^").contains("Solved 1")
}

test "a conversion that gets rid of the rain's centimeters is right, though m piles up" {
  typed = skip + "2.4 cm\r1 m / 100 cm\r"
  screen = wide_screen_after(typed, seed: 82)
  expect screen.contains("✓ True, and it cancels cm.") and screen.contains("Units left m³ ")
  expect wide_screen_after(typed + "1000 L / 1 m^3\r", seed: 82).contains("Answer: 1,440 L")
}

test "each step from inches of rain to cubic meters gets a tick" {
  var typed: Text = skip
  for line in ["2 in", "2.54 cm / 1 in", "1 m / 100 cm"] {
    typed.add("{line}\r")
    expect wide_screen_after(typed, seed: 120).contains("✓ True")
  }

  expect wide_screen_after(typed + "1000 L / 1 m^3\r", seed: 120)
    .contains("Answer: about 11,700 L   exactly 11,684 L")
}

const to_grams_per_cm = "1 / 100 nm\r1e7 nm / 1 cm\r"

test "a conversion that cancels isn't upside down for leading away from the short chain" {
  screen = wide_screen_after(to_grams_per_cm + each("100 cm / 1 m\r", "1 m / 100 cm\r{down}"))
  expect screen.contains("! True, though it's a longer way round.")
    and screen.contains("Units left g/m ")
}

test "a conversion that only piles up is upside down, even if the short chain has it" {
  expect wide_screen_after(to_grams_per_cm + "1 m / 100 cm\r").contains(
    "! True, but upside down: cm piles up to cm² instead of cancelling. Press ↓ to flip it."
  )
  expect wide_screen_after(skip + "(1 m / 1000 mm)^2\r", seed: 28).contains(
    "! True, but upside down: m piles up to m⁴ instead of cancelling. Press ↓ to flip it."
  )
}

test "a conversion that cancels part of the roof's area is unsquared, and not upside down" {
  typed = skip + "1000 mm / 1 m\r"
  expect wide_screen_after(typed, seed: 28).contains(
    "! True, but it cancels only part of m². The whole factor has to be squared: press ^ to raise it."
  )

  raised = wide_screen_after(typed + "^", seed: 28)
  expect raised.contains("! True, though it's a longer way round.")
    and raised.contains("Units left mm² ")
}

test "where either way up gets rid of a unit, the way that leads from the answer is upside down" {
  unsquared = "1 cm^3 / 19.3 g\r1 / 100 nm\r1e7 nm / 1 cm\r1 m / 100 cm\r"
  screen = wide_screen_after(unsquared)
  expect screen.contains("has to be squared") and screen.contains("Units left m·cm ")
  expect wide_screen_after(unsquared + "100 cm / 1 m\r").contains("! True, but upside down")
  expect wide_screen_after(unsquared + "100 cm / 1 m\r{down}").contains("Answer: about 0.518 m²")
}

test "a fact that's used the wrong way up is upside down, even if it cancels" {
  typed = skip.repeat(7) + "1 / 3.4 m\r"
  expect wide_screen_after(typed).contains("! True, but upside down")

  flipped = wide_screen_after(typed + down)
  expect flipped.contains("✓ True") and flipped.contains("Units left m³ ")
}

test "a factor that misuses one fact gets no tick for using another well" {
  // This is the fuel used times the average speed, which the answer doesn't need.
  expect wide_screen_after(skip.repeat(2) + "6.4 L / h\r").contains("! True, but")

  // This has the thickness the right way up, and the density the wrong way.
  expect wide_screen_after("19.3 g / 100 cm3 nm\r").contains("! True, but")
}

test "a fact that's needed once gets no tick if it's squared" {
  expect wide_screen_after("1 cm3 / 19.3 g\r^").contains("! True, but")
}

test "a factor with a negative power leaves the same screen as one with a slash" {
  (negative, slash) = ("19.3 g·cm⁻³", "19.3 g / cm³")
  keys = each("\r", down, "\r{down}", "\r^", "\r{up}", "\r{down}{up}")
  expect frame_after(negative + keys).runs() == frame_after(slash + keys).runs()

  expect screen_after("{negative}\r").contains("! True, but upside down")
  expect screen_after("{negative}\r{down}").contains("Units left cm³ ")
  expect screen_after("{negative}\r{down}{up}").contains("× 1 cm³ / 19.3 g")
}

test "a chain of negative powers solves the question" {
  typed = "1 / 19.3 g cm^-3\r(100 nm)^-1\r1e7 nm cm-1\r(0.01 m cm⁻¹)^2\r"
  screen = screen_after(typed)
  expect screen.contains("Answer: about 0.518 m²   exactly 100/193 m²")
  expect screen.contains("You did it in 4 factors") and screen.contains("Solved 1")
}

test "a bad power is refused with the powers that can be typed" {
  screen = screen_after(each("1 cm^0 / 19.3 g\r", "1 cm^-10\r", "1 cm^9 / 1 g cm^-1\r"))
  expect screen.contains("✗ Except on 10, a power goes from 1 to 9, or from -1 to -9 on a unit")
  expect screen.contains("whole factor. A unit's powers can add up to 9 on each side of the bar.")
  expect screen.contains("Units left g ")
}

test "ms isn't meters, or meters and seconds" {
  expect screen_after("3e8 ms^-1\r").contains(`✗ There's no unit called "ms"`)
}

test "hours become seconds by way of mins and secs" {
  screen = screen_after(skip + "60 mins / 1 hr\r60 secs min^-1\r")
  expect screen.contains("Units left s ") and screen.contains("Exact value 28,800")
}

test "a finished chain shows the answer, and Enter brings the next question" {
  screen = screen_after(gold_solution)
  expect screen.contains("Answer: about 0.518 m²   exactly 100/193 m²")
  expect screen_after(gold_solution + "\r").contains("Question 2 · Solved 1")
}

test "a finished chain is shown beside a short one" {
  screen = screen_after(gold_solution)
  expect screen.contains("10⁷ nm")
    and screen.contains("A short chain")
    and screen.contains("10⁹ nm")
  expect screen.count("≈ 0.518 m²") == 2 and screen.contains("You did it in 4 factors")
}

test "? gives a factor's units, and then its numbers" {
  expect screen_after("?").contains("Use one of the facts to make a factor in cm³/g.")
  expect screen_after("??").contains("Try 1 cm³ / 19.3 g")
}

test "Tab swaps the chain for the unit table, until a factor is accepted" {
  table = screen_after("\t1 cm3")
  for line in Unit.all.filter_map(unit => unit.line) { expect table.contains(line) }
  expect table.contains("× 1 cm3") and not table.contains("Your chain")
  expect screen_after(each("\t\t", "\t1 cm3/19.3 g\r")).contains("Your chain")
}

test "a new factor is brought into view after the chain was scrolled up" {
  long = "1000 g/kg\rkg/1000 g\r".repeat(20) + page_up.repeat(3)
  expect screen_after(long).contains("1 g × ")
  expect screen_after(long + "60 s/min\r").contains("60 s")
}

test "a tall screen has both the chain and the table" {
  screen = frame_after("", (100, 36)).text()
  expect screen.contains("Your chain") and screen.contains("1 in = 2.54 cm")
}

test "giving up shows the short chain and its answer, and earns nothing" {
  screen = screen_after("1 cm3/19.3 g\rhalf a thought{give_up}")
  expect screen.count("≈ 0.518 m²") == 1 and screen.contains("Answer: about 0.518 m²")

  next = screen_after("half a thought{skip}")
  expect next.contains("Question 2 · Solved 0") and not next.contains("half a thought")
}

test "the screen can be any size" (columns: u8, rows: u8) {
  expect frame_after(each("1 cm3/19.3 g\r1/1", gold_solution), (columns, rows)).rows == rows
}

test "both chains and the answer fit on a standard screen, for every topic" {
  var screen = Screen.new(seed: each(0..4))
  for _ in question.Topic.all {
    typed = screen.app.tutor.work.way_to_finish().map(next => "{next.text()}\r")
    solved = screen.press(typed.join("")).text()
    work = screen.app.tutor.work
    shown = "{Answer.of(work).rounded} {work.question.target.text()}"
    expect solved.count("= {shown}") + solved.count("≈ {shown}") == 2
      and solved.contains("Answer: ")
    _ = screen.press("\r")
  }
}

// Reads a number from the screen as if a student had typed it.
fn number_in(text: Str) -> Fraction { parse.known_factor(text).value() }

test "the answer on the screen reads back as the chain's value, for every topic" (seed: u8) {
  var screen = Screen.new((120, 24), seed)
  for _ in question.Topic.all {
    ended = screen.press(give_up).text()
    value = chain.short_chain(screen.app.tutor.work.question).value()
    units = screen.app.tutor.work.question.target.text()

    line = ended.lines().first_where(line => line.contains("Answer: ")) else panic("it's shown")
    (shown, exact) = match line.words().list()[..] {
      ["Answer:", number, after] if after == units => (number, number)
      ["Answer:", "about", number, after, "exactly", full, last]
        if after == units and last == units => (number, full)
      else => panic("an answer doesn't look like {line}")
    }

    expect number_in(exact).compare(value) == 0
    expect number_in(shown).compare(numeral.rounded(value).value()) == 0
    is_exact = number_in(shown).compare(value) == 0
    expect line.contains("about") != is_exact
    expect ended.contains("{if is_exact { "=" } else { "≈" }} {shown} {units}")

    _ = screen.press("\r")
  }
}

test "the input and the tutor's remark survive on a small screen" {
  screen = frame_after("100 m/1 cm\r", (50, 16)).text()
  expect screen.contains("× 100 m/1 cm") and screen.contains("Upside down")
}

const presses = [
  "\r",
  "\t",
  "?",
  "^",
  up,
  down,
  give_up,
  clear,
  page_up,
  "\x7f",
  "2",
  "/",
  "cm",
  "(",
  "g/19.3 cm3",
  "cm3/19.3 g\r",
  "100 nm\r",
  "m/100 cm\r",
  "m2/1.93 g\r",
  "60 min/h\r",
]

test "whatever is pressed, credit is the number of chains that were finished" (choices: [u8; 24]) {
  var screen = Screen.new(), finished = Set<Int>()
  for choice in choices {
    _ = screen.press(presses[choice % presses.size])
    if screen.app.tutor.work.is_finished() { finished.add(screen.app.tutor.question_number) }
    expect screen.app.tutor.credit == finished.size
  }
}

// The keys against a plain list of the factors, on the gold leaf. None of these can finish it.

table Typed | top: Str | bottom: Str | is_true: Bool {
  density   | "1 cm³"  | "19.3 g"    | true
  length    | "1 m"    | "100 cm"    | true
  time      | "60 s"   | "1 min"     | true
  swapped   | "100 m"  | "1 cm"      | false
}

type Key = enter(Typed) | flip | raise | drop | retype | hint
data Entry { top: Text, bottom: Text, power: Int }

fn Entry.text(self) -> Text {
  fraction = "{@top} / {@bottom}"
  [fraction, "({fraction})²", "({fraction})³"][@power - 1]
}

fn Key.presses(self) -> Text {
  match self {
    :enter(typed) => "{typed.top} / {typed.bottom}\r{clear}"
    :flip => down
    :raise => "^"
    :drop => up + clear
    :retype => up + "\r"
    :hint => "?"
  }
}

fn press_in_model(edit model: List<Entry>, key: Key) {
  match key {
    :enter(typed) => if typed.is_true {
      model.push(Entry { top: typed.top, bottom: typed.bottom, power: 1 })
    }
    :flip => if model.pop() is some(last) {
      model.push(Entry { ..last, top: last.bottom, bottom: last.top })
    }
    :raise => if model.pop() is some(last) {
      model.push(Entry { ..last, power: last.power % 3 + 1 })
    }
    :drop => _ = model.pop()
    :retype | :hint => {}
  }
}

test "the keys change the chain as they would a plain list" (keys: [Key; 12]) {
  var screen = Screen.new((200, 24)), model = List<Entry>()
  for key in keys {
    frame = screen.press(key.presses())
    press_in_model(edit model, key)

    work = screen.app.tutor.work
    expect work.steps.map(step => step.factor.text()) == model.map(entry => entry.text())
    expect frame.text().contains(
      "Units left {work.units().text()}   Still needed {work.still_needed().text()}   Exact value {numeral.exact_text(work.value())}"
    )

    // The first line has the title, which is struck out too.
    drawn = drawing.chain_blocks(work.links()).map(block => block.top + block.middle + block.bottom)
    expect struck_in(frame.runs()[1..]).sorted() == struck_in(drawn).sorted()
  }
}

// A sheet.

test "a sheet's own units are drawn, struck out and remarked on" {
  var screen = Screen.on_sheet(samples.week3)
  first = screen.press("").text()
  expect first.contains("Question 1 of 3 · Solved 0") and first.contains("is that? Answer in mg.")
  expect first.contains("• Teaspoon: 5 mL per tsp")
    and first.contains("• Strength: 160 mg per 5 mL")
  expect screen.press("1 tsp / 5 mL\r").text().contains("! True, but upside down: tsp")
  expect struck_in(screen.press(down).runs()) == ["Units", "tsp", "tsp"]
  expect screen.press("160 mg / 5 mL2\r")
    .text()
    .contains(`✗ Check the power: "Strength" has mL, not mL².`)
  expect screen.press("{clear}32 mg / mL\r").text().contains("Answer: 320 mg\n")
}

test "a sheet's next problem has nothing from the one before, and its last ends the sitting" {
  var screen = Screen.on_sheet(samples.week3)
  expect screen.press(skip + "5 mL / tsp\r")
    .text()
    .contains("✗ Those units go together, but not with that number. 1 tsp = 4.92892159375 mL.")
  expect screen.press("{clear}32 mg / mL\r").text().contains("✗ Neither the table")
  second = screen.press("{clear}1609.344 m / mi\r1 h / 3600 s\r").text()
  expect second.contains("Answer: about 29.1 m/s   exactly 29.0576 m/s")
  last = screen.press("\r?21 tablets / week\r").text()
  expect last.contains("Question 3 of 3 · Solved 2") and last.contains("Enter finish")
  expect not screen.session.has_quit()
  _ = screen.press("\r")
  expect screen.session.has_quit()
}

// Chinese wraps between any two characters. This joins the rows that have some, once each.
fn rejoined(screens: Str) -> Text {
  var rows = List<Text>()
  for row in screens.lines() {
    if row.contains("語") { rows.push_unique(row.replace("│", "").trim()) }
  }

  rows.join("") + screens
}

// Numbered words of this letter, with exactly so many characters in all.
fn filler(letter: Str, first: Int, characters: Int) -> Text {
  words = List.filled_by(characters / 10, at => "{first + at}{letter.repeat(6)}")
  words.join(" ") + letter
}

test "all of the longest problem, the table and a long chain can be read at 80 by 24" {
  set_time_limit(120s)
  (letter, number) = each(("w", "2"), ("語", "2"), ("w", "7".repeat(99)))
  names = ["a", "b", "c", "d"].map(name => name.repeat(12))
  path = names + ["mol", "atom", "beat"]
  (title, story) = (filler(letter, 100, 40), filler(letter, 200, 300))
  labels = List.filled_by(6, at => filler(letter, 300 + 10 * at, 40))
  var text = "Problem: {title}\nStory: {story}\nStart: 1 {path[0]}·h\nAnswer in: beats s"
  for name in names { text.add("\nUnit: {name}") }
  for at, label in labels {
    text.add("\nFact: {label}: {number} {path[at + 1]} / {11 + at} {path[at]}")
  }

  var screen = Screen.on_sheet(text)
  var problem = screen.all_scrolled("")
  if letter == "語" { problem = rejoined(problem) }
  for word in "{title} {story} {labels.join(" ")} {names.join(" ")}".words() {
    expect problem.contains(word)
  }

  unit_table = screen.all_scrolled("\t")
  for line in Unit.all.filter_map(unit => unit.line) { expect unit_table.contains(line) }

  // The last factor is refused, with a remark that names all six facts. Then the chain is finished.
  factors = screen.app.tutor.work.way_to_finish()
    .map(next => next.text(screen.app.tutor.work.question.vocabulary))
  expect factors.size == 8
  open = factors[..7].join("\r") + "\r5 beats / {names[0]}\r{clear}"
  for keys in [open, factors[7] + "\r"] {
    seen = screen.all_scrolled(keys)
    work = screen.app.tutor.work
    blocks = drawing.chain_blocks(work.links(), work.question.vocabulary)
    for piece in blocks.flat_map(block => block.pieces(75)) {
      for line in [piece.top, piece.middle, piece.bottom] {
        expect seen.contains(line.map(run => run.text).join("").trim())
      }
    }
  }

  expect screen.app.tutor.stage == :solved
}

test "a sheet's screen can be any size" (columns: u8, rows: u8) {
  var screen = Screen.on_sheet(samples.week3, (columns, rows))
  expect screen.press(each(page_down, "160 mg / tsp\r")).rows == rows
}

// The kitchen measures.

fn in_kitchen(keys: Str) -> tui.Frame {
  var screen = Screen.on_sheet(samples.kitchen)
  screen.press(keys)
}

test "cups become teaspoons in one factor, once it's flipped" {
  typed = "1 cup / 48 teaspoons\r"
  expect in_kitchen(typed).text().contains("! True, but upside down")
  solved = in_kitchen(typed + down)
  expect solved.text().contains("Answer: 72.0 tsp\n") and solved.text().contains("in 1 factor,")

  // These are the rows of the student's chain. The short chain has struck cups too.
  top = solved.text().lines().find_where(line => line.contains("48 tsp")) else panic("it's drawn")
  expect struck_in(solved.runs()[top..top + 3]) == ["cups", "cup"]
}

test "a rounded cup and a fluid ounce are refused, and a quart is a way round" {
  expect in_kitchen("236.6 mL / 1 cup\r")
    .text()
    .contains("✗ Close, but factors have to be exact. 1 cup = 236.5882365 mL.")
  expect in_kitchen("8 oz / 1 cup\r").text().contains("✗ Neither the table nor the facts")
  expect in_kitchen("1 quart / 4 cups\r").text().contains("Units left qt ")
  expect in_kitchen("1 quart / 4 cups\r192 tsp / qt\r").text().contains("Answer: 72.0 tsp\n")
}

test "the honey is weighed by its hints, with no warning, or in two factors" {
  var screen = Screen.on_sheet(samples.kitchen)
  var hinted_to_end = screen.press(skip + skip).text()
  for _ in 0..7 {
    _ = screen.press("??")
    hinted = helpers.hinted_factor(screen.app.tutor)
    hinted_to_end = screen.press("{hinted}\r").text()
    expect screen.app.tutor.remark.tone == :good
  }

  for shown in [
    hinted_to_end,
    in_kitchen(skip + skip + "14.78676478125 mL / tbsp\r1.42 g / mL\r").text(),
  ] {
    expect shown.contains("Solved 1")
    expect shown.contains("Answer: about 42.0 g   exactly 41.99441197875 g")
  }
}

test "the kitchen measures work without a sheet" {
  frame = frame_after("1 oz / 28.349523125 g\r")
  expect frame.text().contains("Units left oz ")
  expect struck_in(frame.runs()) == ["Units", "g", "g"]
  expect screen_after("1 oz / 28 g\r").contains("✗ Those units go together, but not with that")
  expect screen_after("1 Cup / 16 tbsp\r").contains(`✗ There's no unit called "Cup".`)
}

test "all thirty lines of the table can be read at 80 by 24, for every topic" {
  lines = Unit.all.filter_map(unit => unit.line)
  expect lines.size == 30
  var screen = Screen.new()
  for _ in question.Topic.all {
    seen = screen.press("\t").text() + screen.press(page_down).text()
    for line in lines { expect seen.contains(line) }
    _ = screen.press(skip)
  }
}

test "a problem's own tsp isn't the table's, which is shown and typed as US_tsp" {
  var screen = Screen.on_sheet(samples.week3)
  expect screen.all_scrolled("\t").contains("1 tbsp = 3 US_tsp")
  expect screen.press("1 tbsp / 3 tsp\r").text().contains("✗ ")
  frame = screen.press("{clear}1 tbsp / 3 US_tsp\r")
  expect frame.text().contains("Units left tbsp·tsp/US_tsp ")
  expect struck_in(frame.runs()) == ["Units"]
}
