// The layout of the screen. keyboard.tests, remarks.tests and sheet_screen.tests have the rest of
// the view's tests.
import ./fraction { Fraction }
import ./numeral
import ./question
import ./screens {
  Screen, frame_after, give_up, gold_solution, page_down, page_up, screen_after, skip, struck_in,
}
import ./units { Unit, no_own_units }

// A question that's being worked on.

test "the first screen has the question, its facts and the start of the chain" {
  screen = screen_after("")
  expect screen.contains("How much wall will 1 g of gold cover")
  expect screen.contains("Thickness of the leaf: 100 nm") and screen.contains("1 g × ┄┄┄┄ = ? m²")
}

test "every topic shows the units to answer in, and all of its facts" {
  var screen = Screen.new((200, 24))
  for _ in question.Topic.all {
    shown = screen.press("").text()
    asked = screen.app.tutor.work.question
    expect shown.contains("{asked.story} Answer in {asked.target.text(no_own_units)}.")
    expect shown.count("• ") == asked.facts.size
    for fact in asked.facts { expect shown.contains("• {fact.text(no_own_units)} ") }
    _ = screen.press(skip)
  }
}

test "a factor cancels units, and the rest show what's needed" {
  frame = frame_after("1 cm3/19.3 g\r")
  expect frame.text().contains("Units left cm³   Still needed m²/cm³   Exact value 10/193")
  expect struck_in(frame.runs()) == ["Units", "g", "g"]
}

test "a new factor is brought into view after the chain was scrolled up" {
  long = "1000 g/kg\rkg/1000 g\r".repeat(20) + page_up.repeat(3)
  expect screen_after(long).contains("1 g × ")
  expect screen_after(long + "60 s/min\r").contains("60 s")
}

test "a factor that's wider than the screen is cut off" {
  sevens = "7".repeat(99)
  screen = screen_after("{sevens} / {sevens}\r")
  rows = screen.lines().filter(line => line.starts_with("│") and line.contains("…"))
  expect screen.contains("✓ True") and rows.size == 3
  expect rows[0].contains("777") and rows[1].contains("───") and rows[2].contains("777")
}

test "all thirty lines of the table can be read at 80 by 24, for every topic" {
  lines = Unit.all.filter_map(unit => unit.line)
  expect lines.size == 30
  var screen = Screen.new()
  for _ in question.Topic.all {
    seen = screen.press("\t").text() + screen.press(page_down).text()
    for line in lines { expect seen.contains(line) }
    _ = screen.press(skip)
  }
}

// A question that's over.

test "a finished chain shows the answer, and Enter brings the next question" {
  screen = screen_after(gold_solution)
  expect screen.contains("Answer: about 0.518 m²   exactly 100/193 m²")
  expect screen_after(gold_solution + "\r").contains("Question 2 · Solved 1")
}

test "a finished chain is shown beside a short one" {
  screen = screen_after(gold_solution)
  expect screen.contains("10⁷ nm")
    and screen.contains("A short chain")
    and screen.contains("10⁹ nm")
  expect screen.count("≈ 0.518 m²") == 2 and screen.contains("You did it in 4 factors")
}

test "both chains and the answer fit on a standard screen, for every topic" {
  var screen = Screen.new(seed: each(0..4))
  for _ in question.Topic.all {
    typed = screen.app.tutor.work.way_to_finish().map(next => "{next.text(no_own_units)}\r")
    solved = screen.press(typed.join("")).text()
    work = screen.app.tutor.work
    shown = "{Answer.of(work).rounded} {work.question.target.text(no_own_units)}"
    expect solved.count("= {shown}") + solved.count("≈ {shown}") == 2
      and solved.contains("Answer: ")
    _ = screen.press("\r")
  }
}

// Reads a number from the screen as if a student had typed it.
fn number_in(text: Str) -> Fraction { parse.known_factor(text).value() }

test "the answer on the screen reads back as the chain's value, for every topic" (seed: u8) {
  var screen = Screen.new((120, 24), seed)
  for _ in question.Topic.all {
    ended = screen.press(give_up).text()
    value = chain.short_chain(screen.app.tutor.work.question).value()
    units = screen.app.tutor.work.question.target.text(no_own_units)

    line = ended.lines().first_where(line => line.contains("Answer: ")) else panic("it's shown")
    (shown, exact) = match line.words().list()[..] {
      ["Answer:", number, after] if after == units => (number, number)
      ["Answer:", "about", number, after, "exactly", full, last]
        if after == units and last == units => (number, full)
      else => panic("an answer doesn't look like {line}")
    }

    expect number_in(exact).compare(value) == 0
    expect number_in(shown).compare(numeral.rounded(value).value()) == 0
    is_exact = number_in(shown).compare(value) == 0
    expect line.contains("about") != is_exact
    expect ended.contains("{if is_exact { "=" } else { "≈" }} {shown} {units}")

    _ = screen.press("\r")
  }
}

// Other sizes than 80 by 24.

test "a tall screen has both the chain and the table" {
  screen = frame_after("", (100, 36)).text()
  expect screen.contains("Your chain") and screen.contains("1 in = 2.54 cm")
}

test "a short screen still has the whole question" {
  screen = frame_after("", (80, 14)).text()
  expect screen.contains(
    "How much wall will 1 g of gold cover, once it is beaten into leaf? Answer in"
  )
  expect screen.contains("│ m². ") and screen.count("• ") == 2 and not screen.contains("Lines ")
  expect screen.contains("Density of gold: 19.3 g per cm³") and screen.contains("leaf: 100 nm")
}

test "the input and the tutor's remark survive on a small screen" {
  screen = frame_after("100 m/1 cm\r", (50, 16)).text()
  expect screen.contains("× 100 m/1 cm") and screen.contains("Upside down")
}

test "the screen can be any size" (columns: u8, rows: u8) {
  expect frame_after(each("1 cm3/19.3 g\r1/1", gold_solution), (columns, rows)).rows == rows
}
