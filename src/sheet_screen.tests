// Working through a sheet on the screen.
import ./drawing
import ./samples
import ./screens { Screen, clear, down, page_down, skip, struck_in }
import ./units { Unit }

test "a sheet's own units are drawn, struck out and remarked on" {
  var screen = Screen.on_sheet(samples.week3)
  first = screen.press("").text()
  expect first.contains("Question 1 of 3 · Solved 0") and first.contains("is that? Answer in mg.")
  expect first.contains("• Teaspoon: 5 mL per tsp")
    and first.contains("• Strength: 160 mg per 5 mL")
  expect screen.press("1 tsp / 5 mL\r").text().contains("! True, but upside down: tsp")
  expect struck_in(screen.press(down).runs()) == ["Units", "tsp", "tsp"]
  expect screen.press("160 mg / 5 mL2\r")
    .text()
    .contains(`✗ Check the power: "Strength" has mL, not mL².`)
  expect screen.press("{clear}32 mg / mL\r").text().contains("Answer: 320 mg\n")
}

test "a sheet's next problem has nothing from the one before, and its last ends the sitting" {
  var screen = Screen.on_sheet(samples.week3)
  expect screen.press(skip + "5 mL / tsp\r")
    .text()
    .contains("✗ Those units go together, but not with that number. 1 tsp = 4.92892159375 mL.")
  expect screen.press("{clear}32 mg / mL\r").text().contains("✗ Neither the table")
  second = screen.press("{clear}1609.344 m / mi\r1 h / 3600 s\r").text()
  expect second.contains("Answer: about 29.1 m/s   exactly 29.0576 m/s")
  last = screen.press("\r?21 tablets / week\r").text()
  expect last.contains("Question 3 of 3 · Solved 2") and last.contains("Enter finish")
  expect not screen.session.has_quit()
  _ = screen.press("\r")
  expect screen.session.has_quit()
}

// Problems and factors that don't fit on the screen.

test "a sheet's screen can be any size" (columns: u8, rows: u8) {
  var screen = Screen.on_sheet(samples.week3, (columns, rows))
  expect screen.press(each(page_down, "160 mg / tsp\r")).rows == rows
}

test "a problem that leaves no room for the chain is shown a page at a time" {
  var screen = Screen.on_sheet(samples.cough_syrup, (80, 14))
  first = screen.press("").text()
  expect first.contains("A dose is 2 tsp. How much of the drug is that? Answer in mg.")
  expect first.contains("Lines 1 to 1 of 3. Page Up and Page Down show the rest.")
  second = screen.press(page_down).text()
  expect second.contains("• Teaspoon: 5 mL per tsp") and second.contains("Lines 2 to 2 of 3.")
}

test "a factor that's wider than the screen goes on in the next row" {
  var screen = Screen.on_sheet(samples.cough_syrup)
  sevens = "7".repeat(99)
  shown = screen.press("{sevens} / {sevens}\r").text()
  expect shown.contains("✓ True") and shown.count("7") == 2 * 99 and not shown.contains("…")
}

// Chinese wraps between any two characters. This joins the rows that have some, once each.
fn rejoined(screens: Str) -> Text {
  var rows = List<Text>()
  for row in screens.lines() {
    if row.contains("語") { rows.push_unique(row.replace("│", "").trim()) }
  }

  rows.join("") + screens
}

// Numbered words of this letter, with exactly so many characters in all.
fn filler(letter: Str, first: Int, characters: Int) -> Text {
  words = List.filled_by(characters / 10, at => "{first + at}{letter.repeat(6)}")
  words.join(" ") + letter
}

test "all of the longest problem, the table and a long chain can be read at 80 by 24" {
  set_time_limit(120s)
  (letter, number) = each(("w", "2"), ("語", "2"), ("w", "7".repeat(99)))
  names = ["a", "b", "c", "d"].map(name => name.repeat(12))
  path = names + ["mol", "atom", "beat"]
  (title, story) = (filler(letter, 100, 40), filler(letter, 200, 300))
  labels = List.filled_by(6, at => filler(letter, 300 + 10 * at, 40))
  var text = "Problem: {title}\nStory: {story}\nStart: 1 {path[0]}·h\nAnswer in: beats s"
  for name in names { text.add("\nUnit: {name}") }
  for at, label in labels {
    text.add("\nFact: {label}: {number} {path[at + 1]} / {11 + at} {path[at]}")
  }

  var screen = Screen.on_sheet(text)
  var problem = screen.all_scrolled("")
  if letter == "語" { problem = rejoined(problem) }
  for word in "{title} {story} {labels.join(" ")} {names.join(" ")}".words() {
    expect problem.contains(word)
  }

  unit_table = screen.all_scrolled("\t")
  for line in Unit.all.filter_map(unit => unit.line) { expect unit_table.contains(line) }

  // The last factor is refused, with a remark that names all six facts. Then the chain is finished.
  factors = screen.app.tutor.work.way_to_finish()
    .map(next => next.text(screen.app.tutor.work.question.vocabulary))
  expect factors.size == 8
  open = factors[..7].join("\r") + "\r5 beats / {names[0]}\r{clear}"
  for keys in [open, factors[7] + "\r"] {
    seen = screen.all_scrolled(keys)
    work = screen.app.tutor.work
    blocks = drawing.chain_blocks(work.links(), work.question.vocabulary)
    for piece in blocks.flat_map(block => block.pieces(75)) {
      for line in [piece.top, piece.middle, piece.bottom] {
        expect seen.contains(line.map(run => run.text).join("").trim())
      }
    }
  }

  expect screen.app.tutor.stage == :solved
}
