// What each key does.
import ./drawing
import ./numeral
import ./screens {
  Screen, clear, down, escape, frame_after, give_up, page_up, screen_after, skip, struck_in,
  unwrapped, up,
}
import ./units { Unit, no_own_units }

// Enter, and what can be typed before it.

test "a refused factor stays on the line to be mended" {
  screen = screen_after("1 cm3/19 g\r")
  expect screen.contains("× 1 cm3/19 g")
    and screen.contains("✗")
    and screen.contains("Units left g ")
}

test "hours become seconds by way of mins and secs" {
  screen = screen_after(skip + "60 mins / 1 hr\r60 secs min^-1\r")
  expect screen.contains("Units left s ") and screen.contains("Exact value 28,800")
}

test "a chain of negative powers solves the question" {
  typed = "1 / 19.3 g cm^-3\r(100 nm)^-1\r1e7 nm cm-1\r(0.01 m cm⁻¹)^2\r"
  screen = screen_after(typed)
  expect screen.contains("Answer: about 0.518 m²   exactly 100/193 m²")
  expect screen.contains("You did it in 4 factors") and screen.contains("Solved 1")
}

test "a factor with a negative power leaves the same screen as one with a slash" {
  (negative, slash) = ("19.3 g·cm⁻³", "19.3 g / cm³")
  keys = each("\r", down, "\r{down}", "\r^", "\r{up}", "\r{down}{up}")
  expect frame_after(negative + keys).runs() == frame_after(slash + keys).runs()

  expect screen_after("{negative}\r").contains("! True, but upside down")
  expect screen_after("{negative}\r{down}").contains("Units left cm³ ")
  expect screen_after("{negative}\r{down}{up}").contains("× 1 cm³ / 19.3 g")
}

// Taking back, flipping and raising.

test "Up takes a factor back to edit" {
  screen = screen_after("1 cm3/19.3 g\r{up}")
  expect screen.contains("× 1 cm³ / 19.3 g") and screen.contains("Units left g ")
  expect screen_after("1 cm3/19.3 g\r{up}\r").contains("Units left cm³")
}

test "Up replaces whatever is being typed" {
  screen = screen_after("1 cm3 / 19.3 g\r1/100 n{up}")
  expect screen.contains("× 1 cm³ / 19.3 g\n") and not screen.contains("1/100 n")
  expect screen.contains("Units left g ") and screen.contains("Exact value 1\n")
}

test "Esc drops a factor that was taken back" {
  var screen = Screen.new()
  expect screen.press("1 cm3 / 19.3 g\r{up}")
    .text()
    .contains("› Taken back. Edit it, or press Esc to drop it.\n")
  dropped = screen.press(escape).text()
  expect dropped.contains("× number unit / number unit\n") and dropped.contains("Units left g ")
  expect screen.press("1 cm3 / 19.3 g\r").text().contains("Units left cm³ ")
}

test "a factor that's taken back can be entered again, however near the limits it is" {
  longest = "7".repeat(99)
  typed = each(
    "(1 / 1e8 nm4)^3\r{down}",
    "{longest}e1 / {longest}e1\r",
    "{longest}e-101 / {longest}e-101\r",
  )
  expect screen_after("{typed}{up}\r") == screen_after(typed)
}

test "Down flips an upside-down factor" {
  expect screen_after("19.3 g/cm3\r").contains("! True, but upside down")
  expect screen_after("19.3 g/cm3\r{down}").contains("✓ True, and it cancels g.")
}

test "Down flips what's being typed, if there is any, and leaves the chain alone" {
  screen = screen_after("1 cm3/19.3 g\r100 nm{down}")
  expect screen.contains("× 1 / 100 nm") and screen.contains("Units left cm³ ")
}

test "Down leaves a line that can't be read as it's typed" {
  screen = screen_after("1 cm3 / 19.3 g\r100 furlongs{down}")
  expect screen.contains("× 100 furlongs\n") and screen.contains("Units left cm³ ")
}

test "^ on an empty line squares an unsquared factor" {
  unsquared = "1 cm3/19.3 g\r1/100 nm\r1e7 nm/cm\r1 m/100 cm\r"
  expect screen_after(unsquared).contains("cancels only part of cm²")
  expect screen_after(unsquared + "^").contains("Solved 1")
}

test "a squared thickness that's entered again is still cubed by ^" {
  expect screen_after("100 nm\r^{up}\r^").contains("Units left nm³·g ")
}

// Hints, the table and giving up.

test "? gives a factor's units, and then its numbers" {
  expect screen_after("?").contains("Use one of the facts to make a factor in cm³/g.")
  expect screen_after("??").contains("Try 1 cm³ / 19.3 g")
}

test "a hint can come from the table, and giving up after it leads to the next question" {
  var screen = Screen.new()
  for (keys, remark) in [
    ("1 cm3 / 19.3 g\r1 / 100 nm\r", "✓ True. Nothing cancels yet."),
    ("?", "› Use the table to make a factor in nm/m. Press ? again for its numbers."),
    ("?", "› Try 10⁹ nm / 1 m"),
    (give_up, "› No credit for this one. Follow how the short chain cancels, and try the next."),
    ("\r", "› Which unit has to go first?"),
  ] {
    expect unwrapped(screen.press(keys)).contains(remark)
  }

  expect screen.press("").text().contains("Question 2 · Solved 0")
}

test "Tab swaps the chain for the unit table, until a factor is accepted" {
  table = screen_after("\t1 cm3")
  for line in Unit.all.filter_map(unit => unit.line) { expect table.contains(line) }
  expect table.contains("× 1 cm3") and not table.contains("Your chain")
  expect screen_after(each("\t\t", "\t1 cm3/19.3 g\r")).contains("Your chain")
}

test "giving up shows the short chain and its answer, and earns nothing" {
  screen = screen_after("1 cm3/19.3 g\rhalf a thought{give_up}")
  expect screen.count("≈ 0.518 m²") == 1 and screen.contains("Answer: about 0.518 m²")

  next = screen_after("half a thought{skip}")
  expect next.contains("Question 2 · Solved 0") and not next.contains("half a thought")
}

// Any keys, in any order.

const presses = [
  "\r",
  "\t",
  "?",
  "^",
  up,
  down,
  give_up,
  clear,
  page_up,
  "\x7f",
  "2",
  "/",
  "cm",
  "(",
  "g/19.3 cm3",
  "cm3/19.3 g\r",
  "100 nm\r",
  "m/100 cm\r",
  "m2/1.93 g\r",
  "60 min/h\r",
]

test "whatever is pressed, credit is the number of chains that were finished" (choices: [u8; 24]) {
  var screen = Screen.new(), finished = Set<Int>()
  for choice in choices {
    _ = screen.press(presses[choice % presses.size])
    if screen.app.tutor.work.is_finished() { finished.add(screen.app.tutor.question_number) }
    expect screen.app.tutor.credit == finished.size
  }
}

// The keys against a plain list of the factors, on the gold leaf. None of these can finish it.

table Typed | top: Str | bottom: Str | is_true: Bool {
  density   | "1 cm³"  | "19.3 g"    | true
  length    | "1 m"    | "100 cm"    | true
  time      | "60 s"   | "1 min"     | true
  swapped   | "100 m"  | "1 cm"      | false
}

type Key = enter(Typed) | flip | raise | drop | retype | hint
data Entry { top: Text, bottom: Text, power: Int }

fn Entry.text(self) -> Text {
  fraction = "{@top} / {@bottom}"
  [fraction, "({fraction})²", "({fraction})³"][@power - 1]
}

fn Key.presses(self) -> Text {
  match self {
    :enter(typed) => "{typed.top} / {typed.bottom}\r{clear}"
    :flip => down
    :raise => "^"
    :drop => up + clear
    :retype => up + "\r"
    :hint => "?"
  }
}

fn press_in_model(edit model: List<Entry>, key: Key) {
  match key {
    :enter(typed) => if typed.is_true {
      model.push(Entry { top: typed.top, bottom: typed.bottom, power: 1 })
    }
    :flip => if model.pop() is some(last) {
      model.push(Entry { ..last, top: last.bottom, bottom: last.top })
    }
    :raise => if model.pop() is some(last) {
      model.push(Entry { ..last, power: last.power % 3 + 1 })
    }
    :drop => _ = model.pop()
    :retype | :hint => {}
  }
}

test "the keys change the chain as they would a plain list" (keys: [Key; 12]) {
  var screen = Screen.new((200, 24)), model = List<Entry>()
  for key in keys {
    frame = screen.press(key.presses())
    press_in_model(edit model, key)

    work = screen.app.tutor.work
    expect work.steps.map(step => step.factor.text(no_own_units))
      == model.map(entry => entry.text())
    expect frame.text().contains(
      "Units left {work.units().text(no_own_units)}   Still needed {work.still_needed().text(no_own_units)}   Exact value {numeral.exact_text(work.value())}"
    )

    // The first line has the title, which is struck out too.
    drawn = drawing.chain_blocks(work.links(), no_own_units)
      .map(block => block.top + block.middle + block.bottom)
    expect struck_in(frame.runs()[1..]).sorted() == struck_in(drawn).sorted()
  }
}
