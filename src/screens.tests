// Runs the view with no terminal, for the tests that press keys and read the screen.
import extra/term_ui as ui
import extra/tui { Frame, Run }
import ./sheet
import ./view { App }

// With this seed, the first question has 1 g of gold and a leaf of 100 nm.
pub const gold_seed = 22

pub const up = "\x1b[A"
pub const down = "\x1b[B"
pub const page_up = "\x1b[5~"
pub const page_down = "\x1b[6~"
pub const escape = "\x1b"
pub const clear = "\x15"
pub const give_up = "\x07"
pub const skip = "\x07\r"  // Gives up, and goes on to the next question.
pub const gold_solution = "1 cm3/19.3 g\r1/100 nm\r1e7 nm/cm\r(1 m/100 cm)^2\r"

pub data Screen { app: App, session: ui.Session }

pub fn Screen.new(size: (Int, Int) = (80, 24), seed: Int = gold_seed) -> Screen {
  Screen { app: App.new(seed), session: ui.Session.new(size) }
}

pub fn Screen.on_sheet(text: Str, size: (Int, Int) = (80, 24)) -> Screen {
  questions = sheet.read(text).map(problem => problem.question)
  Screen { app: App.on_sheet(questions), session: ui.Session.new(size) }
}

pub fn Screen.press(edit self, keys: Str) -> Frame {
  @session.send_keys(keys)
  @session.render((edit provider) => with ui.View = edit provider { view.show(edit @app) })
}

// Returns all that Page Down and Page Up bring into view, after these keys.
pub fn Screen.all_scrolled(edit self, keys: Str) -> Text {
  var seen = @press(keys).text()
  for page in [page_down, page_up] {
    for _ in 0..30 { seen.add("\n" + @press(page).text()) }
  }

  seen
}

pub fn frame_after(keys: Str, size: (Int, Int) = (80, 24), seed: Int = gold_seed) -> Frame {
  var screen = Screen.new(size, seed)
  screen.press(keys)
}

pub fn screen_after(keys: Str) -> Text { frame_after(keys).text() }

// This screen is wide enough to have any remark on one line.
pub fn wide_screen_after(keys: Str, seed: Int = gold_seed) -> Text {
  frame_after(keys, (120, 24), seed).text()
}

// The screen's words with one space between each, so that a remark is whole even if it wraps.
pub fn unwrapped(frame: Frame) -> Text { frame.text().words().list().join(" ") }

// What's struck out on these lines, in order. A whole screen has "Units" first, from its title.
pub fn struck_in(lines: [List<Run>]) -> List<Text> {
  lines.flat_map(line => line.filter(run => run.style.strike).map(run => run.text))
}
