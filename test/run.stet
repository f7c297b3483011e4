// Types into the built program, PROGRAM, on a terminal of its own, and checks what it draws.
import exec
import net
import settings
import tasks
import extra/tui

const paste_start = "\x1b[200~"
const paste_end = "\x1b[201~"

// Plays the program's output on `screen`, which is a terminal emulator, until that shows `text`.
fn wait_for(terminal: net.Conn, edit screen: tui.Pane, text: Str) {
  while not screen.frame(0).text().contains(text) {
    output = tasks.limit_waits(10s, () => terminal.next()) catch _ { none }
    _ = screen.push(output else panic("it didn't show {text}, but {screen.frame(0).text()}"))
  }
}

fn main() {
  program = settings.program("PROGRAM") else panic("PROGRAM isn't set")
  options = exec.Start {
    input: :terminal,
    output: :terminal,
    rows: 24,
    columns: 80,
    input_permit: exec.any_input(),
  }

  // With this seed, the first question has 1 g of gold and a leaf of 100 nm.
  :started(child) = exec.start("{program} 22", options) else panic("it didn't start")
  terminal = Exec.stream(child, :input) else panic("it has no terminal")
  var screen = tui.Pane.new(80, 24, 0)
  wait_for(terminal, edit screen, "Gold leaf")
  terminal.add("1 m2/100 cm2\r".bytes)
  wait_for(terminal, edit screen, "has to be squared")

  // A long detour, with the largest numbers and powers that can be typed, still ends exactly.
  largest = "7".repeat(99) + "e99"
  detour = ["({largest}/{largest})^9", "(453.59237^9 g9/lb9)^9", "(lb9/453.59237^9 g9)^9"]
  terminal.add("\x15".bytes)
  for _ in 0..10 {
    for typed in detour { terminal.add("{paste_start}{typed}{paste_end}\r".bytes) }
    terminal.add("?".bytes)
    wait_for(terminal, edit screen, "Press ? again")
    terminal.add("?".bytes)
    wait_for(terminal, edit screen, "Try 1 cm³ / 19.3 g")
  }

  // The longest numbers and the highest negative powers get their remarks in good time.
  miscopied = "(19.3{"0".repeat(96)} g cm^-9)^-9"
  terminal.add("{paste_start}{miscopied}{paste_end}\r".bytes)
  wait_for(terminal, edit screen, "has cm³, not cm⁹.")
  terminal.add("\x15{paste_start}({largest} g-9 cm-9 / {largest} nm-9 s-9)^-9{paste_end}\r".bytes)
  wait_for(terminal, edit screen, "Neither the table nor the facts")
  terminal.add("\x15".bytes)

  terminal.add("1 cm3/19.3 g\r1/100 nm\r1e7 nm/cm\r1 m/100 cm\r^".bytes)
  wait_for(terminal, edit screen, "Answer: about 0.518 m²   exactly 100/193 m²")
  wait_for(terminal, edit screen, "You used 34 factors")
  terminal.add("\x11".bytes)

  // Read to the end, since it can't end while the terminal's buffer is full.
  while tasks.limit_waits(10s, () => terminal.next()) is not none {}
  if not exec.wait_for_end(child) is :exited(0) { panic("it didn't end cleanly") }
}
