// These tests run the real main on a fake terminal. Time is simulated, so waiting takes no time.
import sockets { FakeSignals }
import system { FakeDisk, FakeEnv, FakeLog, FakeStdin, FakeStdout }
import unix { FakeTerminal, SignalKind }
import ./samples { cough_syrup, kitchen, week3, week3_with }

with Env = FakeEnv.new(),
  Fs, Disk, FileInfo, FileControl = FakeDisk.new(),
  Log = FakeLog.new(),
  Signals = FakeSignals.new(),
  Stdin = FakeStdin { input: [], stays_open: true },
  Stdout, Console = FakeStdout.new(),
  Terminal = FakeTerminal.new()

fn run_with(text: Str, options: Str = "") -> u8 {
  run_as_written()
  Fs.files["week3.txt"] = copy text.bytes
  Env.arguments = "--sheet week3.txt {options}".words().map(word => "{word}")
  main()
}

// The command line.

test "a seed that isn't a number is a usage error" {
  Env.arguments = ["gold"]
  expect main() == 2
}

test "--key alone, or a sheet with a seed, is a usage error" {
  Env.arguments = each("--key", "22 --key", "22 --sheet week3.txt").words().map(word => "{word}")
  expect main() == 2
}

// Leaving the tutor, without a sheet.

test "Ctrl-Q quits, and the terminal is put back" {
  // If the key were lost, the program would rightly keep running.
  run_as_written()
  Stdin.after(2s, "\x11")
  expect main() == 0 and Terminal.mode is :normal
  expect Stdout.out.contains("Gold leaf")
}

test "Ctrl-C isn't a success" {
  run_as_written()
  Stdin.after(1s, "\x03")
  expect main() == 130
}

test "the terminal is put back after SIGTERM" {
  run_as_written()  // If the signal were lost, the program would rightly keep running.
  Signals.after(1s, :term)
  _ = main()
  expect Terminal.mode is :normal and Signals.exit_signal == :term
}

test "it says so if there's no terminal" {
  Terminal.attached = false
  expect main() == 1 and Log.lines.any(line => line.contains("can't use the terminal"))
}

test "without a sheet, nothing is printed after the screen" {
  run_as_written()
  Env.arguments = ["22"]
  (key, code) = each(("\x11", 0), ("\x03", 130))
  Stdin.after(1s, key)
  expect main() == code and not Stdout.out.contains("Solved 0 of")
}

// A sheet's results.

test "Enter after the last problem ends the sitting, and prints the results" {
  Stdin.after(1s, "\x07\r1609.344 m / mi\r1 h / 3600 s\r\r?21 tablets / week\r\r")
  expect run_with(week3) == 0 and Terminal.mode is :normal
  expect Stdout.out.ends_with(
    "1. Cough syrup: given up\n2. Speed limit: solved in 2 factors\n"
      + "3. Tablets: solved in 1 factor, with hints\nSolved 2 of 3\n"
  )
}

test "Ctrl-Q prints the results so far" {
  Stdin.after(1s, "160 mg / tsp\r{each("", "\r", "\r?")}\x11")
  expect run_with(week3) == 0
  expect Stdout.out.ends_with(
    "1. Cough syrup: solved in 1 factor\n2. Speed limit: not finished\n"
      + "3. Tablets: not finished\nSolved 1 of 3\n"
  )
}

test "Ctrl-C prints the results so far, and still isn't a success" {
  (keys, printed) = each(
    ("160 mg / tsp\r", "1. Cough syrup: solved in 1 factor\nSolved 1 of 1\n"),
    ("", "1. Cough syrup: not finished\nSolved 0 of 1\n"),
  )
  Stdin.after(1s, "{keys}\x03")
  expect run_with(cough_syrup) == 130 and Terminal.mode is :normal
  expect Stdout.out.ends_with(printed)
}

table Move   | keys: Str {
  solve      | "160 mg / tsp\r"
  convert    | "1 h / 3600 s\r"
  draft      | "5 mL"
  hint       | "?"
  undo       | "\x1b[A"
  show_table | "\t"
  give_up    | "\x07"
  enter      | "\r"
}

// It takes two moves to get past a problem, so these can't reach the end of a sheet of six.
type Moves = List<Move> where it.size <= 11

// Returns the exit code, and what was written after the screen was left.
fn sitting(keys: Str) -> (u8, List<u8>) {
  Stdout.out.clear()
  Stdin.after(1s, keys)
  code = run_with("{week3}\n{week3}")
  (code, Stdout.out.cut_bytes("\x1b[?1049l").1 else panic("the screen is left"))
}

test "Ctrl-C and Ctrl-Q print the same results, whatever came before" (moves: Moves) {
  keys = moves.map(move => move.keys).join("")
  (code, printed) = sitting("{keys}\x11")
  expect code == 0 and printed.ends_with(" of 6\n")
  expect sitting("{keys}\x03") == (130, printed)
}

test "a signal ends a sheet with no results" {
  signal: SignalKind = each(:term, :int, :hup, :quit)
  Stdin.after(1s, "160 mg / tsp\r")
  Signals.after(2s, signal)
  _ = run_with(week3)
  expect Signals.exit_signal == signal and not Stdout.out.contains("1. Cough syrup")
}

// A sheet's key.

test "the key needs no terminal, and its factors solve the sheet" {
  Terminal.attached = false
  expect run_with(week3, "--key") == 0
  lines = (Stdout.out.utf8() else panic("it's text")).lines().map(line => "{line}")
  expect lines.filter(line => not line.starts_with("  ")) == [
    "1. Cough syrup: 320 mg",
    "2. Speed limit: about 29.1 m/s   exactly 29.0576 m/s",
    "3. Tablets: 42.0 tablets",
  ]

  Terminal.attached = true
  typed = lines[1..].map(line => if line.starts_with("  ") { "{line}\r" } else { "\r" })
  Stdin.after(1s, typed.join("") + "\r")
  expect run_with(week3) == 0 and Stdout.out.ends_with("Solved 3 of 3\n")
}

test "a key goes through the kitchen measures" {
  expect run_with(kitchen, "--key") == 0
  expect Stdout.out.utf8() == """
    1. Pancakes: 72.0 tsp
      16 tbsp / 1 cup
      3 tsp / 1 tbsp
    2. Butter: about 227 g   exactly 226.796185 g
      1 lb / 16 oz
      453.59237 g / 1 lb
    3. Honey: about 42.0 g   exactly 41.99441197875 g
      1 cup / 16 tbsp
      1 qt / 4 cups
      1 gal / 4 qt
      231 in³ / 1 gal
      (2.54 cm / 1 in)³
      1 mL / 1 cm³
      1.42 g / 1 mL

    """
}

// A sheet's faults.

test "a fact can't relate two kitchen measures" {
  text = kitchen.replace("Answer in: tsp\n", "Answer in: tsp\nFact: Spoons: 48 tsp / cup\n")
  expect run_with(text, each("", "--key")) == 1 and Stdout.out.is_empty() and Log.lines.size == 1
  expect Log.lines[0].starts_with("week3.txt:5: This fact's units cancel, or the table already")
}

test "each faulty problem gets a line, and nothing is shown" {
  text =
    week3_with([(8, "Fact: Strength: 1 tsp per 0.005 L")]).replace("Fact: Dose: 750 mg / day\n", "")
  expect run_with(text, each("", "--key")) == 1 and Stdout.out.is_empty() and Log.lines.size == 2
  expect Log.lines[0].starts_with(
    "week3.txt:8: The table and the facts above already relate those units"
  )
  expect Log.lines[1].starts_with("week3.txt:15: This problem can't be finished")
}

test "a fault doesn't pass a control character on to the terminal" {
  expect run_with(week3_with([(5, "Start: 2 \x1b[2J\r!")])) == 1 and Log.lines.size == 1
  expect not Log.lines[0].has('\x1b') and not Log.lines[0].has('\r')
}

test "a file that can't be read, or has no problems, is named" {
  (Fs.files["latin1.txt"], Fs.files["empty.txt"]) = ([0xb5], [])
  name = each("missing.txt", "latin1.txt", "empty.txt")
  Env.arguments = ["--sheet", name]
  expect main() == 1 and Log.lines.size == 1 and Log.lines[0].starts_with("{name}: ")
}
