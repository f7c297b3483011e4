// cancel-the-units
//
// Runs the tutor on the terminal until the student quits.
import cli
import io
import screen_io { ScreenIo }
import system
import terminal
import extra/term_ui as ui
import ./results
import ./sheet
import ./view { App }

// Practice unit conversions, one factor at a time.
data Options {
  seed: Int?,        // get the same questions as anyone else who uses this number
  sheet: cli.File?,  // work through the problems in this file
  key: Bool,         // print the sheet's answers and short chains
}
  where sheet is not none or not key, "--key needs a --sheet",
    sheet is none or seed is none, "a sheet can't have a seed"

Options is cli.Cli { seed as "SEED", sheet as "--sheet FILE" }

// How long the program has to finish after a signal such as SIGTERM.
const time_to_stop = 5s

// How a sitting ended. A shell reports Ctrl-C as 130.
table Ending  | code: u8 | has_results: Bool {
  quit        | 0        | true
  interrupted | 130      | true
  signaled    | 130      | false
  no_terminal | 1        | false
}

// Takes over the terminal, runs the view until it ends, and then puts the terminal back.
fn run_on_screen(edit app: App) -> Ending {
  (ending, received) = terminal.full_screen(time_to_stop, screen => with ScreenIo = screen.io() {
    ui.run(edit app, (edit draft, edit provider) => with ui.View = edit provider {
      view.show(edit draft)
    })
  })

  // If a signal stopped the program, it exits by that signal once main has returned.
  if received is some(signal) { Signals.exit_with_signal(signal) }
  match ending {
    :quit => :quit
    :interrupted => if received is none { :interrupted } else { :signaled }
  }
}

fn run_tutor(edit app: App) -> Ending {
  run_on_screen(edit app) catch e {
    Log.line("cancel-the-units: can't use the terminal: {e}")
    :no_terminal
  }
}

fn run_sheet(file: cli.File, wants_key: Bool) -> u8 {
  text = io.read_text(file.path()) catch e {
    return io.report(1, "{system.unquoted_line(e.unquoted())}")
  }

  problems = sheet.read(text) catch refusal {
    for fault in refusal.faults {
      place = if fault.line is some(line) { "{file.text()}:{line}" } else { "{file.text()}" }
      Log.line("{system.unquoted_line("{place}: {fault.reason}")}")
    }

    return 1
  }

  if wants_key { return print(sheet.key_text(problems)) }

  var app = App.on_sheet(problems.map(problem => problem.question))
  ending = run_tutor(edit app)
  if not ending.has_results { return ending.code }
  code = print(results.text(problems.map(problem => problem.question.title), app.tutor))
  if ending is :quit { code } else { ending.code }
}

fn print(text: Str) -> u8 {
  io.write_stdout(text) catch e {
    return io.report(1, "cancel-the-units: output was lost: {e}")
  }

  0
}

fn main() -> u8 {
  options = cli.read<Options>("cancel-the-units") catch e { return cli.report(e) }
  if options.sheet is some(file) { return run_sheet(file, wants_key: options.key) }

  var app = App.new(options.seed else Random.below(Int.max_value()))
  run_tutor(edit app).code
}
