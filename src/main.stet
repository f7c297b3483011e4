// cancel-the-units
//
// Runs the tutor on the terminal until the student quits.
import cli
import io
import screen_io { ScreenIo }
import terminal
import extra/term_ui as ui
import ./view { App }

// Practice unit conversions, one factor at a time.
data Options {
  seed: Int?,  // get the same questions as anyone else who uses this number
}

Options is cli.Cli { seed as "SEED" }

// How long the program has to finish after a signal such as SIGTERM.
const time_to_stop = 5s

// Takes over the terminal, runs the view until it ends, and then puts the terminal back.
fn run_on_screen(edit app: App) -> ui.Ending {
  (ending, received) = terminal.full_screen(time_to_stop, screen => with ScreenIo = screen.io() {
    ui.run(edit app, (edit draft, edit provider) => with ui.View = edit provider {
      view.show(edit draft)
    })
  })

  // If a signal stopped the program, it exits by that signal once main has returned.
  if received is some(signal) { Signals.exit_with_signal(signal) }
  ending
}

fn main() -> u8 {
  options = cli.read<Options>("cancel-the-units") catch e { return cli.report(e) }
  var app = App.new(options.seed else Random.below(Int.max_value()))
  ending = run_on_screen(edit app) catch e {
    return io.report(1, "cancel-the-units: can't use the terminal: {e}")
  }

  match ending {
    :quit => 0
    :interrupted => 130  // as a shell reports Ctrl-C
  }
}
