// island
//
// Runs a small island's electricity through a year of weather, on the whole terminal.
import cli
import io
import screen_io { ScreenIo }
import terminal
import extra/term_ui as ui
import ./app { App }
import ./island { Island }
import ./operator
import ./study { Study }
import ./view
import ./year { Year }

// There's no other way to the operator than through these two, whose claims say what it's told.
claim never uses Island.step except [Year.step]
claim never uses operator.decide except [Island.step]

// Nor is there another way to run a year than these three, which claim to use the students' orders.
claim never uses Year.run except [App.start_year, view.time_keys, Study.run]
claim never uses view.time_keys except [view.current_screen]

// Only `]` and `[` change the number of batteries.
claim never uses Island.set_batteries except [view.battery_keys]

// Runs a small island's electricity through a year of changing weather.
data Options is cli.Cli {}

// How long the program has to finish after a signal such as SIGTERM.
const time_to_stop = 5s

// Takes over the terminal, runs the view until it ends, and then puts the terminal back.
fn run_on_screen(edit app: App) -> ui.Ending {
  (ending, received) = terminal.full_screen(time_to_stop, screen => with ScreenIo = screen.io() {
    // `ui.run` would copy a whole year's records for each key and frame.
    options = ui.Options { uses_mouse: false, uses_alt: false }
    ui.run_without_undo(options, (edit provider) => with ui.View = edit provider {
      view.show(edit app)
    })
  })

  // If a signal stopped the program, it exits by that signal once main has returned.
  if received is some(signal) { Signals.exit_with_signal(signal) }
  ending
}

fn main() -> u8 {
  _ = cli.read<Options>("island") catch e { return cli.report(e) }
  var app = App {}
  ending = run_on_screen(edit app) catch e {
    return io.report(1, "island: can't use the terminal: {e}")
  }

  match ending {
    :quit => 0
    :interrupted => 130  // as a shell reports Ctrl-C
  }
}
