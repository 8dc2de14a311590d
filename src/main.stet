// airgrid
//
// A full-screen editor for the blocks of a calculation grid around a wing section.
import cli
import io
import screen_io { ScreenIo }
import terminal
import extra/term_ui as ui
import ./app { App }
import ./section { NacaCode }
import ./view

// Draws blocks around a wing section, and fills them with a calculation grid.
data Options {
  naca: NacaCode = "0012",  // the NACA four-digit section
}

Options is cli.Cli { naca as "--naca DIGITS" }

// How long the program has to finish after a signal such as SIGTERM.
const time_to_stop = 5s

// Takes over the terminal, runs the view until it ends, and then puts the terminal back.
fn run_on_screen(edit app: App) -> ui.Ending {
  (ending, received) = terminal.full_screen(time_to_stop, screen => with ScreenIo = screen.io() {
    ui.run(edit app, (edit draft, edit provider) => with ui.View = edit provider {
      view.show(edit draft)
    })
  })

  // If a signal stopped the program, it exits by that signal once main has returned.
  if received is some(signal) { Signals.exit_with_signal(signal) }
  ending
}

fn main() -> u8 {
  options = cli.read<Options>("airgrid") catch e { return cli.report(e) }
  var app = App(:naca(options.naca))
  ending = run_on_screen(edit app) catch e {
    return io.report(1, "airgrid: can't use the terminal: {e}")
  }

  // Save the user's work however it ended, but act on what they chose only after a quit.
  match ending {
    :quit => 0
    :interrupted => 130  // as a shell reports Ctrl-C
  }
}
