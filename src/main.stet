// airgrid
//
// A full-screen editor for the blocks of a calculation grid around a wing section.
import cli
import io
import screen_io { ScreenIo }
import terminal
import extra/term_ui as ui
import ./app { App }
import ./design { Design }
import ./outline_file
import ./section { NacaCode, Section }
import ./view

// Draws blocks around a wing section, and fills them with a calculation grid.
data Options {
  naca: NacaCode?,     // use this four-digit NACA section, and not 0012
  outline: cli.File?,  // use the section in this Selig or Lednicer file
} where naca is none or outline is none, "give --naca or --outline, but not both"

Options is cli.Cli { naca as "--naca DIGITS", outline as "--outline FILE" }

// How long the program has to finish after a signal such as SIGTERM.
const time_to_stop = 5s

fn chosen_section(options: Options) -> Section {
  file = options.outline else return :naca(options.naca else "0012")
  outline_file.parse(io.read(file.path()).utf8_lossy())
}

// Takes over the terminal, runs the view until it ends, and then puts the terminal back.
fn run_on_screen(edit app: App) -> ui.Ending {
  (ending, received) = terminal.full_screen(time_to_stop, screen => with ScreenIo = screen.io() {
    ui.run(
      edit app,
      ui.Options { uses_mouse: false, uses_alt: false },
      (edit draft, edit provider) => with ui.View = edit provider { view.show(edit draft) },
    )
  })

  // If a signal stopped the program, it exits by that signal once main has returned.
  if received is some(signal) { Signals.exit_with_signal(signal) }
  ending
}

fn main() -> u8 {
  options = cli.read<Options>("airgrid") catch e { return cli.report(e) }
  section = chosen_section(options) catch e {
    return io.report(1, "airgrid: can't use the outline: {e}")
  }

  var app = App(Design(section))
  ending = run_on_screen(edit app) catch e {
    return io.report(1, "airgrid: can't use the terminal: {e}")
  }

  // Save the user's work however it ended, but act on what they chose only after a quit.
  match ending {
    :quit => 0
    :interrupted => 130  // as a shell reports Ctrl-C
  }
}
