// airgrid DESIGN GRID
//
// A full-screen editor for the blocks of a calculation grid around a wing section.
import cli
import io
import screen_io { ScreenIo }
import terminal
import extra/term_ui as ui
import ./app { App }
import ./design { Design }
import ./design_file { DesignFile }
import ./grid_file
import ./outline_file
import ./section { NacaCode, Section }
import ./view

// Draws blocks around a wing section, and fills them with a calculation grid. The drawing is kept
// in DESIGN, which is made if it doesn't exist. Pressing x exports the grid to GRID, in SU2's
// format.
data Options {
  design: cli.File,
  grid: cli.File,
  naca: NacaCode?,     // start with this four-digit NACA section, and not 0012
  outline: cli.File?,  // start with the section in this Selig or Lednicer file
} where naca is none or outline is none, "give --naca or --outline, but not both"

Options is cli.Cli {
  design as "DESIGN", grid as "GRID", naca as "--naca DIGITS", outline as "--outline FILE"
}

// How long the program has to finish after a signal such as SIGTERM.
const time_to_stop = 5s

// How soon a change is saved, and how often a save that failed is tried again.
const save_interval = 500ms

// Nothing else marks the design as saved, or changes a file.
claim never uses App.note_saved except [State.save]
claim never uses files except [files.read, DesignFile.save, grid_file.export]

data Failure { message: LogLine }

type State { app: App, file: DesignFile }

fn read_outline<T: Owned, E: Shown>(file: cli.File, use_text: fn(Str) -> T fails E) -> T {
  use_text(io.read(file.path()).utf8_lossy()) catch e {
    fail Failure { message: "can't use the outline: {e}" }
  }
}

fn Options.new_section(self) -> Section {
  if @outline is some(file) { return read_outline(file, outline_file.parse) }
  :naca(@naca else "0012")
}

// A saved design keeps its own section, so the options may only name that one, or none.
fn Options.agree_with(self, saved: Section) -> Bool {
  if @outline is some(file) {
    return read_outline(file, text => outline_file.is_source_of(text, saved))
  }

  if @naca is some(code) { saved == :naca(code) } else { true }
}

fn load(options: Options) -> State {
  (file, found) = design_file.open(options.design.path()) catch e {
    fail Failure { message: "can't open the design: {e}" }
  }

  design = found
    else return State { app: App(Design(options.new_section()), is_saved: false), file }

  if not options.agree_with(design.section.value) {
    fail Failure { message: "that design is for another wing, {design.section.value.title()}" }
  }

  State { app: App(design, is_saved: true), file }
}

fn State.save(edit self) {
  // A design only counts as saved once that very design has been written.
  claim before App.note_saved(editor) {
    last DesignFile.save(_, written) returned _ and identical(written, editor.design.value)
  }

  claim if succeeds { @app.save_status is :saved }

  if @app.save_status is :saved { return }
  @file.save(@app.design.value)
  @app.note_saved()
}

// The file may have been removed or replaced since the last save, so that isn't taken on trust.
fn State.save_on_leaving(edit self) {
  claim if succeeds { @app.save_status is :saved }

  // Unless there was never anything to save, the design has just been written or found in its file.
  claim if succeeds and (old @file.has_saved or old @app.save_status is not :saved) {
    (last DesignFile.save(_, written) returned _ and identical(written, @app.design.value))
      or (last DesignFile.holds(_, found) returned true and identical(found, @app.design.value))
  }

  if @app.save_status is not :saved { return @save() }
  if @file.has_saved and not @file.holds(@app.design.value) { @file.save(@app.design.value) }
}

fn export(edit app: App, path: Path) {
  grid_file.export(path, app.review.value) catch e {
    app.notice = :warning("Can't export: {e}.")
    return
  }

  (points, cells) = (app.review.mesh.points.size, app.review.mesh.cells.size)
  counts = "{points.with_commas()} points and {cells.with_noun("cell", "cells")}"

  // The unit comes before the path, which may be too long to show.
  unit = if app.design.chord is none { "chords" } else { "meters" }
  app.notice = :done("Exported {counts} in {unit} to {path.display()}.")
}

// A signal doesn't cancel this, since the rest of a slow key may use up the time to stop.
fn State.save_or_warn(edit self) {
  as_cleanup(() => @save()) catch e { @app.note_failed_save("{e}") }
}

fn show(edit state: State, grid_path: Path) {
  // The timer stands still while a key suspends the editor or fills a large grid.
  ui.intercept_keys(_ => {
    if state.app.save_status is :due { state.save_or_warn() }
    false
  })

  view.show(edit state.app, on_export: (edit app) => export(edit app, grid_path))
  if state.app.save_status is not :saved and ui.every("save", save_interval) {
    state.save_or_warn()
  }
}

// Takes over the terminal, runs the editor until it ends, and then puts the terminal back.
fn run_on_screen(edit state: State, grid_path: Path) -> ui.Ending {
  options = ui.Options { uses_mouse: false, uses_alt: false }
  (ending, received) = terminal.full_screen(time_to_stop, screen => with ScreenIo = screen.io() {
    ui.run(edit state, options, (edit draft, edit provider) => with ui.View = edit provider {
      show(edit draft, grid_path)
    })
  }) catch e {
    fail Failure { message: "can't use the terminal: {e}" }
  }

  // If a signal stopped the program, it exits by that signal once main has returned.
  if received is some(signal) { Signals.exit_with_signal(signal) }
  ending
}

fn run_and_save(edit state: State, grid_path: Path) -> ui.Ending {
  // However the editor is left, it's reported as a failure unless the last change is saved.
  claim if succeeds { state.app.save_status is :saved }
  claim if succeeds {
    after run_on_screen returned _ { State.save_on_leaving returned _ }
  }

  ending = run_on_screen(edit state, grid_path)
  state.save_on_leaving() catch e {
    design_file.print(state.app.design.value) catch _ {
      fail Failure { message: "can't save the design, or print it: {e}" }
    }

    fail Failure { message: "can't save the design, so it's printed above: {e}" }
  }

  ending
}

fn run(options: Options) -> ui.Ending {
  var state = load(options)
  run_and_save(edit state, options.grid.path())
}

fn main() -> u8 {
  options = cli.read<Options>("airgrid") catch e { return cli.report(e) }
  ending = run(options) catch failure { return io.report(1, "airgrid: {failure.message}") }
  match ending {
    :quit => 0
    :interrupted => 130  // as a shell reports Ctrl-C
  }
}
