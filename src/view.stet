// Lays out the screen, and passes each key to the editor.
import extra/term_ui as ui
import extra/tui { Style }
import ./app { App }
import ./camera { Viewport }
import ./command { Topic }
import ./layout
import ./scene

const muted = Style { dim: true }

// This runs again after every key, so the state changes only inside a handler.
pub fn show(edit app: App) {
  title_bar(app)
  ui.with_size((columns, rows) => {
    viewport = app.camera.viewport(columns, rows)
    handle_keys(edit app, viewport)
    ui.canvas((edit frame) => scene.draw(edit frame, app, viewport))
  })

  message_line(app)
  if app.shows_help { help_dialog() }
}

fn handle_keys(edit app: App, viewport: Viewport) {
  ui.intercept_keys(event => {
    :key(key, mods) = event else return false
    if mods is not :plain | :shift { return false }
    if replace(edit app.shows_help, false) { return true }

    chosen = command.for_key(key, mods.has_shift) else return false
    if chosen is :quit { ui.quit() }
    app.run(chosen, viewport)
    true
  })
}

fn title_bar(app: App) {
  ui.row(gap: 2, () => {
    (verdict, color): (Str, tui.Color) = if app.review.value.is_ready() {
      (" READY ", :green)
    } else {
      (" NOT READY ", :red)
    }

    ui.label(
      verdict,
      style: Style { color, bold: true, reverse: true },
      width: :fixed(verdict.size),
    )
    ui.label("{app.design.section.value.title()} at {app.design.angle}°", width: :fill)
    ui.label(
      "x {app.cursor.at.x.round_to(7) + 0.0}  y {app.cursor.at.y.round_to(7) + 0.0}",
      style: muted,
    )
  })
}

fn message_line(app: App) {
  match app.notice {
    :done(text) => ui.text(text, style: Style { color: :green })
    :warning(text) => ui.text(text, style: Style { color: :red, bold: true })
    :nothing => ui.label(hints(app), style: muted)
  }
}

fn hints(app: App) -> Text {
  match app.mode {
    :drawing(corners) =>
      "Space put corner {corners.size + 1} of 4   Backspace take one back   Esc cancel"
    :moving(corner) => "Space put {layout.corner_label(corner)} down   Esc cancel"
    :looking if app.design.layout.blocks.is_empty() => {
      "arrows move   Space put a corner   t start from a C-grid   ? all keys   q quit"
    }
    :looking => "Space corner   m move   s snap   ? all keys   q quit"
  }
}

fn help_dialog() {
  ui.dialog("help", "Keys (press any to go back)", width: :fixed(78), () => ui.row(gap: 1, () => {
    for topics in [[Topic.looking, :blocks], [Topic.edges, :whole]] {
      ui.column(width: :fill, gap: 1, () => for topic in topics { help_topic(topic) })
    }
  }))
}

fn help_topic(topic: Topic) {
  ui.column(() => {
    ui.label(topic.title, style: Style { bold: true })
    for (about, keys, meaning) in command.help {
      if about == topic { ui.label("{keys.pad_end(7)}{meaning}") }
    }
  })
}
