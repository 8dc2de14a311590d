// Lays out the screen, and passes each key to the editor.
import extra/term_ui as ui
import extra/tui { Style }
import ./app { App }
import ./camera { Viewport }
import ./command { Topic }
import ./layout
import ./notation
import ./panel
import ./question { Question }
import ./scene

const muted = Style { dim: true }

// This runs again after every key, so the state changes only inside a handler.
pub fn show(edit app: App, on_export: fn(edit App)) {
  title_bar(app)
  ui.row(height: :fill, gap: 1, () => {
    ui.with_size((columns, rows) => {
      viewport = app.camera.viewport(columns, rows)
      ui.intercept_keys(event => handle_key(edit app, event, viewport, on_export))
      ui.canvas((edit frame) => scene.draw(edit frame, app, viewport))
    })

    panel.show(app)
  })

  // Its height is fixed, so that a long message doesn't rescale the picture.
  ui.column(height: :fixed(2), () => {
    if app.question is some(question) { question_line(edit app, question) }
    message_line(app)
  })

  if app.shows_help { help_dialog() }
}

// Returns false for an event that's left to the text input or the terminal.
fn handle_key(
  edit app: App,
  event: tui.Event,
  viewport: Viewport,
  on_export: fn(edit App),
) -> Bool {
  :key(key, :plain | :shift) = event else return false
  if replace(edit app.shows_help, false) { return true }

  chosen = if app.question is none {
    command.for_key(key, has_shift: event is :key(_, :shift))
  } else {
    command.for_key_while_typing(key)
  }

  match chosen else return false {
    :quit => ui.quit()
    :export => on_export(edit app)
    other => app.run(other, viewport)
  }

  true
}

fn question_line(edit app: App, question: Question) {
  edge = if question.is_about_edge { app.cursor.selected_edge(app.design.value) } else { none }
  subject = if edge is some(index) { " for {layout.edge_label(index)}" } else { "" }
  ui.row(gap: 1, () => {
    ui.label("{question.prompt}{subject}:", style: Style { bold: true })
    _ = ui.text_input("answer", edit app.typed)
  })
}

fn title_bar(app: App) {
  ui.row(gap: 2, () => {
    (verdict, color): (Str, tui.Color) = if app.review.value.is_ready() {
      (" READY ", :green)
    } else {
      (" NOT READY ", :red)
    }

    ui.label(
      verdict,
      style: Style { color, bold: true, reverse: true },
      width: :fixed(verdict.size),
    )
    ui.label("{app.design.section.value.title()} at {app.design.angle}°", width: :fill)
    if app.design.reynolds is some(reynolds) { ui.label("Re {notation.scientific(reynolds)}") }
    ui.label(
      "x {app.cursor.at.x.round_to(7) + 0.0}  y {app.cursor.at.y.round_to(7) + 0.0}",
      style: muted,
    )
  })
}

fn message_line(app: App) {
  match app.notice {
    :done(text) => ui.text(text, style: Style { color: :green })
    :warning(text) => ui.text(text, style: Style { color: :red, bold: true })
    :nothing => ui.text(hints(app), style: muted)
  }
}

fn hints(app: App) -> Text {
  if app.question is some(question) { return "Type {question.expected}. Esc cancels." }
  match app.mode {
    :drawing(corners) =>
      "Space put corner {corners.size + 1} of 4   Backspace take one back   Esc cancel"
    :moving(corner) => "Space put {layout.corner_label(corner)} down   Esc cancel"
    :looking if app.design.layout.blocks.is_empty() => {
      "arrows move   Space put a corner   t start from a C-grid   ? all keys   q quit"
    }
    :looking => {
      "Space corner   m move   s snap   c cells   b bunch   z sizes   n name   u undo\n"
        + "e next edge   p next problem   + - zoom   x export   ? all keys   q quit"
    }
  }
}

fn help_dialog() {
  ui.dialog("help", "Keys (press any to go back)", width: :fixed(78), () => ui.row(gap: 1, () => {
    for topics in [[Topic.looking, :blocks], [Topic.edges, :whole]] {
      ui.column(width: :fill, gap: 1, () => for topic in topics { help_topic(topic) })
    }
  }))
}

fn help_topic(topic: Topic) {
  ui.column(() => {
    ui.label(topic.title, style: Style { bold: true })
    for (about, keys, meaning) in command.help {
      if about == topic { ui.label("{keys.pad_end(7)}{meaning}") }
    }
  })
}
