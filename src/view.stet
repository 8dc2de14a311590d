// What the screen shows, and what each key does.
import extra/term_ui as ui
import ./app { App }
import ./picture { Picture }

pub fn show(edit app: App) {
  ui.label(app.section.title())
  ui.canvas((edit frame) => {
    var picture = Picture(app.camera.viewport(frame.columns, frame.rows))
    picture.path(app.section.outline(), :wing)
    picture.paint(edit frame)
  })

  if ui.is_pressed(:char('q'), help: "quit") { ui.quit() }
  ui.key_help()
}
