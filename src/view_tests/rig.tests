// The tests in this folder press keys in the editor and read its screen, with no terminal or files.
import extra/term_ui as ui
import ../app { App }
import ../design { Design }
import ../layout
import ../view

// The editor on a terminal of 80 by 24.
pub type Rig { pub app: App, pub session: ui.Session }

pub fn Rig.new() -> Rig {
  var rig = Rig {
    app: App(Design(:naca("0012")), is_saved: true),
    session: ui.Session.new((80, 24)),
  }

  _ = rig.screen()
  rig
}

pub fn Rig.screen(edit self) -> Text {
  edit app = @app
  @session
    .render((edit provider) => with ui.View = edit provider {
      view.show(edit app, (edit _) => {})
    })
    .text()
}

// Types the keys, and returns what the screen then shows.
pub fn Rig.press(edit self, keys: Str) -> Text {
  @session.send_keys(keys, uses_alt: false)
  @screen()
}

// What a new design's screen shows after these keys.
pub fn after(keys: Str) -> Text {
  var rig = Rig()
  rig.press(keys)
}

pub fn layout_after(keys: Str) -> layout.Layout {
  var rig = Rig()
  _ = rig.press(keys)
  rig.app.design.layout
}

// The x of each point of an edge, from left to right, to six decimals.
pub fn xs_after(keys: Str, edge: Size = 0) -> List<F64> {
  var rig = Rig()
  _ = rig.press(keys)
  grid = rig.app.review.mesh
  grid.edge_points[edge].map(number => grid.points[number].place().x.round_to(6)).sorted_by(x => x)
}

pub fn panel_after(keys: Str) -> Text { panel_of(after(keys)) }

// The panel's text, with its lines run together.
pub fn panel_of(screen: Str) -> Text {
  var text = ""
  for line in screen.lines()[1..22] {
    for column, letter in line.char_list() {
      if column >= 51 { text.push_char(letter) }
    }

    text.push(' ')
  }

  text.words().list().join(" ")
}
