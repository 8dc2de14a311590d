import ./design { Design }

// The editor on a terminal of 80 by 24.
type Rig { app: App, session: ui.Session }

fn Rig.new() -> Rig {
  var rig = Rig { app: App(Design(:naca("0012"))), session: ui.Session.new((80, 24)) }
  _ = rig.screen()
  rig
}

fn Rig.screen(edit self) -> Text {
  edit app = @app
  @session.render((edit provider) => with ui.View = edit provider { show(edit app) }).text()
}

// Types the keys, and returns what the screen then shows.
fn Rig.press(edit self, keys: Str) -> Text {
  @session.send_keys(keys, uses_alt: false)
  @screen()
}

fn after(keys: Str) -> Text {
  var rig = Rig()
  rig.press(keys)
}

test "a new design shows its wing, and isn't ready" {
  screen = after("")
  expect screen.contains("NOT READY") and screen.contains("NACA 0012 at 0°")
}

test "t lays a grid that's ready, but never over other blocks" {
  expect after("t").starts_with(" READY ")
  expect after("tt").contains("Can't do that: there are blocks already.")
}

test "the arrows and their letters move the cursor" {
  expect after("\x1b[C\x1b[A") == after("lk") and after("\x1b[1;2D") == after("H")
  expect after("H") == after("hhhhh") and after("H") != after("")
}

test "the cursor stays in view" {
  expect after(each("LLLLLLLLLLLLLLL", "tKKKKKKw", "t++++++++e", "t++++\t\t\t")).contains("+")
}

test "a key closes the help, and does nothing else" {
  expect after("?").contains("zoom in, out") and after("?t") == after("")
}

test "a screen of any size can be drawn" (columns: u8, rows: u8) {
  var rig = Rig()
  rig.session.resize((Int(columns), Int(rows)))
  _ = rig.press("tl+f?")
}
