import ./bunching
import ./design { Design }
import ./samples

// The editor on a terminal of 80 by 24.
type Rig { app: App, session: ui.Session }

fn Rig.new() -> Rig {
  var rig = Rig { app: App(Design(:naca("0012"))), session: ui.Session.new((80, 24)) }
  _ = rig.screen()
  rig
}

fn Rig.screen(edit self) -> Text {
  edit app = @app
  @session.render((edit provider) => with ui.View = edit provider { show(edit app) }).text()
}

// Types the keys, and returns what the screen then shows.
fn Rig.press(edit self, keys: Str) -> Text {
  @session.send_keys(keys, uses_alt: false)
  @screen()
}

fn after(keys: Str) -> Text {
  var rig = Rig()
  rig.press(keys)
}

test "a new design shows its wing, and isn't ready" {
  screen = after("")
  expect screen.contains("NOT READY") and screen.contains("NACA 0012 at 0°")
}

test "t lays a grid that's ready, but never over other blocks" {
  expect after("t").starts_with(" READY ")
  expect after("tt").contains("Can't do that: there are blocks already.")
}

test "the arrows and their letters move the cursor" {
  expect after("\x1b[C\x1b[A") == after("lk") and after("\x1b[1;2D") == after("H")
  expect after("H") == after("hhhhh") and after("H") != after("")
}

test "the cursor stays in view" {
  expect after(each("LLLLLLLLLLLLLLL", "tKKKKKKw", "t++++++++e", "t++++\t\t\t")).contains("+")
}

test "a key closes the help, and does nothing else" {
  expect after("?").contains("zoom in, out") and after("?t") == after("")
}

test "a screen of any size can be drawn" (columns: u8, rows: u8) {
  var rig = Rig()
  rig.session.resize((Int(columns), Int(rows)))
  _ = rig.press("tl+f?")
}

fn layout_after(keys: Str) -> layout.Layout {
  var rig = Rig()
  _ = rig.press(keys)
  rig.app.design.layout
}

// Brings the cursor onto its round steps, and draws a block above the wing, clockwise.
const one_block = "hlkj K LL J "

test "four corners make a block, and a neighbor shares two of them" {
  expect after(" K ").contains("corner 3 of 4") and after(one_block).contains("Added B1.")
  two = layout_after("{one_block} K L J ")
  expect two.blocks.size == 2 and two.edges.size == 7
}

test "a corner can be taken back, and a draft dropped" {
  expect layout_after("hlkj K L \x7fL J ") == layout_after(one_block)
  expect layout_after("H K \x1bLJ{one_block}") == layout_after(one_block)
}

test "a corner that's refused leaves the draft as it was" {
  expect after("  ").contains("four different corners")
  expect after("{one_block} K HH J ").contains("already a block on that side")
  expect after("{one_block} K HH J \x7f").contains("corner 3 of 4")
}

test "an edge follows the wing if it's drawn on it, or snapped to it" {
  drawn = layout_after(each("\t \t KK LLLL ", "{one_block}Hs"))
  expect drawn.edges.count(edge => drawn.follows_wing(edge)) == 1
}

test "a corner is moved only when it's put down" {
  expect layout_after("{one_block}mL\x1b") == layout_after(one_block)
  expect layout_after("{one_block}mL ") == layout_after("hlkj K LL JL ")
}

test "d deletes the block under the cursor" {
  expect layout_after("{one_block}Hkd").blocks.is_empty()
  expect after("{one_block}Ld").contains("the cursor isn't in a block")
}

test "undo and redo step through the changes, and a new change ends redo" {
  expect layout_after("{one_block}Hsu") == layout_after(one_block)
  expect layout_after("{one_block}HsuuUU") == layout_after("{one_block}Hs")
  expect after("{one_block}utU").contains("nothing to redo")
    and after("tuu").contains("nothing to undo")
}

// Draws a square by its coordinates, and selects its bottom edge, E1.
const typed_square = "g0 2\r g1 2\r g1 3\r g0 3\r g0.5 2\r"

fn settings_after(keys: Str) -> layout.Settings {
  layout_after("{typed_square}{keys}").edges[0].settings
}

test "corners can be put at exact places" { expect layout_after(typed_square) == samples.row(1) }

test "an edge's cells and name are typed in, and cleared by typing nothing" {
  expect after("{typed_square}c").contains("Cells for E1:")
  expect settings_after("c12\rnquiet-wall\r") == layout.Settings { cells: 12, name: "quiet-wall" }
  expect settings_after("c12\rnwall\rc\rn\r") == layout.Settings {}
}

test "a bad answer can be corrected or dropped" {
  expect after("{typed_square}c1o\r").contains("Can't do that: type a whole number")
  expect settings_after("c1o\r\x7f0\r").cells == 10 and settings_after("c12\x1b").cells is none
}

test "b goes through the kinds of bunching, and r sets how strong it is" {
  expect settings_after("bb").bunching.toward is :end
    and settings_after("bbbbb") == layout.Settings {}
  expect settings_after("r20\r").bunching == bunching.Bunching { toward: :start, ratio: 20.0 }
  expect layout_after("{typed_square}bB").edges[2].settings.bunching.toward is :end
}

test "an edge bends as far as a half circle, unless it's on the wing" {
  expect settings_after(")))(").bend == 30 and settings_after(")".repeat(14)).bend == 180
  expect after("tg0.1 0.05\r)").contains("that edge follows the wing")
}

test "a shared edge can't be named" { expect after("tg-1 0\rn").contains("isn't a boundary") }

test "the wing turns, and the grid goes with it" {
  expect after("ta8\r").starts_with(" READY   NACA 0012 at 8°")
  expect after("ta90\r").starts_with(" NOT READY ") and after("ta90\ru").starts_with(" READY ")
}
