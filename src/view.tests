import ./design { Design }

// The editor on a terminal of 80 by 24.
type Rig { app: App, session: ui.Session }

fn Rig.new() -> Rig {
  var rig = Rig { app: App(Design(:naca("0012"))), session: ui.Session.new((80, 24)) }
  _ = rig.screen()
  rig
}

fn Rig.screen(edit self) -> Text {
  edit app = @app
  @session.render((edit provider) => with ui.View = edit provider { show(edit app) }).text()
}

// Types the keys, and returns what the screen then shows.
fn Rig.press(edit self, keys: Str) -> Text {
  @session.send_keys(keys, uses_alt: false)
  @screen()
}

fn after(keys: Str) -> Text {
  var rig = Rig()
  rig.press(keys)
}

test "a new design shows its wing, and isn't ready" {
  screen = after("")
  expect screen.contains("NOT READY") and screen.contains("NACA 0012 at 0°")
}

test "t lays a grid that's ready, but never over other blocks" {
  expect after("t").starts_with(" READY ")
  expect after("tt").contains("Can't do that: there are blocks already.")
}

test "the arrows and their letters move the cursor" {
  expect after("\x1b[C\x1b[A") == after("lk") and after("\x1b[1;2D") == after("H")
  expect after("H") == after("hhhhh") and after("H") != after("")
}

test "the cursor stays in view" {
  expect after(each("LLLLLLLLLLLLLLL", "tKKKKKKw", "t++++++++e", "t++++\t\t\t")).contains("+")
}

test "a key closes the help, and does nothing else" {
  expect after("?").contains("zoom in, out") and after("?t") == after("")
}

test "a screen of any size can be drawn" (columns: u8, rows: u8) {
  var rig = Rig()
  rig.session.resize((Int(columns), Int(rows)))
  _ = rig.press("tl+f?")
}

fn layout_after(keys: Str) -> layout.Layout {
  var rig = Rig()
  _ = rig.press(keys)
  rig.app.design.layout
}

// Brings the cursor onto its round steps, and draws a block above the wing, clockwise.
const one_block = "hlkj K LL J "

test "four corners make a block, and a neighbor shares two of them" {
  expect after(" K ").contains("corner 3 of 4") and after(one_block).contains("Added B1.")
  two = layout_after("{one_block} K L J ")
  expect two.blocks.size == 2 and two.edges.size == 7
}

test "a corner can be taken back, and a draft dropped" {
  expect layout_after("hlkj K L \x7fL J ") == layout_after(one_block)
  expect layout_after("H K \x1bLJ{one_block}") == layout_after(one_block)
}

test "a corner that's refused leaves the draft as it was" {
  expect after("  ").contains("four different corners")
  expect after("{one_block} K HH J ").contains("already a block on that side")
  expect after("{one_block} K HH J \x7f").contains("corner 3 of 4")
}

test "an edge follows the wing if it's drawn on it, or snapped to it" {
  drawn = layout_after(each("\t \t KK LLLL ", "{one_block}Hs"))
  expect drawn.edges.count(edge => drawn.follows_wing(edge)) == 1
}

test "a corner is moved only when it's put down" {
  expect layout_after("{one_block}mL\x1b") == layout_after(one_block)
  expect layout_after("{one_block}mL ") == layout_after("hlkj K LL JL ")
}

test "d deletes the block under the cursor" {
  expect layout_after("{one_block}Hkd").blocks.is_empty()
  expect after("{one_block}Ld").contains("the cursor isn't in a block")
}

test "undo and redo step through the changes, and a new change ends redo" {
  expect layout_after("{one_block}Hsu") == layout_after(one_block)
  expect layout_after("{one_block}HsuuUU") == layout_after("{one_block}Hs")
  expect after("{one_block}utU").contains("nothing to redo")
    and after("tuu").contains("nothing to undo")
}
