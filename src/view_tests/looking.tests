// Moving the cursor and the view, the help, and fitting the screen.
import ../command
import ../plane
import ../typing { typed_block, typed_square }
import ./rig { Rig, after }

test "a new design shows its wing, and isn't ready" {
  screen = after("")
  expect screen.contains("NOT READY") and screen.contains("NACA 0012 at 0°")
}

test "the arrows and their letters move the cursor" {
  expect after("\x1b[C\x1b[A") == after("lk") and after("\x1b[1;2D") == after("H")
  expect after("H") == after("hhhhh") and after("H") != after("")
}

test "E and Shift-Tab go backward through the edges and the corners" {
  screen = after("{typed_square}E")
  expect screen.lines()[0].ends_with("x 0  y 2.5") and screen.contains("E4: ")

  var rig = Rig()
  _ = rig.press("{typed_square}g0 2\r")
  for place in ["x 0  y 0", "x 1  y 0", "x 0  y 3"] {
    expect rig.press("\x1b[Z").lines()[0].ends_with(place)
  }
}

test "= zooms in as + does" {
  expect after("t==") == after("t++") and after("t==") != after("t")
}

test "the cursor stays in view" {
  expect after(each("LLLLLLLLLLLLLLL", "tKKKKKKw", "t++++++++e", "t++++\t\t\t")).contains("+")
}

const bunched_nose = typed_block([".5 -.06", ".5 .06", ".4 1", ".4 -1"])
  + "g.6 0\rsg.4 0\r{")".repeat(12)}{"pnf\r".repeat(3)}g.45 .5\rc40\rg0 0\rc60\rr1000\rB"

test "the lines round the nose are drawn, however strongly they're bunched toward one end" {
  var rig = Rig()
  screen = rig.press("{bunched_nose}wg-.02 0\r++++")
  expect screen.starts_with(" READY ") and not screen.contains("Zoom in")

  // Each line's column has dots in the rows above and below y = 0.
  viewport = rig.app.camera.viewport(50, 21)
  (column, row) = viewport.character_at(viewport.locate(plane.vec(each(-0.009, -0.024), 0.0)))
    else panic("it's in view")
  for line in screen.lines()[row..=row + 2] {
    expect line.char_list()[column - 1..=column + 1].any(letter => letter is '⠁'..='⣿')
  }
}

test "a key closes the help, and does nothing else" {
  expect after("?").contains("zoom in, out") and after("?t") == after("")
}

test "at 80 by 24, the help shows every key" {
  screen = after("?")
  for (_, keys, meaning) in command.help { expect screen.contains("{keys.pad_end(7)}{meaning}") }
  for letter in "zRvC".chars {
    expect command.help.any(((_, keys, _)) => keys == "{letter}")
  }
}

test "each question's hint and complaint fit on the screen" {
  expect not after("{typed_square}{each("c", "r", "z", "n", "a", "R", "C", "g")}{each("", "?\r")}")
    .contains("…")
}

test "a screen of any size can be drawn" (columns: u8, rows: u8) {
  var rig = Rig()
  rig.session.resize((Int(columns), Int(rows)))
  _ = rig.press("tl+f?")
}
