// Setting the chord in meters, which leaves the drawing in chords.
import ../typing { sized_strip, strip, viscous }
import ./rig { Rig, after, layout_after, panel_after, xs_after }

test "the chord is shown, even with no blocks, and can be taken away, undone and redone" {
  expect panel_after("C0.15\r").starts_with("Chord 0.15 m")
  expect panel_after("C0.15\rC100\r").starts_with("Chord 100 m")
  expect after("C0.15\r{each("C100\ru", "uU", "C\ru")}") == after("C0.15\r")
  expect after("C0.15\r{each("u", "C\r", "C0.15\ru")}") == after("")
}

test "a chord that's refused changes nothing" {
  keys = "{strip}C100\rC{each("0", "-1", "0.0009", "101", "nan", "0.15 m")}\r"
  expect after(keys).contains("Can't do that: type a number from 0.001 to 100")
  expect after("{keys}\x1b") == after("{strip}C100\r")
    and after("{keys}\x1bu") == after("{strip}C\r")
}

test "with a chord, the drawing, the cursor and the panel stay in chords" {
  (drawn, later) = each((sized_strip, "g15 3\r"), (strip, "z1 -\r"), (viscous, "a10\r"))
  (plain, scaled) = (drawn + later, "{drawn}C0.15\r{later}")
  expect layout_after(scaled) == layout_after(plain) and xs_after(scaled) == xs_after(plain)
  expect after(scaled).lines()[0] == after(plain).lines()[0]
  expect panel_after(scaled) == "Chord 0.15 m {panel_after(plain)}"
}

test "a chord that's too small for a cell is kept, and p goes to the cell" {
  keys = "{strip}c40\rz- 1e-7\rC0.001\r"
  expect after(keys).starts_with(" NOT READY ") and panel_after(keys).starts_with("Chord 0.001 m")
  expect panel_after(keys).ends_with(
    "Once it's rounded to a billionth of a meter, a cell of B1 is inside out. It's too thin for this chord."
  )

  var rig = Rig()
  _ = rig.press("{keys}p")
  expect rig.app.cursor.at.x > 14.9 and 2.0 < rig.app.cursor.at.y < 2.125
  expect after(keys + each("u", "C\r", "C0.1\r", "z- 1e-5\r")).starts_with(" READY ")
}
