// How much cells differ from their neighbors, along an edge and across the grid.
import ../typing { naming_walls, one_cell, sized_strip, strip, typed_block, viscous }
import ./rig { Rig, after, panel_after }

test "the panel shows the growth of the nearest edge" {
  (keys, growth) = each(
    (sized_strip, "2.00"),
    ("{strip}c5\rz1 2\r", "2.98"),
    ("{strip}r27\r", "3.00"),
    ("{strip}r27\rc1\r", "1.00"),
    ("tg-1 0\r", "1.16"),
    ("tg-1 0\re", "1.00"),
    (viscous, "1.15"),
    ("{viscous}R1e6\ra10\rc60\r", "1.17"),
  )

  expect panel_after(keys).contains("Growth {growth}")
}

test "an edge that isn't divided has no growth" {
  expect not panel_after(strip + each("z7 8\r", "eec5\r", "c9999999\r")).contains("Growth")
}

test "a jump between blocks is counted, marked and gone to, and a size mends it" {
  blocks = typed_block(["0 2", "4 2", "4 3", "0 3"]) + typed_block(["4 2", "16 2", "16 3", "4 3"])
  keys = blocks + naming_walls(6) + "g2 2\rc4\rg4 2.5\rc1\rg10 2\rc4\rf"
  expect after(keys).starts_with(" READY ")
  expect panel_after(keys).contains("# 2 in a jump over 2 Worst jump 3.00")
  expect after("{keys}v").lines()[0].ends_with("x 4  y 2.5")

  // One mark is in the panel.
  expect after(keys).count("#") == 3

  mended = "{keys}z1 -\rB"
  expect panel_after(mended).contains("# 0 in a jump over 2 Worst jump 1.81")
  expect after(mended).count("#") == 1
}

test "the C-grid's jumps are shown, and it's still ready" {
  var rig = Rig()
  expect rig.press("tv").starts_with(" READY ")
  expect panel_after("t").contains("# 44 in a jump over 2 Worst jump 4.52")
  expect (rig.app.cursor.at.x.round_to(4), rig.app.cursor.at.y.abs().round_to(4))
    == (0.2492, 1.8626)
}

test "with no two cells side by side, the worst jump is 1.00 and v is refused" {
  expect panel_after(one_cell).contains("# 0 in a jump over 2 Worst jump 1.00")
  expect after("{each("", one_cell)}v").contains("Can't do that: there's no jump to go to.")
}
