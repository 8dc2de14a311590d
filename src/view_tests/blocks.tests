// Drawing, moving and deleting blocks, and undoing it.
import ../samples
import ../typing { steered_block, typed_block, typed_square }
import ./rig { after, layout_after, panel_after }

test "t lays a grid that's ready, but never over other blocks" {
  expect after("t").starts_with(" READY ")
  expect after("tt").contains("Can't do that: there are blocks already.")
}

test "four corners make a block, and a neighbor shares two of them" {
  expect after(" K ").contains("corner 3 of 4") and after(steered_block).contains("Added B1.")
  two = layout_after("{steered_block} K L J ")
  expect two.blocks.size == 2 and two.edges.size == 7
}

test "corners can be put at exact places" { expect layout_after(typed_square) == samples.row(1) }

test "Enter puts a corner as Space does" {
  expect layout_after(typed_square.replace("\r ", "\r\r")) == samples.row(1)
}

test "a corner can be taken back, and a draft dropped" {
  expect layout_after("hlkj K L \x7fL J ") == layout_after(steered_block)
  expect layout_after("H K \x1bLJ{steered_block}") == layout_after(steered_block)
}

test "a corner that's refused leaves the draft as it was" {
  expect after("  ").contains("four different corners")
  expect after("{steered_block} K HH J ").contains("already a block on that side")
  expect after("{steered_block} K HH J \x7f").contains("corner 3 of 4")
}

test "an edge follows the wing if it's drawn on it, or snapped to it" {
  drawn = layout_after(each("\t \t KK LLLL ", "{steered_block}Hs"))
  expect drawn.edges.count(edge => drawn.follows_wing(edge)) == 1
}

test "a corner is moved only when it's put down" {
  expect layout_after("{steered_block}mL\x1b") == layout_after(steered_block)
  expect layout_after("{steered_block}mL ") == layout_after("hlkj K LL JL ")
}

test "d deletes the block under the cursor" {
  expect layout_after("{steered_block}Hkd").blocks.is_empty()
  expect after("{steered_block}Ld").contains("the cursor isn't in a block")
}

test "a count goes with the last block that asks for it, and undo brings it back" {
  one_deleted = "tg-.5 .5\rd"
  both_deleted = "{one_deleted}g-.5 -.5\rdg4 1\r"
  expect panel_after(one_deleted).starts_with("1,920 cells")
  expect panel_after(both_deleted).starts_with("768 cells")
  expect panel_after(both_deleted).contains("8 cells, by default")

  undone = "{both_deleted}uu"
  expect after(undone).starts_with(" READY ") and panel_after(undone).starts_with("3,072 cells")
  expect panel_after(undone).contains("24 cells, from E4")
}

test "an edge or a corner that's picked is let go when the blocks are numbered afresh" {
  two = typed_square + typed_block(["2 2", "3 2", "3 3", "2 3"])

  // The cursor is sent to an edge of the second block, which is then undone.
  expect layout_after("{two}g2.5 2\reuc5\r").edges.map(edge => edge.settings.cells)
    == [none, 5, none, none]

  // A corner of the first block is picked up, and that block is deleted from under it.
  expect layout_after("{two}g0 2\rmg0.5 2.5\rd ") == layout_after("{two}g0.5 2.5\rd")
}

test "undo and redo step through the changes, and a new change ends redo" {
  expect layout_after("{steered_block}Hsu") == layout_after(steered_block)
  expect layout_after("{steered_block}HsuuUU") == layout_after("{steered_block}Hs")
  expect after("{steered_block}utU").contains("nothing to redo")
    and after("tuu").contains("nothing to undo")
}

test "a change that's redone can be undone again" {
  expect layout_after("{steered_block}HsuUu") == layout_after(steered_block)
}

test "an edit that changes nothing isn't a step to undo" {
  (first, again) = each(("a3\r", "a3\r"), ("a0\rt", "a-0\r"), ("R6e6\r", "R6e6\r"), ("t", "C\r"))
  expect after("{first}{again}u") == after("{first}u")
}
