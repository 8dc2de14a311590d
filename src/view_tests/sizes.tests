// Asking for the sizes of an edge's first and last cells, in chords or as a y+.
import ../app { App }
import ../plane
import ../samples
import ../typing { sized_strip, strip, typed_block, viscous }
import ./rig { Rig, after, layout_after, panel_after, xs_after }

test "z gives an edge one size, two or none" {
  expect xs_after("{strip}z1 -\r") == [0.0, 1.0, 3.0, 7.0, 15.0]
  expect xs_after("{strip}z- 1\r") == [0.0, 8.0, 12.0, 14.0, 15.0]
  expect xs_after("{strip}c5\rz1 2\r") == [0.0, 1.0, 3.978282, 8.788073, 13.0, 15.0]
  expect layout_after("{strip}{each("z1 -\r", "r9\r")}z{each("", "- -")}\r") == layout_after(strip)
}

test "sizes that are mistyped, or a y+ with no Reynolds number, change nothing" {
  keys = "{sized_strip}z{each("1", "0 1", "-1 1", "1 2 3", "nan -", "y1 -", "1 y1")}\r"
  expect after(keys).contains("Can't do that: ") and xs_after(keys) == [0.0, 1.0, 3.0, 7.0, 15.0]
  expect layout_after("{keys}\x1bu") == layout_after(strip)
}

test "the panel shows the sizes that an edge asks for" {
  expect panel_after("{strip}z1 2\r").contains("Size 1 at C1 Size 2 at C2 First 1.0, last 2.0")
  expect panel_after("{strip}R6e6\rz- y1\r").contains("asked here y+ 1 at C2 is 4.457e-6 First")
  expect panel_after("{strip}z1e-7 2e-7\r").contains("First 0.00000010, last 0.00000020")
  expect panel_after("{strip}R1e9\rzy5e-324 y1e308\r").contains("y+ 5e-324 at C1 is 0")
}

test "sizes that can't be had are kept, and are met once there's room" {
  too_long = "{strip}z7 8\r"
  expect after(too_long).starts_with(" NOT READY ") and panel_after(too_long).starts_with("0 cells")
  expect panel_after(too_long).contains("E1 can't have its sizes: they reach its length, 15.")
  expect after("{too_long}g0 3\rp").lines()[0].ends_with("x 7.5  y 2")

  longer = "{too_long}g15 2\rmg16 2\r "
  too_few = "{longer}g7 2\rc2\r"
  expect after(too_few).starts_with(" NOT READY ")
  expect panel_after(too_few).contains("E1 can't have its sizes: it has only 2 cells.")
  for keys in [longer, "{too_few}u"] {
    expect after(keys).starts_with(" READY ") and xs_after(keys) == [0.0, 7.0, 7.488874, 8.0, 16.0]
  }
}

test "B gives the tied edges the same sizes at matching ends, or the same bunching" {
  spread = "{strip}eer3\reez1 -\rB"
  expect xs_after(spread, edge: 2) == [0.0, 1.0, 3.0, 7.0, 15.0]
  expect after(spread).contains("The edges that are tied to E1 have its sizes.")

  bunched = "{spread}r27\r"
  expect xs_after(bunched) == [0.0, 0.375, 1.5, 4.875, 15.0]
  expect xs_after(bunched, edge: 2) == [0.0, 1.0, 3.0, 7.0, 15.0]
  expect xs_after("{bunched}B", edge: 2) == [0.0, 0.375, 1.5, 4.875, 15.0]
  expect layout_after("{spread}z\rB") == layout_after(strip)
}

test "b and r drop an edge's sizes, say so, and act as on an evenly spaced edge" {
  (sized, key) = ("{strip}bbr9\rz1 -\r", each("b", "r27\r"))
  expect after(sized + key).contains("E1's sizes were dropped.")
  expect not after(strip + key).contains("dropped")
  expect layout_after(sized + key) == layout_after(strip + key)
  expect layout_after(sized + each("{key}u", "r\x1b")) == layout_after(sized)
}

test "edges join only if their sizes agree, and the shared edge keeps those of both" {
  var rig = Rig()
  _ = rig.press(
    typed_block(["0 2", "4 2", "4 6", "0 6"]) + typed_block(["6 2", "10 2", "10 6", "6 6"])
  )
  expect not rig.press("g4 4\rz0.1 -\rg6 4\rz- 0.2\rg6 6\rmg4 6\r ").contains("Can't")
  expect rig.press("g6 2\rmg4 2\r ").contains("join two edges that ask for different sizes")
  _ = rig.press("\x1bg5 4\rz0.2 -\rg6 2\rmg4 2\r ")
  expect rig.app.design.layout.edges.size == 7

  _ = rig.press(each("", "g2 4\rd"))
  edge = samples.edge_between(rig.app.design.layout, samples.free(4, 2), samples.free(4, 6))
  grid = rig.app.review.mesh
  ys = grid.edge_points[edge].map(number => grid.points[number].place().y).sorted_by(y => y)
  expect ys.size == 9 and (ys[1], ys[7]) == (2.1, 5.8)
}

test "the Reynolds number is shown, and can be undone" {
  expect after("R6e6\r").lines()[0].contains("Re 6e6")
  expect after("R6e6\rR250000\r").lines()[0].contains("Re 2.5e5")
  expect after("R6e6\rR250000\ru") == after("R6e6\r") and after("R6e6\ru") == after("")
  expect after("R999\r").contains("Can't do that: type a number from 1e3 to 1e9.")
}

// The lengths of the cells that touch the wing or the wake's center line, on the edges tied to E4.
fn wall_cells(app: App) -> List<F64> {
  grid = app.review.value
  var lengths = List<F64>()
  for index, edge in app.design.layout.edges {
    if grid.counts.chains[index] != grid.counts.chains[3] { continue }
    is_outward = app.design.value.corner_position(edge.to).length()
      > app.design.value.corner_position(edge.from).length()
    numbers = if is_outward {
      grid.mesh.edge_points[index]
    } else {
      grid.mesh.edge_points[index].reversed()
    }

    [wall, next] = numbers[..2].map(number => grid.mesh.points[number].place()) else panic("two")
    lengths.push(plane.distance(wall, next))
  }

  lengths
}

test "a viscous grid keeps its y+ as the Reynolds number, the angle and the count change" {
  var rig = Rig()
  screen = rig.press(viscous)
  expect screen.starts_with(" READY ") and screen.contains("10,240 cells")
  expect wall_cells(rig.app).count(length => length.is_near(4.457e-6, 2e-9)) == 7

  expect rig.press("R1e6\ra10\rc60\r").starts_with(" READY ")
  expect wall_cells(rig.app).count(length => length.is_near(2.353e-5, 7e-9)) == 7

  expect rig.press("R1e9\r").starts_with(" NOT READY ")
  expect rig.app.review.problems.count(problem => problem is :unmet_sizes(_, :too_small)) == 7
}

test "the README's viscous grid is as it says" {
  expect panel_after(viscous).contains("y+ 1 at C1 is 4.457e-6")
  expect panel_after(viscous).contains("Worst jump 4.54")
  eased = "{viscous}g-1.2 1.4\rz0.05 -\rg-1.2 -1.4\rz- 0.05\r"
  expect after(eased).starts_with(" READY ")
    and panel_after(eased).contains("# 0 in a jump over 2 Worst jump 1.32")
}
