// Whether the grid is called ready, and going to each of its problems with `p`.
import ../app { App }
import ../design
import ../drawings { Drawing }
import ../layout
import ../problems
import ../review
import ../samples { asking, every_edge }
import ../typing { naming_walls, steered_block, typed_block, typed_square, busy_keys }
import ./rig { Rig, after, panel_after }

test "the wing turns, and the grid goes with it" {
  expect after("ta8\r").starts_with(" READY   NACA 0012 at 8°")
  expect after("ta90\r").starts_with(" NOT READY ") and after("ta90\ru").starts_with(" READY ")
}

// Whether every cell has a positive area, by the shoelace formula.
fn has_positive_cells(app: App) -> Bool {
  app.review.mesh.cells.all(cell => {
    var doubled: i128 = 0
    for at, number in cell {
      (from, to) = (app.review.mesh.points[number], app.review.mesh.points[cell[(at + 1) % 4]])
      doubled += i128(from.x) * i128(to.y) - i128(to.x) * i128(from.y)
    }

    doubled > 0
  })
}

test "whatever is pressed, the verdict is about the grid that's shown" (
  from_c_grid: Bool,
  picks: List<u8>,
) {
  var rig = Rig()
  _ = rig.press(if from_c_grid { "t" } else { steered_block })
  for pick in picks.first_items(40) {
    screen = rig.press(busy_keys[Int(pick) % busy_keys.size])
    expect screen.starts_with(" READY ") == rig.app.review.problems.is_empty()
    if screen.starts_with(" READY ") { expect has_positive_cells(rig.app) }
  }

  (shown, fresh) = (rig.app.review.value, review.Review.of(rig.app.design.value))
  expect shown.counts == fresh.counts
    and shown.mesh == fresh.mesh
    and shown.quality == fresh.quality
    and shown.jumps == fresh.jumps
  expect shown.boundaries == fresh.boundaries and shown.problems == fresh.problems
}

test "a conflict is traced to the edges that set it, and p visits them" {
  conflict = "tg4 1\rc30\r"
  expect panel_after(conflict)
    .contains("E4 asks for 24 cells and E9 for 30, but they're tied through B1, B2, B3.")
  expect after(conflict).contains("E4=24")
    and after(conflict).contains("E9=30")
    and after(conflict).starts_with(" NOT READY ")
  expect panel_after("{conflict}p").contains("E4: C4-C1, on B1 and B4 Asks for 24, in conflict")
  expect panel_after("{conflict}pp").contains("Asks for 30, in conflict")
  expect after("{conflict}pc\r").starts_with(" READY ")
  expect panel_after("{conflict}pc\r").contains("3,840 cells")
}

test "naming each edge that p goes to makes a grid ready" {
  expect panel_after(typed_square).contains("E1 needs a boundary name. E2 needs a boundary name.")
  expect after(typed_square + naming_walls(3)).contains("E4 needs a boundary name.")
  expect after(typed_square + naming_walls(4)).starts_with(" READY ")
  expect after("tp").contains("there's no problem to go to")
}

test "inside-out cells are counted, and p goes to one" {
  expect panel_after("{typed_square}g1 2\rmg0.2 2.8\r ").contains("inside-out cells.")
  expect after("{typed_square}g1 2\rmg0.2 2.8\r p").lines()[22].starts_with("B1 has ")
}

test "p puts the cursor on a cell that's inside out" {
  var rig = Rig()
  _ = rig.press("{typed_square}g1 3\rmg0.2 2.2\r p")
  grid = rig.app.review.value
  expect grid.mesh.cells.find_where(cell => grid.mesh.center(cell) == rig.app.cursor.at) is some(at)
    and grid.quality.grades[at] is :inside_out
}

test "p goes to a covered wing, a count that's too large, or an edge that bulges out of range" {
  around = typed_block(["-1 -1", "2 -1", "2 1", "-1 1"]) + "enwall\r".repeat(4)
  far = typed_block(["0 1e6", "0 9e5", "1e5 9e5", "1e5 1e6"]) + "g5e4 1e6\r)" + "enwall\r".repeat(3)
  (keys, message, place) = each(
    (around, "A block covers", "x 0.5  y 0"),
    ("tg3.5 0\rc9999999\r", "That's over 10,000,000 cells", "x 2.5  y 0"),
    (far, "E4 needs a boundary name.", "x 50000  y 1000000"),
  )

  lines = after("{keys}p").lines().map(line => "{line}")
  expect lines[22].starts_with(message) and lines[0].ends_with(place)
}

test "p goes round every problem, and is only refused if the grid is ready" (
  drawing: Drawing,
  is_huge: Bool,
) {
  var design = drawing.design()
  if is_huge {
    design.layout = asking(design.layout, every_edge(design.layout), layout.max_cells)
  }

  var app = App(design, is_saved: true), told = Set<Text>()
  for _ in 0..2 * design.layout.edges.size + app.review.problems.size + 1 {
    app.run(:next_problem, app.camera.viewport(80, 24))
    if app.notice is :warning(text) { told.add(text) }
  }

  expected = app.review.problems.map(problems.describe)
  refusal: List<Text> = ["Can't do that: there's no problem to go to."]
  expect told == Set.of(if app.review.value.is_ready() { refusal } else { expected })
}
