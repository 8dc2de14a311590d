import ./counts
import ./coverage
import ./design { Design }
import ./exact
import ./mesh
import ./outline_file
import ./review { Review }
import ./samples { Few, free }
import ./section { Section }

fn c_grid_at(section: Section, angle: wing.Angle) -> Review {
  Review.of(Design(section, angle, around(Wing(section, angle))))
}

test "the C-grid is ready for common sections and angles" {
  result =
    c_grid_at(:naca(each("0006", "0012", "2412", "4421", "6409")), each(-10.0, 0.0, 4.0, 16.0))
  expect result.is_ready() and result.quality.badly_skewed == 0
  expect result.mesh.cells.size == 2 * 24 * (16 + 24 + 24)
  expect result.boundaries.map(boundary => boundary.name)
    == ["wing", "inlet", "top", "outlet", "bottom"]
}

test "a blunt trailing edge gets a block of its own" {
  section =
    outline_file.parse("1 0.002\n0.3 0.06\n0.05 0.035\n0 0\n0.05 -0.03\n0.3 -0.05\n1 -0.002")
  result = c_grid_at(section, each(0.0, 8.0))
  expect result.is_ready() and result.mesh.patches.size == 7
}

// Some of NACA 2412's published ordinates.
const naca_2412 = """
  1.0000     0.0013
  0.9500     0.0114
  0.9000     0.0208
  0.8000     0.0375
  0.6000     0.0636
  0.4000     0.0780
  0.2500     0.0767
  0.1000     0.0563
  0.0500     0.0413
  0.0125     0.0215
  0.0000     0.0000
  0.0125     -.0165
  0.0500     -.0301
  0.1000     -.0375
  0.2500     -.0422
  0.4000     -.0380
  0.6000     -.0276
  0.8000     -.0150
  0.9000     -.0082
  0.9500     -.0048
  1.0000     -.0013
  """

test "a blunt trailing edge keeps both corners, even if its file closes the outline" {
  text = each(naca_2412, "{naca_2412}\n1 0.0013", "1 0\n{naca_2412}\n1 0")
  result = c_grid_at(outline_file.parse(text), 0.0)
  expect result.is_ready()
  expect result.mesh.points.has(exact.Point.nearest(vec(1.0, each(0.0013, -0.0013))))
}

// One of the ways to list a wing whose trailing edge is `2 * height` hundredths of a chord high.
data Listed { height: Few, points_between: Few, start: u8, is_closed: Bool, is_clockwise: Bool }

// From the upper one to the lower, if there are two.
fn Listed.corners(self) -> List<plane.Vec> {
  y = F64(@height) / 100.0
  if @height == 0 { [vec(1.0, 0.0)] } else { [vec(1.0, y), vec(1.0, -y)] }
}

fn Listed.section(self) -> Section {
  y = F64(@height) / 100.0
  steps = if @height == 0 { 0 } else { @points_between + 1 }
  behind = List.filled_by(steps, at => vec(1.0, y * (2.0 * F64(at) / F64(steps) - 1.0)))
  upper = [vec(0.97, y + 0.004), vec(0.93, y + 0.009), vec(0.3, 0.07), vec(0.05, 0.04)]
  lower = upper.map(point => vec(point.x, -point.y)).reversed()
  ring = [lower[3]] + behind + [vec(1.0, y)] + upper + [vec(0.0, 0.0)] + lower[..3]

  // It begins at any point of the trailing edge, or at one beside it.
  start = Int(@start) % (steps + 3)
  var points = ring[start..] + ring[..start]
  if @is_closed { points.push(points[0]) }
  if @is_clockwise { points.reverse() }
  outline_file.parse(points.map(point => "{point.x} {point.y}").join("\n"))
}

test "a trailing edge has the same corners however it's listed" (listed: Listed, turn: Few) {
  (section, angle) = (listed.section(), 4.0 * F64(turn))
  level = Wing(section, 0.0)
  expect level.tails.map(tail => level.point_at(tail)) == listed.corners()

  // The C-grid has a point on each of them, and a block behind them only if there are two.
  (model, result) = (Wing(section, angle), c_grid_at(section, angle))
  expect result.is_ready() and result.mesh.patches.size == 5 + listed.corners().size
  expect level.tails.all(tail => result.mesh.points.has(exact.Point.nearest(model.point_at(tail))))
}

test "an edge may not go round a corner of the trailing edge, however it's listed" (
  listed: Listed,
) {
  var design = Design(listed.section())
  for corner in listed.corners() {
    at = design.wing.value.nearest(corner)
    (after, before) = (wing.station(at + 0.001), wing.station(at - 0.001))
    design.layout =
      Layout.empty().with_block([:on_wing(after), :on_wing(before), free(2, -2), free(2, 2)])
    expect coverage.faults(design, mesh.fill(design, counts.carry(design.layout)))
      .has(:edge_rounds_tail(0))
  }
}

test "a C-grid is refused if it would be out of range" {
  expect around(Wing(outline_file.parse("1 1e6\n0 0\n1 -1e6"), 90.0)) fails :too_far
}

test "any outline that's accepted gets a C-grid or a refusal, without a panic" (angle: wing.Angle) {
  (top, bottom) = (each(1e-9, 0.1, 1e6), each(0.0, -0.1, -1e6))
  _ = c_grid_at(outline_file.parse("1 {top}\n0 0\n1 {bottom}"), each(angle, 90.0, -90.0)) catch _ {}
}
