import ./design { Design }
import ./drawings { Drawing, Model }
import ./exact { Point }
import ./meters { Chord }
import ./plane
import ./samples { asking, named, review_of, row, upright }

test "two blocks are written with their shared points once" {
  var drawn = asking(named(row(2)), [0, 4], 1)
  drawn.change_edge(upright(drawn, 0), settings => (settings.cells, settings.name) = (2, "inlet"))
  grid = review_of(drawn)
  var text = ""
  if grid.is_ready() { write(grid, piece => text.add(piece)) }
  expect text == """
    NDIME= 2
    NELEM= 4
    9 0 1 6 7 0
    9 7 6 2 3 1
    9 1 4 8 6 2
    9 6 8 5 2 3
    NPOIN= 9
    0.000000000 2.000000000 0
    1.000000000 2.000000000 1
    1.000000000 3.000000000 2
    0.000000000 3.000000000 3
    2.000000000 2.000000000 4
    2.000000000 3.000000000 5
    1.000000000 2.500000000 6
    0.000000000 2.500000000 7
    2.000000000 2.500000000 8
    NMARK= 2
    MARKER_TAG= wall
    MARKER_ELEMS= 6
    3 0 1
    3 2 3
    3 1 4
    3 4 8
    3 8 5
    3 5 2
    MARKER_TAG= inlet
    MARKER_ELEMS= 2
    3 3 7
    3 7 0

    """
}

expect decimal(-5) == "-0.000000005" and decimal(-1_250_000_000) == "-1.250000000"

test "a coordinate reads back exactly" (units: Coordinate) {
  expect decimal(units).replace(".", "").to_int() == units
}

// A file as a solver reads it.
data Exported { cells: List<List<Int>>, points: List<Point>, markers: Map<(Int, Int), Text> }

fn read_back(text: Str) -> Exported {
  var file = Exported { cells: [], points: [], markers: Map() }, part = "", tag = ""

  // How many of the rows and of the markers that were announced are still to come.
  var rows = 0, markers = 0
  for line in text.lines() {
    if line.cut('=') is (key, some(value)) {
      expect rows == 0
      part = key
      count = value.trim().to_int() else -1
      match key {
        "NDIME" => expect count == 2
        "NMARK" => markers = count
        "MARKER_TAG" => (tag, markers) = (value.trim(), markers - 1)
        else => rows = count
      }

      continue
    }

    rows -= 1
    numbers = line.words().map(word => word.replace(".", "").to_int() else panic("it's a number"))
    match (part[..], numbers[..]) {
      ("NELEM", [9, a, b, c, d, n]) if n == file.cells.size => file.cells.push([a, b, c, d])
      ("NPOIN", [x, y, n]) if n == file.points.size => file.points.push(Point { x, y })
      ("MARKER_ELEMS", [3, a, b]) if not file.markers.has((a, b)) => file.markers[(a, b)] = tag
      else => panic("it isn't SU2: {line}")
    }
  }

  expect rows == 0 and markers == 0
  file
}

// The number of the file's only point at a place.
fn Exported.point_at(self, place: plane.Vec) -> Int {
  wanted = Point.nearest(place)
  found = @points.filter(point => (point.x - wanted.x).abs() + (point.y - wanted.y).abs() <= 2)
  expect found.size == 1
  @points.find(found[0]) else panic("it was found")
}

// Goes by the file and the design alone, and not by the mesh that the file was written from.
fn expect_true_to(design: Design, grid: Review) {
  var text = ""
  if grid.is_ready() { write(grid, piece => text.add(piece)) }
  file = read_back(text)
  expect file.points == grid.mesh.points
  expect file.cells == grid.mesh.cells.map(cell => cell.map(number => Int(number)))

  // Each point is there once, and is used.
  expect Set.of(file.points).size == file.points.size
  expect Set.of(file.cells.join([])) == Set.of(List.filled_by(file.points.size, at => Int(at)))

  // A cell's side has either another cell across it or a name.
  sides =
    Set.of(file.cells.flat_map(cell => List.filled_by(4, at => (cell[at], cell[(at + 1) % 4]))))
  expect sides.size == 4 * file.cells.size
  expect sides.filter(((a, b)) => not sides.has((b, a))) == Set.of(file.markers.keys())

  // Each edge is divided as it was asked to be, and a shared one has cells on both sides.
  for index, edge in design.layout.edges {
    cells = edge.settings.cells else grid.counts.cells[index] else panic("it's ready")
    numbers =
      design.spacing(edge, cells).fractions.map(at => file.point_at(design.point_on(edge, at)))
    for at in 0..cells {
      (a, b) = (numbers[at], numbers[at + 1])
      expect sides.has((a, b)) and sides.has((b, a)) == edge.is_shared
      name: Text? = if edge.is_shared { none } else { edge.settings.name else "wing" }
      expect file.markers.get((a, b)) == name
    }
  }
}

test "each usual pattern of blocks is ready, and is exported as it was drawn" {
  (model, pattern) = (each(Model.all), each(drawings.patterns))
  design = Drawing { model, pattern }.design()
  grid = Review.of(design)

  // The teardrop has no corner at the bottom of a blunt trailing edge.
  expect grid.is_ready() == not (model is :blunt and pattern is :teardrop)
  if grid.is_ready() { expect_true_to(design, grid) }
}

test "any grid that's ready is exported as it was drawn" (drawing: Drawing) {
  design = drawing.design()
  grid = Review.of(design)
  if grid.is_ready() { expect_true_to(design, grid) }
}

// Returns none if the grid isn't ready.
fn text_at(chord: Chord?, take design: Design) -> Text? {
  design.chord = chord
  grid = Review.of(design)
  if not grid.is_ready() { return none }
  var text = ""
  write(grid, piece => text.add(piece))
  text
}

// Goes by the two files alone.
fn expect_scaled(in_chords: Str, in_meters: Str, chord: Chord) {
  (plain, scaled) = (read_back(in_chords), read_back(in_meters))
  expect (scaled.cells, scaled.markers) == (plain.cells, plain.markers)
  expect in_meters.lines().size == in_chords.lines().size
  for number, point in plain.points {
    expect F64(scaled.points[number].x).is_near(F64(point.x) * chord, 0.501)
    expect F64(scaled.points[number].y).is_near(F64(point.y) * chord, 0.501)
  }

  // A solver finds each point once, and no cell that's inside out.
  expect Set.of(scaled.points).size == plain.points.size
  for cell in scaled.cells {
    corners = cell.map(number => scaled.points[number])
    for at in 0..4 {
      expect exact.turn(corners[at], corners[(at + 1) % 4], corners[(at + 2) % 4]) > 0
    }
  }
}

test "each usual pattern of blocks is exported in meters, at any scale" {
  design = Drawing { model: each(Model.all), pattern: each(drawings.patterns) }.design()
  in_chords = text_at(none, design) else return
  for chord in [0.001, 0.1524, 100.0] {
    expect_scaled(in_chords, text_at(chord, design) else panic("it's ready"), chord)
  }

  expect text_at(1.0, design) == in_chords
}

test "any export in meters is the one in chords, scaled, and is still a sound grid" (
  drawing: Drawing,
  any_chord: Chord,
) {
  design = drawing.design()
  for chord in [0.001, any_chord] {
    in_meters = text_at(chord, design) else continue
    expect_scaled(text_at(none, design) else panic("it's ready in chords too"), in_meters, chord)
  }
}
