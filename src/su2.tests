import ./design { Design }
import ./samples { named, row, upright }

test "two blocks are written with their shared points once" {
  var drawn = named(row(2))
  for edge in [0, 4] { drawn.change_edge(edge, settings => settings.cells = 1) }
  drawn.change_edge(upright(drawn, 0), settings => (settings.cells, settings.name) = (2, "inlet"))
  grid = Review.of(Design(:naca("0012"), layout: drawn))
  var text = ""
  if grid.is_ready() { write(grid, piece => text.add(piece)) }
  expect text == """
    NDIME= 2
    NELEM= 4
    9 0 1 6 7 0
    9 7 6 2 3 1
    9 1 4 8 6 2
    9 6 8 5 2 3
    NPOIN= 9
    0.000000000 2.000000000 0
    1.000000000 2.000000000 1
    1.000000000 3.000000000 2
    0.000000000 3.000000000 3
    2.000000000 2.000000000 4
    2.000000000 3.000000000 5
    1.000000000 2.500000000 6
    0.000000000 2.500000000 7
    2.000000000 2.500000000 8
    NMARK= 2
    MARKER_TAG= wall
    MARKER_ELEMS= 6
    3 0 1
    3 2 3
    3 1 4
    3 4 8
    3 8 5
    3 5 2
    MARKER_TAG= inlet
    MARKER_ELEMS= 2
    3 3 7
    3 7 0

    """
}

expect chords(-5) == "-0.000000005" and chords(-1_250_000_000) == "-1.250000000"

test "a coordinate reads back exactly" (units: Coordinate) {
  expect chords(units).replace(".", "").to_int() == units
}
