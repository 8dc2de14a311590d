// Writes a grid in the SU2 solver's format, which numbers points and cells from 0.
import ./exact { Coordinate }
import ./review { Review }

pub const first_word = "NDIME="

// The format's codes for the kinds of element.
const line_code = 3
const quadrilateral_code = 9

pub fn write<E>(grid: Review, add: fn(Str) fails E) {
  proved require grid.is_ready()

  add("{first_word} 2\nNELEM= {grid.mesh.cells.size}\n")
  for number, [a, b, c, d] in grid.mesh.cells {
    add("{quadrilateral_code} {a} {b} {c} {d} {number}\n")
  }

  points = grid.exported_points()
  add("NPOIN= {points.size}\n")
  for number, point in points { add("{decimal(point.x)} {decimal(point.y)} {number}\n") }

  add("NMARK= {grid.boundaries.size}\n")
  for boundary in grid.boundaries {
    add("MARKER_TAG= {boundary.name}\nMARKER_ELEMS= {boundary.links.size}\n")
    for link in boundary.links { add("{line_code} {link.from} {link.to}\n") }
  }
}

// Every digit is written, so the file has just the points that were checked. A meter has as
// many units as a chord.
fn decimal(units: Coordinate) -> Text {
  sign = if units < 0 { "-" } else { "" }
  (whole, part) = (units.abs() / exact.units_per_chord, units.abs() % exact.units_per_chord)
  "{sign}{whole}.{part.zero_pad(exact.decimal_places)}"
}
