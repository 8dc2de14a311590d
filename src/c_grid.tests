import ./design { Design }
import ./outline_file
import ./review { Review }
import ./section { Section }

fn reviewed(section: Section, angle: wing.Angle) -> Review {
  Review.of(Design(section, angle, around(Wing(section, angle))))
}

test "the C-grid is ready for common sections and angles" {
  result =
    reviewed(:naca(each("0006", "0012", "2412", "4421", "6409")), each(-10.0, 0.0, 4.0, 16.0))
  expect result.is_ready() and result.quality.badly_skewed == 0
  expect result.mesh.cells.size == 2 * 24 * (16 + 24 + 24)
  expect result.boundaries.map(boundary => boundary.name)
    == ["wing", "inlet", "top", "outlet", "bottom"]
}

test "a blunt trailing edge gets a block of its own" {
  section =
    outline_file.parse("1 0.002\n0.3 0.06\n0.05 0.035\n0 0\n0.05 -0.03\n0.3 -0.05\n1 -0.002")
  result = reviewed(section, each(0.0, 8.0))
  expect result.is_ready() and result.mesh.patches.size == 7
}
