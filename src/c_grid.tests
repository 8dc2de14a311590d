import ./design { Design }
import ./exact
import ./outline_file
import ./review { Review }
import ./section { Section }

fn reviewed(section: Section, angle: wing.Angle) -> Review {
  Review.of(Design(section, angle, around(Wing(section, angle))))
}

test "the C-grid is ready for common sections and angles" {
  result =
    reviewed(:naca(each("0006", "0012", "2412", "4421", "6409")), each(-10.0, 0.0, 4.0, 16.0))
  expect result.is_ready() and result.quality.badly_skewed == 0
  expect result.mesh.cells.size == 2 * 24 * (16 + 24 + 24)
  expect result.boundaries.map(boundary => boundary.name)
    == ["wing", "inlet", "top", "outlet", "bottom"]
}

test "a blunt trailing edge gets a block of its own" {
  section =
    outline_file.parse("1 0.002\n0.3 0.06\n0.05 0.035\n0 0\n0.05 -0.03\n0.3 -0.05\n1 -0.002")
  result = reviewed(section, each(0.0, 8.0))
  expect result.is_ready() and result.mesh.patches.size == 7
}

// Some of NACA 2412's published ordinates.
const naca_2412 = """
  1.0000     0.0013
  0.9500     0.0114
  0.9000     0.0208
  0.8000     0.0375
  0.6000     0.0636
  0.4000     0.0780
  0.2500     0.0767
  0.1000     0.0563
  0.0500     0.0413
  0.0125     0.0215
  0.0000     0.0000
  0.0125     -.0165
  0.0500     -.0301
  0.1000     -.0375
  0.2500     -.0422
  0.4000     -.0380
  0.6000     -.0276
  0.8000     -.0150
  0.9000     -.0082
  0.9500     -.0048
  1.0000     -.0013
  """

test "a blunt trailing edge keeps both corners, even if its file closes the outline" {
  text = each(naca_2412, "{naca_2412}\n1 0.0013", "1 0\n{naca_2412}\n1 0")
  result = reviewed(outline_file.parse(text), 0.0)
  expect result.is_ready()
  expect result.mesh.points.has(exact.Point.nearest(vec(1.0, each(0.0013, -0.0013))))
}
