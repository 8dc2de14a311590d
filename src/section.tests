import ./plane { Bounds, distance }

test "NACA 0012 is one chord long, and 12% thick" {
  size = Bounds.around(Section.naca("0012").outline()).size()
  expect size.x.is_near(1.0, 1e-9) and size.y.is_near(0.12, 1e-4)
}

test "NACA 2412 passes through the published ordinates" {
  outline = Section.naca("2412").outline()
  published = each(vec(0.1, 0.0563), vec(0.3, 0.0788), vec(0.3, -0.0412), vec(0.6, -0.0276))
  expect outline.any(point => distance(point, published) < 0.002)
}

test "a code needs four digits, some thickness, and a place for its camber" {
  expect NacaCode.of(each("012", "23012", "24x2", "2400", "2012")) is none
}

test "a NACA outline passes the checks on one from a file" (digits: u16) {
  code = NacaCode.of((Int(digits) % 10_000).zero_pad(4)) else "9199"
  expect outline_fault(Section.naca(code).outline()) is none
}

test "an outline is refused if it's clockwise, far too large, or doesn't end at the tail" {
  (top, nose, bottom) = (vec(1.0, 0.1), vec(0.0, 0.0), vec(1.0, -0.1))
  expect outline_fault([top, nose, bottom]) is none
  expect outline_fault([bottom, nose, top]) == :clockwise
  expect outline_fault([top, vec(-2e6, 0.0), bottom]) == :out_of_range
  expect outline_fault([top, nose, vec(0.5, -0.1)]) == :wrong_start
  expect outline_fault([vec(0.5, 0.1), nose, bottom]) == :wrong_start
}
