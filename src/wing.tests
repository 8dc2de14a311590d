import ./outline_file
import ./plane { distance }

fn wedge() -> Section { outline_file.parse("1 0.1\n0 0\n1 -0.1") }

test "the landmarks are the nose and each corner of the trailing edge" {
  sharp = Wing(:naca("0012"), 0.0)
  expect sharp.landmarks().map(place => sharp.point_at(place)) == [vec(1.0, 0.0), vec(0.0, 0.0)]

  blunt = Wing(wedge(), 0.0)
  expect blunt.landmarks().map(place => blunt.point_at(place))
    == [vec(1.0, 0.1), vec(1.0, -0.1), vec(0.0, 0.0)]
}

fn tails_of(section: Section) -> List<Vec> {
  model = Wing(section, 0.0)
  model.tails.map(tail => model.point_at(tail))
}

test "a file's ends are corners even if the trailing edge between them slants" {
  slanting = outline_file.parse("1 0.002\n0.3 0.06\n0 0\n0.3 -0.06\n0.995 -0.002")
  expect tails_of(slanting) == [vec(1.0, 0.002), vec(0.995, -0.002)]
}

test "a rounded trailing edge is where its file begins" {
  circle = List.filled_by(each(36, 37), at => {
    vec(0.5, 0.0) + plane.rotated(vec(0.5, 0.0), (10.0 * F64(at)).to_radians())
  })

  expect tails_of(outline_file.parse(circle.map(point => "{point.x} {point.y}").join("\n")))
    == [vec(1.0, 0.0)]
}

test "rounding in a file's last digit makes no corners" {
  upper = "1 0.0013\n0.9999 0.0013\n0.9998 0.0014\n0.9997 0.0014\n0.3 0.06"
  expect tails_of(outline_file.parse("{upper}\n0 0\n0.3 -0.06\n1 -0.0013")).size == 2
}

test "a NACA section of any usual thickness has one trailing edge" (digits: u16) {
  code = section.NacaCode.of((Int(digits) % 100 * 100 + Int(digits) / 100 % 40 + 1).zero_pad(4))
  expect Wing(:naca(code else "9940"), 0.0).tails == [0.0]
}

test "a positive angle raises the nose, and its station stays the same" {
  (level, raised) = (Wing(wedge(), 0.0), Wing(wedge(), 90.0))
  expect distance(raised.point_at(level.nose), vec(0.25, 0.25)) < 1e-12
  expect raised.landmarks() == level.landmarks()
}

test "the nearest place to a point on the outline is that point" (place: Station, angle: Angle) {
  model = Wing(:naca("4415"), angle)
  point = model.point_at(place)
  expect distance(model.point_at(model.nearest(point)), point) < 1e-9
}

test "the core is inside the wing, however it's curved or turned" (angle: Angle) {
  model = Wing(each(wedge(), :naca("0012"), :naca("9401"), :naca("9940")), angle)
  expect plane.crossings(model.outline, model.core) % 2 == 1
  expect plane.distance_to_path(model.outline, model.core) > 0.004
}

test "going clockwise can pass the trailing edge" {
  model = Wing(wedge(), 0.0)
  expect model.points_passed(0.1, 0.3) == [vec(1.0, 0.1), vec(1.0, -0.1)]
}

expect station(-1e-30) == 0.0 and station(-0.25) == 0.75 and station(1.0) == 0.0
