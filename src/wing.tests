import ./outline_file
import ./plane { distance }

fn wedge() -> Section { outline_file.parse("1 0.1\n0 0\n1 -0.1") }

test "the landmarks are the nose and each corner of the trailing edge" {
  sharp = Wing(:naca("0012"), 0.0)
  expect sharp.landmarks().map(place => sharp.point_at(place)) == [vec(1.0, 0.0), vec(0.0, 0.0)]

  blunt = Wing(wedge(), 0.0)
  expect blunt.landmarks().map(place => blunt.point_at(place))
    == [vec(1.0, 0.1), vec(1.0, -0.1), vec(0.0, 0.0)]
}

test "a positive angle raises the nose, and its station stays the same" {
  (level, raised) = (Wing(wedge(), 0.0), Wing(wedge(), 90.0))
  expect distance(raised.point_at(level.nose), vec(0.25, 0.25)) < 1e-12
  expect raised.landmarks() == level.landmarks()
}

test "the nearest place to a point on the outline is that point" (place: Station, angle: Angle) {
  model = Wing(:naca("4415"), angle)
  point = model.point_at(place)
  expect distance(model.point_at(model.nearest(point)), point) < 1e-9
}

test "the core is inside the wing, however it's curved or turned" (angle: Angle) {
  model = Wing(each(wedge(), :naca("0012"), :naca("9401"), :naca("9940")), angle)
  expect plane.crossings(model.outline, model.core) % 2 == 1
  expect plane.distance_to_path(model.outline, model.core) > 0.004
}

test "going clockwise can pass the trailing edge" {
  model = Wing(wedge(), 0.0)
  expect model.points_passed(0.1, 0.3) == [vec(1.0, 0.1), vec(1.0, -0.1)]
}

expect station(-1e-30) == 0.0 and station(-0.25) == 0.75 and station(1.0) == 0.0
