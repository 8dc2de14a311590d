// Places in the plane of the wing section. Lengths are in chords, and y points up.
import vectors

pub type Vec = vectors.Vec2<F64>

pub fn vec(x: F64, y: F64) -> Vec { vectors.vec2(x, y) }

// How far from the wing a corner can be. It leaves the exact arithmetic plenty of room.
pub const max_coordinate = 1e6

pub fn is_in_range(point: Vec) -> Bool {
  point.x.abs() <= max_coordinate and point.y.abs() <= max_coordinate
}

// Reads an x and a y, with spaces or a comma between them.
pub fn parse_pair(text: Str) -> Vec? {
  spaced = text.replace(",", " ")
  [x, y] = spaced.words().list() else return none
  pair = vec(try x.to_float(), try y.to_float())
  if pair.is_finite() { pair } else { none }
}

pub fn distance(a: Vec, b: Vec) -> F64 { (a - b).length() }

// Turns a vector counterclockwise.
pub fn rotated(vector: Vec, radians: F64) -> Vec {
  vector.rotate(vec(radians.cos(), radians.sin()))
}

// Finds the place on a path that's nearest to a point. Returns the position of the point that ends
// that segment, and how far along the segment the place is, from 0 to 1.
pub fn nearest_on_path(path: [Vec], point: Vec) -> (Size, F64) {
  require path.size >= 2

  var best: (Size, F64) = (1, 0.0), least = F64.infinity()
  for end in 1..path.size {
    step = path[end] - path[end - 1]
    projected = (point - path[end - 1]).dot(step) / step.length_squared()
    along = if projected > 0.0 { min(projected, 1.0) } else { 0.0 }
    gap = distance(path[end - 1].mix(path[end], along), point)
    if gap < least { (best, least) = ((end, along), gap) }
  }

  best
}

pub fn distance_to_path(path: [Vec], point: Vec) -> F64 {
  (end, along) = nearest_on_path(path, point)
  distance(path[end - 1].mix(path[end], along), point)
}

// How many times a path is crossed on the way to the right from a point. For a closed path, that's
// odd if the point is inside.
pub fn crossings(path: [Vec], point: Vec) -> Int {
  var count = 0
  for end in 1..path.size {
    (from, to) = (path[end - 1], path[end])
    if (from.y <= point.y) == (to.y <= point.y) { continue }
    if from.mix(to, (point.y - from.y) / (to.y - from.y)).x > point.x { count += 1 }
  }

  count
}

// The area of a polygon, which is negative if its corners run clockwise.
pub fn signed_area(corners: [Vec]) -> F64 {
  var doubled = 0.0
  for at in 2..corners.size {
    doubled += (corners[at - 1] - corners[0]).cross(corners[at] - corners[0])
  }

  doubled / 2.0
}

// A rectangle whose sides run along the axes.
pub data Bounds { low: Vec, high: Vec }

pub fn Bounds.at(point: Vec) -> Bounds { Bounds { low: point, high: point } }

pub fn Bounds.around(points: [Vec]) -> Bounds {
  require not points.is_empty()

  var bounds = Bounds.at(points[0])
  for point in points { bounds = bounds.joined(Bounds.at(point)) }
  bounds
}

// The smallest rectangle that has both of these in it.
pub fn Bounds.joined(self, other: Bounds) -> Bounds {
  Bounds { low: @low.min(other.low), high: @high.max(other.high) }
}

pub fn Bounds.center(self) -> Vec { @low.mix(@high, 0.5) }

pub fn Bounds.size(self) -> Vec { @high - @low }

expect distance(rotated(vec(2.0, 0.0), 90.0.to_radians()), vec(0.0, 2.0)) < 1e-12
expect Bounds.around([vec(1.0, 5.0), vec(3.0, -1.0)]).center() == vec(2.0, 2.0)

expect Bounds.at(vec(1.0, 5.0)).joined(Bounds.at(vec(3.0, -1.0)))
  == Bounds { low: vec(1.0, -1.0), high: vec(3.0, 5.0) }

expect parse_pair(" -1.5,\t2e1 ") == vec(-1.5, 20.0)
expect parse_pair(each("1", "1 2 3", "1 y", "nan 1", "1 1e999")) is none
