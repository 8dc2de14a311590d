// Places in the plane of the wing section. Lengths are in chords, and y points up.
import vectors

pub type Vec = vectors.Vec2<F64>

pub fn vec(x: F64, y: F64) -> Vec { vectors.vec2(x, y) }

pub fn distance(a: Vec, b: Vec) -> F64 { (a - b).length() }

// Turns a vector counterclockwise.
pub fn rotated(vector: Vec, radians: F64) -> Vec {
  vector.rotate(vec(radians.cos(), radians.sin()))
}

// A rectangle whose sides run along the axes.
pub data Bounds { low: Vec, high: Vec }

pub fn Bounds.around(points: [Vec]) -> Bounds {
  require not points.is_empty()

  var low = points[0], high = points[0]
  for point in points { (low, high) = (low.min(point), high.max(point)) }
  Bounds { low, high }
}

pub fn Bounds.center(self) -> Vec { @low.mix(@high, 0.5) }

pub fn Bounds.size(self) -> Vec { @high - @low }

expect distance(rotated(vec(2.0, 0.0), 90.0.to_radians()), vec(0.0, 2.0)) < 1e-12
expect Bounds.around([vec(1.0, 5.0), vec(3.0, -1.0)]).center() == vec(2.0, 2.0)
