// Where a wing's nose is.
//
// The rule: the nose is the point that's furthest forward, and a file's outline is placed with it
// at the origin. If neighboring points tie for that, they make a flat front, and the nose is midway
// between the highest and the lowest of them. If points that aren't neighbors tie, the wing has two
// noses, and the first is used.
//
// The exception: a design that was saved before flat fronts were centered keeps its outline, and
// its nose is still the first of the points that tie.
import ./exact { Point }
import ./plane { Bounds, Vec, vec }

const origin = vec(0.0, 0.0)

// In chords. A placed outline's points are rounded to this.
const rounding = 1.0 / F64(exact.units_per_chord)

// Places a file's points by the rule. Returns none if they're then out of range.
pub fn centered(points: [Vec]) -> List<Vec>? {
  // Points tie if they have the same x once they're placed and rounded.
  by_foremost = try uncentered(points)
  first = try by_foremost.find_where(point => point.x == 0.0)
  last = try by_foremost.find_last_where(point => point.x == 0.0)
  has_two_noses = by_foremost[first..=last].any(point => point.x != 0.0)
  if has_two_noses { return by_foremost }

  front = Bounds.around(points[first..=last])
  var placed = try one_chord_long(points, nose: vec(front.low.x, front.center().y))

  // The nose gets a point of its own, where the front crosses y = 0. That's after those of the
  // front's points that are on the side where it starts. If one was there already, it's repeated.
  before_nose = placed[first..=last].count(point => are_on_one_side(point, placed[first]))
  placed.insert(first + before_nose, origin)
  placed
}

// Places a file's points as they are in a design that's the exception.
pub fn uncentered(points: [Vec]) -> List<Vec>? {
  one_chord_long(points, nose: try points.min_by(point => point.x))
}

// Returns the position of the nose among an outline's points. A design's file doesn't say how they
// were placed, so that's told from the points: the rule leaves one at the origin, in the middle of
// the front. Otherwise there are two noses, or the design is the exception.
pub fn find(outline: [Vec]) -> Size {
  first = outline.find_min_by(point => point.x) else panic("an outline has points")
  front = Bounds.around(outline.filter(point => point.x == outline[first].x))
  is_centered = plane.distance(front.center(), origin) < rounding
  if is_centered and outline.find(origin) is some(at) { at } else { first }
}

// Whether both points are above y = 0, or both are below it.
fn are_on_one_side(a: Vec, b: Vec) -> Bool {
  (a.y > 0.0 and b.y > 0.0) or (a.y < 0.0 and b.y < 0.0)
}

// Puts the nose at the origin and the tail at x = 1. The points are rounded as a grid's are, so two
// that a grid couldn't tell apart become equal.
fn one_chord_long(points: [Vec], nose: Vec) -> List<Vec>? {
  chord = Bounds.around(points).size().x
  scaled = points.map(point => (point - nose) / chord)
  if not scaled.all(plane.is_in_range) { return none }
  scaled.map(point => Point.nearest(point).place())
}
