// Reads a wing section from the two usual kinds of coordinate file. Both have a title, and then an
// x and a y on each line. Selig's go round from the trailing edge. Lednicer's begin with two
// counts, and then list each surface from the nose.
import ./exact { Point }
import ./plane { Bounds, Vec, vec }
import ./section { Listing, Outline, OutlineFault, Section }

pub type BadOutline = bad_line(Int) | fault(OutlineFault)

pub BadOutline is Shown {
  fn text(self) -> LogLine {
    match self {
      :bad_line(number) => "line {number} isn't two numbers"
      :fault(fault) => fault.message
    }
  }
}

pub fn parse(text: Str) -> Section { parse_with(text, centered) }

// Whether a section came from this file before noses were centered. Saved designs still have these.
pub fn gave_uncentered(text: Str, saved: Section) -> Bool {
  (parse_with(text, from_foremost) catch _ { return false }) == saved
}

fn parse_with(text: Str, place: fn([Vec]) -> List<Vec>?) -> Section {
  var name: Text? = none, rows = List<Vec>()
  for index, line in text.trim_prefix("\u{feff}").lines() {
    if line.is_blank() or line.trim().starts_with("#") { continue }
    if plane.parse_pair(line) is some(row) {
      rows.push(row)
    } else if name is none and rows.is_empty() {
      name = line.trim()
    } else {
      fail BadOutline.bad_line(index + 1)
    }
  }

  if rows.size < 3 { fail BadOutline.fault(:too_few_points) }

  // A Selig file's first point can happen to look like Lednicer's counts.
  points = as_outline(place(from_lednicer(rows) else rows)) catch e {
    as_outline(place(rows)) catch _ { fail e }
  }

  :listed(Listing { name: name else "Wing section", points })
}

fn as_outline(take placed: List<Vec>?) -> Outline {
  var points = placed else fail BadOutline.fault(:out_of_range)
  points.dedup()
  if plane.signed_area(points) < 0.0 { points.reverse() }
  if section.outline_fault(points) is some(fault) { fail BadOutline.fault(fault) }
  points
}

// Returns the points in Selig's order, or none if the first row doesn't count the others.
fn from_lednicer(rows: [Vec]) -> List<Vec>? {
  counts = try rows.first()
  upper = try counts.x.to_int(2, max(rows.size, 2))
  if counts != vec(F64(upper), F64(rows.size - 1 - upper)) or counts.y < 2.0 { return none }
  rows[1..1 + upper].reversed() + rows[1 + upper..]
}

// If neighbors tie for furthest forward, the nose is midway between the highest and the lowest, and
// gets a point of its own. A wing with two noses is placed by the first of them.
fn centered(points: [Vec]) -> List<Vec>? {
  uncentered = try from_foremost(points)
  first = try uncentered.find_where(point => point.x == 0.0)
  last = try uncentered.find_last_where(point => point.x == 0.0)
  if uncentered[first..=last].any(point => point.x != 0.0) { return uncentered }

  front = Bounds.around(points[first..=last])
  var placed = try one_chord_long(points, nose: vec(front.low.x, front.center().y))
  before_nose = placed[first..=last].count(point => point.y * placed[first].y > 0.0)
  placed.insert(first + before_nose, vec(0.0, 0.0))
  placed
}

fn from_foremost(points: [Vec]) -> List<Vec>? {
  one_chord_long(points, nose: try points.min_by(point => point.x))
}

// Puts the nose at the origin and the tail at x = 1. The points are rounded as a grid's are, so two
// that a grid couldn't tell apart become equal.
fn one_chord_long(points: [Vec], nose: Vec) -> List<Vec>? {
  chord = Bounds.around(points).size().x
  scaled = points.map(point => (point - nose) / chord)
  if not scaled.all(plane.is_in_range) { return none }
  scaled.map(point => Point.nearest(point).place())
}
