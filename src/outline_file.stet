// Reads a wing section from the two usual kinds of coordinate file. Both have a title, and then an
// x and a y on each line. Selig's go round from the trailing edge. Lednicer's begin with two
// counts, and then list each surface from the nose.
import ./nose
import ./plane { Vec, vec }
import ./section { Listing, Outline, OutlineFault, Section }

pub type BadOutline = bad_line(Int) | fault(OutlineFault)

pub BadOutline is Shown {
  fn text(self) -> LogLine {
    match self {
      :bad_line(number) => "line {number} isn't two numbers"
      :fault(fault) => fault.message
    }
  }
}

pub fn parse(text: Str) -> Section { parse_with(text, nose.centered) }

// Whether a saved design's section came from this file. An older design's may be uncentered, as
// nose.stet explains. That's tried first, since it may be a wing even if the centered one isn't.
pub fn is_source_of(text: Str, saved: Section) -> Bool {
  is_older = (parse_with(text, nose.uncentered) == saved) catch _ { false }
  is_older or parse(text) == saved
}

fn parse_with(text: Str, place: fn([Vec]) -> List<Vec>?) -> Section {
  var name: Text? = none, rows = List<Vec>()
  for index, line in text.trim_prefix("\u{feff}").lines() {
    if line.is_blank() or line.trim().starts_with("#") { continue }
    if plane.parse_pair(line) is some(row) {
      rows.push(row)
    } else if name is none and rows.is_empty() {
      name = line.trim()
    } else {
      fail BadOutline.bad_line(index + 1)
    }
  }

  if rows.size < 3 { fail BadOutline.fault(:too_few_points) }

  // A Selig file's first point can happen to look like Lednicer's counts.
  points = as_outline(place(from_lednicer(rows) else rows)) catch e {
    as_outline(place(rows)) catch _ { fail e }
  }

  :listed(Listing { name: name else "Wing section", points })
}

fn as_outline(take placed: List<Vec>?) -> Outline {
  var points = placed else fail BadOutline.fault(:out_of_range)
  points.dedup()
  if plane.signed_area(points) < 0.0 { points.reverse() }
  if section.outline_fault(points) is some(fault) { fail BadOutline.fault(fault) }
  points
}

// Returns the points in Selig's order, or none if the first row doesn't count the others.
fn from_lednicer(rows: [Vec]) -> List<Vec>? {
  counts = try rows.first()
  upper = try counts.x.to_int(2, max(rows.size, 2))
  if counts != vec(F64(upper), F64(rows.size - 1 - upper)) or counts.y < 2.0 { return none }
  rows[1..1 + upper].reversed() + rows[1 + upper..]
}
