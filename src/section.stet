// The shape of a wing section, before it's set at an angle in the tunnel.
import math { pi }
import ./exact { Point }
import ./plane { Vec, vec }

const naca_points_per_surface = 500

// The digits are the camber in hundredths of the chord, its position in tenths, and then two for
// the thickness in hundredths.
pub type NacaCode = Text where is_naca_code(it), "must be a four-digit NACA section, such as 2412"

// An outline runs counterclockwise, from the trailing edge over the top to the nose and back
// underneath. If it doesn't end where it began, a straight line closes it.
pub type Outline = List<Vec> where outline_fault(it) is none, "isn't the outline of a wing"

pub data Listing { name: Text, points: Outline }

pub type Section = naca(NacaCode) | listed(Listing)

pub table OutlineFault | message: LogLine {
  too_few_points       | "it has fewer than three points"
  out_of_range         | "it isn't the size of a wing, one chord long"
  wrong_start          | "it doesn't begin and end at the trailing edge"
  crosses_itself       | "it crosses or touches itself"
  clockwise            | "it runs clockwise"
}

pub fn outline_fault(points: [Vec]) -> OutlineFault? {
  if points.size < 3 { return :too_few_points }
  if not points.all(plane.is_in_range) { return :out_of_range }
  if points[0].x < 0.9 or points[points.size - 1].x < 0.9 { return :wrong_start }

  var corners = points.map(Point.nearest)
  if corners.first() == corners.last() { _ = corners.pop() }
  if exact.find_clash(corners, exact.ring(corners.size)) is not none { return :crosses_itself }
  if plane.signed_area(points) <= 0.0 { return :clockwise }
  none
}

fn is_naca_code(code: Str) -> Bool {
  code.size == 4
    and code.bytes.all(byte => byte.is_digit())
    and not code.ends_with("00")
    and (code[0] == '0' or code[1] != '0')
}

pub fn Section.title(self) -> Text {
  match self {
    :naca(code) => "NACA {code}"
    :listed(listing) => listing.name
  }
}

pub fn Section.outline(self) -> List<Vec> {
  match self {
    :naca(code) => naca_outline(code)
    :listed(listing) => listing.points
  }
}

fn naca_outline(code: NacaCode) -> List<Vec> {
  digits = code.parse_digits(10) else panic("a NACA code is all digits")
  camber = F64(digits / 1000) / 100.0
  crest = F64(digits / 100 % 10) / 10.0
  thickness = F64(digits % 100) / 100.0

  trailing_edge = vec(1.0, 0.0)
  var points: List<Vec> = [trailing_edge]
  for step in 1..2 * naca_points_per_surface {
    // Cosine spacing puts most of the points at the nose and the tail.
    x = (1.0 + (pi * F64(step) / F64(naca_points_per_surface)).cos()) / 2.0
    (height, slope) = mean_line(camber, crest, x)
    offset = vec(-slope, 1.0).normalize_or_zero() * (thickness * half_thickness(x))
    points.push(vec(x, height) + if step < naca_points_per_surface { offset } else { -offset })
  }

  points + [trailing_edge]
}

// Returns the height and the slope of the line that's midway between the two surfaces.
fn mean_line(camber: F64, crest: F64, x: F64) -> (F64, F64) {
  reach = if x < crest { crest } else { 1.0 - crest }
  from_crest = (x - crest) / reach
  (camber * (1.0 - from_crest * from_crest), -2.0 * camber * from_crest / reach)
}

// The last coefficient is the usual change from the report's 0.1015, which closes the trailing
// edge.
fn half_thickness(x: F64) -> F64 {
  5.0 * (0.2969 * x.sqrt() - x * (0.1260 + x * (0.3516 - x * (0.2843 - x * 0.1036))))
}
