// A wing section as it stands in the tunnel, and the places along its outline.
import ./nose
import ./plane { Bounds, Vec, vec }
import ./section { Section }

// The angle of attack, in degrees. A positive one raises the nose.
pub type Angle = F64 where -180.0 <= it <= 180.0

// A place on the outline, as the fraction of the way round it, counterclockwise from its first
// point. It stays with the wing when the angle changes.
pub type Station = F64 where 0.0 <= it < 1.0

// The wing turns about its quarter chord.
const pivot = vec(0.25, 0.0)

// The share of the chord in which the trailing edge's corners are looked for.
const tail_length = 0.1

// In degrees, how far the outline has to turn at a corner. Rounding in a file's last digit can make
// turns of 45 between close points. A file's own ends are likely to be corners, so they need less.
const corner_turn = 50.0
const listed_end_turn = 20.0

pub type Wing {
  // The last point is the first again.
  pub readonly outline: List<Vec>,
  // How far round each of those points is, from 0 to 1.
  fractions: List<F64>,
  pub readonly perimeter: F64,
  pub readonly nose: Station,
  // A sharp trailing edge has one corner. A blunt one has several, from the upper to the lower.
  pub readonly tails: List<Station>,
  // A place deep inside, midway between the surfaces at half chord.
  pub readonly core: Vec,
}

pub fn Wing.new(section: Section, angle: Angle) -> Wing {
  var points = section.outline()
  is_open = points.first() != points.last()
  if is_open { points.push(points[0]) }

  // These are measured before the wing is turned, so that the angle can't change their rounding.
  var lengths: List<F64> = [0.0]
  for at in 1..points.size {
    lengths.push(lengths[at - 1] + plane.distance(points[at - 1], points[at]))
  }

  perimeter = lengths[lengths.size - 1]
  fractions = lengths.map(length => length / perimeter)
  nose_station = station(fractions[nose.find(points)])
  Wing {
    outline: points.map(point => turned(point, angle)),
    core: turned(core_of(points), angle),
    nose: nose_station,
    tails: tail_corners(points, is_open)
      .map(at => station(fractions[at]))
      .sorted_by(tail => station(nose_station - tail)),
    fractions,
    perimeter,
  }
}

// Returns the positions of the trailing edge's corners in a closed outline. One that's rounded has
// none, so the first point stands for it.
fn tail_corners(outline: [Vec], was_open: Bool) -> List<Size> {
  (bounds, count) = (Bounds.around(outline), outline.size - 1)
  var corners = List<Size>()
  for at, point in outline[..count] {
    (coming, going) = (point - outline[(at + count - 1) % count], outline[at + 1] - point)
    degrees = coming.cross(going).atan2(coming.dot(going)).to_degrees()
    is_listed_end = at == 0 or (was_open and at == count - 1)
    is_sharp = degrees > if is_listed_end { listed_end_turn } else { corner_turn }
    if is_sharp and bounds.high.x - point.x <= tail_length * bounds.size().x { corners.push(at) }
  }

  if corners.is_empty() { [0] } else { corners }
}

fn turned(point: Vec, angle: Angle) -> Vec {
  pivot + plane.rotated(point - pivot, -angle.to_radians())
}

fn core_of(outline: [Vec]) -> Vec {
  x = Bounds.around(outline).center().x
  var heights = List<F64>()
  for end in 1..outline.size {
    (from, to) = (outline[end - 1], outline[end])
    if (from.x <= x) != (to.x <= x) { heights.push(from.mix(to, (x - from.x) / (to.x - from.x)).y) }
  }

  // A closed outline crosses its middle at least twice.
  in_order = heights.sorted_by(height => height)
  vec(x, (in_order[0] + in_order[1]) / 2.0)
}

// Returns the station that's this many times round the outline, in either direction.
pub fn station(turns: F64) -> Station {
  fraction = turns - turns.floor()
  if fraction < 1.0 { fraction } else { 0.0 }
}

// The places where a block's corner most often belongs.
pub fn Wing.landmarks(self) -> List<Station> { @tails + [@nose] }

pub fn Wing.point_at(self, place: Station) -> Vec {
  end = @fractions.partition_point(fraction => fraction <= place)
  (before, after) = (@fractions[end - 1], @fractions[end])
  @outline[end - 1].mix(@outline[end], (place - before) / (after - before))
}

pub fn Wing.nearest(self, point: Vec) -> Station {
  (end, along) = plane.nearest_on_path(@outline, point)
  station(@fractions[end - 1] * (1.0 - along) + @fractions[end] * along)
}

// Returns the outline's own points that are passed on the way clockwise from `start`, for `span` of
// the way round.
pub fn Wing.points_passed(self, start: Station, span: F64) -> List<Vec> {
  var passed = List<(F64, Vec)>()
  for at in 0..@outline.size - 1 {
    gone = station(start - @fractions[at])
    if 0.0 < gone < span { passed.push((gone, @outline[at])) }
  }

  passed.sorted_by(((gone, _)) => gone).map(((_, point)) => point)
}
