// The cursor, and what it points at.
import ./camera { Viewport, row_height }
import ./design { Design }
import ./layout { FreePoint, Place }
import ./plane { Vec, distance, vec }

// In columns. No point is further than this from somewhere that the arrow keys can reach.
const corner_reach = 2.3
const outline_reach = 2.0

// In chords, for a cursor that was sent to an exact place.
const exact_reach = 1e-8

pub data Cursor {
  at: FreePoint,
  // Whether it was sent here, and not steered. Then it doesn't snap to things that are merely near.
  is_exact: Bool = false,
  // An edge that it was sent to, which may lie on top of another.
  edge: Size? = none,
}

// An arc can bulge out of the cursor's range, and then it goes as near as it can.
pub fn Cursor.sent_to(point: Vec, edge: Size? = none) -> Cursor {
  limit = vec(plane.max_coordinate, plane.max_coordinate)
  Cursor { at: point.max(-limit).min(limit), is_exact: true, edge }
}

// Moves by whole steps to the right and up. The steps are round numbers, so that corners line up.
pub fn Cursor.steered(self, right: Int, up: Int, viewport: Viewport) -> Cursor? {
  x = stepped(@at.x, right, round_step(viewport.column_width))
  y = stepped(@at.y, up, round_step(viewport.column_width * row_height))
  Cursor { at: try FreePoint.of(vec(x, y)) }
}

fn stepped(from: F64, steps: Int, step: F64) -> F64 {
  if steps == 0 { return from }

  // Adding zero turns a negative zero into a plain one.
  (((from / step).round() + F64(steps)) * step).round_to(12) + 0.0
}

// The smallest round number that's at least this long.
fn round_step(length: F64) -> F64 {
  power = 10.0.pow(length.log10().floor())
  power * ([1.0, 2.0, 2.5, 5.0].first_where(multiple => power * multiple >= length) else 10.0)
}

// The corners, and the wing's landmarks that have no corner yet.
fn stops(design: Design) -> List<Place> {
  var places = copy design.layout.corners
  for station in design.wing.value.landmarks() { places.push_unique(:on_wing(station)) }
  places
}

// Where a corner would go if it were put down here. That's a corner or a landmark if one is near,
// or else the outline if that's near. A corner that's being moved doesn't attract itself.
pub fn Cursor.target(self, design: Design, viewport: Viewport, moving: Size? = none) -> Place {
  var candidates = stops(design)
  if moving is some(corner) and not is_landmark(design, candidates[corner]) {
    _ = candidates.remove(corner)
  }

  if candidates.min_by(place => distance(design.position(place), @at)) is some(stop)
      and @reaches(design.position(stop), corner_reach, viewport) {
    return stop
  }

  on_wing = Place.on_wing(design.wing.value.nearest(@at))
  if @reaches(design.position(on_wing), outline_reach, viewport) { on_wing } else { :free(@at) }
}

fn is_landmark(design: Design, place: Place) -> Bool {
  place is :on_wing(station) and design.wing.value.landmarks().has(station)
}

fn Cursor.reaches(self, point: Vec, columns: F64, viewport: Viewport) -> Bool {
  distance(point, @at) <= if @is_exact { exact_reach } else { columns * viewport.column_width }
}

pub fn Cursor.selected_edge(self, design: Design) -> Size? { @edge else design.nearest_edge(@at) }

pub fn Cursor.nearest_corner(self, design: Design) -> Size? {
  design.layout.corners.find_min_by(place => distance(design.position(place), @at))
}

// Goes to the nearest corner or landmark, or if it's on one, `steps` further through them.
pub fn Cursor.at_next_stop(self, design: Design, steps: Int) -> Cursor? {
  var points = List<Vec>()
  for place in stops(design) { points.push_unique(design.position(place)) }
  nearest = try points.find_min_by(point => distance(point, @at))
  next = if points[nearest] == @at { (nearest + steps).floor_mod(points.size) } else { nearest }
  Cursor.sent_to(points[next])
}

pub fn Cursor.on_edge(design: Design, edge: Size) -> Cursor {
  Cursor.sent_to(design.point_on(design.layout.edges[edge], 0.5), edge)
}

pub fn Cursor.at_next_edge(self, design: Design, steps: Int) -> Cursor? {
  Cursor.on_edge(design, ((try @selected_edge(design)) + steps).floor_mod(design.layout.edges.size))
}
