// Which part of the plane is on the screen.
import ./plane { Bounds, Vec, vec }

// A terminal's characters are about twice as tall as they're wide.
pub const row_height = 2.0

// How much room is left around what the camera is fitted to.
const margin = 1.12

const min_span = 1e-7
const max_span = 4.0 * plane.max_coordinate

// At least `span` is in view around `center`, whatever the terminal's size.
pub data Camera { center: Vec, span: Vec }

pub fn Camera.fitted(bounds: Bounds) -> Camera {
  Camera { center: bounds.center(), span: bounds.size() * margin }
}

// Zooms by a factor, with `anchor` staying where it is on the screen. It stops where there'd be
// nothing more to see.
pub fn Camera.zoom(edit self, factor: F64, anchor: Vec) {
  width = @span.max_abs_component() / factor
  if (factor > 1.0 and width < min_span) or (factor < 1.0 and width > max_span) { return }
  @span = @span / factor
  @center = anchor + (@center - anchor) / factor
}

// Pans as little as it takes to have a point in view, clear of the screen's border.
pub fn Camera.follow(edit self, point: Vec, viewport: Viewport) {
  reach = viewport.half_size() * 0.9
  @center = @center.max(point - reach).min(point + reach)
}

// What a camera shows in a given number of columns and rows.
pub data Viewport { center: Vec, column_width: F64, columns: Size, rows: Size }

pub fn Camera.viewport(self, columns: Size, rows: Size) -> Viewport {
  across = @span.x / F64(max(columns, 1))
  down = @span.y / (row_height * F64(max(rows, 1)))
  Viewport { center: @center, column_width: max(across, down), columns, rows }
}

fn Viewport.half_size(self) -> Vec {
  vec(F64(@columns), F64(@rows) * row_height) * (@column_width / 2.0)
}

// Returns where a point is, in columns and rows from the top left.
pub fn Viewport.locate(self, point: Vec) -> Vec {
  offset = (point - @center) / @column_width
  vec(F64(@columns) / 2.0 + offset.x, F64(@rows) / 2.0 - offset.y / row_height)
}

// Returns the column and the row at a location, or none if it's out of view.
pub fn Viewport.character_at(self, location: Vec) -> (Size, Size)? {
  if not (0.0 <= location.x < F64(@columns) and 0.0 <= location.y < F64(@rows)) { return none }
  (location.x.to_int_clamped(0, @columns), location.y.to_int_clamped(0, @rows))
}

// Whether any part of a box is in view.
pub fn Viewport.overlaps(self, box: Bounds) -> Bool {
  (outside, reach) = ((box.low - @center).max(@center - box.high), @half_size())
  outside.x <= reach.x and outside.y <= reach.y
}

test "what the camera is fitted to is in view" (columns: u8, rows: u8) {
  corners = [vec(-1.0, 2.0), vec(5.0, 3.0)]
  viewport = Camera.fitted(Bounds.around(corners)).viewport(Int(columns) + 1, Int(rows) + 1)
  for corner in corners {
    at = viewport.locate(corner)
    expect 0.0 < at.x < F64(viewport.columns) and 0.0 < at.y < F64(viewport.rows)
  }
}

test "zooming keeps its anchor still, and comes to an end" {
  var camera = Camera { center: vec(0.0, 0.0), span: vec(8.0, 4.0) }
  anchor = vec(2.0, 1.0)
  before = camera.viewport(80, 20).locate(anchor)
  factor = each(2.0, 0.5)
  for _ in 0..2000 { camera.zoom(factor, anchor) }
  expect plane.distance(camera.viewport(80, 20).locate(anchor), before) < 1e-3
}

test "the camera follows a point only when it nears the border" {
  var camera = Camera { center: vec(0.0, 0.0), span: vec(10.0, 10.0) }
  camera.follow(vec(4.0, -20.0), camera.viewport(40, 20))
  expect camera.center == vec(0.0, -15.5)
}
