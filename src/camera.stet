// Which part of the plane is on the screen.
import ./plane { Bounds, Vec, vec }

// A terminal's characters are about twice as tall as they're wide.
pub const row_height = 2.0

// How much room is left around what the camera is fitted to.
const margin = 1.12

// At least `span` is in view around `center`, whatever the terminal's size.
pub data Camera { center: Vec, span: Vec }

pub fn Camera.fitted(bounds: Bounds) -> Camera {
  Camera { center: bounds.center(), span: bounds.size() * margin }
}

// What a camera shows in a given number of columns and rows.
pub data Viewport { center: Vec, column_width: F64, columns: Size, rows: Size }

pub fn Camera.viewport(self, columns: Size, rows: Size) -> Viewport {
  across = @span.x / F64(max(columns, 1))
  down = @span.y / (row_height * F64(max(rows, 1)))
  Viewport { center: @center, column_width: max(across, down), columns, rows }
}

// Returns where a point is, in columns and rows from the top left.
pub fn Viewport.locate(self, point: Vec) -> Vec {
  offset = (point - @center) / @column_width
  vec(F64(@columns) / 2.0 + offset.x, F64(@rows) / 2.0 - offset.y / row_height)
}

// Returns the column and the row at a location, or none if it's out of view.
pub fn Viewport.character_at(self, location: Vec) -> (Size, Size)? {
  if not (0.0 <= location.x < F64(@columns) and 0.0 <= location.y < F64(@rows)) { return none }
  (location.x.to_int_clamped(0, @columns), location.y.to_int_clamped(0, @rows))
}

// Whether anything within `radius` of a point could be in view.
pub fn Viewport.is_near(self, point: Vec, radius: F64) -> Bool {
  half = vec(F64(@columns), F64(@rows) * row_height) * (@column_width / 2.0)
  outside = (point - @center).abs() - half
  outside.x <= radius and outside.y <= radius
}

test "what the camera is fitted to is in view" (columns: u8, rows: u8) {
  corners = [vec(-1.0, 2.0), vec(5.0, 3.0)]
  viewport = Camera.fitted(Bounds.around(corners)).viewport(Int(columns) + 1, Int(rows) + 1)
  for corner in corners {
    at = viewport.locate(corner)
    expect 0.0 < at.x < F64(viewport.columns) and 0.0 < at.y < F64(viewport.rows)
  }
}
