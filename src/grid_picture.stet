// Draws a grid's lines, and colors its bad cells.
import extra/tui { Style }
import ./mesh { Cell, Mesh, Patch }
import ./picture { Picture, Tint }
import ./plane { Vec, distance }
import ./quality { Grade }
import ./review { Review }

// In columns. Lines that are closer than this would run together, so some are left out.
const min_gap = 1.6

// In columns. A piece of a line that's this short is drawn straight.
const max_straight = 2.0

pub table tint_of(grade: Grade) -> Tint {
  :good         => :clear
  :skewed       => :mild
  :badly_skewed => :strong
  :inside_out   => :alarm
}

// These show the worst cells on a terminal that has no color.
pub table mark_of(grade: Grade) -> Str {
  :good or :skewed => ""
  :badly_skewed    => "!"
  :inside_out      => "X"
}

// For a cell in a jump, unless it's skewed.
pub const jump_tint = Tint.cool
pub const jump_mark = "#"

// Returns false if some lines in view were left out.
pub fn draw(edit picture: Picture, grid: Review) -> Bool {
  var is_whole = true
  for patch in grid.mesh.patches {
    for is_upright in [true, false] {
      lines = Lines { mesh: grid.mesh, patch, is_upright }
      for line in 1..lines.last_line() {
        if not lines.draw(edit picture, line, 0, lines.last_node()) { is_whole = false }
      }
    }
  }

  for at in grid.jumps.marked {
    if grid.quality.grades[at] is :good {
      highlight(edit picture, grid.mesh, grid.mesh.cells[at], jump_tint, jump_mark)
    }
  }

  for grade in [Grade.skewed, :badly_skewed, :inside_out] {
    for at, cell in grid.mesh.cells {
      if grid.quality.grades[at] != grade { continue }
      highlight(edit picture, grid.mesh, cell, tint_of(grade), mark_of(grade))
    }
  }

  is_whole
}

fn highlight(edit picture: Picture, mesh: Mesh, cell: Cell, tint: Tint, mark: Str) {
  picture.shade(mesh.places(cell), tint)
  picture.write(mesh.center(cell), mark, Style { color: :white, bold: true })
}

// The lines that cross a block in one direction.
type Lines { mesh: read Mesh, patch: Patch, is_upright: Bool }

fn Lines.last_line(self) -> Size {
  if @is_upright { @patch.across } else { @patch.up }
}

fn Lines.last_node(self) -> Size {
  if @is_upright { @patch.up } else { @patch.across }
}

fn Lines.node(self, line: Size, at: Size) -> Vec {
  if @is_upright { @mesh.node(@patch, line, at) } else { @mesh.node(@patch, at, line) }
}

// Draws a line between two of its nodes. It's halved until each piece is short or out of view, so
// the work depends on the screen's size more than on the grid's.
fn Lines.draw(self, edit picture: Picture, line: Size, from: Size, to: Size) -> Bool {
  middle = (from + to) / 2
  (start, halfway, end) = (@node(line, from), @node(line, middle), @node(line, to))
  length = distance(start, halfway) + distance(halfway, end)
  if not picture.viewport.is_near(halfway, length) { return true }

  column_width = picture.viewport.column_width
  if to - from > 1 and length > max_straight * column_width {
    is_first_whole = @draw(edit picture, line, from, middle)
    return @draw(edit picture, line, middle, to) and is_first_whole
  }

  has_room = max(@room(line, from), @room(line, to)) >= min_gap * column_width
  if has_room { picture.line(start, end, :grid_line) }
  has_room
}

// The distance to the nearest line that outlasts this one as the view shrinks. Odd lines go first,
// then every other of the rest, and so on. They're counted from the nearer side of the block, so
// that its neighbor leaves out the same ones whichever way round it was drawn.
fn Lines.room(self, line: Size, at: Size) -> F64 {
  rank = min(line, @last_line() - line)
  stride = rank & -rank
  here = @node(line, at)
  min(distance(here, @node(line - stride, at)), distance(here, @node(line + stride, at)))
}
