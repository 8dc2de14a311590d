// Draws a grid's lines, and colors its bad cells.
import extra/tui { Style }
import ./grid_lines { Lines, Piece }
import ./mesh { Cell, Mesh }
import ./picture { Picture, Tint }
import ./plane { distance }
import ./quality { Grade }
import ./review { Review }

// In columns. Lines that are closer than this would run together, so some are left out.
const min_gap = 1.6

// In columns. A piece of a line that's this small is drawn straight.
const max_straight = 2.0

pub table tint_of(grade: Grade) -> Tint {
  :good         => :clear
  :skewed       => :mild
  :badly_skewed => :strong
  :inside_out   => :alarm
}

// These show the worst cells on a terminal that has no color.
pub table mark_of(grade: Grade) -> Str {
  :good or :skewed => ""
  :badly_skewed    => "!"
  :inside_out      => "X"
}

// For a cell in a jump, unless it's skewed.
pub const jump_tint = Tint.cool
pub const jump_mark = "#"

// Returns false if some lines in view were left out.
pub fn draw(edit picture: Picture, grid: Review, all_lines: [Lines]) -> Bool {
  var is_whole = true
  for lines in all_lines {
    for line in 1..lines.last_line() {
      if not draw_piece(edit picture, grid.mesh, lines, line, lines.whole()) { is_whole = false }
    }
  }

  for at in grid.jumps.marked {
    if grid.quality.grades[at] is :good {
      highlight(edit picture, grid.mesh, grid.mesh.cells[at], jump_tint, jump_mark)
    }
  }

  for grade in [Grade.skewed, :badly_skewed, :inside_out] {
    for at, cell in grid.mesh.cells {
      if grid.quality.grades[at] != grade { continue }
      highlight(edit picture, grid.mesh, cell, tint_of(grade), mark_of(grade))
    }
  }

  is_whole
}

fn highlight(edit picture: Picture, mesh: Mesh, cell: Cell, tint: Tint, mark: Str) {
  picture.shade(mesh.places(cell), tint)
  picture.write(mesh.center(cell), mark, Style { color: :white, bold: true })
}

// A line is halved until each piece is small or out of view, so the work depends on the screen's
// size more than on the grid's.
fn draw_piece(edit picture: Picture, mesh: Mesh, lines: Lines, line: Size, piece: Piece) -> Bool {
  box = lines.box(mesh, line, piece)
  if not picture.viewport.overlaps(box) { return true }

  column_width = picture.viewport.column_width
  if piece.to - piece.from > 1 and box.size().length() > max_straight * column_width {
    (first, second) = piece.halves()
    is_first_whole = draw_piece(edit picture, mesh, lines, line, first)
    return draw_piece(edit picture, mesh, lines, line, second) and is_first_whole
  }

  if not has_room(mesh, lines, line, piece, min_gap * column_width) { return false }
  picture.line(lines.node(mesh, line, piece.from), lines.node(mesh, line, piece.to), :grid_line)
  true
}

// Whether a piece gets clear of both the lines that outlast it as the view shrinks. Odd lines go
// first, then every other of the rest, and so on. They're counted from the nearer side of the
// block, so that its neighbor leaves out the same ones whichever way round it was drawn.
fn has_room(mesh: Mesh, lines: Lines, line: Size, piece: Piece, gap: F64) -> Bool {
  rank = min(line, lines.last_line() - line)
  stride = rank & -rank
  [line - stride, line + stride].all(other => [piece.from, piece.to].any(at => {
    distance(lines.node(mesh, line, at), lines.node(mesh, other, at)) >= gap
  }))
}
