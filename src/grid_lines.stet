// The lines that cross a block, and a box round each piece of them.
//
// A line's nodes can be bunched anywhere along any curve, so a few of them don't show where the
// rest go. The boxes of long pieces are found once for each grid, and the picture goes by those.
import ./mesh { Mesh, Patch }
import ./plane { Bounds, Vec, vec }

// In cells. A piece that's no longer than this is measured each time, and has no box kept.
const max_measured = 16

// The lines that cross a block in one direction. Its own sides count as line 0 and the last line,
// and have no boxes.
pub type Lines { patch: Patch, is_upright: Bool, boxes: List<Bounds> = [] }

// The part of any of those lines between two nodes. The whole is piece 0, and halves are numbered
// as in a heap.
pub type Piece { pub readonly from: Size, pub readonly to: Size, number: Size }

pub fn Piece.halves(self) -> (Piece, Piece) {
  middle = (@from + @to) / 2
  (
    Piece { from: @from, to: middle, number: 2 * @number + 1 },
    Piece { from: middle, to: @to, number: 2 * @number + 2 },
  )
}

fn Piece.is_long(self) -> Bool { @to - @from > max_measured }

pub fn of(mesh: Mesh) -> List<Lines> {
  mesh.patches.flat_map(patch => [true, false].map(is_upright => {
    var lines = Lines { patch, is_upright }
    lines.keep_boxes(mesh, lines.whole())
    lines
  }))
}

// This takes one piece of every line at a time, since their nodes are close together in memory.
fn Lines.keep_boxes(edit self, mesh: Mesh, piece: Piece) {
  if not piece.is_long() { return }

  // A second half is never the shorter, so going that way first starts with the long piece that has
  // the highest number. The list then grows just once, and isn't copied as it fills.
  (first, second) = piece.halves()
  @keep_boxes(mesh, second)
  @keep_boxes(mesh, first)

  @boxes.grow_to(@slot(@last_line(), piece), Bounds.at(vec(0.0, 0.0)))
  for line in 1..@last_line() {
    @boxes[@slot(line, piece)] = @box(mesh, line, first).joined(@box(mesh, line, second))
  }
}

fn Lines.slot(self, line: Size, piece: Piece) -> Size {
  piece.number * (@last_line() - 1) + line - 1
}

// The smallest box that has all of this piece of a line in it.
pub fn Lines.box(self, mesh: Mesh, line: Size, piece: Piece) -> Bounds {
  if piece.is_long() { return @boxes[@slot(line, piece)] }
  var box = Bounds.at(@node(mesh, line, piece.to))
  for at in piece.from..piece.to { box = box.joined(Bounds.at(@node(mesh, line, at))) }
  box
}

pub fn Lines.whole(self) -> Piece {
  Piece { from: 0, to: if @is_upright { @patch.up } else { @patch.across }, number: 0 }
}

pub fn Lines.last_line(self) -> Size {
  if @is_upright { @patch.across } else { @patch.up }
}

// Unless this is inlined, finding a large grid's boxes takes a fifth longer.
pub inline fn Lines.node(self, mesh: Mesh, line: Size, at: Size) -> Vec {
  if @is_upright { mesh.node(@patch, line, at) } else { mesh.node(@patch, at, line) }
}
