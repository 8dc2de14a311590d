// Fills each block with cells.
//
// Every corner is numbered first, then the points along each edge, and then those inside each
// block. A block makes no points on its own sides, but takes them from its edges, so two blocks
// can't disagree about an edge that they share.
import ./counts { Counts }
import ./design { Design }
import ./exact { Link, Point }
import ./four
import ./layout { Block, Cells, Edge, Layout }
import ./plane { Vec }

// The numbers of a cell's four points, counterclockwise.
pub type Cell = [Size; 4]

// Where a block's cells are in the mesh: `up` rows of `across` each, from its first corner.
pub data Patch { block: Size, first_cell: Size, across: Cells, up: Cells }

pub data Mesh {
  points: List<Point> = [],
  cells: List<Cell> = [],
  // For each edge, its points' numbers from start to end. An edge in a conflict has none.
  edge_points: List<List<Size>> = [],
  // One for each block that has no edge in a conflict.
  patches: List<Patch> = [],
}

// A point on an edge, and the fraction of the edge's length that comes before it.
data Knot { number: Size, place: Vec, fraction: F64 }

// How many cells the grid has, counting a single one for each edge that's in a conflict.
pub fn cell_count(layout: Layout, counts: Counts) -> i128 {
  layout.blocks.sum(block => {
    across = counts.cells[block.sides[0].edge] else 1
    up = counts.cells[block.sides[1].edge] else 1
    i128(across * up)
  })
}

pub fn fill(design: Design, counts: Counts) -> Mesh {
  var mesh = Mesh { points: design.layout.corners.map(at => Point.nearest(design.position(at))) }
  var knots = List<List<Knot>>()
  for index, edge in design.layout.edges {
    knots.push(
      if counts.cells[index] is some(cells) { mesh.divide(design, edge, cells) } else { [] }
    )
  }

  mesh.edge_points = knots.map(along => along.map(knot => knot.number))
  for index, block in design.layout.blocks {
    if block.sides.all(side => not knots[side.edge].is_empty()) {
      mesh.fill_block(index, Rim.of(block, knots))
    }
  }

  mesh
}

fn Mesh.add_point(edit self, place: Vec) -> Size {
  @points.push(Point.nearest(place))
  @points.size - 1
}

fn Mesh.divide(edit self, design: Design, edge: Edge, cells: Cells) -> List<Knot> {
  var knots = List<Knot>()
  for at, fraction in edge.settings.bunching.fractions(cells) {
    place = design.point_on(edge, fraction)
    number = if at == 0 { edge.from } else if at == cells { edge.to } else { @add_point(place) }
    knots.push(Knot { number, place, fraction })
  }

  knots
}

// A block's sides, seen with its first corner at the bottom left. The bottom and the top run to the
// right, and the other two run up.
data Rim { bottom: List<Knot>, right: List<Knot>, top: List<Knot>, left: List<Knot> }

fn Rim.of(block: Block, knots: [List<Knot>]) -> Rim {
  [bottom, right, top, left] = block.sides
  Rim {
    bottom: in_order(knots[bottom.edge], is_backward: bottom.is_reversed),
    right: in_order(knots[right.edge], is_backward: right.is_reversed),
    top: in_order(knots[top.edge], is_backward: not top.is_reversed),
    left: in_order(knots[left.edge], is_backward: not left.is_reversed),
  }
}

fn in_order(knots: [Knot], is_backward: Bool) -> List<Knot> {
  if not is_backward { return knots }
  knots.reversed().map(knot => Knot { ..knot, fraction: 1.0 - knot.fraction })
}

// Transfinite interpolation, with Soni's blending, which carries each side's bunching inward.
fn Rim.inner_place(self, column: Size, row: Size) -> Vec {
  (bottom, top, left, right) = (@bottom[column], @top[column], @left[row], @right[row])
  (lean, tilt) = (top.fraction - bottom.fraction, right.fraction - left.fraction)
  across = (bottom.fraction + left.fraction * lean) / (1.0 - lean * tilt)
  up = (left.fraction + bottom.fraction * tilt) / (1.0 - lean * tilt)

  last = @bottom.size - 1
  low = @bottom[0].place.mix(@bottom[last].place, across)
  high = @top[0].place.mix(@top[last].place, across)
  bottom.place.mix(top.place, up) + left.place.mix(right.place, across) - low.mix(high, up)
}

fn Mesh.fill_block(edit self, block: Size, rim: Rim) {
  require rim.bottom.size == rim.top.size, rim.left.size == rim.right.size

  (across, up) = (rim.bottom.size - 1, rim.left.size - 1)
  @patches.push(Patch { block, first_cell: @cells.size, across, up })
  var below = rim.bottom.map(knot => knot.number)
  for row in 1..=up {
    above = if row == up { rim.top.map(knot => knot.number) } else { @add_row(rim, row) }
    for at in 0..across {
      @cells.push([below[at], below[at + 1], above[at + 1], above[at]])
    }

    below = above
  }
}

// Adds the inner points of a row, and returns the numbers of all of its points.
fn Mesh.add_row(edit self, rim: Rim, row: Size) -> List<Size> {
  var numbers: List<Size> = [rim.left[row].number]
  for column in 1..rim.bottom.size - 1 { numbers.push(@add_point(rim.inner_place(column, row))) }
  numbers.push(rim.right[row].number)
  numbers
}

// The sides of the cells along an edge, in the edge's direction.
pub fn Mesh.links(self, edge: Size) -> List<Link> {
  numbers = @edge_points[edge]
  List.filled_by(max(numbers.size - 1, 0), at => Link { from: numbers[at], to: numbers[at + 1] })
}

// Where a block's lines cross, counted from its first corner.
pub fn Mesh.node(self, patch: Patch, column: Size, row: Size) -> Vec {
  cell =
    @cells[patch.first_cell + min(row, patch.up - 1) * patch.across + min(column, patch.across - 1)]
  corner = match (column == patch.across, row == patch.up) {
    (false, false) => 0
    (true, false) => 1
    (true, true) => 2
    (false, true) => 3
  }

  @points[cell[corner]].place()
}

pub fn Mesh.center(self, cell: Cell) -> Vec {
  [a, b, c, d] = @places(cell)
  (a + b + c + d) / 4.0
}

pub fn Mesh.places(self, cell: Cell) -> [Vec; 4] {
  four.map(cell, number => @points[number].place())
}
