// Fills each block with cells.
//
// Every corner is numbered first, then the points along each edge, and then those inside each
// block. A block makes no points on its own sides, but takes them from its edges, so two blocks
// can't disagree about an edge that they share.
import ./counts { Counts, opposite_sides_agree }
import ./design { Design }
import ./exact { Link, Point }
import ./four
import ./lattice { cell_number, cells_along, crossing, divides, has_cell, is_filled, point_along }
import ./layout { Block, Cells, Edge, Layout }
import ./plane { Vec }

// The numbers of a cell's four points, counterclockwise.
pub type Cell = [Size; 4]

// Where a block's cells are in the mesh: `up` rows of `across` each, from its first corner. The
// points inside it are numbered in rows too.
pub data Patch { block: Size, first_cell: Size, first_point: Size, across: Cells, up: Cells }

// The number in the mesh of a block's cell, which is counted from its first corner.
pub fn Patch.cell_at(self, column: Size, row: Size) -> Size { @first_cell + row * @across + column }

// The number that comes after that of its last cell.
pub fn Patch.end(self) -> Size { @cell_at(0, @up) }

pub data Mesh {
  points: List<Point> = [],
  cells: List<Cell> = [],
  // For each edge, its points' numbers from start to end. An edge that's in a conflict, or can't
  // have its sizes, has none.
  edge_points: List<List<Size>> = [],
  // For each edge that has points, the largest ratio of two neighboring cells' lengths along it.
  growths: List<F64?> = [],
  // One for each block whose edges all have points.
  patches: List<Patch> = [],
}

// A point on an edge, and the fraction of the edge's length that comes before it.
data Knot { number: Size, place: Vec, fraction: F64 }

// How many cells the grid has, counting a single one for each edge that's in a conflict.
pub fn cell_count(layout: Layout, counts: Counts) -> i128 {
  layout.blocks.sum(block => {
    across = counts.cells[block.sides[0].edge] else 1
    up = counts.cells[block.sides[1].edge] else 1
    i128(across * up)
  })
}

pub fn fill(design: Design, counts: Counts) -> Mesh {
  spec layout = design.layout

  proved require every block in layout.blocks { opposite_sides_agree(block, counts.cells) }

  // Each edge is divided into the number of cells that it was given, whatever its sizes, or not at
  // all if it can't have them.
  claim result.edge_points.size == layout.edges.size
  claim every at, edge in layout.edges {
    counts.cells.get(at) is some(cells)
      and divides(
        result.edge_points[at],
        edge,
        if design.size_fault(edge, cells) is none { cells } else { none },
      )
  }

  // A block's cells are as many as its edges have, on opposite sides alike, and use their points.
  claim every patch in result.patches {
    layout.blocks.get(patch.block) is some(block)
      and is_filled(result.cells, result.edge_points, block, patch)
  }

  // Only a block on an edge that isn't divided stays empty.
  claim every at, block in layout.blocks {
    (any patch in result.patches { patch.block == at })
      or any side in block.sides { result.edge_points[side.edge].is_empty() }
  }

  // If every edge is divided, every block is filled.
  claim if result.edge_points.all(numbers => not numbers.is_empty()) {
    result.patches.size == layout.blocks.size
      and every at, patch in result.patches { patch.block == at }
  }

  claim lattice.has_nothing_extra(result, layout)

  // On an edge that's divided, the point beside a corner with a size is that far along the edge.
  claim every at, edge in layout.edges {
    result.edge_points[at].is_empty()
      or has_sizes(result.points, result.edge_points[at], design, edge)
  }

  var mesh = Mesh { points: design.layout.corners.map(at => Point.nearest(design.position(at))) }
  var knots = List<List<Knot>>()
  for index, edge in design.layout.edges {
    invariant knots.size == index and mesh.cells.is_empty() and mesh.patches.is_empty()
    invariant every done in 0..index {
      counts.cells.get(done) is some(cells)
        and divides(
          numbers_of(knots[done]),
          layout.edges[done],
          if design.size_fault(layout.edges[done], cells) is none { cells } else { none },
        )
    }

    invariant every done in 0..index {
      knots[done].is_empty()
        or has_sizes(mesh.points, numbers_of(knots[done]), design, layout.edges[done])
    }

    invariant mesh.points.size == layout.corners.size + knots.sum(along => max(along.size - 2, 0))

    if design.size_fault(edge, counts.cells[index]) is none and counts.cells[index] is some(cells) {
      spacing = design.spacing(edge, cells)
      knots.push(mesh.divide(design, edge, cells, spacing.fractions))
      mesh.growths.push(spacing.growth)
    } else {
      knots.push([])
      mesh.growths.push(none)
    }
  }

  mesh.edge_points = knots.map(along => along.map(knot => knot.number))
  spec edge_points = mesh.edge_points
  spec on_edges = mesh.points
  for index, block in design.layout.blocks {
    invariant mesh.edge_points == edge_points and on_edges.is_prefix_of(mesh.points)
    invariant every patch in mesh.patches {
      layout.blocks.get(patch.block) is some(filled)
        and is_filled(mesh.cells, edge_points, filled, patch)
    }

    invariant every at, done in layout.blocks[..index] {
      (any patch in mesh.patches { patch.block == at })
        or any side in done.sides { edge_points[side.edge].is_empty() }
    }

    invariant if edge_points.all(numbers => not numbers.is_empty()) {
      mesh.patches.size == index and every at, patch in mesh.patches { patch.block == at }
    }

    invariant every cell in 0..mesh.cells.size {
      any patch in mesh.patches { lattice.is_in(patch, cell) }
    }

    invariant mesh.cells.size == mesh.patches.sum(patch => patch.across * patch.up)
    invariant mesh.points.size
      == layout.corners.size
        + lattice.points_inside_edges(edge_points)
        + lattice.points_inside_blocks(mesh.patches)

    if block.sides.all(side => not knots[side.edge].is_empty()) {
      mesh.fill_block(index, proof_only(block), Rim.of(block, knots))
    }
  }

  mesh
}

// Whether the points beside an edge's corners are as far along it as its sizes ask.
pub spec fn has_sizes(points: [Point], numbers: [Size], design: Design, edge: Edge) -> Bool {
  (if edge.settings.sizes?.first is some(size) {
    numbers.get(1) is some(number)
      and is_at(points, number, design.point_on(edge, design.share(edge, size)))
  })
    and if edge.settings.sizes?.last is some(size) {
      numbers.get(numbers.size - 2) is some(number)
        and is_at(points, number, design.point_on(edge, 1.0 - design.share(edge, size)))
    }
}

spec fn is_at(points: [Point], number: Size, place: Vec) -> Bool {
  points.get(number) is some(point) and point == Point.nearest(place)
}

spec fn numbers_of(knots: [Knot]) -> [Size] { knots.map(knot => knot.number) }

fn Mesh.add_point(edit self, place: Vec) -> Size {
  @points.push(Point.nearest(place))
  @points.size - 1
}

fn Mesh.divide(
  edit self,
  design: Design,
  edge: Edge,
  cells: Cells,
  fractions: [F64],
) -> List<Knot> {
  proved require fractions.size == cells + 1
  claim divides(numbers_of(result), edge, cells)
  claim @points.size == (old @points).size + cells - 1 and (old @points).is_prefix_of(@points)
  claim every at in 1..cells {
    is_at(@points, result[at].number, design.point_on(edge, fractions[at]))
  }

  claim identical(self, Mesh { ..old self, points: @points })

  var knots = List<Knot>()
  for at, fraction in fractions {
    invariant knots.size == at
      and (at == 0 or knots[0].number == edge.from)
      and (at <= cells or knots[cells].number == edge.to)
    invariant @points.size == (old @points).size + min(max(at, 1), cells) - 1

    place = design.point_on(edge, fraction)
    number = if at == 0 { edge.from } else if at == cells { edge.to } else { @add_point(place) }
    knots.push(Knot { number, place, fraction })
  }

  knots
}

// A block's sides, seen with its first corner at the bottom left. The bottom and the top run to the
// right, and the other two run up.
data Rim { bottom: List<Knot>, right: List<Knot>, top: List<Knot>, left: List<Knot> }

spec fn Rim.is_of(self, block: Block, edge_points: [List<Size>]) -> Bool {
  cells_along(edge_points, block.sides[0]) == @bottom.size - 1
    and cells_along(edge_points, block.sides[1]) == @right.size - 1
    and cells_along(edge_points, block.sides[2]) == @top.size - 1
    and cells_along(edge_points, block.sides[3]) == @left.size - 1
    and (every at, knot in @bottom { knot.number == point_along(edge_points, block.sides[0], at) })
    and (every at, knot in @right { knot.number == point_along(edge_points, block.sides[1], at) })
    and (every at, knot in @top {
      knot.number == point_along(edge_points, block.sides[2], @top.size - 1 - at)
    })
    and (every at, knot in @left {
      knot.number == point_along(edge_points, block.sides[3], @left.size - 1 - at)
    })
}

fn Rim.of(block: Block, knots: [List<Knot>]) -> Rim {
  [bottom, right, top, left] = block.sides
  Rim {
    bottom: in_order(knots[bottom.edge], is_backward: bottom.is_reversed),
    right: in_order(knots[right.edge], is_backward: right.is_reversed),
    top: in_order(knots[top.edge], is_backward: not top.is_reversed),
    left: in_order(knots[left.edge], is_backward: not left.is_reversed),
  }
}

fn in_order(knots: [Knot], is_backward: Bool) -> List<Knot> {
  if not is_backward { return knots }
  knots.reversed().map(knot => Knot { ..knot, fraction: 1.0 - knot.fraction })
}

// Transfinite interpolation, with Soni's blending, which carries each side's bunching inward.
fn Rim.inner_place(self, column: Size, row: Size) -> Vec {
  (bottom, top, left, right) = (@bottom[column], @top[column], @left[row], @right[row])
  (lean, tilt) = (top.fraction - bottom.fraction, right.fraction - left.fraction)
  determinant = 1.0 - lean * tilt

  // Sizes can squeeze all four points into two opposite corners. Both lines are then the diagonal,
  // and the cells around them have collapsed wherever they're taken to cross.
  if determinant == 0.0 { return bottom.place.mix(top.place, 0.5) }
  across = (bottom.fraction + left.fraction * lean) / determinant
  up = (left.fraction + bottom.fraction * tilt) / determinant

  last = @bottom.size - 1
  low = @bottom[0].place.mix(@bottom[last].place, across)
  high = @top[0].place.mix(@top[last].place, across)
  bottom.place.mix(top.place, up) + left.place.mix(right.place, across) - low.mix(high, up)
}

fn Mesh.fill_block(edit self, block: Size, sides: ProofOnly<Block>, rim: Rim) {
  proved require rim.bottom.size == rim.top.size, rim.left.size == rim.right.size
  proved require rim.is_of(sides, @edge_points)
  claim @edge_points == old @edge_points and (old @cells).is_prefix_of(@cells)
  claim (old @points).is_prefix_of(@points)
  claim @patches.last() is some(patch)
    and @patches == old @patches + [patch]
    and patch.block == block
    and patch.first_cell == (old @cells).size
    and is_filled(@cells, @edge_points, sides, patch)
    and @cells.size == (old @cells).size + patch.across * patch.up
    and @points.size == (old @points).size + (patch.across - 1) * (patch.up - 1)

  (across, up) = (rim.bottom.size - 1, rim.left.size - 1)
  patch = Patch { block, first_cell: @cells.size, first_point: @points.size, across, up }
  @patches.push(patch)
  var below = rim.bottom.map(knot => knot.number)
  for row in 1..up + 1 {
    invariant (old @cells).is_prefix_of(@cells) and @cells.size == cell_number(patch, 0, row - 1)
    invariant @points.size == lattice.inner_number(patch, 1, min(row, up))
    invariant every column, number in below {
      number == crossing(@edge_points, sides, patch, column, row - 1)
    }

    invariant every done in 0..row - 1 {
      every column in 0..across { has_cell(@cells, @edge_points, sides, patch, column, done) }
    }

    above = if row == up { rim.top.map(knot => knot.number) } else { @add_row(rim, row) }

    for at in 0..across {
      invariant every column in 0..at {
        has_cell(@cells, @edge_points, sides, patch, column, row - 1)
      }

      @cells.push([below[at], below[at + 1], above[at + 1], above[at]])
    }

    below = above
  }
}

// Adds the inner points of a row, and returns the numbers of all of its points.
fn Mesh.add_row(edit self, rim: Rim, row: Size) -> List<Size> {
  proved require rim.bottom.size >= 2
  claim result.size == rim.bottom.size
  claim result[0] == rim.left[row].number and result[result.size - 1] == rim.right[row].number
  claim every column in 1..result.size - 1 { result[column] == (old @points).size + column - 1 }
  claim @points.size == (old @points).size + result.size - 2 and (old @points).is_prefix_of(@points)
  claim identical(self, Mesh { ..old self, points: @points })

  var numbers: List<Size> = [rim.left[row].number]
  for column in 1..rim.bottom.size - 1 { numbers.push(@add_point(rim.inner_place(column, row))) }
  numbers.push(rim.right[row].number)
  numbers
}

// The sides of the cells along an edge, in the edge's direction.
pub fn Mesh.links(self, edge: Size) -> List<Link> {
  numbers = @edge_points[edge]
  List.filled_by(max(numbers.size - 1, 0), at => Link { from: numbers[at], to: numbers[at + 1] })
}

// Where a block's lines cross, counted from its first corner.
pub fn Mesh.node(self, patch: Patch, column: Size, row: Size) -> Vec {
  // Most are inside the block, and can be had without reading a cell.
  if 0 < column < patch.across and 0 < row < patch.up {
    return @points[patch.first_point + (row - 1) * (patch.across - 1) + column - 1].place()
  }

  cell = @cells[patch.cell_at(min(column, patch.across - 1), min(row, patch.up - 1))]
  corner = match (column == patch.across, row == patch.up) {
    (false, false) => 0
    (true, false) => 1
    (true, true) => 2
    (false, true) => 3
  }

  @points[cell[corner]].place()
}

pub fn Mesh.center(self, cell: Cell) -> Vec {
  [a, b, c, d] = @places(cell)
  (a + b + c + d) / 4.0
}

pub fn Mesh.places(self, cell: Cell) -> [Vec; 4] {
  four.map(cell, number => @points[number].place())
}
