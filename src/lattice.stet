// What it means for a mesh to fill its blocks. This is only for claims, and is about the numbers of
// points and not their places.
import ./layout { Block, Cells, Edge, Layout, Side }
import ./mesh { Cell, Mesh, Patch }

// Whether these are the points of an edge that has this many cells. With no number it has no
// points, as when it's tied to a conflict or can't have its sizes.
pub spec fn divides(numbers: [Size], edge: Edge, cells: Cells?) -> Bool {
  count = cells else return numbers.is_empty()
  numbers.size == count + 1 and numbers[0] == edge.from and numbers[count] == edge.to
}

pub spec fn cells_along(edge_points: [List<Size>], side: Side) -> Int {
  if edge_points.get(side.edge) is some(numbers) { numbers.size - 1 } else { -1 }
}

// The number of the point that's `steps` along a side, as its block goes round.
pub spec fn point_along(edge_points: [List<Size>], side: Side, steps: Int) -> Int {
  numbers = edge_points.get(side.edge) else return -1
  numbers.get(if side.is_reversed { numbers.size - 1 - steps } else { steps }) else -1
}

// The number of the point where two of a block's lines cross. On a side, it's the edge's own.
pub spec fn crossing(
  edge_points: [List<Size>],
  block: Block,
  patch: Patch,
  column: Int,
  row: Int,
) -> Int {
  if row == 0 { return point_along(edge_points, block.sides[0], column) }
  if row == patch.up {
    return point_along(edge_points, block.sides[2], patch.across - column)
  }

  if column == 0 {
    return point_along(edge_points, block.sides[3], patch.up - row)
  }

  if column == patch.across { return point_along(edge_points, block.sides[1], row) }
  inner_number(patch, column, row)
}

pub spec fn inner_number(patch: Patch, column: Int, row: Int) -> Int {
  patch.first_point + (row - 1) * (patch.across - 1) + column - 1
}

pub spec fn cell_number(patch: Patch, column: Int, row: Int) -> Int {
  patch.first_cell + row * patch.across + column
}

// Whether the cell at this place in a block joins the four crossings around it.
pub spec fn has_cell(
  cells: [Cell],
  edge_points: [List<Size>],
  block: Block,
  patch: Patch,
  column: Int,
  row: Int,
) -> Bool {
  cells.get(cell_number(patch, column, row)) is some(cell)
    and cell[0] == crossing(edge_points, block, patch, column, row)
    and cell[1] == crossing(edge_points, block, patch, column + 1, row)
    and cell[2] == crossing(edge_points, block, patch, column + 1, row + 1)
    and cell[3] == crossing(edge_points, block, patch, column, row + 1)
}

// Whether a block is full of rows of cells, with as many along each side as that edge has.
pub spec fn is_filled(
  cells: [Cell],
  edge_points: [List<Size>],
  block: Block,
  patch: Patch,
) -> Bool {
  cells_along(edge_points, block.sides[0])
      == patch.across
      == cells_along(edge_points, block.sides[2])
    and cells_along(edge_points, block.sides[1])
      == patch.up
      == cells_along(edge_points, block.sides[3])
    and every row in 0..patch.up {
      every column in 0..patch.across { has_cell(cells, edge_points, block, patch, column, row) }
    }
}

pub spec fn is_in(patch: Patch, cell: Int) -> Bool {
  patch.first_cell <= cell < patch.first_cell + patch.across * patch.up
}

pub spec fn points_inside_edges(edge_points: [List<Size>]) -> Int {
  edge_points.sum(numbers => max(numbers.size - 2, 0))
}

pub spec fn points_inside_blocks(patches: [Patch]) -> Int {
  patches.sum(patch => (patch.across - 1) * (patch.up - 1))
}

// Whether every cell is in a block, and there's just one point for each corner, for each division
// of an edge, shared or not, and for each crossing inside a block.
pub spec fn has_nothing_extra(grid: Mesh, layout: Layout) -> Bool {
  (every cell in 0..grid.cells.size {
    any patch in grid.patches { is_in(patch, cell) }
  })
    and grid.cells.size == grid.patches.sum(patch => patch.across * patch.up)
    and grid.points.size
      == layout.corners.size
        + points_inside_edges(grid.edge_points)
        + points_inside_blocks(grid.patches)
}

// Whether every edge has the number of cells that it asks for, and every block is filled to match.
pub spec fn fills(grid: Mesh, layout: Layout) -> Bool {
  grid.edge_points.size == layout.edges.size
    and grid.patches.size == layout.blocks.size
    and (every at, edge in layout.edges { is_divided_as_asked(grid.edge_points[at], edge) })
    and (every at, block in layout.blocks {
      is_filled(grid.cells, grid.edge_points, block, grid.patches[at])
    })
    and has_nothing_extra(grid, layout)
}

spec fn is_divided_as_asked(numbers: [Size], edge: Edge) -> Bool {
  numbers.size >= 2
    and (numbers[0], numbers[numbers.size - 1]) == (edge.from, edge.to)
    and if edge.settings.cells is some(asked) { numbers.size == asked + 1 }
}
