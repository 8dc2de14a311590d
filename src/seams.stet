// Proves that the cells of a ready grid meet point for point, as a solver needs them to.
import ./exact { Link }
import ./lattice { cell_number, cells_along, crossing, is_filled, point_along }
import ./layout { Block, Layout, Side }
import ./mesh { Cell, Mesh, Patch }
import ./review { Review }

// Whether some cell goes from one of these points straight to the other.
spec fn is_side(cells: [Cell], from: Int, to: Int) -> Bool {
  any cell in cells {
    any at in 0..4 { cell[at] == from and cell[(at + 1) % 4] == to }
  }
}

spec fn is_named(grid: Review, from: Size, to: Size) -> Bool {
  any boundary in grid.boundaries { boundary.links.has(Link { from, to }) }
}

// The cells on both sides of a shared edge use the same points, which are that edge's.
pub proof fn shared_points_are_used_on_both_sides(grid: Review, edge: Size, at: Size) {
  require grid.problems.is_empty(), edge < grid.drawn.edges.size
  require at + 1 < grid.mesh.edge_points[edge].size

  spec numbers = grid.mesh.edge_points[edge]
  claim is_side(grid.mesh.cells, numbers[at], numbers[at + 1])
  claim if grid.drawn.edges[edge].is_shared {
    is_side(grid.mesh.cells, numbers[at + 1], numbers[at])
  }

  // The layout has a block on the edge's left, and one on its right if it's shared.
  prove every index, block in grid.drawn.blocks {
    every which, side in block.sides {
      if side.edge == edge {
        if side.is_reversed {
          is_side(grid.mesh.cells, numbers[at + 1], numbers[at])
        } else {
          is_side(grid.mesh.cells, numbers[at], numbers[at + 1])
        }
      }
    }
  } by {
    cells_line_a_side(
      grid.mesh,
      grid.drawn,
      index,
      which,
      if side.is_reversed { numbers.size - 2 - at } else { at },
    )
  }
}

// There's no crack or unnamed gap: across each side of each cell is a cell or a named boundary.
pub proof fn every_side_is_matched_or_named(grid: Review, number: Size, at: Size) {
  require grid.problems.is_empty(), number < grid.mesh.cells.size, at < 4

  spec cell = grid.mesh.cells[number]
  claim is_side(grid.mesh.cells, cell[(at + 1) % 4], cell[at])
    or is_named(grid, cell[at], cell[(at + 1) % 4])

  if grid.mesh.patches.find_where(patch => lattice.is_in(patch, number)) is some(index) {
    patch = grid.mesh.patches[index]
    (column, row) =
      ((number - patch.first_cell) % patch.across, (number - patch.first_cell) / patch.across)
    prove 0 <= row < patch.up and number == cell_number(patch, column, row)
    block = grid.drawn.blocks[index]
    prove lattice.has_cell(grid.mesh.cells, grid.mesh.edge_points, block, patch, column, row)
    (next_column, next_row) = (column + [0, 1, 0, -1][at], row + [-1, 0, 1, 0][at])

    // Inside a block it's the next cell in the row or the column, and otherwise it's an edge.
    if 0 <= next_column < patch.across and 0 <= next_row < patch.up {
      prove lattice.has_cell(
        grid.mesh.cells, grid.mesh.edge_points, block, patch, next_column, next_row,
      )
      next = grid.mesh.cells[cell_number(patch, next_column, next_row)]
      prove next[(at + 2) % 4] == cell[(at + 1) % 4] and next[(at + 3) % 4] == cell[at]
    } else {
      steps = [column, row, patch.across - 1 - column, patch.up - 1 - row][at]
      side = block.sides[at]
      cells_line_a_side(grid.mesh, grid.drawn, index, at, steps)
      numbers = grid.mesh.edge_points[side.edge]
      shared_points_are_used_on_both_sides(
        grid,
        side.edge,
        if side.is_reversed { numbers.size - 2 - steps } else { steps },
      )
    }
  }
}

// The number of the cell that's `steps` along one of a block's sides.
spec fn cell_beside(patch: Patch, which: Int, steps: Int) -> Int {
  match which {
    0 => cell_number(patch, steps, 0)
    1 => cell_number(patch, patch.across - 1, steps)
    2 => cell_number(patch, patch.across - 1 - steps, patch.up - 1)
    else => cell_number(patch, 0, patch.up - 1 - steps)
  }
}

proof fn cells_line_a_side(grid: Mesh, drawn: Layout, index: Size, which: Size, steps: Int) {
  require lattice.fills(grid, drawn), index < drawn.blocks.size, which < 4

  spec block = drawn.blocks[index]
  spec side = block.sides[which]
  spec patch = grid.patches[index]

  require 0 <= steps < cells_along(grid.edge_points, side)

  claim grid.cells.get(cell_beside(patch, which, steps)) is some(cell)
    and cell[which] == point_along(grid.edge_points, side, steps)
    and cell[(which + 1) % 4] == point_along(grid.edge_points, side, steps + 1)

  prove is_filled(grid.cells, grid.edge_points, block, patch)

  // Two sides that meet at a corner give it the same number.
  prove every at, along in block.sides {
    point_along(grid.edge_points, along, cells_along(grid.edge_points, along))
      == point_along(grid.edge_points, block.sides[(at + 1) % 4], 0)
  }
}
