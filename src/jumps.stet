// Finds where cells that share a side differ in area, within a block or across blocks.
import ./exact { Link, turn }
import ./layout { Layout }
import ./mesh { Cell, Mesh, Patch }
import ./quality { Grade }

pub const marked_above = 2.0

// The larger area over the smaller, of the two cells that share this side.
pub data Jump { ratio: F64, side: Link }

pub data Jumps {
  // There's none if no two cells that are right side out share a side.
  worst: Jump?,
  // The cells that are in a jump over `marked_above`, each of them once.
  marked: List<Size>,
}

pub fn find(layout: Layout, mesh: Mesh, grades: [Grade]) -> Jumps {
  var search = Search(mesh, grades)
  for patch in mesh.patches { search.compare_within(patch) }

  // A shared edge has a block on each side, and is passed over if either is empty.
  var first_seen = Map<Size, (Patch, Size)>()
  for patch in mesh.patches {
    for which, side in layout.blocks[patch.block].sides {
      if first_seen.get(side.edge) is some((other, other_which)) {
        search.compare_across(patch, which, other, other_which)
      } else {
        first_seen[side.edge] = (patch, which)
      }
    }
  }

  Jumps { worst: search.worst, marked: take search.marked }
}

type Search {
  mesh: read Mesh,
  // For each cell. An inside-out one has 0, and no other does.
  areas: List<F64>,
  is_marked: List<Bool>,
  marked: List<Size> = [],
  worst: Jump? = none,
}

fn Search.new(mesh: Mesh, grades: [Grade]) -> Search {
  areas = List.filled_by(mesh.cells.size, at => {
    if grades[at] is :inside_out { 0.0 } else { doubled_area(mesh, mesh.cells[at]) }
  })

  Search { mesh, areas, is_marked: List.filled(mesh.cells.size, false) }
}

// It's worked out in whole numbers, so a thin cell far from the origin loses no figures.
fn doubled_area(mesh: Mesh, cell: Cell) -> F64 {
  (a, b, c, d) =
    (mesh.points[cell[0]], mesh.points[cell[1]], mesh.points[cell[2]], mesh.points[cell[3]])
  F64(turn(a, b, c) + turn(a, c, d))
}

fn Search.compare_within(edit self, patch: Patch) {
  for row in 0..patch.up {
    for column in 0..patch.across {
      cell = patch.cell_at(column, row)
      if column + 1 < patch.across { @compare(cell, 1, patch.cell_at(column + 1, row)) }
      if row + 1 < patch.up { @compare(cell, 2, patch.cell_at(column, row + 1)) }
    }
  }
}

// The two blocks go along the edge that they share in opposite directions.
fn Search.compare_across(edit self, patch: Patch, which: Size, other: Patch, other_which: Size) {
  count = if which % 2 == 0 { patch.across } else { patch.up }
  for steps in 0..count {
    @compare(
      cell_along(patch, which, steps),
      which,
      cell_along(other, other_which, count - 1 - steps),
    )
  }
}

// The cell that's `steps` along one of a block's sides, as the block goes round.
fn cell_along(patch: Patch, which: Size, steps: Size) -> Size {
  (column, row) = match which {
    0 => (steps, 0)
    1 => (patch.across - 1, steps)
    2 => (patch.across - 1 - steps, patch.up - 1)
    else => (0, patch.up - 1 - steps)
  }

  patch.cell_at(column, row)
}

// `neighbor` is across the side that starts at corner `which` of `cell`.
fn Search.compare(edit self, cell: Size, which: Size, neighbor: Size) {
  (smaller, larger) = (min(@areas[cell], @areas[neighbor]), max(@areas[cell], @areas[neighbor]))
  if smaller == 0.0 { return }

  ratio = larger / smaller
  if ratio > marked_above {
    for number in [cell, neighbor] {
      if not replace(edit @is_marked[number], true) { @marked.push(number) }
    }
  }

  if ratio > (@worst?.ratio else 0.0) {
    corners = @mesh.cells[cell]
    @worst = Jump { ratio, side: Link { from: corners[which], to: corners[(which + 1) % 4] } }
  }
}
