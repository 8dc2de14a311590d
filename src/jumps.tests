import ./design { Design }
import ./drawings { Drawing }
import ./plane { vec }
import ./review { Review }
import ./samples { Few, Tile, asking, design_of, every_edge, review_of, row }

fn one_cell_each(drawn: Layout) -> Layout { asking(drawn, every_edge(drawn), 1) }

// Two cells side by side. The first is a unit square, and the second ends at this x.
fn pair(x: F64) -> Jumps {
  moves: List<(Size, layout.Place)> = [(4, :free(vec(x, 2.0))), (5, :free(vec(x, 3.0)))]
  review_of(one_cell_each(row(2)).with_corners_moved(moves).layout).jumps
}

test "a jump is marked only if it's over 2, whichever cell is larger" {
  expect pair(each(3.0, 1.5)).marked.is_empty() and pair(each(3.0, 1.5)).worst?.ratio == 2.0
  expect pair(each(3.000000001, 1.499999999)).marked.sorted() == [0, 1]
}

test "there's no jump without two neighbors that are right side out" {
  nothing = Jumps { worst: none, marked: [] }
  expect review_of(one_cell_each(row(each(0, 1)))).jumps == nothing
  expect pair(each(0.9, -5.0)) == nothing
  expect review_of(one_cell_each(row(1).with_block(samples.square(1, 3)))).jumps == nothing
}

// By the shoelace formula.
fn plain_area(mesh: Mesh, cell: Cell) -> i128 {
  [0, 1, 2, 3].sum(at => {
    (from, to) = (mesh.points[cell[at]], mesh.points[cell[(at + 1) % 4]])
    i128(from.x) * i128(to.y) - i128(to.x) * i128(from.y)
  })
}

// Finds neighbors by their points alone, and knows nothing of rows.
fn expect_as_defined(design: Design) {
  grid = Review.of(design)
  var owners = Map<Link, List<Size>>()
  for number, cell in grid.mesh.cells {
    if grid.quality.grades[number] is :inside_out { continue }
    for at in 0..4 {
      owners.get_or_insert(Link { from: cell[at], to: cell[(at + 1) % 4] }, []).push(number)
    }
  }

  // The wing is between two edges that follow it, even if each is one cell and they have one side.
  for index, edge in design.layout.edges {
    if design.layout.follows_wing(edge) {
      for link in grid.mesh.links(index) { _ = owners.swap_remove(link) }
    }
  }

  var ratios = Map<Link, F64>(), marked = Set<Size>()
  for side, cells in owners {
    both = cells + (owners.get(Link { from: side.to, to: side.from }) else continue)
    [smaller, larger] = both
        .map(cell => plain_area(grid.mesh, grid.mesh.cells[cell]))
        .sorted() else {
      panic("a side has a cell on each hand")
    }

    ratios[side] = F64(larger) / F64(smaller)
    if larger > 2 * smaller { marked.extend(both) }
  }

  expect grid.jumps.marked.sorted() == marked.keys().sorted()
  expect grid.jumps.worst?.ratio == ratios.values().max_by(ratio => ratio)
  if grid.jumps.worst is some(worst) { expect ratios.get(worst.side) == worst.ratio }
}

test "the jumps of any drawing are those of its neighboring cells" (drawing: Drawing) {
  expect_as_defined(drawing.design())
}

test "so are those of blocks that meet any way round, some of them empty" (
  tiles: List<Tile>,
  demands: List<(u8, Few)>,
  ratios: List<Few>,
) {
  var drawn = samples.with_demands(tiles, demands.first_items(6))
  for edge, few in ratios.first_items(drawn.edges.size) {
    drawn.change_edge(edge, settings => {
      (settings.bunching.toward, settings.bunching.ratio) = (:start, 1.0 + 1.5 * F64(few))
    })
  }

  expect_as_defined(design_of(drawn))
}
