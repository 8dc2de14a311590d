// Small layouts for the tests of several modules, and the designs and grids that they give.
import ./design { Design }
import ./layout { Cells, Layout, Place }
import ./meters { Chord }
import ./plane { vec }
import ./review { Review }
import ./sizes { CellSize, Sizes }

// These blocks, around NACA 0012.
pub fn design_of(drawn: Layout, chord: Chord? = none) -> Design {
  Design(:naca("0012"), layout: drawn, chord: chord)
}

pub fn review_of(drawn: Layout, chord: Chord? = none) -> Review {
  Review.of(design_of(drawn, chord))
}

pub fn free(x: Int, y: Int) -> Place { :free(vec(F64(x), F64(y))) }

// A unit square, counterclockwise from its bottom left, or from `turns` corners after that.
pub fn square(x: Int, y: Int, turns: Size = 0) -> [Place; 4] {
  corners = [free(x, y), free(x + 1, y), free(x + 1, y + 1), free(x, y + 1)]
  [corners[turns % 4], corners[(turns + 1) % 4], corners[(turns + 2) % 4], corners[(turns + 3) % 4]]
}

// Squares side by side from (0, 2), which is clear of the wing.
pub fn row(count: Size) -> Layout {
  var drawn = Layout.empty()
  for x in 0..count {
    drawn = drawn.with_block(square(x, 2)) catch _ { panic("they fit") }
  }

  drawn
}

// The edge that joins two places, in either direction.
pub fn edge_between(drawn: Layout, a: Place, b: Place) -> Size {
  found = drawn.edges.find_where(edge => {
    ends = (drawn.corners[edge.from], drawn.corners[edge.to])
    ends == (a, b) or ends == (b, a)
  })

  found else panic("there's no such edge")
}

// The edge of a row that goes up from (x, 2).
pub fn upright(drawn: Layout, x: Int) -> Size { edge_between(drawn, free(x, 2), free(x, 3)) }

// For generated tests, in which there are so few choices that they often coincide.
pub type Few = Int where 0 <= it <= 3

// A square on a board of four by four.
pub data Tile { x: Few, y: Few, turns: Few }

// Leaves out a tile whose square is already taken.
pub fn tiled(tiles: [Tile]) -> Layout {
  var drawn = Layout.empty()
  for tile in tiles {
    drawn = drawn.with_block(square(tile.x, tile.y + 2, tile.turns)) catch _ { continue }
  }

  drawn
}

// Has each of these edges ask for this many cells.
pub fn asking(take drawn: Layout, edges: [Size], cells: Cells) -> Layout {
  for edge in edges { drawn.change_edge(edge, settings => settings.cells = cells) }
  drawn
}

pub fn every_edge(drawn: Layout) -> List<Size> {
  List.filled_by(drawn.edges.size, edge => Size(edge))
}

pub fn with_demands(tiles: [Tile], demands: [(u8, Few)]) -> Layout {
  demanding(tiled(tiles), demands)
}

pub fn demanding(take drawn: Layout, demands: [(u8, Few)]) -> Layout {
  if drawn.edges.is_empty() { return drawn }
  for (edge, few) in demands {
    drawn.change_edge(Int(edge) % drawn.edges.size, settings => settings.cells = few + 1)
  }

  drawn
}

pub fn named(take drawn: Layout) -> Layout {
  for edge in 0..drawn.edges.size { drawn.change_edge(edge, settings => settings.name = "wall") }
  drawn
}

pub fn sized(take drawn: Layout, edge: Size, first: CellSize?, last: CellSize?) -> Layout {
  drawn.change_edge(edge, settings => settings = settings.with_sizes(Sizes { first, last }))
  drawn
}

// Compares every two neighboring cells between these points along an edge.
pub fn growth_of(points: [F64]) -> F64 {
  var growth = 1.0
  for at in 2..points.size {
    (before, after) = (points[at - 1] - points[at - 2], points[at] - points[at - 1])
    growth = max(growth, max(before, after) / min(before, after))
  }

  growth
}
