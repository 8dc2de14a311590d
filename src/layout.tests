import ./samples { Few, Tile, edge_between, free, row, sized, square, tiled }

test "neighbors share an edge and its corners" {
  layout = row(2)
  expect layout.corners.size == 6 and layout.edges.size == 7
  expect layout.edges.count(edge => edge.is_shared) == 1
  expect layout.edges[edge_between(layout, free(1, 2), free(1, 3))].is_shared
}

test "a block is refused where there already is one, or if it repeats a corner" {
  expect row(2).with_block(square(each(0, 1), 2, each(0..4))) fails :side_taken
  expect row(2).with_block([free(1, 3), free(1, 2), free(7, 2), free(7, 3)]) fails :side_taken
  expect row(0).with_block([free(0, 0), free(1, 0), free(0, 0), free(0, 1)]) fails :repeated_corner
}

test "an edge that outlives its first block keeps its shape and its bunching" {
  var layout = row(2)
  upward = Settings { cells: 7, bunching: Bunching { toward: :start }, bend: 30 }
  layout.change_edge(edge_between(layout, free(1, 2), free(1, 3)), settings => settings = upward)

  rest = layout.without_block(0)
  edge = rest.edges[edge_between(rest, free(1, 2), free(1, 3))]
  expect rest.corners.size == 4 and rest.corners[edge.from] == free(1, 3) and not edge.is_shared
  expect edge.settings == Settings { cells: 7, bunching: Bunching { toward: :end }, bend: -30 }
}

test "a shared edge opens around the wing when both its corners are put there" {
  layout = row(2).with_corners_moved([(1, :on_wing(0.0)), (2, :on_wing(0.5))]).layout
  expect layout.edges.size == 8 and not layout.edges.any(edge => edge.is_shared)
  expect layout.edges.filter_map(edge => layout.boundary_name(edge)) == ["wing", "wing"]
}

test "corners that are moved onto others join their blocks, unless that would drop a demand" {
  var layout = row(1).with_block(square(5, 2))
  moves: List<(Size, Place)> = [(4, free(1, 2)), (7, free(1, 3))]
  layout.change_edge(7, settings => settings.cells = 9)
  joined = layout.with_corners_moved(moves).layout
  expect joined.edges.size == 7 and joined.edges[1].settings.cells == 9

  layout.change_edge(1, settings => settings.cells = 4)
  expect layout.with_corners_moved(moves) fails :different_demands
}

test "a join keeps what was asked of either edge" {
  var layout = row(1).with_block(square(5, 2))
  upward = Settings { cells: 9, bunching: Bunching { toward: :start }, bend: 30, name: "cut" }

  // E2 runs up, and E8 runs down.
  for edge in each([1, 1], [7, 7], [1, 7]) {
    layout.change_edge(edge, stored => stored = if edge == 1 { upward } else { upward.flipped() })
  }

  joined = layout.with_corners_moved([(4, free(1, 2)), (7, free(1, 3))]).layout
  expect joined.edges[1] == Edge { from: 1, to: 2, is_shared: true, settings: upward }
}

test "a block that's drawn against an edge leaves its settings alone" {
  var layout = row(1)
  asked = Settings { cells: 9, bunching: Bunching { toward: :end }, bend: -15, name: "cut" }
  layout.change_edge(1, settings => settings = asked)
  expect layout.with_block(square(1, 2, each(0..4))).edges[1].settings == asked
}

test "a move gives each name that it drops once, and no name that it leaves" {
  var layout = row(2)
  for (edge, name) in [(0, "floor"), (3, "inlet"), (4, "floor")] {
    layout.change_edge(edge, settings => settings.name = Name.of(name))
  }

  moved = layout.with_corners_moved([(0, :on_wing(0.5)), (1, :on_wing(0.25)), (4, :on_wing(0.0))])
  expect moved.dropped_names == ["floor"]
  expect moved.layout.edges.filter_map(edge => edge.settings.name) == ["inlet"]
}

test "a shared edge isn't a boundary, even if it was named" {
  var layout = row(1)
  layout.change_edge(1, settings => settings.name = "outlet")
  expect layout.boundary_name(layout.edges[1]) == "outlet"
  layout = layout.with_block(square(1, 2))
  expect layout.boundary_name(layout.edges[1]) is none
}

// Each size, with the corner that it's at and the one at the other end of its edge.
fn Layout.sizes_by_place(self) -> List<(Place, Place, CellSize)> {
  var found = List<(Place, Place, CellSize)>()
  for edge in @edges {
    (from, to) = (@corners[edge.from], @corners[edge.to])
    if edge.settings.sizes?.first is some(size) { found.push((from, to, size)) }
    if edge.settings.sizes?.last is some(size) { found.push((to, from, size)) }
  }

  found
}

test "a size stays with its corner when a neighbor is added, or either block is deleted" {
  layout = sized(row(1), 1, :chords(0.1), none).with_block(square(1, 2, each(0..4)))
  expect each(layout, layout.without_block(0), layout.without_block(1)).sizes_by_place()
    == [(free(1, 2), free(1, 3), :chords(0.1))]
}

test "an edge that's opened gives its sizes to both halves" {
  (tail, nose) = (Place.on_wing(0.0), Place.on_wing(0.5))
  layout = sized(row(2), 1, :y_plus(1.0), none).with_corners_moved([(1, tail), (2, nose)]).layout
  expect layout.sizes_by_place() == [(tail, nose, :y_plus(1.0)), (tail, nose, :y_plus(1.0))]
}

// Two squares apart. E2 runs up, and E8, which `joined` puts on it, runs down.
fn apart() -> Layout { row(1).with_block(square(5, 2)) }

fn joined(layout: Layout) -> Settings {
  layout.with_corners_moved([(4, free(1, 2)), (7, free(1, 3))]).layout.edges[1].settings
}

test "a join keeps the sizes of both edges, unless they differ at one corner" {
  layout = sized(apart(), 1, :chords(0.1), none)
  expect joined(sized(layout, 7, :chords(0.2), each(none, :chords(0.1)))).sizes
    == Sizes { first: :chords(0.1), last: :chords(0.2) }
  expect joined(sized(layout, 7, none, each(:chords(0.2), :y_plus(0.1)))) fails :different_sizes
}

test "a join keeps sizes in place of bunching, whichever edge had which" {
  (with_sizes, bunched) = each((1, 7), (7, 1))
  var layout = sized(apart(), with_sizes, :chords(0.1), :chords(0.1))
  layout.change_edge(bunched, settings => settings.bunching = Bunching { toward: :end, ratio: 9.0 })
  expect joined(layout) == Settings { sizes: Sizes { first: :chords(0.1), last: :chords(0.1) } }
}

expect Name.of(each("", "far field", "a,b", "é")) is none

type LayoutEdit = remove(Few) | move(corner: u8, x: Few, y: Few) | snap(corner: u8, quarter: Few)

fn Layout.after(self, step: LayoutEdit) -> Layout {
  if @blocks.is_empty() { return self }
  match step {
    :remove(block) => @without_block(block % @blocks.size)
    :move(corner, x, y) =>
      @with_corners_moved([(Int(corner) % @corners.size, free(x, y + 2))]).layout
    :snap(corner, quarter) => {
      @with_corners_moved([(Int(corner) % @corners.size, :on_wing(F64(quarter) / 4.0))]).layout
    }
  }
}

test "after any edits, each block closes and each edge knows its blocks" (
  tiles: List<Tile>,
  steps: List<LayoutEdit>,
) {
  var layout = tiled(tiles)
  for step in steps {
    layout = layout.after(step) catch _ { continue }
  }

  sides = layout.blocks.flat_map(block => copy block.sides[..])
  for index, edge in layout.edges {
    expect sides.count(side => side == Side { edge: index, is_reversed: false }) == 1
    expect sides.count(side => side.edge == index) == if edge.is_shared { 2 } else { 1 }
    expect not (edge.is_shared and layout.follows_wing(edge))
  }

  for block in layout.blocks {
    for at, side in block.sides {
      end = layout.start_of(Side { ..side, is_reversed: not side.is_reversed })
      expect end == layout.start_of(block.sides[(at + 1) % 4])
    }
  }

  expect Layout.of(layout.sketches()) == layout
}
