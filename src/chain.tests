import ./drawings { Drawing }
import ./samples { Few, Tile, edge_between, free, row, tiled, upright, with_demands }

test "a conflict names every demand, and the blocks between two that differ" {
  var layout = row(5)
  for (x, cells) in [(0, 20), (1, 20), (3, 30), (5, 40)] {
    layout.change_edge(upright(layout, x), settings => settings.cells = cells)
  }

  [conflict] = conflicts(layout, counts.carry(layout)) else panic("there's one conflict")
  expect conflict.blocks == [1, 2]
  expect conflict.demands == [(1, 20), (0, 20), (5, 40), (3, 30)].map(((x, cells)) => {
    Demand { edge: upright(layout, x), cells }
  })
}

test "every conflict is traced to edges that set it" (tiles: List<Tile>, demands: List<(u8, Few)>) {
  expect_traced(with_demands(tiles, demands))
}

test "conflicts are traced around a wing too" (drawing: Drawing, demands: List<(u8, Few)>) {
  expect_traced(samples.demanding(drawing.design().layout, demands))
}

test "a conflict in a ring is traced the short way round" {
  var layout = Drawing { model: :symmetric, pattern: :o_grid(true, false) }.design().layout
  (spoke, blocks): (Size, List<Size>) = each((1, [0]), (3, [3]))
  layout.change_edge(layout.blocks[0].sides[0].edge, settings => settings.cells = 5)
  layout.change_edge(layout.blocks[spoke].sides[0].edge, settings => settings.cells = 6)
  expect conflicts(layout, counts.carry(layout)).map(conflict => conflict.blocks) == [blocks]
}

test "a chain that crosses itself ties together all four sides of a block" {
  var layout = Drawing { model: :symmetric, pattern: :teardrop }.design().layout
  layout.change_edge(edge_between(layout, free(2, -1), free(3, 0)), settings => settings.cells = 5)
  expect counts.carry(layout).cells[..4] == [5, 5, 5, 5]

  layout.change_edge(edge_between(layout, free(3, 0), free(2, 1)), settings => settings.cells = 6)
  expect conflicts(layout, counts.carry(layout)).map(conflict => conflict.blocks) == [[0, 1, 2, 0]]
}

fn expect_traced(layout: Layout) {
  carried = counts.carry(layout)
  found = conflicts(layout, carried)
  for index, edge in layout.edges {
    mentions = found.flat_map(conflict => conflict.demands.filter(demand => demand.edge == index))
    if carried.cells[index] is none and edge.settings.cells is some(cells) {
      expect mentions == [Demand { edge: index, cells }]
    } else {
      expect mentions.is_empty()
    }
  }

  // Crossing the blocks from the first demand leads to the last.
  for conflict in found {
    (first, last) = (conflict.demands[0], conflict.demands[conflict.demands.size - 1])
    var edge = first.edge
    for block in conflict.blocks {
      sides = layout.blocks[block].sides
      at = sides.find_where(side => side.edge == edge) else panic("the block has that edge")
      edge = sides[(at + 2) % 4].edge
    }

    expect edge == last.edge and first.cells != last.cells
  }
}

test "spread bunching points the same way on every edge of the chain" (
  tiles: List<Tile>,
  pick: u8,
) {
  var layout = tiled(tiles)
  if layout.edges.is_empty() { return }
  source = Int(pick) % layout.edges.size
  layout.change_edge(source, settings => settings.bunching.toward = :end)
  spread_spacing(edit layout, source)

  chains = counts.carry(layout).chains
  for index, edge in layout.edges {
    expect (edge.settings.bunching.toward is :nowhere) == (chains[index] != chains[source])
    if chains[index] == chains[source] {
      expect crowding(layout, index) == crowding(layout, source)
    }
  }
}

// The direction in which a tile's edge has its cells crowded.
fn crowding(layout: Layout, index: Size) -> (F64, F64) {
  edge = layout.edges[index]
  (:free(from), :free(to)) = (layout.corners[edge.from], layout.corners[edge.to]) else {
    panic("tiles are clear of the wing")
  }

  along = if edge.settings.bunching.toward is :end { to - from } else { from - to }
  (along.x, along.y)
}
