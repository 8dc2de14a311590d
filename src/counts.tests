import ./drawings { Drawing }
import ./samples { Few, Tile, row, upright, with_demands }

test "a demand is carried along a row of blocks, and not around corners" {
  var layout = row(3)
  layout.change_edge(upright(layout, 3), settings => settings.cells = 20)
  cells = carry(layout).cells
  expect cells[upright(layout, each(0..4))] == 20
  expect cells.count(given => given == default_cells) == 6
}

test "demands that differ leave their whole chain without a number, and no other" {
  var layout = row(3)
  layout.change_edge(upright(layout, 0), settings => settings.cells = 20)
  layout.change_edge(upright(layout, 2), settings => settings.cells = 30)
  cells = carry(layout).cells
  expect cells[upright(layout, each(0..4))] is none and cells.count(given => given is none) == 4
}

// Passes every demand across every block until nothing changes.
fn demands_reaching(layout: Layout) -> List<Set<Int>> {
  var reached = List.filled(layout.edges.size, Set<Int>())
  for at, edge in layout.edges {
    if edge.settings.cells is some(asked) { reached[at].add(asked) }
  }

  // Each pass reaches at least one more edge, until there are no more.
  for _ in layout.edges {
    for block in layout.blocks {
      for at, side in block.sides {
        across = copy reached[block.sides[(at + 2) % 4].edge]
        reached[side.edge].add_all(across)
      }
    }
  }

  reached
}

test "the counts match a plain model" (tiles: List<Tile>, demands: List<(u8, Few)>) {
  expect_plain_counts(with_demands(tiles, demands))
}

test "the counts match it around a wing too" (drawing: Drawing) {
  expect_plain_counts(drawing.design().layout)
}

test "a chain may cross every block twice" {
  drawing = Drawing { model: :blunt, pattern: :teardrop, edits: [:join(29, 170), :ask(151, 0)] }
  expect carry(drawing.design().layout).cells.all(cells => cells == 1)
  expect_plain_counts(drawing.design().layout)
}

fn expect_plain_counts(layout: Layout) {
  cells = carry(layout).cells
  for at, reached in demands_reaching(layout) {
    match reached.keys() {
      [] => expect cells[at] == default_cells
      [asked] => expect cells[at] == asked
      else => expect cells[at] is none
    }
  }
}
