import ./drawings { Drawing }
import ./bunching { Bunching, Toward }
import ./plane { distance, vec }
import ./samples { Few, Tile, asking, design_of, every_edge, free, row, tiled, upright }

fn filled(layout: Layout) -> Mesh { fill(design_of(layout), counts.carry(layout)) }

test "two blocks of one cell each have six points" {
  mesh = filled(asking(row(2), every_edge(row(2)), 1))
  expect mesh.points.size == 6 and mesh.cells == [[0, 1, 2, 3], [1, 4, 5, 2]]
}

test "bunching on two opposite sides holds all the way across" {
  var layout = asking(row(1), [0, 1, 2, 3], 3)
  layout.change_edge(1, settings => settings.bunching = Bunching { toward: :start, ratio: 4.0 })
  layout.change_edge(3, settings => settings.bunching = Bunching { toward: :end, ratio: 4.0 })
  mesh = filled(layout)
  middle = mesh.places(mesh.cells[4])
  expect distance(middle[0], vec(1.0 / 3.0, 2.0 + 1.0 / 7.0)) < 1e-9
  expect distance(middle[2], vec(2.0 / 3.0, 2.0 + 3.0 / 7.0)) < 1e-9
}

test "a square's lines are straight, however its four sides are bunched" (towards: [Toward; 4]) {
  var layout = row(1)
  for edge, toward in towards {
    layout.change_edge(edge, settings => settings.bunching = Bunching { toward, ratio: 9.0 })
  }

  mesh = filled(layout)
  patch = mesh.patches[0]
  for column in 1..8 {
    for line in 1..8 {
      upward = [mesh.node(patch, column, 0), mesh.node(patch, column, 8)]
      across = [mesh.node(patch, 0, line), mesh.node(patch, 8, line)]
      expect plane.distance_to_path(upward, mesh.node(patch, column, line)) < 1e-8
      expect plane.distance_to_path(across, mesh.node(patch, column, line)) < 1e-8
    }
  }
}

test "a quarter of a ring is filled with circles" {
  var layout = Layout.empty().with_block([free(2, 0), free(4, 0), free(0, 4), free(0, 2)])
  layout.change_edge(1, settings => settings.bend = 90)
  layout.change_edge(3, settings => settings.bend = -90)
  mesh = filled(layout)
  for index, cell in mesh.cells {
    expect mesh.places(cell)[0].length().is_near(2.0 + F64(index % 8) / 4.0, 1e-8)
  }
}

test "only the blocks in a conflict are left empty" {
  var layout = row(2).with_block(samples.square(0, 3))
  layout.change_edge(upright(layout, 0), settings => settings.cells = 2)
  layout.change_edge(upright(layout, 2), settings => settings.cells = 3)
  expect filled(layout).patches is [Patch { block: 2, first_cell: 0, across: 8, up: 8, .. }]
}

test "blocks meet point for point" (tiles: List<Tile>, wishes: List<(u8, Few, Toward)>) {
  var layout = tiled(tiles)
  if layout.edges.is_empty() { return }
  for (pick, few, toward) in wishes {
    edge = Int(pick) % layout.edges.size
    layout.change_edge(
      edge,
      settings => (settings.cells, settings.bunching.toward) = (few + 1, toward),
    )
    if counts.carry(layout).cells[edge] is none {
      layout.change_edge(edge, settings => settings.cells = none)
    }
  }

  // No point is listed twice, or left unused.
  mesh = filled(layout)
  expect Set.of(mesh.points).size == mesh.points.size
  expect Set.of(mesh.cells.flat_map(cell => copy cell[..])).size == mesh.points.size
  expect i128(mesh.cells.size) == cell_count(layout, counts.carry(layout))

  // Each side of a cell is a side of one other cell, or else it's on an edge that isn't shared.
  sides = mesh.cells.flat_map(cell => {
    List.filled_by(4, at => Link { from: cell[at], to: cell[(at + 1) % 4] })
  })

  distinct = Set.of(sides)
  var outer = Set<Link>()
  for index, edge in layout.edges {
    if not edge.is_shared { outer.extend(mesh.links(index)) }
  }

  expect distinct.size == sides.size
  expect Set.of(sides.filter(side => not distinct.has(Link { from: side.to, to: side.from })))
    == outer

  // Together the cells cover the tiles exactly.
  area = mesh.cells.sum(cell => plane.signed_area(mesh.places(cell)).abs())
  expect area.is_near(F64(layout.blocks.size), 1e-6)
}

test "a block's lines cross at the corners of its cells" (drawing: Drawing) {
  design = drawing.design()
  mesh = fill(design, counts.carry(design.layout))
  for patch in mesh.patches {
    for at in 0..patch.across * patch.up {
      (column, line) = (at % patch.across, at / patch.across)
      expect mesh.places(mesh.cells[patch.first_cell + at]) == four.map(
        [(0, 0), (1, 0), (1, 1), (0, 1)],
        ((x, y)) => mesh.node(patch, column + x, line + y),
      )
    }
  }
}
