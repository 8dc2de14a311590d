import ./layout { Layout }
import ./plane { vec }
import ./samples { free, named, row, upright }

fn problems_of(drawn: Layout) -> List<Problem> {
  Review.of(Design(:naca("0012"), layout: drawn)).problems
}

test "a grid is ready once it has a block and its outer edges have names" {
  expect problems_of(row(0)) == [:no_blocks]
  expect problems_of(row(2)) == [0, 2, 3, 4, 5, 6].map(edge => Problem.unnamed(edge))
  expect problems_of(named(row(2))).is_empty()
}

test "edges with one name make one boundary" {
  var drawn = named(row(2))
  drawn.change_edge(upright(drawn, 0), settings => settings.name = "inlet")
  boundaries = Review.of(Design(:naca("0012"), layout: drawn)).boundaries
  expect boundaries.map(boundary => (boundary.name, boundary.links.size))
    == [("wall", 40), ("inlet", 8)]
}

test "each block with inside-out cells is named" {
  dented = named(row(3)).with_corners_moved([(6, :free(vec(2.3, 2.7)))])
  expect problems_of(dented) is [:inside_out(2, _, _)]

  mirrored = named(row(2)).with_corners_moved([(0, free(0, 5)), (1, free(1, 5)), (4, free(2, 5))])
  expect problems_of(mirrored) == [:inside_out(0, 0, 64), :inside_out(1, 64, 64)]
}

test "cells that are too thin to export aren't ready" {
  var drawn = named(row(1))
  drawn.change_edge(0, settings => {
    (settings.cells, settings.bunching.toward, settings.bunching.ratio) = (100, :start, 1e9)
  })

  expect problems_of(drawn) is [:inside_out(0, 0, _)]
}

test "a conflict, an overlap or a huge count keeps a grid from being ready" {
  var drawn = named(row(1))
  drawn.change_edge(0, settings => settings.cells = layout.max_cells)
  expect problems_of(drawn) == [:too_many_cells]
  drawn.change_edge(2, settings => settings.cells = 5)
  expect problems_of(drawn) is [:conflict(_)]

  around_the_wing = Layout.empty().with_block([free(-1, -1), free(2, -1), free(2, 1), free(-1, 1)])
  expect problems_of(named(around_the_wing)) == [:coverage(:wing_covered)]
}
