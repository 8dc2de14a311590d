import ./layout { Layout }
import ./plane { vec }
import ./samples { free, named, row, upright }

fn problems_of(drawn: Layout) -> List<Problem> {
  Review.of(Design(:naca("0012"), layout: drawn)).problems
}

test "a grid is ready once it has a block and its outer edges have names" {
  expect problems_of(row(0)) == [:no_blocks]
  expect problems_of(row(2)) == [0, 2, 3, 4, 5, 6].map(edge => Problem.unnamed(edge))
  expect problems_of(named(row(2))).is_empty()
}

test "edges with one name make one boundary" {
  var drawn = named(row(2))
  drawn.change_edge(upright(drawn, 0), settings => settings.name = "inlet")
  boundaries = Review.of(Design(:naca("0012"), layout: drawn)).boundaries
  expect boundaries.map(boundary => (boundary.name, boundary.links.size))
    == [("wall", 40), ("inlet", 8)]
}

test "an edge on the wing is named wing until it's given another name" {
  var drawn =
    named(Layout.empty().with_block([:on_wing(0.5), :on_wing(0.0), free(1, 1), free(0, 1)]))
  (given, expected): (Name?, Text) = each((none, "wing"), ("upper", "upper"))
  drawn.change_edge(0, settings => settings.name = given)
  boundaries = Review.of(Design(:naca("0012"), layout: drawn)).boundaries
  expect boundaries.map(boundary => (boundary.name, boundary.links.size))
    == [(expected, 8), ("wall", 24)]
}

test "each block with inside-out cells is named" {
  dented = named(row(3)).with_corners_moved([(6, :free(vec(2.3, 2.7)))])
  expect problems_of(dented) is [:inside_out(2, _, _)]

  mirrored = named(row(2)).with_corners_moved([(0, free(0, 5)), (1, free(1, 5)), (4, free(2, 5))])
  expect problems_of(mirrored) == [:inside_out(0, 0, 64), :inside_out(1, 64, 64)]
}

test "cells that are too thin to export aren't ready" {
  var drawn = named(row(1))
  drawn.change_edge(0, settings => {
    (settings.cells, settings.bunching.toward, settings.bunching.ratio) = (100, :start, 1e9)
  })

  expect problems_of(drawn) is [:inside_out(0, 0, _)]
}

test "a conflict, an overlap or a huge count keeps a grid from being ready" {
  var drawn = named(row(1))
  drawn.change_edge(0, settings => settings.cells = layout.max_cells)
  expect problems_of(drawn) == [:too_many_cells]
  drawn.change_edge(2, settings => settings.cells = 5)
  expect problems_of(drawn) is [:conflict(_)]

  around_the_wing = Layout.empty().with_block([free(-1, -1), free(2, -1), free(2, 1), free(-1, 1)])
  expect problems_of(named(around_the_wing)) == [:coverage(:wing_covered)]
}

test "a block's inside-out cells are counted from its first, and no others are" {
  dented = named(row(3)).with_corners_moved([(0, :free(vec(0.8, 2.8))), (6, :free(vec(2.3, 2.7)))])
  grid = Review.of(Design(:naca("0012"), layout: dented))
  expected = [0, 2].map(block => {
    bad = List
      .filled_by(64, at => 64 * block + at)
      .filter(cell => grid.quality.grades[cell] is :inside_out)
    expect 0 < bad.size < 64
    Problem.inside_out(block, bad[0], bad.size)
  })

  expect grid.problems == expected
}

test "a conflict doesn't let a huge count be filled in" {
  var drawn = named(row(1).with_block(samples.square(2, 2)))

  // Each block has a conflict in one direction, and just over half the limit in the other.
  (first, second) = each((0, 4), (1, 5))
  for edge in [first, second] {
    drawn.change_edge(edge, settings => settings.cells = 2)
    drawn.change_edge(edge + 2, settings => settings.cells = 3)
  }

  for edge in [1 - first, 9 - second] {
    drawn.change_edge(edge, settings => settings.cells = layout.max_cells / 2 + 1)
  }

  expect problems_of(drawn) is [:conflict(_), :conflict(_), :too_many_cells]
}
