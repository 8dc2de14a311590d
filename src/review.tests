import ./drawings { Drawing, Wish }
import ./layout { Edge, Layout, Name, Place }
import ./meters { Chord }
import ./plane { Vec, distance, vec }
import ./samples { free, named, review_of, row, sized, upright }

test "a grid is ready once it has a block and its outer edges have names" {
  expect review_of(row(0)).problems == [:no_blocks]
  expect review_of(row(2)).problems == [0, 2, 3, 4, 5, 6].map(edge => Problem.unnamed(edge))
  expect review_of(named(row(2))).problems.is_empty()
}

test "edges with one name make one boundary" {
  var drawn = named(row(2))
  drawn.change_edge(upright(drawn, 0), settings => settings.name = "inlet")
  boundaries = review_of(drawn).boundaries
  expect boundaries.map(boundary => (boundary.name, boundary.links.size))
    == [("wall", 40), ("inlet", 8)]
}

test "an edge on the wing is named wing until it's given another name" {
  var drawn =
    named(Layout.empty().with_block([:on_wing(0.5), :on_wing(0.0), free(1, 1), free(0, 1)]))
  (given, expected): (Name?, Text) = each((none, "wing"), ("upper", "upper"))
  drawn.change_edge(0, settings => settings.name = given)
  boundaries = review_of(drawn).boundaries
  expect boundaries.map(boundary => (boundary.name, boundary.links.size))
    == [(expected, 8), ("wall", 24)]
}

test "each block with inside-out cells is named" {
  dented = named(row(3)).with_corners_moved([(6, :free(vec(2.3, 2.7)))]).layout
  expect review_of(dented).problems is [:inside_out(2, _, _)]

  mirrored =
    named(row(2)).with_corners_moved([(0, free(0, 5)), (1, free(1, 5)), (4, free(2, 5))]).layout
  expect review_of(mirrored).problems == [:inside_out(0, 0, 64), :inside_out(1, 64, 64)]
}

test "cells that are too thin to export aren't ready" {
  var drawn = named(row(1))
  drawn.change_edge(0, settings => {
    (settings.cells, settings.bunching.toward, settings.bunching.ratio) = (100, :start, 1e9)
  })

  expect review_of(drawn).problems is [:inside_out(0, 0, _)]
}

test "a cell that would collapse in meters keeps a grid from being ready" {
  drawn = sized(named(row(2)), 4, none, :chords(1e-7))
  expect review_of(drawn).problems.is_empty()
    and review_of(drawn, chord: each(0.01, 1.0, 100.0)).problems.is_empty()
  expect review_of(drawn, chord: 0.001).problems == [:inside_out_in_meters(1, 71)]
}

test "a gap that would close in meters keeps a grid from being ready" {
  close = 1.0 + 1e-7
  corners =
    [(close, 2.0), (2.0, 2.0), (2.0, 3.0), (close, 3.0)].map(((x, y)) => Place.free(vec(x, y)))
  drawn = named(row(1).with_block([corners[0], corners[1], corners[2], corners[3]]))
  expect review_of(drawn).problems.is_empty() and review_of(drawn, chord: 0.01).problems.is_empty()
  expect review_of(drawn, chord: 0.001).problems
    is [:overlap_in_meters(:edges_touch(0..=2, 4 | 6 | 7))]
}

test "a chord changes nothing in a review but the exported points and their problems" (
  drawing: Drawing,
  chord: Chord,
) {
  var design = drawing.design()
  plain = Review.of(design)
  design.chord = chord
  scaled = Review.of(design)
  expect (scaled.counts, scaled.mesh, scaled.quality, scaled.jumps)
    == (plain.counts, plain.mesh, plain.quality, plain.jumps)
  if scaled.problems is [:inside_out_in_meters(_, _) | :overlap_in_meters(_), ..] {
    expect plain.is_ready()
  } else {
    expect (scaled.problems, scaled.boundaries) == (plain.problems, plain.boundaries)
  }
}

test "a conflict, an overlap or a huge count keeps a grid from being ready" {
  var drawn = named(row(1))
  drawn.change_edge(0, settings => settings.cells = layout.max_cells)
  expect review_of(drawn).problems == [:too_many_cells]
  drawn.change_edge(2, settings => settings.cells = 5)
  expect review_of(drawn).problems is [:conflict(_)]

  around_the_wing = Layout.empty().with_block([free(-1, -1), free(2, -1), free(2, 1), free(-1, 1)])
  expect review_of(named(around_the_wing)).problems == [:coverage(:wing_covered)]
}

test "a block's inside-out cells are counted from its first, and no others are" {
  dented =
    named(row(3)).with_corners_moved([(0, :free(vec(0.8, 2.8))), (6, :free(vec(2.3, 2.7)))]).layout
  grid = review_of(dented)
  expected = [0, 2].map(block => {
    bad = List
      .filled_by(64, at => 64 * block + at)
      .filter(cell => grid.quality.grades[cell] is :inside_out)
    expect 0 < bad.size < 64
    Problem.inside_out(block, bad[0], bad.size)
  })

  expect grid.problems == expected
}

test "a conflict doesn't let a huge count be filled in" {
  var drawn = named(row(1).with_block(samples.square(2, 2)))

  // Each block has a conflict in one direction, and just over half the limit in the other.
  (first, second) = each((0, 4), (1, 5))
  for edge in [first, second] {
    drawn.change_edge(edge, settings => settings.cells = 2)
    drawn.change_edge(edge + 2, settings => settings.cells = 3)
  }

  for edge in [1 - first, 9 - second] {
    drawn.change_edge(edge, settings => settings.cells = layout.max_cells / 2 + 1)
  }

  expect review_of(drawn).problems is [:conflict(_), :conflict(_), :too_many_cells]
}

test "sizes that can't be had leave only the blocks on their edge empty" {
  drawn = sized(named(row(3)), upright(row(3), 1), :chords(1.0), none)
  grid = review_of(drawn)
  expect grid.problems == [:unmet_sizes(upright(drawn, 1), :reach_length(1.0))]
  expect grid.mesh.patches is [Patch { block: 2, across: 8, up: 8, .. }]
}

test "sizes that leave no room for the other cells give inside-out ones, at any ends" {
  var drawn = named(row(1))
  for edge in 0..4 {
    drawn.change_edge(edge, settings => settings.cells = 12)
    drawn = sized(drawn, edge, :chords(0.999), none)
  }

  for edge in 0..4 {
    if each(false, true) { drawn = sized(drawn, edge, none, :chords(0.999)) }
  }

  expect review_of(drawn).problems is [:inside_out(0, _, _)]
}

// How far along an edge a point is from one of its ends. This doesn't use the edge's length.
fn measured(design: Design, edge: Edge, point: Vec, from_start: Bool) -> F64 {
  path = if from_start { design.shape(edge) } else { design.shape(edge).reversed() }
  if edge.settings.bend != 0 and not design.layout.follows_wing(edge) {
    half_bend = F64(edge.settings.bend.abs()).to_radians() / 2.0
    diameter = distance(path[0], path[path.size - 1]) / half_bend.sin()
    return diameter * (distance(path[0], point) / diameter).asin()
  }

  (end, _) = plane.nearest_on_path(path, point)
  var length = distance(path[end - 1], point)
  for at in 1..end { length += distance(path[at - 1], path[at]) }
  length
}

// Either an edge is named as at fault and has no points, or each of its ends has its size.
fn expect_sizes_met_or_shown(design: Design) {
  grid = Review.of(design)
  for index, edge in design.layout.edges {
    numbers = grid.mesh.edge_points[index]
    is_shown = grid.problems.any(problem => problem is :unmet_sizes(at, _) and at == index)
    expect numbers.is_empty() == (is_shown or grid.counts.cells[index] is none)
    if numbers.is_empty() { continue }

    ends = [
      (edge.settings.sizes?.first, numbers[1], true),
      (edge.settings.sizes?.last, numbers[numbers.size - 2], false),
    ]

    for (size, number, from_start) in ends {
      asked = (size else continue).in_chords(design.reynolds) else panic("it has a number")
      expect measured(design, edge, grid.mesh.points[number].place(), from_start)
        .is_near(asked, 2e-9)
    }
  }
}

test "each edge of the usual patterns can be given a size, whatever its shape" {
  var design =
    Drawing { model: each(drawings.Model.all), pattern: each(drawings.patterns) }.design()
  design.set_angle(7.0)
  for edge in 0..design.layout.edges.size {
    design.layout = sized(design.layout, edge, :chords(0.005), :y_plus(100.0))
  }

  expect not Review.of(design).problems.any(problem => problem is :unmet_sizes(_, _))
  expect_sizes_met_or_shown(design)
}

test "after any edits, a cell has its size or its edge is shown, and no count has changed" (
  drawing: Drawing,
  wishes: [(u8, Wish, Wish); 3],
) {
  first = wishes.map(((edge, first, last)) => drawings.Edit.size(edge, first, last))
  edits = [first, copy drawing.edits.first_items(5)].join([])
  design = Drawing { ..drawing, edits }.design()
  expect_sizes_met_or_shown(design)

  var plain = copy design
  for edge in 0..plain.layout.edges.size {
    plain.layout.change_edge(edge, settings => settings.sizes = none)
  }

  expect Review.of(design).counts == Review.of(plain).counts
}
