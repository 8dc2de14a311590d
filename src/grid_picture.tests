import extra/tui { Frame }
import ./bunching { Bunching, Toward }
import ./camera { Viewport }
import ./chain
import ./design { Design }
import ./drawings { Drawing }
import ./layout { Layout }
import ./mesh { Patch }
import ./plane { Vec, vec }
import ./samples { Few, asking, review_of, row }

const four_by_four = asking(row(1), [0, 1], 4)

// Shows the first square of a row in 8 columns and 4 rows.
fn picture_of(layout: Layout) -> (Frame, Bool) {
  var picture =
    Picture(Viewport { center: vec(0.49, 2.51), column_width: 0.125, columns: 8, rows: 4 })
  grid = review_of(layout)
  is_whole = draw(edit picture, grid, grid_lines.of(grid.mesh))
  var frame = Frame.new((8, 4))
  picture.paint(edit frame)
  (frame, is_whole)
}

test "lines that are too close to tell apart are thinned out" {
  (coarse, is_coarse_whole) = picture_of(four_by_four)
  (fine, is_fine_whole) = picture_of(asking(row(1), [0, 1], 64))
  expect is_coarse_whole and not is_fine_whole
  expect coarse.text().lines()[1] == "⠉⠉⡏⠉⡏⠉⡏⠉" and fine.text() == coarse.text()
}

test "bad cells are colored and marked, and good ones aren't" {
  expect colors(picture_of(four_by_four).0) == Set.of([Tint.clear.background])

  (dented, _) = picture_of(four_by_four.with_corners_moved([(2, :free(vec(0.3, 2.3)))]).layout)
  expect colors(dented).has(Tint.alarm.background) and dented.text().contains("X")

  leaning =
    four_by_four.with_corners_moved([(2, :free(vec(1.9, 2.2))), (3, :free(vec(0.9, 2.2)))]).layout
  expect colors(picture_of(leaning).0).has(Tint.strong.background)
    and picture_of(leaning).0.text().contains("!")
}

test "a cell that's only skewed is colored, and not marked" {
  leaning =
    four_by_four.with_corners_moved([(2, :free(vec(1.6, 2.4))), (3, :free(vec(0.6, 2.4)))]).layout
  (frame, _) = picture_of(leaning)
  expect colors(frame) == Set.of([Tint.clear.background, Tint.mild.background])
  expect not frame.text().contains("!") and not frame.text().contains("X")
}

test "cells in a jump have a color and a mark of their own, unless they're skewed" {
  // It has four rows, and two columns of which one is three times as wide.
  var uneven = samples.sized(four_by_four, 0, :chords(0.25), none)
  uneven = samples.sized(uneven, 2, none, :chords(0.25))
  uneven.change_edge(0, settings => settings.cells = 2)
  (frame, _) = picture_of(uneven)
  expect colors(frame).has(jump_tint.background) and frame.text().count("#") == 8
  expect not Grade.all.any(grade => tint_of(grade) == jump_tint or mark_of(grade) == jump_mark)

  leaning = uneven.with_corners_moved([(2, :free(vec(1.6, 2.4))), (3, :free(vec(0.6, 2.4)))]).layout
  expect review_of(leaning).jumps.marked.size == 8
  expect colors(picture_of(leaning).0) == Set.of([Tint.clear.background, Tint.mild.background])
  expect not picture_of(leaning).0.text().contains("#")
}

test "an inside-out cell is marked even if badly skewed ones share its character" {
  var picture = Picture(Viewport { center: vec(0.0, 0.0), column_width: 50.0, columns: 1, rows: 1 })
  dented = asking(row(1), [0, 1], 8).with_corners_moved([(2, :free(vec(0.3, 2.3)))]).layout
  grid = review_of(dented)
  _ = draw(edit picture, grid, grid_lines.of(grid.mesh))
  var frame = Frame.new((1, 1))
  picture.paint(edit frame)
  expect grid.quality.badly_skewed > 0 and frame.text().trim() == "X"
}

fn colors(frame: Frame) -> Set<tui.Color> {
  Set.of(frame.runs().flat_map(runs => runs.map(run => run.style.background)))
}

// A block that wraps the nose, and `reach` says how far back it goes on both surfaces.
fn round_the_nose(reach: Few) -> Design {
  var design = Design(:naca("0012"))
  span = 0.12 * F64(reach + 1)
  x = design.wing.value.point_at(0.5 - span).x - 0.1
  corners: [layout.Place; 4] = [
    :on_wing(0.5 + span),
    :on_wing(0.5 - span),
    :free(vec(x, 1.0)),
    :free(vec(x, -1.0)),
  ]
  design.layout = Layout.empty().with_block(corners) catch _ { panic("it fits") }
  design.layout.change_edge(2, settings => settings.bend = 180)
  design
}

type Blocks = wrapping(reach: Few) | drawn(Drawing)

// For two opposite sides. The second may be bunched the other way.
data Division { cells: Few, toward: Toward, strength: Few, is_opposed: Bool }

// Blocks whose first is divided and bunched in any way.
data Divided { blocks: Blocks, divisions: [Division; 2] }

fn Divided.design(self) -> Design {
  var design = match @blocks {
    :wrapping(reach) => round_the_nose(reach)
    :drawn(drawing) => drawing.design()
  }

  block = design.layout.blocks.first() else return design
  for edge in 0..design.layout.edges.size {
    design.layout.change_edge(edge, settings => settings.cells = none)
  }

  for at, division in @divisions {
    (near, far) = (block.sides[at].edge, block.sides[at + 2].edge)
    design.layout.change_edge(near, settings => {
      settings = settings.with_sizes(none)
      settings.cells = [[70, 21, 2, 1], [2, 9, 40, 1]][at][division.cells]
      settings.bunching = Bunching {
        toward: division.toward,
        ratio: [1e3, 1e6, 30.0, 2.0][division.strength],
      }
    })

    chain.spread_spacing(edit design.layout, near)
    if division.is_opposed {
      design.layout.change_edge(far, settings => settings.bunching = settings.bunching.flipped())
    }
  }

  design
}

// All of a block's lines in one direction, with its two sides.
fn paths_of(mesh: Mesh, patch: Patch, is_upright: Bool) -> List<List<Vec>> {
  (across, up) = (patch.across + 1, patch.up + 1)
  if is_upright {
    List.filled_by(across, column => List.filled_by(up, at => mesh.node(patch, column, at)))
  } else {
    List.filled_by(up, at => List.filled_by(across, column => mesh.node(patch, column, at)))
  }
}

// Tries points all along every line. A short piece may be drawn straight, so what's drawn can be up
// to two columns from them, and so can the place where the line was too close to another.
fn expect_every_line(grid: Review, viewport: Viewport) {
  var picture = Picture(viewport), frame = Frame.new((viewport.columns, viewport.rows))
  is_whole = draw(edit picture, grid, grid_lines.of(grid.mesh))
  picture.paint(edit frame)
  shown = frame.runs()
    .map(runs => runs.map(run => run.text).join("").pad_end(viewport.columns).char_list())
  for patch in grid.mesh.patches {
    for paths in [true, false].map(is_upright => paths_of(grid.mesh, patch, is_upright)) {
      for line in 1..paths.size - 1 {
        for step in 0..4 * (paths[line].size - 1) {
          point = paths[line][step / 4].mix(paths[line][step / 4 + 1], F64(step % 4) / 4.0)
          (x, y) = viewport.character_at(viewport.locate(point)) else continue
          if not (2 <= x < viewport.columns - 2 and 1 <= y < viewport.rows - 1) { continue }
          if shown[y - 1..=y + 1].any(text => text[x - 2..=x + 2].any(letter => letter != ' ')) {
            continue
          }

          near =
            paths.count(path => plane.distance_to_path(path, point) < 3.6 * viewport.column_width)
          expect near >= 2 and not is_whole
        }
      }
    }
  }
}

test "a line in view is drawn, unless it's too close to another and the note shows" (
  divided: Divided,
  zoom: Few,
) {
  grid = Review.of(divided.design())
  patch = grid.mesh.patches.first() else return
  column_width = [0.003, 0.02, 0.0005, 0.1][zoom]
  for eighths in 0..=8 {
    for row in [1, patch.up / 2] {
      center = grid.mesh.node(patch, patch.across * eighths / 8, row)
      expect_every_line(grid, Viewport { center, column_width, columns: 50, rows: 21 })
    }
  }
}

test "a line that's close to one neighbor at each end is drawn across the gap between them" {
  var crossed = asking(row(1), [0, 1], 1)
  for edge in [0, 2] {
    crossed.change_edge(edge, settings => {
      settings = layout.Settings { cells: 2, bunching: Bunching { toward: :start, ratio: 1000.0 } }
    })
  }

  (frame, is_whole) = picture_of(crossed)
  expect is_whole and frame.text().lines().count(line => not line.is_blank()) == 4
}
