// The panel beside the picture: the chord, the grid's size and quality, the selected edge, and the
// problems.
import extra/term_ui as ui
import extra/tui { Run, Style }
import ./app { App }
import ./design { Design }
import ./exact
import ./grid_picture
import ./jumps
import ./layout { Edge, block_label, corner_label, edge_label }
import ./notation
import ./picture { Ink, Tint }
import ./plane
import ./problems
import ./quality { Grade }
import ./review { Review }
import ./sizes { CellSize }

const width = 29

// More than fit on a tall terminal.
const max_problems_listed = 60

pub fn show(app: App) {
  listed = app.review.problems.first_items(max_problems_listed).map(problems.describe)
  ui.with_size(width: :fixed(width), (_, rows) => {
    first = listed.first() else return status(app)

    // The first problem, and a row for any ellipsis after it, may take up to half of the panel from
    // what's above. The others get only what's left.
    needed = tui.wrap([Run { text: first }], width).size + 1
    ui.column(height: :at_most(rows - min(needed, rows / 2)), () => status(app))
    ui.column(height: :fill, () => ui.text(listed.join("\n"), style: Ink.fault.style))
  })
}

fn status(app: App) {
  // The title bar has no room for this at 80 columns. It comes first so that it's never cut off.
  if app.design.chord is some(chord) { ui.label("Chord {chord} m") }
  if app.save_status is :failed(reason) {
    ui.text("NOT SAVED: {reason}", style: Style { ..Ink.fault.style, reverse: true })
  }

  if not app.design.layout.blocks.is_empty() { summary(app.review.value) }
  if app.cursor.selected_edge(app.design.value) is some(edge) {
    edge_details(app.design.value, app.review.value, edge)
    ui.separator()
  }
}

fn summary(grid: Review) {
  cells = "{grid.mesh.cells.size.with_commas()} cells,"
  skew = "worst skew {grid.quality.worst_skew.to_fixed(2)}"

  // These are labels because a crowded panel takes rows away from a paragraph.
  if "{cells} {skew}".size <= width {
    ui.label("{cells} {skew}")
  } else {
    ui.label(cells)
    ui.label(skew)
  }

  legend(:skewed, "{grid.quality.skewed.with_commas()} skewed")
  legend(:badly_skewed, "{grid.quality.badly_skewed.with_commas()} badly skewed")
  legend(:inside_out, "{grid.quality.inside_out.with_commas()} inside out")
  in_jumps = "{grid.jumps.marked.size.with_commas()} in a jump over {jumps.marked_above}"
  key_line(grid_picture.jump_tint, grid_picture.jump_mark, in_jumps)
  ui.text("Worst jump {(grid.jumps.worst?.ratio else 1.0).to_fixed(2)}")
  ui.separator()
}

fn legend(grade: Grade, text: Str) {
  key_line(grid_picture.tint_of(grade), grid_picture.mark_of(grade), text)
}

fn key_line(tint: Tint, mark: Str, text: Str) {
  swatch = Style { color: :white, background: tint.background }
  ui.styled_text([Run { text: mark.pad_end(1), style: swatch }, Run { text: " {text}" }])
}

fn edge_details(design: Design, grid: Review, index: Size) {
  edge = design.layout.edges[index]
  blocks = design.layout.blocks_on(index).map(block_label).join(" and ")
  ends = "{corner_label(edge.from)}-{corner_label(edge.to)}"
  ui.text("{edge_label(index)}: {ends}, on {blocks}", style: Ink.selected.style)
  ui.text(count_line(design, grid, index))
  if edge.settings.sizes is some(sizes) {
    if sizes.first is some(size) { ui.text(size_line(design, size, edge.from)) }
    if sizes.last is some(size) { ui.text(size_line(design, size, edge.to)) }
  } else {
    ui.text(bunching_line(edge))
  }

  if end_sizes(grid, index) is some((first, last)) { ui.text("First {first}, last {last}") }
  if grid.mesh.growths.get(index) is some(some(growth)) { ui.text("Growth {growth.to_fixed(2)}") }
  if design.layout.follows_wing(edge) {
    ui.text("Follows the wing")
  } else if edge.settings.bend != 0 {
    ui.text("Bent {edge.settings.bend}°")
  }

  if design.layout.boundary_name(edge) is some(name) { ui.text("Boundary: {name}") }
}

fn count_line(design: Design, grid: Review, index: Size) -> Text {
  asked = design.layout.edges[index].settings.cells
  cells = grid.counts.cells[index] else {
    return if asked is some(mine) { "Asks for {mine}, in conflict" } else { "Tied to a conflict" }
  }

  count = cells.with_noun("cell", "cells")
  if asked is not none { return "{count}, asked here" }
  for other, edge in design.layout.edges {
    if grid.counts.chains[other] == grid.counts.chains[index] and edge.settings.cells is not none {
      return "{count}, from {edge_label(other)}"
    }
  }

  "{count}, by default"
}

fn size_line(design: Design, size: CellSize, corner: Size) -> Text {
  match size {
    :chords(chords) => "Size {chords} at {corner_label(corner)}"
    :y_plus(y_plus) => {
      asked = "y+ {y_plus} at {corner_label(corner)}"
      chords = size.in_chords(design.reynolds) else return asked
      "{asked} is {notation.scientific(chords, max_figures: 4)}"
    }
  }
}

fn bunching_line(edge: Edge) -> Text {
  bunched = "Bunched {edge.settings.bunching.ratio}:1"
  match edge.settings.bunching.toward {
    :nowhere => "Evenly spaced"
    :start => "{bunched} at {corner_label(edge.from)}"
    :end => "{bunched} at {corner_label(edge.to)}"
    :both_ends => "{bunched} at both ends"
    :middle => "{bunched} in the middle"
  }
}

// The lengths of an edge's first and last cells, if it has been divided.
fn end_sizes(grid: Review, index: Size) -> (Text, Text)? {
  [first, second, ..] = try grid.mesh.edge_points.get(index) else return none
  numbers = grid.mesh.edge_points[index]
  (before_last, last) = (numbers[numbers.size - 2], numbers[numbers.size - 1])
  (length_text(grid, first, second), length_text(grid, before_last, last))
}

// To two significant figures.
fn length_text(grid: Review, from: Size, to: Size) -> Text {
  length = plane.distance(grid.mesh.points[from].place(), grid.mesh.points[to].place())
  length.to_fixed((1.0 - length.log10().floor()).to_int_clamped(0, exact.decimal_places))
}
