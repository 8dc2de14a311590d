// Draws the wing, the blocks and the grid.
import extra/tui { Frame, Style }
import ./app { App }
import ./camera { Viewport }
import ./four
import ./grid_picture
import ./layout { block_label, corner_label, edge_label }
import ./picture { Ink, Picture }
import ./plane
import ./problems

// In columns. A shorter edge has no room for its number of cells.
const min_labeled_length = 8.0

pub fn draw(edit frame: Frame, app: App, viewport: Viewport) {
  var picture = Picture(viewport)
  is_whole = grid_picture.draw(edit picture, app.review.value, app.lines.value)
  picture.path(app.design.wing.outline, :wing)
  draw_conflicts(edit picture, app)
  draw_edges(edit picture, app)
  draw_corners(edit picture, app)
  draw_draft(edit picture, app)
  picture.paint(edit frame)

  if not is_whole {
    frame.put(0, frame.rows - 1, "Zoom in for every line", Style { dim: true })
  }

  if viewport.character_at(viewport.locate(app.cursor.at)) is some((column, row)) {
    frame.put(column, row, "+", Style { bold: true, reverse: true })
  }
}

fn draw_edges(edit picture: Picture, app: App) {
  (design, counts) = (app.design.value, app.review.counts)
  selected = app.cursor.selected_edge(design)
  at_fault = Set.of(app.review.problems.flat_map(problems.edges_at_fault))
  for index, edge in design.layout.edges {
    is_tied = selected is some(chosen) and counts.chains[chosen] == counts.chains[index]
    is_at_fault = at_fault.has(index) or counts.cells[index] is none
    ink = edge_ink(selected == index, is_at_fault, is_tied, design.layout.follows_wing(edge))
    shape = design.shape(edge)
    picture.path(shape, ink)

    middle = design.point_on(edge, 0.5)
    length = plane.distance(shape[0], shape[shape.size - 1]) / picture.viewport.column_width
    alarm = Style { ..Ink.fault.style, reverse: true }
    if counts.cells[index] is some(cells) {
      if design.size_fault(edge, cells) is not none {
        picture.write(middle, edge_label(index), alarm, indent: 1)
      } else if is_tied and length >= min_labeled_length {
        picture.write(middle, "{cells}", ink.style, indent: 1)
      }
    } else if edge.settings.cells is some(asked) {
      picture.write(middle, "{edge_label(index)}={asked}", alarm, indent: 1)
    }
  }
}

table edge_ink(is_selected: Bool, is_at_fault: Bool, is_tied: Bool, follows_wing: Bool) -> Ink {
  true | _    | _    | _    => :selected
  _    | true | _    | _    => :fault
  _    | _    | true | _    => :tied
  _    | _    | _    | true => :surface
  _    | _    | _    | _    => :edge
}

// Names the blocks that tie conflicting demands together, which are empty.
fn draw_conflicts(edit picture: Picture, app: App) {
  design = app.design.value
  for problem in app.review.problems {
    :conflict(conflict) = problem else continue
    for block in conflict.blocks {
      [a, b, c, d] = four.map(design.layout.blocks[block].sides, side => {
        design.point_on(design.layout.edges[side.edge], 0.5)
      })

      picture.write((a + b + c + d) / 4.0, block_label(block), Ink.fault.style)
    }
  }
}

fn draw_corners(edit picture: Picture, app: App) {
  design = app.design.value
  for place in design.layout.corners { picture.write(design.position(place), "o", Ink.edge.style) }
  edge = design.layout.edges[app.cursor.selected_edge(design) else return]
  for corner in [edge.from, edge.to] {
    picture.write(design.corner_position(corner), corner_label(corner), Ink.selected.style)
  }
}

// Shows where Space would put a corner, and the sides that it would make or move.
fn draw_draft(edit picture: Picture, app: App) {
  design = app.design.value
  target = design.position(app.target(picture.viewport))
  match app.mode {
    :looking => {}
    :drawing(corners) => {
      points = corners.map(place => design.position(place))
      picture.path(points + [target], :draft)
      if points.size == 3 { picture.line(target, points[0], :draft) }
      for at, point in points { picture.write(point, "{at + 1}", Ink.draft.style) }
    }
    :moving(corner) => for edge in design.layout.edges {
      if edge.from == corner {
        picture.line(target, design.corner_position(edge.to), :draft)
      }

      if edge.to == corner {
        picture.line(target, design.corner_position(edge.from), :draft)
      }
    }
  }

  picture.write(target, "*", Ink.draft.style)
}
