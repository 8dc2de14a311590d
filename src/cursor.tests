import ./samples { design_of, free, row }

const viewport = Viewport { center: vec(0.0, 0.0), column_width: 0.018, columns: 80, rows: 24 }

fn near(x: F64, y: F64) -> Cursor { Cursor { at: vec(x, y) } }

test "steering lands on round numbers" {
  expect near(0.101, 0.123).steered(10, 0, viewport) == near(0.3, 0.123)
  expect near(0.101, 0.123).steered(0, -1, viewport) == near(0.101, 0.05)
  expect near(plane.max_coordinate, 0.0).steered(1, 0, viewport) is none
}

test "the cursor snaps to a corner, a landmark or the outline, if one is near" {
  design = design_of(row(1))
  expect near(0.98, 2.03).target(design, viewport) == free(1, 2)
  expect near(0.97, 0.01).target(design, viewport) == :on_wing(0.0)
  expect near(0.3, 0.08).target(design, viewport) is :on_wing(station) and 0.3 < station < 0.4
  expect near(0.3, 0.12).target(design, viewport) == :free(vec(0.3, 0.12))
}

test "a cursor that was sent somewhere snaps only to what's exactly there" {
  beside = Cursor.sent_to(vec(1.001, 0.0))
  expect beside.target(design_of(row(1)), viewport) == :free(vec(1.001, 0.0))
  expect Cursor { ..beside, at: vec(1.0, 0.0) }.target(design_of(row(1)), viewport) == :on_wing(0.0)
}

test "a corner can be moved a short way" {
  expect near(0.98, 2.0).target(design_of(row(1)), viewport, moving: 1) == :free(vec(0.98, 2.0))
}

test "jumping visits every corner and landmark, and every edge" {
  design = design_of(row(1))
  var cursor = near(-0.1, 1.9), visited = List<Vec>(), edges = List<Size?>()
  for _ in 0..7 {
    cursor = cursor.at_next_stop(design, 1) else panic("there are stops")
    visited.push(cursor.at)
  }

  expect visited[..2] == [vec(0.0, 2.0), vec(1.0, 2.0)]
  expect visited[4..] == [vec(1.0, 0.0), vec(0.0, 0.0), vec(0.0, 2.0)]
  for _ in 0..4 {
    cursor = cursor.at_next_edge(design, -1) else panic("there are edges")
    edges.push(cursor.selected_edge(design))
  }

  expect edges == [3, 2, 1, 0]
}
