import ./outline_file { parse }
import ./samples { Few }
import ./wing { Wing }

type Order = selig | clockwise | lednicer

// A symmetric wing with one nose, and one of the ways in which a file may list it.
data Symmetric {
  order: Order,
  points_per_surface: u8,
  has_point_at_nose: Bool,
  // With any, the front is flat.
  more_points_in_front: Few,
  tail_height: Few,
  // How much further back the lower surface is, in trillionths of a chord.
  noise: i8,
  size: Few,
  center_line: i8,
}

fn Symmetric.text(self) -> Text {
  count = Int(@points_per_surface) + 3
  var upper = List.filled_by(count, at => {
    x = (F64(at + 1) / F64(count)).powi(2)
    vec(x, 0.15 * (x.sqrt() - x) + 0.01 * F64(@tail_height) * x)
  })

  for _ in 0..@more_points_in_front { upper.insert(0, vec(upper[0].x, upper[0].y * 0.7)) }
  lower = upper.map(point => vec(point.x + 1e-12 * F64(@noise), -point.y))
  tip = vec(if @more_points_in_front == 0 { 0.0 } else { upper[0].x }, 0.0)
  nose: List<Vec> = if @has_point_at_nose { [tip] } else { [] }
  rows = match @order {
    :selig => upper.reversed() + nose + lower
    :clockwise => lower.reversed() + nose + upper
    :lednicer => nose + upper + nose + lower
  }

  counts = if @order is :lednicer { "{rows.size / 2} {rows.size / 2}\n" } else { "" }
  placed = rows.map(row => (row + vec(0.0, F64(@center_line) / 7.0)) * 7.0.powi(@size))
  counts + placed.map(point => "{point.x} {point.y}").join("\n")
}

test "a symmetric wing is centered on y = 0 with its nose at the origin, however it's listed" (
  listed: Symmetric,
) {
  model = Wing(parse(listed.text()), 0.0)
  expect model.point_at(model.nose) == vec(0.0, 0.0)
  for point in model.outline {
    expect plane.distance_to_path(model.outline, vec(point.x, -point.y)) < 1.5e-9
  }
}

fn nose_and_tail(front: Str) -> (Vec, Vec) {
  model = Wing(parse("1 0\n0.3 0.1\n{front}\n0.3 -0.1\n1 0"), 0.0)
  (model.point_at(model.nose), model.point_at(model.tails[0]))
}

test "a flat front's nose is midway between its highest and lowest points" {
  front = each("0 0.05\n0 -0.01", "0 0.05\n0 0.04\n0 -0.01", "4e-10 0.05\n0 0.02\n1e-10 -0.01")
  expect nose_and_tail(front) == (vec(0.0, 0.0), vec(1.0, -0.02))
}

test "points that don't tie, or aren't neighbors, are placed by the first that's furthest forward" {
  front = each("0 0.05\n1e-9 -0.01", "0 0.05\n0.1 0\n0 -0.05", "0 0.05\n0 0.04\n0.1 0\n0 -0.05")
  expect nose_and_tail(front) == (vec(0.0, 0.0), vec(1.0, -0.05))
}
