import ./samples { Few }
import ./wing { Wing }

const diamond = [vec(1.0, 0.0), vec(0.5, 0.1), vec(0.0, 0.0), vec(0.5, -0.05), vec(1.0, 0.0)]

test "every way of listing a section gives the same outline" {
  text = each(
    "Diamond\n1 0\n0.5 0.1\n0 0\n0.5 -0.05\n1 0\n",
    "Diamond\r\n\r\n# clockwise\r\n1,0\r\n0.5,-0.05\r\n0,0\r\n0,0\r\n0.5,0.1\r\n1,0",
    " Diamond\n3. 3.\n\n0 0\n0.5 0.1\n1 0\n\n0 0\n0.5 -0.05\n1 0\n",
    "\u{feff}Diamond\n300 50\n200 70\n100 50\n200 40\n300 50\n",
  )

  expect parse(text) == :listed(Listing { name: "Diamond", points: copy diamond })
}

test "the title can be left out" { expect parse("1 0.1\n0 0\n1 -0.1").title() == "Wing section" }

test "what isn't a wing is refused" {
  expect parse("") fails BadOutline.fault(:too_few_points)
  expect parse("A\n1 0\nB\n") fails BadOutline.bad_line(3)
  expect parse("1 0\n1 1\n1 2\n") fails BadOutline.fault(:out_of_range)
  expect parse("0 0\n1 -0.1\n1 0.1\n") fails BadOutline.fault(:wrong_start)
  expect parse("1 0\n0 0\n1 0\n") fails BadOutline.fault(:crosses_itself)
  expect parse("1 -0.1\n0.5 0.1\n0 0\n0.5 -0.1\n1 0.1\n") fails BadOutline.fault(:crosses_itself)
}

test "any numbers are read or refused, without a panic" (rows: List<(F64, F64)>) {
  _ = parse(rows.map(((x, y)) => "{x} {y}").join("\n")) catch _ {}
}

type Order = selig | clockwise | lednicer

// A symmetric wing with one nose, and one of the ways in which a file may list it.
data Symmetric {
  order: Order,
  points_per_surface: u8,
  has_point_at_nose: Bool,
  // With any, the front is flat.
  more_points_in_front: Few,
  tail_height: Few,
  // How much further back the lower surface is, in trillionths of a chord.
  noise: i8,
  size: Few,
  center_line: i8,
}

fn Symmetric.text(self) -> Text {
  count = Int(@points_per_surface) + 3
  var upper = List.filled_by(count, at => {
    x = (F64(at + 1) / F64(count)).powi(2)
    vec(x, 0.15 * (x.sqrt() - x) + 0.01 * F64(@tail_height) * x)
  })

  for _ in 0..@more_points_in_front { upper.insert(0, vec(upper[0].x, upper[0].y * 0.7)) }
  lower = upper.map(point => vec(point.x + 1e-12 * F64(@noise), -point.y))
  tip = vec(if @more_points_in_front == 0 { 0.0 } else { upper[0].x }, 0.0)
  nose: List<Vec> = if @has_point_at_nose { [tip] } else { [] }
  rows = match @order {
    :selig => upper.reversed() + nose + lower
    :clockwise => lower.reversed() + nose + upper
    :lednicer => nose + upper + nose + lower
  }

  counts = if @order is :lednicer { "{rows.size / 2} {rows.size / 2}\n" } else { "" }
  placed = rows.map(row => (row + vec(0.0, F64(@center_line) / 7.0)) * 7.0.powi(@size))
  counts + placed.map(point => "{point.x} {point.y}").join("\n")
}

test "a symmetric wing is centered on y = 0 with its nose at the origin, however it's listed" (
  listed: Symmetric,
) {
  model = Wing(parse(listed.text()), 0.0)
  expect model.point_at(model.nose) == vec(0.0, 0.0)
  for point in model.outline {
    expect plane.distance_to_path(model.outline, vec(point.x, -point.y)) < 1.5e-9
  }
}

fn nose_and_tail(front: Str) -> (Vec, Vec) {
  model = Wing(parse("1 0\n0.3 0.1\n{front}\n0.3 -0.1\n1 0"), 0.0)
  (model.point_at(model.nose), model.point_at(model.tails[0]))
}

test "a flat front's nose is midway between its highest and lowest points" {
  front = each("0 0.05\n0 -0.01", "0 0.05\n0 0.04\n0 -0.01", "4e-10 0.05\n0 0.02\n1e-10 -0.01")
  expect nose_and_tail(front) == (vec(0.0, 0.0), vec(1.0, -0.02))
}

test "points that don't tie, or aren't neighbors, are placed by the first that's furthest forward" {
  front = each("0 0.05\n1e-9 -0.01", "0 0.05\n0.1 0\n0 -0.05", "0 0.05\n0 0.04\n0.1 0\n0 -0.05")
  expect nose_and_tail(front) == (vec(0.0, 0.0), vec(1.0, -0.05))
}

test "a file still gives the section that it used to, even if it can't be centered" {
  // Once it's centered and rounded, its surfaces touch just ahead of the tail.
  text = "1 0\n0.99 3e-10\n0 0.1000000005\n0 -0.1000000005\n0.99 -3e-10\n1 0"
  expect parse(text) fails BadOutline.fault(:crosses_itself)
  expect gave_uncentered(text, parse_with(text, from_foremost))
  expect not gave_uncentered(each(text, ""), :naca("0012"))
}

test "a Selig file is read even if its first point could be Lednicer's counts" {
  expect parse("4 2\n3 2.4\n2 2.4\n0 2\n2 1.8\n3 1.8\n4 2")
    == parse("1 0\n0.75 0.1\n0.5 0.1\n0 0\n0.5 -0.05\n0.75 -0.05\n1 0")
  expect parse("3 3\n0 0\n0.5 0.1\n1 -0.1\n0 0\n0.5 -0.1\n1 0.1") fails BadOutline.fault(
    :crosses_itself
  )
}
