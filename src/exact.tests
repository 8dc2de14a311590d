type Small = Int where 0 <= it <= 5

fn at(x: Coordinate, y: Coordinate) -> Point { Point { x, y } }

fn is_simple(points: [Point]) -> Bool { find_clash(points, ring(points.size)) is none }

test "a turn of one unit is seen across the whole plane" {
  (a, b) = (at(-max_units, -max_units), at(max_units, max_units))
  expect turn(a, b, at(0, 1)) > 0 and turn(a, b, at(1, 0)) < 0 and turn(a, b, at(7, 7)) == 0
}

test "a ring clashes with itself if it crosses, touches or doubles back" {
  expect is_simple([at(0, 0), at(2, 0), at(4, 0), at(4, 4), at(0, 4)])
  expect not is_simple([at(0, 0), at(4, 4), at(4, 0), at(0, 4)])
  expect not is_simple([at(0, 0), at(4, 0), at(4, 4), at(2, 0), at(0, 4)])
  expect not is_simple([at(0, 0), at(4, 0), at(2, 0)])
  expect not is_simple([at(0, 0), at(4, 0)])
}

// Two segments touch if they have a point in common. With ends this small, that point is a whole
// number of steps along the first, for some step of at least a fiftieth of its length.
fn has_common_point(a: Segment, b: Segment, besides: Point? = none) -> Bool {
  for parts in 1..=50 {
    for step in 0..=parts {
      x = a.from.x * parts + (a.to.x - a.from.x) * step
      y = a.from.y * parts + (a.to.y - a.from.y) * step
      if besides is some(end) and (x, y) == (end.x * parts, end.y * parts) { continue }
      (from_x, from_y) = (b.from.x * parts - x, b.from.y * parts - y)
      (to_x, to_y) = (b.to.x * parts - x, b.to.y * parts - y)
      if from_x * to_y == from_y * to_x and from_x * to_x + from_y * to_y <= 0 { return true }
    }
  }

  false
}

test "segments touch just when they have a point in common" (ends: [(Small, Small); 4]) {
  points = ends.map(((x, y)) => at(x, y))
  (a, b) = (Segment { from: points[0], to: points[1] }, Segment { from: points[2], to: points[3] })
  expect a.touches(b) == has_common_point(a, b)
}

test "links that share an end clash just when they have another point in common" {
  (hub, tips) = (at(2, 2), List.filled_by(2, _ => at(each(0, 1, 2, 4), each(0, 1, 2, 4))))
  if tips.has(hub) { return }
  points = [hub, tips[0], tips[1]]
  a = each(Link { from: 0, to: 1 }, Link { from: 1, to: 0 })
  b = each(Link { from: 0, to: 2 }, Link { from: 2, to: 0 })
  expect clash(points, a, b) == has_common_point(a.segment(points), b.segment(points), hub)
}

test "the search finds a clash whenever trying every pair does" (corners: List<(Small, Small)>) {
  points = corners.map(((x, y)) => at(x, y))
  links = ring(points.size)
  var has_clash = false
  for index, link in links {
    if links[..index].any(earlier => clash(points, earlier, link)) { has_clash = true }
  }

  found = find_clash(points, links)
  expect (found is not none) == has_clash
  if found is some((a, b)) { expect a != b and clash(points, links[a], links[b]) }
}

fn winding(points: [Point], links: [Link], around: Point) -> Int {
  winding_beside(points, links, Segment { from: around, to: around })
}

test "winding counts the turns around a point, and their direction" {
  diamond = [at(0, -2), at(2, 0), at(0, 2), at(-2, 0)]
  expect winding(diamond, ring(4), at(0, 0)) == 1
  expect winding(diamond.reversed(), ring(4), at(0, 0)) == -1
  expect winding(diamond, ring(4) + ring(4), at(1, 0)) == 2
  expect winding(diamond, ring(4), each(at(-3, 0), at(3, 0), at(-1, 2))) == 0
}

test "the right of a ring's own link is outside it, unless it runs clockwise" {
  corners = [at(0, 0), at(1, 0), at(2, 1), at(2, 2), at(1, 3), at(0, 3), at(-1, 2), at(-1, 1)]
  link = ring(8)[each(0..8)]
  expect winding_beside(corners, ring(8), link.segment(corners)) == 0
  expect winding_beside(corners.reversed(), ring(8), link.segment(corners.reversed())) == -1
}

test "paths aren't closed, or joined to each other" {
  cup = [at(0, 4), at(0, 0), at(4, 0), at(4, 4)]
  expect not paths_touch(cup, [at(2, 9), at(2, 1)]) and paths_touch(cup, [at(2, 9), at(2, 0)])
}

type Path = List<(Small, Small)> where 2 <= it.size <= 5

fn segments_of(path: [Point]) -> List<Segment> {
  List.filled_by(path.size - 1, from => Segment { from: path[from], to: path[from + 1] })
}

test "paths touch just when two of their segments do" (first: Path, second: Path) {
  (a, b) = (first.map(((x, y)) => at(x, y)), second.map(((x, y)) => at(x, y)))
  expect paths_touch(a, b)
    == segments_of(a).any(one => segments_of(b).any(other => one.touches(other)))
}
