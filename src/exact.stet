// Geometry on whole numbers, in which every answer is exact. A grid's points are rounded to these
// before they're checked, and exported as they are, so rounding can't undo a check.
import ./plane { Vec, vec }

pub const decimal_places = 9
pub const units_per_chord = 1_000_000_000

// A billion chords either way, so that the product of two differences fits in an i128.
const max_units = 1_000_000_000_000_000_000

pub type Coordinate = Int where -max_units <= it <= max_units

pub data Point { x: Coordinate, y: Coordinate }

pub fn Point.nearest(place: Vec) -> Point { Point { x: to_units(place.x), y: to_units(place.y) } }

fn to_units(chords: F64) -> Coordinate {
  rounded = (chords * F64(units_per_chord)).round()
  rounded.to_int(-max_units, max_units) else panic("places are kept within range as they come in")
}

pub fn Point.place(self) -> Vec { vec(F64(@x), F64(@y)) / F64(units_per_chord) }

// Twice the area of a triangle. It's positive if the way from a through b to c turns left.
pub fn turn(a: Point, b: Point, c: Point) -> i128 {
  i128(b.x - a.x) * i128(c.y - a.y) - i128(b.y - a.y) * i128(c.x - a.x)
}

pub data Segment { from: Point, to: Point }

// Whether the point is on the segment, ends included.
fn Segment.has(self, point: Point) -> Bool {
  turn(@from, @to, point) == 0
    and min(@from.x, @to.x) <= point.x <= max(@from.x, @to.x)
    and min(@from.y, @to.y) <= point.y <= max(@from.y, @to.y)
}

fn Segment.separates(self, a: Point, b: Point) -> Bool {
  (first, second) = (turn(@from, @to, a), turn(@from, @to, b))
  first < 0 < second or second < 0 < first
}

pub fn Segment.touches(self, other: Segment) -> Bool {
  (@separates(other.from, other.to) and other.separates(@from, @to))
    or @has(other.from)
    or @has(other.to)
    or other.has(@from)
    or other.has(@to)
}

// A step between two points of a list, which it names by their positions.
pub data Link { from: Size, to: Size }

pub fn Link.segment(self, points: [Point]) -> Segment {
  Segment { from: points[@from], to: points[@to] }
}

fn Link.has_end(self, end: Size) -> Bool { @from == end or @to == end }

// Whether two links touch anywhere but at one end that they both name.
fn clash(points: [Point], a: Link, b: Link) -> Bool {
  (first, second) = (a.segment(points), b.segment(points))
  match (b.has_end(a.from), b.has_end(a.to)) {
    (false, false) => first.touches(second)
    (true, true) => true
    (true, false) => second.has(first.to) or first.has(other_end(points, b, a.from))
    (false, true) => second.has(first.from) or first.has(other_end(points, b, a.to))
  }
}

fn other_end(points: [Point], link: Link, end: Size) -> Point {
  points[if link.from == end { link.to } else { link.from }]
}

// Returns the positions of two links that touch anywhere but at an end that they both name. It's
// quick if links that are close in the list are mostly close in the plane, as along a path.
pub fn find_clash(points: [Point], links: [Link]) -> (Size, Size)? {
  if links.is_empty() { return none }
  clash_within(points, links, Run.of(points, links, 0, links.size))
}

// The links from `start` to `end`, and the rectangle around them.
data Run { start: Size, end: Size, low: Point, high: Point }

fn Run.of(points: [Point], links: [Link], start: Size, end: Size) -> Run {
  var low = points[links[start].from], high = points[links[start].from]
  for link in links[start..end] {
    for point in [points[link.from], points[link.to]] {
      low = Point { x: min(low.x, point.x), y: min(low.y, point.y) }
      high = Point { x: max(high.x, point.x), y: max(high.y, point.y) }
    }
  }

  Run { start, end, low, high }
}

fn Run.size(self) -> Int { @end - @start }

fn Run.halves(self, points: [Point], links: [Link]) -> (Run, Run) {
  middle = @start + @size() / 2
  (Run.of(points, links, @start, middle), Run.of(points, links, middle, @end))
}

fn Run.is_apart_from(self, other: Run) -> Bool {
  @high.x < other.low.x or other.high.x < @low.x or @high.y < other.low.y or other.high.y < @low.y
}

fn clash_within(points: [Point], links: [Link], run: Run) -> (Size, Size)? {
  if run.size() == 1 { return none }
  (first, second) = run.halves(points, links)
  clash_within(points, links, first)
    else clash_within(points, links, second)
    else clash_between(points, links, first, second)
}

fn clash_between(points: [Point], links: [Link], a: Run, b: Run) -> (Size, Size)? {
  if a.is_apart_from(b) { return none }
  if a.size() < b.size() { return clash_between(points, links, b, a) }
  if a.size() == 1 {
    return if clash(points, links[a.start], links[b.start]) { (a.start, b.start) } else { none }
  }

  (first, second) = a.halves(points, links)
  clash_between(points, links, first, b) else clash_between(points, links, second, b)
}

// Whether two paths have any point in common.
pub fn paths_touch(first: [Point], second: [Point]) -> Bool {
  require first.size >= 2, second.size >= 2

  points = first + second
  links = ring(points.size)
  first_run = Run.of(points, links, 0, first.size - 1)
  second_run = Run.of(points, links, first.size, points.size - 1)
  clash_between(points, links, first_run, second_run) is not none
}

// How many times closed paths of links go counterclockwise around the place that's just to the
// right of a segment's middle, as it's seen along that segment. The segment may be one of the
// links, but mustn't touch another at its middle.
pub fn winding_beside(points: [Point], links: [Link], beside: Segment) -> Int {
  // Everything is doubled, so that the middle is a whole number.
  height = beside.from.y + beside.to.y
  var turns = 0
  for link in links {
    (from, to) = (points[link.from], points[link.to])
    side = turn(from, to, beside.from) + turn(from, to, beside.to)
    if 2 * from.y <= height < 2 * to.y and side > 0 { turns += 1 }
    if 2 * to.y <= height < 2 * from.y and side < 0 { turns -= 1 }
  }

  // That counted for a place just past the middle in x, or in y if the segment is level. For a link
  // that goes down, or level and toward greater x, that's its left, which it adds one turn to.
  is_link = links.any(link => link.segment(points) == beside)
  was_left = (beside.to.y, beside.from.x) < (beside.from.y, beside.to.x)
  if is_link and was_left { turns - 1 } else { turns }
}

// The links that join this many points in order, and the last to the first.
pub fn ring(count: Size) -> List<Link> {
  List.filled_by(count, from => Link { from, to: (from + 1) % count })
}
