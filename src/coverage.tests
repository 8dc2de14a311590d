import ./counts
import ./drawings { Drawing }
import ./layout { Place }
import ./outline_file
import ./quality
import ./samples { Tile, asking, design_of, free, square, tiled }

const tail: Place = :on_wing(0.0)
const nose: Place = :on_wing(0.5)

fn faults_in(design: Design) -> List<Fault> {
  faults(design, mesh.fill(design, counts.carry(design.layout)))
}

fn faults_of(blocks: [[Place; 4]]) -> List<Fault> {
  var design = Design(:naca("0012"))
  for corners in blocks {
    design.add_block(corners) catch _ { panic("the test's blocks fit") }
  }

  faults_in(design)
}

fn box(left: F64, bottom: F64, right: F64, top: F64) -> [Place; 4] {
  [
    :free(vec(left, bottom)),
    :free(vec(right, bottom)),
    :free(vec(right, top)),
    :free(vec(left, top)),
  ]
}

test "tiles have no faults, even with holes or touching at corners" (tiles: List<Tile>) {
  expect faults_in(design_of(tiled(tiles))).is_empty()
}

test "a small block is found wherever it lies on a tile" (tiles: List<Tile>, spot: Tile) {
  (x, y) = (F64(spot.x), F64(spot.y + 2))
  layout = tiled(tiles).with_block(box(x + 0.4, y + 0.4, x + 0.6, y + 0.6))
  is_on_tile = tiles.any(tile => (tile.x, tile.y) == (spot.x, spot.y))
  expect faults_in(design_of(layout)).size == if is_on_tile { 4 } else { 0 }
}

test "blocks may stand on both surfaces of the wing" {
  over = [nose, tail, free(1, 1), free(0, 1)]
  under = [nose, tail, free(1, -1), free(0, -1)]
  expect faults_of([over, under]).is_empty()
}

test "blocks that overlap are found" {
  expect faults_of([square(0, 2), box(0.5, 2.5, 3.0, 4.0)]) is [:edges_touch(_, _)]
  expect faults_of([box(0.0, 2.0, 5.0, 7.0), [free(0, 2), free(2, 3), free(2, 4), free(1, 4)]])
    is [:edge_covered(4), ..]
}

test "the two edges that cross are the ones that are named" {
  spike = [free(1, 5), :free(vec(1.5, 2.5)), free(3, 5), free(2, 6)]
  expect faults_of([box(0.0, 2.0, 4.0, 3.0), spike]) is [:edges_touch(2, 4 | 5)]
  expect faults_of([spike, box(0.0, 2.0, 4.0, 3.0)]) is [:edges_touch(0 | 1, 6)]
}

test "blocks that meet along part of an edge don't match, and are found" {
  expect faults_of([box(0.0, 2.0, 2.0, 3.0), square(0, 3)]) is [:edges_touch(_, _)]
}

test "an edge through the wing, or inside it, is found" {
  expect faults_of([box(0.3, -1.0, 2.0, 1.0)]) == [:edge_cuts_wing(3)]
  expect faults_of([box(0.3, -0.01, 0.4, 0.01)]).size == 4
  expect faults_of([[nose, free(2, -1), free(3, 0), free(2, 1)]]).has(:edge_cuts_wing(0))
}

test "an edge that stands on the wing may not pass through it, at its start or at its end" {
  expect faults_of([[nose, free(2, 0), free(2, 1), free(0, 1)]]) == [:edge_cuts_wing(0)]
  expect faults_of([[free(2, 0), nose, free(0, -1), free(2, -1)]]) == [:edge_cuts_wing(0)]
}

test "an edge that only nicks the wing beside its own corner is found" {
  // Across the wedge's tip, this one is inside for a thousandth of a chord.
  var design = Design(outline_file.parse("1 0.1\n0 0\n1 -0.1"))
  near_tip = Place.on_wing(design.wing.value.nearest(vec(0.005, 0.0005)))
  far_side = each(-1, 1)
  design.add_block([near_tip, free(0, -1), free(2 * far_side, -2), free(2 * far_side, 2)])
  expect faults_in(design).has(:edge_cuts_wing(if far_side == 1 { 0 } else { 3 }))
}

test "an edge through the wing is found even if it's shared" {
  expect faults_of([box(-1.0, -1.0, 0.5, 1.0), box(0.5, -1.0, 2.0, 1.0)]) == [:edge_cuts_wing(1)]

  // Here the outer edges are all in order, and the shared one leaves the nose through the wing.
  over = [nose, free(2, 0), free(2, 1), free(0, 1)]
  under = [nose, free(2, 0), free(2, -1), free(0, -1)]
  expect faults_of([over, under]) == [:edge_cuts_wing(0)]
}

test "a block that swallows the wing is found" {
  expect faults_of([box(-1.0, -1.0, 2.0, 1.0)]) == [:wing_covered]
  expect faults_of([[tail, free(1, 1), free(-3, 0), free(1, -1)]]) == [:wing_covered]
  expect faults_of([box(-5.0, -5.0, 5.0, 5.0), [nose, tail, free(1, 1), free(0, 1)]])
    is [:edge_covered(4), ..]
}

test "a block that stands on the wing is found if it has so few cells that it swallows it" {
  var design = Design(:naca("0012"))
  design.layout =
    design.layout.with_block([:on_wing(0.95), :on_wing(0.05), free(-1, 1), free(-1, -1)])
  design.layout = asking(design.layout, [0], 1)
  expect faults_in(design) == [:wing_covered]
}

test "a block that swallows the wing is found even if another stands on it" {
  var design = Design(outline_file.parse("1 0\n0.5 0.3\n0 0\n0.5 0.2\n1 0"))
  point = Place.on_wing(design.wing.nose)
  design.add_block([tail, point, free(0, -1), free(1, -1)])

  // This one slips through the gap that a single cell leaves under the arch.
  design.add_block([point, :free(vec(0.5, 0.01)), tail, :free(vec(0.5, 1.0))])
  for edge in [4, 5] {
    design.layout.change_edge(edge, settings => settings.bend = -15)
  }

  design.layout = asking(design.layout, [0], 1)
  expect faults_in(design) == [:wing_covered]
}

test "one cell from the tail to the nose reaches the middle of a symmetric wing" {
  var design = Design(:naca("0012"))
  design.add_block([tail, nose, free(0, -1), free(1, -1)])
  design.layout = asking(design.layout, [0], 1)
  expect faults_in(design) == [:wing_covered]
}

test "whether cells cover a symmetric wing depends on neither its side nor its angle" (
  angle: wing.Angle,
  few: samples.Few,
) {
  var design =
    Design(each(:naca("0012"), outline_file.parse("1 0\n0.5 0.1\n0 0\n0.5 -0.1\n1 0")), angle)
  side = each(1.0, -1.0)
  [behind, ahead] = [1.0, 0.0].map(x => {
    Place.free(vec(0.25, 0.0) + plane.rotated(vec(x - 0.25, side), -angle.to_radians()))
  }) else panic("there are two")

  design.add_block([:on_wing(design.wing.nose), tail, behind, ahead])
  edge = samples.edge_between(design.layout, :on_wing(design.wing.nose), tail)
  expected: List<Fault> = if few == 0 { [:wing_covered] } else { [] }
  design.layout = asking(design.layout, [edge], few + 1)
  expect faults_in(design) == expected
}

test "two cells are enough to follow a surface, at any angle" {
  var design = Design(:naca(each("0012", "2412", "9401")), each(0.0, 20.0, -20.0))
  point = Place.on_wing(design.wing.nose)
  design.add_block([point, tail, free(3, 2), free(-3, 2)])
  design.layout = asking(design.layout, [0], 2)
  expect faults_in(design).is_empty()
}

test "an edge that goes round the trailing edge is found" {
  expect faults_of([[:on_wing(0.1), :on_wing(0.9), free(2, -2), free(2, 2)]])
    == [:edge_rounds_tail(0)]
}

test "an edge may end at a corner of a blunt trailing edge, but not go round either" {
  var design = Design(outline_file.parse("1 0.1\n0 0\n1 -0.1"))
  (upper, lower) = (design.wing.tails[0], design.wing.tails[1])
  (on_top, behind, underneath) = (0.1, (lower + 1.0) / 2.0, lower - 0.1)
  (start, end, is_refused) = each(
    (upper, lower, false),
    (on_top, upper, false),
    (lower, underneath, false),
    (on_top, behind, true),
    (behind, underneath, true),
    (upper, underneath, true),
    (on_top, lower, true),
  )

  design.layout =
    design.layout.with_block([:on_wing(start), :on_wing(end), free(2, -2), free(2, 2)])
  expect faults_in(design).has(:edge_rounds_tail(0)) == is_refused
}

// The grid, if it's one that `faults` may be asked about.
fn checkable(design: Design) -> Mesh? {
  grid = mesh.fill(design, counts.carry(design.layout))
  if grid.patches.size < design.layout.blocks.size or quality.assess(grid).inside_out > 0 {
    none
  } else {
    grid
  }
}

// Whether all of `other` is to the right of one of a cell's sides, or on its line.
fn is_beyond_a_side(points: [Point], cell: mesh.Cell, other: mesh.Cell) -> Bool {
  [0, 1, 2, 3].any(at => {
    other.all(
      number => exact.turn(points[cell[at]], points[cell[(at + 1) % 4]], points[number]) <= 0
    )
  })
}

// Whether a corner of `other` is in or on a cell, without being one of its corners.
fn holds_a_corner(points: [Point], cell: mesh.Cell, other: mesh.Cell) -> Bool {
  other.any(
    number => not cell.has(number) and [0, 1, 2, 3].all(at => {
      exact.turn(points[cell[at]], points[cell[(at + 1) % 4]], points[number]) >= 0
    })
  )
}

// Tries every pair of cells. They may meet only at corners and sides that they both have.
fn has_cells_that_clash(grid: Mesh) -> Bool {
  boxes = grid.cells.map(cell => plane.Bounds.around(grid.places(cell)))
  for at, a in grid.cells {
    for earlier, b in grid.cells[..at] {
      (low, high) = (boxes[at].low.max(boxes[earlier].low), boxes[at].high.min(boxes[earlier].high))
      if low.x > high.x or low.y > high.y { continue }
      is_apart = is_beyond_a_side(grid.points, a, b) or is_beyond_a_side(grid.points, b, a)
      if not is_apart or holds_a_corner(grid.points, a, b) or holds_a_corner(grid.points, b, a) {
        return true
      }
    }
  }

  false
}

// Two edges of one cell each, over and under the wing, leave it no thickness.
fn flattens_the_wing(design: Design, grid: Mesh) -> Bool {
  var ends = List<List<Size>>()
  for index, edge in design.layout.edges {
    if design.layout.follows_wing(edge) { ends.push(grid.edge_points[index]) }
  }

  ends.any(numbers => ends.has(numbers.reversed()))
}

test "an overlap is found just when comparing every two cells finds one" (drawing: Drawing) {
  design = drawing.design()
  grid = checkable(design) else return
  is_found = faults(design, grid).any(fault => fault is :edges_touch(_, _) | :edge_covered(_))
  expect is_found == (has_cells_that_clash(grid) or flattens_the_wing(design, grid))
}

fn is_well_inside(outline: [Vec], place: Vec) -> Bool {
  var radians = 0.0
  for at in 1..outline.size {
    (from, to) = (outline[at - 1] - place, outline[at] - place)
    radians += from.cross(to).atan2(from.dot(to))
  }

  radians.abs() > 3.0 and plane.distance_to_path(outline, place) > 1e-5
}

test "an edge that has a point inside the wing is found" (drawing: Drawing) {
  design = drawing.design()
  grid = checkable(design) else return
  found = faults(design, grid)
  around = plane.Bounds.around(design.wing.outline)
  for index, edge in design.layout.edges {
    if design.layout.follows_wing(edge) { continue }
    places = grid.links(index).flat_map(link => [0.1, 0.5, 0.9].map(along => {
      grid.points[link.from].place().mix(grid.points[link.to].place(), along)
    }))

    near = places.filter(place => place.max(around.low).min(around.high) == place)
    if near.any(place => is_well_inside(design.wing.outline, place)) {
      expect found.has(:edge_cuts_wing(index))
    }
  }
}
