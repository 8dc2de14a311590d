import ./counts
import ./layout { Place }
import ./outline_file
import ./plane { vec }
import ./samples { Tile, free, square, tiled }

const tail: Place = :on_wing(0.0)
const nose: Place = :on_wing(0.5)

fn faults_in(design: Design) -> List<Fault> {
  faults(design, mesh.fill(design, counts.carry(design.layout)))
}

fn faults_of(blocks: [[Place; 4]]) -> List<Fault> {
  var design = Design(:naca("0012"))
  for corners in blocks {
    design.add_block(corners) catch _ { panic("the test's blocks fit") }
  }

  faults_in(design)
}

fn box(left: F64, bottom: F64, right: F64, top: F64) -> [Place; 4] {
  [
    :free(vec(left, bottom)),
    :free(vec(right, bottom)),
    :free(vec(right, top)),
    :free(vec(left, top)),
  ]
}

test "tiles have no faults, even with holes or touching at corners" (tiles: List<Tile>) {
  expect faults_in(Design(:naca("0012"), layout: tiled(tiles))).is_empty()
}

test "a small block is found wherever it lies on a tile" (tiles: List<Tile>, spot: Tile) {
  (x, y) = (F64(spot.x), F64(spot.y + 2))
  layout = tiled(tiles).with_block(box(x + 0.4, y + 0.4, x + 0.6, y + 0.6))
  is_on_tile = tiles.any(tile => (tile.x, tile.y) == (spot.x, spot.y))
  expect faults_in(Design(:naca("0012"), layout: layout)).size == if is_on_tile { 4 } else { 0 }
}

test "blocks may stand on both surfaces of the wing" {
  over = [nose, tail, free(1, 1), free(0, 1)]
  under = [nose, tail, free(1, -1), free(0, -1)]
  expect faults_of([over, under]).is_empty()
}

test "blocks that overlap are found" {
  expect faults_of([square(0, 2), box(0.5, 2.5, 3.0, 4.0)]) is [:edges_touch(_, _)]
  expect faults_of([box(0.0, 2.0, 5.0, 7.0), [free(0, 2), free(2, 3), free(2, 4), free(1, 4)]])
    is [:edge_covered(4), ..]
}

test "blocks that meet along part of an edge don't match, and are found" {
  expect faults_of([box(0.0, 2.0, 2.0, 3.0), square(0, 3)]) is [:edges_touch(_, _)]
}

test "an edge through the wing, or inside it, is found" {
  expect faults_of([box(0.3, -1.0, 2.0, 1.0)]) == [:edge_cuts_wing(3)]
  expect faults_of([box(0.3, -0.01, 0.4, 0.01)]).size == 4
  expect faults_of([[nose, free(2, -1), free(3, 0), free(2, 1)]]).has(:edge_cuts_wing(0))
}

test "an edge through the wing is found even if it's shared" {
  expect faults_of([box(-1.0, -1.0, 0.5, 1.0), box(0.5, -1.0, 2.0, 1.0)]) == [:edge_cuts_wing(1)]

  // Here the outer edges are all in order, and the shared one leaves the nose through the wing.
  over = [nose, free(2, 0), free(2, 1), free(0, 1)]
  under = [nose, free(2, 0), free(2, -1), free(0, -1)]
  expect faults_of([over, under]) == [:edge_cuts_wing(0)]
}

test "a block that swallows the wing is found" {
  expect faults_of([box(-1.0, -1.0, 2.0, 1.0)]) == [:wing_covered]
  expect faults_of([[tail, free(1, 1), free(-3, 0), free(1, -1)]]) == [:wing_covered]
  expect faults_of([box(-5.0, -5.0, 5.0, 5.0), [nose, tail, free(1, 1), free(0, 1)]])
    is [:edge_covered(4), ..]
}

test "an edge that goes round the trailing edge is found" {
  expect faults_of([[:on_wing(0.1), :on_wing(0.9), free(2, -2), free(2, 2)]])
    == [:edge_rounds_tail(0)]
}

test "an edge may end at a corner of a blunt trailing edge, but not go round either" {
  var design = Design(outline_file.parse("1 0.1\n0 0\n1 -0.1"))
  (upper, lower) = (design.wing.tails[0], design.wing.tails[1])
  (on_top, behind, underneath) = (0.1, (lower + 1.0) / 2.0, lower - 0.1)
  (start, end, is_refused) = each(
    (upper, lower, false),
    (on_top, upper, false),
    (lower, underneath, false),
    (on_top, behind, true),
    (behind, underneath, true),
    (upper, underneath, true),
    (on_top, lower, true),
  )

  design.layout =
    design.layout.with_block([:on_wing(start), :on_wing(end), free(2, -2), free(2, 2)])
  expect faults_in(design).has(:edge_rounds_tail(0)) == is_refused
}
