import ./plane { distance, vec }
import ./samples { design_of, free, row }

// A block that stands on the upper surface. Its first edge goes from the nose to the tail.
fn over_the_wing() -> Design {
  var design = Design(:naca("0012"))
  design.add_block([:on_wing(design.wing.nose), :on_wing(0.0), free(1, 1), free(0, 1)])
  design
}

test "a block that's drawn clockwise is turned round" {
  var design = Design(:naca("0012"))
  design.add_block([free(0, 2), free(0, 3), free(1, 3), free(1, 2)])
  expect design.layout == row(1)
}

test "an edge between corners on the wing follows the surface that faces its block" {
  var design = over_the_wing()
  design.add_block([:on_wing(design.wing.nose), :on_wing(0.0), free(1, -1), free(0, -1)])
  [upper, lower] = design.layout.edges.filter(edge => design.layout.follows_wing(edge)) else {
    panic("there are two")
  }

  expect design.point_on(upper, 0.3).y > 0.05 and design.point_on(lower, 0.7).y < -0.05
  expect design.shape(upper).all(point => point.y >= 0.0) and design.shape(upper).size == 501
}

test "corners on the wing move with it, and the others stay" {
  var design = over_the_wing()
  design.set_angle(90.0)
  expect distance(design.corner_position(1), vec(0.25, -0.75)) < 1e-12
  expect design.corner_position(2) == vec(1.0, 1.0)
}

test "a new angle gives the wing that a design at that angle has" (angle: Angle) {
  var design = over_the_wing()
  design.set_angle(angle)
  expect design.angle == angle and design.wing.outline == Design(:naca("0012"), angle).wing.outline
}

test "a bent edge is an arc, with its points evenly spaced" {
  var design = design_of(row(1))
  design.layout.change_edge(0, settings => settings.bend = 180)
  sixths = each(0..=6)
  expected = vec(0.5, 2.0) + plane.rotated(vec(-0.5, 0.0), (30.0 * F64(sixths)).to_radians())
  expect distance(design.point_on(design.layout.edges[0], F64(sixths) / 6.0), expected) < 1e-12
}

test "the edge and the block at a point are found by their true shapes" {
  design = over_the_wing()
  expect design.nearest_edge(vec(0.3, 0.1)) == 0 and design.nearest_edge(vec(0.3, 5.0)) == 2
  expect design.block_at(vec(0.3, 0.07)) == 0 and design.block_at(vec(0.3, 0.05)) is none
}

test "where blocks overlap, the one that was drawn last is found" {
  var design = design_of(row(1))
  design.add_block([free(-1, 1), free(2, 1), free(2, 4), free(-1, 4)])
  expect design.block_at(vec(0.5, 2.5)) == 1
}

test "snapping leaves a corner that's on the wing where it is, even beside a landmark" {
  var design = Design(:naca("0012"))
  design.add_block([:on_wing(0.495), :free(vec(0.5, 0.2)), free(1, 1), free(0, 1)])
  design.layout = design.with_edge_snapped(design.layout.edges[0]).layout
  expect design.layout.corners[..2] is [:on_wing(station), :on_wing(_)] and station == 0.495
}

test "a snapped edge goes to the nearest places on the wing, or to a landmark beside them" {
  var design = Design(:naca("0012"))
  design.add_block([:free(vec(-0.2, 0.1)), :free(vec(0.5, 0.2)), free(1, 1), free(0, 1)])
  design.layout = design.with_edge_snapped(design.layout.edges[0]).layout
  expect design.layout.corners[0] == :on_wing(design.wing.nose)
  expect distance(design.corner_position(1), vec(0.491, 0.0534)) < 0.001
}
