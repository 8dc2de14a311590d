// Checks that a filled grid covers air and nothing else, and covers none of it twice.
import ./design { Design }
import ./exact { Link, Point, Segment }
import ./layout { Edge }
import ./mesh { Mesh }
import ./plane { Vec, vec }
import ./wing

// How far from a corner on the wing an edge has to be clear of the outline.
const lift_off = 1e-6

// Further than rounding can move a point.
const past_rounding = 1e-8

pub type Fault =
  // Two boundary edges cross or touch, or one does so with itself.
  | edges_touch(Size, Size)
  // A boundary edge is inside another block.
  | edge_covered(Size)
  | edge_cuts_wing(Size)
  // An edge follows the wing round a corner of its trailing edge, which its cells would cut off.
  | edge_rounds_tail(Size)
  | wing_covered

// Every block has to be filled, and no cell may be inside out. Then the number of cells over any
// place is how often the boundary winds around it, so only the boundary needs to be searched.
pub fn faults(design: Design, grid: Mesh) -> List<Fault> {
  outline = design.wing.outline.map(Point.nearest)
  var found = List<Fault>()
  for index, edge in design.layout.edges {
    if rounds_tail(design, edge) { found.push(:edge_rounds_tail(index)) }
    if cuts_wing(design, outline, grid, index) { found.push(:edge_cuts_wing(index)) }
  }

  outer = OuterLinks.of(design, grid)
  found.append(outer.overlaps(grid.points))

  // Cells that stand on the wing shave its curves a little, so it's tested well below its skin.
  if found.is_empty() and reaches(grid, outer.links, design.wing.core) { found.push(:wing_covered) }

  found
}

// Looks for overlaps alone, with these points in place of the grid's own.
pub fn overlaps(design: Design, grid: Mesh, points: [Point]) -> List<Fault> {
  OuterLinks.of(design, grid).overlaps(points)
}

// The links along the edges that aren't shared, and the edge that each is on.
data OuterLinks { links: List<Link> = [], owners: List<Size> = [] }

fn OuterLinks.of(design: Design, grid: Mesh) -> OuterLinks {
  var outer = OuterLinks {}
  for index, edge in design.layout.edges {
    if not edge.is_shared {
      outer.links.append(grid.links(index))
      outer.owners.grow_to(outer.links.size, index)
    }
  }

  outer
}

fn OuterLinks.overlaps(self, points: [Point]) -> List<Fault> {
  if exact.find_clash(points, @links) is some((a, b)) {
    return [:edges_touch(min(@owners[a], @owners[b]), max(@owners[a], @owners[b]))]
  }

  // No two links cross, so whatever is beside an edge's first link is beside all of it.
  var found = List<Fault>()
  for at, link in @links {
    if at > 0 and @owners[at - 1] == @owners[at] { continue }
    if exact.winding_beside(points, @links, link.segment(points)) != 0 {
      found.push(:edge_covered(@owners[at]))
    }
  }

  found
}

// Whether a place is in a cell or on one's side. It's tried all round, so rounding can't decide.
fn reaches(grid: Mesh, outer: [Link], place: Vec) -> Bool {
  [vec(1.0, 0.0), vec(0.0, 1.0), vec(-1.0, 0.0), vec(0.0, -1.0)].any(direction => {
    point = Point.nearest(place + direction * past_rounding)
    exact.winding_beside(grid.points, outer, Segment { from: point, to: point }) != 0
  })
}

fn rounds_tail(design: Design, edge: Edge) -> Bool {
  stretch = design.stretch(edge) else return false
  design.wing.tails.any(tail => 0.0 < wing.station(stretch.start - tail) < stretch.span)
}

fn cuts_wing(design: Design, outline: [Point], grid: Mesh, index: Size) -> Bool {
  edge = design.layout.edges[index]
  if design.layout.follows_wing(edge) { return false }

  var path = grid.edge_points[index].map(number => grid.points[number].place())
  if design.layout.corners[edge.from] is :on_wing(_) { path = lifted_off(path) }
  if design.layout.corners[edge.to] is :on_wing(_) { path = lifted_off(path.reversed()) }
  exact.paths_touch(path.map(Point.nearest), outline)
    or plane.crossings(design.wing.outline, path[0]) % 2 == 1
}

// Leaves out the very start of a path, where it's meant to touch the wing.
fn lifted_off(path: [Vec]) -> List<Vec> {
  clear = path.find_where(point => plane.distance(point, path[0]) > lift_off) else path.size - 1
  step = (path[clear] - path[0]).normalize_or_zero() * lift_off
  [[path[0] + step], copy path[clear..]].join([])
}
