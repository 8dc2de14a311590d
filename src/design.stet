// A wing with blocks around it, and where in the plane each corner and edge is.
import ./layout { Cells, Edge, Layout, Moved, Place }
import ./meters { Chord }
import ./plane { Bounds, Vec }
import ./progression { Progression }
import ./section { Section }
import ./sizes { CellSize, Reynolds, SizeFault }
import ./wing { Angle, Station, Wing }

// How many straight pieces stand for an arc when it's drawn or searched.
const pieces_per_arc = 96

// In chords. A corner that's snapped this close to the nose or the tail was meant to be on it.
const landmark_pull = 0.02

// Each version that's kept for undo shares the section and the wing.
pub type Design {
  pub readonly section: Frozen<Section>,
  pub readonly angle: Angle,
  pub readonly wing: Frozen<Wing>,
  pub layout: Layout,
  pub reynolds: Reynolds?,
  // Without one, the grid is exported in chords. It's always drawn in chords.
  pub chord: Chord?,
}

pub fn Design.new(
  section: Section,
  angle: Angle = 0.0,
  take layout: Layout = Layout.empty(),
  reynolds: Reynolds? = none,
  chord: Chord? = none,
) -> Design {
  Design {
    section: Frozen.of(section),
    angle,
    wing: Frozen.of(Wing(section, angle)),
    layout,
    reynolds,
    chord,
  }
}

pub fn Design.set_angle(edit self, angle: Angle) {
  @angle = angle
  @wing = Frozen.of(Wing(@section.value, angle))
}

pub fn Design.position(self, place: Place) -> Vec {
  match place {
    :free(point) => point
    :on_wing(station) => @wing.value.point_at(station)
  }
}

pub fn Design.corner_position(self, corner: Size) -> Vec { @position(@layout.corners[corner]) }

// The corners may go round either way.
pub fn Design.add_block(edit self, corners: [Place; 4]) {
  is_clockwise = plane.signed_area(corners.map(place => @position(place))) < 0.0
  [a, b, c, d] = corners
  @layout = @layout.with_block(if is_clockwise { [a, d, c, b] } else { corners })
}

// Moves each of an edge's corners to the nearest place on the wing, so that it follows the outline.
pub fn Design.with_edge_snapped(self, edge: Edge) -> Moved {
  @layout.with_corners_moved([edge.from, edge.to].map(corner => (corner, @snapped(corner))))
}

fn Design.snapped(self, corner: Size) -> Place {
  if @layout.corners[corner] is :on_wing(station) { return :on_wing(station) }
  model = @wing.value
  nearest = model.nearest(@corner_position(corner))
  stations = model.landmarks().filter(landmark => {
    plane.distance(model.point_at(landmark), model.point_at(nearest)) <= landmark_pull
  })

  closest =
    stations.min_by(station => plane.distance(model.point_at(station), @corner_position(corner)))
  :on_wing(closest else nearest)
}

// The stretch of the outline that an edge follows: `span` of the way round, clockwise from `start`.
pub data Stretch { start: Station, span: F64 }

pub fn Design.stretch(self, edge: Edge) -> Stretch? {
  (:on_wing(start), :on_wing(end)) =
    (@layout.corners[edge.from], @layout.corners[edge.to]) else return none

  Stretch { start, span: wing.station(start - end) }
}

// Returns the point that's this fraction of an edge's length from its start.
pub fn Design.point_on(self, edge: Edge, fraction: F64) -> Vec {
  if @stretch(edge) is some(stretch) {
    return @wing.value.point_at(wing.station(stretch.start - fraction * stretch.span))
  }

  (from, to) = (@corner_position(edge.from), @corner_position(edge.to))
  if edge.settings.bend == 0 { return from.mix(to, fraction) }

  // The way to the point is the whole chord, shortened and then turned by half the rest of the
  // bend.
  half_bend = F64(edge.settings.bend).to_radians() / 2.0
  shortened = (to - from) * ((fraction * half_bend).sin() / half_bend.sin())
  from + plane.rotated(shortened, (fraction - 1.0) * half_bend)
}

// In chords, along the edge's curve.
pub fn Design.length(self, edge: Edge) -> F64 {
  if @stretch(edge) is some(stretch) { return stretch.span * @wing.perimeter }
  straight = plane.distance(@corner_position(edge.from), @corner_position(edge.to))
  if edge.settings.bend == 0 { return straight }
  half_bend = F64(edge.settings.bend).to_radians() / 2.0
  straight * half_bend / half_bend.sin()
}

pub fn Design.size_fault(self, edge: Edge, cells: Cells?) -> SizeFault? {
  (try edge.settings.sizes).fault(@reynolds, @length(edge), cells)
}

pub data Spacing {
  // How far along the edge each of its points is.
  fractions: List<F64>,
  // The largest ratio of two neighboring cells' lengths, longer over shorter.
  growth: F64,
}

// The fraction of an edge that a cell of this size takes up.
pub spec fn Design.share(self, edge: Edge, size: CellSize) -> F64 {
  (size.in_chords(@reynolds) else F64.nan()) / @length(edge)
}

// The edge must be able to have its sizes.
pub fn Design.spacing(self, edge: Edge, cells: Cells) -> Spacing {
  claim result.fractions.size == cells + 1
  claim edge.settings.sizes is none or cells >= 2
  claim if edge.settings.sizes?.first is some(size) {
    identical(result.fractions[1], @share(edge, size))
  }

  claim if edge.settings.sizes?.last is some(size) {
    identical(result.fractions[cells - 1], 1.0 - @share(edge, size))
  }

  sizes = edge.settings.sizes else {
    bunching = edge.settings.bunching
    return Spacing { fractions: bunching.fractions(cells), growth: bunching.growth(cells) }
  }

  ends = sizes.in_chords(@reynolds) else panic("the sizes have no fault")
  progression = Progression(ends, @length(edge), cells)
  Spacing { fractions: progression.fractions(), growth: progression.growth() }
}

// Returns a path that has the edge's shape, whatever its number of cells.
pub fn Design.shape(self, edge: Edge) -> List<Vec> {
  between = if @stretch(edge) is some(stretch) {
    @wing.value.points_passed(stretch.start, stretch.span)
  } else {
    pieces = if edge.settings.bend == 0 { 1 } else { pieces_per_arc }
    List.filled_by(pieces - 1, at => @point_on(edge, F64(at + 1) / F64(pieces)))
  }

  [[@corner_position(edge.from)], between, [@corner_position(edge.to)]].join([])
}

pub fn Design.bounds(self) -> Bounds {
  Bounds.around(@wing.outline + @layout.edges.flat_map(edge => @shape(edge)))
}

pub fn Design.nearest_edge(self, point: Vec) -> Size? {
  @layout.edges.find_min_by(edge => plane.distance_to_path(@shape(edge), point))
}

// Where blocks overlap, this is the one that was drawn last.
pub fn Design.block_at(self, point: Vec) -> Size? {
  @layout.blocks.find_last_where(block => {
    crossings = block.sides.sum(side => plane.crossings(@shape(@layout.edges[side.edge]), point))
    crossings % 2 == 1
  })
}
