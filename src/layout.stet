// The blocks, the edges and corners that they share, and what's been asked of each edge.
//
// Every layout is built by adding one block after another, and each edit that changes how blocks
// join builds it again. So sharing is decided in one place, `Layout.add`.
import ./bunching { Bunching }
import ./four
import ./plane { Vec }
import ./wing { Station }

pub type FreePoint = Vec where plane.is_in_range(it), "is too far from the wing"

pub type Place = free(FreePoint) | on_wing(Station)

// A larger number could only be a typing mistake, since no grid that has it could be filled.
pub const max_cells = 10_000_000

pub type Cells = Int where 1 <= it <= max_cells

// How many degrees an edge turns through as an arc. A positive bend bulges to its right.
pub type Bend = Int where -180 <= it <= 180

// A solver's settings list the names between commas and brackets, so a name is one plain word.
pub type Name = Text where is_name(it), "must have only letters, digits, _ and -"

fn is_name(text: Str) -> Bool {
  not text.is_empty()
    and text.bytes.all(byte => byte.is_letter() or byte.is_digit() or byte is '_' | '-')
}

// What's been asked of an edge, as it's seen from its start.
pub data Settings {
  cells: Cells? = none,
  bunching: Bunching = Bunching {},
  bend: Bend = 0,
  name: Name? = none,
}

pub fn Settings.flipped(self) -> Settings {
  Settings { ..self, bunching: @bunching.flipped(), bend: -@bend }
}

// Combines the settings of two edges that become one. A demand for cells is never dropped.
fn Settings.merged(self, other: Settings) -> Settings {
  if @cells is some(mine) and other.cells is some(theirs) and mine != theirs {
    fail Refusal.different_demands
  }

  Settings {
    cells: @cells else other.cells,
    bunching: if @bunching.toward is :nowhere { other.bunching } else { @bunching },
    bend: if @bend == 0 { other.bend } else { @bend },
    name: @name else other.name,
  }
}

// One block by itself: each of its corners counterclockwise, with the side that starts there.
pub type Sketch = [Stroke; 4]

pub data Stroke { corner: Place, side: Settings = Settings {} }

// An edge runs the way that its first block goes round, so that block is on its left. If it's
// shared, the second block is on its right.
pub data Edge { from: Size, to: Size, is_shared: Bool = false, settings: Settings }

pub data Side { edge: Size, is_reversed: Bool }

// The sides are in counterclockwise order, so 0 is opposite 2, and 1 is opposite 3.
pub data Block { sides: [Side; 4] }

pub type Layout {
  pub readonly corners: List<Place> = [],
  pub readonly edges: List<Edge> = [],
  pub readonly blocks: List<Block> = [],
}
  claim every block in @blocks {
    every side in block.sides { side.edge < @edges.size }
  }

pub table Refusal   | message: LogLine {
  repeated_corner   | "a block needs four different corners"
  side_taken        | "there's already a block on that side of an edge"
  different_demands | "that would join two edges that ask for different numbers of cells"
}

pub Refusal is Shown {
  fn text(self) -> LogLine { @message }
}

pub fn Layout.empty() -> Layout { Layout {} }

pub fn Layout.of(sketches: [Sketch]) -> Layout {
  var layout = Layout {}
  for sketch in sketches { layout.add(sketch) }
  layout
}

pub fn Layout.sketches(self) -> List<Sketch> {
  @blocks.map(block => four.map(block.sides, side => {
    Stroke { corner: @corners[@start_of(side)], side: @settings_of(side) }
  }))
}

pub fn Layout.start_of(self, side: Side) -> Size {
  if side.is_reversed { @edges[side.edge].to } else { @edges[side.edge].from }
}

fn Layout.settings_of(self, side: Side) -> Settings {
  settings = @edges[side.edge].settings
  if side.is_reversed { settings.flipped() } else { settings }
}

pub fn Layout.blocks_on(self, edge: Size) -> List<Size> {
  var found = List<Size>()
  for index, block in @blocks {
    if block.sides.any(side => side.edge == edge) { found.push(index) }
  }

  found
}

// An edge between two corners on the wing follows its outline, clockwise, since the air is on the
// edge's left. It's never shared: the block that goes the other way has the rest of the outline.
pub fn Layout.follows_wing(self, edge: Edge) -> Bool {
  @corners[edge.from] is :on_wing(_) and @corners[edge.to] is :on_wing(_)
}

// Only an edge with a block on just one side is a boundary, and has a name.
pub fn Layout.boundary_name(self, edge: Edge) -> Name? {
  if edge.is_shared { return none }
  if edge.settings.name is none and @follows_wing(edge) { "wing" } else { edge.settings.name }
}

// After a failure, this leaves part of the block behind.
fn Layout.add(edit self, sketch: Sketch) {
  for stroke in sketch { @corners.push_unique(stroke.corner) }
  corners = four.map(sketch, stroke => @corners.find(stroke.corner) else panic("it was added"))
  if Set.of(corners).size < 4 { fail Refusal.repeated_corner }

  var sides = [Side { edge: 0, is_reversed: false }; 4]
  for at, stroke in sketch {
    sides[at] = @add_side(corners[at], corners[(at + 1) % 4], stroke.side)
  }

  @blocks.push(Block { sides })
}

fn Layout.add_side(edit self, from: Size, to: Size, settings: Settings) -> Side {
  if @edges.any(edge => edge.from == from and edge.to == to) { fail Refusal.side_taken }

  facing = @edges.find_where(edge => edge.from == to and edge.to == from)
  if facing is some(index) and not @follows_wing(@edges[index]) {
    edit edge = @edges[index]
    if edge.is_shared { fail Refusal.side_taken }
    edge.settings = edge.settings.merged(settings.flipped())
    edge.is_shared = true
    return Side { edge: index, is_reversed: true }
  }

  @edges.push(Edge { from, to, settings })
  Side { edge: @edges.size - 1, is_reversed: false }
}

pub fn Layout.with_block(self, counterclockwise: [Place; 4]) -> Layout {
  Layout.of(@sketches() + [four.map(counterclockwise, corner => Stroke { corner })])
}

pub fn Layout.without_block(self, block: Size) -> Layout {
  var sketches = @sketches()
  _ = sketches.remove(block)
  Layout.of(sketches)
}

// Moves each of these corners to its new place. One that lands on another is joined to it.
pub fn Layout.with_corners_moved(self, moves: [(Size, Place)]) -> Layout {
  var moved = copy self
  for (corner, place) in moves { moved.corners[corner] = place }
  Layout.of(moved.sketches())
}

pub fn Layout.change_edge<E>(edit self, edge: Size, change: fn(edit Settings) fails E) {
  change(edit @edges[edge].settings)
}

// How the screen refers to each part.
pub fn corner_label(corner: Size) -> Text { "C{corner + 1}" }

pub fn edge_label(edge: Size) -> Text { "E{edge + 1}" }

pub fn block_label(block: Size) -> Text { "B{block + 1}" }
