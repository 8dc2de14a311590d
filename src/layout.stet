// The blocks, the edges and corners that they share, and what's been asked of each edge.
//
// Every layout is built by adding one block after another, and each edit that changes how blocks
// join builds it again. So sharing is decided in one place, `add_side`.
import ./bunching { Bunching }
import ./four
import ./plane { Vec }
import ./sizes { CellSize, Sizes }
import ./wing { Station }

pub type FreePoint = Vec where plane.is_in_range(it), "is too far from the wing"

pub type Place = free(FreePoint) | on_wing(Station)

// A larger number could only be a typing mistake, since no grid that has it could be filled.
pub const max_cells = 10_000_000

pub type Cells = Int where 1 <= it <= max_cells

// How many degrees an edge turns through as an arc. A positive bend bulges to its right.
pub type Bend = Int where -180 <= it <= 180

// A solver's settings list the names between commas and brackets, so a name is one plain word.
pub type Name = Text where is_name(it), "must have only letters, digits, _ and -"

fn is_name(text: Str) -> Bool {
  not text.is_empty()
    and text.bytes.all(byte => byte.is_letter() or byte.is_digit() or byte is '_' | '-')
}

// What's been asked of an edge, as it's seen from its start.
pub data Settings {
  cells: Cells? = none,
  bunching: Bunching = Bunching {},
  sizes: Sizes? = none,
  bend: Bend = 0,
  name: Name? = none,
} where sizes is none or bunching.toward is :nowhere, "can't have both sizes and bunching"

pub fn Settings.flipped(self) -> Settings {
  Settings {
    ..self,
    bunching: @bunching.flipped(),
    sizes: @sizes.map(sizes => sizes.flipped()),
    bend: -@bend,
  }
}

// These sizes take the place of any others, and of any bunching. With none, it's evenly spaced.
pub fn Settings.with_sizes(self, sizes: Sizes?) -> Settings {
  Settings { ..self, bunching: Bunching {}, sizes }
}

// Combines the settings of two edges that become one. A demand for cells or for a size is never
// dropped.
fn Settings.merged(self, other: Settings) -> Settings {
  if @cells is some(mine) and other.cells is some(theirs) and mine != theirs {
    fail Refusal.different_demands
  }

  // An edge with sizes has no bunching, and that wins over the other's.
  keeps_bunching = @sizes is not none or (other.sizes is none and @bunching.toward is not :nowhere)
  Settings {
    cells: @cells else other.cells,
    bunching: if keeps_bunching { @bunching } else { other.bunching },
    sizes: merged_sizes(@sizes, other.sizes),
    bend: if @bend == 0 { other.bend } else { @bend },
    name: @name else other.name,
  }
}

fn merged_sizes(mine: Sizes?, theirs: Sizes?) -> Sizes? {
  (some(a), some(b)) = (mine, theirs) else return mine else theirs
  Sizes { first: agreed_size(a.first, b.first), last: agreed_size(a.last, b.last) }
}

fn agreed_size(mine: CellSize?, theirs: CellSize?) -> CellSize? {
  if mine is some(a) and theirs is some(b) and a != b { fail Refusal.different_sizes }
  mine else theirs
}

// One block by itself: each of its corners counterclockwise, with the side that starts there.
pub type Sketch = [Stroke; 4]

pub data Stroke { corner: Place, side: Settings = Settings {} }

// An edge runs the way that its first block goes round, so that block is on its left. If it's
// shared, the second block is on its right.
pub data Edge { from: Size, to: Size, is_shared: Bool = false, settings: Settings }

pub data Side { edge: Size, is_reversed: Bool }

// The sides are in counterclockwise order, so 0 is opposite 2, and 1 is opposite 3.
pub data Block { sides: [Side; 4] }

pub type Layout {
  pub readonly corners: List<Place> = [],
  pub readonly edges: List<Edge> = [],
  pub readonly blocks: List<Block> = [],
}
  claim every block in @blocks {
    every side in block.sides { side.edge < @edges.size }
  }
  claim every block in @blocks { is_closed(block, @edges) }
  // Every edge has a block on its left, and it has one on its right just if it's shared.
  claim every index, edge in @edges {
    has_side(@blocks, index, false) and has_side(@blocks, index, true) == edge.is_shared
  }
  // Blocks that meet use the same corners and the same edge, so they can't each have their own.
  claim are_distinct(@corners) and has_no_twins(@edges, @corners)

spec fn are_distinct(corners: [Place]) -> Bool {
  every at, corner in corners {
    every earlier in 0..at { corners[earlier] != corner }
  }
}

// Whether no two edges join the same corners, unless they go round opposite sides of the wing.
spec fn has_no_twins(edges: [Edge], corners: [Place]) -> Bool {
  every at, edge in edges {
    every earlier in 0..at {
      (edges[earlier].from, edges[earlier].to) != (edge.from, edge.to)
        and if (edges[earlier].to, edges[earlier].from) == (edge.from, edge.to) {
          corners.get(edge.from) is some(:on_wing(_)) and corners.get(edge.to) is some(:on_wing(_))
        }
    }
  }
}

pub spec fn has_side(blocks: [Block], edge: Int, is_reversed: Bool) -> Bool {
  any block in blocks {
    any side in block.sides { side.edge == edge and side.is_reversed == is_reversed }
  }
}

// The corners that a side runs from and to, as its block goes round.
pub spec fn ends_of(side: Side, edges: [Edge]) -> (Size, Size) {
  edge = edges.get(side.edge) else return (0, 0)
  if side.is_reversed { (edge.to, edge.from) } else { (edge.from, edge.to) }
}

// Whether a block's sides are four different edges, each of which ends where the next one starts.
pub spec fn is_closed(block: Block, edges: [Edge]) -> Bool {
  every at, side in block.sides {
    ends_of(side, edges).1 == ends_of(block.sides[(at + 1) % 4], edges).0
      and every earlier in 0..at { block.sides[earlier].edge != side.edge }
  }
}

// What must never be dropped from an edge: its number of cells, and the size at each of its ends.
data Demands { cells: Cells?, first: CellSize?, last: CellSize? }

spec fn demands_of(settings: Settings) -> Demands {
  Demands { cells: settings.cells, first: settings.sizes?.first, last: settings.sizes?.last }
}

// An edge's demands, as a block on it goes round.
spec fn demands_along(edge: Edge, side: Side) -> Demands {
  demands = demands_of(edge.settings)
  if side.is_reversed {
    Demands { ..demands, first: demands.last, last: demands.first }
  } else {
    demands
  }
}

spec fn Demands.includes(self, other: Demands) -> Bool {
  (other.cells is none or @cells == other.cells)
    and (other.first is none or @first == other.first)
    and (other.last is none or @last == other.last)
}

spec fn asks_for(edges: [Edge], side: Side, demands: Demands) -> Bool {
  edges.get(side.edge) is some(edge) and demands_along(edge, side).includes(demands)
}

spec fn has_demands_of(layout: Layout, block: Int, sketch: Sketch) -> Bool {
  layout.blocks.get(block) is some(found)
    and every at, side in found.sides { asks_for(layout.edges, side, demands_of(sketch[at].side)) }
}

// Whether each side of a block still asks for what it did, with each size at the same corner of the
// block. The block's number may have changed.
spec fn keeps_demands(before: Layout, old_number: Int, after: Layout, new_number: Int) -> Bool {
  before.blocks.get(old_number) is some(was)
    and after.blocks.get(new_number) is some(now)
    and every at, side in was.sides {
      asks_for(after.edges, now.sides[at], demands_along(before.edges[side.edge], side))
    }
}

// Whether every edge still has its number, its ends and any demand that it had.
spec fn keeps_edges(before: [Edge], after: [Edge]) -> Bool {
  every at, was in before {
    after.get(at) is some(now)
      and (now.from, now.to) == (was.from, was.to)
      and demands_of(now.settings).includes(demands_of(was.settings))
  }
}

pub table Refusal   | message: LogLine {
  repeated_corner   | "a block needs four different corners"
  side_taken        | "there's already a block on that side of an edge"
  different_demands | "that would join two edges that ask for different numbers of cells"
  different_sizes   | "that would join two edges that ask for different sizes at one corner"
  too_far           | "a corner would be over a million chords from the wing"
}

pub Refusal is Shown {
  fn text(self) -> LogLine { @message }
}

pub fn Layout.empty() -> Layout { Layout {} }

pub fn Layout.of(sketches: [Sketch]) -> Layout {
  claim if succeeds {
    result.blocks.size == sketches.size
      and every at, sketch in sketches { has_demands_of(result, at, sketch) }
  }

  var layout = Layout {}
  for sketch in sketches { layout = layout.plus(sketch) }

  layout
}

pub fn Layout.sketches(self) -> List<Sketch> { @sketches_at(@corners) }

// The blocks, as they'd be with their corners at these places.
fn Layout.sketches_at(self, places: [Place]) -> List<Sketch> {
  claim result.size == @blocks.size
  claim every index, block in @blocks {
    every at, side in block.sides {
      identical(demands_of(result[index][at].side), demands_along(@edges[side.edge], side))
    }
  }

  @blocks.map(block => four.map(block.sides, side => {
    Stroke { corner: places[@start_of(side)], side: @settings_of(side) }
  }))
}

pub fn Layout.start_of(self, side: Side) -> Size {
  if side.is_reversed { @edges[side.edge].to } else { @edges[side.edge].from }
}

fn Layout.settings_of(self, side: Side) -> Settings {
  settings = @edges[side.edge].settings
  if side.is_reversed { settings.flipped() } else { settings }
}

pub fn Layout.blocks_on(self, edge: Size) -> List<Size> {
  var found = List<Size>()
  for index, block in @blocks {
    if block.sides.any(side => side.edge == edge) { found.push(index) }
  }

  found
}

// An edge between two corners on the wing follows its outline, clockwise, since the air is on the
// edge's left. It's never shared: the block that goes the other way has the rest of the outline.
pub fn Layout.follows_wing(self, edge: Edge) -> Bool { is_on_wing(@corners, edge) }

fn is_on_wing(corners: [Place], edge: Edge) -> Bool {
  corners[edge.from] is :on_wing(_) and corners[edge.to] is :on_wing(_)
}

// Only an edge with a block on just one side is a boundary, and has a name.
pub fn Layout.boundary_name(self, edge: Edge) -> Name? {
  if edge.is_shared { return none }
  if edge.settings.name is none and @follows_wing(edge) { "wing" } else { edge.settings.name }
}

fn Layout.plus(take self, sketch: Sketch) -> Layout {
  claim if succeeds { result.blocks.size == (old @blocks).size + 1 }
  claim if succeeds { (old @blocks).is_prefix_of(result.blocks) }
  claim if succeeds { keeps_edges(old @edges, result.edges) }
  claim if succeeds { has_demands_of(result, (old @blocks).size, sketch) }

  var corners = take @corners, edges = take @edges, blocks = take @blocks
  for stroke in sketch { corners.push_unique(stroke.corner) }
  [a, b, c, d] = four.map(sketch, stroke => corners.find(stroke.corner) else panic("it was added"))
  if a == b or a == c or a == d or b == c or b == d or c == d { fail Refusal.repeated_corner }

  sides = [
    add_side(edit edges, corners, a, b, sketch[0].side),
    add_side(edit edges, corners, b, c, sketch[1].side),
    add_side(edit edges, corners, c, d, sketch[2].side),
    add_side(edit edges, corners, d, a, sketch[3].side),
  ]

  blocks.push(Block { sides })
  Layout { corners, edges, blocks }
}

fn add_side(
  edit edges: List<Edge>,
  corners: [Place],
  from: Size,
  to: Size,
  settings: Settings,
) -> Side {
  claim if succeeds { ends_of(result, edges) == (from, to) }
  claim if has_no_twins(old edges, corners) { has_no_twins(edges, corners) }
  claim if succeeds {
    keeps_edges(old edges, edges) and asks_for(edges, result, demands_of(settings))
  }

  // It either shares an edge or adds one, and leaves the others alone.
  claim if succeeds { edges[result.edge].is_shared == result.is_reversed }
  claim if succeeds {
    edges.size == (old edges).size + if result.is_reversed { 0 } else { 1 }
  }

  claim if succeeds { result.is_reversed or result.edge == (old edges).size }
  claim if succeeds {
    every at, was in old edges { at == result.edge or edges[at].is_shared == was.is_shared }
  }

  if edges.any(edge => edge.from == from and edge.to == to) { fail Refusal.side_taken }

  facing = edges.find_where(edge => edge.from == to and edge.to == from)
  if facing is some(index) and not is_on_wing(corners, edges[index]) {
    edit edge = edges[index]
    if edge.is_shared { fail Refusal.side_taken }
    edge.settings = edge.settings.merged(settings.flipped())
    edge.is_shared = true
    return Side { edge: index, is_reversed: true }
  }

  edges.push(Edge { from, to, settings })
  Side { edge: edges.size - 1, is_reversed: false }
}

pub fn Layout.with_block(self, counterclockwise: [Place; 4]) -> Layout {
  // Drawing a block drops no demand for cells or for a size.
  claim if succeeds {
    every at in 0..@blocks.size { keeps_demands(self, at, result, at) }
  }

  Layout.of(@sketches() + [four.map(counterclockwise, corner => Stroke { corner })])
}

pub fn Layout.without_block(self, block: Size) -> Layout {
  // The other blocks keep their demands, even on an edge that they shared with this one.
  claim if succeeds {
    every at in 0..@blocks.size {
      at == block or keeps_demands(self, at, result, if at < block { at } else { at - 1 })
    }
  }

  var sketches = @sketches()
  _ = sketches.remove(block)
  Layout.of(sketches)
}

// A layout whose corners have been moved, and each name that its edges lost by that.
pub data Moved { layout: Layout, dropped_names: List<Name> }

// Moves each of these corners to its new place. One that lands on another is joined to it.
pub fn Layout.with_corners_moved(self, moves: [(Size, Place)]) -> Moved {
  // Joining two edges, or opening one, drops no demand for cells or for a size.
  claim if succeeds {
    every at in 0..@blocks.size { keeps_demands(self, at, result.layout, at) }
  }

  var places = copy @corners
  for (corner, place) in moves { places[corner] = place }

  var stripped = copy self
  dropped_names = stripped.drop_names_put_on_wing(places)
  Moved { layout: Layout.of(stripped.sketches_at(places)), dropped_names }
}

// An edge that these places put on the wing loses its name, which was for a boundary of the air.
// Returns each such name once.
fn Layout.drop_names_put_on_wing(edit self, places: [Place]) -> List<Name> {
  var dropped = List<Name>()
  for edit edge in @edges {
    is_put_on_wing = is_on_wing(places, edge) and not is_on_wing(@corners, edge)
    if is_put_on_wing and edge.settings.name.take() is some(name) { dropped.push_unique(name) }
  }

  dropped
}

pub fn Layout.change_edge<E>(edit self, edge: Size, change: fn(edit Settings) fails E) {
  change(edit @edges[edge].settings)
}

// How the screen refers to each part.
pub fn corner_label(corner: Size) -> Text { "C{corner + 1}" }

pub fn edge_label(edge: Size) -> Text { "E{edge + 1}" }

pub fn block_label(block: Size) -> Text { "B{block + 1}" }
