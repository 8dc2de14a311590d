// Generated designs of the kinds that people draw: on the wing, bent, and closing on themselves.
import ./bunching { Bunching, Toward }
import ./c_grid
import ./design { Design }
import ./layout { Layout, Place }
import ./outline_file
import ./plane { vec }
import ./samples { Few, edge_between, free }
import ./section { Section }
import ./sizes { CellSize, Sizes }
import ./wing { Wing }

pub type Model = symmetric | cambered | blunt

pub type Pattern =
  | c_grid
  // Rings round the wing. The edges that cross a ring make a chain that closes on itself.
  | o_grid(has_lower_spoke: Bool, has_two_rings: Bool)
  // A ring that's closed by a block behind the tail, whose chain crosses itself in that block.
  | teardrop
  // Three to six blocks round one corner, clear of the wing.
  | fan(extra_blocks: Few)

pub type Offset = Int where -4 <= it <= 4

pub table Wish | size: CellSize? {
  free         | none
  tiny         | :chords(1e-7)
  small        | :chords(0.01)
  large        | :chords(0.3)
  at_wall      | :y_plus(30.0)
}

// Each `u8` picks a block, a corner or an edge.
pub type Edit =
  | ask(u8, Few)
  | bunch(u8, Toward)
  | size(u8, first: Wish, last: Wish)
  | reynolds(Offset)
  | bend(u8, Offset)
  | snap(u8)
  | nudge(u8, right: Offset, up: Offset)
  | join(u8, u8)
  | remove(u8)
  | extend(u8, depth: Few)
  | turn(Offset)

pub type Edits = List<Edit> where it.size <= 8

pub data Drawing { model: Model, pattern: Pattern, edits: Edits = [] }

// Every edge is named, and an edit that's refused is left out.
pub fn Drawing.design(self) -> Design {
  var design = Design(section_of(@model), reynolds: 1e6)
  design.layout = laid_out(@pattern, design.wing.value) catch _ { panic("the patterns fit") }
  for step in @edits {
    if not design.layout.blocks.is_empty() {
      apply(edit design, step) catch _ {}
    }
  }

  for index, edge in copy design.layout.edges {
    name: layout.Name? = if design.layout.follows_wing(edge) { none } else { "side{index % 3}" }
    design.layout.change_edge(index, settings => settings.name = name)
  }

  design
}

fn section_of(model: Model) -> Section {
  text = match model {
    :symmetric => return :naca("0012")
    :cambered => "1 0\n0.7 0.09\n0.3 0.13\n0.05 0.06\n0 0\n0.05 -0.02\n0.4 0.02\n0.8 -0.01\n1 0"
    :blunt => "1 0.02\n0.3 0.08\n0.05 0.04\n0 0\n0.05 -0.04\n0.3 -0.07\n1 -0.02"
  }

  outline_file.parse(text) catch _ { panic("it's a wing") }
}

fn laid_out(pattern: Pattern, model: Wing) -> Layout {
  match pattern {
    :c_grid => coarse(c_grid.around(model))
    :o_grid(has_lower_spoke, has_two_rings) => o_grid(model, has_lower_spoke, has_two_rings)
    :teardrop => teardrop(model)
    :fan(extra_blocks) => fan(3 + extra_blocks)
  }
}

// Few cells keep the plain checks quick.
fn coarse(take drawn: Layout) -> Layout {
  for edge in 0..drawn.edges.size {
    drawn.change_edge(edge, settings => if settings.cells is not none { settings.cells = 3 })
  }

  drawn
}

fn on_circle(center: plane.Vec, radius: F64, turns: F64) -> Place {
  :free(center + plane.rotated(vec(radius, 0.0), (360.0 * turns).to_radians()))
}

fn o_grid(model: Wing, has_lower_spoke: Bool, has_two_rings: Bool) -> Layout {
  // The corners on the wing, each with how far round the circle its spoke points.
  var spokes: List<(wing.Station, F64)> = [(0.0, if model.tails.size == 1 { 0.0 } else { 0.02 })]
  spokes.push((model.nose / 2.0, 0.25))
  spokes.push((model.nose, 0.5))
  if has_lower_spoke { spokes.push((model.nose * 1.5, 0.75)) }
  if model.tails.size == 2 { spokes.push((model.tails[1], 0.98)) }

  var drawn = Layout.empty()
  for at, (station, turns) in spokes {
    (next_station, next_turns) = spokes[(at + 1) % spokes.size]
    var inner = (Place.on_wing(station), Place.on_wing(next_station))
    for ring in 0..if has_two_rings { 2 } else { 1 } {
      radius = 1.5 + F64(ring)
      outer =
        (on_circle(vec(0.5, 0.0), radius, turns), on_circle(vec(0.5, 0.0), radius, next_turns))
      drawn = drawn.with_block([inner.0, outer.0, outer.1, inner.1])
      degrees = (360.0 * wing.station(next_turns - turns)).round().to_int_clamped(0, 180)
      drawn.change_edge(edge_between(drawn, outer.0, outer.1), settings => settings.bend = degrees)
      inner = outer
    }
  }

  drawn
}

fn teardrop(model: Wing) -> Layout {
  (nose, tail) = (Place.on_wing(model.nose), Place.on_wing(0.0))
  var drawn = Layout.empty()
    .with_block([tail, free(2, -1), free(3, 0), free(2, 1)])
    .with_block([nose, tail, free(2, 1), free(-1, 0)])
    .with_block([tail, nose, free(-1, 0), free(2, -1)])

  for y in [1, -1] {
    drawn.change_edge(edge_between(drawn, free(2, y), free(-1, 0)), settings => settings.bend = 120)
  }

  drawn
}

fn fan(blocks: Int) -> Layout {
  (hub, step) = (vec(0.5, 2.0), 1.0 / F64(blocks))
  var drawn = Layout.empty()
  for at in 0..blocks {
    drawn = drawn.with_block([
      :free(hub),
      on_circle(hub, 1.0, F64(at) * step),
      on_circle(hub, 1.5, (F64(at) + 0.5) * step),
      on_circle(hub, 1.0, F64((at + 1) % blocks) * step),
    ])
  }

  drawn
}

fn apply(edit design: Design, step: Edit) {
  (corners, edges) = (design.layout.corners.size, design.layout.edges.size)
  match step {
    :ask(edge, few) => design.layout.change_edge(Int(edge) % edges, asked => asked.cells = few + 1)
    :bunch(edge, toward) => {
      design.layout.change_edge(Int(edge) % edges, asked => {
        asked.sizes = none
        asked.bunching = Bunching { toward }
      })
    }
    :size(_, :free, :free) => {}
    :size(edge, first, last) => {
      design.layout = samples.sized(design.layout, Int(edge) % edges, first.size, last.size)
    }
    :reynolds(power) => design.reynolds = 1e6 * 5.0.powi(power)
    :bend(edge, by) => design.layout.change_edge(Int(edge) % edges, asked => asked.bend = 30 * by)
    :snap(edge) =>
      design.layout = design.with_edge_snapped(design.layout.edges[Int(edge) % edges]).layout
    :nudge(pick, right, up) => {
      corner = Int(pick) % corners
      place = design.corner_position(corner) + vec(F64(right), F64(up)) / 4.0
      design.layout = design.layout.with_corners_moved([(corner, :free(place))]).layout
    }
    :join(corner, other) => {
      place = design.layout.corners[Int(other) % corners]
      design.layout = design.layout.with_corners_moved([(Int(corner) % corners, place)]).layout
    }
    :remove(block) => {
      design.layout = design.layout.without_block(Int(block) % design.layout.blocks.size)
    }
    :extend(edge, depth) => extend(edit design, design.layout.edges[Int(edge) % edges], depth)
    :turn(by) => design.set_angle(5.0 * F64(by))
  }
}

// Draws a block on the right of an edge, whatever is there already.
fn extend(edit design: Design, edge: layout.Edge, depth: Few) {
  (from, to) = (design.corner_position(edge.from), design.corner_position(edge.to))
  outward = vec(to.y - from.y, from.x - to.x) * F64(depth + 1) / 2.0
  corners = design.layout.corners
  design.add_block([
    corners[edge.to],
    corners[edge.from],
    :free(from + outward),
    :free(to + outward),
  ])
}

pub const patterns: [Pattern] = [
  :c_grid,
  :o_grid(false, false),
  :o_grid(true, false),
  :o_grid(true, true),
  :teardrop,
  :fan(0),
  :fan(2),
]
