// Walks along a chain of tied edges, to trace a conflict or to spread an edge's bunching.
import ./counts { Counts }
import ./layout { Cells, Layout }

// How a walk got to an edge: across `block`, from the step at position `from`.
data Crossing { from: Size, block: Size }

// `is_flipped` is whether the edge points the other way from the one where the walk began.
data Step { edge: Size, is_flipped: Bool = false, crossing: Crossing? = none }

// Returns a step for each edge in a chain, beginning with those that are nearest to `start`.
fn walk(layout: Layout, start: Size) -> List<Step> {
  var steps: List<Step> = [Step { edge: start }], seen = Set.of([start]), from = 0
  while from < steps.size {
    step = steps[from]
    for block, crossed in layout.blocks {
      at = crossed.sides.find_where(side => side.edge == step.edge) else continue
      (near, far) = (crossed.sides[at], crossed.sides[(at + 2) % 4])
      if seen.has(far.edge) { continue }
      seen.add(far.edge)

      // A block goes along its opposite sides in opposite directions.
      flips = near.is_reversed == far.is_reversed
      is_flipped = step.is_flipped != flips
      steps.push(Step { edge: far.edge, is_flipped, crossing: Crossing { from, block } })
    }

    from += 1
  }

  steps
}

pub data Demand { edge: Size, cells: Cells }

pub data Conflict {
  // Every demand in the chain. The first and the last are different.
  demands: List<Demand>,
  // The blocks that tie those two together, in order from the first.
  blocks: List<Size>,
}

// Returns one conflict for each chain that has no number of cells.
pub fn conflicts(layout: Layout, counts: Counts) -> List<Conflict> {
  var found = List<Conflict>(), traced = Set<Size>()
  for edge, cells in counts.cells {
    if cells is not none or traced.has(counts.chains[edge]) { continue }
    asked = demand_of(layout, edge) else continue
    traced.add(counts.chains[edge])
    found.push(trace_from(layout, asked))
  }

  found
}

fn demand_of(layout: Layout, edge: Size) -> Demand? {
  Demand { edge, cells: try layout.edges[edge].settings.cells }
}

fn trace_from(layout: Layout, first: Demand) -> Conflict {
  steps = walk(layout, first.edge)
  demands = steps.filter_map(step => demand_of(layout, step.edge))
  rival = demands.first_where(demand => demand.cells != first.cells) else {
    panic("a chain only lacks a number if two of its demands differ")
  }

  var blocks = List<Size>()
  var step =
    steps.first_where(each_step => each_step.edge == rival.edge) else panic("it was walked")
  while step.crossing is some(crossing) {
    blocks.push(crossing.block)
    step = steps[crossing.from]
  }

  Conflict {
    demands: demands.filter(demand => demand != rival) + [rival],
    blocks: blocks.reversed(),
  }
}

// Gives an edge's bunching to the rest of its chain, so that their cells crowd the same way.
pub fn spread_bunching(edit layout: Layout, edge: Size) {
  bunching = layout.edges[edge].settings.bunching
  for step in walk(layout, edge) {
    turned = if step.is_flipped { bunching.flipped() } else { bunching }
    layout.change_edge(step.edge, settings => settings.bunching = turned)
  }
}
