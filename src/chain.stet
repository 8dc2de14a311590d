// Walks along a chain of tied edges, to trace a conflict or to spread an edge's spacing.
part proofs/chain

import ./counts { Counts, is_explained }
import ./layout { Cells, Layout, Settings }

// How a walk got to an edge: across `block`, from the step at position `from`.
data Crossing { from: Size, block: Size }

// `is_flipped` is whether the edge points the other way from the one where the walk began.
data Step { edge: Size, is_flipped: Bool = false, crossing: Crossing? = none }

// Returns a step for each edge in a chain, beginning with those that are nearest to `start`.
fn walk(layout: Layout, start: Size) -> List<Step> {
  require start < layout.edges.size
  claim is_walk(layout, start, result)
  claim every step in result { goes_on_from(layout, step.edge, layout.blocks.size, result) }

  var steps: List<Step> = [Step { edge: start }], seen = Set.of([start]), from = 0
  while from < steps.size {
    invariant every edge: Size { seen.has(edge) == has_step(steps, edge) }

    step = steps[from]
    for block, crossed in layout.blocks {
      invariant is_walk(layout, start, steps) and from < steps.size and steps[from] == step
      invariant goes_on_from(layout, step.edge, block, steps)

      at = crossed.sides.find_where(side => side.edge == step.edge) else continue
      (near, far) = (crossed.sides[at], crossed.sides[(at + 2) % 4])
      if seen.has(far.edge) { continue }
      seen.add(far.edge)

      // A block goes along its opposite sides in opposite directions.
      flips = near.is_reversed == far.is_reversed
      is_flipped = step.is_flipped != flips
      steps.push(Step { edge: far.edge, is_flipped, crossing: Crossing { from, block } })
    }

    from += 1
  }

  steps
}

pub data Demand { edge: Size, cells: Cells }

pub data Conflict {
  // Every demand in the chain. The first and the last are different.
  demands: List<Demand>,
  // The blocks that tie those two together, in order from the first.
  blocks: List<Size>,
}

// The edge that's across a block from this one, or -1 if the block doesn't have it.
spec fn across(layout: Layout, block: Int, edge: Int) -> Int {
  crossed = layout.blocks.get(block) else return -1
  [a, b, c, d] = crossed.sides
  if edge == a.edge { return c.edge }
  if edge == b.edge { return d.edge }
  if edge == c.edge { return a.edge }
  if edge == d.edge { b.edge } else { -1 }
}

// The edge that's reached from this one by crossing each of these blocks in turn.
spec fn reached(layout: Layout, edge: Int, blocks: [Size]) -> Int {
  first = blocks.first() else return edge
  reached(layout, across(layout, first, edge), blocks[1..])
}

// Whether these are real demands, and the blocks lead from the first to a last one that differs.
pub spec fn is_traced(layout: Layout, conflict: Conflict) -> Bool {
  conflict.demands.first() is some(first)
    and conflict.demands.last() is some(last)
    and first.cells != last.cells
    and reached(layout, first.edge, conflict.blocks) == last.edge
    and every demand in conflict.demands {
      layout.edges.get(demand.edge) is some(edge) and edge.settings.cells == demand.cells
    }
}

pub spec fn lists(conflict: Conflict, edge: Int) -> Bool {
  any demand in conflict.demands { demand.edge == edge }
}

// Returns one conflict for each chain that has no number of cells.
pub fn conflicts(layout: Layout, counts: Counts) -> List<Conflict> {
  proved require is_explained(layout, counts)
  claim every conflict in result { is_traced(layout, conflict) }

  // An edge is listed just if it asks for a number and doesn't get one.
  claim every at, edge in layout.edges {
    (edge.settings.cells is not none and counts.cells[at] is none)
      == any conflict in result { lists(conflict, at) }
  }

  // No conflict goes unreported.
  claim if result.is_empty() { not counts.cells.has(none) }

  var found = List<Conflict>(), traced = Set<Size>()
  for edge, cells in counts.cells {
    invariant every at, other in layout.edges {
      (other.settings.cells is not none and traced.has(counts.chains[at]))
        == any conflict in found { lists(conflict, at) }
    }

    invariant every at in 0..layout.edges.size {
      if traced.has(counts.chains[at]) { counts.cells[at] is none }
    }

    invariant every done in 0..edge {
      if counts.cells[done] is none and layout.edges[done].settings.cells is not none {
        traced.has(counts.chains[done])
      }
    }

    if cells is not none or traced.has(counts.chains[edge]) { continue }
    asked = demand_of(layout, edge) else continue
    traced.add(counts.chains[edge])
    found.push(trace_from(layout, proof_only(counts), asked))
  }

  found
}

fn demand_of(layout: Layout, edge: Size) -> Demand? {
  Demand { edge, cells: try layout.edges[edge].settings.cells }
}

fn trace_from(layout: Layout, carried: ProofOnly<Counts>, first: Demand) -> Conflict {
  proved require is_explained(layout, carried) and first.edge < layout.edges.size
  proved require carried.cells[first.edge] is none
    and layout.edges[first.edge].settings.cells == first.cells
  claim is_traced(layout, result)
  claim every at, edge in layout.edges {
    lists(result, at)
      == (edge.settings.cells is not none and carried.chains[at] == carried.chains[first.edge])
  }

  steps = walk(layout, first.edge)
  proof walk_covers_chain(layout, carried, first.edge, steps)
  demands = steps.filter_map(step => demand_of(layout, step.edge))

  // This rules out the panic below.
  prove any demand in demands { demand.cells != first.cells }
  rival = demands.first_where(demand => demand.cells != first.cells) else {
    panic("a chain only lacks a number if two of its demands differ")
  }

  var blocks = List<Size>()
  var step =
    steps.first_where(each_step => each_step.edge == rival.edge) else panic("it was walked")
  while step.crossing is some(crossing) {
    invariant any at in 0..steps.size { identical(steps[at], step) }
    invariant reached(layout, step.edge, blocks.reversed()) == rival.edge

    blocks.push(crossing.block)
    step = steps[crossing.from]
  }

  others = demands.filter(demand => demand != rival)
  prove demands.first() == first
  Conflict { demands: others + [rival], blocks: blocks.reversed() }
}

// Gives an edge's bunching or sizes to the rest of its chain, so that their cells crowd the same
// way.
pub fn spread_spacing(edit layout: Layout, edge: Size) {
  source = layout.edges[edge].settings
  for step in walk(layout, edge) {
    turned = if step.is_flipped { source.flipped() } else { source }
    layout.change_edge(step.edge, settings => {
      settings = Settings { ..settings, bunching: turned.bunching, sizes: turned.sizes }
    })
  }
}
