// Why a walk visits the whole of its chain, and nothing else.
part of chain

spec fn has_step(steps: [Step], edge: Int) -> Bool {
  any step in steps { step.edge == edge }
}

// Whether the steps begin at `start`, and each later one is across a block from an earlier one.
spec fn is_walk(layout: Layout, start: Size, steps: [Step]) -> Bool {
  steps.size >= 1
    and steps[0].edge == start
    and steps[0].crossing is none
    and (every step in steps { step.edge < layout.edges.size })
    and every at in 1..steps.size {
      steps[at].crossing is some(crossing)
        and crossing.from < at
        and across(layout, crossing.block, steps[crossing.from].edge) == steps[at].edge
    }
}

// Whether the steps include whatever is across the first `blocks` blocks from an edge.
spec fn goes_on_from(layout: Layout, edge: Int, blocks: Int, steps: [Step]) -> Bool {
  every block in 0..blocks {
    across(layout, block, edge) < 0 or has_step(steps, across(layout, block, edge))
  }
}

proof fn walk_covers_chain(layout: Layout, carried: Counts, start: Size, steps: [Step]) {
  require is_explained(layout, carried), is_walk(layout, start, steps)
  require every step in steps { goes_on_from(layout, step.edge, layout.blocks.size, steps) }
  claim every edge, chain in carried.chains {
    has_step(steps, edge) == (chain == carried.chains[start])
  }

  prove every at in 0..steps.size { carried.chains[steps[at].edge] == carried.chains[start] }

  // Giving one number to the edges that were walked, and another to the rest, suits every block.
  numbers = range_list(0, layout.edges.size).map(edge => if has_step(steps, edge) { 1 } else { 0 })
  prove counts.suits_blocks(layout, numbers)
}
