// Carries each demand for a number of cells through the blocks. Opposite sides of a block are tied
// together, and the edges that are tied to each other, however distantly, make a chain.
import ./layout { Block, Cells, Edge, Layout }

// For a chain in which no edge asks for a number.
pub const default_cells = 8

pub data Counts {
  // For each edge, an edge that stands for its whole chain.
  chains: List<Size>,
  // For each edge, its number of cells, or none if its chain's demands conflict.
  cells: List<Cells?>,
}

pub spec fn opposite_sides_agree<T: Exact>(block: Block, by_edge: [T]) -> Bool {
  by_edge.get(block.sides[0].edge) == by_edge.get(block.sides[2].edge)
    and by_edge.get(block.sides[1].edge) == by_edge.get(block.sides[3].edge)
}

// Whether these numbers would give every edge what it asks for, and suit every block.
spec fn is_solution(layout: Layout, cells: [Int]) -> Bool {
  suits_blocks(layout, cells) and every at, edge in layout.edges {
    if edge.settings.cells is some(asked) { cells[at] == asked }
  }
}

// Whether these numbers, one for each edge, would suit every block.
pub spec fn suits_blocks(layout: Layout, cells: [Int]) -> Bool {
  cells.size == layout.edges.size
    and every block in layout.blocks { opposite_sides_agree(block, cells) }
}

pub spec fn is_constant_on_chains(cells: [Int], chains: [Size]) -> Bool {
  every at, chain in chains { cells.get(chain) == cells.get(at) }
}

// Whether the chains are just the edges that are tied together, and a chain has no number just when
// two of its demands differ.
pub spec fn is_explained(layout: Layout, counts: Counts) -> Bool {
  (edges, chains) = (layout.edges, counts.chains)
  chains.size == counts.cells.size == edges.size
    and (every block in layout.blocks { opposite_sides_agree(block, chains) })
    and (every numbers: List<Int> {
      if suits_blocks(layout, numbers) { is_constant_on_chains(numbers, chains) }
    })
    and every at, cells in counts.cells {
      (cells is none) == any a in 0..edges.size {
        any b in 0..edges.size {
          chains[a] == chains[at] == chains[b] and disagree(edges[a], edges[b])
        }
      }
    }
}

pub fn carry(layout: Layout) -> Counts {
  claim result.cells.size == layout.edges.size

  // Opposite sides of a block always have the same number of cells.
  claim every block in layout.blocks { opposite_sides_agree(block, result.cells) }

  // No edge is quietly given a number other than the one that it asks for.
  claim every at, edge in layout.edges {
    if edge.settings.cells is some(asked) and result.cells[at] is some(given) { given == asked }
  }

  // A conflict is never reported when there's a way to meet every demand.
  claim every solution: List<Int> {
    if is_solution(layout, solution) {
      every given in result.cells { given is not none }
    }
  }

  // This is what tracing a conflict relies on.
  claim is_explained(layout, result)

  chains = find_chains(layout)
  Counts { cells: chains.map(chain => agreed_cells(layout.edges, chains, chain)), chains }
}

fn find_chains(layout: Layout) -> List<Size> {
  claim result.size == layout.edges.size
  claim every block in layout.blocks { opposite_sides_agree(block, result) }
  claim every solution: List<Int> {
    if suits_blocks(layout, solution) { is_constant_on_chains(solution, result) }
  }

  var chains = List.filled_by(layout.edges.size, edge => Size(edge))
  for at, block in layout.blocks {
    invariant every done in layout.blocks[..at] { opposite_sides_agree(done, chains) }

    // Edges are only put in one chain if the blocks force them to have the same number.
    invariant every solution: List<Int> {
      if suits_blocks(layout, solution) { is_constant_on_chains(solution, chains) }
    }

    chains = tied(chains, block.sides[0].edge, block.sides[2].edge)
    chains = tied(chains, block.sides[1].edge, block.sides[3].edge)
  }

  chains
}

// Makes one chain of those that two edges are in.
fn tied(chains: [Size], a: Size, b: Size) -> List<Size> {
  chains.map(chain => if chain == chains[b] { chains[a] } else { chain })
}

spec fn disagree(a: Edge, b: Edge) -> Bool {
  a.settings.cells is some(first) and b.settings.cells is some(second) and first != second
}

fn agreed_cells(edges: [Edge], chains: [Size], chain: Size) -> Cells? {
  require chains.size == edges.size

  claim if result is some(given) {
    every at, edge in edges {
      if chains[at] == chain and edge.settings.cells is some(asked) { given == asked }
    }
  }

  claim if result is none {
    any a in 0..edges.size {
      any b in 0..edges.size {
        chains[a] == chain == chains[b] and disagree(edges[a], edges[b])
      }
    }
  }

  var agreed: Cells? = none
  for at, edge in edges {
    invariant every done in 0..at {
      if chains[done] == chain and edges[done].settings.cells is some(asked) { agreed == asked }
    }

    invariant agreed is none or any done in 0..at {
      chains[done] == chain and edges[done].settings.cells == agreed
    }

    if chains[at] == chain and edge.settings.cells is some(asked) {
      if agreed is some(earlier) and earlier != asked { return none }
      agreed = asked
    }
  }

  agreed else default_cells
}
