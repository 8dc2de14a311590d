// The named boundaries of a grid, which are made of the edges that aren't shared.
import ./exact { Link }
import ./layout { Layout, Name }
import ./mesh { Mesh }

pub data Boundary { name: Name, links: List<Link> }

// Whether there's a link from each of these points to the next.
pub spec fn has_links(links: [Link], numbers: [Size]) -> Bool {
  every at in 1..numbers.size { links.has(Link { from: numbers[at - 1], to: numbers[at] }) }
}

// The edges that need a name and have none.
pub fn unnamed_edges(layout: Layout) -> List<Size> {
  claim if result.is_empty() {
    every edge in layout.edges { edge.is_shared or layout.boundary_name(edge) is not none }
  }

  var unnamed = List<Size>()
  for index, edge in layout.edges {
    if not edge.is_shared and layout.boundary_name(edge) is none { unnamed.push(index) }
  }

  unnamed
}

// Edges that have the same name make one boundary.
pub fn of(layout: Layout, grid: Mesh) -> List<Boundary> {
  proved require grid.edge_points.size == layout.edges.size
  claim every index, edge in layout.edges {
    if layout.boundary_name(edge) is some(name) {
      any boundary in result {
        boundary.name == name and has_links(boundary.links, grid.edge_points[index])
      }
    }
  }

  var by_name = Map<Name, List<Link>>()
  for index, edge in layout.edges {
    invariant every done in 0..index {
      if layout.boundary_name(layout.edges[done]) is some(name) {
        by_name.get(name) is some(links) and has_links(links, grid.edge_points[done])
      }
    }

    if layout.boundary_name(edge) is some(name) {
      by_name.get_or_insert(name, []).append(grid.links(index))
    }
  }

  by_name.map((name, links) => Boundary { name, links })
}
