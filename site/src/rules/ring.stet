// Rings of edges, and which of them could be the edge of a real piece of glass.
import ./edge { Edge, is_chain }

// Edges are passed over in runs of this many, wherever the box around a run is out of reach.
const run_size = 16

pub fn is_closed(edges: [Edge]) -> Bool {
  edges.size > 0 and is_chain(edges) and edges[edges.size - 1].to == edges[0].from
}

// Whether a ring keeps clear of itself, so that each edge meets only its two neighbors, and those
// only at its ends.
pub fn is_simple(edges: [Edge]) -> Bool {
  claim result == every i in 0..edges.size { keeps_clear(edges, i) }

  var boxes = List<Edge>()
  for i, side in edges {
    invariant every j in 0..i { keeps_clear(edges, j) }
    invariant boxes.size == i.ceil_div(run_size)
    invariant every j in 0..i {
      edges[j].box_with(boxes[j / run_size]) == boxes[j / run_size]
    }

    if doubles_back(edges[before(edges, i)], side) { return false }
    for run, box in boxes {
      invariant is_clear_of(edges, i, 0, min(run * run_size, i))

      (first, end) = (run * run_size, min((run + 1) * run_size, i))
      if side.shares_box_with(box) and not is_clear_of(edges, i, first, end) { return false }
    }

    if i % run_size == 0 { boxes.push(side) }
    boxes[i / run_size] = side.box_with(boxes[i / run_size])
  }

  true
}

spec fn keeps_clear(edges: [Edge], i: Int) -> Bool {
  require 0 <= i < edges.size

  not doubles_back(edges[before(edges, i)], edges[i]) and is_clear_of(edges, i, 0, i)
}

// Whether one edge touches none in a range, apart from its neighbors.
fn is_clear_of(edges: [Edge], i: Int, first: Int, end: Int) -> Bool {
  require 0 <= i < edges.size and 0 <= first <= end <= edges.size
  claim result
    == every j in first..end { are_neighbors(edges, i, j) or not edges[i].touches(edges[j]) }

  for j in first..end {
    if edges[i].touches(edges[j]) and not are_neighbors(edges, i, j) { return false }
  }

  true
}

fn before(edges: [Edge], i: Int) -> Int {
  if i == 0 { edges.size - 1 } else { i - 1 }
}

fn are_neighbors(edges: [Edge], i: Int, j: Int) -> Bool {
  i == before(edges, j) or j == before(edges, i)
}

// An edge with no length counts too, since it has no direction.
fn doubles_back(side: Edge, next: Edge) -> Bool {
  along = (side.to.x - side.from.x) * (next.to.x - next.from.x)
    + (side.to.y - side.from.y) * (next.to.y - next.from.y)
  side.side_of(next.to) == 0 and along <= 0
}
