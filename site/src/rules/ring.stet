// Rings of edges, and which of them could be the edge of a real piece of glass.
import ./edge { Edge, Point, is_chain }

part proofs/ring

// Edges are passed over in runs of this many, wherever the box around a run is out of reach.
const run_size = 16

pub fn is_closed(edges: [Edge]) -> Bool {
  edges.size > 0 and is_chain(edges) and edges[edges.size - 1].to == edges[0].from
}

// Whether a ring keeps clear of itself, so that each edge meets only its two neighbors, and those
// only at its ends.
pub fn is_simple(edges: [Edge]) -> Bool {
  claim result == every i in 0..edges.size { keeps_clear(edges, i) }

  var boxes = List<Edge>()
  for i, side in edges {
    invariant every j in 0..i { keeps_clear(edges, j) }
    invariant boxes.size == i.ceil_div(run_size)
    invariant every j in 0..i {
      edges[j].box_with(boxes[j / run_size]) == boxes[j / run_size]
    }

    if doubles_back(edges[before(edges, i)], side) { return false }
    for run, box in boxes {
      invariant is_clear_of(edges, i, 0, min(run * run_size, i))

      (first, end) = (run * run_size, min((run + 1) * run_size, i))
      if side.shares_box_with(box) and not is_clear_of(edges, i, first, end) { return false }
    }

    if i % run_size == 0 { boxes.push(side) }
    boxes[i / run_size] = side.box_with(boxes[i / run_size])
  }

  true
}

spec fn keeps_clear(edges: [Edge], i: Int) -> Bool {
  require 0 <= i < edges.size

  not doubles_back(edges[before(edges, i)], edges[i]) and is_clear_of(edges, i, 0, i)
}

// Whether one edge touches none in a range, apart from its neighbors.
fn is_clear_of(edges: [Edge], i: Int, first: Int, end: Int) -> Bool {
  require 0 <= i < edges.size and 0 <= first <= end <= edges.size
  claim result
    == every j in first..end { are_neighbors(edges, i, j) or not edges[i].touches(edges[j]) }

  for j in first..end {
    if edges[i].touches(edges[j]) and not are_neighbors(edges, i, j) { return false }
  }

  true
}

fn before(edges: [Edge], i: Int) -> Int {
  if i == 0 { edges.size - 1 } else { i - 1 }
}

fn are_neighbors(edges: [Edge], i: Int, j: Int) -> Bool {
  i == before(edges, j) or j == before(edges, i)
}

// An edge with no length counts too, since it has no direction.
fn doubles_back(side: Edge, next: Edge) -> Bool {
  along = (side.to.x - side.from.x) * (next.to.x - next.from.x)
    + (side.to.y - side.from.y) * (next.to.y - next.from.y)
  side.side_of(next.to) == 0 and along <= 0
}

// How many times a ring goes clockwise around a point.
pub fn winding(edges: [Edge], point: Point) -> Int {
  claim result == edges.sum(side => side.crossing(point))

  // Few edges are level with the point, and a page is much quicker if it adds up only those.
  var turns = 0
  for side in edges {
    if (side.from.y > point.y) != (side.to.y > point.y) { turns += side.crossing(point) }
  }

  turns
}

// Whether the ring has its inside on the right, going by its first corner.
pub fn is_clockwise(edges: [Edge]) -> Bool { edges.size > 0 and winding_on_left(edges, 0) == 0 }

// How many times the ring goes around the place that's just to the left of where an edge begins.
fn winding_on_left(edges: [Edge], i: Int) -> Int {
  winding(edges, edges[i].from) - Int(opens_to_ray(edges[before(edges, i)], edges[i]))
}

// Whether the ray from the corner between two edges sets off on their right.
fn opens_to_ray(side: Edge, next: Edge) -> Bool {
  if side.side_of(next.to) > 0 {
    has_ray_on_right(side) and has_ray_on_right(next)
  } else {
    has_ray_on_right(side) or has_ray_on_right(next)
  }
}

fn has_ray_on_right(side: Edge) -> Bool {
  side.to.y < side.from.y or (side.to.y == side.from.y and side.to.x > side.from.x)
}

// A ring that keeps clear of itself has a true inside: it goes around each point once or not at
// all. This is Jordan's curve theorem, for polygons.
pub proof fn winds_once_at_most(edges: [Edge], point: Point) {
  require is_closed(edges) and is_simple(edges) and is_clockwise(edges)
  claim 0 <= winding(edges, point) <= 1

  if edges.any(side => side.crossing(point) != 0) {
    first = first_hit(edges, point)
    none_is_sooner(edges, point)
    left_is_outside(edges, first)
    winding_beside(edges, first, point)
  }
}

// A step that touches no edge ends on the same side of the ring as it began.
pub proof fn winding_is_kept(edges: [Edge], step: Edge) {
  require is_closed(edges) and every side in edges { not step.touches(side) }
  claim winding(edges, step.to) == winding(edges, step.from)

  prove every side in edges { jump(step, step.to, side) == 0 } by { no_jump_along(step, side) }

  jumps_add_up(edges, step, step.to)
}
