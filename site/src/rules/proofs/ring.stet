// Why a ring that keeps clear of itself goes around each point once or not at all.
//
// Move a point, and its ray moves with it. An edge that the point doesn't pass through can gain or
// lose a crossing only when the ray sweeps over one of its ends, and the next edge makes up for
// that. So the winding is the same all along the ring's left, and one more all along its right.
// Any other point has the same winding as the near side of the first edge that its ray hits.
part of ring

// Whether a corner is swept over, as a ray slides along `track` from its start to the height `y`.
spec fn swept(track: Edge, y: Int, corner: Point) -> Int {
  if track.from.y < corner.y <= y and track.side_of(corner) < 0 { return 1 }
  if y < corner.y <= track.from.y and track.side_of(corner) > 0 { return -1 }
  0
}

// The change in an edge's crossing that sweeping doesn't explain, between the start of `track` and
// `point`.
spec fn jump(track: Edge, point: Point, side: Edge) -> Int {
  side.crossing(point)
    - side.crossing(track.from)
    + swept(track, point.y, side.to)
    - swept(track, point.y, side.from)
}

// What's swept cancels, from each edge to the next.
proof fn jumps_add_up(edges: [Edge], track: Edge, point: Point) {
  require edges.size > 0 and is_chain(edges)
  claim edges.sum(side => jump(track, point, side))
    == winding(edges, point)
      - winding(edges, track.from)
      + swept(track, point.y, edges[edges.size - 1].to)
      - swept(track, point.y, edges[0].from)

  if edges.size > 1 { jumps_add_up(edges[..edges.size - 1], track, point) }
}

// A point that slides along a track can't pass through an edge that the track doesn't touch.
proof fn no_jump_along(track: Edge, side: Edge) {
  require not track.touches(side)
  claim jump(track, track.to, side) == 0
}

spec fn after(edges: [Edge], i: Int) -> Int {
  if i == edges.size - 1 { 0 } else { i + 1 }
}

// Only an edge itself and its two neighbors can touch it.
proof fn neighborhood(edges: [Edge], i: Int) {
  require is_closed(edges) and is_simple(edges) and 0 <= i < edges.size
  claim edges.size >= 3
  claim edges[before(edges, i)].to == edges[i].from and edges[i].to == edges[after(edges, i)].from
  claim not doubles_back(edges[before(edges, i)], edges[i])
  claim not doubles_back(edges[i], edges[after(edges, i)])
  claim every j in 0..edges.size {
    i == j or are_neighbors(edges, i, j) or not edges[i].touches(edges[j])
  }

  prove keeps_clear(edges, i) and keeps_clear(edges, after(edges, i))
}

proof fn sum_of_three(edges: [Edge], a: Int, b: Int, c: Int, f: fn(Edge) -> Int) {
  require a >= 0 and b >= 0 and c >= 0 and a != b and b != c and a != c
  require every j in 0..edges.size { j == a or j == b or j == c or f(edges[j]) == 0 }
  claim edges.sum(f)
    == (if a < edges.size { f(edges[a]) } else { 0 })
      + (if b < edges.size { f(edges[b]) } else { 0 })
      + (if c < edges.size { f(edges[c]) } else { 0 })

  if edges.size > 0 { sum_of_three(edges[..edges.size - 1], a, b, c, f) }
}

spec fn jumps(last: Edge, track: Edge, next: Edge, point: Point) -> Int {
  jump(track, point, last) + jump(track, point, track) + jump(track, point, next)
}

proof fn only_neighbors_jump(edges: [Edge], i: Int, point: Point) {
  require is_closed(edges) and edges.size >= 3 and 0 <= i < edges.size
  require every j in 0..edges.size {
    i == j or are_neighbors(edges, i, j) or jump(edges[i], point, edges[j]) == 0
  }

  claim winding(edges, point) - winding(edges, edges[i].from)
    == jumps(edges[before(edges, i)], edges[i], edges[after(edges, i)], point)

  track = edges[i]
  jumps_add_up(edges, track, point)
  sum_of_three(edges, before(edges, i), i, after(edges, i), side => jump(track, point, side))
}

// ## Along the ring

// The jumps at an edge's two neighbors just make up for how each corner faces the ray.
proof fn jump_leaving(last: Edge, track: Edge) {
  require last.to == track.from and not doubles_back(last, track)
  claim jump(track, track.to, last) == Int(has_ray_on_right(track)) - Int(opens_to_ray(last, track))
}

proof fn jump_arriving(track: Edge, next: Edge) {
  require track.to == next.from and not doubles_back(track, next)
  claim jump(track, track.to, next) == Int(opens_to_ray(track, next)) - Int(has_ray_on_right(track))
}

proof fn left_is_outside(edges: [Edge], i: Int) {
  require is_closed(edges) and is_simple(edges) and is_clockwise(edges) and 0 <= i < edges.size
  claim winding_on_left(edges, i) == 0

  if i > 0 {
    track = edges[i - 1]
    left_is_outside(edges, i - 1)
    neighborhood(edges, i - 1)
    prove every side in edges { track.touches(side) or jump(track, track.to, side) == 0 } by {
      if not track.touches(side) { no_jump_along(track, side) }
    }

    only_neighbors_jump(edges, i - 1, track.to)
    jump_leaving(edges[before(edges, i - 1)], track)
    jump_arriving(track, edges[i])
    prove jump(track, track.to, track) == 0
  }
}

// ## From any point to the ring

// The ray from a point reaches an edge's line after `side_of(point) / fall`.
spec fn fall(side: Edge) -> Int { side.to.y - side.from.y }

spec fn is_hit_sooner(side: Edge, other: Edge, point: Point) -> Bool {
  side.crossing(point) != 0
    and side.side_of(point).abs() * fall(other).abs()
      < other.side_of(point).abs() * fall(side).abs()
}

// The number of the first edge that the ray hits, if it hits any.
spec fn first_hit(edges: [Edge], point: Point) -> Int {
  require edges.size > 0
  claim 0 <= result < edges.size

  last = edges.size - 1
  if last == 0 { return 0 }
  best = first_hit(edges[..last], point)
  if edges[best].crossing(point) == 0 or is_hit_sooner(edges[last], edges[best], point) {
    last
  } else {
    best
  }
}

proof fn none_is_sooner(edges: [Edge], point: Point) {
  require edges.size > 0
  claim every side in edges {
    side.crossing(point) == 0
      or (edges[first_hit(edges, point)].crossing(point) != 0
        and not is_hit_sooner(side, edges[first_hit(edges, point)], point))
  }

  last = edges.size - 1
  if last > 0 {
    none_is_sooner(edges[..last], point)
    best = edges[first_hit(edges[..last], point)]
    if best.crossing(point) != 0 and is_hit_sooner(edges[last], best, point) {
      // An edge that was hit sooner still would have been sooner than the best so far.
      prove every side in edges[..last] { not is_hit_sooner(side, edges[last], point) }
    }
  }
}

// How far one edge's line is to the right of the track's at a height, multiplied by both falls.
spec fn lead(track: Edge, side: Edge, y: Int) -> Int {
  signed = side.side_of(track.from) * (track.to.y - y) + side.side_of(track.to) * (y - track.from.y)
  if (fall(track) > 0) == (fall(side) > 0) { signed } else { -signed }
}

spec fn top(side: Edge) -> Int { min(side.from.y, side.to.y) }

spec fn bottom(side: Edge) -> Int { max(side.from.y, side.to.y) }

proof fn lead_decides_crossing(track: Edge, point: Point, side: Edge) {
  require track.crossing(point) != 0 and not is_hit_sooner(side, track, point)
  claim (side.crossing(point) != 0)
    == (top(side) <= point.y < bottom(side) and lead(track, side, point.y) >= 0)

  (reach, other_reach) = (track.side_of(point), side.side_of(point))
  prove other_reach * fall(track) - reach * fall(side)
    == side.side_of(track.from) * (track.to.y - point.y)
      + side.side_of(track.to) * (point.y - track.from.y)
  if top(side) <= point.y < bottom(side) {
    ahead = if fall(side) > 0 { other_reach } else { -other_reach }
    prove lead(track, side, point.y) == ahead * fall(track).abs() - reach.abs() * fall(side).abs()
    prove reach.abs() * fall(side).abs() > 0
    prove (side.crossing(point) != 0) == (ahead > 0)
    prove if ahead <= 0 { ahead * fall(track).abs() <= 0 }
  }
}

// This is 1 if an edge's line passes to the right of a point, and -1 if to its left.
spec fn bearing(side: Edge, point: Point) -> Int {
  if fall(side) > 0 { side.side_of(point).sign() } else { -side.side_of(point).sign() }
}

// At the height of any end, the lead says which side of the other edge that end is on.
proof fn lead_at_ends(track: Edge, side: Edge) {
  require fall(track) != 0 and fall(side) != 0
  claim lead(track, side, track.from.y).sign() == bearing(side, track.from)
  claim lead(track, side, track.to.y).sign() == bearing(side, track.to)
  claim lead(track, side, side.from.y).sign() == -bearing(track, side.from)
  claim lead(track, side, side.to.y).sign() == -bearing(track, side.to)
}

proof fn lead_between(track: Edge, side: Edge, high: Int, y: Int, low: Int) {
  require high <= y <= low

  spec (first, here, last) = (lead(track, side, high), lead(track, side, y), lead(track, side, low))
  claim if first > 0 and last > 0 { here > 0 }
  claim if first < 0 and last < 0 { here < 0 }
  claim if first == 0 and y > high { here.sign() == last.sign() }
  claim if last == 0 and y < low { here.sign() == first.sign() }

  prove here * (low - high) == first * (low - y) + last * (y - high)
}

proof fn bearing_beside_box(side: Edge, point: Point) {
  require fall(side) != 0
  claim if top(side) <= point.y <= bottom(side) {
    (point.x >= min(side.from.x, side.to.x) or bearing(side, point) == 1)
      and (point.x <= max(side.from.x, side.to.x) or bearing(side, point) == -1)
  }
}

// Edges that don't touch can't change places.
proof fn lead_is_kept(track: Edge, side: Edge) {
  spec (high, low) = (max(top(track), top(side)), min(bottom(track), bottom(side)))

  require fall(track) != 0 and fall(side) != 0 and high <= low and not track.touches(side)

  claim lead(track, side, high) != 0
    and lead(track, side, high).sign() == lead(track, side, low).sign()

  lead_at_ends(track, side)
  bearing_beside_box(track, side.from)
  bearing_beside_box(track, side.to)
  bearing_beside_box(side, track.from)
  bearing_beside_box(side, track.to)
  lead_between(track, side, top(track), high, bottom(track))
  lead_between(track, side, top(track), low, bottom(track))
  lead_between(track, side, top(side), high, bottom(side))
  lead_between(track, side, top(side), low, bottom(side))
}

// The way from the point to the track, and along it to its start, passes through no other edge.
proof fn no_jump_beside(track: Edge, point: Point, side: Edge) {
  require track.crossing(point) != 0
    and not track.touches(side)
    and not is_hit_sooner(side, track, point)
  claim jump(track, point, side) == 0

  (high, low) = (max(top(track), top(side)), min(bottom(track), bottom(side)))
  no_jump_along(track, side)
  if fall(side) != 0 and high <= low {
    lead_decides_crossing(track, point, side)
    lead_at_ends(track, side)
    lead_is_kept(track, side)
    if high <= point.y <= low { lead_between(track, side, high, point.y, low) }
  }
}

proof fn corner_facts(side: Edge, next: Edge) {
  require side.to == next.from and not doubles_back(side, next)
  claim side.side_of(next.from) == 0 and next.side_of(side.to) == 0
  claim next.side_of(side.from) == side.side_of(next.to)
  claim if side.side_of(next.to) == 0 { fall(side).sign() == fall(next).sign() }

  if side.side_of(next.to) == 0 {
    same_way(side.to.x - side.from.x, fall(side), next.to.x - next.from.x, fall(next))
  }
}

// Two steps along one line, which don't double back, both rise, both fall or are both level.
proof fn same_way(x: Int, y: Int, next_x: Int, next_y: Int) {
  require x * next_y == y * next_x and x * next_x + y * next_y > 0
  claim y.sign() == next_y.sign()
}

// Where the ray hits a corner, the neighbor there may be the one that's nearer.
proof fn jump_behind(last: Edge, track: Edge, point: Point) {
  require last.to == track.from and not doubles_back(last, track)
  require track.crossing(point) != 0 and not is_hit_sooner(last, track, point)

  spec extra = jump(track, point, last) - jump(track, track.to, last)
  claim extra == 0 or (extra == -1 and fall(track) > 0)

  corner_facts(last, track)
  lead_decides_crossing(track, point, last)
  if fall(last) != 0 {
    lead_at_ends(track, last)
    lead_between(track, last, top(track), point.y, bottom(track))
  }
}

proof fn jump_ahead(track: Edge, next: Edge, point: Point) {
  require track.to == next.from and not doubles_back(track, next)
  require track.crossing(point) != 0 and not is_hit_sooner(next, track, point)
  claim jump(track, point, next) == 0 or (jump(track, point, next) == 1 and fall(track) < 0)

  corner_facts(track, next)
  lead_decides_crossing(track, point, next)
  if fall(next) != 0 {
    lead_at_ends(track, next)
    lead_between(track, next, top(track), point.y, bottom(track))
  }
}

proof fn winding_beside(edges: [Edge], i: Int, point: Point) {
  require is_closed(edges) and is_simple(edges) and 0 <= i < edges.size
  require edges[i].crossing(point) != 0
  require every side in edges { not is_hit_sooner(side, edges[i], point) }
  claim 0 <= winding(edges, point) - winding_on_left(edges, i) <= 1

  track = edges[i]
  neighborhood(edges, i)
  prove every side in edges { track.touches(side) or jump(track, point, side) == 0 } by {
    if not track.touches(side) { no_jump_beside(track, point, side) }
  }

  only_neighbors_jump(edges, i, point)
  jump_leaving(edges[before(edges, i)], track)
  jump_behind(edges[before(edges, i)], track, point)
  jump_ahead(track, edges[after(edges, i)], point)
}
