// The shape of a piece of glass, and how a path across it divides it in two.
import shading { Vec2 }
import ./edge { Edge, Point, backward }
import ./ring

// The edges run clockwise on the screen. They're all short, so that a crack can always end at a
// corner that's already there. Adding one would round it, and so change the area.
pub type Outline { pub readonly edges: List<Edge> }
  claim ring.is_closed(@edges) and ring.is_simple(@edges) and ring.is_clockwise(@edges)
  claim enclosed(@edges) > 0

fn is_possible(edges: [Edge]) -> Bool {
  ring.is_closed(edges)
    and enclosed(edges) > 0
    and ring.is_simple(edges)
    and ring.is_clockwise(edges)
}

fn enclosed(edges: [Edge]) -> Int { edges.sum(edge => edge.sweep()) }

// It's none unless the edges close, keep clear of each other, and run clockwise around some area.
pub fn Outline.of(take edges: List<Edge>) -> Outline? {
  claim (result is not none) == is_possible(edges)
  claim if result is some(outline) { outline.edges == edges }

  if is_possible(edges) { Outline { edges } } else { none }
}

// Joins the corners in order, and divides any long side into short edges.
pub fn Outline.through(corners: [Vec2]) -> Outline? {
  var points = List<Point>()
  for i, corner in corners {
    next = corners[(i + 1) % corners.size]
    count = ((next - corner).length() / edge.step_length).round().to_int_clamped(1, 10_000)
    for k in 0..count {
      points.push(Point.near(corner.mix(next, F32(k) / F32(count))))
    }
  }

  Outline.of(List.filled_by(points.size, i => Edge {
    from: points[i],
    to: points[(i + 1) % points.size],
  }))
}

// Areas are counted in halves of a square unit, which keeps them whole.
pub const square_centimeter = 2 * 100 * edge.millimeter * edge.millimeter

pub fn Outline.area(self) -> Int { enclosed(@edges) }

pub fn Outline.corners(self) -> List<Vec2> { @edges.map(side => side.from.at()) }

pub fn Outline.contains(self, point: Point) -> Bool {
  // No part of a piece is inside out or lies over another part, so all of its area is real glass.
  claim Int(result) == ring.winding(@edges, point)

  proof ring.winds_once_at_most(@edges, point)
  ring.winding(@edges, point) > 0
}

// How far a place is outside the outline, in millimeters. It's negative inside.
pub fn Outline.distance_to(self, place: Vec2) -> F32 {
  var nearest = F32.max_value()
  for side in @edges { nearest = min(nearest, side.distance_to(place)) }
  if @contains(Point.near(place)) { -nearest } else { nearest }
}

// Each point of the glass goes to just one of the parts, and they have no other.
pub spec fn Outline.is_shared_by(self, one: Outline, other: Outline) -> Bool {
  one.area() + other.area() == @area() and every point: Point {
    Int(one.contains(point)) + Int(other.contains(point)) == Int(@contains(point))
  }
}

// A part has no edge but those of the piece that it came from, and those of the path.
pub spec fn Outline.is_cut_from(self, piece: Outline, path: [Edge]) -> Bool {
  every side in @edges {
    piece.edges.has(side) or path.has(side) or path.has(side.reversed())
  }
}

// The two parts on either side of a path from one corner to another. It's none if the path is
// broken, leaves the glass or meets itself, since then one of the parts has no possible outline.
pub fn Outline.split(self, path: [Edge]) -> (Outline, Outline)? {
  claim if result is some((one, other)) { @is_shared_by(one, other) }
  claim if result is some((one, other)) {
    one.is_cut_from(self, path) and other.is_cut_from(self, path)
  }

  (first, last) = (try path.first(), try path.last())
  start = try @edges.find_where(side => side.from == first.from)
  end = try @edges.find_where(side => side.from == last.to)
  if start < end {
    @split_between(start, end, path)
  } else {
    @split_between(end, start, backward(path))
  }
}

fn Outline.split_between(self, start: Int, end: Int, path: [Edge]) -> (Outline, Outline)? {
  require 0 <= start <= end <= @edges.size
  claim if result is some((one, other)) { @is_shared_by(one, other) }
  claim if result is some((one, other)) {
    one.is_cut_from(self, path) and other.is_cut_from(self, path)
  }

  one = try Outline.of(@edges[..start] + path + @edges[end..])
  other = try Outline.of(@edges[start..end] + backward(path))
  prove one.area() + other.area() == @area()
  prove every point: Point {
    Int(one.contains(point)) + Int(other.contains(point)) == Int(@contains(point))
  } by {
    windings_add_up(@edges, start, end, path, backward(path), point)
  }

  (one, other)
}

// The parts go along the path in opposite directions, so it cancels out.
proof fn windings_add_up(
  edges: [Edge],
  start: Int,
  end: Int,
  path: [Edge],
  back: [Edge],
  point: Point,
) {
  require 0 <= start <= end <= edges.size
  require back.sum(side => side.crossing(point)) == -path.sum(side => side.crossing(point))
  claim (edges[..start] + path + edges[end..]).sum(side => side.crossing(point))
      + (edges[start..end] + back).sum(side => side.crossing(point))
    == edges.sum(side => side.crossing(point))
}
