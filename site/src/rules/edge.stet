// Points and edges on the glass. They're kept in whole hundredths of a millimeter, so that areas
// and crossings are exact. Whatever only steers or draws uses a Vec2, in millimeters.
import shading { Vec2, vec2 }

pub const millimeter = 100

// An edge of the glass and a step of a crack are both about this long.
pub const step_length: F32 = 1.5

// Ten meters is far beyond the bench, and is small enough that no product here can overflow.
const farthest = 10_000 * millimeter
pub type Coordinate = Int where -farthest <= it <= farthest

pub data Point { x: Coordinate, y: Coordinate }
pub data Edge { from: Point, to: Point }

pub fn Point.near(at: Vec2) -> Point {
  units = at * F32(millimeter)
  Point {
    x: units.x.round().to_int_clamped(-farthest, farthest),
    y: units.y.round().to_int_clamped(-farthest, farthest),
  }
}

pub fn Point.at(self) -> Vec2 { vec2(F32(@x), F32(@y)) / F32(millimeter) }

pub fn Edge.reversed(self) -> Edge { Edge { from: @to, to: @from } }

// Twice the signed area of the triangle that the edge makes with the origin.
pub fn Edge.sweep(self) -> Int { @from.x * @to.y - @to.x * @from.y }

// This is positive on the edge's right, as seen on the screen, and zero on its line.
pub fn Edge.side_of(self, point: Point) -> Int {
  (@to.x - @from.x) * (point.y - @from.y) - (@to.y - @from.y) * (point.x - @from.x)
}

// Whether the edge crosses a ray that goes right from the point: 1 if it's going down, and -1 if
// up. The ray starts a hair to the right of the point and a finer hair below, so it meets no
// corner, and a point on an edge that two pieces share belongs to just one.
pub fn Edge.crossing(self, point: Point) -> Int {
  if @from.y <= point.y < @to.y and @side_of(point) > 0 { return 1 }
  if @to.y <= point.y < @from.y and @side_of(point) < 0 { return -1 }
  0
}

// Whether the two have any point in common, even if it's only an end.
pub fn Edge.touches(self, other: Edge) -> Bool {
  @shares_box_with(other) and @line_meets(other) and other.line_meets(self)
}

// An edge also stands for the box that it's a diagonal of.
pub fn Edge.shares_box_with(self, other: Edge) -> Bool {
  min(@from.x, @to.x) <= max(other.from.x, other.to.x)
    and min(other.from.x, other.to.x) <= max(@from.x, @to.x)
    and min(@from.y, @to.y) <= max(other.from.y, other.to.y)
    and min(other.from.y, other.to.y) <= max(@from.y, @to.y)
}

// The smallest box around both.
pub fn Edge.box_with(self, other: Edge) -> Edge {
  Edge {
    from: Point {
      x: min(min(@from.x, @to.x), min(other.from.x, other.to.x)),
      y: min(min(@from.y, @to.y), min(other.from.y, other.to.y)),
    },
    to: Point {
      x: max(max(@from.x, @to.x), max(other.from.x, other.to.x)),
      y: max(max(@from.y, @to.y), max(other.from.y, other.to.y)),
    },
  }
}

fn Edge.line_meets(self, other: Edge) -> Bool {
  (first, second) = (@side_of(other.from), @side_of(other.to))
  min(first, second) <= 0 <= max(first, second)
}

// No crossing is missed. Wherever a point some fraction of the way along one edge is also some
// fraction of the way along another, `touches` says so.
pub proof fn shared_points_touch(a: Edge, b: Edge, along_a: Int, along_b: Int, whole: Int) {
  require whole > 0 and 0 <= along_a <= whole and 0 <= along_b <= whole
  require between(a.from.x, a.to.x, along_a, whole) == between(b.from.x, b.to.x, along_b, whole)
  require between(a.from.y, a.to.y, along_a, whole) == between(b.from.y, b.to.y, along_b, whole)
  claim a.touches(b)

  line_meets_at(a, b, along_a, along_b, whole)
  line_meets_at(b, a, along_b, along_a, whole)
}

// The shared point is on a's line and between b's ends, so those can't be on the same side of it.
proof fn line_meets_at(a: Edge, b: Edge, along_a: Int, along_b: Int, whole: Int) {
  require whole > 0 and 0 <= along_b <= whole
  require between(a.from.x, a.to.x, along_a, whole) == between(b.from.x, b.to.x, along_b, whole)
  require between(a.from.y, a.to.y, along_a, whole) == between(b.from.y, b.to.y, along_b, whole)
  claim a.line_meets(b)

  zero_between(a.side_of(b.from), a.side_of(b.to), along_b, whole)
}

proof fn zero_between(from: Int, to: Int, part: Int, whole: Int) {
  require whole > 0 and 0 <= part <= whole and between(from, to, part, whole) == 0
  claim min(from, to) <= 0 <= max(from, to)
}

// The number that's `part / whole` of the way from one to the other, multiplied by `whole`.
spec fn between(from: Int, to: Int, part: Int, whole: Int) -> Int {
  from * (whole - part) + to * part
}

// How far a place is from the nearest point of the edge, in millimeters.
pub fn Edge.distance_to(self, place: Vec2) -> F32 {
  (span, offset) = (@to.at() - @from.at(), place - @from.at())
  along = shading.saturate(offset.dot(span) / max(span.length_squared(), 1e-6))
  (offset - span * along).length()
}

// Whether each edge begins where the one before it ends.
pub fn is_chain(edges: [Edge]) -> Bool {
  claim result == every i in 1..edges.size { edges[i - 1].to == edges[i].from }

  for i in 1..edges.size {
    if edges[i - 1].to != edges[i].from { return false }
  }

  true
}

// The same path, walked from its other end.
pub fn backward(path: [Edge]) -> List<Edge> {
  claim result.size == path.size
  claim every i in 0..path.size { result[i] == path[path.size - 1 - i].reversed() }
  claim result.sum(edge => edge.sweep()) == -path.sum(edge => edge.sweep())
  claim every point: Point {
    result.sum(edge => edge.crossing(point)) == -path.sum(edge => edge.crossing(point))
  }

  var turned = List<Edge>()
  for i in reverse 0..path.size { turned.push(path[i].reversed()) }

  turned
}
