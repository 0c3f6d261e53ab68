// The three things that a crack weighs at each step. Each is a rate of turning, as a Bend is.
import shading { Vec2 }
import ./edge { Point }
import ./glass { Bend }
import ./outline { Outline }

pub const hardest = 10
pub type Pressure = Int where 1 <= it <= hardest

// An edge pulls this hard from right beside the crack, and half as hard from `edge_reach` mm away.
const edge_strength: F32 = 24
const edge_reach: F32 = 8

// `groove` is how hard the score can turn the crack, and `straight` is how hard the crack resists.
// `edge` is positive if the nearer edge is on the right.
pub data Pulls { bend: Bend, groove: F32, straight: F32, edge: F32 }

pub fn Pulls.new(bend: Bend, allows: Bend, pressure: Pressure, edge: F32) -> Pulls {
  Pulls { bend, groove: F32(allows), straight: F32(bend.abs()) * momentum(pressure), edge }
}

// An edge on the inside of the bend helps the groove, which is why a shallow bite works where a
// deep one doesn't. The crack wants to leave once this is over 1.
pub fn Pulls.strain(self) -> F32 { (@straight - @edge * F32(@bend.sign())) / @groove }

// A crack that's pressed harder is more set on going straight.
pub fn momentum(pressure: Pressure) -> F32 { 0.8 + 0.05 * F32(pressure) }

// The pull of the nearest edge on the right, less that of the nearest on the left.
pub fn edge_pull(outline: Outline, tip: Point, heading: Vec2) -> F32 {
  claim is_near_edge(outline, tip) or result.abs() <= 3.4

  var left: F32 = 1e6, right: F32 = 1e6
  for side in outline.edges {
    invariant is_near_edge(outline, tip) or (400 <= left <= 1e6 and 400 <= right <= 1e6)

    offset = side.from.at() - tip.at()
    if heading.cross(offset) > 0 {
      right = min(right, offset.length_squared())
    } else {
      left = min(left, offset.length_squared())
    }
  }

  (nearness(right) - nearness(left)) * edge_strength
}

fn nearness(distance_squared: F32) -> F32 {
  claim if 400 <= distance_squared <= 1e6 { 0 <= result <= 0.14 }

  1 / (1 + distance_squared / (edge_reach * edge_reach))
}

// Whether some corner of the outline is within 20 mm.
pub spec fn is_near_edge(outline: Outline, tip: Point) -> Bool {
  any side in outline.edges { not (side.from.at() - tip.at()).length_squared() >= 400 }
}

// With no edge near, even the lightest tap loses a bend that's over one and a half times what the
// glass allows.
pub proof fn sharp_bend_is_lost(bend: Bend, allows: Bend, pressure: Pressure, edge: F32) {
  require allows >= 10 and edge.abs() <= 3.4 and 2 * bend.abs() > 3 * allows
  claim Pulls(bend, allows, pressure, edge).strain() > 1
}
