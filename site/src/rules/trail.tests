import shading { vec2 }
import ./shapes { horseshoe }

fn point(x: F32, y: F32) -> Point { Point.near(vec2(x, y)) }

// A score that heads right from the horseshoe's left arm, and on across the gap.
fn toward_gap(bend: Bend) -> Trail {
  marks = List.filled_by(20, i => Mark { at: point(-14 + F32(i) * 1.5, 0), bend })
  Trail.of(horseshoe(), 12, marks) else panic("off the glass")
}

test "a trail can't begin in a gap" {
  expect Trail.of(horseshoe(), 12, [Mark { at: point(0, 0), bend: 0 }]) is none
}

test "it may stray past the allowed bend, but not at it" (sign: Bool) {
  way = if sign { 1 } else { -1 }
  var gentle = toward_gap(12 * way), sharp = toward_gap(13 * way)
  expect not gentle.stray(point(-14, 1))
  expect sharp.stray(point(-14, 1)) and not sharp.ride()
}

test "it rides up to a gap, and lands on the near side" {
  var trail = toward_gap(0)
  corners = horseshoe().edges.map(side => side.from)
  near = corners.min_by(corner => (corner.at() - vec2(-10, 0)).length()) else panic("no corners")
  far = corners.min_by(corner => (corner.at() - vec2(10, 0)).length()) else panic("no corners")
  expect trail.ride() and not trail.land(near)
  expect trail.ride() and not trail.ride()
  expect not trail.land(far) and trail.land(near)
  expect trail.path().map(step => step.to) == [point(-12.5, 0), point(-11, 0), near]
}
