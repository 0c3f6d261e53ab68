import shading { vec2 }
import ./outline { Outline }
import ./pose { Pose }
import ./shapes { horseshoe, rectangle }

fn shared(one: Outline, other: Outline) -> Int {
  overlap(spans_inside(one.corners()), spans_inside(other.corners()))
}

test "two shapes overlap by the area that's in both, and a gap in one doesn't count" {
  expect shared(rectangle(0, 0, 60, 40), rectangle(50, -20, 90, 15)) == 150
  expect shared(rectangle(0, 0, 60, 40), rectangle(60, 0, 90, 40)) == 0
  expect shared(horseshoe(), rectangle(-30, 0, 30, 30)) == 60 * 30 - 20 * 20
  expect shared(rectangle(-30, 0, 30, 30), horseshoe()) == 60 * 30 - 20 * 20
}

test "a shape keeps its area, however it's slid and turned" (x: i8, y: i8, degrees: i16) {
  pose = Pose { middle: vec2(F32(x), F32(y)) * 0.37, degrees }
  spans = spans_inside(pose.places(horseshoe().corners()))
  expect (overlap(spans, spans) - 8600).abs() <= 20
}
