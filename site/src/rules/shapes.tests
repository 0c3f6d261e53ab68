// Shapes of glass and paths of the hand, for other tests.
import shading { Vec2, direction, vec2 }
import ./outline { Outline }

pub fn polygon(corners: [Vec2]) -> Outline { Outline.through(corners) else panic("no outline") }

pub fn rectangle(left: F32, top: F32, right: F32, bottom: F32) -> Outline {
  polygon([vec2(left, top), vec2(right, top), vec2(right, bottom), vec2(left, bottom)])
}

// A U, whose arms are 40 mm wide, on either side of a gap from x = -10 to x = 10.
pub fn horseshoe() -> Outline {
  polygon([
    vec2(-50, -50), vec2(-10, -50), vec2(-10, 20), vec2(10, 20),
    vec2(10, -50), vec2(50, -50), vec2(50, 50), vec2(-50, 50),
  ])
}

// Part of a circle, from one angle to another in degrees. They grow clockwise from the right.
pub fn arc(center: Vec2, radius: F32, from: F32, to: F32) -> List<Vec2> {
  List.filled_by(
    201,
    k => center + direction((from + (to - from) * F32(k) / 200).to_radians()) * radius,
  )
}

// A stroke with one corner, anywhere over the light box.
pub data Cut { from: [i8; 2], via: [i8; 2], to: [i8; 2] }

pub fn Cut.places(self) -> List<Vec2> {
  [@from, @via, @to].map(place => vec2(F32(place[0]), F32(place[1]) * 0.7))
}
