import shading { vec2 }
import ../rules/score { Score }

test "a score along the ruler has the ruler's bend, and runs off the sheet at both ends" (
  x: i8,
  y: i8,
  degrees: i16,
  bend: Bend,
) {
  var ruler = Ruler {}
  for nudge in [Nudge.slide(vec2(F32(x), F32(y)) * 0.6), :turn(degrees), :bow(bend)] {
    ruler.nudge(nudge)
  }

  line = Score.along(ruler.places())
  middle = line.marks[line.nearest_to(ruler.middle)]
  expect (middle.at.at() - vec2(F32(x), F32(y)) * 0.6).length() < 0.01
  expect middle.bend == bend.clamp(-50, 50)
  for end in [line.marks[0], line.marks[line.marks.size - 1]] {
    expect end.at.x.abs() > 10_500 or end.at.y.abs() > 7_500
  }
}

test "the ruler can't be slid off the light box" {
  var ruler = Ruler {}
  ruler.nudge(:slide(vec2(500, -500)))
  expect ruler.middle == vec2(132, -100) and ruler.places().has(ruler.middle)
}
