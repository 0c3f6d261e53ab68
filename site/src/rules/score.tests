import shading { vec2 }
import ./shapes { arc, horseshoe }

fn middle_bend(score: Score) -> Int { score.marks[score.marks.size / 2].bend }

test "a straight score has no bend, and reaches to where the hand stopped" {
  marks = traced([vec2(0, 0), vec2(30, 40)]).marks
  expect marks.all(mark => mark.bend == 0)
  expect (marks[marks.size - 1].at.at() - vec2(30, 40)).length() < step_length
}

// A circle turns through 573 degrees for each centimeter, divided by its radius in millimeters.
test "the bend of a circle goes by its radius, and is positive to the right" {
  expect middle_bend(traced(arc(vec2(0, 0), 57.3, 0, 120))) == 10
  expect middle_bend(traced(arc(vec2(0, 0), 30.5, 120, 0))) == -19
}

test "a pixel of tremor makes no bend that any glass would mind" {
  shaky = List.filled_by(200, k => vec2(F32(k) * 0.6, (shading.random(k) - 0.5) * 0.7))
  expect traced(shaky).marks.all(mark => mark.bend.abs() <= 5)
}

test "the wheel lifts before it can come back around" {
  var stroke = Stroke(vec2(40, 0))
  for place in arc(vec2(0, 0), 40, 0, 360) { stroke.pull_to(place) }
  expect stroke.has_lifted
  expect (stroke.wheel - vec2(-40, 0)).length() < 6
}

test "a score is only left on the glass, so a gap divides it" {
  [left, right] = traced([vec2(-70, 0), vec2(70, 0)]).on(horseshoe()) else panic("not two")
  expect left.marks.all(mark => -5000 < mark.at.x < -1000) and left.marks.size >= 25
  expect right.marks.all(mark => 1000 < mark.at.x < 5000) and right.marks.size >= 25
}
