import shading { vec2 }
import ./shapes { arc, horseshoe, rectangle }

fn middle_bend(score: Score) -> Int { score.marks[score.marks.size / 2].bend }

test "a straight score has no bend, and reaches to where the hand stopped" {
  marks = traced([vec2(0, 0), vec2(30, 40)]).marks
  expect marks.all(mark => mark.bend == 0)
  expect (marks[marks.size - 1].at.at() - vec2(30, 40)).length() < 0.01
}

// A circle turns through 573 degrees for each centimeter, divided by its radius in millimeters.
test "the bend of a circle goes by its radius, and is positive to the right" {
  expect middle_bend(traced(arc(vec2(0, 0), 57.3, 0, 120))) == 10
  expect middle_bend(traced(arc(vec2(0, 0), 30.5, 120, 0))) == -19
}

type Radius = Int where 8 <= it <= 300

test "every mark on a circle has its bend, wherever it is and whichever way it faces" (
  radius: Radius,
  x: i8,
  y: i8,
  facing: u8,
  is_rightward: Bool,
) {
  way: F32 = if is_rightward { 1 } else { -1 }
  center = vec2(F32(x), F32(y))
  track = List.filled_by(
    12,
    k => center + direction(F32(facing) + way * F32(k) * 1.5 / F32(radius)) * F32(radius),
  )
  for mark in Score.along(track).marks[1..11] {
    expect (F32(mark.bend) - way * 573 / F32(radius)).abs() < 0.55
  }
}

test "a circle has the same bend, however far apart its places are" {
  spacing = each(F32(0.3), 0.9, 1.5, 2.4)
  track = List.filled_by(20, k => direction(F32(k) * spacing / 19.1) * 19.1)
  expect middle_bend(Score.along(track)) == 30
}

test "a kink is spread over 6 mm on each side" {
  track = List.filled_by(
    21,
    k => direction(if k < 10 { 0 } else { F32(12).to_radians() }) * F32(k - 10) * 1.5,
  )
  expect Score.along(track).marks[6..15].map(mark => mark.bend) == [0, 5, 10, 15, 20, 15, 10, 5, 0]
}

test "a score keeps close to where the hand went" (radius: Radius) {
  r = F32(radius + 22)
  for mark in traced(arc(vec2(0, 0), r, 0, 90)).marks {
    expect (mark.at.at().length() - r).abs() < 0.6
  }
}

test "a pixel of tremor makes no bend that any glass would mind" {
  shaky = List.filled_by(200, k => vec2(F32(k) * 0.6, (shading.random(k) - 0.5) * 0.7))
  expect traced(shaky).marks.all(mark => mark.bend.abs() <= 5)
}

test "the wheel lifts before it can come back around" {
  var stroke = Stroke(vec2(40, 0))
  for place in arc(vec2(0, 0), 40, 0, 360) { stroke.pull_to(place) }
  expect stroke.has_lifted
  expect (stroke.wheel - vec2(-40, 0)).length() < 6
}

test "a score is only left on the glass, so a gap divides it" {
  [left, right] = traced([vec2(-70, 0), vec2(70, 0)]).on(horseshoe()) else panic("not two")
  expect left.marks.all(mark => -5000 < mark.at.x < -1000) and left.marks.size >= 25
  expect right.marks.all(mark => 1000 < mark.at.x < 5000) and right.marks.size >= 25
}

test "it takes four marks on the glass to leave a score" {
  line = traced([vec2(-5, 0), vec2(20, 0)])
  expect line.on(rectangle(0, -9, 6.5, 9)).map(stretch => stretch.marks.size) == [4]
  expect line.on(rectangle(0, -9, 5, 9)).is_empty()
}

test "a stretch that's moved and cut short keeps its bends" {
  whole = traced(arc(vec2(0, 0), 40, 20, 160))
  [stretch] = whole.moved_by(vec2(7, -20)).on(rectangle(0, 0, 60, 60)) else panic("not one")
  expect stretch.first > 0 and stretch.first + stretch.marks.size < whole.marks.size
  for i, mark in stretch.marks {
    drawn = whole.marks[stretch.first + i]
    expect mark.bend == drawn.bend and (mark.at.at() - drawn.at.at() - vec2(7, -20)).length() < 0.02
  }
}
