import shading { direction, vec2 }
import ./score { traced }
import ./shapes { arc, polygon, rectangle }

fn wide_sheet() -> Outline { rectangle(-100, -70, 100, 70) }

// A straight score. It heads this many degrees clockwise from the right.
fn ray(x: F32, y: F32, degrees: F32, length: F32) -> Score {
  count = (length / step_length).to_int_clamped() + 1
  step = direction(degrees.to_radians()) * step_length
  Score.along(List.filled_by(count, k => vec2(x, y) + step * F32(k)))
}

// It comes in from the left, and ends at the middle of the sheet.
fn from_left() -> Score { ray(-120, 0, 0, 120) }

fn network(strokes: [Score], outline: Outline = wide_sheet()) -> Network {
  Network(strokes.flat_map(stroke => stroke.on(outline)), outline)
}

fn joins(next: Score) -> Bool { network([from_left(), next]).line_through(0, 0) is not none }

fn Network.line_at(self, number: Int, thumb: Vec2) -> Score {
  @line_through(number, @scores[number].nearest_to(thumb)) else panic("nothing joins")
}

// The heights of its left and right ends, to the nearest millimeter.
fn heights_of(line: Score) -> List<F32> {
  [line.place(0), line.place(line.track.size - 1)]
    .sorted_by(end => end.x > 0)
    .map(end => end.y.round())
}

fn sharpest(line: Score) -> Int { line.marks.map(mark => mark.bend.abs()).max() else 0 }

test "a score joins one that begins or passes within 2 mm of its end, and no farther" {
  way = each(F32(1), -1)
  expect joins(ray(-10, 2 * way, 0, 130)) and not joins(ray(-10, 2.01 * way, 0, 130))
  expect joins(ray(2, 0, 0, 130)) and not joins(ray(2.01, 0, 0, 130))
  expect joins(ray(1.2, 1.6 * way, 0, 130)) and not joins(ray(1.3, 1.6 * way, 0, 130))
}

test "it has to run onward, and within 15 degrees" {
  way = each(F32(1), -1)
  expect joins(ray(0, 0, 15 * way, 130)) and not joins(ray(0, 0, 15.1 * way, 130))
  expect not joins(ray(0, way, 180, 130)) and not joins(ray(0, -80, 90, 160))
}

test "scores that cross stay separate, however slight the angle" {
  crossed = network([ray(-120, 0, 0, 200), ray(-80, -4.2, 3, 200)])
  expect crossed.joins.is_empty()
}

test "of several that would do, the one that turns least is taken, and then the older" {
  (up, down, level) = (ray(0, 0, -8, 120), ray(0, 0, 8, 120), ray(0, 1.9, 1, 120))
  ends = [[up, down], [down, up], [up, level], [level, down]].map(choices => {
    heights_of(network([from_left()] + choices).line_at(0, vec2(-50, 0)))[1]
  })

  expect ends == [-17, 17, 4, 4]
}

test "nothing joins across a slit in the glass" {
  slit = [vec2(0.5, -70), vec2(0.5, 40), vec2(1.4, 40), vec2(1.4, -70)]
  outline = polygon([vec2(-100, -70)] + slit + [vec2(100, -70), vec2(100, 70), vec2(-100, 70)])
  for (y, count) in [(F32(0), 0), (50, 2)] {
    expect network([ray(-120, y, 0, 120), ray(1.9, y, 0, 120)], outline).joins.size == count
  }
}

test "a stroke that overshoots the join is one score with the other, whichever is pressed" {
  // The second begins 3 mm from the first, and passes through its end.
  strokes = network([from_left(), ray(-17, -3, 10, 137)])
  for (number, thumb) in [(0, vec2(-50, 0)), (1, vec2(50, 9)), (1, vec2(-6, -1))] {
    expect heights_of(strokes.line_at(number, thumb)) == [0, 21]
  }
}

test "a scratch that runs into a score doesn't lead a crack off it" {
  scratch = ray(-20, 3.5, -10, 20)
  for score in [ray(-120, 0, 0, 240), ray(-97, 0, 0, 217)] {
    expect network([score, scratch]).line_through(0, 100) is none
  }
}

test "a step sideways is all but no bend, and a turn at a join is a bend" {
  bends = [ray(-10, 2, 0, 130), ray(0, 0, 5, 130), ray(0, 0, -10, 130), ray(0, 0, 15, 130)].map(
    next => sharpest(network([from_left(), next]).line_at(0, vec2(-50, 0)))
  )
  expect bends == [1, 6, 13, 19]
}

test "a curve that's drawn in two strokes bends hardly more than it does in one" {
  (radius, overlap) = (each(F32(48), 57, 70, 100), each(F32(0), 3, 6, 12))
  center = vec2(0, -radius)
  strokes = [traced(arc(center, radius, 150, 90 - overlap)), traced(arc(center, radius, 30, 90))]
  expect sharpest(network(strokes).line_at(0, vec2(-20, -4)))
    <= sharpest(traced(arc(center, radius, 150, 30))) + 2
}

// The second stroke curves as the first does, but is turned about the place where they meet.
test "on a curve, a turn at a join is still a bend, and a wide one is still no join" {
  center = vec2(0, -57)
  bends = [F32(0), 12, 20].map(degrees => {
    second = arc(center, 57, 90, 30).map(place => place.rotate(direction(-degrees.to_radians())))
    network([traced(arc(center, 57, 150, 90)), traced(second)]).line_through(0, 0).map(sharpest)
  })

  expect bends[0] is some(10 | 11) and (bends[1] else 0) > 17 and bends[2] is none
}

test "a ring of strokes is followed all the way around, and no farther" {
  thirds = [F32(0), 120, 240].map(start => traced(arc(vec2(0, 0), 60, start, start + 130)))
  line = network(thirds).line_at(0, vec2(30, 52))
  expect line.marks.all(mark => (mark.at.at().length() - 60).abs() < 0.5)
  expect 251 < line.marks.size < 2 * 251
}

// Each stroke is level, and begins 1.8 mm lower than the one before it ended.
test "even steps make a straight slope, but steps that add up to a curve are a bend" {
  slope = List.filled_by(20, k => ray(F32(k) * 9 - 90, F32(k) * 1.8 - 18, 0, 9))
  expect sharpest(network(slope).line_at(0, vec2(-90, -18))) <= 4

  valley = List.filled_by(30, k => ray(F32(k) * 3 - 45, F32(min(k, 30 - k)) * 1.8, 0, 6))
  expect sharpest(network(valley).line_at(0, vec2(-45, 0))) > 17
}
