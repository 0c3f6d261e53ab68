import shading { direction, vec2 }
import ../rules/shapes { rectangle }

// A stroke through a place near the middle of the sheet, which bends there.
data Scratch { through: [i8; 2], from: u8, to: u8 }

fn Scratch.places(self) -> List<Vec2> {
  middle = vec2(F32(@through[0]), F32(@through[1])) / 8
  [middle + direction(F32(@from)) * 40, middle, middle + direction(F32(@to)) * 40]
}

fn scratched(scratches: [Scratch]) -> Bench {
  var bench = Bench(rectangle(-30, -73, 30, 73), :sky, 1)
  for scratch in scratches { _ = bench.score(traced(scratch.places())) }
  bench
}

// The number of the score that's nearest to a press, and of its nearest mark.
fn nearest_to(piece: Lying, thumb: Vec2) -> (Int, Int)? {
  var marks = List<(F32, Int, Int)>()
  for number, stretch in piece.shard.scores {
    for i, mark in stretch.marks { marks.push(((mark.at.at() - thumb).length(), number, i)) }
  }

  (distance, number, mark) = try marks.min_by(found => found.0)
  if distance <= thumb_reach { (number, mark) } else { none }
}

fn presses_around(middle: Vec2) -> List<Vec2> {
  List.filled_by(60, k => middle + direction(F32(k)) * (ring_radius * F32(k % 3 + 1) / 3))
}

test "whatever a press in the ring could open is among its openings" (scratches: [Scratch; 3]) {
  piece = scratched(scratches).pieces[0]
  found = openings(piece, Vec2.zero()).map(opening => (opening.number, opening.mark))
  for thumb in presses_around(Vec2.zero()) {
    if nearest_to(piece, thumb) is some(opened) { expect found.has(opened) }
  }
}

test "any press in a clear ring opens the line" (scratches: [Scratch; 3]) {
  var bench = scratched(scratches)
  line: List<Vec2> = [vec2(-120, 0), vec2(120, 0)]
  middle = clear_place(bench, line, Vec2.zero()) else panic("the scratches are short")
  _ = bench.score(traced(line))
  newest = bench.pieces[0].shard.scores.size - 1
  for thumb in presses_around(middle) { expect nearest_to(bench.pieces[0], thumb)?.0 == newest }
}

test "the ring is on the line if it can be, or else on the side that's away from an old score" {
  line: List<Vec2> = [vec2(-120, 0), vec2(120, 0)]
  heights = [F32(20), 8, -8, 2, 0].map(y => {
    var bench = scratched([])
    _ = bench.score(traced([vec2(-120, y), vec2(120, y)]))
    clear_place(bench, line, Vec2.zero())?.y
  })

  expect heights == [some(0), some(-5), some(5), some(-10), none]
}
