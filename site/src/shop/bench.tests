import ../rules/fit { Verdict }
import ../rules/score { traced }
import ../rules/shapes { Cut, arc, rectangle }
import ./shard { is_drawn_whole }

// The pattern is a band across the sheet, from x = -30 to x = 30.
fn fresh() -> Bench { Bench(rectangle(-30, -73, 30, 73), :sky, 1) }

fn Bench.cut_down(edit self, x: F32) {
  expect @score(traced([vec2(x, -90), vec2(x, 90)]))
  expect @press(vec2(x + 4, 0), 10)
  expect @finish_crack() == :broke(:followed, [])
}

// Each is to the nearest five square centimeters.
fn Bench.areas(self) -> List<Int> {
  [Place.bench, :scrap, :window].map(
    place => (@sheet.area_in(place) / square_centimeter + 2) / 5 * 5
  )
}

test "a press opens a score beside it, and nothing farther off" {
  var bench = fresh()
  expect not bench.press(vec2(0, 0), 5)
  expect not bench.score(traced([vec2(-120, -90), vec2(120, -90)]))
  expect bench.score(traced([vec2(0, -90), vec2(0, 90)]))
  expect not bench.press(vec2(20, 0), 5) and bench.press(vec2(16, 0), 5)
}

// Where on the bench a press opens the glass, to the nearest millimeter.
fn Bench.opens_at(self, thumb: Vec2) -> Vec2? {
  breaking = try @crack_near(thumb)
  (breaking.crack.ahead.trail.tip().at() + @pieces[breaking.place].offset).map(shading.round)
}

test "a press opens the nearest place on the nearest score, even on a piece that has slid" {
  var bench = fresh()
  bench.cut_down(30)
  for x in [F32(0), 10, -10] { expect bench.score(traced([vec2(x, -90), vec2(x, 90)])) }
  expect bench.score(traced([vec2(33, 40), vec2(125, 40)]))
  expect bench.opens_at(vec2(4, 30)) == vec2(0, 30)
    and bench.opens_at(vec2(6, -21)) == vec2(10, -21)
  expect bench.opens_at(vec2(81, 50)) == vec2(81, 40)
}

test "a score that a crack runs across stays on both parts" {
  var bench = fresh()
  expect bench.score(traced([vec2(-120, 50), vec2(120, 50)]))
  bench.cut_down(30)
  expect bench.opens_at(vec2(-60, 45)) == vec2(-60, 50)
    and bench.opens_at(vec2(68, 45)) == vec2(68, 50)
}

test "the part over the pattern stays, even if it's the smaller, and the other slides away" {
  var bench = fresh()
  bench.cut_down(30)
  bench.cut_down(-30)
  expect bench.pieces.map(piece => piece.offset.x.round()) == [0, 8, -8]
  expect bench.pieces[0].shard.size.x.round() <= 62 and bench.fit.verdict() == :fits
}

// Five columns of the grid are on each side of the break, though one has 3 mm more of the pattern.
test "of two parts that cover nearly as much of the pattern, the larger stays" {
  var bench = Bench(rectangle(-33, -73, 27, 73), :sky, 1)
  bench.cut_down(-1.5)
  unslid = bench.pieces.map(piece => Lying { ..piece, offset: Vec2.zero() })
  expect unslid.map(piece => piece.shard.size.x) == [106.5, 103.5]
  expect unslid.map(piece => piece.cover_of(bench.template, Pose {})) == [4161, 4599]
}

test "a score across a gap breaks only the piece that's pressed, and waits on the other" {
  var bench = fresh()
  bench.cut_down(30)
  expect bench.score(traced([vec2(-120, 50), vec2(125, 50)]))
  offcut = copy bench.pieces[1]
  expect bench.press(vec2(-20, 45), 10) and bench.finish_crack() == :broke(:followed, [])
  expect bench.pieces.size == 3 and bench.pieces[1] == offcut and bench.pieces[0].shard.scores == []

  expect bench.press(vec2(80, 45), 10) and bench.finish_crack() == :broke(:followed, [])
  expect bench.pieces.size == 4
}

test "scores that meet at a gap don't join across it" {
  var bench = fresh()
  bench.cut_down(30)
  expect bench.score(traced([vec2(-120, 50), vec2(29, 50)]))
  expect bench.score(traced([vec2(38.5, 50), vec2(125, 72)]))
  offcut = copy bench.pieces[1]
  expect bench.sharp_joins().is_empty()
  expect bench.press(vec2(-20, 45), 10) and bench.finish_crack() == :broke(:followed, [])
  expect bench.pieces[1] == offcut
}

test "strokes still count as one on a piece that has broken off and slid" {
  var bench = fresh()
  expect bench.score(traced([vec2(70, -90), vec2(70, 0)]))
  bench.cut_down(30)
  expect bench.score(traced([vec2(78, 90), vec2(78, -5)]))
  expect bench.press(vec2(82, 40), 10) and bench.finish_crack() == :broke(:followed, [])
}

test "a press on an offcut doesn't break the piece across the gap" {
  var bench = fresh()
  bench.cut_down(30)
  expect bench.score(traced([vec2(25, -90), vec2(25, 90)]))
  expect bench.has_glass_at(vec2(41, 0)) and not bench.press(vec2(41, 0), 10)
}

test "a stalled crack goes on at the next press, wherever that is" {
  var bench = fresh()
  expect bench.score(traced([vec2(0, -90), vec2(0, 90)]))
  expect bench.press(vec2(3, 0), 1) and bench.finish_crack() == :stalled
  expect bench.press(vec2(90, 0), 1) and bench.finish_crack() == :broke(:followed, [])
}

test "an offcut pushes the one beyond it, and a crumb is swept up" {
  var bench = fresh()
  bench.cut_down(60)
  bench.cut_down(40)
  bench.cut_down(-101)
  expect bench.pieces.size == 3 and not bench.pieces[1].overlaps(bench.pieces[2])
  expect bench.collect_swept().size == 1 and bench.areas() == [310, 5, 0]
}

test "clearing the bench keeps only a piece that fits" {
  var bench = fresh()
  bench.cut_down(30)
  var unfinished = copy bench
  expect unfinished.clear() is none and unfinished.areas() == [0, 315, 0]

  bench.cut_down(-30)
  expect bench.clear() is not none and bench.areas() == [0, 225, 90]
}

fn same_outlines(pieces: [Lying], sheet: Sheet, place: Place) -> Bool {
  counted = sheet.pieces.filter(piece => piece.place == place).map(piece => piece.outline)
  pieces.sorted_by(piece => piece.number).map(piece => piece.shard.outline) == counted
}

test "however it's slashed, the pieces lie apart and are those that the sheet counts" (
  slashes: [(Cut, Pressure); 5],
) {
  var bench = fresh()
  for (cut, pressure) in slashes {
    hand = cut.places()
    _ = bench.score(traced(hand))
    _ = bench.press_until_parted(hand[1], pressure)
    expect bench.pieces.sum(piece => piece.shard.outline.area()) == bench.sheet.area_in(:bench)
    expect same_outlines(bench.pieces, bench.sheet, :bench)
    for place, piece in bench.pieces {
      expect is_drawn_whole(piece.shard)
      expect not bench.pieces[..place].any(other => other.overlaps(piece))
    }
  }

  swept = bench.collect_swept()
  expect swept.sum(piece => piece.shard.outline.area()) == bench.sheet.area_in(:scrap)
  expect same_outlines(swept, bench.sheet, :scrap)
    and swept.all(piece => is_drawn_whole(piece.shard))
}

test "a crack that follows a ring of strokes meets itself, and the glass holds" {
  var bench = fresh()
  for start in [F32(0), 120, 240] {
    expect bench.score(traced(arc(vec2(0, 0), 60, start, start + 130)))
  }

  _ = bench.press_until_parted(vec2(30, 50), 10)
  expect bench.sheet.pieces.size == 1 and bench.breaking is none
}

// A short stroke in a sketchy band, which runs into a corner of the sheet.
data Scratch { along: i8, aside: i8, slant: i8, length: u8 }

fn Scratch.places(self) -> List<Vec2> {
  start = vec2(F32(@along) * 0.8, F32(@along) * 0.55 + F32(@aside) / 40)
  way = vec2(0.8, 0.55 + F32(@slant) / 500) * F32(6 + @length / 4)
  if @length % 2 == 0 { [start, start + way] } else { [start + way, start] }
}

test "however sketchy the strokes, a press on one opens it, and it runs away only at yellow" (
  scratches: [Scratch; 12],
  pressed: u8,
  pressure: Pressure,
) {
  set_time_limit(5m)
  var bench = Bench(rectangle(-30, -73, 30, 73), :opal, 1)
  for scratch in scratches { _ = bench.score(traced(scratch.places())) }
  marks = bench.pieces[0].shard.scores.flat_map(score => score.marks)
  thumb = marks.get(Int(pressed) * marks.size / 256)?.at.at() else return
  yellow = bench.sharp_joins()
  opened = bench.opens_at(thumb) else panic("nothing opens")
  expect (opened - thumb).length() < 5

  some(:broke(_, lost_at)) = bench.press_until_parted(thumb, pressure) else panic("no break")
  expect lost_at.all(place => yellow.any(step => step.distance_to(place) < 2))
}

// ## Moving the pattern

test "the piece that covers most of the pattern is the one that's judged, where it lies" {
  var bench = fresh()
  bench.cut_down(30)
  before = copy bench

  // The gap is from x = 30 to x = 38.
  for (x, offset, verdict) in [
    (F32(34.2), F32(8), Verdict.spoiled),
    (33.8, 0, :spoiled),
    (-70, 0, :too_big),
    (75, 8, :too_big),
  ] {
    bench.move_pattern(Pose { middle: vec2(x, 0) })
    expect (bench.pieces[0].offset.x.round(), bench.fit.verdict()) == (offset, verdict)
    expect bench.sheet == before.sheet and before.pieces.all(piece => bench.pieces.has(piece))
  }

  // The offcut reaches to x = 113, and now holds still while its waste slides away.
  bench.move_pattern(Pose { middle: vec2(83, 0), degrees: 180 })
  bench.cut_down(53)
  expect bench.pieces[0].offset.x.round() == 8 and bench.fit.verdict() == :fits
}

test "the pattern's middle stays over the light box, and with no glass under it she keeps her piece" {
  var bench = Bench(rectangle(-5, -5, 5, 5), :sky, 1)
  bench.cut_down(30)
  bench.move_pattern(Pose { middle: vec2(75, 0) })
  bench.move_pattern(Pose { middle: vec2(-500, 500) })
  expect bench.pose.middle == vec2(-132, 100) and bench.pieces[0].offset.x.round() == 8
}

test "the pattern stays put while a crack is open, and once the piece fits" {
  var cracked = fresh(), finished = fresh()
  expect cracked.score(traced([vec2(0, -90), vec2(0, 90)])) and cracked.press(vec2(3, 0), 1)
  finished.cut_down(30)
  finished.cut_down(-30)
  var bench = each(cracked, finished)
  bench.move_pattern(Pose { middle: vec2(-70, 0) })
  expect bench.pose == Pose {}
}
