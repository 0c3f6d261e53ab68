import ./score { traced }
import ./shapes { arc, horseshoe, polygon, rectangle }

// Scores the glass, and opens a crack in the middle of the first stretch.
fn opened(outline: Outline, glass: Glass, hand: [Vec2], seed: u32 = 1) -> Crack? {
  score = try traced(hand).on(outline).first()
  Crack.open(outline, glass, seed, score, score.marks.size / 2)
}

fn broken(
  outline: Outline,
  glass: Glass,
  hand: [Vec2],
  pressure: Pressure,
  seed: u32 = 1,
) -> Crack {
  var crack = opened(outline, glass, hand, seed) else panic("no score")
  crack.run_out(pressure)
  crack
}

fn wide_sheet() -> Outline { rectangle(-100, -70, 100, 70) }

// A bite out of the top of the wide sheet, which is this deep and has this radius.
fn bite(radius: F32, depth: F32) -> List<Vec2> { arc(vec2(0, depth - 70 - radius), radius, 176, 4) }

test "a straight score breaks straight, however hard it's pressed" {
  crack = broken(wide_sheet(), :opal, [vec2(20, -80), vec2(20, 80)], each(1, 10))
  expect (crack.progress(), crack.course()) == (:through, :followed)
  expect crack.path().all(step => (step.to.at().x - 20).abs() < 1)
}

test "a light press stalls, and more presses carry the crack through" {
  var crack = opened(wide_sheet(), :sky, [vec2(-110, 0), vec2(110, 0)]) else panic("no score")
  var presses = 0
  while crack.progress() == :stalled {
    crack.press(1)
    presses += 1
    for _ in 0..100 { crack.step() }
  }

  expect (presses, crack.progress()) == (3, :through)
}

test "a curve that cathedral glass allows runs away in opal" {
  expect broken(wide_sheet(), :sky, bite(38, 33), 10).course() == :followed
  expect broken(wide_sheet(), :opal, bite(38, 33), 10).course() == :ran_away
}

test "a light press holds a curve that a hard one loses" {
  expect broken(wide_sheet(), :ruby, bite(42, 36), 1).course() == :followed
  expect broken(wide_sheet(), :ruby, bite(42, 36), 10).course() == :ran_away
}

test "a deep inward curve runs away in one go, at any pressure" {
  expect broken(wide_sheet(), :ruby, bite(28, 22), each(1, 5, 10)).course() == :ran_away
}

test "the same curve comes out in shallow bites" {
  var piece = wide_sheet()
  for depth in [F32(6), 12, 17, 22] {
    // Each bite is an arc between the same two places on the edge, 55 mm apart.
    crack = broken(piece, :ruby, bite((27.3 * 27.3 + depth * depth) / (2 * depth), depth), 2)
    expect crack.course() == :followed
    (one, other) = piece.split(crack.path()) else panic("no split")
    piece = if one.area() > other.area() { one } else { other }
  }

  expect piece.distance_to(vec2(0, -48)).abs() < 1
}

test "in every glass, a half round that runs away in one go comes out in bites of 3 mm" {
  glass = Glass.all[each(0..9)]
  radius = F32(glass.safe_radius()) * 0.6
  for pressure in 1..=10 {
    expect broken(wide_sheet(), glass, bite(radius, radius * 0.9), pressure).course() == :ran_away
  }

  var piece = wide_sheet()
  count = (radius * 0.9 / 3).ceil().to_int_clamped()
  for k in 1..=count {
    depth = radius * 0.9 * F32(k) / F32(count)
    crack =
      broken(piece, glass, bite((radius * radius * 0.99 + depth * depth) / (2 * depth), depth), 2)
    expect crack.course() == :followed
    (one, other) = piece.split(crack.path()) else panic("no split")
    piece = if one.area() > other.area() { one } else { other }
  }

  expect piece.distance_to(vec2(0, radius * 0.9 - 70)).abs() < 1
}

test "an edge helps only on the inside of a bend" {
  ring = polygon(arc(vec2(0, 0), 38, 0, 180) + arc(vec2(0, 0), 25, 180, 0))
  expect broken(ring, :ruby, arc(vec2(0, 0), 29, -10, 165), 2).course() == :followed
  expect broken(ring, :ruby, arc(vec2(0, 0), 35, -10, 165), 2).course() == :ran_away
}

test "a crack that outruns its score heads for the nearer edge" {
  way = each(F32(-1), 1)
  crack = broken(wide_sheet(), :ruby, [vec2(-110, 58 * way), vec2(-40, 58 * way)], 5)
  landing = crack.ahead.trail.landing else panic("no landing")
  expect crack.course() == :outran_score
  expect landing.to.at().y == 70 * way and landing.to.at().x < 30
}

test "a crack stops at a gap, though its score goes on beyond it" {
  crack = broken(horseshoe(), :sky, [vec2(-70, 0), vec2(70, 0)], 10)
  expect crack.progress() == :through
  expect crack.path().all(step => step.from.at().x <= -10 and step.to.at().x <= -10)
}

test "a straight score breaks straight, however closely it passes an edge" (
  corner: u16,
  heading: u8,
  hundredths: i8,
  glass: Glass,
  pressure: Pressure,
) {
  along = direction(F32(heading) / 40)
  corners = horseshoe().corners()
  for near in [vec2(-10, 20), corners[Int(corner) % corners.size]] {
    middle = near + along.perpendicular() * (F32(hundredths) / 100)
    var crack =
      opened(horseshoe(), glass, [middle - along * 150, middle + along * 150]) else continue
    crack.run_out(pressure)
    expect crack.progress() == :through and horseshoe().split(crack.path()) is not none
    for step in crack.ahead.trail.steps + crack.behind.trail.steps {
      expect (step.to.at() - middle).cross(along).abs() < 0.02
    }
  }
}

test "a crack that meets itself dies" {
  // The wheel can't draw this loop, but a loose crack could wander into one.
  score = Score.along(arc(vec2(0, 0), 45, 0, 370))
  var crack = Crack.open(wide_sheet(), :sky, 1, score, 100) else panic("no crack")
  crack.run_out(5)
  expect crack.progress() == :died
}

// A hand that sets off from somewhere near the middle, and turns by a different amount in each leg.
data Wander { x: i8, y: i8, heading: u8, turns: [i8; 4] }

fn Wander.places(self) -> List<Vec2> {
  var heading = F32(@heading) / 40
  var places: List<Vec2> = [vec2(F32(@x), F32(@y)) * 0.3 - direction(heading) * 60]
  for k in 0..80 {
    heading += F32(@turns[k / 20]) / 900
    places.push(places[k] + direction(heading) * 2)
  }

  places
}

test "any run of breaks leaves pieces that fill the glass, and never overlap" (
  hands: [Wander; 3],
  glass: Glass,
  pressure: Pressure,
) {
  var pieces: List<Outline> = [horseshoe()]
  for hand in hands {
    pieces.sort_by(piece => piece.area())
    largest = pieces[pieces.size - 1]
    var crack = opened(largest, glass, hand.places()) else continue
    crack.run_out(pressure)
    if crack.progress() == :died { continue }
    (one, other) = largest.split(crack.path()) else panic("a crack that's through divides")
    pieces[pieces.size - 1] = one
    pieces.push(other)
  }

  for k in 0..400 {
    place = Point.near(vec2(F32(k % 20) * 5.47 - 52.13, F32(k / 20) * 5.43 - 51.71))
    expected = if horseshoe().contains(place) { 1 } else { 0 }
    expect pieces.count(piece => piece.contains(place)) == expected
  }
}

test "the same score and pressure on the same sheet give the same break" (
  hand: Wander,
  glass: Glass,
  pressure: Pressure,
  seed: u32,
) {
  var once = opened(horseshoe(), glass, hand.places(), seed) else return
  var again = opened(horseshoe(), glass, hand.places(), seed) else panic("no score this time")
  once.run_out(pressure)
  while again.progress() is :running | :stalled {
    again.press(pressure)
    for _ in 0..200 { again.step() }
  }

  expect once.path() == again.path()
}

test "another sheet has another grain" {
  stub = [vec2(-10, 0), vec2(10, 0)]
  expect broken(wide_sheet(), :opal, stub, 5, 1).path()
    != broken(wide_sheet(), :opal, stub, 5, 2).path()
}

test "of a thousand wandering scores, none gives a crack that dies or fails to divide the glass" {
  var opened_count = 0, died_count = 0
  for k in 0..1000 {
    roll = List.filled_by(7, i => (shading.random(k * 7 + i) * 255).to_int_clamped(0, 255))
    turns = [i8(roll[3] - 128), i8(roll[4] - 128), i8(roll[5] - 128), i8(roll[6] - 128)]
    hand = Wander { x: i8(roll[0] - 128), y: i8(roll[1] - 128), heading: u8(roll[2]), turns }
    var crack = opened(horseshoe(), Glass.all[k % Glass.all.size], hand.places()) else continue
    crack.run_out(1 + k % 10)
    opened_count += 1
    if crack.progress() == :died { died_count += 1 }
    expect horseshoe().split(crack.path()) is not none
  }

  expect opened_count > 700 and died_count == 0
}

// This measures the bend again, from the circle through three points of the score, so that it
// doesn't rest on the figures that the crack itself went by.
test "where a crack leaves its score, the score really is tighter than the glass allows" (
  hand: Wander,
  glass: Glass,
  pressure: Pressure,
) {
  var crack = opened(wide_sheet(), glass, hand.places()) else return
  crack.run_out(pressure)
  whole = traced(hand.places()).marks.map(mark => mark.at)
  for trail in [crack.ahead.trail, crack.behind.trail] {
    kept = trail.steps.count(step => whole.has(step.to))
    if kept == trail.steps.size or kept >= trail.marks.size - 1 { continue }
    i = whole.find(trail.marks[trail.ridden].at) else panic("not on the score")
    span = min(4, min(i, whole.size - 1 - i))
    (a, b, c) = (whole[i - span].at(), whole[i].at(), whole[i + span].at())
    radius =
      (b - a).length() * (c - b).length() * (c - a).length() / (2 * (b - a).cross(c - b).abs())
    expect radius < F32(glass.safe_radius())
  }
}
