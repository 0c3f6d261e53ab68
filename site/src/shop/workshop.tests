import shading { direction, vec2 }
import ../rules/score { traced }
import ../rules/shapes { Cut }
import ../rules/sheet { Sheet }

pub fn run_for(edit shop: Workshop, seconds: F32, rate: F32 = 20) {
  for _ in 0..(seconds * rate).to_int_clamped() { shop.step(1 / rate) }
}

pub fn drag(edit shop: Workshop, places: [Vec2]) {
  shop.move_hand(places[0])
  shop.put_hand_down()
  for place in places { shop.move_hand(place) }
  shop.lift_hand()
}

pub fn press(edit shop: Workshop, at: Vec2, seconds: F32 = 0.7) {
  shop.move_hand(at)
  shop.put_hand_down()
  run_for(edit shop, seconds)
  shop.lift_hand()
}

// Each press is held for this many seconds, and its crack is run at this many frames a second.
fn press_until_parted(edit shop: Workshop, thumb: Vec2, seconds: F32 = 1.5, rate: F32 = 20) {
  loop {
    press(edit shop, thumb, seconds)
    while shop.bench.is_cracking() { shop.step(1 / rate) }
    if shop.bench.breaking is none { return }
  }
}

pub fn score_count(shop: Workshop) -> Int {
  shop.bench.pieces.sum(piece => piece.shard.scores.size)
}

// Cuts along a tangent to the pattern wherever the glass is proudest, which suits a convex pane.
pub fn whittle(edit shop: Workshop) {
  while shop.bench.fit.verdict() == :too_big {
    proudest = shop.bench.fit.proudest
    corners = shop.bench.pose.places(shop.bench.template.corners())
    nearest = corners.min_by(corner => (corner - proudest).length()) else return
    along = (proudest - nearest).normalize_or_zero().perpendicular() * 250
    drag(edit shop, [nearest - along, nearest + along])
    press(edit shop, nearest, 1.5)
    while shop.bench.is_cracking() { shop.step(0.05) }
  }
}

test "a piece that fits goes into the window, and a sheet is laid out for the next pane" {
  var shop = Workshop()
  whittle(edit shop)
  (piece, cut) = (copy shop.bench.pieces[0].shard, copy shop.bench.sheet)
  expect shop.panel().glazed_count() == 10

  run_for(edit shop, 2)
  expect shop.panel().glazed[0]?.shard == piece and shop.panel().glazed_count() == 11
  expect (shop.pane, shop.bench.sheet.glass, shop.sheets_taken) == (1, :violet, 2)

  // All the rest of the first sheet is on the shelf or in the heap, by its size.
  (kept, heaped) = (
    shop.shelf.map(offcut => offcut.piece.shard.outline),
    shop.scraps.map(scrap => scrap.shard.outline),
  )
  expect (kept + heaped).sum(part => part.area()) + piece.outline.area() == 630_000_000
  wasted = cut.pieces.map(part => part.outline).filter(part => part != piece.outline)
  expect kept.size + heaped.size == wasted.size and kept.size > 0 and heaped.size > 0
  expect wasted.all(part => if part.area() >= 60_000_000 {
    kept.has(part)
  } else {
    heaped.has(part)
  })
}

test "a piece that fits isn't lost if she turns to something else at once" {
  var shop = Workshop()
  whittle(edit shop)
  shop.next_window()
  run_for(edit shop, 3)
  expect shop.panels.map(panel => panel.glazed_count()) == [11, 11, 10]
}

test "a spoiled sheet stays on the bench until she takes another" {
  var shop = Workshop()
  drag(edit shop, [vec2(0, -90), vec2(0, 90)])
  press(edit shop, vec2(4, 0))
  run_for(edit shop, 10)
  expect shop.bench.fit.verdict() == :spoiled and shop.bench.pieces.size == 2

  shop.take_sheet(:opal)
  expect (shop.pane, shop.bench.sheet.glass, shop.shelf.size, shop.scraps.size) == (0, :opal, 2, 0)
  expect shop.panel().glazed_count() == 10
}

test "the crack gets the pressure that her thumb had built up" {
  var shop = Workshop()
  pressure = each(1, 2, 9, 10)
  drag(edit shop, [vec2(-120, 0), vec2(120, 0)])
  press(edit shop, vec2(0, 4), F32(pressure) * 0.13 - 0.04)
  expect shop.bench.breaking?.crack.pressure == pressure
}

test "a straight score isn't called too sharp because her hand turned after leaving the glass" {
  var shop = Workshop()
  drag(edit shop, [vec2(80, -90), vec2(80, 95), vec2(120, 95)])
  expect shop.news == :scored(is_sharp: false)
}

test "no new score is made while a crack is open" {
  var shop = Workshop()
  drag(edit shop, [vec2(-120, 0), vec2(120, 0)])
  press(edit shop, vec2(0, 4), 0)
  run_for(edit shop, 3)
  expect shop.news == :ended(:stalled)

  drag(edit shop, [vec2(0, -90), vec2(0, 90)])
  expect shop.news == :must_finish_crack and shop.bench.pieces[0].shard.scores.size == 1
}

test "the break doesn't depend on the frame rate" {
  sheets = [F32(7), 144].map(rate => {
    var shop = Workshop()
    drag(edit shop, [vec2(-120, 0), vec2(0, 0), vec2(30, 90)])
    press(edit shop, vec2(-30, 4))
    run_for(edit shop, 12, rate)
    expect shop.news is :ended(:broke(:ran_away, [_]))
    shop.bench.sheet
  })

  expect sheets[0] == sheets[1]
}

test "a sheet that hasn't been touched goes back, but a scored one is shelved" {
  var shop = Workshop()
  shop.choose_pane(7)
  expect (shop.bench.sheet.glass, shop.sheets_taken, shop.shelf.size, shop.scraps.size)
    == (:amber, 1, 0, 0)

  run_for(edit shop, 2)
  drag(edit shop, [vec2(0, -90), vec2(0, 90)])
  shop.take_sheet(:sky)
  expect (shop.pane, shop.sheets_taken, shop.shelf.size, shop.scraps.size) == (7, 2, 1, 0)
}

test "a sheet that's still out of sight can't be scored" {
  var shop = Workshop()
  shop.take_sheet(:sky)
  run_for(edit shop, 0.4)
  drag(edit shop, [vec2(0, -90), vec2(0, 90)])
  expect shop.bench.is_untouched() and shop.news == :missed_glass
}

test "she's warned just when the score that's left on the glass is too sharp for it" (
  cut: Cut,
  glass: Glass,
) {
  set_time_limit(5m)
  var shop = Workshop()
  shop.take_sheet(glass)
  run_for(edit shop, 2)
  drag(edit shop, cut.places())
  :scored(is_sharp) = shop.news else return
  marks = shop.bench.pieces[0].shard.scores.flat_map(stretch => stretch.marks)
  expect is_sharp == marks.any(mark => mark.bend.abs() > glass.allows)
}

// Makes each cut with light taps, and waits for `pause` seconds after it.
fn sheet_after(cuts: [Cut], rate: F32, pause: F32) -> Sheet {
  var shop = Workshop()
  for cut in cuts {
    hand = cut.places()
    drag(edit shop, hand)
    press_until_parted(edit shop, hand[1], 0, rate)
    if shop.bench.fit.verdict() == :fits { break }
    run_for(edit shop, pause, rate)
  }

  shop.bench.sheet
}

// The quick hand scores offcuts that are still seen to be sliding.
test "the same drags and taps break a sheet the same way, in a hurry or at leisure" (
  cuts: [Cut; 4],
) {
  set_time_limit(5m)
  expect sheet_after(cuts, 144, pause: 0) == sheet_after(cuts, 7, pause: 3)
}

// ## Scores of several strokes

fn scored(glass: Glass, strokes: [List<Vec2>]) -> Workshop {
  var shop = Workshop()
  shop.take_sheet(glass)
  run_for(edit shop, 2)
  for stroke in strokes { drag(edit shop, stroke) }
  shop
}

// The places that a crack went through, if it's the only one that has parted the sheet.
fn crack_in(shop: Workshop) -> List<Vec2> {
  whole = Sheet(shop.bench.sheet.glass, 1).pieces[0].outline
  sides = shop.bench.pieces[0].shard.outline.edges.filter(side => not whole.edges.has(side))
  sides.map(side => side.from.at())
}

// The strokes may be drawn in either order, and each of them either way.
fn in_every_way(one: List<Vec2>, other: List<Vec2>) -> List<List<List<Vec2>>> {
  var ways = List<List<List<Vec2>>>()
  for first in [one, one.reversed()] {
    for second in [other, other.reversed()] { ways.append([[first, second], [second, first]]) }
  }

  ways
}

fn upright(x: F32, from: F32, to: F32) -> List<Vec2> { [vec2(x, from), vec2(x, to)] }

// A crack ends at a corner of the sheet's outline, and the nearest to x = 80 is at 79.5.
test "two strokes along one line are one score, however they're drawn and whichever is pressed" {
  var shop = scored(:ruby, each(in_every_way(upright(80, -90, -10), upright(80, -20, 90))))
  press_until_parted(edit shop, vec2(76, each(-50, 50)), each(0, 1.5))
  expect shop.news == :ended(:broke(:followed, []))
  expect crack_in(shop).all(place => (place.x - 80).abs() <= 0.5)
}

test "a small step sideways between two strokes is forgiven, even in opal" {
  var shop = scored(:opal, each(in_every_way(upright(80, -90, -10), upright(81.5, -20, 90))))
  expect shop.news == :scored(is_sharp: false)
  press_until_parted(edit shop, vec2(76, each(-50, 50)))
  expect shop.news == :ended(:broke(:followed, []))
  expect crack_in(shop).all(place => 79.5 <= place.x <= 82)
}

test "strokes that stop 2 mm apart join whichever way they're drawn, and those that stop farther don't" {
  for (gap, course) in [(F32(1.95), Course.followed), (2.05, :outran_score)] {
    for strokes in in_every_way(upright(80, -90, 1.4), upright(80, 1.4 + gap, 90)) {
      var shop = scored(:ruby, strokes)
      press_until_parted(edit shop, vec2(76, -50))
      expect shop.news == :ended(:broke(course, []))
    }
  }
}

test "strokes that are 5 mm apart don't join" {
  var shop = scored(:opal, each(in_every_way(upright(80, -90, -10), upright(85, -20, 90))))
  press_until_parted(edit shop, vec2(76, -50))
  expect shop.news == :ended(:broke(:outran_score, []))
}

test "a crack keeps to its own score through a crossing" {
  var shop = scored(:ruby, [upright(80, -90, 90), [vec2(-120, 60), vec2(120, 60)]])
  press_until_parted(edit shop, vec2(76, -50))
  expect shop.news == :ended(:broke(:followed, []))
  expect crack_in(shop).all(place => (place.x - 80).abs() <= 0.5)
}

type Hundredths = Int where -100 <= it <= 100

// One stroke of a longer line. It's `aside` of the line by up to a millimeter, and begins up to
// 12 mm before the end of the one before it.
data Dash { length: u8, overlap: u8, aside: Hundredths, is_backward: Bool, turn_to_draw: u8 }

// The line passes through the middle of the sheet, and curves by up to 5 degrees a centimeter.
data Line { heading: u8, bow: Hundredths }

fn Line.at(self, along: F32, aside: F32) -> Vec2 {
  turn = (F32(@bow) / 200 * along).to_radians()
  chord = if turn == 0 { along } else { along * (turn / 2).sin() / (turn / 2) }
  direction(F32(@heading) + turn / 2) * chord
    + direction(F32(@heading) + turn).perpendicular() * aside
}

// The dashes are used in turn, until the line has crossed the sheet.
fn Line.strokes(self, dashes: [Dash]) -> List<List<Vec2>> {
  var strokes = List<(u8, List<Vec2>)>(), end: F32 = -150
  while end < 150 {
    dash = dashes[strokes.size % dashes.size]
    start = end - 3 - F32(dash.overlap % 10)
    end += F32(15 + dash.length % 80)
    places = List.filled_by((end - start).to_int_clamped() + 1, k => {
      @at(start + F32(k), F32(dash.aside) * 0.009)
    })

    strokes.push((dash.turn_to_draw, if dash.is_backward { places.reversed() } else { places }))
  }

  strokes.sorted_by(stroke => stroke.0).map(stroke => stroke.1)
}

test "a gentle line breaks cleanly along its length, in any glass and however many strokes drew it" (
  line: Line,
  dashes: [Dash; 5],
  glass: Glass,
  pressed: Hundredths,
) {
  set_time_limit(5m)
  var shop = scored(glass, line.strokes(dashes))
  press_until_parted(edit shop, line.at(F32(pressed) * 0.6, 3))
  expect shop.news == :ended(:broke(:followed, []))

  places = List.filled_by(601, k => line.at(F32(k - 300) / 2, 0))
  expect crack_in(shop).all(place => places.any(drawn => (drawn - place).length() < 2))
}

test "a turn at a join is too sharp like any other bend, and the crack may run away there" {
  for (across, is_sharp) in [(F32(7), false), (F32(20), true)] {
    ways = in_every_way(upright(60, -90, 0), [vec2(60, 0), vec2(60 + across, 90)])
    for strokes in ways {
      var shop = scored(:ruby, strokes)
      expect shop.news == :scored(is_sharp) and is_sharp == not shop.bench.sharp_joins().is_empty()
      press_until_parted(edit shop, vec2(56, -50))
      :ended(:broke(course, _)) = shop.news else panic("no break")
      expect course == if is_sharp { :ran_away } else { :followed }
    }
  }
}

// A smooth line through the middle of the sheet. It heads right there, and has one bend for `reach`
// millimeters before that and another for as far after. Beyond those, it's straight.
data Sweep { before: F32, after: F32, reach: F32 }

fn Sweep.at(self, along: F32) -> Vec2 {
  bent = along.clamp(-@reach, @reach)
  turn = ((if along < 0 { @before } else { @after }) / 10 * bent).to_radians()
  chord = if turn == 0 { bent } else { bent * (turn / 2).sin() / (turn / 2) }
  direction(turn / 2) * chord + direction(turn) * (along - bent)
}

// The hand moves about half a millimeter at a time.
fn Sweep.stroke(self, from: F32, to: F32) -> List<Vec2> {
  count = ((to - from) * 2).ceil().to_int_clamped()
  List.filled_by(count + 1, k => @at(from + (to - from) * F32(k) / F32(count)))
}

// The two halves of a U that follows a circle for 60 degrees on each side, in each way that they
// could be drawn.
fn halves_of_u(radius: F32, gap: F32) -> List<List<List<Vec2>>> {
  u = Sweep { before: -573 / radius, after: -573 / radius, reach: radius * F32(60).to_radians() }
  in_every_way(u.stroke(-120, -gap / 2), u.stroke(gap / 2, 120))
}

test "a U that's safe in one stroke is safe in two, however they're drawn" {
  var shop = scored(:sky, each(halves_of_u(40, gap: 1)))
  expect shop.news == :scored(is_sharp: false) and shop.bench.sharp_joins().is_empty()
  press_until_parted(edit shop, vec2(-38, -25))
  expect shop.news == :ended(:broke(:followed, []))
  areas =
    shop.bench.pieces.map(piece => label(piece.shard).1).sorted_by(area => area.to_int_clamped())
  expect areas.size == 2 and (areas[0] - 65).abs() <= 1 and (areas[1] - 250).abs() <= 1
}

test "the halves of a U join across 1.8 mm" {
  var shop = scored(:sky, each(halves_of_u(45, gap: 1.8)))
  press_until_parted(edit shop, vec2(-38, -25))
  expect shop.news == :ended(:broke(:followed, []))
}

test "the halves of a U that's near its glass's limit break cleanly, or are yellow first" {
  var shop = scored(:sky, each(halves_of_u(36, gap: 0)))
  is_warned = shop.news == :scored(is_sharp: true) and not shop.bench.sharp_joins().is_empty()
  press_until_parted(edit shop, vec2(-38, -25))
  :ended(:broke(course, _)) = shop.news else panic("no break")
  expect course == :followed or (course == :ran_away and is_warned)
}

test "a short stroke in the middle of a tight curve joins the strokes on both sides" {
  line = Sweep { before: 14.8, after: -22.5, reach: 30 }
  var shop = scored(:cobalt, [
    line.stroke(-150, 4.8).reversed(),
    line.stroke(4.8, 20.8),
    line.stroke(20.8, 150),
  ])
  expect shop.news == :scored(is_sharp: true)
  press_until_parted(edit shop, vec2(0, 0))
  expect shop.news is :ended(:broke(:ran_away, _))
}

// Where one stroke gives way to the next: up to 40 mm from the middle of a line, with a gap of up
// to 1.9 mm or an overlap of up to 6.
data Lift { along: Hundredths, gap: Hundredths, is_backward: Bool }

// A lift that would leave a stroke shorter than 15 mm is left out.
fn Sweep.strokes(self, lifts: [Lift], is_backward: Bool) -> List<List<Vec2>> {
  var strokes = List<List<Vec2>>(), from: F32 = -150
  for lift in lifts.sorted_by(lift => lift.along) {
    to = F32(lift.along) * 0.4
    if to - from < 15 { continue }
    strokes.push(if lift.is_backward { @stroke(from, to).reversed() } else { @stroke(from, to) })
    from = to + F32(lift.gap) * (if lift.gap > 0 { 0.019 } else { 0.06 })
  }

  strokes + [if is_backward { @stroke(from, 150).reversed() } else { @stroke(from, 150) }]
}

// It curves either way, by up to one and a half times what the glass allows.
test "a smooth curve is one score however it's drawn, and is yellow only near its glass's limit" (
  bends: [Hundredths; 2],
  lifts: [Lift; 2],
  is_backward: Bool,
  is_last_first: Bool,
  glass: Glass,
  pressed: Hundredths,
) {
  set_time_limit(5m)
  sharpest = each(F32(glass.allows - 2), F32(glass.allows) * 1.5)
  (before, after) = (F32(bends[0]), F32(bends[1]))
  scale = sharpest / max(max(before.abs(), after.abs()), 1)
  line = Sweep { before: before * scale, after: after * scale, reach: 30 }
  strokes = line.strokes(lifts, is_backward)
  var shop = scored(glass, if is_last_first { strokes.reversed() } else { strokes })
  shard = copy shop.bench.pieces[0].shard
  marks = shard.scores.flat_map(stretch => stretch.marks)
  yellow = shard.sharp_joins.map(step => step.to)
    + marks.filter(mark => mark.bend.abs() > glass.allows).map(mark => mark.at)
  expect yellow.is_empty() or sharpest > F32(glass.allows - 2)

  press_until_parted(edit shop, line.at(F32(pressed) * 0.6))
  :ended(:broke(course, lost_at)) = shop.news else panic("no break")
  expect course != :outran_score
  expect lost_at.all(place => yellow.any(point => (point.at() - place).length() < 0.1))
}

// A leg of a zigzag. It's up to 15 degrees off the heading of the one before, and 2 mm aside.
data Tack { length: u8, turn: Hundredths, aside: Hundredths }

test "a crack runs away from a chain of strokes only where she was shown yellow" (
  tacks: [Tack; 6],
  glass: Glass,
  tenths: u8,
) {
  set_time_limit(5m)
  var strokes: List<List<Vec2>> = [[vec2(-120, 0), vec2(-60, 0)]], heading: F32 = 0
  for tack in tacks {
    heading += (F32(tack.turn) * 0.15).to_radians()
    along = direction(heading)
    start = strokes[strokes.size - 1][1] - along + along.perpendicular() * (F32(tack.aside) / 50)
    strokes.push([start, start + along * F32(7 + tack.length % 30)])
  }

  var shop = scored(glass, strokes)
  yellow = shop.bench.sharp_joins()
  press_until_parted(edit shop, vec2(-80, 3), F32(tenths % 13) / 10)
  :ended(:broke(_, lost_at)) = shop.news else panic("no break")
  expect lost_at.all(place => yellow.any(step => step.distance_to(place) < 0.1))
}

// ## Moving the pattern

test "a piece that fits the pattern where it's moved to is accepted, and set as it lay" {
  var shop = Workshop()
  shop.move_pattern(Pose { middle: vec2(-20, 5), degrees: 180 })
  whittle(edit shop)
  piece = copy shop.bench.pieces[0].shard
  run_for(edit shop, 2)
  expect shop.panel().glazed[0]?.shard == piece
  expect shop.panel().glazed[0]?.pose == Pose { middle: vec2(-20, 5), degrees: 180 }
  expect shop.pane == 1 and shop.bench.pose == Pose {}
}

// ## The shelf

fn break_down(edit shop: Workshop, places: [F32]) {
  for x in places {
    drag(edit shop, upright(x, -90, 90))
    press(edit shop, vec2(x - 1, 0), 1.5)
    run_for(edit shop, 3)
  }
}

// Breaks the sheet at these places, and takes another.
fn use_up(edit shop: Workshop, places: [F32]) {
  break_down(edit shop, places)
  shop.take_sheet(:ruby)
  run_for(edit shop, 2)
}

// Each is a sheet's number, and an area in square centimeters.
fn label(shard: Shard) -> (u32, F64) { (shard.seed, F64(shard.outline.area()) / 2e6) }

pub fn shelved(shop: Workshop) -> List<(u32, F64)> {
  shop.shelf.map(offcut => label(offcut.piece.shard))
}

fn heaped(shop: Workshop) -> List<(u32, F64)> { shop.scraps.map(scrap => label(scrap.shard)) }

// The shelf has 256.5 and 31.5 cm² from sheet 1, and two halves from each of the next three.
fn with_full_shelf() -> Workshop {
  var shop = Workshop()
  use_up(edit shop, [84, -87])
  expect shelved(shop) == [(1, 256.5), (1, 31.5)] and heaped(shop) == [(1, 27.0)]
  for _ in 0..3 { use_up(edit shop, [0]) }
  expect shop.shelf.size == 8 and shop.scraps.size == 1
  shop
}

test "a ninth offcut sends the smallest to the heap, or the longest shelved of equals" {
  var shop = with_full_shelf()
  drag(edit shop, upright(0, -90, 90))
  use_up(edit shop, [])
  expect heaped(shop) == [(1, 27.0), (1, 31.5)]
    and shop.sheets.get(1)?.tally().scrap is some(58 | 59)

  // The smallest may be the newcomer.
  use_up(edit shop, [60])
  expect heaped(shop)[2..] == [(6, 67.5), (2, 157.5)]
  expect shelved(shop).map(offcut => offcut.0) == [1, 2, 3, 3, 4, 4, 5, 6]
}

test "a piece of just 30 cm² is worth keeping, and any less isn't" {
  worth = [F32(50), 49.99].map(height => {
    shard = Shard(shapes.rectangle(0, 0, 60, height), :ruby, 1, [])
    shelf.is_worth_keeping(Lying { number: 0, shard, offset: Vec2.zero(), shown: Vec2.zero() })
  })

  expect worth == [true, false]
}

test "a large piece that's swept off a crowded light box goes on the shelf, and is in the account" {
  var shop = Workshop()
  break_down(edit shop, [81, 60, 39, -81, -60, -39])
  tally = shop.bench.sheet.tally()
  expect shelved(shop) == [(1, 36.0)] and (tally.bench, tally.shelf, tally.scrap) == (279, 36, 0)
}

test "a piece that's replaced in the window becomes its own sheet's scrap, however large" {
  var shop = Workshop()
  for _ in 0..2 {
    whittle(edit shop)
    shop.choose_pane(0)
    run_for(edit shop, 2)
  }

  expect shop.panel().glazed[0]?.shard.seed == 2 and shop.sheets.get(1)?.tally().window == 0
  expect shop.scraps.count(scrap => scrap.origin is :window(0, 0, _) and scrap.shard.seed == 1) == 1
}

// ## Taking back

// Where all the glass is, and what every sheet says of it.
fn glass_of(shop: Workshop) -> (Bench, List<Offcut>, List<Scrap>, Sheets, List<Panel>) {
  (shop.bench, shop.shelf, shop.scraps, shop.sheets, shop.panels)
}

test "a crack is taken back whether it's running, stalled or finished, however many taps drove it" {
  var shop = scored(:ruby, [[vec2(-120, 63), vec2(120, 63)]])
  before = copy shop
  (taps, seconds, news) = each(
    (1, F32(0.3), News.cracking),
    (1, F32(3), News.ended(:stalled)),
    (2, F32(3), News.ended(:stalled)),
    (3, F32(3), News.ended(:broke(:followed, []))),
  )
  for _ in 0..taps {
    press(edit shop, vec2(0, 60), 0)
    run_for(edit shop, seconds)
  }

  expect shop.news == news
  shop.take_back()
  run_for(edit shop, 3)
  expect glass_of(shop) == glass_of(before) and shop.news == :taken_back
  expect not shop.can_take_back()
}

test "a press that opens nothing gives nothing to take back, and doesn't lose the crack before it" {
  var shop = scored(:ruby, [upright(45, -90, 90)])
  before = copy shop
  press(edit shop, vec2(-80, 0))
  expect shop.news == :missed_score and not shop.can_take_back()

  press_until_parted(edit shop, vec2(41, 0))
  press(edit shop, vec2(-80, 0))
  expect shop.news == :missed_score
  shop.take_back()
  expect glass_of(shop) == glass_of(before)
}

// Breaks the bench's glass here and takes that back. Returns the workshop as it was in between.
fn break_and_take_back(edit shop: Workshop, x: F32) -> Workshop {
  drag(edit shop, upright(x, -90, 90))
  before = copy shop
  shop.perform(:press(vec2(x - 1, 0), 10))
  run_for(edit shop, 4)
  broken = copy shop
  shop.take_back()
  expect glass_of(shop) == glass_of(before)
  broken
}

test "a sliver that a break swept onto the heap comes back" {
  var shop = Workshop()
  expect heaped(break_and_take_back(edit shop, 99)) == [(1, 9.0)] and shop.scraps.is_empty()
}

test "a piece that a break swept onto the shelf comes back, and so does the offcut that it pushed off" {
  var shop = with_full_shelf()
  break_down(edit shop, [81, 60, 39, -81, -60])
  broken = break_and_take_back(edit shop, -39)
  expect shelved(broken).last() == (5, 36.0) and heaped(broken) == [(1, 27.0), (1, 31.5)]
  expect shelved(shop)[..2] == [(1, 256.5), (1, 31.5)] and heaped(shop) == [(1, 27.0)]
  expect shop.bench.sheet.tally().bench == 315
}

test "nothing is taken back once other glass is laid, not even a crack that came with an offcut" {
  var shop = scored(:ruby, [[vec2(-120, 63), vec2(120, 63)]])
  press(edit shop, vec2(0, 60), 0)
  expect shop.can_take_back()
  shop.take_sheet(:ruby)
  expect not shop.can_take_back()

  shop.take_offcut(shop.shelf[0].part())
  run_for(edit shop, 4)
  expect shop.bench.breaking is not none and not shop.can_take_back()
  press_until_parted(edit shop, vec2(0, 60))
  expect shop.bench.pieces.size == 2 and not shop.can_take_back()
  expect break_and_take_back(edit shop, 45).bench.sheet.pieces.size == 3
}

test "after a runaway that came with an offcut, she goes back as far as the end of that" {
  var shop = scored(:ruby, [
    [vec2(-120, 0), vec2(0, 0), vec2(30, 90)],
    upright(-80, -90, 90),
    upright(80, -90, 90),
  ])
  press(edit shop, vec2(-50, 3), 0)
  shop.take_sheet(:ruby)
  shop.take_offcut(shop.shelf[0].part())
  run_for(edit shop, 4)
  press_until_parted(edit shop, vec2(-50, 3))
  expect shop.news is :ended(:broke(:ran_away, _)) and not shop.can_take_back()

  for x in [F32(-80), 80] { press_until_parted(edit shop, vec2(x, -40)) }
  expect shop.bench.sheet.pieces.size == 4
  shop.take_back()
  expect shop.bench.sheet.pieces.size == 2
}

// A short drag would be a tap, but this never is.
fn Cut.score(self, edit shop: Workshop) { shop.perform(:score(traced(@places()), false)) }

// The next press comes this many tenths of a second later.
data Push { pressure: Pressure, tenths: u8 }

// A press that comes while the crack is still running does nothing, so its timing matters too.
fn Push.give(self, edit shop: Workshop, thumb: Vec2) {
  shop.perform(:press(thumb, @pressure))
  run_for(edit shop, F32(@tenths % 40) / 10)
}

test "once a break is taken back, any presses give the break that they'd have given the first time" (
  earlier: Cut,
  cut: Cut,
  later: Cut,
  glass: Glass,
  first: [Push; 2],
  second: [Push; 3],
) {
  set_time_limit(5m)
  var shop = scored(glass, [])
  earlier.score(edit shop)
  unbroken = copy shop
  press_until_parted(edit shop, earlier.places()[1])
  has_run_away = shop.news is :ended(:broke(:ran_away, _))
  cut.score(edit shop)

  // With no new score, the next crack is part of the earlier runaway.
  var untried = if has_run_away and shop.news == :missed_glass { copy unbroken } else { copy shop }
  thumb = cut.places()[1]
  first[0].give(edit shop, thumb)
  if shop.news == :missed_score { return }
  if shop.bench.breaking is not none { first[1].give(edit shop, thumb) }
  later.score(edit shop)
  shop.move_pattern(Pose { middle: later.places()[0], degrees: 30 })

  shop.take_back()
  expect glass_of(shop) == glass_of(untried)
  for push in second {
    push.give(edit shop, thumb)
    push.give(edit untried, thumb)
    expect shop.bench == untried.bench
  }
}

// A press is on one of the marks that are on the bench, so that most presses open something.
type Act =
  | score(Cut)
  | press(mark: u8, Pressure)
  | press_hard(mark: u8)
  | move_pattern(is_aside: Bool)
  | take_back

fn press_on_mark(edit shop: Workshop, number: u8, pressure: Pressure) {
  marks = shop.bench.pieces.flat_map(piece => {
    piece.shard.scores.flat_map(stretch => stretch.marks.map(mark => mark.at.at() + piece.offset))
  })

  shop.perform(:press(marks.get(Int(number) * marks.size / 256) else Vec2.zero(), pressure))
}

// The model keeps a whole copy of the workshop, from just before the press that began the break.
test "Take back goes back one crack, or to before a runaway that only presses have followed" (
  first: [Cut; 2],
  acts: [Act; 7],
) {
  set_time_limit(10m)
  var shop = Workshop(), way_back: Workshop? = none, is_same_break = false
  for act in first.map(cut => Act.score(cut)) + acts + [Act.take_back] {
    before = copy shop
    match act {
      :score(cut) => cut.score(edit shop)
      :press(mark, pressure) => press_on_mark(edit shop, mark, pressure)
      :press_hard(mark) => press_on_mark(edit shop, mark, 10)
      :move_pattern(is_aside) =>
        shop.move_pattern(Pose { middle: vec2(if is_aside { 9 } else { 0 }, 0) })
      :take_back => {
        expect shop.can_take_back() == (way_back is not none)
        shop.take_back()
        expect glass_of(shop) == glass_of(way_back.take() else before)
        is_same_break = false
      }
    }

    if score_count(shop) > score_count(before) or shop.bench.pose != before.bench.pose {
      is_same_break = false
    }

    has_opened = before.bench.breaking is none and shop.bench.breaking is not none
    if has_opened and not is_same_break { way_back = before }
    if not shop.bench.is_cracking() { continue }
    while shop.bench.is_cracking() { shop.step(0.25) }
    if shop.news is :ended(:broke(:ran_away, _)) { is_same_break = true }
    if shop.bench.fit.verdict() == :fits { return }
  }
}
