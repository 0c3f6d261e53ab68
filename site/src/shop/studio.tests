import shading { vec2 }
import ../rules/edge { Point }
import ../rules/pose { Pose }
import ../rules/sheet { Place }
import ./shard { Shard }
import ./visitor {
  break_along, break_at, obey_all, pass, press_until_parted, slide_pattern_to, touch, trace_through,
}
import ./workshop { News, score_count, shelved }

test "moving the pointer leaves the apprentice alone, but a touch drops the score that she's making" {
  var studio = Studio()
  while studio.shop.hand.grip is not :scoring(_) { studio.step(0.05) }
  studio.obey(:move(vec2(0, 0)))
  expect studio.apprentice is not none and studio.shop.hand.grip is :scoring(_)

  studio.obey(:put_down(vec2(0, 0)))
  studio.obey(:lift)
  pass(edit studio, 10)
  expect studio.apprentice is none and studio.shop.bench.is_untouched()

  studio.obey(:trade_places)
  pass(edit studio, 10)
  expect studio.shop.bench.sheet.pieces.size > 1
}

test "a hint stays while it's traced, and goes when the crack opens" {
  var studio = Studio()
  studio.obey(:hint)
  cut = copy studio.hint.cut() else panic("no hint")
  studio.obey(:put_down(cut.places[0]))
  for place in cut.places { studio.obey(:move(place)) }
  studio.obey(:lift)
  pass(edit studio, 1)
  expect studio.hint is :offered(_)

  studio.obey(:put_down(cut.thumb))
  studio.obey(:lift)
  pass(edit studio, 1)
  expect studio.hint is :unasked and studio.shop.bench.breaking is not none
}

test "touching the pane that's being cut doesn't throw away the work on it" {
  var studio = Studio()
  while studio.shop.bench.sheet.pieces.size < 2 { studio.step(0.05) }
  studio.obey(:choose_pane(0))
  expect studio.shop.bench.sheet.pieces.size == 2 and studio.shop.sheets_taken == 1
}

// In this time the apprentice runs cracks, stalls them, admires a piece and takes new sheets.
test "whenever the visitor takes over, the score that she sees and hears is the one that's left" {
  var studio = Studio()
  for _ in 0..60 {
    pass(edit studio, 1)
    var visit = copy studio
    visit.obey(:put_down(vec2(-125, 0)))
    visit.obey(:move(vec2(0, 0)))
    is_heard = visit.shop.is_wheel_cutting()
    visit.obey(:move(vec2(140, 0)))
    shown = visit.shop.fresh_score().size
    visit.obey(:lift)
    left = score_count(visit.shop) - score_count(studio.shop)
    expect shown == left and (left > 0 or not is_heard)
  }
}

test "a pane can be cut along the ruler, in steps of 2 mm and 2 degrees" {
  var studio = Studio()
  for _ in 0..20 {
    bench = copy studio.shop.bench
    if bench.fit.verdict() != :too_big { break }

    // The ruler is laid on a tangent to the pattern, wherever the glass is proudest.
    nearest = bench.template.corners().min_by(corner => (corner - bench.fit.proudest).length())
      else panic("no corners")
    along = (bench.fit.proudest - nearest).perpendicular()
    heading = (along.y.atan2(along.x).to_degrees() / 2).round().to_int_clamped(-90, 90) * 2
    moves: List<Move> = [
      :nudge(:slide((nearest / 2).map(shading.round) * 2 - studio.ruler.middle)),
      :nudge(:turn(heading - studio.ruler.heading)),
      :score,
      :press(10),
    ]
    for move in moves { studio.obey(:by_ruler(move)) }
    while studio.shop.bench.is_cracking() { studio.step(0.05) }
  }

  expect studio.shop.bench.fit.verdict() == :fits
}

test "a hint stays while the ruler is moved, and a touch puts the ruler away" {
  var studio = Studio()
  studio.obey(:hint)
  studio.obey(:by_ruler(:nudge(:bow(1))))
  expect studio.hint is :offered(_) and studio.shows_ruler
  studio.obey(:put_down(vec2(0, 0)))
  expect not studio.shows_ruler
}

// ## Keeping a half-cut sheet

// The visitor has broken the first sheet from top to bottom, this far across.
fn broken_at(x: F32) -> Studio {
  var studio = Studio()
  break_at(edit studio, x)
  expect studio.shop.bench.pieces.size == 2
  studio
}

test "touching the swatch of the sheet on the bench does nothing" {
  var hinted = broken_at(80)
  hinted.obey(:hint)
  before = each(hinted, broken_at(0), Studio())
  var after = copy before
  after.obey(:choose_glass(:ruby))
  expect after.shop.sheets_taken == 1 and after == before
}

fn other_choices() -> List<Command> {
  [:choose_glass(:sky), :choose_pane(7), :next_pane, :next_window]
}

test "another choice waits for her answer, and a no leaves everything as it was" {
  var before = broken_at(80)
  for command in [Command.hint, :by_ruler(:score), :by_ruler(:press(10)), :leave] {
    before.obey(command)
  }

  var studio = copy before
  studio.obey(each(other_choices()))
  expect studio.asking is not none

  pass(edit studio, 5)
  for command in [Command.new_sheet, :trade_places, :next_window] { studio.obey(command) }
  studio.obey(:answer(false))
  expect studio == before and studio.hint is :offered(_) and studio.shop.bench.is_cracking()
}

test "a yes makes the choice that she was asked about, just once" {
  chosen = other_choices().map(choice => {
    var studio = broken_at(80)
    for command in [choice, :answer(true), :answer(true)] { studio.obey(command) }
    shop = studio.shop
    expect studio.asking is none and shop.sheets_taken == 2 and shop.shelf.size == 2
    (shop.window, shop.pane, shop.bench.sheet.glass)
  })

  expect chosen == [(0, 0, :sky), (0, 7, :amber), (0, 1, :violet), (1, 0, :flame)]
}

test "nothing asks on a sheet that's unbroken, spoiled or accepted, or while she's watching" {
  var scored = Studio(), accepted = Studio(), watched = broken_at(80)
  scored.obey(:by_ruler(:score))
  while accepted.shop.bench.fit.verdict() != :fits { accepted.step(0.05) }
  accepted.obey(:put_down(vec2(0, 0)))
  watched.obey(:trade_places)
  for before in [scored, broken_at(0), accepted, watched] {
    for choice in other_choices() {
      var studio = copy before
      studio.obey(choice)
      expect studio.asking is none and studio.shop.sheets_taken == 2
    }
  }
}

test "a stroke that a question interrupts leaves no score" {
  var studio = broken_at(80)
  for command in [Command.put_down(vec2(-90, -90)), :move(vec2(-90, 0)), :next_pane, :lift] {
    studio.obey(command)
  }

  for command in [Command.answer(false), :move(vec2(0, 90)), :lift] { studio.obey(command) }
  expect score_count(studio.shop) == 0
}

// ## Laying out

test "Escape puts the pattern back, and finishing can save a spoiled piece" {
  var studio = broken_at(45)
  before = copy studio.shop.bench
  slide_pattern_to(edit studio, -30, 0)
  studio.obey(:cancel)
  expect studio.laying is none and studio.shop.bench == before and before.fit.verdict() == :spoiled

  slide_pattern_to(edit studio, -30, 0)
  studio.obey(:move_pattern)
  bench = studio.shop.bench
  expect studio.laying is none and bench.pose.middle == vec2(-30, 0)
  expect bench.fit.verdict() == :too_big
    and (bench.sheet, bench.pieces) == (before.sheet, before.pieces)
}

test "while she lays out, the ruler's keys move the pattern, and nothing is scored or pressed" {
  var studio = Studio()
  obey_all(edit studio, [:by_ruler(:score), :move_pattern])
  (shop, ruler) = (copy studio.shop, copy studio.ruler)
  moves: List<Move> = [
    :nudge(:slide(vec2(0, 2))), :nudge(:turn(-2)), :nudge(:bow(1)), :score, :press(10),
  ]
  for move in moves { studio.obey(:by_ruler(move)) }
  obey_all(edit studio, [
    :put_down(vec2(3, 30)), :lift, :put_down(vec2(80, -90)), :move(vec2(80, -70)), :lift,
  ])
  expect studio.shop == shop and studio.ruler == ruler and not studio.shows_ruler
  expect studio.laying?.pose == Pose { middle: vec2(0, 22), degrees: 358 }
}

test "a stroke that laying out interrupts leaves no score, and nor does a drag that outlasts it" {
  var studio = Studio()
  obey_all(edit studio, [:put_down(vec2(0, -90)), :move(vec2(0, 0)), :move_pattern, :lift])
  obey_all(edit studio, [
    :put_down(vec2(0, 0)), :move(vec2(9, 0)), :move_pattern, :move(vec2(90, 0)), :lift,
  ])
  expect studio.shop.bench.is_untouched() and studio.shop.bench.pose.middle == vec2(9, 0)
}

test "any other command ends laying out first, and then does just what it would have" {
  var studio = broken_at(45)
  slide_pattern_to(edit studio, -30, 0)
  var ended = copy studio
  ended.obey(:move_pattern)
  command = each(
    other_choices()
      + [Command.hint, :new_sheet, :trade_places, :choose_glass(:ruby), :choose_pane(0)]
  )
  studio.obey(command)
  ended.obey(command)
  expect studio == ended and (studio.asking is not none) == other_choices().has(command)
}

test "she can't begin while a crack is open or once the piece fits, and Escape alone does nothing" {
  var stalled = Studio(), accepted = Studio()
  obey_all(edit stalled, [:by_ruler(:score), :by_ruler(:press(1))])
  pass(edit stalled, 3)
  while accepted.shop.bench.fit.verdict() != :fits { accepted.step(0.05) }
  for (before, command) in [
    (stalled, Command.move_pattern),
    (accepted, Command.move_pattern),
    (Studio(), Command.cancel),
  ] {
    var after = copy before
    after.obey(command)
    expect after == before
  }

  stalled.obey(:by_ruler(:press(10)))
  pass(edit stalled, 3)
  stalled.obey(:move_pattern)
  expect stalled.laying is not none
}

// She cuts the shape of pane 7, the Tulip's amber one, this far to the right of the sheet's middle.
fn cut_amber_shape(edit studio: Studio, x: F32) {
  for (from, to) in [
    (vec2(-120, 41), vec2(130, 41)), (vec2(-120, -39), vec2(130, -39)),
    (vec2(x + 53, -90), vec2(x + 72, 90)), (vec2(x - 53, -90), vec2(x - 72, 90)),
  ] {
    break_along(edit studio, from, to, from.mix(to, 0.5))
  }
}

test "a piece that already fits is accepted when the pattern is laid on it" {
  var studio = Studio()
  studio.obey(:choose_pane(7))
  pass(edit studio, 2)
  cut_amber_shape(edit studio, 20)
  expect studio.shop.bench.fit.verdict() == :spoiled
  slide_pattern_to(edit studio, 20, 0)
  studio.obey(:move_pattern)
  pass(edit studio, 2)
  expect studio.shop.panel().glazed[7]?.pose.middle == vec2(20, 0)
}

test "the apprentice cuts to the pattern where it lies" {
  var studio = broken_at(45)
  slide_pattern_to(edit studio, -30, 0)
  studio.obey(:trade_places)
  pass(edit studio, 60)
  piece = studio.shop.panel().glazed[0] else panic("she hasn't cut it")
  expect piece.shard.seed == 1 and piece.pose.middle == vec2(-30, 0)
}

// ## Offcuts

fn new_sheet(edit studio: Studio) {
  studio.obey(:new_sheet)
  pass(edit studio, 2)
}

test "an offcut lies alone where it was in its sheet, and breaks as if it had never left" {
  var stayed = broken_at(45), returned = broken_at(45)
  slide_pattern_to(edit returned, 20, 20)
  new_sheet(edit returned)
  touch(edit returned, 1, 90)
  bench = copy returned.shop.bench
  [strip] = bench.pieces else panic("not alone")
  expect returned.asking is none and bench.pose == Pose {} and strip.offset == Vec2.zero()
  expect (strip.shard.middle, strip.shard.size) == (vec2(75, 0), vec2(60, 150))

  obey_all(edit returned, [:put_down(vec2(75, -90)), :move(vec2(75, 0)), :lift])
  press_until_parted(edit returned, :thumb(vec2(71, -40), [0]))
  obey_all(edit stayed, [:put_down(vec2(83, -90)), :move(vec2(83, 0)), :lift])
  press_until_parted(edit stayed, :thumb(vec2(79, -40), [0]))
  parts = [stayed, returned].map(studio => studio.shop.bench.sheet.pieces.map(part => part.outline))
  expect parts[0].size == 3 and parts[0] == parts[1]

  new_sheet(edit returned)
  expect returned.shop.bench.sheet.seed == 2
}

test "an offcut keeps its scores, and a crack that was open in it" {
  var stayed = broken_at(45)
  obey_all(edit stayed, [:put_down(vec2(-120, 60)), :move(vec2(130, 60)), :lift])
  obey_all(edit stayed, [:put_down(vec2(0, -90)), :move(vec2(0, 0)), :move(vec2(-40, 40)), :lift])
  obey_all(edit stayed, [:put_down(vec2(-4, -10)), :lift])
  stayed.step(each(0.2, 5))
  var returned = copy stayed
  new_sheet(edit returned)
  touch(edit returned, 1, 225)
  for studio in [stayed, returned] { expect studio.shop.bench.breaking is not none }
  expect returned.shop.bench.pieces[0].shard == stayed.shop.bench.pieces[0].shard

  pass(edit stayed, 5)
  pass(edit returned, 5)
  press_until_parted(edit stayed, :thumb(vec2(-4, -10), [0]))
  press_until_parted(edit returned, :thumb(vec2(-4, -10), [0]))
  expect returned.shop.bench.pieces[0].shard == stayed.shop.bench.pieces[0].shard
  expect returned.shop.bench.sheet.pieces.size == 3
}

test "she gets the smallest offcut, even if the shelf is full and the bench has two larger pieces" {
  var studio = broken_at(84)
  break_at(edit studio, -87)
  for _ in 0..4 {
    new_sheet(edit studio)
    break_at(edit studio, 0)
  }

  expect studio.shop.shelf.size == 8 and studio.shop.bench.pieces.size == 2
  touch(edit studio, 1, 31.5)
  expect studio.shop.bench.pieces.map(piece => piece.shard.size) == [vec2(21, 150)]
  expect shelved(studio.shop).map(offcut => offcut.0) == [1, 2, 3, 3, 4, 4, 5, 5]
}

test "an offcut asks first only if the glass has been broken since it was laid, and a no changes nothing" {
  var studio = broken_at(84)
  new_sheet(edit studio)
  break_at(edit studio, 84)
  slide_pattern_to(edit studio, -10, 4)
  studio.obey(:move_pattern)
  before = copy studio
  touch(edit studio, 1, 283.5)
  expect studio.asking?.fate == Fate { shelved: 2, scrapped: 0, pushed_off: 0 }
  studio.obey(:answer(false))
  expect studio == before

  touch(edit studio, 1, 283.5)
  studio.obey(:answer(true))
  expect studio.shop.bench.fit.verdict() == :too_big and studio.shop.bench.sheet.seed == 1
  for choice in other_choices() + [Command.choose_offcut(studio.shop.shelf[0].part())] {
    var trial = copy studio
    trial.obey(choice)
    expect trial.asking is none and trial.shop.bench != studio.shop.bench
  }

  pass(edit studio, 2)
  break_at(edit studio, -84)
  touch(edit studio, 1, 31.5)
  expect studio.asking is not none
}

test "an offcut of any glass is for the current pane, in any window" {
  var studio = broken_at(84)
  obey_all(edit studio, [:new_sheet, :next_window, :choose_pane(3)])
  touch(edit studio, 1, 283.5)
  shop = studio.shop
  expect (shop.window, shop.pane, shop.bench.sheet.glass, shop.sheets_taken) == (1, 3, :ruby, 1)
  expect shop.bench.template == shop.panel().panes[3].template
}

test "an offcut that fits as it's laid is accepted" {
  var studio = Studio()

  // She cuts the shape of another pane, which spoils this one.
  cut_amber_shape(edit studio, 0)
  studio.obey(:choose_pane(7))
  piece = studio.shop.shelf.first_where(offcut => offcut.piece.shard.outline.contains(Point {
    x: 0,
    y: 0,
  })) else panic("not shelved")

  studio.obey(:choose_offcut(piece.part()))
  pass(edit studio, 2)
  expect studio.shop.panel().glazed[7]?.shard.seed == 1
}

test "the apprentice takes a whole sheet in place of an offcut that doesn't cover the pattern" {
  var studio = broken_at(45)
  new_sheet(edit studio)
  touch(edit studio, 1, 225)
  studio.obey(:trade_places)
  pass(edit studio, 2)
  expect studio.shop.bench.is_untouched() and studio.shop.shelf.size == 2
}

// ## Taking back

// Each piece's area, in square centimeters.
fn areas(studio: Studio) -> List<F64> {
  studio.shop.bench.pieces.map(piece => F64(piece.shard.outline.area()) / 2e6)
}

// How far across the middle of each score is, on the piece that she's cutting.
fn scores_across(studio: Studio) -> List<F32> {
  studio.shop.bench.pieces[0].shard.scores.map(score => score.marks[score.marks.size / 2].at.at().x)
}

fn score_across(edit studio: Studio, y: F32) {
  obey_all(edit studio, [:put_down(vec2(-120, y)), :move(vec2(120, y)), :lift])
}

test "a break that spoiled the sheet is taken back, and the same press gives the same pieces" {
  expect not Studio().shop.can_take_back()
  var studio = broken_at(45)
  first = copy studio.shop.bench
  expect areas(studio) == [225, 90] and first.fit.verdict() == :spoiled

  studio.obey(:take_back)
  expect areas(studio) == [315] and scores_across(studio) == [45]
  expect studio.shop.bench.fit.verdict() == :too_big and not studio.shop.can_take_back()

  studio.obey(:put_down(vec2(41, 0)))
  pass(edit studio, 1)
  studio.obey(:lift)
  pass(edit studio, 4)
  expect studio.shop.bench == first
}

fn rounded_areas(studio: Studio) -> List<F64> { areas(studio).map(area => area.round()) }

fn after_runaway() -> Studio {
  var studio = Studio()
  studio.obey(:choose_glass(:sky))
  pass(edit studio, 2)
  for _ in 0..18 { studio.obey(:by_ruler(:nudge(:bow(1)))) }
  studio.obey(:by_ruler(:score))
  press_until_parted(edit studio, :key(10))
  expect studio.shop.news is :ended(:broke(:ran_away, _)) and rounded_areas(studio) == [156, 159]
  studio
}

test "a crack that ran away is taken back with any presses too many, and light taps hold it" {
  var studio = after_runaway()
  extra = each(0, 1, 4)
  for _ in 0..extra { press_until_parted(edit studio, :key(10)) }
  expect (studio.shop.bench.sheet.pieces.size > 2) == (extra > 0)

  studio.obey(:take_back)
  expect areas(studio) == [315] and score_count(studio.shop) == 1
  expect studio.shop.scraps.is_empty() and not studio.shop.can_take_back()
  press_until_parted(edit studio, :key(1))
  expect studio.shop.news == :ended(:broke(:followed, []))
  expect rounded_areas(studio) == [242, 73]
}

test "a score after a runaway begins another break" {
  var studio = after_runaway()
  break_along(edit studio, vec2(-130, 63), vec2(130, 63), vec2(-90, 60))
  expect studio.shop.bench.sheet.pieces.size == 3
  studio.obey(:take_back)
  expect rounded_areas(studio) == [156, 159]
}

test "moving the pattern after a runaway begins another break, but just picking it up doesn't" {
  var studio = after_runaway()
  (x, piece_count) = each((F32(2), 2), (F32(0), 1))
  slide_pattern_to(edit studio, x, 0)
  studio.obey(:move_pattern)
  press_until_parted(edit studio, :key(10))
  expect studio.shop.bench.sheet.pieces.size == 3
  studio.obey(:take_back)
  expect areas(studio).size == piece_count
}

test "once Hint has moved the pattern after a runaway, a chip is taken back and the pattern stays" {
  var studio = after_runaway()
  studio.obey(:hint)
  pose = copy studio.shop.bench.pose
  press_until_parted(edit studio, :key(10))
  expect pose != Pose {} and studio.shop.bench.sheet.pieces.size == 3

  studio.obey(:take_back)
  expect rounded_areas(studio).sorted_by(area => area.to_int_clamped()) == [156, 159]
  expect studio.shop.bench.sheet.pieces.size == 2 and studio.shop.bench.pose == pose
}

test "two clean breaks are two steps, though both were scored first" {
  var studio = Studio()
  for x in [F32(84), -84] {
    obey_all(edit studio, [:put_down(vec2(x, -90)), :move(vec2(x, 90)), :lift])
  }

  for x in [F32(80), -80] { press_until_parted(edit studio, :thumb(vec2(x, 0), [0])) }
  expect areas(studio).size == 3
  studio.obey(:take_back)
  expect areas(studio) == [283.5, 31.5]
}

test "it goes back one step only" {
  var studio = broken_at(84)
  break_at(edit studio, 45)
  obey_all(edit studio, [:take_back, :take_back])
  strip = studio.shop.bench.pieces[1]
  expect areas(studio) == [283.5, 31.5] and scores_across(studio).has(45)
  expect ((strip.shard.middle + strip.offset).x, strip.shard.size.x) == (102.5, 21)
}

test "an offcut that the break pushed along lies where it did" {
  var studio = broken_at(84)
  break_at(edit studio, 45)
  break_at(edit studio, 76)
  expect studio.shop.bench.pieces.map(piece => piece.offset.x) == [0, 16, 8, 16]
  studio.obey(:take_back)
  expect studio.shop.bench.pieces.map(piece => piece.offset.x) == [0, 8, 8]
}

test "once a stalled or running crack is taken back, she can score or move the pattern" {
  var studio = Studio()
  score_across(edit studio, 63)
  scored = copy studio.shop.bench
  obey_all(edit studio, [:put_down(vec2(0, 60)), :lift])
  (seconds, news) = each((F32(3), News.ended(:stalled)), (F32(0.2), News.cracking))
  studio.step(seconds)
  expect studio.shop.news == news

  studio.obey(:take_back)
  pass(edit studio, 3)
  expect studio.shop.bench == scored
  score_across(edit studio, -63)
  studio.obey(:move_pattern)
  expect score_count(studio.shop) == 2 and studio.laying is not none
}

test "the pattern goes back too, and later scores and the hint are gone" {
  var studio = broken_at(45)
  slide_pattern_to(edit studio, -30, 0)
  studio.obey(:move_pattern)
  score_across(edit studio, 63)
  studio.obey(:hint)
  expect studio.hint is :offered(_)

  studio.obey(:take_back)
  expect areas(studio) == [315] and scores_across(studio) == [45]
  expect studio.shop.bench.pose == Pose {} and studio.hint == :unasked
}

test "she's cutting the piece that she was cutting then, with the same verdict" {
  var studio = broken_at(45)
  slide_pattern_to(edit studio, 84, 0)
  studio.obey(:move_pattern)
  before = copy studio.shop.bench
  break_at(edit studio, -45)
  slide_pattern_to(edit studio, -30, 0)
  obey_all(edit studio, [:move_pattern, :take_back])
  expect areas(studio) == [90, 225]
  expect (studio.shop.bench.pose, studio.shop.bench.fit) == (before.pose, before.fit)
}

test "a stroke or a press that she's in the middle of is dropped" {
  var studio = broken_at(45)
  studio.obey(:put_down(vec2(41, -70)))
  if each(true, false) { studio.obey(:move(vec2(-40, 0))) }
  obey_all(edit studio, [:take_back, :lift])
  expect scores_across(studio) == [45] and studio.shop.news == :taken_back
}

test "taking back ends laying out first, so a piece that then fits is accepted" {
  var studio = Studio()
  studio.obey(:choose_pane(7))
  pass(edit studio, 2)
  cut_amber_shape(edit studio, 20)
  (x, is_accepted) = each((F32(20), true), (F32(-20), false))
  slide_pattern_to(edit studio, x, 0)
  studio.obey(:take_back)
  expect studio.laying is none and (studio.shop.news == :taken_back) == not is_accepted
  pass(edit studio, 2)
  expect (studio.shop.panel().glazed[7] is not none) == is_accepted
}

test "with nothing to take back, it doesn't end laying out, take the cutter or clear a hint" {
  var laying = Studio(), hinted = broken_at(45), accepted = Studio()
  slide_pattern_to(edit laying, -30, 0)
  obey_all(edit hinted, [:take_back, :hint])
  while accepted.shop.bench.fit.verdict() != :fits { accepted.step(0.05) }
  for before in [Studio(), laying, hinted, accepted] {
    var after = copy before
    after.obey(:take_back)
    expect after == before
  }
}

test "while she's watching, it gives her the cutter and takes back the apprentice's break" {
  var studio = Studio()
  while studio.shop.bench.breaking is none { studio.step(0.05) }
  scored = copy studio.shop.bench.pieces[0].shard
  while studio.shop.bench.breaking is not none { studio.step(0.05) }
  expect studio.shop.bench.sheet.pieces.size == 2

  studio.obey(:take_back)
  pass(edit studio, 5)
  expect studio.apprentice is none and areas(studio) == [315]
  expect studio.shop.bench.pieces[0].shard == scored and scored.scores.size == 1
}

test "taking back never asks, and the glass is half-cut only if it was before that break" {
  var once = broken_at(84), twice = broken_at(84)
  break_at(edit twice, -84)
  obey_all(edit once, [:take_back, :next_pane])
  obey_all(edit twice, [:take_back, :next_pane])
  expect once.asking is none and shelved(once.shop) == [(1, 315.0)]
  expect twice.asking is not none and areas(twice) == [283.5, 31.5]
}

// ## Losing no glass

// A `slash` is a score right across the bench, and a press on it. `pane_again` is one of just two
// panes, so that pieces get replaced. To `glaze`, she lets the apprentice finish the piece.
type Deed =
  | drag(from: [i8; 2], to: [i8; 2])
  | tap([i8; 2])
  | slash(from: [i8; 2], to: [i8; 2], is_hard: Bool)
  | lay_out([i8; 2], degrees: u8)
  | offcut(u8)
  | new_sheet
  | glass(Glass)
  | pane(u8)
  | pane_again(is_teachers: Bool)
  | window
  | hint
  | take_back
  | trade
  | glaze
  | wait

fn place_of(at: [i8; 2]) -> Vec2 { vec2(F32(at[0]), F32(at[1])) }

// She answers any question at once, since it would hold up all the deeds that follow.
fn Deed.act_out(self, edit studio: Studio, is_willing: Bool) {
  match self {
    :drag(from, to) => trace_through(edit studio, [place_of(from), place_of(to)])
    :tap(at) => obey_all(edit studio, [:put_down(place_of(at)), :lift])
    :slash(from, to, is_hard) => {
      (middle, way) = (place_of(from) / 2, (place_of(to) + 0.5).normalize_or_zero() * 250)
      trace_through(edit studio, [middle - way, middle + way])
      studio.obey(:put_down(middle))
      if is_hard { studio.step(1.5) }
      studio.obey(:lift)
    }
    :lay_out(to, degrees) => obey_all(edit studio, [
      :move_pattern,
      :by_ruler(:nudge(:slide(place_of(to) / 2))),
      :by_ruler(:nudge(:turn(degrees))),
      :move_pattern,
    ])
    :offcut(slot) => if studio.shop.shelf.get(Int(slot) % max(studio.shop.shelf.size, 1))
        is some(offcut) {
      studio.obey(:choose_offcut(offcut.part()))
    }
    :new_sheet => studio.obey(:new_sheet)
    :glass(glass) => studio.obey(:choose_glass(glass))
    :pane(number) => studio.obey(:choose_pane(Int(number) % studio.shop.panel().panes.size))
    :pane_again(is_teachers) => studio.obey(:choose_pane(if is_teachers { 22 } else { 2 }))
    :window => studio.obey(:next_window)
    :hint => studio.obey(:hint)
    :take_back => studio.obey(:take_back)
    :trade => studio.obey(:trade_places)
    :glaze => {
      if studio.apprentice is none { studio.obey(:trade_places) }
      for _ in 0..300 {
        if studio.shop.bench.fit.verdict() == :fits { break }
        studio.step(0.2)
      }

      studio.obey(:trade_places)
    }
    :wait => {}
  }

  studio.obey(:answer(is_willing))
}

test "whatever the visitor and the apprentice do, the glass on the bench is what the sheet counts" (
  deeds: [Deed; 20],
  is_willing: Bool,
) {
  set_time_limit(10m)
  var studio = Studio()
  for deed in deeds {
    deed.act_out(edit studio, is_willing)
    pass(edit studio, 3)
    bench = studio.shop.bench
    expect bench.pieces.sum(piece => piece.shard.outline.area()) == bench.sheet.area_in(:bench)
  }
}

// This goes by the pieces themselves, and not by any sheet's account of them.
test "whatever she does, each part of every sheet is in just one place" (deeds: [Deed; 30]) {
  set_time_limit(10m)
  var studio = Studio(), heap = Map<Int, Shard>()
  for deed in deeds {
    last_scrap = studio.shop.scraps.last()?.number else 0
    deed.act_out(edit studio, true)

    // Taking back lifts a break's scraps off the top of the heap.
    for number in (studio.shop.scraps.last()?.number else 0)..last_scrap {
      _ = heap.swap_remove(number + 1)
    }

    for _ in 0..12 { studio.step(0.25) }
    shop = studio.shop
    expect shop.shelf.size <= 8 and shop.shelf.all(offcut => offcut.area() >= 60_000_000)

    // The heap shows only its top layers, so this remembers all that has gone on it.
    for scrap in shop.scraps { heap[scrap.number] = scrap.shard }
    glazed = shop.panels.flat_map(panel => panel.glazed.filter_map(piece => piece?.shard))
    places = [
      shop.bench.pieces.map(piece => piece.shard),
      shop.shelf.map(offcut => offcut.piece.shard),
      heap.values(),
      glazed,
    ]
    for sheet in 1..=shop.sheets_taken {
      outlines = places.map(
        shards => shards.filter(shard => shard.seed == sheet).map(shard => shard.outline)
      )
      (areas, all) = (
        outlines.map(some_of => some_of.sum(outline => outline.area())),
        outlines.flat_map(some_of => some_of),
      )
      expect areas.sum() == 630_000_000
      for k in 0..12 {
        point = Point { x: k * 1700 - 9300, y: k * 5 % 12 * 1200 - 6600 }
        expect all.count(outline => outline.contains(point)) == 1
      }

      if sheet == shop.bench.sheet.seed {
        expect areas == Place.all.map(place => shop.bench.sheet.area_in(place))
      }
    }
  }
}
