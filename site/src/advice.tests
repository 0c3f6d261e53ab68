import random
import shading { Vec2, direction, vec2 }
import ./picture/layout { Layout }
import ./rules/shapes { arc }
import ./shop/hint
import ./shop/idea { hollow_panes }
import ./shop/plan { Plan }
import ./shop/visitor { break_along, break_at, on_sheet, press_until_parted, touch, trace_through }

// She goes by the words on the page, and unless they send her to the ring, she presses near the end
// where her hand already is.
fn press_as_told(edit studio: Studio, cut: Plan) {
  tip = advice_for(studio).tip
  end = studio.shop.bench.pieces[0].shard.scores.last()?.marks.last() else panic("no score")
  thumb = if tip.contains("in the ring") { cut.thumb } else { end.at.at() }
  press_until_parted(edit studio, :thumb(thumb, [if tip.contains("firmly") { 60 } else { 0 }]))
}

test "doing what each hint says gives only clean breaks, until the piece fits" {
  set_time_limit(2m)
  var studio = Studio()
  for _ in 0..each(0, 1, 2) { studio.obey(:next_window) }
  for pane in 0..studio.shop.panel().panes.size {
    studio.obey(:choose_pane(pane))
    while studio.shop.is_busy() { studio.step(0.05) }
    while studio.shop.bench.fit.verdict() != :fits {
      studio.obey(:hint)
      cut = copy studio.hint.cut() else panic("no hint")
      studio.step(0.05)
      trace_through(edit studio, cut.places)
      press_as_told(edit studio, cut)
      expect advice_for(studio).headline == "A clean break."
    }
  }
}

// ## Slow taps

// If it asks for quick taps, she gives these. She presses this far from the middle of the ring.
fn follow_hint(edit studio: Studio, taps: [Int], aside: Vec2 = Vec2.zero()) {
  studio.obey(:hint)
  cut = copy studio.hint.cut() else panic("no hint")
  is_quick = advice_for(studio).tip.contains("quick taps")
  trace_through(edit studio, cut.places)
  press_until_parted(edit studio, :thumb(cut.thumb + aside, if is_quick { taps } else { [60] }))
  expect advice_for(studio).headline == "A clean break." and not is_spoiled(studio.shop)
}

// She follows one hint after another, until the piece fits.
pub fn follow_hints(edit studio: Studio) {
  while studio.shop.bench.fit.verdict() != :fits { follow_hint(edit studio, [18]) }
}

test "the first hint on the tulip's violet pane, as sheet 2, holds for a tap of 0.3 s" {
  var studio = on_sheet((0, 1), 2)
  follow_hint(edit studio, [18])
}

test "the hints cut every deep hollow on sheets 1 to 10, with taps of 0.1, 0.3 or 0.5 s" {
  set_time_limit(10m)
  var studio = on_sheet(each(hollow_panes), each(1..11))
  tap = each(6, 18, 30)
  while studio.shop.bench.fit.verdict() != :fits { follow_hint(edit studio, [tap]) }
}

test "the hints cut every pane with taps of any length up to half a second, anywhere in the ring" {
  set_time_limit(10m)
  window = each(0, 1, 2)
  var dice = random.new(window)
  for pane in 0..Studio().shop.panels[window].panes.size {
    var studio = on_sheet((window, pane), 1 + dice.below(30))
    while studio.shop.bench.fit.verdict() != :fits {
      taps = List.filled_by(4, _ => dice.below(31))
      follow_hint(edit studio, taps, direction(F32(dice.float() * 7.0)) * F32(dice.float() * 6.0))
    }
  }
}

// ## Yellow under a hint

fn ask_for_hint(edit studio: Studio) -> Plan {
  studio.obey(:hint)
  cut = copy studio.hint.cut() else panic("no hint")
  studio.step(0.05)
  cut
}

fn is_told_to_tap(studio: Studio) -> Bool {
  tip = advice_for(studio).tip
  tip.contains("quick taps") and tip.contains("in the ring") and not tip.contains("firm")
}

test "under a gentle hint, a right angle gets a warning, and the beads get a firm press" {
  var studio = Studio()
  cut = ask_for_hint(edit studio)
  var exact = copy studio
  trace_through(edit studio, [vec2(-40, -90), vec2(-40, 0), vec2(-120, 0)])
  expect advice_for(studio).headline
    == "Where it's yellow, the score bends more than this glass allows."
  expect is_told_to_tap(studio) and studio.hint.cut() == cut

  trace_through(edit exact, cut.places)
  expect advice_for(exact)
    == say("Now break it.", "It's a gentle line, so press it firmly, in the ring.")
}

test "a hint says to break it only while her last deed is a score from a later step than the hint" {
  var studio = Studio()
  studio.obey(:by_ruler(:score))
  studio.obey(:hint)
  studio.obey(:by_ruler(:score))
  expect advice_for(studio).headline == "Score along the beads, from edge to edge."

  studio.step(0.05)
  studio.obey(:by_ruler(:score))
  expect advice_for(studio).headline == "Now break it."

  Doodle.far_press.draw(edit studio)
  expect advice_for(studio).headline == "Score along the beads, from edge to edge."
}

// Each step of a score that the picture shows in yellow.
fn yellow_count(studio: Studio) -> Int {
  bench = studio.shop.bench
  marks = bench.pieces.flat_map(piece => piece.shard.scores.flat_map(stretch => stretch.marks))
  marks.count(mark => mark.bend.abs() > bench.sheet.glass.allows) + bench.sharp_joins().size
}

test "moonrise's first hint, traced to the nearest pixel on a phone, warns her if it's yellow" {
  set_time_limit(5m)
  var hinted = on_sheet((2, 0), 1), yellow = 0
  cut = ask_for_hint(edit hinted)
  (first, last) = (cut.places[0], cut.places[cut.places.size - 1])
  beads = if first.y > last.y { cut.places } else { cut.places.reversed() }
  pixel = 1 / Layout(vec2(390, 844)).bench.scale()
  for k in 0..100 {
    var studio = copy hinted
    grid = vec2(F32(k % 10), F32(k / 10)) / 10
    trace_through(
      edit studio,
      beads.map(at => ((at / pixel + grid).map(shading.round) - grid) * pixel),
    )
    if yellow_count(studio) == 0 { continue }
    yellow += 1
    expect advice_for(studio).headline == yellow_warning and is_told_to_tap(studio)
    press_until_parted(edit studio, :thumb(cut.thumb + direction(F32(k)) * F32(k % 7), [6]))
    expect (k, is_spoiled(studio.shop)) == (k, false)
  }

  expect yellow >= 50
}

// A `corner` is two straight strokes that join with a turn, and a loop makes the wheel lift.
type Doodle = bent([[i8; 2]; 3]) | corner(x: i8, turn: i8) | loop_at(i8) | off_glass | far_press

fn Doodle.draw(self, edit studio: Studio) {
  match self {
    :bent(places) => trace_through(edit studio, places.map(at => vec2(F32(at[0]), F32(at[1]))))
    :corner(x, turn) => {
      trace_through(edit studio, [vec2(F32(x), -90), vec2(F32(x), 0)])
      trace_through(edit studio, [vec2(F32(x), 0), vec2(F32(x) + F32(turn % 24), 90)])
    }
    :loop_at(x) => trace_through(edit studio, arc(vec2(F32(x), 0), 20, 0, 360))
    :off_glass => trace_through(edit studio, [vec2(-120, -90), vec2(120, -90)])
    :far_press => trace_through(edit studio, [vec2(130, 100)])
  }
}

test "a gentle hint warns her just when what she has drawn since is yellow, whatever she did last" (
  earlier: Doodle,
  doodles: [Doodle; 3],
  is_hurried: Bool,
) {
  set_time_limit(5m)
  var studio = Studio()
  earlier.draw(edit studio)
  studio.obey(:hint)
  cut = copy studio.hint.cut() else return
  if studio.shop.bench.breaking is not none or cut.wants_taps() { return }
  before = yellow_count(studio)
  for doodle in doodles {
    if not is_hurried { studio.step(0.05) }
    doodle.draw(edit studio)

    // A short stroke is a press.
    if studio.shop.bench.breaking is not none { return }
    is_yellow = yellow_count(studio) > before
    expect (advice_for(studio).headline == yellow_warning) == is_yellow
    expect is_told_to_tap(studio) == is_yellow and studio.hint.cut() == cut
  }
}

test "a tight hint's words are the same, however yellow her score" {
  var studio = on_sheet((0, 1), 2)
  while not ask_for_hint(edit studio).wants_taps() { follow_hint(edit studio, [6]) }
  cut = ask_for_hint(edit studio)
  trace_through(edit studio, cut.places)
  expect yellow_count(studio) > 0
  expect advice_for(studio)
    == say("Now break it.", "It's a tight curve, so give it only quick taps, in the ring.")
}

// ## Old scores

// She presses until the glass parts, for as long as the page asks. Each press is one of the five
// pressures that would do.
fn press_at(edit studio: Studio, thumb: Vec2, choices: [u8]) {
  taps = if is_told_to_tap(studio) { [0, 8, 16, 24, 33] } else { [42, 50, 58, 66, 90] }
  press_until_parted(edit studio, :thumb(thumb, choices.map(choice => taps[choice % 5])))
}

test "after Take back, a hint holds anywhere in its ring, though her old score is beside the beads" {
  set_time_limit(5m)
  var hinted = on_sheet((0, 7), 1)
  break_along(edit hinted, vec2(-120, 32), vec2(120, 32), vec2(0, 29))
  expect is_spoiled(hinted.shop)
  hinted.obey(:take_back)
  cut = ask_for_hint(edit hinted)
  trace_through(edit hinted, cut.places)
  expect hinted.shop.bench.pieces[0].shard.scores.size == 2
  for k in 0..24 {
    var studio = copy hinted
    press_at(edit studio, cut.thumb + direction(F32(k * 15).to_radians()) * 6, [u8(k)])
    expect (k, is_spoiled(studio.shop)) == (k, false)
    expect advice_for(studio).headline == "A clean break."
  }
}

test "the hint that she followed too hard is offered again once that's taken back" {
  var studio = on_sheet((0, 1), 2)
  while not ask_for_hint(edit studio).wants_taps() { follow_hint(edit studio, [6]) }
  cut = ask_for_hint(edit studio)
  trace_through(edit studio, cut.places)
  press_until_parted(edit studio, :thumb(cut.thumb, [90]))
  studio.obey(:take_back)
  expect ask_for_hint(edit studio).places == cut.places
  follow_hint(edit studio, [30])
}

test "a hint holds anywhere in its ring, though an old score on the offcut crosses its middle" {
  var studio = Studio()
  thumb = hint.cut_to_offer(studio.shop.bench)?.thumb else panic("no plan")
  way = direction(each(F32(-0.8), 0, 1.6))
  trace_through(edit studio, [thumb - way * 200, thumb + way * 200])
  studio.obey(:new_sheet)
  touch(edit studio, 1, 315)
  follow_hint(edit studio, [18], way * each(F32(-6), 6))
  expect studio.shop.bench.pieces[0].shard.scores.size > 0
}

// Every score runs right across the pattern.
fn score_star(edit studio: Studio, count: Int) {
  for k in 0..count {
    way = direction(F32(k * 180).to_radians() / F32(count)) * 140
    trace_through(edit studio, [way * -1, way])
  }
}

test "Hint says that an old score is in the way, and rubs none out" {
  set_time_limit(5m)
  var studio = Studio()
  score_star(edit studio, 40)
  before = copy studio.shop.bench
  studio.obey(:hint)
  expect advice_for(studio)
    == say("An old score is in the way.", "Move the pattern, or take a new sheet.")
  expect studio.shop.bench == before
}

test "Hint doesn't blame an old score where the glass itself allows no cut" {
  set_time_limit(5m)
  var studio = on_sheet((0, 15), 1)
  studio.obey(:choose_glass(:opal))
  studio.step(2)
  loop {
    studio.obey(:hint)
    cut = copy studio.hint.cut() else break
    trace_through(edit studio, cut.places)
    press_at(edit studio, cut.thumb, [0])
  }

  score_star(edit studio, 4)
  studio.obey(:hint)
  expect advice_for(studio).headline == "The apprentice sees no safe cut here."
}

test "the hints cut a pane of the moonrise when they're traced from their other ends" {
  var studio = on_sheet((2, 11), 2)
  while studio.shop.bench.fit.verdict() != :fits {
    cut = ask_for_hint(edit studio)
    trace_through(edit studio, cut.places.reversed())
    press_at(edit studio, cut.thumb, [4])
    expect advice_for(studio).headline == "A clean break." and not is_spoiled(studio.shop)
  }
}

// An earlier try at the same line. It lay up to 8 mm to one side, wobbled by up to 4 mm, and may
// have covered only part of it.
data Miss { aside: [i8; 2], wobble: u8, phase: u8, part: (u8, u8)? }

fn Miss.places(self, line: [Vec2]) -> List<Vec2> {
  (one, other) = @part else (0, 255)
  (from, to) = (Int(min(one, other)) * line.size / 256, Int(max(one, other)) * line.size / 256)
  aside = vec2(F32(@aside[0]), F32(@aside[1])) / 16
  List.filled_by(to - from + 1, k => {
    line[from + k] + aside + direction(F32(k) / 9 + F32(@phase)) * (F32(@wobble) / 64)
  })
}

test "a hint that's traced from either end and pressed as told never spoils the piece, old scores and all" (
  window: u8,
  pane: u8,
  cuts_made: u8,
  misses: [Miss; 2],
  is_backward: Bool,
  angles: [u8; 3],
  choices: [u8; 3],
) {
  set_time_limit(10m)
  pane_count = Studio().shop.panels[window % 3].panes.size
  var hinted = on_sheet((window % 3, Int(pane) % pane_count), 1)
  for _ in 0..cuts_made % 3 { follow_hint(edit hinted, [6]) }
  if hinted.shop.bench.fit.verdict() == :fits { return }
  line = ask_for_hint(edit hinted).places
  for places in misses.map(miss => miss.places(line)) {
    // A shorter stroke would be a press.
    if places.any(at => (at - places[0]).length() > 6) { trace_through(edit hinted, places) }
  }

  hinted.obey(:hint)
  cut = copy hinted.hint.cut() else return
  trace_through(edit hinted, if is_backward { cut.places.reversed() } else { cut.places })
  for i, angle in angles {
    var studio = copy hinted
    press_at(edit studio, cut.thumb + direction(F32(angle)) * (if i == 0 { 3 } else { 6 }), choices)
    expect not is_spoiled(studio.shop)
  }
}

// ## Deep hollows

test "she's told when it's only a deep hollow's limit that spoils her piece" {
  tips = [F32(5), 20].map(loss => {
    var studio = on_sheet((2, 4), 1)

    // She cuts straight along the shore, but inside the line.
    pane = copy studio.shop.panel().panes[4]
    places =
      [F32(-190), 130].map(x => (vec2(x, 130 - loss) - pane.center).rotate(direction(-pane.turn)))
    trace_through(edit studio, places)
    press_until_parted(edit studio, :thumb(places[0].mix(places[1], 0.5), [60]))
    expect is_spoiled(studio.shop)
    advice_for(studio).tip
  })

  expect tips == [
    "It's over 4.5 mm short in the deep hollow or at a horn. Take a new sheet, and go in by bites.",
    "The piece is too small for its pattern now. Move the pattern, or take a new sheet.",
  ]
}

// ## The question

test "the question says where the glass will go" {
  var studio = Studio(), warnings = List<Text>()
  sheets: List<List<F32>> = [[84], [84, -87], [84], [84], [84], [80]]
  for cuts in sheets {
    for x in cuts { break_at(edit studio, x) }
    studio.obey(:choose_glass(:sky))
    warnings.push(Status(studio).question else "")
    studio.obey(:answer(true))
    studio.obey(:choose_glass(:ruby))
    studio.step(2)
  }

  start = "You've begun to cut a piece from it. If you go on, "
  expect warnings[0] == start + "all that's on the bench goes on the shelf."
  expect warnings[1] == start + "2 pieces go on the shelf, and 1 on the heap."
  expect warnings[5]
    == start
      + "all that's on the bench goes on the shelf. To make room, 2 offcuts go from the shelf to the heap."
  expect warning_of(Fate { shelved: 0, scrapped: 2, pushed_off: 0 })
    == start + "all that's on the bench goes on the heap."
}

// ## Taking back

test "a piece that fits isn't taken back, and the next sheet has nothing to take back" {
  var studio = Studio()
  follow_hints(edit studio)
  piece = copy studio.shop.bench.pieces[0].shard
  studio.obey(:take_back)
  expect advice_for(studio).tip == "The piece fits." and not studio.shop.can_take_back()

  for _ in 0..70 { studio.step(0.05) }
  expect studio.shop.panel().glazed[0]?.shard == piece
  expect Status(studio).sheet_number == 2 and not studio.shop.can_take_back()
}
