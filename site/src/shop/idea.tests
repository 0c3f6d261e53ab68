import ../rules/designs
import ../rules/fit { Fit, Verdict }
import ../rules/glass { Glass }
import ../rules/pattern
import ../rules/pose { Pose }
import ../rules/pull { Pressure }
import ../rules/score { angle_between }
import ../rules/shapes { rectangle }
import ../rules/side { deep_corners }
import ./bench { Outcome }
import ./hint { cut_to_offer }
import ./panel { Panel }

fn follow(edit bench: Bench, plan: Plan) -> Outcome? {
  _ = bench.score(score.traced(plan.places))
  bench.press_until_parted(plan.thumb, plan.pressure)
}

// Follows the plans until there are no more, and returns the kind of each cut.
fn cut_out(edit bench: Bench) -> List<Kind> {
  var kinds = List<Kind>()
  while bench.fit.verdict() == :too_big {
    plan = cut_to_offer(bench) else break
    _ = follow(edit bench, plan)
    kinds.push(plan.kind)
  }

  kinds
}

test "every pane of every window can be cut from its own glass" {
  set_time_limit(2m)
  for number, pane in designs.all()[each(0, 1, 2)].panes() {
    var bench = Bench(pane.template, pane.glass, u32(number))
    cuts = cut_out(edit bench)
    expect (number, bench.fit.verdict()) == (number, Verdict.fits) and cuts.size <= 16
  }
}

test "the tulip's deep hollow can't be taken in one go, so it's taken in bites" {
  pane = designs.all()[0].panes()[1]
  var bench = Bench(pane.template, pane.glass, 2)
  boldest = ideas(bench)[0].plan(bench) else panic("no plan")
  expect boldest.kind == :hollow and boldest.try_out(bench) == :harmful
  expect cut_out(edit bench).count(kind => kind == :bite) >= 2
}

test "the hints don't give up on the sun, when its two corners are left equally proud" {
  var bench = bench_for((1, 1), 7)
  _ = cut_out(edit bench)
  expect bench.fit.verdict() == :fits
}

test "the plans follow a pattern that's slid and turned, on an offcut that has slid too" {
  var bench = bench_for((0, 2), 1)
  _ = cut_along(edit bench, [vec2(45, -1), vec2(45, 1)], vec2(41, 0), 10)
  bench.move_pattern(Pose { middle: vec2(84, each(-20, 0)), degrees: each(90, 262) })
  cuts = cut_out(edit bench)
  expect bench.fit.verdict() == :fits and bench.pieces[0].offset.x.round() == 8 and cuts.size <= 8
}

test "a tight hint holds wherever in its ring the crack opens, on a small pane near the sheet's edge" {
  set_time_limit(5m)
  number = each((2, 2), (2, 23))
  for degrees in 0..360 by 30 {
    var bench = bench_for(number, 1)
    (low, _) = pattern.bounds(Pose { degrees }.places(bench.template.corners()))
    bench.move_pattern(Pose { degrees, middle: vec2(-97, -67) - low })
    while bench.fit.verdict() != :fits {
      cut = cut_to_offer(bench) else panic("no plan")
      marks = bench.under(score.traced(cut.places)).flat_map(stretch => stretch.marks)
      ringed = marks
        .map(mark => mark.at.at())
        .filter(place => cut.wants_taps() and (place - cut.thumb).length() < 6)
      for thumb in ringed {
        expect Plan { ..cut, thumb, pressure: 5 }.try_out(bench) == :good
      }

      _ = follow(edit bench, cut)
    }
  }
}

// ## Deep hollows

// Each is the number of a window, and of a pane in it.
pub const hollow_panes = [(0, 1), (0, 15), (2, 4)]

fn bench_for(number: (Int, Int), seed: u32) -> Bench {
  pane = designs.all()[number.0].panes()[number.1]
  Bench(pane.template, pane.glass, seed)
}

test "the tests below leave out no pane that has a deep hollow" {
  var found = List<(Int, Int)>()
  for window, design in designs.all() {
    for number, pane in design.panes() {
      has_hollow = ideas(Bench(pane.template, pane.glass, 1)).any(idea => idea.kind == :hollow)
      if has_hollow { found.push((window, number)) }
    }
  }

  expect found == hollow_panes
}

// Any that's between the two would be too tight to hold, and yet too wide to force bites.
test "every other hollow that turns by over 70 degrees holds as it's drawn, at the hardest press" {
  var count = 0
  for pane in designs.all().flat_map(design => design.panes()) {
    for side in sides_of(pane.template) {
      if side.turn > -70 or side.is_deep_hollow() { continue }
      var bench = Bench(pane.template, pane.glass, 1)
      expect cut_along(edit bench, side.places, side.places[side.places.size / 2], 10)
        == :broke(:followed, [])
      count += 1
    }
  }

  expect count >= 4
}

test "the tulip and the moonrise each leave her a deep hollow to cut" {
  panel = Panel(designs.all()[each(0, 2)])
  expect List
    .filled_by(panel.panes.size, k => k)
    .any(
      pane => panel.glazed[pane] is none and not deep_corners(panel.panes[pane].template).is_empty()
    )
}

test "every deep hollow spoils its sheet in one go, at every pressure, and comes out in bites" {
  var bench = bench_for(each(hollow_panes), each(1, 2, 3, 500))
  boldest = ideas(bench)[0].plan(bench) else panic("no plan")
  expect boldest.kind == :hollow
  for pressure in 1..=10 {
    var rash = copy bench
    expect follow(edit rash, Plan { ..boldest, pressure }) is some(:broke(:ran_away, _))
    expect rash.fit.verdict() == :spoiled
  }

  cuts = cut_out(edit bench)
  expect bench.fit.verdict() == :fits
  expect cuts[0] == :bite and cuts[1] is :bite | :hollow
}

test "even with no tremor at all, no deep hollow holds in one go" {
  var held = List<((Int, Int), Pressure)>()
  for number in hollow_panes {
    bench = bench_for(number, 1)
    (line, glass) = (ideas(bench)[0].line, bench.pieces[0].shard.outline)
    places = run_on(run_on(line, glass).reversed(), glass)
    for pressure in 1..=10 {
      cut = Plan { kind: :hollow, places, thumb: line[line.size / 2], pressure }
      if cut.try_out(bench) != :harmful { held.push((number, pressure)) }
    }
  }

  expect held == []
}

// A hollow's two horns and its bottom, and a frame in which to place things: `across` goes from
// horn to horn, and `out` goes up from the bottom toward the line between them.
data Hollow { line: List<Vec2>, bottom: Vec2, across: Vec2, out: Vec2, depth: F32 }

fn hollow_on(bench: Bench) -> Hollow {
  line = ideas(bench)[0].line
  (start, end) = (line[0], line[line.size - 1])
  across = (end - start).normalize_or_zero()
  out = across.perpendicular() * -1
  bottom = line.min_by(place => place.dot(out)) else panic("no hollow")

  // A side stops two corners short of each horn.
  Hollow { line, bottom, across, out, depth: (start - bottom).dot(out) + 2 * step_length }
}

fn Hollow.at(self, across: F32, out: F32) -> Vec2 { @bottom + @across * across + @out * out }

// An arc that passes this many millimeters short of the bottom.
fn Hollow.arc(self, radius: F32, short: F32) -> List<Vec2> {
  half = F32(80).to_radians()
  (wide, high) = (radius * half.sin(), short + radius * (1 - half.cos()))
  curve.arc(@at(-wide, high), @at(wide, high), -2 * half)
}

// Scores along a line, and on to both edges, and presses until it parts.
fn cut_along(edit bench: Bench, line: [Vec2], thumb: Vec2, pressure: Pressure) -> Outcome? {
  glass = copy bench.pieces[0].shard.outline
  places = run_on(run_on(line, glass).reversed(), glass)
  follow(edit bench, Plan { kind: :side, places, thumb, pressure })
}

// Whether cuts elsewhere could still make the piece fit. They can only widen its gaps, and they
// leave whatever stands proud inside the hollow.
fn Hollow.is_taken_from(self, bench: Bench) -> Bool {
  glass = bench.pieces[0].shard.outline
  inside = Outline.through(@line.reversed()) else panic("no hollow")
  is_proud = glass.contains(Point.near(@at(0, 4.7))) or glass.corners().any(corner => {
    inside.contains(Point.near(corner)) and bench.template.distance_to(corner) > 4.5
  })

  not is_proud and bench.fit.verdict() != :spoiled
}

test "one wide arc, which gives up the horns, doesn't take the tulip's hollow" {
  var bench = bench_for((0, 1), 1)
  hollow = hollow_on(bench)
  _ = cut_along(edit bench, hollow.arc(46, 3.5), hollow.bottom, 1)
  _ = cut_out(edit bench)
  expect bench.fit.verdict() == :spoiled
}

// The sheet is whole, or has been cut straight across the horns, so that a near edge helps the
// most.
fn sheet_for(number: (Int, Int), is_trimmed: Bool) -> Bench {
  var bench = bench_for(number, 1)
  hollow = hollow_on(bench)
  if is_trimmed {
    line = curve.arc(hollow.at(-10, hollow.depth), hollow.at(10, hollow.depth), 0)
    expect cut_along(edit bench, line, line[7], 10) == :broke(:followed, [])
  }

  bench
}

test "no single arc takes a deep hollow, at any pressure" {
  set_time_limit(10m)
  sheet = sheet_for(each(hollow_panes), each(false, true))
  (hollow, short) = (hollow_on(sheet), each(F32(0), 1.5, 3, 4.5))
  for radius in 20..=70 by 2 {
    for pressure in 1..=10 {
      var bench = copy sheet
      expect cut_along(edit bench, hollow.arc(F32(radius), short), hollow.bottom, pressure)
        is some(:broke(_, _))
      expect (radius, pressure, hollow.is_taken_from(bench)) == (radius, pressure, false)
    }
  }
}

// The pattern lies with its hollow upward, and its horns this far beyond the top of a whole sheet.
fn laid_at_edge(number: (Int, Int), beyond: F32) -> Bench {
  var bench = bench_for(number, 1)
  degrees = angle_between(hollow_on(bench).out, vec2(0, -1)).to_degrees().round().to_int_clamped()
  heights = Pose { degrees }.places(deep_corners(bench.template)).map(place => place.y)
  bench.move_pattern(Pose { degrees, middle: vec2(0, -75 - beyond - (heights.min() else 0)) })
  bench
}

// Whether the pattern could be moved so that this glass clears its hollow and keeps both horns. The
// bottom of the hollow is tried 4.5 mm inside each place on the edge, which suits the horns best.
fn Hollow.could_lie_on(self, bench: Bench, glass: Outline) -> Bool {
  deep = deep_corners(bench.template)
  bottom = bench.pose.place(@bottom)
  for corner in glass.corners().filter(place => (place - bottom).length() < 16) {
    for tilt in -30..=30 by 5 {
      turned = Pose { degrees: bench.pose.degrees + tilt }
      pose = turned.moved_by(corner - turned.place(@at(0, 4.5)))
      if glass.contains(Point.near(pose.place(@at(0, 8)))) { continue }
      horns = pose.places([deep[0], deep[deep.size - 1]])
      if horns.all(horn => glass.distance_to(horn) <= 4.5) { return true }
    }
  }

  false
}

test "with its horns at the sheet's edge, no single arc takes a deep hollow, however it's then moved" {
  set_time_limit(10m)
  sheet = laid_at_edge(each(hollow_panes), each(F32(0), 2.5, 4.49))
  hollow = hollow_on(sheet)
  expect sheet.fit.verdict() == :too_big
  for radius in 16..=70 by 3 {
    arc = sheet.pose.places(hollow.arc(F32(radius), F32(radius % 2) * 4.5))
    var parts = Set<List<edge.Edge>>()
    for pressure in 1..=10 {
      var bench = copy sheet
      expect cut_along(edit bench, arc, arc[arc.size / 2], pressure) is some(:broke(_, _))
      for part in bench.sheet.pieces {
        if not parts.add(part.outline.edges) { continue }
        expect (radius, pressure, hollow.could_lie_on(bench, part.outline))
          == (radius, pressure, false)
      }
    }
  }
}

test "with its horns at the sheet's edge, a deep hollow comes out in bites" {
  var bench = laid_at_edge(each(hollow_panes), each(F32(0), 2, 4))
  hollow = hollow_on(bench)
  cuts = cut_out(edit bench)
  expect bench.fit.verdict() == :fits and cuts.count(kind => kind is :bite | :hollow) >= 2
  expect hollow.could_lie_on(bench, bench.pieces[0].shard.outline)
}

test "a deep hollow keeps its own limit, however the pattern is turned" {
  var bench = bench_for(each(hollow_panes), 1)
  count = bench.fit.hollow_gaps.size
  for degrees in 0..360 by 7 {
    bench.move_pattern(Pose { degrees, middle: vec2(3.33, -1.77) })
    expect count > 40 and bench.fit.hollow_gaps.size == count
  }
}

// No press is lighter than this one, and the sheet's edge is as near as it could be without a break
// having been in the hollow, with the horns 4.5 mm beyond it. A bend is rounded, which gives half a
// degree more.
fn Hollow.tightest_arm(self, glass: Glass, short: F32, degrees: F32, way: F32) -> List<Vec2> {
  var places = List<Vec2>(), at = vec2(0, short), heading = degrees
  while at.y < @depth + 5 {
    at += direction(heading.to_radians()) * vec2(way, 1) * 0.5
    places.push(@at(at.x, at.y))
    to_edge = max(@depth - 4.7 - at.y, 0)
    edge_pull =
      pull.edge_pull(rectangle(-300, -300, 300, 0), Point.near(vec2(0, -to_edge)), vec2(1, 0))
    heading += (F32(glass.allows) + 0.5 + edge_pull) / pull.momentum(1) / 20
  }

  places + [@at(at.x, 150)]
}

fn Hollow.verdict_if_cut(self, bench: Bench, crack: [Vec2]) -> Verdict {
  around = [@at(250, 150), @at(250, -250), @at(-250, -250), @at(-250, 150)]
  piece = Outline.through(crack + around) else panic("no piece")
  Fit(piece, bench.template).verdict()
}

// This covers every score and press at once. A crack that takes the hollow has to cross its middle
// within 4.5 mm of the bottom, and can't turn more tightly from there than these do.
test "even the tightest curve that any crack could follow leaves too little of a deep hollow's horns" {
  set_time_limit(5m)
  bench = bench_for(each(hollow_panes), 1)
  (hollow, glass) = (hollow_on(bench), bench.sheet.glass)
  for short in [F32(-4), -2, 0, 2, 4.5] {
    for tilt in -40..=40 by 5 {
      left = hollow.tightest_arm(glass, short, F32(-tilt), -1)
      crack = left.reversed() + hollow.tightest_arm(glass, short, F32(tilt), 1)
      expect (short, tilt, hollow.verdict_if_cut(bench, crack)) == (short, tilt, Verdict.spoiled)
    }
  }

  (start, end) = (hollow.line[0], hollow.line[hollow.line.size - 1])
  exact = [start + hollow.out * 100] + hollow.line + [end + hollow.out * 100]
  expect hollow.verdict_if_cut(bench, exact) == :too_big
}

// Traces the hollow in straight strokes of 6 mm, which begin this many places apart. If they turn
// by only a `share` of what the hollow does, steps sideways make up the rest.
fn Hollow.trace_in_strokes(self, edit bench: Bench, spacing: Int, share: F32) {
  glass = copy bench.pieces[0].shard.outline
  places = run_on(run_on(@line, glass).reversed(), glass).reversed()
  for i in 0..places.size - 4 by spacing {
    chord = places[i + 4] - places[i]
    along = @across.rotate(direction(angle_between(@across, chord) * share))
    _ = bench.score(score.traced([places[i], places[i] + along * chord.length()]))
  }
}

test "short strokes don't take a deep hollow in one go, whether they turn or step around it" {
  set_time_limit(10m)
  var sheet = sheet_for(each(hollow_panes), each(false, true))
  hollow = hollow_on(sheet)
  (spacing, share) = each((4, F32(1)), (2, F32(1)), (2, F32(0.7)), (1, F32(0.5)))
  hollow.trace_in_strokes(edit sheet, spacing, share)
  for thumb in [hollow.line[5], hollow.line[hollow.line.size / 3], hollow.bottom] {
    for pressure in 1..=10 {
      var bench = copy sheet
      _ = bench.press_until_parted(thumb, pressure)
      expect bench.sheet.pieces.size > sheet.sheet.pieces.size and not hollow.is_taken_from(bench)
    }
  }
}

// The wheel wags from side to side as it goes. That's smoothed away, and leaves short steps.
fn wagging(line: [Vec2], across: Vec2) -> List<Vec2> {
  var stroke = score.Stroke(line[0]), places: List<Vec2> = [line[0]], side: F32 = 1
  for i in 1..line.size {
    along = line[i] - line[i - 1]
    room = min(F32(84).to_radians() - angle_between(across, along).abs(), 0.9)
    while (line[i] - stroke.wheel).dot(along) > 0 and not stroke.has_lifted {
      side = -side
      places.push(
        stroke.wheel + along.normalize_or_zero().rotate(direction(max(room, 0) * side)) * 5.6
      )
      stroke.pull_to(places[places.size - 1])
    }
  }

  places
}

test "a wagging hand doesn't take a deep hollow in one go" {
  var bench = sheet_for(each(hollow_panes), each(false, true))
  (hollow, glass) = (hollow_on(bench), copy bench.pieces[0].shard.outline)
  places = wagging(run_on(run_on(hollow.line, glass).reversed(), glass).reversed(), hollow.across)
  expect follow(edit bench, Plan { kind: :hollow, places, thumb: hollow.bottom, pressure: 1 })
    is some(:broke(:ran_away, _))
  expect not hollow.is_taken_from(bench)
}

test "a crack keeps to a straight score that skims the bottom of a hollow" {
  var bench = bench_for((0, 1), 1)
  hollow = hollow_on(bench)
  for _ in 0..3 {
    _ = follow(edit bench, cut_to_offer(bench) else panic("no plan"))
  }

  edge = bench.pieces[0].shard.outline.corners().min_by(corner => (corner - hollow.bottom).length())
    else panic("no corners")
  (bottom, along) = (edge - hollow.out * 0.15, hollow.across)
  expect -0.3 < bench.pieces[0].shard.outline.distance_to(bottom) < 0

  places: List<Vec2> = [bottom - along * 280, bottom + along * 280]
  skim = Plan { kind: :side, places, thumb: bottom - along * 20, pressure: 10 }
  expect follow(edit bench, skim) == :broke(:followed, [])
}
