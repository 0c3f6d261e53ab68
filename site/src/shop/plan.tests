import ../rules/designs
import ../rules/fit { Verdict }

fn follow(edit bench: Bench, plan: Plan) -> Outcome? {
  _ = bench.score(score.traced(plan.places))
  var outcome: Outcome? = :stalled
  while outcome == :stalled and bench.press(plan.thumb, plan.pressure) {
    outcome = bench.finish_crack()
  }

  outcome
}

// Follows the plans until there are no more, and returns the kind of each cut.
fn cut_out(edit bench: Bench) -> List<Kind> {
  var kinds = List<Kind>()
  while bench.fit.verdict() == :too_big {
    plan = best(bench) else break
    _ = follow(edit bench, plan)
    kinds.push(plan.kind)
  }

  kinds
}

test "every pane of every window can be cut from its own glass" {
  set_time_limit(2m)
  for number, pane in designs.all()[each(0, 1, 2)].panes() {
    var bench = Bench(pane.template, pane.glass, u32(number))
    cuts = cut_out(edit bench)
    expect (number, bench.fit.verdict()) == (number, Verdict.fits) and cuts.size <= 16
  }
}

test "the tulip's deep hollow can't be taken in one go, so it's taken in bites" {
  pane = designs.all()[0].panes()[1]
  var bench = Bench(pane.template, pane.glass, 2)
  boldest = ideas(bench)[0].plan(bench) else panic("no plan")
  expect boldest.kind == :hollow and boldest.try_out(bench) == :harmful
  expect cut_out(edit bench).count(kind => kind == :bite) >= 2
}

// ## Deep hollows

// Each is the number of a window, and of a pane in it.
pub const hollow_panes = [(0, 1), (0, 15), (2, 0), (2, 3), (2, 11), (2, 17)]

fn bench_for(number: (Int, Int), seed: u32) -> Bench {
  pane = designs.all()[number.0].panes()[number.1]
  Bench(pane.template, pane.glass, seed)
}

test "the tests below leave out no pane that has a deep hollow" {
  var found = List<(Int, Int)>()
  for window, design in designs.all() {
    for number, pane in design.panes() {
      has_hollow = ideas(Bench(pane.template, pane.glass, 1)).any(idea => idea.kind == :hollow)
      if has_hollow { found.push((window, number)) }
    }
  }

  expect found == hollow_panes
}

test "every deep hollow spoils its sheet in one go, at every pressure, and comes out in bites" {
  var bench = bench_for(hollow_panes[each(0..6)], each(1, 2, 3, 500))
  boldest = ideas(bench)[0].plan(bench) else panic("no plan")
  expect boldest.kind == :hollow
  for pressure in 1..=10 {
    var rash = copy bench
    expect follow(edit rash, Plan { ..boldest, pressure }) is some(:broke(:ran_away, _))
    expect rash.fit.verdict() == :spoiled
  }

  cuts = cut_out(edit bench)
  expect bench.fit.verdict() == :fits
  expect cuts[0] == :bite and cuts[1] is :bite | :hollow
}

test "even with no tremor at all, no deep hollow holds in one go" {
  var held = List<((Int, Int), Pressure)>()
  for number in hollow_panes {
    bench = bench_for(number, 1)
    (line, glass) = (ideas(bench)[0].line, bench.pieces[0].shard.outline)
    places = run_on(run_on(line, glass).reversed(), glass)
    for pressure in 1..=10 {
      cut = Plan { kind: :hollow, places, thumb: line[line.size / 2], pressure }
      if cut.try_out(bench) != :harmful { held.push((number, pressure)) }
    }
  }

  expect held == []
}

// README.md asks the owner whether this should be so.
test "one gentler arc, which gives up the horns, clears each deep hollow and doesn't spoil the sheet" {
  var bench = bench_for(hollow_panes[each(0..6)], 1)
  hollow = ideas(bench)[0].line
  (start, bottom, end) = (hollow[0], hollow[hollow.size / 2], hollow[hollow.size - 1])
  (along, inward) =
    ((end - start).normalize_or_zero(), (bottom * 2 - start - end).normalize_or_zero())
  radius = F32(bench.sheet.glass.safe_radius()) - 2
  center = bottom - inward * (radius + 3.5)
  ends = [F32(-80), 80].map(angle => {
    center + (along * angle.to_radians().sin() + inward * angle.to_radians().cos()) * radius
  })

  glass = copy bench.pieces[0].shard.outline
  line = curve.arc(ends[0], ends[1], F32(-160).to_radians())
  places = run_on(run_on(line, glass).reversed(), glass)
  expect follow(edit bench, Plan { kind: :hollow, places, thumb: bottom, pressure: 1 })
    == :broke(:followed, [])
  expect hollow.all(place => bench.pieces[0].shard.outline.distance_to(place) > -4.5)
  expect bench.fit.verdict() == :too_big
}

test "a crack keeps to a straight score that skims the bottom of a hollow" {
  var bench = bench_for((0, 1), 1)
  for _ in 0..3 { _ = follow(edit bench, best(bench) else panic("no plan")) }
  (bottom, along) = (vec2(-32.512, 0.248), vec2(0.91275, 0.40851))
  expect -0.3 < bench.pieces[0].shard.outline.distance_to(bottom) < 0

  places: List<Vec2> = [bottom - along * 280, bottom + along * 280]
  skim = Plan { kind: :side, places, thumb: bottom - along * 20, pressure: 10 }
  expect follow(edit bench, skim) == :broke(:followed, [])
}
