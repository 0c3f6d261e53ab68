import ../rules/designs
import ../rules/fit { Verdict }

// Follows the plans until there are no more, and returns the kind of each cut.
fn cut_out(edit bench: Bench) -> List<Kind> {
  var kinds = List<Kind>()
  while bench.fit.verdict() == :too_big {
    plan = best(bench) else break
    _ = bench.score(score.traced(plan.places))
    while bench.press(plan.thumb, plan.pressure) and bench.finish_crack() == :stalled {}
    kinds.push(plan.kind)
  }

  kinds
}

test "every pane of every window can be cut from its own glass" {
  set_time_limit(2m)
  for number, pane in designs.all()[each(0, 1, 2)].panes() {
    var bench = Bench(pane.template, pane.glass, u32(number))
    cuts = cut_out(edit bench)
    expect (number, bench.fit.verdict()) == (number, Verdict.fits) and cuts.size <= 16
  }
}

test "the tulip's deep hollow can't be taken in one go, so it's taken in bites" {
  pane = designs.all()[0].panes()[1]
  var bench = Bench(pane.template, pane.glass, 2)
  boldest = ideas(bench)[0].plan(bench) else panic("no plan")
  expect boldest.kind == :hollow and boldest.try_out(bench) == :harmful
  expect cut_out(edit bench).count(kind => kind == :bite) >= 2
}
