import shading { Vec2, direction }
import ../rules/designs

// The model takes none of Vetting's shortcuts. It breaks the glass from every mark that the ring
// could open, at every pressure.
fn worst_of_every_press(plan: Plan, bench: Bench) -> Prospect {
  var scored = copy bench, found = Set<Prospect>()
  _ = scored.score(score.traced(plan.places))
  (piece, bare) = (scored.pieces[0], bench.unscored())
  for opening in aim.openings(piece, plan.thumb) {
    opened = piece.shard.crack_at(opening.number, opening.mark) else continue
    line = opened.score.moved_by(piece.offset)
    for pressure in 1..=(if plan.wants_taps() { 5 } else { 10 }) {
      var crack = copy opened
      crack.run_out(pressure)
      if crack.course() != :followed {
        _ = found.add(if crack.is_short() { :strays } else { :harmful })
      }

      _ = found.add(prospect_of(bare, line, line.place(opened.mark), pressure))
    }
  }

  Prospect.all.last_where(prospect => found.has(prospect)) else :good
}

// The Tulip's violet pane has a deep hollow, so some of its hints are gentle and some are tight.
test "vetting a plan finds the worst that any press in its ring could do" {
  set_time_limit(10m)
  pane = designs.all()[0].panes()[1]
  var bench = Bench(pane.template, pane.glass, 2)
  for _ in 0..each(0, 1, 3) {
    cut = cut_to_offer(bench) else panic("no plan")
    _ = bench.score(score.traced(cut.places))
    _ = bench.press_until_parted(cut.thumb, cut.pressure)
  }

  // An old score may cross the line, or lie beside it on either side.
  plan = cut_to_offer(bench) else panic("no plan")
  way = direction(1)
  old_score: List<Vec2> = match each(0..4) {
    0 => []
    1 => [plan.thumb - way * 200, plan.thumb + way * 200]
    2 => plan.places.map(place => place + way * 3)
    else => plan.places.map(place => place - way * 3)
  }

  _ = bench.score(score.traced(old_score))
  expect worst_in_ring(plan, bench, bench.unscored()) == worst_of_every_press(plan, bench)
}
