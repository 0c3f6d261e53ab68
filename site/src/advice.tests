import shading { Vec2 }
import ./shop/plan { Plan }

fn score_along(edit studio: Studio, cut: Plan) {
  studio.obey(:put_down(cut.places[0]))
  for place in cut.places { studio.obey(:move(place)) }
  studio.obey(:lift)
}

// She goes by the words on the page, and unless they send her to the ring, she presses near the end
// where her hand already is.
fn press_as_told(edit studio: Studio, cut: Plan) {
  tip = advice_for(studio).tip
  end = studio.shop.bench.pieces[0].shard.scores.last()?.marks.last() else panic("no score")
  thumb = if tip.contains("in the ring") { cut.thumb } else { end.at.at() }
  loop {
    studio.obey(:put_down(thumb))
    if tip.contains("firmly") { studio.step(1) }
    studio.obey(:lift)
    while studio.shop.bench.is_cracking() { studio.step(0.05) }
    if studio.shop.bench.breaking is none { return }
  }
}

test "doing what each hint says gives only clean breaks, until the piece fits" {
  set_time_limit(2m)
  var studio = Studio()
  for _ in 0..each(0, 1, 2) { studio.obey(:next_window) }
  for pane in 0..studio.shop.panel().panes.size {
    studio.obey(:choose_pane(pane))
    while studio.shop.is_busy() { studio.step(0.05) }
    while studio.shop.bench.fit.verdict() != :fits {
      studio.obey(:hint)
      :offered(cut) = copy studio.hint else panic("no hint")
      studio.step(0.05)
      score_along(edit studio, cut)
      press_as_told(edit studio, cut)
      expect advice_for(studio).headline == "A clean break."
    }
  }
}

// She holds each press for this many of the page's steps, which are a sixtieth of a second each.
fn tap_until_parted(edit studio: Studio, thumb: Vec2, steps: Int) {
  loop {
    studio.obey(:put_down(thumb))
    for _ in 0..steps { studio.step(1.0 / 60) }
    studio.obey(:lift)
    while studio.shop.bench.is_cracking() { studio.step(0.05) }
    if studio.shop.bench.breaking is none { return }
  }
}

test "the first hint on the tulip's violet pane, as sheet 2, holds for a tap of 0.3 s" {
  var studio = Studio()
  studio.obey(:by_ruler(:score))
  studio.obey(:choose_pane(1))
  while studio.shop.is_busy() { studio.step(0.05) }
  studio.obey(:hint)
  :offered(cut) = copy studio.hint else panic("no hint")
  expect studio.shop.sheets_taken == 2 and advice_for(studio).tip.contains("quick taps")

  score_along(edit studio, cut)
  tap_until_parted(edit studio, cut.thumb, 18)
  expect advice_for(studio).headline == "A clean break." and not is_spoiled(studio.shop)
}
