// Cutting panes from what's left of a sheet, and following that sheet's account.
import shading { vec2 }
import ./advice { Status, follow_hints }
import ./picture/layout { Placement }
import ./shop/studio { Studio }
import ./shop/visitor { break_at, on_sheet, slide_pattern_to, touch }
import ./shop/workshop { shelved }

// She follows the hints, and waits until the piece is in the window.
fn finish_pane(edit studio: Studio) {
  follow_hints(edit studio)
  for _ in 0..70 { studio.step(0.05) }
}

fn account(studio: Studio) -> List<Int> {
  tally = Status(studio).tally
  [tally.bench, tally.shelf, tally.scrap, tally.window]
}

// Whether the piece, as it's set in the window, is within the limits of its pane there.
fn fills_its_pane(studio: Studio, number: Int) -> Bool {
  pane = studio.shop.panel().panes[number]
  piece = studio.shop.panel().glazed[number] else return false
  set = Placement(pane.center, 1, pane.turn).of_sheet(piece.pose)
  piece.shard.rim.all(corner => -5 < pane.outline.distance_to(set.to_screen(corner)) < 4.6)
}

test "a spoiled piece is saved by sliding the pattern, and its strip goes on the shelf" {
  var studio = Studio()
  break_at(edit studio, 45)
  slide_pattern_to(edit studio, -30, 0)
  studio.obey(:move_pattern)
  expect not Status(studio).is_spoiled and account(studio) == [315, 0, 0, 0]
  finish_pane(edit studio)
  expect fills_its_pane(studio, 0) and shelved(studio.shop).has((1, 90.0))
}

fn touch_any_of(edit studio: Studio, sheet: u32) {
  (_, area) = shelved(studio.shop).first_where(offcut => offcut.0 == sheet) else panic("no offcut")
  touch(edit studio, sheet, area)
}

fn area_in_pane(studio: Studio, number: Int) -> F64 {
  F64(studio.shop.panel().glazed[number]?.shard.outline.area() else 0) / 2e6
}

test "two panes are cut from one sheet, and its account follows them until one is replaced" {
  var studio = on_sheet((0, 2), 1)
  break_at(edit studio, 45)
  slide_pattern_to(edit studio, 48, 0)
  studio.obey(:move_pattern)
  expect Status(studio).is_spoiled

  slide_pattern_to(edit studio, 84, 0)
  for _ in 0..45 { studio.obey(:by_ruler(:nudge(:turn(2)))) }
  studio.obey(:move_pattern)
  expect studio.shop.bench.pieces[0].shard.size == vec2(60, 150) and not Status(studio).is_spoiled
  finish_pane(edit studio)
  expect fills_its_pane(studio, 2) and studio.shop.panel().glazed[2]?.pose.degrees == 90

  studio.obey(:choose_pane(9))
  touch(edit studio, 1, 225)
  slide_pattern_to(edit studio, -30, 0)
  studio.obey(:move_pattern)
  finish_pane(edit studio)
  touch_any_of(edit studio, 1)
  (small, large, before) = (area_in_pane(studio, 2), area_in_pane(studio, 9), account(studio))
  expect fills_its_pane(studio, 9) and Status(studio).sheet_number == 1
  expect (F64(before[3]) - small - large).abs() < 1 and before.sum() == 315

  studio.obey(:choose_pane(2))
  studio.step(2)
  finish_pane(edit studio)
  touch_any_of(edit studio, 1)
  after = account(studio)
  expect studio.shop.panel().glazed[2]?.shard.seed == 2 and after.sum() == 315
  expect (F64(after[3]) - large).abs() < 1 and F64(after[2] - before[2]) > small - 2
}

test "with the window full and the bench bare, an offcut stays on the shelf until she chooses a pane" {
  set_time_limit(2m)
  var studio = Studio()
  while not studio.shop.is_bench_bare() { studio.step(0.05) }
  (shelf, part) = (copy studio.shop.shelf, studio.shop.shelf[0].part())
  studio.obey(:choose_offcut(part))
  expect Status(studio).advice.headline == "Choose a pane first." and studio.shop.shelf == shelf

  studio.obey(:choose_pane(3))
  studio.obey(:choose_offcut(part))
  expect studio.shop.bench.pieces.map(piece => piece.part()) == [part]
}
