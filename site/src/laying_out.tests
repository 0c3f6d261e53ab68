// Cutting a pane by its hints, once she or Hint has moved the pattern.
import random
import shading { vec2 }
import ./advice { Status, follow_hints }
import ./shop/studio { Studio }
import ./shop/visitor { break_along, break_at, on_sheet, press_until_parted, slide_pattern_to }

test "on a spoiled piece, Hint moves the pattern onto good glass, and further hints finish it" {
  var studio = Studio()
  break_at(edit studio, 45)
  studio.obey(:hint)
  bench = copy studio.shop.bench
  expect Status(studio).advice.headline == "The pattern is laid out."
  expect bench.pose.places(bench.template.corners()).all(at => -105 < at.x < 45 and at.y.abs() < 75)
  follow_hints(edit studio)
}

test "Hint finds room on an offcut that has slid" {
  var studio = on_sheet((0, 2), 1)
  break_at(edit studio, 45)
  for x in [F32(-65), -28, 9] { break_at(edit studio, x) }
  studio.obey(:hint)
  expect studio.shop.bench.pieces[0].shard.middle.x == 75 and studio.shop.bench.pose.middle.x > 75
  follow_hints(edit studio)
}

test "on a sheet in quarters, Hint says that it found no place, and leaves the pattern alone" {
  var studio = Studio()
  break_at(edit studio, 0)
  break_along(edit studio, vec2(-130, 0), vec2(130, 0), vec2(-50, 4))
  press_until_parted(edit studio, :thumb(vec2(50, 4), [60]))
  before = copy studio.shop.bench
  studio.obey(:hint)
  expect before.sheet.pieces.size == 4 and studio.shop.bench == before
  studio.step(1)
  expect Status(studio).advice.headline
    == "The apprentice found no place for the pattern on this glass."
}

test "the hints cut every pane wherever Hint lays it, on a sheet that has lost a corner" {
  set_time_limit(10m)
  window = each(0, 1, 2)
  var dice = random.new(window), count = 0
  for pane in 0..Studio().shop.panels[window].panes.size {
    var studio = on_sheet((window, pane), 1)
    (from, to) = (vec2(F32(dice.below(70)), -90), vec2(F32(dice.below(70) + 50), 90))
    break_along(edit studio, from, to, from.mix(to, 0.5))
    slide_pattern_to(edit studio, -130, 100)
    studio.obey(:hint)
    if studio.hint == :no_room { continue }
    follow_hints(edit studio)
    count += 1
  }

  expect count >= 20
}

test "the hints cut every pane wherever she lays it wholly on the sheet" {
  set_time_limit(10m)
  window = each(0, 1, 2)
  var dice = random.new(window)
  for pane in 0..Studio().shop.panels[window].panes.size {
    var studio = on_sheet((window, pane), 1)
    studio.obey(:move_pattern)
    corners = studio.shop.bench.template.corners()
    loop {
      studio.obey(:by_ruler(:nudge(:turn(dice.below(360)))))
      slide_pattern_to(edit studio, F32(dice.below(141) - 70), F32(dice.below(101) - 50))
      places = studio.laying?.pose.places(corners) else panic("not laying out")
      if places.all(at => at.x.abs() < 105 and at.y.abs() < 75) { break }
    }

    studio.obey(:move_pattern)
    follow_hints(edit studio)
  }
}

test "the hints take off a sharp nub, which is too narrow to score straight across" {
  var studio = on_sheet((2, 23), 1)
  slide_pattern_to(edit studio, 10, 8)
  studio.obey(:by_ruler(:nudge(:turn(103))))
  studio.obey(:move_pattern)
  follow_hints(edit studio)
}
