// What a visitor does in the studio, for other tests.
import shading { Vec2, vec2 }
import ../rules/pull { Pressure }
import ./studio { Command, Studio }
import ./workshop { shelved }

pub fn pass(edit studio: Studio, seconds: Int) {
  for _ in 0..seconds * 20 { studio.step(0.05) }
}

pub fn obey_all(edit studio: Studio, commands: [Command]) {
  for command in commands { studio.obey(command) }
}

// The place is the number of a window, and of a pane in it. She has used up the earlier sheets.
pub fn on_sheet(place: (Int, Int), sheet: Int) -> Studio {
  var studio = Studio()
  for _ in 1..sheet {
    studio.obey(:by_ruler(:score))
    studio.obey(:new_sheet)
    studio.step(2)
  }

  for _ in 0..place.0 { studio.obey(:next_window) }
  studio.obey(:choose_pane(place.1))
  studio.step(2)
  expect (studio.shop.window, studio.shop.pane) == place and studio.shop.sheets_taken == sheet
  studio
}

pub fn trace_through(edit studio: Studio, places: [Vec2]) {
  studio.obey(:put_down(places[0]))
  for place in places { studio.obey(:move(place)) }
  studio.obey(:lift)
}

// She holds her thumb down for each of the `holds` in turn. They're counted in the page's steps,
// which are a sixtieth of a second.
pub type Press = thumb(at: Vec2, holds: List<Int>) | key(Pressure)

pub fn press_until_parted(edit studio: Studio, press: Press) {
  var count = 0
  while count == 0 or studio.shop.bench.breaking is not none {
    match press {
      :thumb(at, holds) => {
        studio.obey(:put_down(at))
        for _ in 0..holds[count % holds.size] { studio.step(1.0 / 60) }
        studio.obey(:lift)
      }
      :key(pressure) => studio.obey(:by_ruler(:press(pressure)))
    }

    while studio.shop.bench.is_cracking() { studio.step(0.05) }
    count += 1
  }
}

// She scores a straight line, and presses hard.
pub fn break_along(edit studio: Studio, from: Vec2, to: Vec2, thumb: Vec2) {
  obey_all(edit studio, [:put_down(from), :move(to), :lift, :put_down(thumb)])
  pass(edit studio, 1)
  studio.obey(:lift)
  pass(edit studio, 4)
}

pub fn break_at(edit studio: Studio, x: F32) {
  break_along(edit studio, vec2(x, -90), vec2(x, 90), vec2(x - 4, 0))
}

// She drags the pattern by its middle, and is still laying it out.
pub fn slide_pattern_to(edit studio: Studio, x: F32, y: F32) {
  if studio.laying is none { studio.obey(:move_pattern) }
  middle = studio.laying?.pose.middle else panic("she can't lay out")
  obey_all(edit studio, [:put_down(middle), :move(vec2(x, y)), :lift])
}

// She touches the offcut that has this sheet's number and this area.
pub fn touch(edit studio: Studio, sheet: u32, area: F64) {
  slot = shelved(studio.shop).find((sheet, area)) else panic("no such offcut")
  studio.obey(:choose_offcut(studio.shop.shelf[slot].part()))
  pass(edit studio, 2)
}
