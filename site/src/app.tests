import test_tabs { BrowserTab, TestColor, css, open_blank_tab, open_tab, wait }

with test_tabs

// These tests use a window of 800 by 600, and work out for themselves where things should be in it.
// The light box's middle is at (262, 267), and a millimeter on it is 1.81 pixels.
fn on_bench(x: F64, y: F64) -> (F64, F64) { (262 + x * 1.812, 267 + y * 1.812) }

fn open_workshop() -> BrowserTab {
  tab = open_blank_tab()
  tab.add_gpu()
  tab.resize(800, 600)
  tab.set_frame_rate(10)
  tab.visit("/")
  tab.set_gpu_drawing(false)
  wait(300ms)
  tab
}

// Drawing is slow without a real GPU, so it's only on for the frame that's looked at.
fn look(tab: BrowserTab) {
  tab.set_gpu_drawing(true)
  wait(200ms)
}

fn look_away(tab: BrowserTab) { tab.set_gpu_drawing(false) }

fn color(tab: BrowserTab, pixel: (F64, F64)) -> TestColor {
  tab.color_at(css("canvas"), pixel.0, pixel.1)
}

fn point(tab: BrowserTab, pixel: (F64, F64)) { tab.point_at(css("canvas"), pixel.0, pixel.1) }

fn score(tab: BrowserTab, places: [(F64, F64)]) {
  point(tab, on_bench(places[0].0, places[0].1))
  tab.pointer_down()
  for (x, y) in places { point(tab, on_bench(x, y)) }
  tab.pointer_up()
  wait(100ms)
}

fn press(tab: BrowserTab, x: F64, y: F64, time: Duration) {
  point(tab, on_bench(x, y))
  tab.pointer_down()
  wait(time)
  tab.pointer_up()
}

fn is_ruby(seen: TestColor) -> Bool { seen.r > 150 and seen.g < 90 and seen.b < 100 }

fn is_paper(seen: TestColor) -> Bool { seen.r > 180 and seen.g > 170 and seen.r > seen.b + 10 }

fn is_frost(seen: TestColor) -> Bool { seen.r > 180 and seen.g > 150 and seen.b > 150 }

test "a sheet is scored, and breaks with a gap that the light box shows through" {
  set_time_limit(2m)
  tab = open_workshop()
  score(tab, [(88, -90), (88, 90)])
  look(tab)
  expect is_ruby(color(tab, on_bench(92, -40))) and is_ruby(color(tab, on_bench(-102, 72)))
  expect is_paper(color(tab, on_bench(110, -40))) and is_paper(color(tab, on_bench(-102, 80)))
  expect is_frost(color(tab, on_bench(88, -40)))
  expect color(tab, (4, 300)).r < 90

  look_away(tab)
  press(tab, 84, 0, 1s)
  wait(4s)
  look(tab)
  expect is_paper(color(tab, on_bench(92, -40))) and is_ruby(color(tab, on_bench(110, -40)))
}

test "without WebGPU, the page says so" {
  expect open_tab("/").is_visible("This page needs WebGPU.")
}
