import shading { vec2 }
import test_tabs { BrowserTab, TestColor, becomes_true, css, open_blank_tab, open_tab, wait }
import ./rules/shapes { arc }
import ./shop/hint
import ./shop/workshop { Workshop }

with test_tabs

// These tests use a window of 800 by 600, and work out for themselves where things should be in it.
// The light box's middle is at (262, 267), and a millimeter on it is 1.81 pixels.
fn on_bench(x: F64, y: F64) -> (F64, F64) { (262 + x * 1.812, 267 + y * 1.812) }

fn open_and_watch() -> BrowserTab {
  tab = open_blank_tab()
  tab.add_gpu()
  tab.resize(800, 600)
  tab.set_frame_rate(5)
  tab.visit("/")
  tab.set_gpu_drawing(false)
  wait(300ms)
  tab
}

fn open_workshop() -> BrowserTab {
  tab = open_and_watch()
  tab.click("Let me try")
  wait(200ms)
  tab
}

// Drawing is slow without a real GPU, so it's only on for the frame that's looked at.
fn look(tab: BrowserTab) {
  tab.set_gpu_drawing(true)
  wait(200ms)
}

fn look_away(tab: BrowserTab) { tab.set_gpu_drawing(false) }

fn color(tab: BrowserTab, pixel: (F64, F64)) -> TestColor {
  tab.color_at(css("canvas"), pixel.0, pixel.1)
}

fn point(tab: BrowserTab, pixel: (F64, F64)) { tab.point_at(css("canvas"), pixel.0, pixel.1) }

fn score(tab: BrowserTab, places: [(F64, F64)]) {
  point(tab, on_bench(places[0].0, places[0].1))
  tab.pointer_down()
  for (x, y) in places { point(tab, on_bench(x, y)) }
  tab.pointer_up()
  wait(200ms)
}

fn press(tab: BrowserTab, x: F64, y: F64, time: Duration) {
  point(tab, on_bench(x, y))
  tab.pointer_down()
  wait(time)
  tab.pointer_up()
}

fn is_ruby(seen: TestColor) -> Bool { seen.r > 150 and seen.g < 90 and seen.b < 100 }

fn is_paper(seen: TestColor) -> Bool { seen.r > 180 and seen.g > 170 and seen.r > seen.b + 10 }

fn is_frost(seen: TestColor) -> Bool { seen.r > 180 and seen.g > 150 and seen.b > 150 }

test "a sheet is scored, and breaks with a gap that the light box shows through" {
  set_time_limit(8m)
  tab = open_workshop()
  score(tab, [(88, -90), (88, 90)])
  look(tab)
  expect is_ruby(color(tab, on_bench(92, -40))) and is_ruby(color(tab, on_bench(-102, 72)))
  expect is_paper(color(tab, on_bench(110, -40))) and is_paper(color(tab, on_bench(-102, 80)))
  expect is_frost(color(tab, on_bench(88, -40))) and shows_near(tab, 105, -40, is_dark)
  expect color(tab, (4, 300)).r < 90

  look_away(tab)
  press(tab, 84, 0, 1s)
  wait(4s)
  look(tab)
  expect is_paper(color(tab, on_bench(92, -40))) and is_ruby(color(tab, on_bench(110, -40)))
}

test "without WebGPU, the page says so" {
  expect open_tab("/").is_visible("This page needs WebGPU.")
}

// The window's middle is at (664, 253), and a millimeter in it is 0.62 pixels.
fn in_window(x: F64, y: F64) -> (F64, F64) { (664 + x * 0.618, 252.7 + y * 0.618) }

fn cut(tab: BrowserTab, from: (F64, F64), to: (F64, F64)) {
  score(tab, [from, to])
  press(tab, (from.0 + to.0) / 2, (from.1 + to.1) / 2, 1200ms)
  wait(5s)
}

// Clouds dim the window as time passes, so this goes by hue more than by brightness.
fn is_amber(seen: TestColor) -> Bool { seen.r > seen.b + 110 and seen.r > seen.g > seen.b + 70 }

// Looks along the floor, where the scraps are heaped.
fn amber_in_heap(tab: BrowserTab) -> Int {
  List.filled_by(12, k => color(tab, (665 + F64(k) * 10, 568))).count(seen => seen.r > seen.b + 70)
}

fn brightness(seen: TestColor) -> Int { seen.r + seen.g + seen.b }

test "a piece that fits is set in the window, lights the floor, and leaves its scraps in the heap" {
  set_time_limit(16m)
  tab = open_workshop()
  point(tab, in_window(0, 180))
  tab.pointer_down()
  tab.pointer_up()
  wait(4s)
  cut(tab, (-120, 41), (120, 41))
  cut(tab, (-120, -39), (120, -39))
  look(tab)
  expect is_amber(color(tab, on_bench(0, 0))) and brightness(color(tab, in_window(0, 180))) < 200
  floor_before = color(tab, (650, 455))

  expect amber_in_heap(tab) == 0

  // The two long strips are split into parts that are too small for the shelf.
  look_away(tab)
  for y in [71.0, 60.0, -71.0, -59.0] { cut(tab, (-120, y), (120, y)) }
  cut(tab, (-53, -90), (-72, 90))
  score(tab, [(53, -90), (72, 90)])
  press(tab, 62, 0, 1200ms)

  // Halfway through its flight, the piece has crossed the light box.
  expect becomes_true(6s, () => tab.is_visible("11 of 23 panes"))
  wait(400ms)
  look(tab)
  expect not is_amber(color(tab, in_window(0, 180))) and is_amber(color(tab, on_bench(100, 0)))
  expect is_paper(color(tab, on_bench(0, 0)))

  look_away(tab)
  wait(2s)
  look(tab)
  expect is_amber(color(tab, in_window(0, 180)))
    and brightness(color(tab, in_window(-70, 80))) < 250
  expect color(tab, (650, 455)).r > floor_before.r + 60
  expect amber_in_heap(tab) >= 3

  // The window and the heap are still there on a new GPU.
  look_away(tab)
  tab.lose_gpu(1s)
  wait(3s)
  look(tab)
  expect is_amber(color(tab, in_window(0, 180)))
}

// A thin line may fall between pixels, so this tries a few around the place.
fn shows_near(tab: BrowserTab, x: F64, y: F64, is_it: fn(TestColor) -> Bool) -> Bool {
  (left, top) = on_bench(x, y)
  [(0.0, 0.0), (1.0, 0.0), (-1.0, 0.0), (0.0, 1.0), (0.0, -1.0)].any(
    ((right, down)) => is_it(color(tab, (left + right, top + down)))
  )
}

// For a thing whose exact place depends on a dash, a band or a pulse.
fn shows_along(
  tab: BrowserTab,
  from: (F64, F64),
  to: (F64, F64),
  is_it: fn(TestColor) -> Bool,
) -> Bool {
  List.filled_by(13, k => F64(k) / 12).any(share => {
    is_it(color(tab, on_bench(from.0 + (to.0 - from.0) * share, from.1 + (to.1 - from.1) * share)))
  })
}

fn is_dark(seen: TestColor) -> Bool { seen.r < 130 and seen.g < 90 and seen.b < 90 }

fn is_yellow(seen: TestColor) -> Bool { seen.r > 220 and seen.g > 170 and seen.b < 130 }

test "a stalled crack shows as far as it has run, with its stress and the pulls on its tip" {
  set_time_limit(8m)
  tab = open_workshop()
  score(tab, [(-120, 63), (120, 63)])
  press(tab, 0, 60, 0s)
  wait(2s)

  // She has begun to press again, and the ring around her thumb has filled by a third.
  point(tab, on_bench(60, -40))
  tab.pointer_down()
  wait(200ms)
  look(tab)
  expect shows_near(tab, 30, 63, is_dark) and shows_near(tab, -30, 63, is_dark)
  expect shows_near(tab, 85, 63, is_frost) and not shows_near(tab, 85, 63, is_dark)
  expect shows_near(tab, 60, 63, is_yellow) and shows_near(tab, -60, 63, is_yellow)
  expect shows_near(tab, 45, 68, seen => seen.b > 200 and seen.r < 170)
  expect shows_along(tab, (45, 52), (45, 59), seen => not is_ruby(seen))
  expect not shows_along(tab, (-22, 52), (-22, 59), seen => not is_ruby(seen))
  expect shows_near(tab, 75, -40, seen => seen.g > 200) and shows_near(tab, 45, -40, is_dark)
}

test "the pattern shows what's still to cut, what's right and what's lost" {
  set_time_limit(8m)
  tab = open_workshop()
  look(tab)
  expect shows_along(tab, (-70.5, -50), (-70.5, -44), is_dark)
    and shows_near(tab, 70.5, 31.5, is_dark)

  look_away(tab)
  cut(tab, (71, -90), (71, 90))
  cut(tab, (-64, -90), (-64, 90))
  look(tab)
  expect shows_near(tab, 70.5, 31.5, seen => seen.g > 200 and seen.r < 170)
  expect shows_near(tab, -70.5, -48, seen => seen.r > 200 and seen.g < 100)
}

test "a sharp bend is yellow as the cutter leaves it, and is ringed once the crack runs away" {
  set_time_limit(8m)
  tab = open_workshop()
  point(tab, on_bench(-120, 20))
  tab.pointer_down()
  point(tab, on_bench(-80, 20))
  point(tab, on_bench(-80, -20))
  look(tab)
  expect shows_near(tab, -95, 20, is_frost) and shows_along(tab, (-80, 20), (-85, 15), is_yellow)

  // The cutter's dark handle lies across the glass.
  expect is_dark(color(tab, on_bench(-57, 18)))

  look_away(tab)
  tab.pointer_up()
  press(tab, -100, 22, 1200ms)
  wait(5s)
  look(tab)
  expect shows_along(tab, (-90, 11), (-90, 17), is_yellow)
}

test "two strokes break as one, and a sharp turn between two is yellow" {
  set_time_limit(8m)
  tab = open_workshop()
  score(tab, [(80, -90), (80, -10)])
  score(tab, [(80, -20), (80, 90)])
  score(tab, [(-90, -90), (-90, 0)])
  score(tab, [(-90, -2), (-70, 90)])
  look(tab)
  expect words(tab)[0] == "Where it's yellow, the score bends more than this glass allows."
  expect shows_near(tab, -90, -1, is_yellow) and not shows_near(tab, -90, -20, is_yellow)
  expect not shows_along(tab, (80, -25), (80, -5), is_yellow)

  look_away(tab)
  press(tab, 76, -50, 1200ms)
  wait(5s)
  expect words(tab)[0] == "A clean break."
}

test "the wheel shows no score while a crack is open, and she's told why" {
  set_time_limit(8m)
  tab = open_workshop()
  score(tab, [(-120, 63), (120, 63)])
  press(tab, -100, 60, 1200ms)
  point(tab, on_bench(88, -90))
  tab.pointer_down()
  point(tab, on_bench(88, 0))
  look(tab)
  expect is_ruby(color(tab, on_bench(88, -40)))

  look_away(tab)
  tab.pointer_up()
  wait(200ms)
  expect words(tab)[0] == "There's a crack open in the glass."
}

test "left alone, the apprentice cuts the sheet" {
  set_time_limit(8m)
  tab = open_and_watch()
  wait(9s)
  look(tab)
  expect is_ruby(color(tab, on_bench(0, 0))) and is_ruby(color(tab, on_bench(-107, 20)))
  expect shows_along(tab, (-55, 15), (-55, 40), is_paper)
}

fn words(tab: BrowserTab) -> List<Text> { tab.texts(css(".words p")) }

fn ledger(tab: BrowserTab) -> Text { tab.texts(css(".ledger")).join("") }

test "the words follow a piece from its first score into the window" {
  set_time_limit(8m)
  tab = open_workshop()
  expect ledger(tab) == "Sheet 1: 315 on the bench + 0 in scraps = 315 cm²"
  expect tab.texts(css(".caption p")) == ["Tulip 10 of 23 panes"]

  // A strip of 6 by 150 mm is too small to keep.
  score(tab, [(99, -90), (99, 90)])
  expect words(tab) == ["Now press beside the score.", "Hold longer to press harder."]
  press(tab, 95, 0, 0s)
  wait(400ms)
  expect words(tab)
    == ["The crack is running.", "It weighs the groove against going straight and a near edge."]
  wait(2s)
  expect words(tab)[0] == "The crack has stopped short."
  press(tab, 95, 0, 0s)
  wait(2s)
  expect words(tab) == ["A clean break.", "The glass still stands 91 mm proud of the pattern."]
  expect ledger(tab) == "Sheet 1: 306 on the bench + 9 in scraps = 315 cm²"

  cut(tab, (0, -90), (0, 90))
  expect words(tab)[1].starts_with("The piece is too small")

  // Half a sheet has room for the petal, if that's turned.
  click_and_wait(tab, "Hint")
  expect words(tab)
    == ["The pattern is laid out.", "The glass still stands 59 mm proud of the pattern."]
  tab.click("New sheet")
  wait(2s)
  expect ledger(tab) == "Sheet 2: 315 on the bench + 0 in scraps = 315 cm²"

  tab.press("w")
  expect becomes_true(1m, () => words(tab)[0] == "Into the window it goes: a fair fit.")
  expect tab.texts(css(".caption p")) == ["Tulip 11 of 23 panes"]
}

test "a drag that misses the glass and a press that misses a score each say so" {
  set_time_limit(8m)
  tab = open_workshop()
  score(tab, [(-120, -90), (120, -90)])
  expect words(tab) == ["That left no score.", "Drag right across the glass."]

  press(tab, 0, 0, 0s)
  wait(200ms)
  expect words(tab) == [
    "There's no score near there to press.",
    "Press on the same piece as a score, or drag to make one.",
  ]
  expect tab.is_disabled("Take back")
}

// She goes clockwise around a circle of radius 60, from one angle to another in degrees.
fn score_around(tab: BrowserTab, from: F32, to: F32) {
  places = arc(vec2(0, 0), 60, from, to).chunks(8).map(few => few[0])
  score(tab, places.map(place => (F64(place.x), F64(place.y))))
}

test "the wheel lifts before it has gone around a circle" {
  set_time_limit(8m)
  tab = open_workshop()
  score_around(tab, 0, 360)
  expect words(tab) == ["The wheel can't double back, so it lifted.", "Take one side at a time."]
}

test "a crack on a ring of strokes finds no way out, and can be taken back" {
  set_time_limit(8m)
  tab = open_workshop()
  for start in [F32(0), 120, 240] { score_around(tab, start, start + 130) }
  press(tab, 30, 50, 1200ms)
  wait(20s)
  expect words(tab) == ["The crack found no way out, and the glass held.", "Try another line."]
  expect not tab.is_disabled("Take back")
}

test "a crack that outruns its score chooses its own way" {
  set_time_limit(8m)
  tab = open_workshop()
  score(tab, [(80, -90), (80, 0)])
  press(tab, 76, -50, 1200ms)
  wait(5s)
  expect words(tab) == [
    "The score ended before the edge, so the crack chose its own way.",
    "The glass still stands 81 mm proud of the pattern.",
  ]
}

test "the page tells how the apprentice spoils a deep hollow, and then takes it in bites" {
  set_time_limit(8m)
  tab = open_and_watch()
  var headlines = Set<Text>()
  for _ in 0..120 {
    wait(1s)
    _ = headlines.add(words(tab)[0])
  }

  story: List<Text> = [
    "She's trying a deep inward curve in one go.",
    "The bend was too much, and the crack ran away.",
    "That sheet is spoiled, so she'll take another.",
    "She takes only a shallow bite out of the hollow.",
    "Just a thin crescent is left, and its near edge will help the crack to turn.",
  ]
  expect headlines.keys().filter(headline => story.has(headline)) == story
}

test "she can choose another glass and another window, and be shown where to score" {
  set_time_limit(8m)
  tab = open_workshop()
  tab.click("Next window")
  tab.click("Cobalt antique")
  wait(2s)
  expect tab.texts(css(".caption p")) == ["Sunrise 11 of 27 panes"]
  expect tab.attribute("Cobalt antique", "aria-pressed") == "true"

  tab.click("Next window")
  tab.click("Next window")
  tab.click("Cobalt antique")
  tab.click("Hint")
  wait(2s)
  look(tab)
  expect words(tab)[0] == "Score along the beads, from edge to edge."
  expect color(tab, on_bench(0, 0)).b > 180 and color(tab, on_bench(0, 0)).r < 80
  expect shows_along(tab, (-70, -70), (-70, -60), seen => seen.g > 230)
}

fn is_asking(tab: BrowserTab) -> Bool { tab.is_visible("Put this glass away?") }

fn click_and_wait(tab: BrowserTab, label: Str) {
  tab.click(label)
  wait(400ms)
}

test "another glass clears away a half-cut sheet only if she says yes" {
  set_time_limit(8m)
  tab = open_workshop()
  cut(tab, (80, -90), (80, 90))
  before = (ledger(tab), words(tab))
  expect before.0 == "Sheet 1: 315 on the bench + 0 in scraps = 315 cm²"

  click_and_wait(tab, "Ruby flashed")
  expect not is_asking(tab) and (ledger(tab), words(tab)) == before

  click_and_wait(tab, "Sky cathedral")
  expect is_asking(tab)
    and tab.has_text(css("dialog"), "all that's on the bench goes on the shelf.")
  click_and_wait(tab, "Keep cutting")
  expect not is_asking(tab) and (ledger(tab), words(tab)) == before
  expect tab.attribute("Ruby flashed", "aria-pressed") == "true"

  click_and_wait(tab, "Sky cathedral")
  click_and_wait(tab, "Put it away")
  expect not is_asking(tab) and ledger(tab).starts_with("Sheet 2:")
  expect tab.attribute("Sky cathedral", "aria-pressed") == "true"
}

test "another pane or window asks first, by pointer or by key, but New sheet doesn't" {
  set_time_limit(8m)
  tab = open_workshop()
  cut(tab, (80, -90), (80, 90))
  pane = in_window(0, 180)
  for way in ["mouse", "finger", "Next window", "p", "x"] {
    match way {
      "mouse" => {
        point(tab, pane)
        tab.pointer_down()
        wait(400ms)
        tab.pointer_up()
      }
      "finger" => {
        tab.finger_down(css("canvas"), pane.0, pane.1)
        wait(400ms)
        tab.finger_up()
      }
      "Next window" => tab.click(way)
      else => tab.press(way)
    }

    wait(400ms)
    expect (way, is_asking(tab)) == (way, true)
    tab.press("escape")
    wait(400ms)
    expect not is_asking(tab) and ledger(tab).starts_with("Sheet 1:")
  }

  // The question came up under a pointer that was still down, and the bench still hears it.
  score(tab, [(-90, -90), (-90, 90)])
  expect words(tab)[0] == "Now press beside the score."

  click_and_wait(tab, "New sheet")
  expect not is_asking(tab) and ledger(tab).starts_with("Sheet 2:")
}

// She has broken the first sheet at x = 84, on a touch screen of this size.
fn half_cut_on_phone(width: Int, height: Int) -> BrowserTab {
  tab = open_blank_tab()
  tab.add_gpu()
  tab.add_touch_screen()
  tab.resize(width, height)
  tab.set_frame_rate(20)
  tab.visit("/")
  tab.set_gpu_drawing(false)
  wait(300ms)
  for key in List.filled(42, "right") + ["s", "0"] { tab.press(key) }
  expect becomes_true(6s, () => words(tab)[0] == "A clean break.")
  tab
}

test "on a small phone on its side, the tap that raises the question doesn't answer it" {
  set_time_limit(8m)
  tab = half_cut_on_phone(667, 375)
  tab.finger_down(css("canvas"), 505, 228)
  wait(each(100ms, 1s))
  tab.finger_up()
  wait(400ms)
  expect is_asking(tab) and offcuts(tab) == []

  tab.tap("Put it away")
  wait(400ms)
  expect not is_asking(tab) and offcuts(tab) == ["284", "32"]
}

// Where her finger isn't on a pane, a key raises the question under it.
test "no touch that began before the question answers it, at any size and on either button" {
  set_time_limit(16m)
  (width, height) = each((568, 320), (740, 360), (390, 844), (1024, 768))
  tab = half_cut_on_phone(width, height)
  tab.press("p")
  wait(400ms)
  answers = ["Keep cutting", "Put it away"].map(label => tab.bounding_box(label))
  for box in answers {
    for hold in [100ms, 600ms] {
      tab.tap("Keep cutting")
      wait(200ms)
      expect not is_asking(tab)

      tab.finger_down(css("canvas"), box.x + box.width / 2, box.y + box.height / 2)
      tab.press("p")
      wait(hold)
      tab.finger_up()
      wait(200ms)
      expect is_asking(tab) and tab.is_focused("Keep cutting") and offcuts(tab) == []
    }
  }
}

test "nor does the key that raised the question, however long it's held" {
  set_time_limit(8m)
  tab = half_cut_on_phone(667, 375)
  tab.focus("Next window")
  tab.key_down("enter")
  for _ in 0..3 {
    wait(200ms)
    expect is_asking(tab)
    tab.key_repeat("enter")
  }

  tab.key_up("enter")
  tab.press("enter")
  wait(200ms)
  expect not is_asking(tab) and offcuts(tab) == []
}

test "a hint rings the place to press" {
  set_time_limit(8m)
  thumb = hint.cut_to_offer(Workshop().bench)?.thumb else panic("no plan")
  tab = open_workshop()
  tab.click("Hint")
  look(tab)
  for (right, down) in [(6.0, 0.0), (-6.0, 0.0), (0.0, 6.0), (0.0, -6.0)] {
    expect shows_near(tab, F64(thumb.x) + right, F64(thumb.y) + down, seen => seen.g > 230)
  }
}

test "a touch on the glass takes the cutter from the apprentice, and a second finger is ignored" {
  set_time_limit(8m)
  tab = open_and_watch()
  (top, bottom) = (on_bench(88, -90), on_bench(88, 90))
  tab.finger_down(css("canvas"), top.0, top.1)
  tab.finger_down(css("canvas"), 100, 300, finger: 2)
  tab.finger_move(css("canvas"), 150, 200, finger: 2)
  tab.finger_up(finger: 2)
  tab.finger_move(css("canvas"), bottom.0, bottom.1)
  tab.finger_up()
  wait(200ms)
  expect tab.is_visible("Watch") and words(tab)[0] == "Now press beside the score."
}

test "a sheet can be scored and broken, and another pane chosen, with only a keyboard" {
  set_time_limit(8m)
  tab = open_and_watch()
  for _ in 0..44 { tab.press("right") }
  look(tab)
  expect shows_along(tab, (88, -46), (88, -40), is_frost)

  look_away(tab)
  tab.press("s")
  wait(200ms)
  expect words(tab)[0] == "Now press beside the score."
  tab.press("1")
  wait(2s)
  expect words(tab)[0] == "The crack has stopped short."
  tab.press("0")
  wait(2s)
  expect words(tab)[0] == "A clean break."

  // The question begins on the answer that loses nothing.
  tab.press("p")
  wait(400ms)
  expect tab.is_focused("Keep cutting")
  tab.press("tab")
  tab.press("enter")
  wait(200ms)
  expect tab.attribute("Violet wispy", "aria-pressed") == "true"
}

test "the first piece is cut by the keys that README.md gives" {
  set_time_limit(8m)
  tab = open_and_watch()
  for _ in 0..7 { tab.press("p") }
  wait(2s)
  expect tab.attribute("Amber hammered", "aria-pressed") == "true"

  moves: List<List<(Str, Int)>> = [
    [("right", 31), ("q", 3)],
    [("left", 62), ("e", 6)],
    [("right", 31), ("e", 42), ("down", 20)],
    [("up", 40)],
  ]
  said = moves.map(keys => {
    for (key, count) in keys + [("s", 1), ("0", 1)] {
      for _ in 0..count { tab.press(key) }
    }

    wait(4s)
    words(tab).join(" ")
  })

  expect said == [
    "A clean break. The glass still stands 58 mm proud of the pattern.",
    "A clean break. The glass still stands 37 mm proud of the pattern.",
    "A clean break. The glass still stands 37 mm proud of the pattern.",
    "Into the window it goes: a fair fit. Here's a sheet for the next pane.",
  ]
  expect tab.texts(css(".caption p")) == ["Tulip 11 of 23 panes"]
}

test "the help opens and closes" {
  tab = open_tab("/")
  wait(100ms)
  tab.click("Help")
  expect tab.is_visible("How to cut glass") and tab.has_text(css("dialog"), "Take a new sheet")
  for topic in [
    "Escape to cancel",
    "Move the pattern, or finish moving it",
    "The shelf holds eight",
    "undoes the latest crack",
    "any that you opened after it are undone along with it",
    "Take the last break back",
  ] {
    expect tab.has_text(css("dialog"), topic)
  }

  tab.click("Back to the bench")
  expect not tab.is_visible("How to cut glass")
}

test "a flawed piece is set as it is, with daylight in its gap" {
  set_time_limit(8m)
  tab = open_workshop()
  point(tab, in_window(0, 180))
  tab.pointer_down()
  tab.pointer_up()
  wait(2s)
  cut(tab, (-120, 41), (120, 41))
  cut(tab, (-53, -90), (-72, 90))
  cut(tab, (53, -90), (72, 90))

  // The last cut slants 10 mm into the top left corner.
  cut(tab, (-120, -25), (120, -45))
  wait(2s)
  look(tab)
  expect words(tab)[0] == "Into the window it goes: rough, but the lead will hold it."
  expect color(tab, in_window(-50, 144)).b > 170 and is_amber(color(tab, in_window(50, 152)))

  // The lead runs along the edge as it broke, between the daylight and the glass.
  expect is_dark(color(tab, in_window(-50, 148.5))) and is_amber(color(tab, in_window(-50, 156)))
}

test "when the window is full, the light box goes off and the window's colors fall on it" {
  set_time_limit(16m)
  tab = open_and_watch()
  tab.set_frame_rate(4)
  wait(5m)
  expect becomes_true(3m, () => tab.is_visible("23 of 23 panes"))
  wait(4s)
  look(tab)
  expect words(tab)[0] == "The window is finished, flaws and all."
  expect ledger(tab).contains(": 0 on the bench + ")
    and ledger(tab).ends_with(" in the window = 315 cm²")
  expect is_ruby(color(tab, in_window(-40, -30))) and is_amber(color(tab, in_window(0, -110)))
  expect is_ruby(color(tab, on_bench(-12, -20))) and is_dark(color(tab, on_bench(-120, -90)))

  look_away(tab)
  for _ in 0..3 { tab.click("Next window") }
  wait(1s)
  expect tab.is_visible("23 of 23 panes") and tab.count(css(".ledger")) == 0
}

// A test can't listen, so this only shows that making each sound works in a real browser.
test "a pane can be cut with the sound on" {
  set_time_limit(8m)
  tab = open_and_watch()
  expect tab.attribute("Sound", "aria-pressed") == "false"
  tab.click("Sound")
  expect tab.attribute("Sound", "aria-pressed") == "true"
  expect becomes_true(1m, () => tab.is_visible("11 of 23 panes"))
}

test "the buttons are all on the screen, and clear of each other" {
  set_time_limit(8m)
  tab = open_tab("/")
  tab.set_frame_rate(5)

  // She fills the shelf with sheets that have one score each.
  for _ in 0..8 {
    tab.press("s")
    tab.press("n")
    wait(1600ms)
  }

  (width, height) = each((360, 640), (390, 800), (844, 390), (800, 600), (1280, 800))
  tab.resize(width, height)
  wait(400ms)
  expect offcuts(tab).size == 8 and tab.is_visible("Take back")
  boxes = tab.bounding_boxes(css("button"))
  for i, box in boxes {
    expect box.x >= 0 and box.x + box.width <= F64(width) and box.y + box.height <= F64(height)
    expect not boxes[..i].any(other => other.overlaps(box))
  }
}

// ## Laying out

fn break_at(tab: BrowserTab, x: F64) {
  score(tab, [(x, -90), (x, 90)])
  press(tab, x - 4, 0, 1200ms)
  wait(5s)
}

// The stripes are black and white, unlike the paper or any glass.
fn is_striped(tab: BrowserTab, x: F64, y: F64) -> Bool {
  shows_along(tab, (x, y - 3), (x, y + 3), seen => brightness(seen) < 60)
    and shows_along(tab, (x, y - 3), (x, y + 3), seen => brightness(seen) > 740)
}

// The first pattern is a petal, whose side runs straight down for a little way from its tip.
fn has_tip_at(tab: BrowserTab, x: F64) -> Bool { shows_along(tab, (x, -44), (x, -38), is_dark) }

test "laying out shows where the pattern lacks glass, and saves a spoiled piece unless she cancels" {
  set_time_limit(8m)
  tab = open_workshop()
  break_at(tab, 45)
  spoiled = words(tab)
  expect spoiled[1].starts_with("The piece is too small")

  // The pattern reaches across the gap, and onto the ruby strip beyond it.
  click_and_wait(tab, "Move pattern")
  look(tab)
  expect tab.attribute("Move pattern", "aria-pressed") == "true"
  expect is_striped(tab, 49, 30) and is_striped(tab, 58, 30) and not is_striped(tab, 35, 30)

  look_away(tab)
  point(tab, on_bench(0, 20))
  tab.pointer_down()
  point(tab, on_bench(-30, 20))
  look(tab)
  expect is_paper(color(tab, on_bench(49, 30))) and is_ruby(color(tab, on_bench(58, 30)))

  look_away(tab)
  tab.pointer_up()
  tab.press("escape")
  look(tab)
  expect words(tab) == spoiled and tab.attribute("Move pattern", "aria-pressed") == "false"
  expect has_tip_at(tab, -70.5) and not has_tip_at(tab, -100.5)

  look_away(tab)
  tab.press("m")
  for _ in 0..15 { tab.press("left") }
  tab.press("m")
  look(tab)
  expect words(tab)[0] == "The pattern is laid out." and words(tab)[1].contains("mm proud")
  expect ledger(tab) == "Sheet 1: 315 on the bench + 0 in scraps = 315 cm²"
  expect has_tip_at(tab, -100.5) and not has_tip_at(tab, -70.5)
}

test "the handle turns the pattern, even from beyond the table's edge" {
  set_time_limit(8m)
  tab = open_workshop()
  click_and_wait(tab, "Move pattern")
  score(tab, [(0, -50), (200, 40), (200, 0)])
  click_and_wait(tab, "Move pattern")
  look(tab)

  // The petal's tip was at (-70.5, -52.5).
  expect shows_along(tab, (44, -70.5), (50, -70.5), is_dark) and not has_tip_at(tab, -70.5)
}

test "neither Move pattern nor m does anything until a stalled crack is finished" {
  set_time_limit(8m)
  tab = open_workshop()
  score(tab, [(-120, 63), (120, 63)])
  press(tab, 0, 60, 0s)
  wait(2s)
  tab.press("m")
  wait(400ms)
  expect tab.is_disabled("Move pattern") and words(tab)[0] == "The crack has stopped short."

  press(tab, 0, 60, 1200ms)
  wait(3s)
  click_and_wait(tab, "Move pattern")
  expect words(tab)[0] == "Drag the pattern, or turn it by its handle."
}

// ## The shelf

fn offcuts(tab: BrowserTab) -> List<Text> { tab.texts(css(".shelf button")) }

// The color this far across and down from the middle of an offcut, in pixels. Its label is below
// it.
fn on_offcut(tab: BrowserTab, label: Str, right: F64, down: F64) -> TestColor {
  box = tab.bounding_box(label)
  color(tab, (box.x + box.width / 2 + right, box.y + box.height / 2 - 5 + down))
}

const strip = "Ruby flashed offcut of 90 cm², from sheet 1"

test "offcuts show on the shelf in their own shape and glass, and a touch lays one on the bench" {
  set_time_limit(8m)
  tab = open_workshop()
  break_at(tab, 45)
  click_and_wait(tab, "Sky cathedral")
  wait(2s)
  score(tab, [(-120, 0), (120, 0)])
  expect offcuts(tab) == ["225", "90"]
    and ledger(tab) == "Sheet 2: 315 on the bench + 0 in scraps = 315 cm²"

  click_and_wait(tab, strip)
  wait(2s)
  look(tab)
  expect not is_asking(tab) and offcuts(tab) == ["225", "315"]
  expect ledger(tab) == "Sheet 1: 90 on the bench + 225 on the shelf + 0 in scraps = 315 cm²"
  expect words(tab)[0] == "Here's your offcut, but it doesn't cover the pattern."
  expect [(48.0, -60.0), (102.0, 60.0)].all(((x, y)) => is_ruby(color(tab, on_bench(x, y))))
  expect [(42.0, -60.0), (108.0, 60.0)].all(((x, y)) => is_paper(color(tab, on_bench(x, y))))

  // On a phone, the square piece and the wide one each fill as much of a slot as they can.
  tab.resize(390, 800)
  wait(400ms)
  (square, wide) = (
    "Ruby flashed offcut of 225 cm², from sheet 1",
    "Sky cathedral offcut of 315 cm², from sheet 2",
  )
  expect is_ruby(on_offcut(tab, square, -14, -14)) and not is_ruby(on_offcut(tab, square, -19, -14))
  expect on_offcut(tab, wide, -19, -10).b > 190 and on_offcut(tab, wide, -19, -17).b < 150
  expect on_offcut(tab, wide, -8, 0).r > on_offcut(tab, wide, -8, -6).r + 30
}

test "an offcut can be chosen by keyboard, and asks first if the glass is half-cut" {
  set_time_limit(8m)
  tab = open_workshop()
  break_at(tab, 45)
  click_and_wait(tab, "New sheet")
  wait(2s)
  break_at(tab, 81)
  before = (ledger(tab), offcuts(tab))
  tab.focus("Help")
  for key in ["tab", "tab"] { tab.press(key) }
  expect tab.is_focused(strip)
  tab.press("enter")
  wait(400ms)
  click_and_wait(tab, "Keep cutting")
  expect not is_asking(tab) and (ledger(tab), offcuts(tab)) == before

  tab.press("enter")
  wait(400ms)
  click_and_wait(tab, "Put it away")
  expect ledger(tab).starts_with("Sheet 1: 90 on the bench")
    and offcuts(tab) == ["225", "279", "36"]

  // The keys still work, though the button that had the focus has gone.
  tab.press("n")
  wait(400ms)
  expect ledger(tab).starts_with("Sheet 3:")
}

test "an offcut with an open crack waits for her press, which can't be taken back" {
  set_time_limit(8m)
  tab = open_workshop()
  score(tab, [(-120, 63), (120, 63)])
  press(tab, 0, 60, 0s)
  wait(2s)
  click_and_wait(tab, "New sheet")
  click_and_wait(tab, "Ruby flashed offcut of 315 cm², from sheet 1")
  wait(2s)
  expect words(tab) == ["There's a crack open in this offcut.", "Press again to finish it first."]
  expect ["Hint", "Move pattern", "Take back"].all(label => tab.is_disabled(label))

  press(tab, 0, 60, 1200ms)
  wait(5s)
  expect words(tab)[0] == "A clean break." and tab.is_disabled("Take back")
}

test "the question counts the pieces for the shelf and for the heap, and they go there" {
  set_time_limit(8m)
  tab = open_workshop()
  for x in [99.0, 81.0] { break_at(tab, x) }
  click_and_wait(tab, "Sky cathedral")
  expect tab.texts(css("dialog p")) == [
    "You've begun to cut a piece from it. If you go on, 1 piece goes on the shelf, and 1 on the heap.",
  ]

  click_and_wait(tab, "Put it away")
  expect offcuts(tab) == ["279"]
}

test "a piece that's cut with the pattern moved and turned fills its pane" {
  set_time_limit(8m)
  tab = open_workshop()
  point(tab, in_window(0, -220))
  tab.pointer_down()
  tab.pointer_up()
  wait(2s)
  break_at(tab, 45)
  tab.press("m")
  for key in List.filled(45, "e") + List.filled(42, "right") { tab.press(key) }
  tab.press("w")
  expect becomes_true(2m, () => tab.is_visible("11 of 23 panes"))
  wait(2s)
  look(tab)
  expect offcuts(tab).has("225")
  expect [(-32.0, -229.0), (32.0, -229.0), (0.0, -210.0)].all(
    ((x, y)) => is_amber(color(tab, in_window(x, y)))
  )
  expect not is_amber(color(tab, in_window(-12, -190)))
}

// ## Taking back

test "Take back makes the sheet whole with its score, and she can press it again" {
  set_time_limit(8m)
  tab = open_workshop()
  expect tab.is_disabled("Take back")
  break_at(tab, 45)
  spoiled = words(tab)
  look(tab)
  expect spoiled[1].starts_with("The piece is too small")
  expect is_paper(color(tab, on_bench(49, -60))) and is_ruby(color(tab, on_bench(110, -60)))

  look_away(tab)
  click_and_wait(tab, "Take back")
  look(tab)
  expect words(tab)
    == ["The break is taken back.", "Press beside the score again. Lighter taps may hold a bend."]
  expect is_ruby(color(tab, on_bench(49, -60))) and is_paper(color(tab, on_bench(110, -60)))
  expect shows_near(tab, 45, -60, is_frost) and tab.is_disabled("Take back")

  look_away(tab)
  press(tab, 41, 0, 1200ms)
  wait(5s)
  expect words(tab) == spoiled and not tab.is_disabled("Take back")
}

test "z takes the cutter from the apprentice, once there's a crack of hers to take back" {
  set_time_limit(8m)
  tab = open_and_watch()
  tab.press("z")
  wait(200ms)
  expect tab.is_visible("Let me try") and tab.is_disabled("Take back")

  expect becomes_true(20s, () => not tab.is_disabled("Take back"))
  tab.press("z")
  wait(400ms)
  expect tab.is_visible("Watch") and words(tab)[0] == "The break is taken back."
}

test "on a phone, Take back brings a sliver back from the heap, and the keys still work" {
  set_time_limit(8m)
  tab = open_workshop()
  break_at(tab, 99)
  expect ledger(tab) == "Sheet 1: 306 on the bench + 9 in scraps = 315 cm²"
  tab.resize(360, 640)
  wait(400ms)
  expect tab.bounding_box(css(".take-back svg")).width > 10
  click_and_wait(tab, "Take back")
  expect ledger(tab) == "Sheet 1: 315 on the bench + 0 in scraps = 315 cm²"

  // The button that has the focus is disabled now.
  tab.press("n")
  wait(400ms)
  expect ledger(tab).starts_with("Sheet 2:")
}

test "a hint that moves the pattern ends a runaway, so only the chip after it is taken back" {
  set_time_limit(8m)
  tab = open_workshop()
  click_and_wait(tab, "Sky cathedral")
  wait(2s)
  for key in List.filled(18, "a") + ["s", "0"] { tab.press(key) }
  wait(10s)
  expect words(tab)[0] == "The bend was too much, and the crack ran away."

  for key in ["h", "0", "z"] {
    tab.press(key)
    wait(5s)
  }

  expect ledger(tab) == "Sheet 1: 315 on the bench + 0 in scraps = 315 cm²"
  click_and_wait(tab, "New sheet")
  expect offcuts(tab).sorted() == ["156", "159"]
}

// ## Hints among other scores

test "under a gentle hint, a yellow score gets a warning, and the ring stays" {
  set_time_limit(8m)
  thumb = hint.cut_to_offer(Workshop().bench)?.thumb else panic("no plan")
  tab = open_workshop()
  click_and_wait(tab, "Hint")
  score(tab, [(-40, -90), (-40, 0), (-120, 0)])
  look(tab)
  expect words(tab) == [
    "Where it's yellow, the score bends more than this glass allows.",
    "Give it only quick taps, as light as you can, in the ring.",
  ]
  expect shows_near(tab, F64(thumb.x) + 6, F64(thumb.y), seen => seen.g > 230)
}

test "on a sheet that's scored all over, Hint says that an old score is in the way" {
  set_time_limit(8m)
  tab = open_workshop()
  for _ in 0..45 {
    for key in ["s", "e", "e"] { tab.press(key) }
  }

  click_and_wait(tab, "Hint")
  expect words(tab) == ["An old score is in the way.", "Move the pattern, or take a new sheet."]
}
