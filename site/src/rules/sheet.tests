import ./score { traced }

// A crack that has opened in the first piece, and has yet to be pressed.
fn straight_down(sheet: Sheet, x: F32) -> Crack {
  outline = sheet.pieces[0].outline
  [score] = traced([vec2(x, -90), vec2(x, 90)]).on(outline) else panic("not one score")
  Crack.open(outline, sheet.glass, sheet.seed, score, 50) else panic("no crack")
}

fn cut_down(edit sheet: Sheet, x: F32) -> Bool {
  var crack = straight_down(sheet, x)
  crack.run_out(5)
  sheet.split(0, crack)
}

fn areas(sheet: Sheet) -> List<Int> {
  tally = sheet.tally()
  [tally.bench, tally.shelf, tally.scrap, tally.window]
}

test "a new sheet lies whole on the bench" { expect areas(Sheet(:ruby, 1)) == [315, 0, 0, 0] }

test "a new sheet is a rectangle of 210 by 150 mm" {
  edges = Sheet(:ruby, 1).pieces[0].outline.edges
  expect edges.all(side => max(side.from.x.abs() - 10_500, side.from.y.abs() - 7_500) == 0)
  expect edges.count(side => side.from.x.abs() == 10_500 and side.from.y.abs() == 7_500) == 4
}

test "each part of a sheet is counted where it went" {
  var sheet = Sheet(:ruby, 1)
  expect cut_down(edit sheet, 45)
  expect cut_down(edit sheet, -75)
  sheet.move(1, :scrap)
  sheet.move(2, :window)
  expect areas(sheet) == [45, 0, 90, 180]
  sheet.move(0, :shelf)
  expect areas(sheet) == [0, 45, 90, 180]
}

test "a crack that hasn't come through divides nothing" {
  var sheet = Sheet(:ruby, 1), crack = straight_down(sheet, 45)
  crack.press(1)
  for _ in 0..100 { crack.step() }
  expect crack.progress() == :stalled and not sheet.split(0, crack)
}
