import ./edge { Point }

fn straight_down(x: F32) -> List<Edge> {
  [Edge { from: Point.near(vec2(x, -75)), to: Point.near(vec2(x, 75)) }]
}

fn areas(sheet: Sheet) -> List<Int> {
  tally = sheet.tally()
  [tally.bench, tally.scrap, tally.window]
}

test "a new sheet lies whole on the bench" { expect areas(Sheet(:ruby, 1)) == [315, 0, 0] }

test "a new sheet is a rectangle of 210 by 150 mm" {
  edges = Sheet(:ruby, 1).pieces[0].outline.edges
  expect edges.all(side => max(side.from.x.abs() - 10_500, side.from.y.abs() - 7_500) == 0)
  expect edges.count(side => side.from.x.abs() == 10_500 and side.from.y.abs() == 7_500) == 4
}

test "each part of a sheet is counted where it went" {
  var sheet = Sheet(:ruby, 1)
  expect sheet.split(0, straight_down(45))
  expect sheet.split(0, straight_down(-75))
  sheet.move(1, :scrap)
  sheet.move(2, :window)
  expect areas(sheet) == [45, 90, 180]
}

test "a path across one piece can't split another" {
  var sheet = Sheet(:ruby, 1)
  expect sheet.split(0, straight_down(45))
  expect not sheet.split(1, straight_down(-75))
}
