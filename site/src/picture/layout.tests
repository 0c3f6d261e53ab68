test "a placement can be undone" {
  placement = Placement(vec2(100, 50), 2).within(vec2(10, 0), F32(90).to_radians())
  expect (placement.to_screen(vec2(5, 0)) - vec2(120, 60)).length() < 0.01
  expect (placement.from_screen(vec2(120, 60)) - vec2(5, 0)).length() < 0.01
}

test "the light box is on the table and the window is beyond it, on any screen" {
  size = each(vec2(1280, 800), vec2(2560, 1080), vec2(844, 390), vec2(390, 800), vec2(800, 800))
  layout = Layout(size)
  (low, high) =
    (layout.bench.to_screen(bench.half_size * -1), layout.bench.to_screen(bench.half_size))
  expect low.x > 0 and low.y > max(layout.table_top, 0)
  expect high.x < min(layout.table_right, size.x) and high.y < size.y

  (left, right) =
    (layout.window.to_screen(vec2(-180, -240)), layout.window.to_screen(vec2(180, 220)))
  expect left.y > 0 and right.x < size.x and right.y < layout.floor_top
  expect left.x > layout.table_right or right.y < layout.table_top

  // The shelf hides neither of them, and its slots are large enough to touch.
  (row, shelf_top) = (layout.shelf, layout.shelf.top_left.y)
  expect shelf_top > right.y and (row.top_left.x > high.x or shelf_top + row.slot_size.y < low.y)
  expect min(row.slot_size.x, row.slot_size.y) >= 32 and row.middle_of(7).x + 16 < size.x
}

test "a piece lies on its pane as it lay on the pattern" {
  pose = Pose { middle: vec2(76, 10), degrees: 90 }
  (pane, on_pattern, on_sheet) = (Placement(vec2(100, 50), 2, 0.3), vec2(40, 5), vec2(71, 50))
  expect (pose.place(on_pattern) - on_sheet).length() < 0.01
  expect (pane.of_sheet(pose).to_screen(on_sheet) - pane.to_screen(on_pattern)).length() < 0.01
  expect (pane.of_pattern(pose).to_screen(on_pattern) - pane.to_screen(on_sheet)).length() < 0.01
}
