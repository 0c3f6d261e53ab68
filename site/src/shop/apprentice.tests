import ./workshop { drag }

fn work_until(
  edit shop: Workshop,
  edit her: Apprentice,
  minutes: F64,
  is_done: fn(Workshop) -> Bool,
) -> Bool {
  deadline = shop.time + minutes * 60
  while not is_done(shop) and shop.time < deadline {
    her.step(edit shop, 0.05)
    shop.step(0.05)
  }

  is_done(shop)
}

test "she spoils a sheet on her first deep hollow, and then takes it in bites" {
  var shop = Workshop(), her = Apprentice()
  expect work_until(edit shop, edit her, 2, now => now.bench.fit.verdict() == :spoiled)
  expect shop.pane == 1 and her.is_rash and shop.news is :ended(:broke(:ran_away, _))
  expect work_until(edit shop, edit her, 2, now => now.panel().glazed[1] is not none)
  expect shop.sheets_taken == 4
}

test "she finishes every window, and then rests" {
  set_time_limit(2m)
  var shop = Workshop(), her = Apprentice()
  expect work_until(
    edit shop,
    edit her,
    60,
    now => now.panels.all(panel => panel.empty_pane_from(0) is none),
  )
  expect not work_until(edit shop, edit her, 1, now => now.window != 2 or not now.is_bench_bare())
}

test "she takes over a crack that someone has left stalled" {
  var shop = Workshop(), her = Apprentice()
  drag(edit shop, [vec2(-120, 66), vec2(120, 66)])
  workshop.press(edit shop, vec2(0, 62), 0)
  expect work_until(edit shop, edit her, 1, now => now.bench.sheet.pieces.size == 2)
  expect work_until(edit shop, edit her, 1, now => now.panel().glazed[0] is not none)
  expect shop.sheets_taken == 2
}
