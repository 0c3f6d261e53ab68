import ../shop/workshop { drag }

test "a new sheet can be scored only when it's seen in its place, and always once it has stopped" {
  layout = Layout(each(vec2(390, 800), vec2(1280, 800), vec2(2560, 1080)))
  var shop = Workshop()
  shop.take_sheet(:sky)
  for _ in 0..120 {
    var trial = copy shop
    drag(edit trial, [vec2(0, -90), vec2(0, 90)])
    distance = layout.bench.from_screen(sheet_placement(shop, layout).origin).length()
    expect if trial.bench.is_untouched() { distance > 0.5 } else { distance < 4 }
    shop.step(1.0 / 60)
  }
}
