// Puts the picture together, from back to front.
import browser
import graphics { Frame, RenderPass, Texture }
import shading { Camera2d, Vec2, black, mix, rgb, smoothstep, transparent }
import ../shop/studio { Hint }
import ../shop/workshop { Workshop }
import ./daylight { Daylight }
import ./flight
import ./glasswork { Faces }
import ./glazing
import ./heap
import ./ink { Ink, Pen }
import ./layout { Layout }
import ./room
import ./table
import ./tabletop

// The pictures that are kept between frames, with what each was painted from.
pub type Scene { panel: Texture, panel_key: (Int, List<F64>), heap: Texture, heap_key: Int }

pub fn Scene.new(shop: Workshop) -> Scene {
  Scene {
    panel: glazing.paint(shop.panel(), shop.time - flight.seconds),
    panel_key: panel_key(shop),
    heap: heap.paint(shop.scraps[..landed_count(shop)]),
    heap_key: heap_key(shop),
  }
}

fn has_landed(shop: Workshop, since: F64) -> Bool { since <= shop.time - flight.seconds }

fn landed_count(shop: Workshop) -> Int { shop.scraps.count(scrap => has_landed(shop, scrap.since)) }

fn panel_key(shop: Workshop) -> (Int, List<F64>) {
  times = shop.panel().glazed.filter_map(piece => piece?.since)
  (shop.window, times.filter(since => has_landed(shop, since)))
}

fn heap_key(shop: Workshop) -> Int { shop.scraps[..landed_count(shop)].last()?.number else 0 }

fn Scene.refresh(edit self, shop: Workshop) {
  if @panel_key != panel_key(shop) {
    (@panel, @panel_key) =
      (glazing.paint(shop.panel(), shop.time - flight.seconds), panel_key(shop))
  }

  if @heap_key != heap_key(shop) {
    (@heap, @heap_key) = (heap.paint(shop.scraps[..landed_count(shop)]), heap_key(shop))
  }
}

pub fn Scene.draw(
  edit self,
  canvas: HTMLCanvasElement,
  shop: Workshop,
  hint: Hint,
  layout: Layout,
) {
  @refresh(shop)
  var frame = Frame.new(canvas)
  (day, pixel_size) = (Daylight(shop.time), layout.size.y / F32(frame.height))
  camera = Camera2d { top_left: Vec2.zero(), size: layout.size }
  glow = frame.render_to_texture(320, 200, transparent, (edit pass) => {
    pass.camera = camera
    pass.fill(pixel => room.glow_at(layout, day, @panel, pixel.position_2d()))
  })

  frame.render_to_screen(black, (edit pass) => {
    pass.camera = camera
    pass.fill(pixel => {
      (at, air) = (pixel.position_2d(), glow.sample(pixel.uv).rgb())
      off_table = table.distance_off(layout, at)
      if off_table < 0 { return table.color_at(layout, at) + air * 0.25 }
      room.color_at(layout, day, @panel, air, at)
        * mix(0.2, 1, smoothstep(0, 22 * layout.window.scale(), off_table))
    })

    heap.draw(edit pass, @heap, layout.heap)
    draw_chosen_pane(edit pass, shop, layout, pixel_size)
    tabletop.draw(edit pass, shop, hint, layout, pixel_size)
    draw_flights(edit pass, shop, layout, pixel_size)
    tabletop.draw_hand(edit pass, shop, layout, pixel_size)
  })
}

// Outlines the pane that's being cut.
fn draw_chosen_pane(edit pass: RenderPass, shop: Workshop, layout: Layout, pixel_size: F32) {
  if shop.is_bench_bare() { return }
  var ink = Ink(layout.window)
  pulse = 0.75 + F32((shop.time * 3).sin()) * 0.25
  pen = Pen { color: rgb(1, 0.75, 0.3).with_alpha(pulse), width: 2.4 }
  ink.around(shop.panel().panes[shop.pane].outline.corners(), pen)
  ink.draw(edit pass, pixel_size)
}

fn draw_flights(edit pass: RenderPass, shop: Workshop, layout: Layout, pixel_size: F32) {
  var faces = Faces(), ink = Ink(layout.bench)
  for scrap in shop.scraps[landed_count(shop)..] {
    ink.placement = flight.to_heap(scrap, shop.time, layout)
    faces.add(
      scrap.shard,
      ink.placement,
      mix(1, flight.heap_light, flight.tossed(scrap, shop.time)),
    )
    glasswork.add_edges(edit ink, scrap.shard)
  }

  for i, glazed in shop.panel().glazed {
    piece = glazed else continue
    if has_landed(shop, piece.since) { continue }
    ink.placement = flight.to_window(piece, shop.panel().panes[i], shop.time, layout)
    faces.add(piece.shard, ink.placement, 1.15)
    glasswork.add_edges(edit ink, piece.shard)
  }

  faces.draw(edit pass)
  ink.draw(edit pass, pixel_size)
}
