// Puts the picture together, from back to front.
import browser
import graphics { Frame, RenderPass, Texture }
import shading { Camera2d, Rgb, Vec2, black, mix, rgb, smoothstep, transparent, white }
import ../shop/studio { Studio }
import ../shop/workshop { Workshop }
import ./daylight { Daylight }
import ./flight
import ./glasswork { Faces }
import ./glazing { Glazing }
import ./heap { ScrapHeap }
import ./ink { Ink, Pen }
import ./layer { Layer }
import ./layout { Layout }
import ./room
import ./shelving { Shelving }
import ./table
import ./tabletop

// What's kept on the GPU between frames.
pub type Scene { glazing: Glazing, heap: ScrapHeap, shelving: Shelving }

pub fn Scene.new(shop: Workshop) -> Scene {
  Scene {
    glazing: Glazing(shop.panel(), shop.window, landed_by(shop)),
    heap: ScrapHeap(),
    shelving: Shelving(),
  }
}

// Whatever had left the bench by this time has finished its flight.
fn landed_by(shop: Workshop) -> F64 { shop.time - flight.seconds }

fn landed_count(shop: Workshop) -> Int {
  shop.scraps.count(scrap => scrap.since <= landed_by(shop))
}

fn shelved_count(shop: Workshop) -> Int {
  shop.shelf.count(offcut => offcut.since <= landed_by(shop))
}

pub fn Scene.draw(edit self, canvas: HTMLCanvasElement, studio: Studio, layout: Layout) {
  shop = studio.shop
  @glazing.refresh(shop.panel(), shop.window, landed_by(shop))
  @heap.refresh(shop.scraps[..landed_count(shop)])
  @shelving.refresh(shop.shelf[..shelved_count(shop)])
  var frame = Frame.new(canvas)
  (day, pixel_size) = (Daylight(shop.time), layout.size.y / F32(frame.height))
  lamp = smoothstep(0, 1, shop.lamp)
  camera = Camera2d { top_left: Vec2.zero(), size: layout.size }
  panel = @glazing.render(edit frame, layout.window.scale() / pixel_size)
  glow = frame.render_to_texture(320, 200, transparent, (edit pass) => {
    pass.camera = camera
    pass.fill(pixel => room.glow_at(layout, day, panel, pixel.position_2d()))
  })

  frame.render_to_screen(black, (edit pass) => {
    pass.camera = camera
    pass.fill(
      pixel => backdrop(layout, day, panel, glow.sample(pixel.uv).rgb(), lamp, pixel.position_2d())
    )
    @heap.draw(edit pass, layout.heap, pixel_size)
    @shelving.draw(edit pass, shop.shelf, layout, pixel_size)
    draw_chosen_pane(edit pass, shop, layout, pixel_size)
    tabletop.draw(edit pass, studio, layout, pixel_size)
    draw_flights(edit pass, shop, layout, pixel_size)
    tabletop.draw_hand(edit pass, shop, layout, pixel_size)
  })
}

// The table, or the room beyond it, which is in shadow near the table's edge.
fn backdrop(
  layout: Layout,
  day: Daylight,
  panel: Texture,
  glow: Rgb,
  lamp: F32,
  pixel: Vec2,
) -> Rgb {
  off_table = table.distance_off(layout, pixel)
  if off_table < 0 {
    light = room.light_on_table(layout, day, panel, pixel).mix(white, lamp)
    return table.color_at(layout, pixel) * light + glow * 0.25
  }

  shade = mix(0.2, 1, smoothstep(0, 22 * layout.window.scale(), off_table))
  room.color_at(layout, day, panel, glow, pixel) * shade
}

// Outlines the pane that's being cut.
fn draw_chosen_pane(edit pass: RenderPass, shop: Workshop, layout: Layout, pixel_size: F32) {
  if shop.is_bench_bare() { return }
  var ink = Ink(layout.window)
  pulse = 0.75 + F32((shop.time * 3).sin()) * 0.25
  pen = Pen { color: rgb(1, 0.75, 0.3).with_alpha(pulse), width: 2.4 }
  ink.around(shop.panel().panes[shop.pane].outline.corners(), pen)
  Layer(Faces(), ink).draw_lines(edit pass, pixel_size)
}

fn draw_flights(edit pass: RenderPass, shop: Workshop, layout: Layout, pixel_size: F32) {
  var faces = Faces(), ink = Ink(layout.bench)
  for scrap in shop.scraps[landed_count(shop)..] {
    ink.placement = flight.to_heap(scrap, shop, layout)
    faces.add(
      scrap.shard,
      ink.placement,
      mix(1, flight.heap_light, flight.tossed(shop.time - scrap.since)),
    )
    glasswork.add_edges(edit ink, scrap.shard)
  }

  for slot in shelved_count(shop)..shop.shelf.size {
    ink.placement = flight.to_shelf(shop.shelf[slot], slot, shop.time, layout)
    faces.add(shop.shelf[slot].piece.shard, ink.placement)
    glasswork.add_edges(edit ink, shop.shelf[slot].piece.shard)
  }

  for i, glazed in shop.panel().glazed {
    piece = glazed else continue
    if piece.since <= landed_by(shop) { continue }
    ink.placement = flight.to_window(piece, shop.panel().panes[i], shop.time, layout)
    faces.add(piece.shard, ink.placement, 1.15)
    glasswork.add_edges(edit ink, piece.shard)
  }

  Layer(faces, ink).draw(edit pass, pixel_size)
}
