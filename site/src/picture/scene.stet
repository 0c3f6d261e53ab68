// Puts the picture together, from back to front.
import browser
import graphics { Frame, RenderPass }
import shading { Camera2d, Rgb, Vec2, black, smoothstep, transparent }
import ../shop/workshop { Workshop }
import ./glasswork { Faces }
import ./ink { Ink, Pen }
import ./layout { Layout }
import ./table

pub fn draw(canvas: HTMLCanvasElement, shop: Workshop, layout: Layout) {
  frame = Frame.new(canvas)
  pixel_size = layout.size.y / F32(frame.height)
  frame.render_to_screen(black, (edit pass) => {
    pass.camera = Camera2d { top_left: Vec2.zero(), size: layout.size }
    pass.fill(pixel => table.color_at(layout, pixel.position_2d()))
    draw_bench(edit pass, shop, layout, pixel_size)
  })
}

fn draw_bench(edit pass: RenderPass, shop: Workshop, layout: Layout, pixel_size: F32) {
  var faces = Faces(), ink = Ink(layout.bench)
  for piece in shop.bench.pieces {
    ink.placement = layout.bench.within(piece.shown)
    faces.add(piece.shard, ink.placement)
    glasswork.add_edges(edit ink, piece.shard)
    for score in piece.shard.scores {
      glasswork.add_score(edit ink, score, piece.shard.glass.allows)
    }
  }

  faces.draw(edit pass)
  ink.draw(edit pass, pixel_size)
}
