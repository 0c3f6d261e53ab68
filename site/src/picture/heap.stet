// The heap of scraps on the floor. It changes seldom, so it's kept as a picture.
import gpu
import graphics { RenderPass, Texture }
import shading { Camera2d, Quad, Vec2, transparent, vec2 }
import ../shop/workshop { Scrap }
import ./flight
import ./glasswork { Faces }
import ./ink { Ink }
import ./layout { Placement }

// The picture has a pixel for each millimeter.
const width = 660
const height = 380
const size = vec2(F32(width), F32(height))

pub fn paint(scraps: [Scrap]) -> Texture {
  graphics.create_texture_by_drawing(width, height, transparent, (edit pass) => {
    pass.camera = Camera2d { top_left: size / -2, size }
    for scrap in scraps {
      var faces = Faces(), ink = Ink(flight.on_heap(scrap, Placement(Vec2.zero(), 1)))
      faces.add(scrap.shard, ink.placement, flight.heap_light, opacity: 0.78)
      glasswork.add_edges(edit ink, scrap.shard, light: 0.9, thickness: 2.2)
      faces.draw(edit pass)
      ink.draw(edit pass, 1)
    }
  })
}

pub fn draw(edit pass: RenderPass, picture: Texture, placement: Placement) {
  pass.draw_quads(
    gpu.Buffer.of([placement]),
    :premultiplied,
    place => Quad.rectangle(place.origin, size * place.scale(), 0),
    (pixel, _) => pixel.sample(picture, pixel.uv),
  )
}
