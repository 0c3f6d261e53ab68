// Glass, with lines over it, that has been sent to the GPU. What changes seldom is kept as a Layer,
// so that it's cheap to draw again.
import gpu
import graphics { RenderPass }
import shading { Camera2d }
import ./glasswork { Faces, Facet }
import ./ink { Ink, Line }
import ./layout { Placement }

pub type Layer { facets: gpu.Buffer<Facet>, lines: gpu.Buffer<Line> }

pub fn Layer.new(faces: Faces, ink: Ink) -> Layer {
  Layer { facets: gpu.Buffer.of(faces.facets), lines: gpu.Buffer.of(ink.lines) }
}

// `pixel_size` is the size of one of the picture's own pixels, in its camera's units.
pub fn Layer.draw(self, edit pass: RenderPass, pixel_size: F32) {
  @draw_faces(edit pass)
  @draw_lines(edit pass, pixel_size)
}

// Draws a layer that's in millimeters of its own. The placement can't turn it.
pub fn Layer.draw_at(self, edit pass: RenderPass, placement: Placement, pixel_size: F32) {
  screen = copy pass.camera
  pass.camera = Camera2d {
    top_left: placement.from_screen(screen.top_left),
    size: screen.size / placement.scale(),
  }

  @draw(edit pass, pixel_size / placement.scale())
  pass.camera = screen
}

pub fn Layer.draw_faces(self, edit pass: RenderPass) {
  camera = pass.camera
  pass.draw(
    :triangles,
    3,
    @facets.size,
    :alpha,
    (corner, number) => {
      facet = @facets.items()[number]
      place = if corner == 0 { facet.a } else if corner == 1 { facet.b } else { facet.c }
      (camera.project(facet.placement.to_screen(place)), place)
    },
    (_, place, number) => @facets.items()[number].color_at(place),
  )
}

pub fn Layer.draw_lines(self, edit pass: RenderPass, pixel_size: F32) {
  pass.draw_quads(
    @lines,
    :alpha,
    line => line.quad(pixel_size),
    (pixel, line) => line.color_at(pixel.position_2d(), pixel_size),
  )
}
