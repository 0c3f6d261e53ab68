// Lines, dots and rings, from which every thin thing in the picture is made.
import math { tau }
import shading { Quad, Rgba, Vec2, direction, saturate, smoothstep }
import ./layout { Placement }

// `width` and `blur` are in millimeters. The pieces of a long line have flat ends, or they'd be
// darker where they overlap.
pub data Pen { color: Rgba, width: F32, blur: F32 = 0, is_round: Bool = false }

// This is in pixels.
pub data Line { from: Vec2, to: Vec2, pen: Pen }

// Collects lines, to be drawn at once. Each is given in the millimeters of `placement`.
pub type Ink { pub placement: Placement, pub readonly lines: List<Line> = [] }

pub fn Ink.new(placement: Placement) -> Ink { Ink { placement } }

pub fn Ink.line(edit self, from: Vec2, to: Vec2, pen: Pen) {
  scale = @placement.scale()
  @lines.push(Line {
    from: @placement.to_screen(from),
    to: @placement.to_screen(to),
    pen: Pen { ..pen, width: pen.width * scale, blur: pen.blur * scale },
  })
}

pub fn Ink.dot(edit self, at: Vec2, pen: Pen) {
  @line(at, at + 0.001, Pen { ..pen, is_round: true })
}

pub fn Ink.along(edit self, places: [Vec2], pen: Pen) {
  for i in 1..places.size { @line(places[i - 1], places[i], pen) }
}

pub fn Ink.around(edit self, corners: [Vec2], pen: Pen) {
  for i, corner in corners { @line(corner, corners[(i + 1) % corners.size], pen) }
}

// Draws this `share` of a circle, clockwise from its top.
pub fn Ink.ring(edit self, center: Vec2, radius: F32, pen: Pen, share: F32 = 1) {
  for k in 0..40 {
    (from, to) = (F32(k) / 40 * share - 0.25, F32(k + 1) / 40 * share - 0.25)
    @line(center + direction(from * tau) * radius, center + direction(to * tau) * radius, pen)
  }
}

pub fn Line.quad(self, pixel_size: F32) -> Quad {
  Quad.stroke(@from, @to, @pen.width / 2 + @pen.blur + pixel_size)
}

pub fn Line.color_at(self, place: Vec2, pixel_size: F32) -> Rgba? {
  (span, offset) = (@to - @from, place - @from)
  along = offset.dot(span) / max(span.length_squared(), 1e-9)
  if not @pen.is_round and (along < 0 or along >= 1) { return none }

  // A line that's thinner than a pixel is drawn a pixel wide, and fainter.
  distance = (offset - span * saturate(along)).length()
  (radius, fade) = (max(@pen.width, pixel_size) / 2, @pen.blur + pixel_size * 0.7)
  cover = smoothstep(radius + fade, radius - fade, distance) * saturate(@pen.width / pixel_size)
  @pen.color.rgb().with_alpha(@pen.color.a * cover)
}
