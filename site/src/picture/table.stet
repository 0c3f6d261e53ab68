// The worktable and its light box.
import shading { Rgb, Vec2, abs, exp, floor, fract, mix, noise, random, rgb, smoothstep, vec2 }
import ../shop/bench
import ./layout { Layout, box_frame }

const dark_wood = rgb(0.022, 0.011, 0.006)
const pale_wood = rgb(0.07, 0.036, 0.016)
const paper = rgb(0.8, 0.74, 0.6)

// How far a pixel is beyond the table's edge. It's negative on the table.
pub fn distance_off(layout: Layout, pixel: Vec2) -> F32 {
  max(pixel.x - layout.table_right, layout.table_top - pixel.y)
}

pub fn color_at(layout: Layout, pixel: Vec2) -> Rgb {
  at = layout.bench.from_screen(pixel)
  beyond = box_distance(at, bench.half_size, 3)
  if beyond < -1 { return lit_paper(at, beyond) }

  // The box casts a shadow, and spills a little light on the wood beyond that.
  shadow = smoothstep(9, 0, box_distance(at - vec2(1, 2.5), bench.half_size + box_frame, 6))
  lip = smoothstep(-7, -1, distance_off(layout, pixel))
  wood = planks(at) * (0.55 + exp(-beyond / 45) * 0.9) * (1 - shadow * 0.8) * (1 + lip * 1.3)
  frame = rgb(0.13, 0.075, 0.03) * (0.7 + noise(at * vec2(0.05, 0.9)) * 0.4)
    * (0.55 + smoothstep(box_frame, 0, beyond) * 0.9)
  edge = 1 / layout.bench.scale()
  lit_paper(at, beyond)
    .mix(frame, smoothstep(-edge, 0, beyond))
    .mix(wood, smoothstep(-edge, 0, beyond - box_frame))
}

// The distance outside a box with round corners, whose middle is at the origin.
fn box_distance(at: Vec2, half_size: Vec2, radius: F32) -> F32 {
  corner = at.abs() - half_size + radius
  corner.max(Vec2.zero()).length() + min(max(corner.x, corner.y), 0) - radius
}

// The paper is ruled in centimeters.
fn lit_paper(at: Vec2, beyond: F32) -> Rgb {
  from_rule = min(abs(fract(at.x / 10 + 0.5) - 0.5), abs(fract(at.y / 10 + 0.5) - 0.5)) * 10
  fibers = noise(at * 0.9 + 300) * 0.05 + noise(at * 0.06 + 300) * 0.06
  glow = 1 - (at / bench.half_size).length_squared() * 0.16 - exp(beyond / 5) * 0.3
  paper * (glow - fibers - smoothstep(0.4, 0, from_rule) * 0.09)
}

fn planks(at: Vec2) -> Rgb {
  row = at.y / 62 + 20.3
  shift = random(floor(row).to_int_clamped(0, 1000))
  along = at.x + 900 + shift * 500
  rings = noise(vec2(along / 150, row * 9 + noise(vec2(along / 70, row * 2)) * 2.5))
  grain = rings * 0.6 + noise(vec2(along / 22, row * 75)) * 0.4
  seam = smoothstep(0.49, 0.5, abs(fract(row) - 0.5))
  dark_wood.mix(pale_wood, grain * mix(0.7, 1, shift)) * (1 - seam * 0.8)
}
