// The wall, the window in it, and the floor that its light falls on.
import graphics { Texture }
import shading {
  Rgb, Vec2, abs, direction, exp, floor, fract, noise, random, rgb, smoothstep, tanh, vec2,
}
import ../rules/pattern
import ./daylight { Daylight }
import ./glazing
import ./layout { Layout }

const stone = rgb(0.5, 0.44, 0.38)
const dusk = rgb(0.03, 0.031, 0.042)

// A beam lands this far out from the wall, for each millimeter of its height.
const reach: F32 = 0.36

// Every place here is in the window's millimeters. `glow` is the light that `glow_at` worked out.
pub fn color_at(layout: Layout, day: Daylight, panel: Texture, glow: Rgb, pixel: Vec2) -> Rgb {
  at = layout.window.from_screen(pixel)
  (outside, pixel_size) = (distance_outside(at), 1 / layout.window.scale())
  if at.y > floor_level(layout) {
    return flagstones(layout, day, panel, at) + glow * (0.5 + motes(at, day.breeze))
  }

  wall =
    masonry(at, outside) * (dusk + day.color * exp(-outside / 26) * 0.1 + glow * 1.5) + glow * 0.5
  if outside > 0 { return wall + glow * motes(at, day.breeze) }
  light = glazing.light_through(panel, at, 0) * day.behind(at)
  wall.mix(film(light) + glow * 0.2, smoothstep(0, -pixel_size * 1.5, outside))
}

// Very bright glass pales toward white, as it does in a photograph.
fn film(light: Rgb) -> Rgb {
  (light + max(max(light.r, light.g), light.b).powi(2) * 0.012).map(tanh)
}

fn floor_level(layout: Layout) -> F32 { layout.window.from_screen(vec2(0, layout.floor_top)).y }

fn distance_outside(at: Vec2) -> F32 {
  from_axis = vec2(at.x, min(at.y - pattern.spring_line, 0)).length()
  max(from_axis - pattern.half_width, at.y - pattern.bottom)
}

// Dressed stones frame the window, and rough courses fill the wall.
fn masonry(at: Vec2, outside: F32) -> Rgb {
  grit = 0.7 + noise(at / 23 + 90) * 0.35 + noise(at / 3.5 + 400) * 0.2
  if outside < 4 { return stone * 0.1 }
  if outside < 26 {
    around = if at.y < pattern.spring_line {
      at.x.atan2(pattern.spring_line - at.y) * 4.14
    } else {
      at.y / 56 + 0.57
    }

    joint = if at.y > pattern.bottom {
      F32(0)
    } else {
      smoothstep(0.46, 0.5, abs(fract(around) - 0.5))
    }

    return stone * grit * 1.25 * (1 - joint * 0.7) * smoothstep(26.5, 23, outside)
  }

  stone * grit * blocks(at / vec2(84, 42)) * 0.8
}

// The shade of a block in staggered rows, with dark joints between them.
fn blocks(at: Vec2) -> F32 {
  row = floor(at.y + 50)
  along = at.x + 50 + random(row.to_int_clamped(0, 1000))
  shade = random((floor(along) + row * 131).to_int_clamped(0, 1_000_000))
  joint = max(
    smoothstep(0.475, 0.5, abs(fract(along) - 0.5)),
    smoothstep(0.45, 0.5, abs(fract(at.y) - 0.5)),
  )
  (0.75 + shade * 0.4) * (1 - joint * 0.55)
}

fn flagstones(layout: Layout, day: Daylight, panel: Texture, at: Vec2) -> Rgb {
  out = at.y - floor_level(layout)
  height = out / reach
  source = vec2(at.x - day.slant * height, floor_level(layout) - height)
  sunlight = glazing.light_through(panel, source * vec2(1 / (0.8 + out / 900), 1), 3 + out / 40)
    * day.color * day.dapple(source)
  slabs = blocks(vec2(at.x / (130 + out * 0.5), (out + 40).ln() * 2.6))
    * (0.8 + noise(at / vec2(14, 5) + 300) * 0.3)
  stone * slabs * (dusk * (0.4 + smoothstep(0, 50, out) * 0.7) + sunlight * 1.5)
}

// Specks of dust drift through the beams. Each cell of a moving grid has one.
fn motes(at: Vec2, time: F32) -> F32 {
  place = (at + vec2(time * 2, time * -1.2)) / 26 + 300
  cell = place.map(floor)
  phase = random((cell.x + cell.y * 977).to_int_clamped(0, 1_000_000)) * 60
  center = cell + 0.5 + vec2((time * 0.31 + phase).sin(), (time * 0.23 + phase * 1.7).cos()) * 0.4
  smoothstep(0.06, 0.015, (place - center).length())
    * smoothstep(0.2, 1, (time * 0.8 + phase).sin()) * 7
}

// With the light box off, the window can be seen lying in color along the table.
pub fn light_on_table(layout: Layout, day: Daylight, panel: Texture, pixel: Vec2) -> Rgb {
  at = layout.bench.from_screen(pixel)
  source = vec2(at.y + at.x * (day.slant + 0.12) * -0.5, at.x * 0.86) * 2.15 - vec2(0, 10)
  dusk * 0.9 + glazing.light_through(panel, source, 2) * day.color * day.dapple(source) * 1.3
}

const glow_samples = 28

// Turning by this much each time spreads samples evenly around a point.
const golden_angle: F32 = 2.4

// The light in the air: a halo around the window, and the beams that slant down from it.
pub fn glow_at(layout: Layout, day: Daylight, panel: Texture, pixel: Vec2) -> Rgb {
  at = layout.window.from_screen(pixel)
  var sum = shading.black
  for k in 0..glow_samples {
    share = (F32(k) + 0.5) / F32(glow_samples)
    nearby = at + direction(F32(k) * golden_angle) * (share * 60)
    sum += glazing.light_through(panel, nearby, 16) * 0.1

    // A beam has only fallen this far if it began at least that high above the floor.
    fallen = share * 520
    source = at - vec2(day.slant, 1 + reach) * fallen
    is_aloft = smoothstep(0, 30, floor_level(layout) - source.y - fallen)
    sum += glazing.light_through(panel, source, 9) * (is_aloft * 0.5)
  }

  across = at.x - at.y * day.slant / (1 + reach)
  sum * day.color
    * ((0.6 + noise(vec2(across / 16 + 90, day.breeze * 0.25)) * 0.7) / F32(glow_samples))
}
