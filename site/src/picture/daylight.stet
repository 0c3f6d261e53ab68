// The weather outside. The sun crosses the window and comes back, and clouds pass over it.
import math { tau }
import shading { Rgb, Vec2, exp, mix, noise, rgb, smoothstep, vec2 }

const day_seconds: F64 = 260

// `sun` is its place behind the window, in the window's millimeters. A beam moves sideways by
// `slant` for each millimeter of the height that it falls from.
pub data Daylight { sun: Vec2, color: Rgb, slant: F32, breeze: F32 }

pub fn Daylight.new(time: F64) -> Daylight {
  hour = F32((time / day_seconds * tau).sin())
  breeze = F32(time.floor_mod(3600))
  clearness = mix(0.8, 1.1, smoothstep(0.2, 0.45, noise(vec2(breeze / 11 + 1.5, 3))))
  Daylight {
    sun: vec2(45 + hour * 105, -150 + hour * hour * 110),
    color: rgb(1, 0.97, 0.92).mix(rgb(1.12, 0.84, 0.6), hour * hour) * clearness,
    slant: -0.12 - hour * 0.2,
    breeze,
  }
}

// The light that reaches the back of the glass. A tree shades the lower left of it.
pub fn Daylight.behind(self, at: Vec2) -> Rgb {
  from_sun = (at - @sun).length()
  glare = 1.05 + exp(-from_sun / 150) * 1.3 + exp(-from_sun / 30) * 5
  @color * (glare * @dapple(at))
}

pub fn Daylight.dapple(self, at: Vec2) -> F32 {
  sway = vec2((@breeze * 0.9 + at.y / 90).sin() * 7, (@breeze * 0.6 + at.x / 70).cos() * 4)
  leaves = noise((at + sway) / 75 + 20) * 0.7
    + noise((at + sway * 1.7).rotate(vec2(0.8, 0.6)) / 32 + 50) * 0.3
  1 - smoothstep(0.3, 0.85, leaves + (at.y - at.x * 0.7 - 110) / 900) * 0.36
}
