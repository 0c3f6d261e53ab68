// How each kind of glass looks with light behind it.
import shading { Rgb, Vec2, abs, floor, mix, noise, random, rgb, smoothstep, vec2 }
import ../rules/glass { Glass }

// `streak` is a second color that's swirled into the first. `ripple` and `bubbles` run from 0 to 1.
// `origin` picks out the part of an endless sheet that this one was cut from.
pub data Stain { color: Rgb, streak: Rgb, ripple: F32, bubbles: F32, origin: Vec2 = Vec2.zero() }

table recipe(glass: Glass) -> Stain {
  :sky     => Stain { color: rgb(0.06, 0.38, 0.82), streak: rgb(0.18, 0.56, 0.9), ripple: 0.3, bubbles: 0.05 }
  :cobalt  => Stain { color: rgb(0.012, 0.06, 0.62), streak: rgb(0.04, 0.2, 0.85), ripple: 0.2, bubbles: 0.3 }
  :emerald => Stain { color: rgb(0.005, 0.3, 0.08), streak: rgb(0.02, 0.48, 0.22), ripple: 1, bubbles: 0 }
  :lime    => Stain { color: rgb(0.24, 0.58, 0.02), streak: rgb(0.5, 0.74, 0.06), ripple: 0.25, bubbles: 0.8 }
  :amber   => Stain { color: rgb(0.95, 0.47, 0.02), streak: rgb(1, 0.68, 0.08), ripple: 0.8, bubbles: 0.05 }
  :flame   => Stain { color: rgb(0.9, 0.12, 0.008), streak: rgb(1, 0.42, 0.03), ripple: 0.2, bubbles: 0.1 }
  :ruby    => Stain { color: rgb(0.52, 0.006, 0.025), streak: rgb(0.85, 0.035, 0.06), ripple: 0.25, bubbles: 0.2 }
  :violet  => Stain { color: rgb(0.19, 0.025, 0.45), streak: rgb(0.5, 0.18, 0.72), ripple: 0.2, bubbles: 0.1 }
  :opal    => Stain { color: rgb(0.6, 0.42, 0.2), streak: rgb(0.82, 0.7, 0.5), ripple: 0.1, bubbles: 0 }
}

pub fn Stain.new(glass: Glass, seed: u32) -> Stain {
  Stain { ..recipe(glass), origin: vec2(random(seed), random(Int(seed) + 99)) * 2000 + 200 }
}

// The share of each color that gets through, at a place in the sheet.
pub fn Stain.light_at(self, place: Vec2) -> Rgb {
  at = place + @origin

  // The streaks were drawn out along the sheet as it was rolled.
  swirl = noise(at / 70) * 3 + noise(at / 24) * 0.5
  streaks = noise(vec2(at.x / 130, at.y / 17 + swirl)) * 0.7
    + noise(vec2(at.x / 80, at.y / 3.4 + swirl * 5)) * 0.3
  body = @color.mix(@streak, smoothstep(0.35, 0.8, streaks))

  // Each dimple is a small lens, which is bright on one side and dark on the other.
  slanted = at.rotate(vec2(0.8, 0.6)) / 4.5 + swirl
  slope = noise(slanted + 0.25) - noise(slanted - 0.25)
  body * (1 + slope * @ripple * 0.6 + bubble_at(at, @bubbles))
}

// Some cells of a grid have a bubble, which has a dark rim and a bright middle.
fn bubble_at(at: Vec2, share: F32) -> F32 {
  cell = (at / 7).map(floor)
  seed = (cell.x * 3 + cell.y * 2011).to_int_clamped(0, 10_000_000)
  if random(seed) >= share * 0.5 { return 0 }
  center = (cell + vec2(random(seed + 1), random(seed + 2)) * 0.6 + 0.2) * 7
  distance = ((at - center) * vec2(0.7, 1)).length() / mix(0.3, 0.8, random(seed + 5))
  smoothstep(0.7, 0.1, distance) * 0.9 - smoothstep(0.4, 0, abs(distance - 0.9)) * 0.4
}
