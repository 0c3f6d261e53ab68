// Draws what she works with: the cutter and its fresh score, her thumb, and the ruler.
import shading { Rgb, Vec2, black, direction, fract, gray, random, rgb, vec2, white }
import ../rules/pull { Pressure, hardest }
import ../shop/ruler { Ruler }
import ../shop/workshop { Workshop }
import ./glasswork
import ./ink { Ink, Pen }

const brass = rgb(0.55, 0.33, 0.07)
const rosewood = rgb(0.09, 0.02, 0.012)

// The cutter's handle leans this way from its wheel.
const lean = vec2(0.55, 0.835)

pub fn add_hand(edit ink: Ink, shop: Workshop) {
  hand = shop.hand
  match hand.grip {
    :away => {}
    :hovering => add_cutter(edit ink, hand.at, lift: 4)
    :pressing(from, _) => add_thumb(edit ink, from, hand.pressure() else 1)
    :scoring(stroke) => {
      for stretch in shop.fresh_score() {
        glasswork.add_score(edit ink, stretch, shop.bench.sheet.glass.allows)
      }

      if shop.is_wheel_cutting() { add_dust(edit ink, stroke.wheel, shop.time) }

      add_cutter(edit ink, if stroke.has_lifted { hand.at } else { stroke.wheel }, lift: 0)
    }
  }
}

fn add_cutter(edit ink: Ink, wheel: Vec2, lift: F32) {
  shadow = Pen { color: black.with_alpha(0.3), width: 5, blur: 2.5, is_round: true }
  ink.line(wheel + vec2(lift + 1, lift * 0.3), wheel + vec2(lift + 50, 40), shadow)
  add_rod(edit ink, wheel, 0.6, 4, 1.4, gray(0.5))
  add_rod(edit ink, wheel, 5, 11, 4, gray(0.3))
  add_rod(edit ink, wheel, 12, 22, 4.6, brass)
  add_rod(edit ink, wheel, 25, 56, 7, rosewood)
  add_rod(edit ink, wheel, 62, 62.1, 8.5, brass)
}

// One turned part of the handle, between two distances from the wheel.
fn add_rod(edit ink: Ink, wheel: Vec2, near: F32, far: F32, width: F32, color: Rgb) {
  (from, to, shine) = (wheel + lean * near, wheel + lean * far, vec2(-0.18, 0.05) * width)
  ink.line(from, to, Pen { color: (color * 0.25).opaque(), width: width + 0.6, is_round: true })
  ink.line(from, to, Pen {
    color: color.opaque(),
    width: width * 0.75,
    blur: width * 0.15,
    is_round: true,
  })

  gleam = Pen {
    color: (color * 2 + 0.25).with_alpha(0.8),
    width: width * 0.16,
    blur: width * 0.12,
    is_round: true,
  }

  ink.line(from + shine, to + shine, gleam)
}

fn add_dust(edit ink: Ink, wheel: Vec2, time: F64) {
  for k in 0..14 {
    life = F32(time.floor_mod(100)) * 3 + random(k)
    (age, seed) = (fract(life), life.to_int_clamped(0, 1000) * 14 + k)
    place = wheel + direction(random(seed) * 6.3) * (age * (3 + random(seed + 7) * 6))
    ink.dot(place, Pen { color: white.with_alpha(1 - age), width: 0.6 })
  }
}

// The ring around the thumb fills as the press grows harder.
fn add_thumb(edit ink: Ink, at: Vec2, pressure: Pressure) {
  share = F32(pressure) / F32(hardest)
  ink.dot(at, Pen { color: black.with_alpha(0.35), width: 8 + share * 3, blur: 1.5 })
  ink.ring(at, 15, Pen { color: black.with_alpha(0.75), width: 3 })
  ink.ring(
    at,
    15,
    Pen {
      color: rgb(0.7, 1, 0.6).mix(rgb(1, 0.6, 0.05), share).opaque(),
      width: 1.8,
      is_round: true,
    },
    share,
  )
}

// It's dashed, so that it isn't taken for a score.
pub fn add_ruler(edit ink: Ink, ruler: Ruler) {
  (places, dash) = (ruler.places(), Pen { color: white.opaque(), width: 0.9 })
  ink.along(places, Pen { color: rosewood.with_alpha(0.55), width: 3.4 })
  for i in 1..places.size by 2 { ink.line(places[i - 1], places[i], dash) }
  ink.dot(ruler.middle, Pen { color: rosewood.opaque(), width: 6 })
  ink.dot(ruler.middle, Pen { color: brass.opaque(), width: 4.4 })
}

// The knob that turns the pattern, on a rod from its middle. The arc on it shows that it turns.
pub fn add_handle(edit ink: Ink, middle: Vec2, knob: Vec2) {
  ink.line(middle, knob, Pen { color: rosewood.opaque(), width: 2.2 })
  ink.line(middle, knob, Pen { color: brass.opaque(), width: 1.1 })
  for (place, width) in [(middle, F32(3)), (knob, F32(12))] {
    ink.dot(place, Pen { color: rosewood.opaque(), width: width + 1.6 })
    ink.dot(place, Pen { color: brass.opaque(), width })
  }

  arrow = Pen { color: white.opaque(), width: 0.9, is_round: true }
  ink.ring(knob, 3.2, arrow, share: 0.75)
  ink.along([knob + vec2(-4.6, 1.6), knob + vec2(-3.2, -0.2), knob + vec2(-1.4, 1.2)], arrow)
}
