// Draws a crack as it runs, with the stress around its tips and the pulls that each is weighing.
import gpu
import graphics { RenderPass }
import shading { Quad, Rgb, Rgba, Vec2, abs, black, direction, rgb, sin, smoothstep, sqrt, vec2 }
import ../rules/crack { Arm }
import ./ink { Ink, Pen }
import ./layout { Placement }

// style.css gives the key the same colors.
const groove_color = rgb(1, 0.68, 0.1)
const straight_color = rgb(1, 1, 1)
const edge_color = rgb(0.15, 0.9, 1)

// An arrow is this many millimeters long for each unit of its pull.
const arrow_scale: F32 = 1.15

// `phase` is how much of the latest step to show, from 0 to 1.
pub fn tip_of(arm: Arm, phase: F32) -> Vec2 {
  last = arm.trail.path().last() else return arm.trail.tip().at()
  last.from.at().mix(last.to.at(), if arm.has_landed() { 1 } else { phase })
}

// A crack is dark, and its face catches the light on one side.
pub fn add_crack(edit ink: Ink, arm: Arm, phase: F32) {
  places = arm.trail.path().map(step => step.from.at()) + [tip_of(arm, phase)]
  ink.along(places, Pen { color: rgb(1, 1, 1).with_alpha(0.4), width: 2.6, blur: 1.2 })
  ink.along(places.map(place => place - vec2(0.45, 0.55)), Pen {
    color: rgb(1, 1, 1).opaque(),
    width: 0.6,
  })

  ink.along(places, Pen { color: black.opaque(), width: 1.1, is_round: true })
}

pub fn add_pulls(edit ink: Ink, arm: Arm, phase: F32) {
  (tip, trail, pulls) = (tip_of(arm, phase), arm.trail, arm.pulls)
  add_arrow(edit ink, tip, arm.heading.perpendicular() * pulls.edge, edge_color)
  add_arrow(edit ink, tip, arm.heading * (pulls.straight + 7), straight_color)
  if trail.is_riding() {
    ahead = trail.marks[min(trail.ridden + 14, trail.marks.size - 1)].at.at()
    add_arrow(edit ink, tip, (ahead - tip).normalize_or_zero() * (pulls.groove + 7), groove_color)
  }

  ink.dot(tip, Pen { color: rgb(1, 1, 0.9).opaque(), width: 2.2, blur: 0.6 })
}

fn add_arrow(edit ink: Ink, from: Vec2, pull: Vec2, color: Rgb) {
  if pull.length() < 3 { return }
  (to, back) = (from + pull * arrow_scale, pull.normalize_or_zero() * -2.8)
  for (tint, width) in [(black.with_alpha(0.6), F32(1.6)), (color.opaque(), F32(0.8))] {
    for start in [from, to + back.rotate(direction(0.5)), to + back.rotate(direction(-0.5))] {
      ink.line(start, to, Pen { color: tint, width, is_round: true })
    }
  }
}

// Stressed glass shows bands of color in polarized light. They make rings around a thumb, and two
// lobes beside a crack's tip. A thumb has no `heading`. `at` is in pixels.
pub data Stress { at: Vec2, heading: Vec2, strength: F32 }

const stress_radius: F32 = 24

pub fn draw_stresses(edit pass: RenderPass, stresses: List<Stress>, scale: F32) {
  if stresses.is_empty() { return }
  pass.draw_quads(
    gpu.Buffer.of(stresses),
    :alpha,
    stress => Quad.square(stress.at, stress_radius * scale),
    (pixel, stress) => stress.color_at((pixel.position_2d() - stress.at) / scale),
  )
}

fn Stress.color_at(self, offset: Vec2) -> Rgba {
  distance = offset.length() + 0.3
  lobes = shading.mix(1, abs(@heading.cross(offset)) / distance, @heading.length())
  order = @strength * lobes * 13 / sqrt(distance) * smoothstep(stress_radius * 1.5, 0, distance)

  // Each wavelength goes dark at its own multiples of the stress.
  bands = rgb(sin(order * 0.85), sin(order), sin(order * 1.22))
  (bands * bands * bands * bands).with_alpha(
    smoothstep(0.3, 2, order) * smoothstep(stress_radius, 8, distance) * 0.42
  )
}
