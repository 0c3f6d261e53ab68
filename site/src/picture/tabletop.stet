// Draws all that's on the light box: the glass, the pattern under it, the crack and the hand.
import graphics { RenderPass }
import shading { Vec2, black, rgb, saturate, vec2, white }
import ../rules/fit
import ../rules/pose { Pose }
import ../rules/pull { hardest }
import ../rules/rows
import ../shop/aim
import ../shop/bench { Bench }
import ../shop/laying { Laying }
import ../shop/plan { Plan }
import ../shop/studio { Studio }
import ../shop/workshop { Workshop }
import ./flight
import ./fracture { Stress }
import ./glasswork { Faces }
import ./ink { Ink, Pen }
import ./layer { Layer }
import ./layout { Layout, Placement }
import ./tools

pub fn draw(edit pass: RenderPass, studio: Studio, layout: Layout, pixel_size: F32) {
  (shop, box) = (studio.shop, flight.sheet_placement(studio.shop, layout))
  var faces = Faces(), ink = Ink(layout.bench)

  // While she lays out, only the piece that she'd be cutting hides the pattern's stripes.
  var striped = Faces()
  best = studio.laying.map(laying => shop.bench.best_for(laying.pose))
  for place, piece in shop.bench.pieces {
    ink.placement = box.within(piece.shown)
    edit among = if (best else place) == place { faces } else { striped }
    among.add(
      piece.shard,
      ink.placement,
      light: if place == 0 { 1 + shop.triumph() * 0.7 } else { 1 },
    )
    glasswork.add_edges(edit ink, piece.shard)
  }

  if studio.laying is some(laying) {
    Layer(striped, stripes(shop.bench, layout.bench.of_pattern(laying.pose)))
      .draw(edit pass, pixel_size)
    ink.placement = layout.bench
    add_loose_pattern(edit ink, shop.bench, laying)
  } else if not shop.is_bench_bare() {
    ink.placement = layout.bench.of_pattern(shop.bench.pose)
    add_pattern(edit ink, shop.bench, saturate(F32(shop.time - shop.sheet_time) - 0.8))
  }

  ink.placement = layout.bench
  if studio.laying is none { add_notes(edit ink, shop) }
  if studio.hint.cut() is some(cut) { add_hint(edit ink, cut, shop.time) }
  if studio.shows_ruler and not shop.is_bench_bare() { tools.add_ruler(edit ink, studio.ruler) }
  add_scores_and_crack(edit ink, shop, box)

  layer = Layer(faces, ink)
  layer.draw_faces(edit pass)
  fracture.draw_stresses(edit pass, stresses(shop, box), box.scale())
  layer.draw_lines(edit pass, pixel_size)
}

pub fn draw_hand(edit pass: RenderPass, shop: Workshop, layout: Layout, pixel_size: F32) {
  var ink = Ink(layout.bench)
  tools.add_hand(edit ink, shop)
  Layer(Faces(), ink).draw_lines(edit pass, pixel_size)
}

// An edge within this many millimeters of the pattern counts as being on it.
const on_the_line: F32 = 2.5

const matched = rgb(0.25, 1, 0.45)
const missed = rgb(0.9, 0.03, 0.02)

// The pattern is dashed where it's still to be cut, green where the glass has been cut to it, and
// red where the glass has broken short.
fn add_pattern(edit ink: Ink, bench: Bench, opacity: F32) {
  for i, side in bench.template.edges {
    (from, to, gap) = (side.from.at(), side.to.at(), bench.fit.gaps[i])
    ink.line(from, to, Pen { color: black.with_alpha(0.8 * opacity), width: 1.5 })
    if gap >= -on_the_line {
      color = if gap > on_the_line { missed } else { matched }
      ink.line(from, to, Pen { color: color.with_alpha(opacity), width: 0.9 })
    } else if i % 3 == 0 {
      ink.line(from, to, Pen { color: white.with_alpha(0.6 * opacity), width: 0.6 })
    }
  }
}

// A stripe is this many rows wide.
const stripe_rows = 4

// They're black and white, so that they stand out on the paper and on any glass.
fn stripes(bench: Bench, pattern: Placement) -> Ink {
  slant = Pose { degrees: 45 }
  var ink = Ink(pattern.of_sheet(slant))
  for span in rows.spans_inside(slant.places(bench.template.corners())) {
    color = if span.row.floor_mod(2 * stripe_rows) < stripe_rows { black } else { white }
    pen = Pen { color: color.opaque(), width: 2 * rows.row_height }
    ink.line(vec2(span.left, span.y()), vec2(span.right, span.y()), pen)
  }

  ink
}

fn add_loose_pattern(edit ink: Ink, bench: Bench, laying: Laying) {
  corners = laying.pose.places(bench.template.corners())
  ink.around(corners, Pen { color: black.opaque(), width: 2, is_round: true })
  ink.around(corners, Pen { color: bead.opaque(), width: 0.9, is_round: true })
  tools.add_handle(edit ink, laying.pose.middle, laying.handle())
}

const bead = rgb(0.6, 1, 1)

// A row of beads, with a swell that runs along it, and a ring where it's to be pressed.
fn add_hint(edit ink: Ink, cut: Plan, time: F64) {
  for i in 0..cut.places.size by 3 {
    width = 1.9 + F32((F64(i) / 6 - time * 5).sin()) * 0.4
    ink.dot(cut.places[i], Pen { color: black.with_alpha(0.7), width: width + 0.9 })
    ink.dot(cut.places[i], Pen { color: bead.opaque(), width })
  }

  add_ring(edit ink, cut.thumb, aim.ring_radius, bead.opaque())
}

// A last nub is easy to miss, so it's ringed once no more than this many millimeters stand proud.
const nub: F32 = 16

// Rings the places that the advice is talking about.
fn add_notes(edit ink: Ink, shop: Workshop) {
  pulse = F32((shop.time * 4).sin())
  if shop.news is :ended(:broke(_, lost_at)) {
    fade = saturate(6 - F32(shop.time - shop.news_time))
    for place in lost_at {
      add_ring(edit ink, place, 6 + pulse * 0.6, rgb(1, 0.85, 0.05).with_alpha(fade))
    }
  }

  fitting = shop.bench.fit
  if not shop.is_bench_bare() and fitting.verdict() == :too_big and fitting.proud < nub {
    add_ring(
      edit ink,
      fitting.proudest + shop.bench.pieces[0].shown,
      4 + pulse * 0.6,
      white.opaque(),
    )
  }
}

fn add_ring(edit ink: Ink, center: Vec2, radius: F32, color: shading.Rgba) {
  ink.ring(center, radius, Pen { color: black.with_alpha(color.a * 0.6), width: 2.2 })
  ink.ring(center, radius, Pen { color, width: 1.3 })
}

fn add_scores_and_crack(edit ink: Ink, shop: Workshop, box: Placement) {
  for piece in shop.bench.pieces {
    ink.placement = box.within(piece.shown)
    glasswork.add_scores(edit ink, piece.shard)
  }

  breaking = shop.bench.breaking else return
  ink.placement = box.within(shop.bench.pieces[breaking.place].shown)
  arms = [breaking.crack.ahead, breaking.crack.behind]
  for arm in arms { fracture.add_crack(edit ink, arm, shop.crack_phase) }
  for arm in arms {
    if not arm.has_landed() { fracture.add_pulls(edit ink, arm, shop.crack_phase) }
  }
}

fn stresses(shop: Workshop, box: Placement) -> List<Stress> {
  var found = List<Stress>()
  if shop.hand.pressure() is some(pressure) and shop.bench.has_glass_at(shop.hand.at) {
    strength = 0.3 + 1.5 * F32(pressure) / F32(hardest)
    found.push(Stress { at: box.to_screen(shop.hand.at), heading: Vec2.zero(), strength })
  }

  breaking = shop.bench.breaking else return found
  shown = shop.bench.pieces[breaking.place].shown
  for arm in [breaking.crack.ahead, breaking.crack.behind] {
    if arm.has_landed() { continue }
    at = box.to_screen(fracture.tip_of(arm, shop.crack_phase) + shown)
    strength = if shop.bench.is_cracking() { 1.1 + saturate(arm.pulls.strain()) * 0.9 } else { 0.6 }
    found.push(Stress { at, heading: arm.heading, strength })
  }

  found
}
