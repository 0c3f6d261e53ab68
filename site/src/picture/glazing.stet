// The window's glass and lead, as a picture of how much light each part lets through.
import graphics { RenderPass, Texture }
import shading { Camera2d, Rgb, Vec2, gray, rgb, vec2, white }
import ../rules/pattern { Pane }
import ../shop/panel { Panel }
import ../shop/shard
import ./glasswork { Faces }
import ./ink { Ink, Pen }
import ./layout { Placement }
import ./stain { Stain }

// The picture has a dark margin, so that a sample from beyond it is dark too.
const view = Camera2d { top_left: vec2(-200, -260), size: vec2(400, 500) }
const pixels_per_millimeter = 2

const lead_width: F32 = 4.4

// An empty pane is covered with dark paper, which has the pattern on it in chalk.
const dark_paper = rgb(0.016, 0.018, 0.026)
const chalk = rgb(0.15, 0.14, 0.12)

pub fn uv_of(at: Vec2) -> Vec2 { (at - view.top_left) / view.size }

// It has the pieces that had left the bench by the time `until`.
pub fn paint(panel: Panel, until: F64) -> Texture {
  graphics.create_texture_by_drawing(
    400 * pixels_per_millimeter,
    500 * pixels_per_millimeter,
    shading.black.opaque(),
    (edit pass) => draw(edit pass, panel, until),
    sampler: graphics.Sampler { repeats: false },
  )
}

fn draw(edit pass: RenderPass, panel: Panel, until: F64) {
  var backing = Faces(), glass = Faces()
  var pencil = Ink(Placement(Vec2.zero(), 1)), lead = Ink(Placement(Vec2.zero(), 1))
  for i, pane in panel.panes {
    placement = Placement(pane.center, 1, pane.turn)
    triangles = shard.triangles_of(pane.template)
    if panel.glazed[i] is some(piece) and piece.since <= until {
      // Daylight shows wherever the piece falls short of its pane.
      backing.fill(triangles, plain(white), placement)
      glass.add(piece.shard, placement)
      lead.placement = placement
      add_lead(edit lead, piece.shard)
    } else {
      backing.fill(triangles, plain(dark_paper + Stain(pane.glass, 0).color * 0.034), placement)
      pencil.around(pane.outline.corners(), Pen { color: chalk.opaque(), width: 1.1 })
    }
  }

  pixel_size = 1 / F32(pixels_per_millimeter)
  pass.camera = view
  backing.draw(edit pass)
  pencil.draw(edit pass, pixel_size)
  glass.draw(edit pass)
  lead.draw(edit pass, pixel_size)
}

fn plain(color: Rgb) -> Stain { Stain { color, streak: color, ripple: 0, bubbles: 0 } }

// The lead follows the edge as it really broke, and any score that was left shows as a scratch.
fn add_lead(edit ink: Ink, piece: shard.Shard) {
  for score in piece.scores {
    ink.along(score.marks.map(mark => mark.at.at()), Pen {
      color: white.with_alpha(0.55),
      width: 0.9,
    })
  }

  ink.around(piece.rim, Pen { color: gray(0.004).opaque(), width: lead_width, is_round: true })
}
