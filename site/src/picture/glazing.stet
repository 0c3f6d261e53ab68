// The window's glass and lead, as a picture of how much light each part lets through.
import graphics { Frame, Sampler, Texture }
import shading { Camera2d, Rgb, Vec2, black, gray, rgb, vec2, white }
import ../rules/pattern { Pane }
import ../shop/panel { Panel }
import ../shop/shard
import ./glasswork { Faces }
import ./ink { Ink, Pen }
import ./layer { Layer }
import ./layout { Placement }
import ./stain { Stain }

// The picture has a dark margin, so that a sample from beyond it is dark too.
const view = Camera2d { top_left: vec2(-200, -260), size: vec2(400, 500) }

const lead_width: F32 = 4.4

// An empty pane is covered with dark paper, which has the pattern on it in chalk.
const dark_paper = rgb(0.016, 0.018, 0.026)
const chalk = rgb(0.15, 0.14, 0.12)

// `times` says when each of the pieces in it left the bench.
pub type Glazing { window: Int, times: List<F64>, backing: Layer, glass: Layer }

// It has the pieces that had left the bench by the time `until`.
pub fn Glazing.new(panel: Panel, window: Int, until: F64) -> Glazing {
  var backing = Faces(), glass = Faces()
  var pencil = Ink(Placement(Vec2.zero(), 1)), lead = Ink(Placement(Vec2.zero(), 1))
  for i, pane in panel.panes {
    placement = Placement(pane.center, 1, pane.turn)
    triangles = shard.triangles_of(pane.template)
    if panel.glazed[i] is some(piece) and piece.since <= until {
      // Daylight shows wherever the piece falls short of its pane.
      backing.fill(triangles, plain(white), placement)
      lead.placement = placement.of_sheet(piece.pose)
      glass.add(piece.shard, lead.placement)
      add_lead(edit lead, piece.shard)
    } else {
      backing.fill(triangles, plain(dark_paper + Stain(pane.glass, 0).color * 0.034), placement)
      pencil.around(pane.outline.corners(), Pen { color: chalk.opaque(), width: 1.1 })
    }
  }

  Glazing {
    window,
    times: times_in(panel, until),
    backing: Layer(backing, pencil),
    glass: Layer(glass, lead),
  }
}

pub fn Glazing.refresh(edit self, panel: Panel, window: Int, until: F64) {
  if window != @window or times_in(panel, until) != @times { self = Glazing(panel, window, until) }
}

fn times_in(panel: Panel, until: F64) -> List<F64> {
  panel.glazed.filter_map(piece => piece?.since).filter(since => since <= until)
}

// `sharpness` is how many of the screen's pixels a millimeter of the window covers.
pub fn Glazing.render(self, edit frame: Frame, sharpness: F32) -> Texture {
  size = view.size * sharpness * 1.25
  (width, height) = (size.x.to_int_clamped(200, 1600), size.y.to_int_clamped(250, 2000))
  frame.render_to_texture(
    width,
    height,
    black.opaque(),
    sampler: Sampler { repeats: false },
    (edit pass) => {
      pass.camera = view
      @backing.draw(edit pass, view.size.x / F32(width))
      @glass.draw(edit pass, view.size.x / F32(width))
    },
  )
}

// The light that gets through at a place in the window, blurred over this many millimeters.
pub fn light_through(picture: Texture, at: Vec2, blur: F32) -> Rgb {
  level = max(blur * F32(picture.width) / view.size.x, 1).log2()
  picture.sample((at - view.top_left) / view.size, level).rgb()
}

fn plain(color: Rgb) -> Stain { Stain { color, streak: color, ripple: 0, bubbles: 0 } }

// The lead follows the edge as it really broke, and any score that was left shows as a scratch.
fn add_lead(edit ink: Ink, piece: shard.Shard) {
  for score in piece.scores {
    ink.along(score.marks.map(mark => mark.at.at()), Pen {
      color: white.with_alpha(0.55),
      width: 0.9,
    })
  }

  ink.around(piece.rim, Pen { color: gray(0.004).opaque(), width: lead_width, is_round: true })
}
