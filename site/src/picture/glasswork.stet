// Draws pieces of glass: their faces, their cut edges, and the scores on them.
import shading { Rgba, Rgb, Vec2, rgb, saturate, vec2, white }
import ../rules/edge { Edge }
import ../rules/score { Score }
import ../shop/shard { Shard, Triangle }
import ./ink { Ink, Pen }
import ./layout { Placement }
import ./stain { Stain }

// A triangle of glass. Its corners are places in its sheet, so the streaks match across a crack.
pub data Facet {
  a: Vec2,
  b: Vec2,
  c: Vec2,
  placement: Placement,
  stain: Stain,
  light: F32,
  opacity: F32,
}

// Collects faces, to be drawn at once.
pub type Faces { pub readonly facets: List<Facet> = [] }

pub fn Faces.new() -> Faces { Faces {} }

pub fn Faces.add(edit self, shard: Shard, placement: Placement, light: F32 = 1, opacity: F32 = 1) {
  @fill(shard.triangles, Stain(shard.glass, shard.seed), placement, light, opacity)
}

pub fn Faces.fill(
  edit self,
  triangles: [Triangle],
  stain: Stain,
  placement: Placement,
  light: F32 = 1,
  opacity: F32 = 1,
) {
  for triangle in triangles {
    @facets.push(Facet {
      a: triangle.a.at(),
      b: triangle.b.at(),
      c: triangle.c.at(),
      placement,
      stain,
      light,
      opacity,
    })
  }
}

pub fn Facet.color_at(self, place: Vec2) -> Rgba {
  (@stain.light_at(place) * @light).with_alpha(@opacity)
}

const toward_lamp = vec2(-0.6, -0.8)

// A cut edge is dark, and glints where it faces the lamp.
pub fn add_edges(edit ink: Ink, shard: Shard, light: F32 = 1, thickness: F32 = 1) {
  stain = Stain(shard.glass, shard.seed)
  ink.around(shard.rim, Pen {
    color: (stain.color * 0.16 * light).opaque(),
    width: 0.8 * thickness,
  })

  for i, corner in shard.rim {
    next = shard.rim[(i + 1) % shard.rim.size]
    inward = (next - corner).normalize_or_zero().perpendicular()
    glint = 0.12 + saturate(-inward.dot(toward_lamp)) * 0.55
    color = (stain.streak.mix(white, 0.45) * 1.3 * light).with_alpha(glint)
    inset = inward * 0.7 * thickness
    ink.line(corner + inset, next + inset, Pen { color, width: 0.5 * thickness })
  }
}

const frost = rgb(1.3, 1.3, 1.3)
const warning = rgb(2.2, 1.5, 0.05)

pub fn add_scores(edit ink: Ink, shard: Shard) {
  for score in shard.scores { add_score(edit ink, score, shard.glass.allows) }
  for step in shard.sharp_joins { add_groove(edit ink, step, is_sharp: true) }
}

pub fn add_score(edit ink: Ink, score: Score, allows: Int) {
  for i in 1..score.marks.size {
    step = Edge { from: score.marks[i - 1].at, to: score.marks[i].at }
    add_groove(edit ink, step, is_sharp: score.marks[i].bend.abs() > allows)
  }
}

// A score is a frosted line, which is thick and yellow where it bends more than the glass allows.
fn add_groove(edit ink: Ink, step: Edge, is_sharp: Bool) {
  (from, to) = (step.from.at(), step.to.at())
  (color, width) = if is_sharp { (warning, F32(0.95)) } else { (frost, F32(0.5)) }
  ink.line(from, to, Pen { color: shading.black.with_alpha(0.7), width: width + 0.9 })
  ink.line(from, to, Pen { color: color.opaque(), width })
}
