// How a piece compares with its pattern. All distances are in millimeters.
import shading { Vec2 }
import ./outline { Outline }
import ./pose { Pose }
import ./side { deep_corners }

// The lead can take up this much extra glass.
pub const most_proud: F32 = 4.5

// A piece may lose the tip of a point, or be a little small all around, and still be used.
const most_short: F32 = 12
const most_short_on_average: F32 = 2.5

// One wide curve could clear a deep hollow if it gave up the horns, so there it may lose less.
pub const most_short_in_hollow: F32 = 4.5

pub type Verdict = too_big | fits | spoiled

pub table Grade | words: Str {
  clean         | "true to the line"
  fair          | "a fair fit"
  rough         | "rough, but the lead will hold it"
}

// `gaps` says how far outside the glass each corner of the pattern is, and is negative where the
// glass covers it. `proud` is the farthest that the glass sticks out, which it does at `proudest`.
// `hollow_gaps` has the gaps at just those corners that are in a deep hollow or at its horns.
pub data Fit { gaps: List<F32>, proud: F32, proudest: Vec2, hollow_gaps: List<F32> }

// `pose` is where the pattern lies on the piece's sheet.
pub fn Fit.new(piece: Outline, template: Outline, pose: Pose = Pose {}) -> Fit {
  claim result.is_of(piece, template, pose)

  var proud: F32 = 0, proudest = Vec2.zero()
  for i, side in piece.edges {
    invariant every done in piece.edges[..i] {
      not template.distance_to(pose.on_pattern(done.from.at())) > proud
    }

    invariant proud == 0 or any done in piece.edges {
      template.distance_to(pose.on_pattern(done.from.at())) == proud
    }

    distance = template.distance_to(pose.on_pattern(side.from.at()))
    if distance > proud { (proud, proudest) = (distance, side.from.at()) }
  }

  Fit {
    gaps: template.corners().map(corner => piece.distance_to(pose.place(corner))),
    proud,
    proudest,
    hollow_gaps: deep_corners(template).map(corner => piece.distance_to(pose.place(corner))),
  }
}

// Whether every corner of this piece and this pattern has been measured against the other.
pub spec fn Fit.is_of(self, piece: Outline, template: Outline, pose: Pose) -> Bool {
  @gaps.size == template.edges.size
    and (every i, side in template.edges {
      identical(@gaps[i], piece.distance_to(pose.place(side.from.at())))
    })
    and identical(
      @hollow_gaps,
      deep_corners(template).map(corner => piece.distance_to(pose.place(corner))),
    )
    and (every side in piece.edges {
      not template.distance_to(pose.on_pattern(side.from.at())) > @proud
    })
    and (@proud == 0 or any side in piece.edges {
      template.distance_to(pose.on_pattern(side.from.at())) == @proud
    })
}

// The widest gap that the piece would leave.
pub fn Fit.short(self) -> F32 { max(@gaps.max() else 0, 0) }

// Glass to spare at one place doesn't make up for a gap at another.
fn Fit.average_short(self) -> F32 { @average(gap => max(gap, 0)) }

pub fn Fit.verdict(self) -> Verdict {
  // The figures are written out here, as README.md gives them, so that a slip in a constant shows.
  spec is_spoiled = (any gap in @gaps { gap > 12 })
    or @average_short() > 2.5
    or (any gap in @hollow_gaps { gap > 4.5 })
  claim if every gap in @gaps { not gap.is_nan() } {
    (result == :spoiled) == is_spoiled and (result == :too_big) == (not is_spoiled and @proud > 4.5)
  }

  if @is_too_small() or @is_hollow_too_wide() { return :spoiled }
  if @proud > most_proud { :too_big } else { :fits }
}

// This is by the limits that hold everywhere.
pub fn Fit.is_too_small(self) -> Bool {
  @short() > most_short or @average_short() > most_short_on_average
}

fn Fit.is_hollow_too_wide(self) -> Bool { @hollow_gaps.any(gap => gap > most_short_in_hollow) }

pub fn Fit.grade(self) -> Grade {
  error = @average(gap => gap.abs())
  if error < 0.6 { :clean } else if error < 1.4 { :fair } else { :rough }
}

fn Fit.average(self, measure: fn(F32) -> F32) -> F32 {
  var total: F32 = 0
  for gap in @gaps { total += measure(gap) }
  total / F32(@gaps.size)
}
