import shading { vec2 }
import ./shapes { arc, polygon, rectangle }

fn against_square(piece: Outline) -> Fit { Fit(piece, rectangle(0, 0, 60, 60)) }

fn grown_by(margin: F32) -> Fit {
  against_square(rectangle(-margin, -margin, 60 + margin, 60 + margin))
}

test "the grade falls as the piece strays from the line" {
  fits = [grown_by(0), grown_by(1), grown_by(-1), grown_by(3), grown_by(-2)]
  expect fits.all(fit => fit.verdict() == :fits)
  expect fits.map(fit => fit.grade()) == [:clean, :fair, :fair, :rough, :rough]
}

test "one nub keeps a piece out, and is pointed to" {
  fit = against_square(polygon([vec2(0, 0), vec2(60, 0), vec2(65, 30), vec2(60, 60), vec2(0, 60)]))
  expect (fit.verdict(), fit.proud, fit.proudest) == (:too_big, 5, vec2(65, 30))
}

test "a chipped corner passes, but a lost one doesn't" {
  for (chip, verdict) in [(F32(15), Verdict.fits), (19, :spoiled)] {
    piece = polygon([vec2(chip, 0), vec2(60, 0), vec2(60, 60), vec2(0, 60), vec2(0, chip)])
    expect against_square(piece).verdict() == verdict
  }
}

test "a piece that's small all around is spoiled" { expect grown_by(-3).verdict() == :spoiled }

test "glass to spare on one side doesn't make up for a gap on another" {
  expect against_square(rectangle(20, -30, 120, 90)).verdict() == :spoiled
}

// ## The limits, each to a hundredth of a millimeter

// The square, with the middle of its right side pushed out by this much.
fn with_nub(height: F32) -> Fit {
  corners = [vec2(60, 27), vec2(60 + height, 30), vec2(60, 33)]
  against_square(polygon([vec2(0, 0), vec2(60, 0)] + corners + [vec2(60, 60), vec2(0, 60)]))
}

test "a piece may stand 4.5 mm proud, and no more" {
  expect (with_nub(4.5).verdict(), with_nub(4.51).verdict()) == (:fits, :too_big)
}

// The pattern is a house, whose gable is cut off this far below its tip.
fn without_tip(loss: F32) -> Fit {
  walls = [vec2(60, 30), vec2(60, 90), vec2(0, 90), vec2(0, 30)]
  piece = polygon([vec2(30 - loss, loss), vec2(30 + loss, loss)] + walls)
  Fit(piece, polygon([vec2(30, 0)] + walls))
}

test "a piece may fall short by 12 mm at one place, and no more" {
  expect (without_tip(12).verdict(), without_tip(12.01).verdict()) == (:fits, :spoiled)
}

// A round piece falls short of a round pattern by the same amount everywhere.
fn disc(radius: F32) -> Outline { polygon(arc(vec2(0, 0), radius, 0, 358.2)) }

test "a piece may fall short by 2.5 mm on average, and no more" {
  expect Fit(disc(37.51), disc(40)).verdict() == :fits
  expect Fit(disc(37.49), disc(40)).verdict() == :spoiled
}

fn with_gaps(gaps: [F32]) -> Verdict {
  Fit { gaps, proud: 0, proudest: Vec2.zero(), hollow_gaps: [] }.verdict()
}

test "the average is over the whole pattern, and counts spare glass as no gap" {
  expect with_gaps([10, 0, -4, -4]) == :fits
  expect with_gaps([10, 0.01, -4, -4]) == :spoiled
}

// ## In a deep hollow

// A block with a U in its top, whose round end has this radius and is centered at (0, 16). Its top
// is at this height, and its right side is this far across.
fn notched(radius: F32, top: F32 = 0, right: F32 = 90) -> Outline {
  hollow = [vec2(-radius, top)]
    + List.filled_by(
      41,
      k => vec2(0, 16) + shading.direction((180 - F32(k) * 4.5).to_radians()) * radius,
    )
    + [vec2(radius, top)]
  polygon([vec2(-90, top)] + hollow + [vec2(right, top), vec2(right, 140), vec2(-90, 140)])
}

test "in a deep hollow or at its horns, a piece may fall short by 4.5 mm, and no more" {
  expect Fit(notched(24.48), notched(20)).verdict() == :fits
  expect Fit(notched(24.52), notched(20)).verdict() == :spoiled
  expect Fit(notched(20, top: 4.5), notched(20)).verdict() == :fits
  expect Fit(notched(20, top: 4.51), notched(20)).verdict() == :spoiled
}

test "the rest of that pattern, and a gentle hollow, have the usual limits" {
  expect Fit(notched(20, right: 82), notched(20)).verdict() == :fits
  expect Fit(notched(46), notched(40)).verdict() == :fits
  expect (Fit(notched(15.6), notched(20)).verdict(), Fit(notched(15.4), notched(20)).verdict())
    == (:fits, :too_big)
}
