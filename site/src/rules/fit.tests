import shading { vec2 }
import ./shapes { polygon, rectangle }

fn against_square(piece: Outline) -> Fit { Fit(piece, rectangle(0, 0, 60, 60)) }

fn grown_by(margin: F32) -> Fit {
  against_square(rectangle(-margin, -margin, 60 + margin, 60 + margin))
}

test "the grade falls as the piece strays from the line" {
  fits = [grown_by(0), grown_by(1), grown_by(-1), grown_by(3), grown_by(-2)]
  expect fits.all(fit => fit.verdict() == :fits)
  expect fits.map(fit => fit.grade()) == [:clean, :fair, :fair, :rough, :rough]
}

test "one nub keeps a piece out, and is pointed to" {
  fit = against_square(polygon([vec2(0, 0), vec2(60, 0), vec2(65, 30), vec2(60, 60), vec2(0, 60)]))
  expect (fit.verdict(), fit.proud, fit.proudest) == (:too_big, 5, vec2(65, 30))
}

test "a chipped corner passes, but a lost one doesn't" {
  for (chip, verdict) in [(F32(15), Verdict.fits), (19, :spoiled)] {
    piece = polygon([vec2(chip, 0), vec2(60, 0), vec2(60, 60), vec2(0, 60), vec2(0, chip)])
    expect against_square(piece).verdict() == verdict
  }
}

test "a piece that's small all around is spoiled" { expect grown_by(-3).verdict() == :spoiled }

test "glass to spare on one side doesn't make up for a gap on another" {
  expect against_square(rectangle(20, -30, 120, 90)).verdict() == :spoiled
}
