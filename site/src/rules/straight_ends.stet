// The wheel trails the hand, and a score is smoothed with its ends held. So however the hand
// curved, a stroke runs straight where it's put down and lifted, and two along one curve meet at a
// kink. That's made up for three times, and none of them can do another's job:
// - `hidden_turn` lets the strokes join at all. It only forgives an angle, and moves nothing.
// - `with_curved_ends` then takes the kink out of their line, which would be yellow otherwise. It's
//   a guess from each stroke alone, and is poor if that's short or its curve is changing.
// - `blended` evens out the ripple that the guess leaves. It can't replace the guess, since even
//   much more smoothing leaves a safe curve yellow.
part of join

// The curve is taken to fade evenly, from all of the hand's to none at the very end. That takes
// about this many steps, which is 10.5 mm, and the line is mended by that guess.
const straight_span = 7

// This is the same stretch at its longest, in millimeters. It only bounds what a join is forgiven,
// so it errs on the long side. With 10.5 mm, a short stroke on a tight curve would fail to join.
const longest_straight: F32 = 14

// A join on a curve is smoothed this many times more, over this many places on each side. That's in
// full if the curve's radius is no more than this many millimeters, and not at all if it's
// straight.
const blending_passes = 24
const blending_span = 36
const blending_radius: F32 = 40

// How the hand was curving near one place on the track, in radians a millimeter. It's measured
// clear of the straight ends.
fn curvature_near(score: Score, i: Int) -> F32 {
  last = score.track.size - 1
  margin = min(straight_span, last / 2)
  (F32(bend_at(score.track, i.clamp(margin, last - margin))) / 10).to_radians()
}

// How far the hand may have turned that the wheel doesn't show, in radians. It's at place `i`,
// which is `inset` steps from an end of the score, and over a `gap` beyond that end.
fn hidden_turn(score: Score, way: Int, i: Int, inset: Int, gap: F32) -> F32 {
  // The missing curve grows evenly toward the end, so the missing turn grows as a square.
  share = max(1 - F32(inset) * step_length / longest_straight, 0)
  curvature_near(score, i) * F32(way) * (longest_straight / 2 * share * share + gap)
}

// A score's track, where it lies now, with its curve carried on to both ends.
fn with_curved_ends(score: Score) -> List<Vec2> {
  track = score.track
  var places = track.map(place => place + score.shift)
  last = track.size - 1
  for (end, way) in [(0, 1), (last, -1)] {
    curvature = curvature_near(score, end)
    right = (track[end + way] - track[end]).normalize_or_zero().perpendicular() * F32(way)
    for k in 0..min(straight_span, last) {
      places[end + way * k] += right * drift(curvature, F32(straight_span - k) * step_length)
    }
  }

  places
}

// How far the wheel is from the hand's curve, `d` millimeters into a straight end of length L. The
// curvature that's missing there is c d / L. Summed along the way, that's a turn of c d² / 2L, and
// summed again, it's this distance of c d³ / 6L.
fn drift(curvature: F32, d: F32) -> F32 {
  curvature * d * d * d / (6 * F32(straight_span) * step_length)
}

// Smooths the line around each seam that's on a curve, as the wheel would have in one stroke.
fn blended(places: [Vec2], seams: [Seam]) -> List<Vec2> {
  var shares = List.filled(places.size, F32(0))
  for seam in seams {
    strength = min(seam.curvature * blending_radius, 1)
    for i in max(seam.after - blending_span, 0)..min(seam.after + blending_span, places.size) {
      shares[i] = max(shares[i], smoothstep(0, 1, seam.nearness(i, blending_span)) * strength)
    }
  }

  var line: List<Vec2> = places
  for _ in 0..blending_passes {
    smooth = smoothed(line)
    line = List.filled_by(line.size, i => line[i] + (smooth[i] - line[i]) * shares[i])
  }

  line
}
