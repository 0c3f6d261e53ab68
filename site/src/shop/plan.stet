// Works out a good next cut. A break depends on nothing but the sheet, the score and the press, so
// each idea can be tried on a copy of the bench first.
import shading { Vec2, noise, vec2 }
import ../rules/curve
import ../rules/edge { Point, step_length }
import ../rules/outline { Outline, square_centimeter }
import ../rules/pull { Pressure }
import ../rules/score { angle_between }
import ./bench { Bench, Outcome }
import ./hand

// A quick tap lasts up to half a second, and the page may take some frames more to see it end.
const hardest_tap = hand.pressure_after(0.6)

// A `hollow` is a deep inward curve in one go, and a `bite` goes only part of the way into it.
pub type Kind = side | hollow | bite | nibble

// The hand passes through `places`, and then presses at `thumb`.
pub data Plan { kind: Kind, places: List<Vec2>, thumb: Vec2, pressure: Pressure }

// A stretch of the pattern between two corners. `turn` is in degrees, and is negative in a hollow.
data Side { places: List<Vec2>, turn: F32, is_cut: Bool }

// A line to score along, before it's carried on to the edges of the glass.
pub data Idea { kind: Kind, line: List<Vec2> }

// The boldest come first. Hollows are cut while there's still plenty of glass to hold their horns.
pub fn ideas(bench: Bench) -> List<Idea> {
  var sides = sides_of(bench).filter(side => not side.is_cut)
  sides.sort_by(side => (side.turn > -60, -side.places.size))
  sides.flat_map(side => if side.turn < -20 { bites(side) } else { slices(side) }) + nibbles(bench)
}

// The cut that a hint shows.
pub fn best(bench: Bench) -> Plan? {
  for idea in ideas(bench) {
    if idea.plan(bench) is some(plan) and plan.is_safe(bench) { return plan }
  }

  none
}

pub fn Plan.wants_taps(self) -> Bool { @pressure <= hardest_tap }

// No visitor can time a tap, so a cut that wants them is tried with each that she might give.
fn Plan.is_safe(self, bench: Bench) -> Bool {
  if not @wants_taps() { return @try_out(bench) == :good }
  var tapped = copy self
  for pressure in reverse 1..=hardest_tap {
    tapped.pressure = pressure
    if tapped.try_out(bench) != :good { return false }
  }

  true
}

fn sides_of(bench: Bench) -> List<Side> {
  corners = bench.template.corners()
  count = corners.size
  is_sharp = List.filled_by(count, i => turn_at(corners, i, 2).abs() > 14)
  first = is_sharp.find(true) else 0
  var sides = List<Side>(), side = Side { places: [], turn: 0, is_cut: true }
  for k in 1..=count {
    i = (first + k) % count
    if is_sharp[i] {
      sides.push(replace(edit side, Side { places: [], turn: 0, is_cut: true }))
    } else {
      side.places.push(corners[i])
      side.turn += turn_at(corners, i, 1)
      side.is_cut = side.is_cut and bench.fit.gaps[i] > -2.5
    }
  }

  sides.filter(found => found.places.size >= 4)
}

fn turn_at(ring: [Vec2], i: Int, span: Int) -> F32 {
  (before, after) = (ring[(i + ring.size - span) % ring.size], ring[(i + span) % ring.size])
  angle_between(ring[i] - before, after - ring[i]).to_degrees()
}

// The whole hollow, and then shallower and shallower arcs between its two horns.
fn bites(side: Side) -> List<Idea> {
  (start, end) = (side.places[0], side.places[side.places.size - 1])
  whole = Idea { kind: if side.turn < -100 { :hollow } else { :side }, line: side.places }
  shallower = List.filled_by(8, k => {
    Idea { kind: :bite, line: curve.arc(start, end, (side.turn * F32(7 - k) / 8).to_radians()) }
  })

  [whole] + shallower
}

// The whole of an outward curve, and then shorter and shorter parts of it.
fn slices(side: Side) -> List<Idea> {
  var found = List<Idea>()
  for parts in [1, 2, 3, 5] {
    size = side.places.size / parts
    if size < 4 or side.turn / F32(parts) > 150 { continue }
    for k in 0..parts {
      found.push(Idea { kind: :side, line: side.places[k * size..(k + 1) * size] })
    }
  }

  found
}

// Straight cuts across whatever sticks out the most.
fn nibbles(bench: Bench) -> List<Idea> {
  proudest = bench.fit.proudest
  nearest = bench.template.corners().min_by(corner => (corner - proudest).length()) else return []
  outward = (proudest - nearest).normalize_or_zero()
  [F32(0.5), 2, 3.5].map(margin => {
    (middle, along) = (nearest + outward * margin, outward.perpendicular() * 3)
    Idea { kind: :nibble, line: curve.arc(middle - along, middle + along, 0) }
  })
}

// It's none if the line misses the glass that's over the pattern.
pub fn Idea.plan(self, bench: Bench) -> Plan? {
  glass = bench.pieces[0].shard.outline
  line = run_on(run_on(@line, glass).reversed(), glass)
  places = line.map(place => place + tremor(place, bench.sheet.seed))
  longest = try score.traced(places).on(glass).max_by(stretch => stretch.marks.size)
  Plan {
    kind: @kind,
    places,
    thumb: longest.marks[longest.marks.size / 2].at.at(),
    pressure: if longest.is_too_sharp_for(bench.sheet.glass) { 2 } else { 7 },
  }
}

// Carries a line straight on, until it's a little way off the glass.
fn run_on(line: [Vec2], glass: Outline) -> List<Vec2> {
  step = (line[line.size - 1] - line[line.size - 2]).normalize_or_zero() * step_length
  var places: List<Vec2> = line, steps_off = 0
  while steps_off < 5 {
    places.push(places[places.size - 1] + step)
    steps_off = if glass.contains(Point.near(places[places.size - 1])) { 0 } else { steps_off + 1 }
  }

  places
}

// No hand is perfectly steady.
fn tremor(place: Vec2, seed: u32) -> Vec2 {
  at = place / 55 + F32(seed % 500) * 3 + 10
  (vec2(noise(at), noise(at + 37)) - 0.5) * 3.4
}

// A cut that `strays` runs away from its score, but only into the waste.
pub type Prospect = good | strays | useless | harmful

pub fn Plan.try_out(self, bench: Bench) -> Prospect {
  var trial = copy bench, outcome: Outcome? = :stalled
  _ = trial.score(score.traced(@places))
  while outcome == :stalled and trial.press(@thumb, @pressure) { outcome = trial.finish_crack() }

  (before, after) = (bench.fit, trial.fit)
  if after.verdict() == :spoiled or after.short() > max(before.short() + 0.5, 5) { return :harmful }
  removed = bench.pieces[0].shard.outline.area() - trial.pieces[0].shard.outline.area()
  if removed < square_centimeter / 2 and after.proud > before.proud - 0.5 { return :useless }
  if outcome is some(:broke(:ran_away, _)) { :strays } else { :good }
}
