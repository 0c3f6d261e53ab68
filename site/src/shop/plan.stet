// Works out a good next cut. A break depends on nothing but the sheet, the score and the press, so
// each idea can be tried on a copy of the bench first.
import shading { Vec2, direction, noise, vec2 }
import ../rules/curve
import ../rules/edge { Edge, Point, step_length }
import ../rules/nesting
import ../rules/outline { Outline, square_centimeter }
import ../rules/pose { Pose }
import ../rules/pull { Pressure, hardest }
import ../rules/score { Score }
import ../rules/side { Side, sides_of }
import ./aim
import ./bench { Bench }
import ./hand

// A quick tap lasts up to half a second, and the page may take some frames more to see it end.
const hardest_tap = hand.pressure_after(0.6)

// A `hollow` is a deep inward curve in one go, and a `bite` goes only part of the way into it.
pub type Kind = side | hollow | bite | nibble

// The hand passes through `places`, and then presses at `thumb`. They're on the light box.
pub data Plan { kind: Kind, places: List<Vec2>, thumb: Vec2, pressure: Pressure }

// A line to score along, before it's carried on to the edges of the glass. Its places are on the
// pattern, wherever that lies.
pub data Idea { kind: Kind, line: List<Vec2> }

// The boldest come first. Hollows are cut while there's still plenty of glass to hold their horns.
pub fn ideas(bench: Bench) -> List<Idea> {
  var sides = sides_of(bench.template).filter(side => not is_cut(side, bench))
  sides.sort_by(side => (side.turn > -60, -side.places.size))
  sides.flat_map(side => if side.turn < -20 { bites(side) } else { slices(side) }) + nibbles(bench)
}

// The cut that a hint shows. It breaks cleanly however she follows it, or failing that, does no
// harm. She may trace it from either end, and the wheel leaves a slightly different score each way.
pub fn best(bench: Bench) -> Plan? {
  // Dividing glass is slow if it has many scores, so breaks are judged without them.
  bare = bench.unscored()
  var harmless: Plan? = none
  for idea in ideas(bench) {
    var plan = idea.plan(bench) else continue
    if plan.try_out(bare) != :good { continue }
    plan.thumb = aim.clear_place(bench, plan.places, plan.thumb) else plan.thumb
    forward = plan.risk(bench, bare)
    if forward == :harm { continue }
    backward = Plan { ..plan, places: plan.places.reversed() }.risk(bench, bare)
    if forward == :clean and backward == :clean { return plan }
    if backward != :harm and harmless is none { harmless = plan }
  }

  harmless
}

// A place on the light box where one piece would cover the pattern wholly.
pub fn room_for_pattern(bench: Bench) -> Pose? {
  for piece in bench.pieces {
    if nesting.room_on(piece.shard.outline, bench.template) is some(pose) {
      return pose.moved_by(piece.offset)
    }
  }

  none
}

pub fn Plan.wants_taps(self) -> Bool { @pressure <= hardest_tap }

// The worst that a press in the ring could do. A `fumble` runs away or takes off too little.
type Risk = clean | fumble | harm

// No visitor can place her thumb or time a press exactly. So the piece is cracked from each mark
// that a press in the ring might open, on an old score or the new, and as hard as she might press.
fn Plan.risk(self, bench: Bench, bare: Bench) -> Risk {
  var scored = copy bench, risk = Risk.clean
  _ = scored.score(score.traced(@places))
  piece = scored.pieces[0]
  var paths = Set<List<Edge>>(), gentle_lines = List<(Int, Score)>()
  for opening in aim.openings(piece, @thumb) {
    opened = piece.shard.crack_at(opening.number, opening.mark) else continue
    if gentle_lines.has((opening.number, opened.score)) { continue }
    for pressure in reverse 1..=(if @wants_taps() { hardest_tap } else { hardest }) {
      var crack = copy opened
      crack.run_out(pressure)

      // There's no trying every mix of presses that could steer a long runaway.
      if crack.course() != :followed {
        if not crack.is_short() { return :harm }
        risk = :fumble
      }

      // Most of them take the same path, which is judged only once.
      if paths.add(crack.path()) {
        line = opened.score.moved_by(piece.offset)
        prospect = prospect_of(bare, line, line.place(opened.mark), pressure)
        if prospect == :harmful { return :harm }
        if prospect != :good { risk = :fumble }
      }

      // A groove that has held all the way would hold a lighter press too. With no yellow in it, it
      // would hold from any other mark.
      if crack.has_strayed() { continue }
      if not opened.score.is_too_sharp_for(bench.sheet.glass) {
        gentle_lines.push((opening.number, opened.score))
      }

      break
    }
  }

  risk
}

fn is_cut(side: Side, bench: Bench) -> Bool {
  gaps = bench.fit.gaps
  List.filled_by(side.places.size, k => gaps[(side.first + k) % gaps.size]).all(gap => gap > -2.5)
}

// The whole hollow, and then shallower and shallower lines between its two horns.
fn bites(side: Side) -> List<Idea> {
  if not side.is_deep_hollow() {
    return [Idea { kind: :side, line: side.places }] + arcs(side.places, side.turn, 8)
  }

  // Its horns have to be kept, and a side stops two steps short of them.
  (places, last) = (side.places, side.places.size - 1)
  line = [places[0] * 3 - places[1] * 2] + places + [places[last] * 3 - places[last - 1] * 2]

  // It's deeper than any arc, so the last bites are between the deepest arc and the hollow itself.
  round = curve.arc(line[0], line[line.size - 1], side.turn.to_radians())
  deep = List.filled_by(8, k => Idea { kind: :bite, line: blend(places, round, F32(k + 1) / 8) })
  [Idea { kind: :hollow, line: places }] + deep + arcs(line, side.turn, 12)
}

fn arcs(line: [Vec2], turn: F32, count: Int) -> List<Idea> {
  List.filled_by(count, k => Idea {
    kind: :bite,
    line: curve.arc(
      line[0],
      line[line.size - 1],
      (turn * F32(count - 1 - k) / F32(count)).to_radians(),
    ),
  })
}

// A line that's this `share` of the way from one to the other.
fn blend(one: [Vec2], other: [Vec2], share: F32) -> List<Vec2> {
  List.filled_by(one.size, i => {
    along = F32(i * (other.size - 1)) / F32(one.size - 1)
    step = along.to_int_clamped(0, other.size - 2)
    one[i].mix(other[step].mix(other[step + 1], along - F32(step)), share)
  })
}

// The whole of an outward curve, and then shorter and shorter parts of it.
fn slices(side: Side) -> List<Idea> {
  var found = List<Idea>()
  for parts in [1, 2, 3, 5] {
    size = side.places.size / parts
    if size < 4 or side.turn / F32(parts) > 150 { continue }
    for k in 0..parts {
      found.push(Idea { kind: :side, line: side.places[k * size..(k + 1) * size] })
    }
  }

  found
}

// Straight cuts across whatever sticks out the most. A sharp nub is too narrow to hold a score,
// unless that goes across it at a slant.
fn nibbles(bench: Bench) -> List<Idea> {
  proudest = bench.pieces[0].pattern_at(bench.pose).on_pattern(bench.fit.proudest)
  nearest = bench.template.corners().min_by(corner => (corner - proudest).length()) else return []
  outward = (proudest - nearest).normalize_or_zero()
  cuts: List<(F32, F32)> = [(0.5, 0), (2, 0), (3.5, 0), (0.5, 0.7), (0.5, -0.7)]
  cuts.map(((margin, slant)) => {
    (middle, along) =
      (nearest + outward * margin, outward.perpendicular().rotate(direction(slant)) * 3)
    Idea { kind: :nibble, line: curve.arc(middle - along, middle + along, 0) }
  })
}

// It's none if the line misses the glass that's over the pattern.
pub fn Idea.plan(self, bench: Bench) -> Plan? {
  piece = bench.pieces[0]
  glass = piece.shard.outline
  line = run_on(run_on(piece.pattern_at(bench.pose).places(@line), glass).reversed(), glass)
  is_careful = @kind is :hollow | :bite
  places = if is_careful {
    line
  } else {
    line.map(place => place + tremor(place, bench.sheet.seed))
  }

  longest = try score.traced(places).on(glass).max_by(stretch => stretch.marks.size)
  Plan {
    kind: @kind,
    places: places.map(place => place + piece.offset),
    thumb: longest.marks[longest.marks.size / 2].at.at() + piece.offset,
    pressure: if longest.is_too_sharp_for(bench.sheet.glass) { 2 } else { 7 },
  }
}

// Carries a line straight on, until it's a little way off the glass.
fn run_on(line: [Vec2], glass: Outline) -> List<Vec2> {
  step = (line[line.size - 1] - line[line.size - 2]).normalize_or_zero() * step_length
  var places: List<Vec2> = line, steps_off = 0
  while steps_off < 5 {
    places.push(places[places.size - 1] + step)
    steps_off = if glass.contains(Point.near(places[places.size - 1])) { 0 } else { steps_off + 1 }
  }

  places
}

// A hand wanders a little. A bite has no bend to spare for that.
fn tremor(place: Vec2, seed: u32) -> Vec2 {
  at = place / 55 + F32(seed % 500) * 3 + 10
  (vec2(noise(at), noise(at + 37)) - 0.5) * 3.4
}

// A cut that `strays` runs away from its score, but only into the waste.
pub type Prospect = good | strays | useless | harmful

pub fn Plan.try_out(self, bench: Bench) -> Prospect {
  prospect_of(bench, score.traced(@places), @thumb, @pressure)
}

fn prospect_of(bench: Bench, line: Score, thumb: Vec2, pressure: Pressure) -> Prospect {
  var trial = copy bench
  _ = trial.score(line)
  outcome = trial.press_until_parted(thumb, pressure)

  (before, after) = (bench.fit, trial.fit)
  if after.verdict() == :spoiled or after.short() > max(before.short() + 0.5, 5) { return :harmful }
  removed = bench.pieces[0].shard.outline.area() - trial.pieces[0].shard.outline.area()

  // It's worth taking off the proudest nub, even if another stands just as proud.
  is_nub_gone = trial.pieces[0].shard.outline.distance_to(before.proudest) > 0.5
  is_less_proud = is_nub_gone or after.proud <= before.proud - 0.5
  if removed < square_centimeter / 2 and not is_less_proud { return :useless }
  if outcome is some(:broke(:ran_away, _)) { :strays } else { :good }
}
