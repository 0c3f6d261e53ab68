// Strokes that carry on from one another count as one score. This finds where they join, and makes
// the one line that a crack then follows.
import shading { Vec2, smoothstep }
import ./edge { Edge, Point, step_length }
import ./outline { Outline }
import ./score { Score, angle_between, bend_at, smoothed }

part straight_ends

// A score joins one that's within this many millimeters of its end, and degrees of its heading.
const reach: F32 = 2
const widest_turn = 15

// A step sideways is eased out over this many places on each side, so that even the widest bends
// the line by less than a degree a centimeter.
const easing_span = 24

// This evens out the spacing of the places at a join, and leaves a turn there a sharp one.
const smoothing_passes = 2

// Part of the score with this `number`, from one place on its track to another. `way` is 1 if
// that's the way that it was drawn, and otherwise -1.
data Leg { number: Int, way: Int, from: Int, to: Int }

fn Leg.steps(self) -> Int { (@to - @from) * @way }

fn Leg.reversed(self) -> Leg { Leg { ..self, way: -@way, from: @to, to: @from } }

fn Leg.heading_at(self, track: [Vec2], i: Int) -> Vec2 {
  (track[min(i + 1, track.size - 1)] - track[max(i - 1, 0)]).normalize_or_zero() * F32(@way)
}

// `ending` is all of a score that ends on the glass. The line turns by this many tenths of a
// degree, and goes on along `onward`.
data Join { ending: Leg, turn: Int, onward: Leg }

// The scores on one piece of glass, oldest first, and where they join.
pub type Network { scores: List<Score>, joins: List<Join> }

// No end that's on the glass is overlooked.
pub fn Network.new(scores: [Score], outline: Outline) -> Network {
  claim every number in 0..scores.size { has_joins_of(result.joins, scores, outline, number) }

  var joins = List<Join>()
  for number in 0..scores.size {
    // Each score so far has had both of its ends tried.
    invariant every done in 0..number { has_joins_of(joins, scores, outline, done) }

    whole = whole_of(scores, number)
    if join_for(whole, scores, outline) is some(join) { joins.push(join) }
    if join_for(whole.reversed(), scores, outline) is some(join) { joins.push(join) }
  }

  Network { scores, joins }
}

spec fn has_joins_of(joins: [Join], scores: [Score], outline: Outline, number: Int) -> Bool {
  whole = whole_of(scores, number)
  (if join_for(whole, scores, outline) is some(join) { joins.has(join) })
    and (if join_for(whole.reversed(), scores, outline) is some(join) { joins.has(join) })
}

fn whole_of(scores: [Score], number: Int) -> Leg {
  Leg { number, way: 1, from: 0, to: scores[number].track.size - 1 }
}

// If several scores would do, it takes the one that turns least, and then the older.
fn join_for(ending: Leg, scores: [Score], outline: Outline) -> Join? {
  claim if result is some(join) {
    join_onto(ending, join.onward.number, scores, outline) == join
  }

  claim every number in 0..scores.size {
    if join_onto(ending, number, scores, outline) is some(other) {
      result is some(join)
        and (join.turn < other.turn or (join.turn == other.turn and join.onward.number <= number))
    }
  }

  var best: Join? = none
  for number in 0..scores.size {
    join = join_onto(ending, number, scores, outline) else continue
    if best is some(kept) and kept.turn <= join.turn { continue }
    best = join
  }

  best
}

fn join_onto(ending: Leg, number: Int, scores: [Score], outline: Outline) -> Join? {
  claim if result is some(join) {
    join.ending == ending
      and join.onward.number == number
      and number != ending.number
      and join.turn <= 150
  }

  (ended, next) = (scores[ending.number], scores[number])
  if number == ending.number or not ended.has_place(ending.to) { return none }
  meeting = try Meeting.of(ending, ended, next)
  turn = meeting.turn(ending, ended, next)
  if turn > widest_turn * 10 or meeting.crosses_gap_in(outline) { return none }
  Join { ending, turn, onward: try meeting.onward_leg(number, next) }
}

// One score ends at `tip`, with this `heading`. The `nearest` point of the next is on its `step`,
// and that score goes onward if it's followed this `way`.
data Meeting { tip: Vec2, heading: Vec2, nearest: Vec2, step: Int, way: Int }

// It's none if the next score is out of reach.
fn Meeting.of(ending: Leg, ended: Score, next: Score) -> Meeting? {
  tip = ended.place(ending.to)
  (step, nearest) = next.nearest_step(tip)
  if not is_within_reach(nearest, tip) { return none }
  heading = ending.heading_at(ended.track, ending.to)
  way = if step_of(next, step).dot(heading) > 0 { 1 } else { -1 }
  Meeting { tip, heading, nearest, step, way }
}

fn step_of(score: Score, step: Int) -> Vec2 { score.place(step + 1) - score.place(step) }

// It's in tenths of a degree. Only what the strokes' own curves don't account for is a turn.
fn Meeting.turn(self, ending: Leg, ended: Score, next: Score) -> Int {
  half_gap = max((@nearest - @tip).dot(@heading), 0) / 2
  curve = hidden_turn(ended, ending.way, ending.to, 0, half_gap)
    + hidden_turn(next, @way, @step, (@step - next.end_toward(-@way)).abs(), half_gap)
  swerve = angle_between(@heading, step_of(next, @step) * F32(@way))
  kink = swerve - swerve.clamp(min(curve, 0), max(curve, 0))
  (kink.to_degrees().abs() * 10).round().to_int_clamped(0, 1800)
}

// A piece may have a gap of its own.
fn Meeting.crosses_gap_in(self, outline: Outline) -> Bool {
  hop = Edge { from: Point.near(@tip), to: Point.near(@nearest) }
  outline.edges.any(side => hop.touches(side))
}

// The part of the next score that's at least half a step beyond the tip, if there is any.
fn Meeting.onward_leg(self, number: Int, next: Score) -> Leg? {
  var onward = Leg { number, way: @way, from: @step + max(-@way, 0), to: next.end_toward(@way) }
  while (next.place(onward.from) - @tip).dot(@heading) < step_length / 2 {
    if onward.steps() == 0 { return none }
    onward.from += @way
  }

  onward
}

// This goes by whole hundredths, so that the last digits of a float decide nothing.
fn is_within_reach(one: Vec2, other: Vec2) -> Bool {
  ((one - other).length() * 100).round() <= reach * 100
}

// The line that runs through one mark of one score. It's none if no other score joins that one.
pub fn Network.line_through(self, number: Int, mark: Int) -> Score? {
  stretch = @scores[number]
  from = @anchor(number, stretch.first + mark)
  behind = @legs_from(Leg { number, way: -1, from, to: stretch.end_toward(-1) })
  ahead = @legs_from(Leg { number, way: 1, from, to: stretch.end_toward(1) })
  if behind.size == 1 and ahead.size == 1 { return none }

  middle = Leg { ..ahead[0], from: behind[0].to }
  Score.along(@spliced(behind[1..].reversed().map(leg => leg.reversed()) + [middle] + ahead[1..]))
}

// Where two strokes overlap, it doesn't matter which is pressed. So the line is followed from their
// join, and not from a loose end beside it.
fn Network.anchor(self, number: Int, pressed: Int) -> Int {
  place = @scores[number].place(pressed)
  beside = @joins.first_where(join => {
    join.onward.number == number
      and is_within_reach(@scores[join.ending.number].nearest_step(place).1, place)
  })

  beside?.onward.from else pressed
}

// Follows one score after another, until one truly ends or they've come around in a ring.
fn Network.legs_from(self, first: Leg) -> List<Leg> {
  claim result.size > 0 and result[0].number == first.number
  claim every join in @joins {
    last = result[result.size - 1]
    if join.ending.number == last.number and join.ending.way == last.way {
      @way_on(last) is some((_, next)) and any leg in result { leg.number == next.number }
    }
  }

  var legs: List<Leg> = [first]
  loop {
    last = legs.size - 1
    (leave_at, next) = @way_on(legs[last]) else return legs
    if legs.any(leg => leg.number == next.number) { return legs }
    legs[last].to = leave_at
    legs.push(next)
  }
}

// The place to leave a leg, and the leg that comes next.
fn Network.way_on(self, leg: Leg) -> (Int, Leg)? {
  at_end =
    @joins.first_where(join => join.ending.number == leg.number and join.ending.way == leg.way)
  if at_end is some(join) { return (leg.to, join.onward) }
  if not @scores[leg.number].has_place(leg.to) { return none }

  // A stroke may overshoot a join, and end astray. Then the join is taken from its other side, so
  // long as that leads farther.
  forks = @joins.filter(join => {
    (onward, overshoot) = (join.onward, Leg { ..leg, from: join.onward.from }.steps())
    onward.number == leg.number
      and onward.way != leg.way
      and overshoot <= min(leg.steps(), join.ending.steps())
  })

  fork = try forks.min_by(join => join.turn)
  (fork.onward.from, fork.ending.reversed())
}

// Makes one line of several legs, which keeps within reach of them. Its bends are then measured
// like any other line's, so steps that add up to a curve are a bend too.
fn Network.spliced(self, legs: [Leg]) -> List<Vec2> {
  var places = List<Vec2>(), seams = List<Seam>(), heading = Vec2.zero(), curvature: F32 = 0
  for leg in legs {
    score = @scores[leg.number]
    track = with_curved_ends(score)
    if places.last() is some(last) {
      across = (heading + leg.heading_at(track, leg.from)).normalize_or_zero().perpendicular()
      seams.push(Seam {
        after: places.size,
        sidestep: across * (track[leg.from] - last).dot(across),
        curvature: max(curvature.abs(), curvature_near(score, leg.from).abs()),
      })
    }

    for k in 0..=leg.steps() { places.push(track[leg.from + k * leg.way]) }
    (heading, curvature) = (leg.heading_at(track, leg.to), curvature_near(score, leg.to))
  }

  var line = blended(eased(places, seams), seams)
  for _ in 0..smoothing_passes { line = smoothed(line) }
  line
}

// Two legs meet just before place number `after`. `curvature` is that of the more curved.
data Seam { after: Int, sidestep: Vec2, curvature: F32 }

// This falls from 1 at the seam to 0 at `span` places from it.
fn Seam.nearness(self, i: Int, span: Int) -> F32 { 1 - (F32(i - @after) + 0.5).abs() / F32(span) }

// At each step sideways, the line is drawn halfway over from both sides.
fn eased(places: [Vec2], seams: [Seam]) -> List<Vec2> {
  var shifts = List.filled(places.size, Vec2.zero())
  for seam in seams {
    for i in max(seam.after - easing_span, 0)..min(seam.after + easing_span, places.size) {
      share = seam.nearness(i, easing_span)
      shifts[i] += seam.sidestep * share * share * (if i < seam.after { 0.5 } else { -0.5 })
    }
  }

  List.filled_by(places.size, i => places[i] + shifts[i] * (reach / max(shifts[i].length(), reach)))
}
