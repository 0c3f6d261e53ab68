// A crack, which opens where the score is pressed and runs both ways until it finds an edge.
// Its steps say `uses nothing`, so no clock or dice can have a say in how the glass breaks.
import shading { Vec2, direction, noise, vec2 }
import ./edge { Edge, Point, backward, is_chain, step_length }
import ./glass { Glass }
import ./outline { Outline }
import ./pull { Pressure, Pulls }
import ./score { Mark, Score, bend_at }
import ./trail { Trail }

// A score that ends within this many steps of an edge counts as having reached it.
const forgiven_steps = 5

// A crack that has `stalled` needs another press. One that has `died` found no way out, as when it
// meets itself or is wedged in a sliver, and leaves the glass whole.
pub type Progress = running | stalled | through | died

// How well a crack kept to its score, from best to worst.
pub type Course = followed | outran_score | ran_away

// One of the two ends. `pulls` is what it's weighing now.
pub type Arm {
  pub readonly trail: Trail,
  pub readonly heading: Vec2,
  pub readonly pulls: Pulls = Pulls { bend: 0, groove: 1, straight: 0, edge: 0 },
  is_stuck: Bool = false,
}
  // A deep curve can't be taken in one go. More than 20 mm from the edge, a crack follows no bend
  // that's over one and a half times what the glass allows, however lightly it's pressed.
  claim @trail.allows >= 10
  claim every mark in @trail.marks[..@trail.ridden] {
    2 * mark.bend.abs() <= 3 * @trail.allows or pull.is_near_edge(@trail.outline, mark.at)
  }

  // The crack so far is a gap too. A step touches no earlier one but that which it goes on from.
  claim every i, step in @trail.gone() {
    every earlier in @trail.gone()[..i] { earlier.to == step.from or not step.touches(earlier) }
  }

// It opened at mark number `mark` of `score`, which is the whole line that the wheel drew. So the
// groove holds it right up to an edge, and past one that it only skims.
pub type Crack {
  pub readonly ahead: Arm,
  pub readonly behind: Arm,
  pub readonly glass: Glass,
  pub readonly seed: u32,
  pub readonly score: Score,
  pub readonly mark: Size,
  pub readonly pressure: Pressure = 1,
  steps_left: Int = 0,
}
  // Both ends are in one piece, and are given its glass's allowance and the score that was pressed.
  claim @behind.trail.outline == @ahead.trail.outline
  claim @ahead.trail.allows == @glass.allows and @behind.trail.allows == @glass.allows
  claim @score.marks.size == @score.track.size
  claim @mark < @score.marks.size and @ahead.trail.marks == @score.marks[@mark..]
  claim @behind.trail.marks.size == @mark + 1 and every i, passed in @behind.trail.marks {
    passed.at == @score.marks[@mark - i].at and passed.bend == -@score.marks[@mark - i].bend
  }

  // The two ends meet only where they began.
  claim @ahead.keeps_off(@behind.trail.gone())

spec fn Arm.keeps_off(self, other: [Edge]) -> Bool {
  every step in @trail.gone() {
    every side in other { side.from == step.from or not step.touches(side) }
  }
}

// The rule about leaving the score, in terms of only the line that was drawn and the kind of glass.
pub proof fn keeps_to_score(crack: Crack, is_ahead: Bool) {
  spec trail = if is_ahead { crack.ahead.trail } else { crack.behind.trail }
  spec way = if is_ahead { 1 } else { -1 }
  spec (score, last) = (crack.score, crack.mark + way * trail.ridden)
  spec has_ended = last == if is_ahead { score.track.size - 1 } else { 0 }
  claim every i in 0..trail.ridden {
    trail.steps[i].to == score.marks[crack.mark + way * (i + 1)].at
  }

  claim if not has_ended and bend_at(score.track, last).abs() <= crack.glass.allows {
    next = Edge { from: score.marks[last].at, to: score.marks[last + way].at }
    trail.steps.size == trail.ridden
      and (trail.landing is none or any side in trail.outline.edges { next.touches(side) })
  }
}

// Whether it's in this piece, of this sheet.
pub spec fn Crack.is_in(self, outline: Outline, glass: Glass, seed: u32) -> Bool {
  @ahead.trail.outline == outline and @glass == glass and @seed == seed
}

// Opens a crack at one mark of a stretch of score. It's none if that isn't on the glass.
pub fn Crack.open(outline: Outline, glass: Glass, seed: u32, stretch: Score, pressed: Int) -> Crack?
    uses nothing {
  require 0 <= pressed < stretch.marks.size
  claim if result is some(crack) {
    crack.is_in(outline, glass, seed)
      and crack.score.is_whole_of(stretch)
      and crack.mark == stretch.first + pressed
  }

  (score, mark) = (stretch.whole(), stretch.first + pressed)
  marks = score.marks
  along = marks[min(mark + 1, marks.size - 1)].at.at() - marks[max(mark - 1, 0)].at.at()
  heading = try along.normalize()
  marks_behind = marks[..=mark].reversed().map(passed => Mark { ..passed, bend: -passed.bend })
  Crack {
    ahead: Arm { trail: try Trail.of(outline, glass.allows, marks[mark..]), heading },
    behind: Arm { trail: try Trail.of(outline, glass.allows, marks_behind), heading: heading * -1 },
    glass,
    seed,
    score,
    mark,
  }
}

// A harder press carries the crack farther before it stalls.
pub fn Crack.press(edit self, pressure: Pressure) uses nothing {
  @pressure = pressure
  @steps_left = steps_for(pressure)
}

fn steps_for(pressure: Pressure) -> Int { 14 + 16 * pressure }

// Whether even the lightest tap would have carried it this far.
pub fn Crack.is_short(self) -> Bool {
  max(@ahead.trail.steps.size, @behind.trail.steps.size) < steps_for(1)
}

pub fn Crack.progress(self) -> Progress {
  if @ahead.is_stuck or @behind.is_stuck { return :died }
  if @ahead.has_landed() and @behind.has_landed() { return :through }
  if @steps_left > 0 { :running } else { :stalled }
}

// Moves each end on by one step.
pub fn Crack.step(edit self) uses nothing {
  claim @ahead.trail.outline == old @ahead.trail.outline

  if @progress() != :running { return }
  @steps_left -= 1
  @ahead.step(@pressure, grain_at(@glass, @seed, @ahead.trail.tip()), @behind.trail.path())
  @behind.step(@pressure, grain_at(@glass, @seed, @behind.trail.tip()), @ahead.trail.path())
}

// Presses again and again, until the crack has gone as far as it will.
pub fn Crack.run_out(edit self, pressure: Pressure) {
  while @progress() is :running | :stalled {
    @press(pressure)
    @step()
  }
}

// From one end to the other.
pub fn Crack.path(self) -> List<Edge> {
  claim is_chain(result)

  backward(@behind.trail.path()) + @ahead.trail.path()
}

pub fn Crack.course(self) -> Course { Course.all[max(Int(@ahead.course()), Int(@behind.course()))] }

// Whether either end has taken a step across bare glass, even one that's forgiven.
pub fn Crack.has_strayed(self) -> Bool {
  @ahead.trail.steps.size > @ahead.trail.ridden or @behind.trail.steps.size > @behind.trail.ridden
}

// How near either end is to leaving the score, where 1 is the brink.
pub fn Crack.strain(self) -> F32 { max(@ahead.pulls.strain(), @behind.pulls.strain()) }

// The places where it ran away from the score.
pub fn Crack.departures(self) -> List<Vec2> {
  runaways = [@ahead, @behind].filter(arm => arm.course() == :ran_away)
  runaways.map(arm => arm.trail.marks[arm.trail.ridden].at.at())
}

// Every sheet has stresses frozen into it, which turn a loose crack one way or the other.
fn grain_at(glass: Glass, seed: u32, tip: Point) -> F32 {
  (noise(tip.at() / 14 + vec2(F32(seed % 997) * 7.3, 40)) * 2 - 1) * glass.grain
}

pub fn Arm.has_landed(self) -> Bool { @trail.landing is not none }

pub fn Arm.course(self) -> Course {
  if @trail.steps.size - @trail.ridden <= forgiven_steps { return :followed }
  if @trail.ridden == @trail.marks.size - 1 { :outran_score } else { :ran_away }
}

fn Arm.step(edit self, pressure: Pressure, grain: F32, other: [Edge]) {
  claim if old @keeps_off(other) { @keeps_off(other) }

  if @has_landed() { return }
  (tip, is_riding) = (@trail.tip(), @trail.is_riding())
  bend = if is_riding { @trail.marks[@trail.ridden].bend } else { 0 }
  @pulls = Pulls(bend, @trail.allows, pressure, pull.edge_pull(@trail.outline, tip, @heading))

  prove if not pull.is_near_edge(@trail.outline, tip) and 2 * bend.abs() > 3 * @trail.allows {
    @pulls.strain() > 1
  } by {
    pull.sharp_bend_is_lost(bend, @trail.allows, pressure, @pulls.edge)
  }

  is_held = is_riding and (bend.abs() <= @trail.allows or @pulls.strain() <= 1)
  aim = if is_held { @trail.marks[@trail.ridden + 1].at } else { @loose_aim(pressure, grain) }
  if @meets_crack(aim, other) {
    @is_stuck = true
    return
  }

  has_moved = if is_held { @trail.ride() } else { @trail.stray(aim) }
  @heading = (aim.at() - tip.at()).normalize() else @heading
  if not has_moved { @land_near(aim, other) }
}

// Where the tip goes next with no groove to hold it.
fn Arm.loose_aim(self, pressure: Pressure, grain: F32) -> Point {
  turn = ((@pulls.edge + grain) / pull.momentum(pressure)).to_radians() * step_length / 10
  Point.near(@trail.tip().at() + @heading.rotate(direction(turn)) * step_length)
}

fn Arm.land_near(edit self, aim: Point, other: [Edge]) {
  claim if old @keeps_off(other) { @keeps_off(other) }

  var corners = @trail.outline.edges.map(side => side.from)
  corners.retain(corner => (corner.at() - aim.at()).length() < 4 * step_length)
  corners.sort_by(corner => Edge { from: @trail.tip(), to: aim }.distance_to(corner.at()))
  for corner in corners {
    if not @meets_crack(corner, other) and @trail.land(corner) { return }
  }

  @is_stuck = true
}

fn Arm.meets_crack(self, aim: Point, other: [Edge]) -> Bool {
  step = Edge { from: @trail.tip(), to: aim }
  @trail.steps.any(earlier => earlier.to != step.from and step.touches(earlier))
    or other.any(earlier => earlier.from != step.from and step.touches(earlier))
}
