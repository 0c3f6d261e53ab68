// The cutter's wheel, and the score that it leaves.
import math { tau }
import shading { Vec2, direction }
import ./edge { Point, step_length }
import ./glass { Bend }
import ./outline { Outline }

// The wheel trails this many millimeters behind the hand, as a caster does, which evens out tremor.
const trail: F32 = 4

// The wheel lifts before it has swung through half a turn, so a score can never cross itself.
const widest_swing: F32 = 0.495 * tau

const smoothing_passes = 10

// A bend is measured over this many steps on each side.
const bend_span = 4

// A score fades out this near an edge, in millimeters.
const edge_margin: F32 = 0.3
const fewest_marks = 4

pub data Mark { at: Point, bend: Bend }

// An unbroken stretch of score, with a mark at each step.
pub data Score { marks: List<Mark> }

// One pass of the cutter. `swing` has the least and the greatest heading that it has had.
pub type Stroke {
  pub readonly wheel: Vec2,
  pub readonly has_lifted: Bool = false,
  track: List<Vec2>,
  hand: Vec2,
  heading: F32 = 0,
  swing: (F32, F32)? = none,
}

pub fn Stroke.new(at: Vec2) -> Stroke { Stroke { wheel: at, track: [at], hand: at } }

pub fn Stroke.pull_to(edit self, hand: Vec2) {
  @hand = hand
  @roll_within(trail + step_length)
}

// Lets the wheel catch up with the hand.
pub fn Stroke.finish(edit self) { @roll_within(step_length) }

fn Stroke.roll_within(edit self, distance: F32) {
  while not @has_lifted and (@hand - @wheel).length() >= distance {
    heading = @heading + angle_between(direction(@heading), @hand - @wheel)
    (least, greatest) = @swing else (heading, heading)
    swing = (min(least, heading), max(greatest, heading))
    @has_lifted = swing.1 - swing.0 > widest_swing
    if @has_lifted { return }

    (@heading, @swing) = (heading, swing)
    @wheel += direction(heading) * step_length
    @track.push(@wheel)
  }
}

// The score that the stroke would leave, if there were glass under all of it.
pub fn Stroke.score(self) -> Score {
  var track = copy @track
  for _ in 0..smoothing_passes { track = smoothed(track) }
  Score {
    marks: List.filled_by(track.size, i => Mark {
      at: Point.near(track[i]),
      bend: bend_at(track, i),
    }),
  }
}

fn smoothed(track: [Vec2]) -> List<Vec2> {
  List.filled_by(track.size, i => {
    is_end = i == 0 or i == track.size - 1
    if is_end { track[i] } else { (track[i - 1] + track[i] * 2 + track[i + 1]) / 4 }
  })
}

fn bend_at(track: [Vec2], i: Int) -> Bend {
  span = min(bend_span, min(i, track.size - 1 - i))
  if span == 0 { return 0 }
  turn = angle_between(track[i] - track[i - span], track[i + span] - track[i]).to_degrees()
  centimeters = F32(span) * step_length / 10
  (turn / centimeters).round().to_int_clamped(-360, 360)
}

// How far to turn from one direction to another, in radians. It's positive to the right.
pub fn angle_between(from: Vec2, to: Vec2) -> F32 { from.cross(to).atan2(from.dot(to)) }

pub fn Score.moved_by(self, shift: Vec2) -> Score {
  Score { marks: @marks.map(mark => Mark { ..mark, at: Point.near(mark.at.at() + shift) }) }
}

// The stretches of the score that lie on one piece of glass.
pub fn Score.on(self, outline: Outline) -> List<Score> {
  var stretches = List<Score>(), marks = List<Mark>()
  for mark in @marks {
    if outline.contains(mark.at) and outline.distance_to(mark.at.at()) < -edge_margin {
      marks.push(mark)
    } else if not marks.is_empty() {
      stretches.push(Score { marks: replace(edit marks, []) })
    }
  }

  stretches.push(Score { marks })
  stretches.filter(stretch => stretch.marks.size >= fewest_marks)
}

// The number of the mark that's nearest to a place.
pub fn Score.nearest_to(self, place: Vec2) -> Int {
  var nearest = 0
  for i, mark in @marks {
    if (mark.at.at() - place).length() < (@marks[nearest].at.at() - place).length() { nearest = i }
  }

  nearest
}

// The score that a hand leaves as it passes through these places.
pub fn traced(places: [Vec2]) -> Score {
  var stroke = Stroke(places.first() else return Score { marks: [] })
  for place in places { stroke.pull_to(place) }
  stroke.finish()
  stroke.score()
}
