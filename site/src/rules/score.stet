// The cutter's wheel, and the score that it leaves.
import math { tau }
import shading { Vec2, direction }
import ./edge { Point, step_length }
import ./glass { Bend, Glass }
import ./outline { Outline }

// The wheel trails this many millimeters behind the hand, as a caster does, which evens out tremor.
const trail: F32 = 4

// The wheel lifts before it has swung through half a turn, so a score can never cross itself.
const widest_swing: F32 = 0.495 * tau

const smoothing_passes = 10

// A bend is measured over this many steps on each side.
const bend_span = 4

// A score can't be seen or pressed this near an edge, in millimeters. It still holds a crack.
const edge_margin: F32 = 0.3
const fewest_marks = 4

pub data Mark { at: Point, bend: Bend }

// An unbroken stretch of score, with a mark at each step. `track` is the whole line that the wheel
// drew, and the stretch begins at its place number `first`. It has since been moved by `shift`.
pub type Score {
  pub readonly marks: List<Mark>,
  pub readonly track: List<Vec2>,
  pub readonly first: Size = 0,
  pub readonly shift: Vec2 = Vec2.zero(),
}
  // However a score is moved or cut short, each mark has the bend of the line that was drawn.
  claim @first + @marks.size <= @track.size
  claim every i, mark in @marks {
    mark.at == Point.near(@track[@first + i] + @shift) and mark.bend == bend_at(@track, @first + i)
  }

// The places should be a step apart.
pub fn Score.along(take track: List<Vec2>) -> Score {
  claim identical(result.track, track) and result.marks.size == track.size

  Score { marks: [], track }.whole()
}

// One pass of the cutter. `swing` has the least and the greatest heading that it has had.
pub type Stroke {
  pub readonly wheel: Vec2,
  pub readonly has_lifted: Bool = false,
  track: List<Vec2>,
  hand: Vec2,
  heading: F32 = 0,
  swing: (F32, F32)? = none,
}

pub fn Stroke.new(at: Vec2) -> Stroke { Stroke { wheel: at, track: [at], hand: at } }

pub fn Stroke.pull_to(edit self, hand: Vec2) {
  @hand = hand
  @roll_within(trail + step_length)
}

// Lets the wheel catch up with the hand. Its last step is longer, so that the score ends where the
// hand did, and meets the same others whichever way it was drawn.
pub fn Stroke.finish(edit self) {
  @roll_within(step_length)
  if @has_lifted or @track.size == 1 { return }
  @wheel += direction(@heading) * max((@hand - @wheel).dot(direction(@heading)), 0)
  @track[@track.size - 1] = @wheel
}

fn Stroke.roll_within(edit self, distance: F32) {
  while not @has_lifted and (@hand - @wheel).length() >= distance {
    heading = @heading + angle_between(direction(@heading), @hand - @wheel)
    (least, greatest) = @swing else (heading, heading)
    swing = (min(least, heading), max(greatest, heading))
    @has_lifted = swing.1 - swing.0 > widest_swing
    if @has_lifted { return }

    (@heading, @swing) = (heading, swing)
    @wheel += direction(heading) * step_length
    @track.push(@wheel)
  }
}

// The score that the stroke would leave, if there were glass under all of it.
pub fn Stroke.score(self) -> Score {
  var track = copy @track
  for _ in 0..smoothing_passes { track = smoothed(track) }
  Score.along(track)
}

pub fn smoothed(track: [Vec2]) -> List<Vec2> {
  List.filled_by(track.size, i => {
    is_end = i == 0 or i == track.size - 1
    if is_end { track[i] } else { (track[i - 1] + track[i] * 2 + track[i + 1]) / 4 }
  })
}

// How sharply a line turns at one of its places.
pub fn bend_at(track: [Vec2], i: Int) -> Bend {
  span = min(bend_span, min(i, track.size - 1 - i))
  if span == 0 { return 0 }
  turn = angle_between(track[i] - track[i - span], track[i + span] - track[i]).to_degrees()

  // Smoothing or a join can leave steps of any length, and short ones would hide a tight curve.
  var length: F32 = 0
  for k in i - span..i + span { length += (track[k + 1] - track[k]).length() }
  centimeters = max(length / 2, 1e-3) / 10
  (turn / centimeters).round().to_int_clamped(-360, 360)
}

// How far to turn from one direction to another, in radians. It's positive to the right.
pub fn angle_between(from: Vec2, to: Vec2) -> F32 { from.cross(to).atan2(from.dot(to)) }

pub fn Score.moved_by(self, way: Vec2) -> Score {
  claim identical(result.track, @track) and identical(result.shift, @shift + way)
  claim result.first == @first and result.marks.size == @marks.size

  shift = @shift + way
  marks = List.filled_by(@marks.size, i => Mark {
    ..@marks[i],
    at: Point.near(@track[@first + i] + shift),
  })

  Score { ..self, marks, shift }
}

// All of the line that this is a stretch of, where it lies now.
pub fn Score.whole(self) -> Score {
  claim result.is_whole_of(self)

  marks = List.filled_by(@track.size, i => Mark {
    at: Point.near(@track[i] + @shift),
    bend: bend_at(@track, i),
  })

  Score { ..self, marks, first: 0 }
}

pub spec fn Score.is_whole_of(self, stretch: Score) -> Bool {
  identical(@track, stretch.track)
    and identical(@shift, stretch.shift)
    and @marks.size == @track.size
}

// The stretches of the score that lie on one piece of glass.
pub fn Score.on(self, outline: Outline) -> List<Score> {
  claim every stretch in result { stretch.is_stretch_of(self, outline) }

  var stretches = List<Score>(), start = 0
  for end in 0..=@marks.size {
    invariant 0 <= start <= end and (start == 0 or not @marks[start - 1].lies_on(outline))
    invariant every i in start..end { @marks[i].lies_on(outline) }

    if end < @marks.size and @marks[end].lies_on(outline) { continue }
    if end - start >= fewest_marks {
      stretches.push(Score { ..self, marks: @marks[start..end], first: @first + start })
    }

    start = end + 1
  }

  stretches
}

// A stretch is all on the glass, and ends only where the score did or where it left the glass.
pub spec fn Score.is_stretch_of(self, score: Score, outline: Outline) -> Bool {
  (start, end) = (@first - score.first, @first - score.first + @marks.size)
  identical(@track, score.track)
    and identical(@shift, score.shift)
    and 0 <= start < end <= score.marks.size
    and (every mark in @marks { mark.lies_on(outline) })
    and (start == 0 or not score.marks[start - 1].lies_on(outline))
    and (end == score.marks.size or not score.marks[end].lies_on(outline))
}

fn Mark.lies_on(self, outline: Outline) -> Bool {
  outline.contains(@at) and outline.distance_to(@at.at()) < -edge_margin
}

pub fn Score.is_too_sharp_for(self, glass: Glass) -> Bool {
  @marks.any(mark => mark.bend.abs() > glass.allows)
}

// The number of the mark that's nearest to a place.
pub fn Score.nearest_to(self, place: Vec2) -> Int {
  var nearest = 0
  for i, mark in @marks {
    if (mark.at.at() - place).length() < (@marks[nearest].at.at() - place).length() { nearest = i }
  }

  nearest
}

// Where a place on its track lies now.
pub fn Score.place(self, i: Int) -> Vec2 { @track[i] + @shift }

// Whether a place on its track is among its marks, which are on the glass.
pub fn Score.has_place(self, i: Int) -> Bool { @first <= i < @first + @marks.size }

// The number of the track's last place if `way` is positive, and otherwise of its first.
pub fn Score.end_toward(self, way: Int) -> Int {
  if way > 0 { @track.size - 1 } else { 0 }
}

// The nearest point between its marks, after the number of the place where that step begins.
pub fn Score.nearest_step(self, to: Vec2) -> (Int, Vec2) {
  var nearest = (Int(@first), @place(@first))
  for i in @first..@first + @marks.size - 1 {
    (from, span) = (@place(i), @place(i + 1) - @place(i))
    point = from + span * shading.saturate((to - from).dot(span) / max(span.length_squared(), 1e-6))
    if (point - to).length_squared() < (nearest.1 - to).length_squared() { nearest = (i, point) }
  }

  nearest
}

// The score that a hand leaves as it passes through these places.
pub fn traced(places: [Vec2]) -> Score {
  var stroke = Stroke(places.first() else return Score.along([]))
  for place in places { stroke.pull_to(place) }
  stroke.finish()
  stroke.score()
}
