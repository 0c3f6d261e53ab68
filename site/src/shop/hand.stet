// A hand over the bench. Dragging makes a score, and holding still builds up a press.
import shading { Vec2 }
import ../rules/pull { Pressure, hardest }
import ../rules/score { Score, Stroke }

// A thumb may slip by this many millimeters and still be pressing.
const slip: F32 = 5

const seconds_per_pressure: F32 = 0.13

pub type Grip = away | hovering | pressing(from: Vec2, seconds: F32) | scoring(Stroke)
pub type Gesture = press(at: Vec2, pressure: Pressure) | score(Score, has_lifted: Bool)

pub data Hand { at: Vec2 = Vec2.zero(), grip: Grip = :away }

pub fn Hand.move_to(edit self, at: Vec2) {
  @at = at
  if @grip is :away { @grip = :hovering }
  if @grip is :pressing(from, _) and (at - from).length() > slip { @grip = :scoring(Stroke(from)) }
  if edit @grip is :scoring(stroke) { stroke.pull_to(at) }
}

pub fn Hand.put_down(edit self) { @grip = :pressing(@at, 0) }

pub fn Hand.wait(edit self, seconds: F32) {
  if @grip is :pressing(from, held) { @grip = :pressing(from, held + seconds) }
}

// How hard it's pressing, if it is.
pub fn Hand.pressure(self) -> Pressure? {
  :pressing(_, held) = @grip else return none
  pressure_after(held)
}

pub fn pressure_after(seconds: F32) -> Pressure {
  (1 + seconds / seconds_per_pressure).to_int_clamped(1, hardest)
}

pub fn Hand.lift(edit self) -> Gesture? {
  pressure = @pressure()
  match replace(edit @grip, :hovering) {
    :pressing(from, _) => :press(from, try pressure)
    :scoring(stroke) => {
      var finished = stroke
      finished.finish()
      :score(finished.score(), finished.has_lifted)
    }
    else => none
  }
}
