// The pattern while she lays it out. The bench knows nothing of this until she has finished.
import shading { Vec2, direction }
import ../rules/pose { Pose }
import ../rules/score { angle_between }
import ./bench { over_box }
import ./ruler { Nudge }

// The handle is this many millimeters from the middle, and is caught within `handle_reach` of that.
const handle_length: F32 = 50
const handle_reach: F32 = 12

// Each has the place where her hand came down, and the pose that the pattern had then.
type Hold = sliding(Vec2, Pose) | turning(Vec2, Pose)

// The handle sticks out at `arm` degrees clockwise from the pattern's own right.
pub type Laying { pub readonly pose: Pose, arm: Int = -90, hold: Hold? = none }

pub fn Laying.new(pose: Pose) -> Laying {
  var laying = Laying { pose }
  laying.keep_handle_in_reach()
  laying
}

pub fn Laying.handle(self) -> Vec2 { @handle_at(@arm) }

fn Laying.handle_at(self, arm: Int) -> Vec2 {
  @pose.place(direction(F32(arm).to_radians()) * handle_length)
}

pub fn Laying.is_held(self) -> Bool { @hold is not none }

pub fn Laying.grab(edit self, at: Vec2) {
  is_on_handle = (at - @handle()).length() <= handle_reach
  @hold = if is_on_handle { :turning(at, @pose) } else { :sliding(at, @pose) }
}

pub fn Laying.drag_to(edit self, at: Vec2) {
  match copy @hold {
    some(:sliding(from, before)) => @slide_to(before.middle + (at - from))
    some(:turning(from, before)) => {
      turn = angle_between(from - before.middle, at - before.middle).to_degrees()
      @turn_to(before.degrees + turn.round().to_int_clamped(-180, 180))
    }
    none => {}
  }
}

pub fn Laying.let_go(edit self) {
  @hold = none
  @keep_handle_in_reach()
}

// The ruler's keys move it as they would the ruler, but a pattern doesn't bend.
pub fn Laying.nudge(edit self, nudge: Nudge) {
  match nudge {
    :slide(way) => @slide_to(@pose.middle + way)
    :turn(degrees) => @turn_to(@pose.degrees + degrees)
    :bow(_) => {}
  }
}

fn Laying.slide_to(edit self, middle: Vec2) {
  @pose.middle = over_box(middle)
  @keep_handle_in_reach()
}

fn Laying.turn_to(edit self, degrees: Int) {
  @pose.degrees = degrees.floor_mod(360)
  if not @is_held() { @keep_handle_in_reach() }
}

// A handle that would leave the light box goes around to another side.
fn Laying.keep_handle_in_reach(edit self) {
  arms = [0, 180, 90, 270].map(turn => (@arm + turn).floor_mod(360))
  @arm = arms.min_by(arm => (over_box(@handle_at(arm)) - @handle_at(arm)).length())
    else panic("there are arms")
}
