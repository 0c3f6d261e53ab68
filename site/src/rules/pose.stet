// Where a pattern lies. It can be slid and turned, but never flipped or resized.
import shading { Vec2, direction }

// The pattern is turned clockwise about its middle, which is at `middle`.
pub data Pose { middle: Vec2 = Vec2.zero(), degrees: Int = 0 }

pub fn Pose.radians(self) -> F32 { F32(@degrees).to_radians() }

// Where a place on the pattern lies.
pub fn Pose.place(self, on_pattern: Vec2) -> Vec2 {
  on_pattern.rotate(direction(@radians())) + @middle
}

pub fn Pose.places(self, on_pattern: [Vec2]) -> List<Vec2> {
  on_pattern.map(place => @place(place))
}

// The place on the pattern that lies here.
pub fn Pose.on_pattern(self, place: Vec2) -> Vec2 {
  (place - @middle).rotate(direction(-@radians()))
}

pub fn Pose.moved_by(self, way: Vec2) -> Pose { Pose { ..self, middle: @middle + way } }
