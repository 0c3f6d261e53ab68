// A bendy ruler, which lets someone with only a keyboard score any line or arc.
import shading { Vec2, direction }
import ../rules/edge { step_length }
import ../rules/glass { Bend }
import ./bench

const sharpest: Bend = 50

// Each half runs on straight after turning by this many degrees, so that they never cross.
const widest_turn: F32 = 80

pub type Nudge = slide(millimeters: Vec2) | turn(degrees: Int) | bow(Bend)

// At its middle, it heads this many degrees clockwise from the right.
pub data Ruler { middle: Vec2 = Vec2.zero(), heading: Int = 90, bend: Bend = 0 }

pub fn Ruler.nudge(edit self, nudge: Nudge) {
  match nudge {
    :slide(way) => @middle = bench.over_box(@middle + way)
    :turn(degrees) => @heading = (@heading + degrees).floor_mod(360)
    :bow(more) => @bend = (@bend + more).clamp(-sharpest, sharpest)
  }
}

// It reaches right across the light box.
pub fn Ruler.places(self) -> List<Vec2> { @half(-1).reversed() + @half(1)[1..] }

fn Ruler.half(self, way: F32) -> List<Vec2> {
  var places = List<Vec2>(), place = @middle
  while (place / bench.half_size).max_abs_component() <= 1 {
    places.push(place)
    centimeters = (F32(places.size) - 0.5) * step_length / 10
    turn = (F32(@bend) * centimeters).clamp(-widest_turn, widest_turn)
    place += direction((F32(@heading) + turn * way).to_radians()) * (step_length * way)
  }

  places
}
