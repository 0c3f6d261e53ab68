// Lines made of circular arcs, as a designer would draw them with a compass.
import shading { Vec2, direction, vec2 }
import ./edge { step_length }

// Its places are about a step apart, in millimeters.
pub data Curve { places: List<Vec2> }

pub fn from(x: F32, y: F32) -> Curve { Curve { places: [vec2(x, y)] } }

// Goes on to a place, turning through this many degrees on the way. They're positive to the right.
pub fn Curve.to(self, x: F32, y: F32, turn: F32 = 0) -> Curve {
  last = @places.size - 1
  Curve { places: @places[..last] + arc(@places[last], vec2(x, y), turn.to_radians()) }
}

pub fn Curve.mirrored(self) -> Curve { Curve { places: @places.map(place => place * vec2(-1, 1)) } }

// The places along an arc, with both of its ends. Here the turn is in radians.
pub fn arc(start: Vec2, end: Vec2, turn: F32) -> List<Vec2> {
  // A straight line is drawn as a very slight arc, since the formula divides by the turn.
  half = if turn.abs() < 1e-5 { F32(1e-5) } else { turn / 2 }
  chord = end - start
  count = (chord.length() * half / half.sin() / step_length).round().to_int_clamped(1, 10_000)
  List.filled_by(count + 1, k => {
    along = F32(k) / F32(count)
    start + chord.rotate(direction(half * (along - 1))) * ((half * along).sin() / half.sin())
  })
}
