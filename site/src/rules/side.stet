// The sides of a pattern, and which of them are deep hollows.
import shading { Vec2 }
import ./glass { Glass }
import ./outline { Outline }
import ./score { angle_between, bend_at }

// A side stops short of the point at each end. This many more corners take that in.
const horn_size = 3

// A stretch of the pattern between two points, which begins at its corner number `first`. `turn` is
// in degrees, and is negative in a hollow.
pub data Side { first: Int, places: List<Vec2>, turn: F32 }

pub fn sides_of(template: Outline) -> List<Side> {
  corners = template.corners()
  count = corners.size
  is_sharp = List.filled_by(count, i => turn_at(corners, i, 2).abs() > 14)
  first = is_sharp.find(true) else 0
  var sides = List<Side>(), side = Side { first: first + 1, places: [], turn: 0 }
  for k in 1..=count {
    i = (first + k) % count
    if is_sharp[i] {
      sides.push(replace(edit side, Side { first: i + 1, places: [], turn: 0 }))
    } else {
      side.places.push(corners[i])
      side.turn += turn_at(corners, i, 1)
    }
  }

  sides.filter(found => found.places.size >= 4)
}

fn turn_at(ring: [Vec2], i: Int, span: Int) -> F32 {
  (before, after) = (ring[(i + ring.size - span) % ring.size], ring[(i + span) % ring.size])
  angle_between(ring[i] - before, after - ring[i]).to_degrees()
}

// It turns inward by more than 100 degrees, and more sharply than any glass allows.
pub fn Side.is_deep_hollow(self) -> Bool {
  if @turn >= -100 { return false }
  for i in 0..@places.size {
    bend = bend_at(@places, i)
    if Glass.all.all(glass => -bend > glass.allows) { return true }
  }

  false
}

// The corners of a pattern that are in a deep hollow, or at its horns.
pub fn deep_corners(template: Outline) -> List<Vec2> {
  corners = template.corners()
  sides_of(template).filter(side => side.is_deep_hollow()).flat_map(side => {
    List.filled_by(side.places.size + 2 * horn_size, k => {
      corners[(side.first - horn_size + k).floor_mod(corners.size)]
    })
  })
}
