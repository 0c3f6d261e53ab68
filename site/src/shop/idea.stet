// Draws up ideas for the next cut, and makes a plan of each.
import shading { Vec2, direction, noise, vec2 }
import ../rules/curve
import ../rules/edge { Point, step_length }
import ../rules/outline { Outline }
import ../rules/score
import ../rules/side { Side, sides_of }
import ./bench { Bench }
import ./plan { Kind, Plan }

// A line to score along, before it's carried on to the edges of the glass. Its places are on the
// pattern, wherever that lies.
pub data Idea { kind: Kind, line: List<Vec2> }

// The boldest come first. Hollows are cut while there's still plenty of glass to hold their horns.
pub fn ideas(bench: Bench) -> List<Idea> {
  var sides = sides_of(bench.template).filter(side => not is_cut(side, bench))
  sides.sort_by(side => (side.turn > -60, -side.places.size))
  sides.flat_map(side => if side.turn < -20 { bites(side) } else { slices(side) }) + nibbles(bench)
}

fn is_cut(side: Side, bench: Bench) -> Bool {
  gaps = bench.fit.gaps
  List.filled_by(side.places.size, k => gaps[(side.first + k) % gaps.size]).all(gap => gap > -2.5)
}

// The whole hollow, and then shallower and shallower lines between its two horns.
fn bites(side: Side) -> List<Idea> {
  if not side.is_deep_hollow() {
    return [Idea { kind: :side, line: side.places }] + arcs(side.places, side.turn, 8)
  }

  // Its horns have to be kept, and a side stops two steps short of them.
  (places, last) = (side.places, side.places.size - 1)
  line = [places[0] * 3 - places[1] * 2] + places + [places[last] * 3 - places[last - 1] * 2]

  // It's deeper than any arc, so the last bites are between the deepest arc and the hollow itself.
  round = curve.arc(line[0], line[line.size - 1], side.turn.to_radians())
  deep = List.filled_by(8, k => Idea { kind: :bite, line: blend(places, round, F32(k + 1) / 8) })
  [Idea { kind: :hollow, line: places }] + deep + arcs(line, side.turn, 12)
}

fn arcs(line: [Vec2], turn: F32, count: Int) -> List<Idea> {
  List.filled_by(count, k => Idea {
    kind: :bite,
    line: curve.arc(
      line[0],
      line[line.size - 1],
      (turn * F32(count - 1 - k) / F32(count)).to_radians(),
    ),
  })
}

// A line that's this `share` of the way from one to the other.
fn blend(one: [Vec2], other: [Vec2], share: F32) -> List<Vec2> {
  List.filled_by(one.size, i => {
    along = F32(i * (other.size - 1)) / F32(one.size - 1)
    step = along.to_int_clamped(0, other.size - 2)
    one[i].mix(other[step].mix(other[step + 1], along - F32(step)), share)
  })
}

// The whole of an outward curve, and then shorter and shorter parts of it.
fn slices(side: Side) -> List<Idea> {
  var found = List<Idea>()
  for parts in [1, 2, 3, 5] {
    size = side.places.size / parts
    if size < 4 or side.turn / F32(parts) > 150 { continue }
    for k in 0..parts {
      found.push(Idea { kind: :side, line: side.places[k * size..(k + 1) * size] })
    }
  }

  found
}

// Straight cuts across whatever sticks out the most. A sharp nub is too narrow to hold a score,
// unless that goes across it at a slant.
fn nibbles(bench: Bench) -> List<Idea> {
  proudest = bench.pieces[0].pattern_at(bench.pose).on_pattern(bench.fit.proudest)
  nearest = bench.template.corners().min_by(corner => (corner - proudest).length()) else return []
  outward = (proudest - nearest).normalize_or_zero()
  cuts: List<(F32, F32)> = [(0.5, 0), (2, 0), (3.5, 0), (0.5, 0.7), (0.5, -0.7)]
  cuts.map(((margin, slant)) => {
    (middle, along) =
      (nearest + outward * margin, outward.perpendicular().rotate(direction(slant)) * 3)
    Idea { kind: :nibble, line: curve.arc(middle - along, middle + along, 0) }
  })
}

// It's none if the line misses the glass that's over the pattern.
pub fn Idea.plan(self, bench: Bench) -> Plan? {
  piece = bench.pieces[0]
  glass = piece.shard.outline
  line = run_on(run_on(piece.pattern_at(bench.pose).places(@line), glass).reversed(), glass)
  is_careful = @kind is :hollow | :bite
  places = if is_careful {
    line
  } else {
    line.map(place => place + tremor(place, bench.sheet.seed))
  }

  longest = try score.traced(places).on(glass).max_by(stretch => stretch.marks.size)
  Plan {
    kind: @kind,
    places: places.map(place => place + piece.offset),
    thumb: longest.marks[longest.marks.size / 2].at.at() + piece.offset,
    pressure: if longest.is_too_sharp_for(bench.sheet.glass) { 2 } else { 7 },
  }
}

// Carries a line straight on, until it's a little way off the glass.
fn run_on(line: [Vec2], glass: Outline) -> List<Vec2> {
  step = (line[line.size - 1] - line[line.size - 2]).normalize_or_zero() * step_length
  var places: List<Vec2> = line, steps_off = 0
  while steps_off < 5 {
    places.push(places[places.size - 1] + step)
    steps_off = if glass.contains(Point.near(places[places.size - 1])) { 0 } else { steps_off + 1 }
  }

  places
}

// A hand wanders a little. A bite has no bend to spare for that.
fn tremor(place: Vec2, seed: u32) -> Vec2 {
  at = place / 55 + F32(seed % 500) * 3 + 10
  (vec2(noise(at), noise(at + 37)) - 0.5) * 3.4
}
