// The ring in which a hint is to be pressed. A press opens the nearest score, hint or no hint, so
// this works out which that might be, and where it could only be the hint's own.
import shading { Vec2 }
import ../rules/score { Score, traced }
import ./bench { Bench, Lying, thumb_reach }

// A hint may be pressed anywhere within this many millimeters of its `thumb`.
pub const ring_radius: F32 = 6

// The line that the ring is drawn with counts too.
const reach = ring_radius + 1

// How far from its line the ring may be, best first. Even from the last, all of it is near enough
// for a press to open the line.
const asides: List<F32> = [0, 5, -5, 10, -10]

// The ring is tried at one in this many of the line's marks. It's odd, since they're taken from
// each side of the thumb in turn.
const spacing = 5

// One mark of the score with this `number`, and where that is on the light box.
pub data Opening { number: Int, mark: Int, at: Vec2 }

// Every mark at which a press in the ring could open this piece, and perhaps a few more.
pub fn openings(piece: Lying, middle: Vec2) -> List<Opening> {
  var near = List<Opening>()
  for number, stretch in piece.shard.scores {
    for mark, at in places_of(stretch, piece.offset) {
      if (at - middle).length() <= thumb_reach + reach { near.push(Opening { number, mark, at }) }
    }
  }

  // The nearest marks rule out the most, so they're tried first.
  rivals = near.map(opening => opening.at).sorted_by(at => (at - middle).length())
  near.filter(opening => not rivals.any(rival => is_always_nearer(rival, opening.at, middle)))
}

// Whether one place is nearer than another to every part of the ring. That's so if the ring lies
// wholly on its side of the line that's halfway between them.
fn is_always_nearer(one: Vec2, other: Vec2, middle: Vec2) -> Bool {
  (middle - (one + other) / 2).dot(one - other) > reach * (one - other).length()
}

// The best place for the ring at which any press opens the stretch of this line that passes by
// `thumb`, whichever way it's traced. That's on the line and near `thumb`, if it can be.
pub fn clear_place(bench: Bench, line: [Vec2], thumb: Vec2) -> Vec2? {
  tracings = [try Tracing.of(bench, line, thumb), try Tracing.of(bench, line.reversed(), thumb)]
  marks = tracings[0].pressed
  var steps =
    List.filled_by(marks.size - 1, i => (marks[i], (marks[i + 1] - marks[i]).normalize_or_zero()))
  steps.sort_by(((at, _)) => (at - thumb).length())
  for aside in asides {
    for i in 0..steps.size by spacing {
      (at, along) = steps[i]
      middle = at + along.perpendicular() * aside
      is_clear = tracings.all(tracing => tracing.is_clear_at(middle))
      if is_clear and not bench.pieces[1..].any(piece => is_under_ring(piece, middle)) {
        return middle
      }
    }
  }

  none
}

fn is_under_ring(piece: Lying, middle: Vec2) -> Bool {
  piece.shard.outline.distance_to(middle - piece.offset) <= ring_radius
}

// The marks on the bench once a line is traced: those of the stretch to be `pressed`, and the rest.
data Tracing { pressed: List<Vec2>, others: List<Vec2> }

fn Tracing.of(bench: Bench, line: [Vec2], thumb: Vec2) -> Tracing? {
  var fresh = bench.under(traced(line)).map(stretch => places_of(stretch, Vec2.zero()))
  fresh.sort_by(places => places.map(at => (at - thumb).length()).min() else 0)
  earlier = bench.pieces.flat_map(
    piece => piece.shard.scores.flat_map(stretch => places_of(stretch, piece.offset))
  )
  Tracing { pressed: try fresh.first(), others: earlier + fresh[1..].flat_map(places => places) }
}

fn Tracing.is_clear_at(self, middle: Vec2) -> Bool {
  // Only the marks near the ring can decide it.
  far = (@pressed.map(mark => (mark - middle).length()).min() else 0) + 2 * reach
  near = @pressed.filter(mark => (mark - middle).length() <= far)
  @others.all(other => {
    (other - middle).length() > far or near.any(mark => is_always_nearer(mark, other, middle))
  })
}

fn places_of(stretch: Score, offset: Vec2) -> List<Vec2> {
  stretch.marks.map(mark => mark.at.at() + offset)
}
