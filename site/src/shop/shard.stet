// A piece of glass, with all that it takes to draw it wherever it ends up.
import shading { Vec2 }
import ../rules/crack { Crack }
import ../rules/edge { Edge, Point }
import ../rules/glass { Glass }
import ../rules/join { Network }
import ../rules/outline { Outline }
import ../rules/pattern { bounds }
import ../rules/score { Score }

pub data Triangle { a: Point, b: Point, c: Point }

// Its places are all those that it had in its sheet. A score that was never broken stays on it.
// `sharp_joins` has the steps at which scores that count as one bend more than the glass allows.
// `rim` has the outline's corners, without those along a straight side.
pub type Shard {
  pub readonly outline: Outline,
  pub readonly glass: Glass,
  pub readonly seed: u32,
  pub readonly scores: List<Score>,
  pub readonly sharp_joins: List<Edge>,
  pub readonly triangles: List<Triangle>,
  pub readonly rim: List<Vec2>,
  pub readonly middle: Vec2,
  pub readonly size: Vec2,
}

pub fn Shard.new(outline: Outline, glass: Glass, seed: u32, scores: [Score]) -> Shard {
  claim result.outline == outline and result.glass == glass and result.seed == seed
  claim every stretch in result.scores {
    any score in scores { stretch.is_stretch_of(score, outline) }
  }

  (low, high) = bounds(outline.corners())
  stretches = scores.flat_map(score => score.on(outline))
  Shard {
    outline,
    glass,
    seed,
    sharp_joins: sharp_joins_of(stretches, outline, glass),
    scores: stretches,
    triangles: triangles_of(outline),
    rim: rim_of(outline),
    middle: (low + high) / 2,
    size: high - low,
  }
}

pub fn Shard.add_scores(edit self, take stretches: List<Score>) {
  claim identical(@scores, old @scores + stretches)

  @scores.append(stretches)
  @sharp_joins = sharp_joins_of(@scores, @outline, @glass)
}

fn sharp_joins_of(scores: [Score], outline: Outline, glass: Glass) -> List<Edge> {
  network = Network(scores, outline)
  var steps = Set<Edge>()
  for number, stretch in scores {
    marks = network.line_through(number, stretch.marks.size / 2)?.marks else continue
    for i in 1..marks.size {
      if marks[i].bend.abs() <= glass.allows or not outline.contains(marks[i].at) { continue }
      _ = steps.add(Edge { from: marks[i - 1].at, to: marks[i].at })
    }
  }

  steps.keys()
}

// Opens a crack at one mark of one score, to follow that and any others that count as one with it.
pub fn Shard.crack_at(self, number: Int, mark: Int) -> Crack? {
  claim if result is some(crack) {
    crack.is_in(@outline, @glass, @seed) and @is_opened_by(crack, number, mark)
  }

  line = Network(@scores, @outline).line_through(number, mark)
    else return Crack.open(@outline, @glass, @seed, @scores[number], mark)

  pressed = @scores[number].marks[mark].at.at()
  stretch = try line.on(@outline)
    .min_by(part => (part.marks[part.nearest_to(pressed)].at.at() - pressed).length())
  Crack.open(@outline, @glass, @seed, stretch, stretch.nearest_to(pressed))
}

// The crack is in this piece, and follows scores on it.
pub spec fn Shard.could_have(self, crack: Crack) -> Bool {
  crack.is_in(@outline, @glass, @seed) and any number, stretch in @scores {
    any mark in 0..stretch.marks.size { @is_opened_by(crack, number, mark) }
  }
}

// The crack has the whole of that line to follow, and just the one score only if none joins it.
pub spec fn Shard.is_opened_by(self, crack: Crack, number: Int, mark: Int) -> Bool {
  if not (0 <= number < @scores.size and 0 <= mark < @scores[number].marks.size) { return false }
  match Network(@scores, @outline).line_through(number, mark) {
    some(line) => crack.score.is_whole_of(line)
    none => crack.score.is_whole_of(@scores[number]) and crack.mark == @scores[number].first + mark
  }
}

fn rim_of(outline: Outline) -> List<Vec2> {
  var rim = List<Vec2>()
  for i, side in outline.edges {
    if side.side_of(outline.edges[(i + 1) % outline.edges.size].to) != 0 { rim.push(side.to.at()) }
  }

  rim
}

// Goes around the outline, and clips off each corner whose triangle has no other corner in it.
pub fn triangles_of(outline: Outline) -> List<Triangle> {
  var corners = outline.edges.map(side => side.from), triangles = List<Triangle>()
  var at = 0, misses = 0
  while corners.size >= 3 and misses < corners.size {
    count = corners.size
    at %= count
    ear = Triangle {
      a: corners[(at + count - 1) % count],
      b: corners[at],
      c: corners[(at + 1) % count],
    }

    is_clipped =
      ear.area() == 0 or (ear.area() > 0 and not corners.any(corner => ear.holds(corner)))
    if is_clipped {
      if ear.area() > 0 { triangles.push(ear) }
      _ = corners.remove(at)
    }

    misses = if is_clipped { 0 } else { misses + 1 }
    at += 1
  }

  triangles
}

// This is in the same units as an outline's area.
fn Triangle.area(self) -> Int { Edge { from: @a, to: @b }.side_of(@c) }

fn Triangle.holds(self, point: Point) -> Bool {
  point != @a
    and point != @b
    and point != @c
    and Edge { from: @c, to: @a }.side_of(point) >= 0
    and Edge { from: @a, to: @b }.side_of(point) >= 0
    and Edge { from: @b, to: @c }.side_of(point) >= 0
}
