// The light box, where one sheet lies over its pattern and is broken up.
import shading { Vec2, vec2 }
import ../rules/crack { Course, Crack }
import ../rules/edge { Edge, Point }
import ../rules/fit { Fit }
import ../rules/glass { Glass }
import ../rules/outline { Outline, square_centimeter }
import ../rules/pose { Pose }
import ../rules/pull { Pressure }
import ../rules/rows
import ../rules/score { Score }
import ../rules/sheet { Part, Piece, Place, Sheet }
import ./shard { Shard }

// Half of the light box's size. Like every length here, it's in millimeters.
pub const half_size = vec2(132, 100)

// A press opens a score that's within this distance.
pub const thumb_reach: F32 = 18

// An offcut slides this far from the piece that it broke off.
const parting: F32 = 8

const smallest_offcut = 10 * square_centimeter
const most_pieces = 6

// `number` is the piece's number in the sheet. It has slid by `offset` from where it was cut, and
// the picture shows it at `shown`, which catches up. A piece that's swept off takes with it any
// `crack` that was open in it.
pub data Lying { number: Int, shard: Shard, offset: Vec2, shown: Vec2, crack: Crack? = none }

pub fn Lying.part(self) -> Part { Part { sheet: @shard.seed, number: @number } }

pub spec fn Lying.has_own_crack(self) -> Bool {
  if @crack is some(crack) { @shard.could_have(crack) }
}

// `place` says which of the pieces on the bench the crack is in.
pub data Breaking { place: Int, crack: Crack }

// `lost_at` has the places where a crack ran away from its score.
pub type Outcome = stalled | died | broke(course: Course, lost_at: List<Vec2>)

// `pose` is where the pattern lies on the light box. The first piece is the one that's being cut to
// it. That one slides no farther, and `fit` is about it.
// `swept` has the pieces that have been swept off. They count as scrap, until the workshop collects
// them and picks out those for the shelf.
pub type Bench {
  pub readonly sheet: Sheet,
  pub readonly template: Outline,
  pub readonly pose: Pose = Pose {},
  pub readonly pieces: List<Lying>,
  pub readonly fit: Fit,
  pub readonly breaking: Breaking? = none,
  has_been_broken: Bool = false,
  swept: List<Lying> = [],
}
  // The pieces here are just those that the sheet counts as on the bench, edge for edge.
  claim are_counted(@pieces, @sheet, :bench)
  claim every number, piece in @sheet.pieces {
    piece.place != :bench or any lying in @pieces { lying.number == number }
  }
  claim are_counted(@swept, @sheet, :scrap)

  claim every piece in @pieces { piece.crack is none }
  claim every piece in @swept { piece.has_own_crack() }

  claim is_over_box(@pose)
  claim @pieces.is_empty()
    or @fit.is_of(@pieces[0].shard.outline, @template, @pieces[0].pattern_at(@pose))
  claim if @breaking is some(breaking) { breaking.is_among(@pieces) }

pub spec fn is_over_box(pose: Pose) -> Bool {
  not (pose.middle.x.abs() > 132 or pose.middle.y.abs() > 100)
}

// The nearest place to this one that's over the light box.
pub fn over_box(place: Vec2) -> Vec2 {
  vec2(place.x.clamp(-half_size.x, half_size.x), place.y.clamp(-half_size.y, half_size.y))
}

// Where on this piece's sheet the pattern lies, given where it lies on the light box.
pub fn Lying.pattern_at(self, pose: Pose) -> Pose { pose.moved_by(@offset * -1) }

// Each is a different piece of the sheet, which has it in this place.
pub spec fn are_counted(pieces: [Lying], sheet: Sheet, place: Place) -> Bool {
  every i, piece in pieces {
    0 <= piece.number < sheet.pieces.size
      and sheet.pieces[piece.number] == Piece { outline: piece.shard.outline, place }
      and piece.shard.glass == sheet.glass
      and piece.shard.seed == sheet.seed
      and every j in 0..i { pieces[j].number != piece.number }
  }
}

// The crack is in the piece that it's said to be in, and follows scores on that piece.
spec fn Breaking.is_among(self, pieces: [Lying]) -> Bool {
  0 <= @place < pieces.size and pieces[@place].shard.could_have(@crack)
}

pub fn Bench.new(template: Outline, glass: Glass, seed: u32) -> Bench {
  claim result.template == template and result.sheet.glass == glass and result.sheet.seed == seed
  claim every number: Int { result.sheet.kept(number) is none }

  sheet = Sheet(glass, seed)
  whole = sheet.pieces[0].outline
  lying = Lying {
    number: 0,
    shard: Shard(whole, glass, seed, []),
    offset: Vec2.zero(),
    shown: Vec2.zero(),
  }

  Bench { sheet, template, pieces: [lying], fit: lying.fit_to(template, Pose {}) }
}

// Lays an offcut alone, where it was in its sheet.
pub fn Bench.of_offcut(template: Outline, take sheet: Sheet, offcut: Lying) -> Bench {
  proved require are_counted([offcut], sheet, :shelf) and offcut.has_own_crack()
  proved require every piece in sheet.pieces { piece.place != :bench }
  spec before = old sheet
  claim result.template == template
    and result.pose.degrees == 0
    and result.pose.middle == Vec2.zero()
  claim result.pieces.size == 1 and identical(result.pieces[0].shard, offcut.shard)
  claim identical(result.breaking?.crack, offcut.crack) and not result.is_half_cut()
  claim result.sheet.seed == before.seed and every number: Int {
    result.sheet.kept(number) == if number == offcut.number { none } else { before.kept(number) }
  }

  lying = Lying {
    number: offcut.number,
    shard: offcut.shard,
    offset: Vec2.zero(),
    shown: Vec2.zero(),
  }

  sheet.move(lying.number, :bench)
  Bench {
    sheet,
    template,
    pieces: [lying],
    fit: lying.fit_to(template, Pose {}),
    breaking: offcut.crack.map(crack => Breaking { place: 0, crack }),
  }
}

fn Lying.fit_to(self, template: Outline, pose: Pose) -> Fit {
  Fit(@shard.outline, template, @pattern_at(pose))
}

pub fn Bench.can_move_pattern(self) -> Bool {
  not @pieces.is_empty() and @breaking is none and @fit.verdict() != :fits
}

// The piece that covers most of the pattern becomes the one that's being cut.
pub fn Bench.move_pattern(edit self, pose: Pose) {
  // No glass and no score changes, and no piece moves.
  claim identical(@sheet, old @sheet) and @pieces.size == old @pieces.size
  claim every piece in old @pieces {
    any kept in @pieces { identical(kept, piece) }
  }

  // It stays put while a crack is open, and once the piece fits.
  claim if old (@breaking is not none or @fit.verdict() == :fits) { identical(self, old self) }
  claim if old @can_move_pattern() {
    @pose.degrees == pose.degrees and every piece in @pieces {
      piece.cover_of(@template, @pose) <= @pieces[0].cover_of(@template, @pose)
    }
  }

  if not @can_move_pattern() { return }
  laid = Pose { ..pose, middle: over_box(pose.middle) }
  @pieces.swap(0, @best_for(laid))
  (@pose, @fit) = (laid, @pieces[0].fit_to(@template, laid))
}

// Which piece would cover most of the pattern. Of equals, it's the first.
pub fn Bench.best_for(self, pose: Pose) -> Int {
  require not @pieces.is_empty()
  claim 0 <= result < @pieces.size
  claim every piece in @pieces {
    piece.cover_of(@template, pose) <= @pieces[result].cover_of(@template, pose)
  }

  var best = 0, most = @pieces[0].cover_of(@template, pose)
  for place in 1..@pieces.size {
    // The best so far covers at least as much as each piece that has been tried.
    invariant every piece in @pieces[..place] { piece.cover_of(@template, pose) <= most }
    invariant 0 <= best < place and most == @pieces[best].cover_of(@template, pose)

    cover = @pieces[place].cover_of(@template, pose)
    if cover > most { (best, most) = (place, cover) }
  }

  best
}

// How much of the pattern a piece covers is measured in two ways, and they can't be one without
// changing which piece she's given. This one is for laying out, where she chooses a piece by hand.
// It's in square millimeters, and goes by where the piece lies now.
fn Lying.cover_of(self, template: Outline, pose: Pose) -> Int {
  pattern = @pattern_at(pose).places(template.corners())
  rows.overlap(rows.spans_inside(pattern), rows.spans_inside(@shard.rim))
}

// This one picks which part of a break stays put. It counts the points of a 6 mm grid, so parts
// that cover nearly as much often tie, and then the larger stays. Its `pose` is on the sheet, so a
// part of an offcut is measured as if that had never slid.
fn rough_cover(template: Outline, pose: Pose, outline: Outline) -> Int {
  var count = 0
  for x in -15..=15 {
    for y in -10..=10 {
      place = vec2(F32(x), F32(y)) * 6
      if template.contains(Point.near(place)) and outline.contains(Point.near(pose.place(place))) {
        count += 1
      }
    }
  }

  count
}

// Leaves a score on every piece that it passes over. Returns false if it misses them all, or
// if a crack is open, since that already has the line that it's to follow.
pub fn Bench.score(edit self, score: Score) -> Bool {
  claim @pieces.size == old @pieces.size
  claim every i, piece in @pieces { piece.is_scored_from(old @pieces[i], score) }

  if @breaking is not none { return false }
  var has_marked = false
  for edit piece in @pieces {
    stretches = piece.stretches_of(score)
    has_marked = has_marked or not stretches.is_empty()
    piece.shard.add_scores(stretches)
  }

  has_marked
}

// The stretches of a score on the bench that lie on this piece, at their places in its sheet.
fn Lying.stretches_of(self, score: Score) -> List<Score> {
  score.moved_by(@offset * -1).on(@shard.outline)
}

// A piece keeps the scores that it had, and gains only stretches of the new one.
spec fn Lying.is_scored_from(self, before: Lying, score: Score) -> Bool {
  (scores, count) = (@shard.scores, before.shard.scores.size)
  count <= scores.size
    and identical(scores[..count], before.shard.scores)
    and every stretch in scores[count..] {
      stretch.is_stretch_of(score.moved_by(@offset * -1), @shard.outline)
    }
}

// The stretches of a score that have glass under them, left where they are on the bench.
pub fn Bench.under(self, score: Score) -> List<Score> {
  @pieces.flat_map(
    piece => piece.stretches_of(score).map(stretch => stretch.moved_by(piece.offset))
  )
}

pub fn Bench.sharp_joins(self) -> List<Edge> { @pieces.flat_map(piece => piece.shard.sharp_joins) }

// How many scores each piece had at some time, and where their joins were yellow.
pub type Scoring { counts: List<Int>, sharp_joins: List<Edge> }

pub fn Bench.scoring(self) -> Scoring {
  Scoring { counts: @pieces.map(piece => piece.shard.scores.size), sharp_joins: @sharp_joins() }
}

// Whether a score that has been drawn since then is yellow, in itself or where it joins another.
// No glass may have been broken or laid in between.
pub fn Bench.has_yellow_since(self, earlier: Scoring) -> Bool {
  for place, piece in @pieces {
    fresh = piece.shard.scores[earlier.counts[place]..]
    if fresh.any(stretch => stretch.is_too_sharp_for(@sheet.glass)) { return true }
  }

  @sharp_joins().any(step => not earlier.sharp_joins.has(step))
}

pub fn Bench.has_glass_at(self, at: Vec2) -> Bool { @pieces.any(piece => piece.covers(at)) }

fn Lying.covers(self, at: Vec2) -> Bool { @shard.outline.contains(Point.near(at - @offset)) }

// Opens the nearest score, or drives on a crack that's open already. Returns false if there's
// neither. A thumb that has just missed the glass may open any piece, since some are very thin.
pub fn Bench.press(edit self, at: Vec2, pressure: Pressure) -> Bool {
  claim result == (@breaking?.crack.pressure == pressure)

  // A press doesn't cross a gap either. If it's on glass, any crack that it opens is in that piece.
  claim if old @breaking is none and @breaking is some(opened) and @has_glass_at(at) {
    @pieces[opened.place].covers(at)
  }

  if @breaking is none { @breaking = @crack_near(at) }
  if edit @breaking is some(breaking) { breaking.crack.press(pressure) }
  @breaking is not none
}

fn Bench.crack_near(self, at: Vec2) -> Breaking? {
  claim if result is some(breaking) { breaking.is_among(@pieces) }
  claim if result is some(breaking) and @has_glass_at(at) { @pieces[breaking.place].covers(at) }

  is_on_glass = @has_glass_at(at)
  var nearest: (Int, Int, Int)? = none, least = thumb_reach
  for place, piece in @pieces {
    if is_on_glass and not piece.covers(at) { continue }
    for number, score in piece.shard.scores {
      mark = score.nearest_to(at - piece.offset)
      distance = (score.marks[mark].at.at() + piece.offset - at).length()
      if distance <= least { (nearest, least) = (some((place, number, mark)), distance) }
    }
  }

  (place, number, mark) = try nearest
  Breaking { place, crack: try @pieces[place].shard.crack_at(number, mark) }
}

// The same glass as it would be with no scores on it, for trying things out.
pub fn Bench.unscored(self) -> Bench {
  pieces = @pieces.map(piece => Lying {
    ..piece,
    shard: Shard(piece.shard.outline, piece.shard.glass, piece.shard.seed, []),
  })

  Bench { ..self, pieces, breaking: none }
}

pub fn Bench.is_untouched(self) -> Bool {
  @sheet.pieces.size == 1 and @pieces.any(piece => piece.shard.scores.is_empty())
}

// Whether the glass has been broken since it was laid here, and its piece is neither spoiled nor
// accepted.
pub fn Bench.is_half_cut(self) -> Bool {
  @has_been_broken and not @pieces.is_empty() and @fit.verdict() == :too_big
}

// The same, once the pattern has been moved there.
pub spec fn Bench.is_half_cut_at(self, pose: Pose) -> Bool {
  var moved = self
  moved.move_pattern(pose)
  moved.is_half_cut()
}

pub fn Bench.is_cracking(self) -> Bool { @breaking?.crack.progress() == :running }

// Moves a running crack on by one step, and says how it ended if it has.
pub fn Bench.run_crack(edit self) -> Outcome? {
  claim @sheet.keeps_as(old @sheet) and @pieces.is_empty() == old @pieces.is_empty()

  if not @is_cracking() { return none }
  if edit @breaking is some(breaking) { breaking.crack.step() }
  match try @breaking?.crack.progress() {
    :running => none
    :stalled => :stalled
    :through | :died => @break_along(try @breaking.take())
  }
}

// Runs the crack as far as the last press will take it, all at once.
pub fn Bench.finish_crack(edit self) -> Outcome? {
  while @is_cracking() {
    if @run_crack() is some(outcome) { return outcome }
  }

  none
}

// Presses again each time that the crack stalls. It's none if there's nothing there to press.
pub fn Bench.press_until_parted(edit self, at: Vec2, pressure: Pressure) -> Outcome? {
  while @press(at, pressure) {
    outcome = @finish_crack()
    if outcome != :stalled { return outcome }
  }

  none
}

fn Bench.break_along(edit self, breaking: Breaking) -> Outcome {
  proved require @breaking is none and breaking.is_among(@pieces)
  claim @sheet.keeps_as(old @sheet) and not @pieces.is_empty()
  claim @has_been_broken == (old @has_been_broken or result is :broke(_, _))

  (crack, parent) = (breaking.crack, copy @pieces[breaking.place])
  if crack.progress() == :died or not @sheet.split(parent.number, crack) { return :died }

  @has_been_broken = true
  var parts = [parent.number, @sheet.pieces.size - 1].map(number => {
    outline = @sheet.pieces[number].outline
    Lying {
      ..parent,
      number,
      shard: Shard(outline, @sheet.glass, @sheet.seed, parent.shard.scores),
    }
  })

  pose = @pieces[0].pattern_at(@pose)
  parts.sort_by(
    part => (-rough_cover(@template, pose, part.shard.outline), -part.shard.outline.area())
  )
  @pieces[breaking.place] = parts[0]
  @pieces.push(parts[1])
  if breaking.place == 0 { @fit = parts[0].fit_to(@template, @pose) }
  @slide_last(away_from(crack.path(), parts[1].shard.outline) * parting, breaking.place)
  @tidy()
  :broke(crack.course(), crack.departures().map(place => place + parent.offset))
}

// An outline runs clockwise, so its glass is on the right of each of its edges.
fn away_from(path: [Edge], part: Outline) -> Vec2 {
  right = (path[path.size - 1].to.at() - path[0].from.at()).normalize_or_zero().perpendicular()
  if part.edges.has(path[0]) { right } else { right * -1 }
}

// Slides the newest piece, which pushes along any offcut that's in its way.
fn Bench.slide_last(edit self, shift: Vec2, held: Int) {
  proved require @pieces.size > 1

  var moved: List<Int> = [@pieces.size - 1], next = 0
  while next < moved.size {
    invariant every place in moved { place > 0 }

    @pieces[moved[next]].offset += shift
    for place in 1..@pieces.size {
      invariant every earlier in moved { earlier > 0 }

      is_free = place != held and not moved.has(place)
      if is_free and @pieces[moved[next]].overlaps(@pieces[place]) { moved.push(place) }
    }

    next += 1
  }
}

// Sweeps up each offcut that's too small to use, hangs over the box, or has no room to lie flat.
fn Bench.tidy(edit self) {
  proved require @breaking is none
  claim @sheet.keeps_as(old @sheet) and @pieces.is_empty() == old @pieces.is_empty()

  for place in reverse 1..@pieces.size {
    piece = @pieces[place]
    overhang = (piece.shard.middle + piece.offset).abs() + piece.shard.size / 2 - half_size
    is_useless = piece.shard.outline.area() < smallest_offcut or max(overhang.x, overhang.y) > 0
    if is_useless or @pieces[..place].any(other => other.overlaps(piece)) { @sweep(place) }
  }

  while @pieces.size > most_pieces { @sweep(1) }
}

fn Bench.sweep(edit self, place: Int) {
  proved require @breaking is none and place > 0
  claim @sheet.keeps_as(old @sheet)

  sweep_up(@pieces.remove(place), edit @sheet, edit @swept)
}

// This takes fields and not the bench, whose claims don't hold while it's being cleared.
fn sweep_up(take piece: Lying, edit sheet: Sheet, edit swept: List<Lying>) {
  sheet.move(piece.number, :scrap)
  swept.push(piece)
}

pub fn Bench.collect_swept(edit self) -> List<Lying> {
  claim are_counted(result, @sheet, :scrap) and every piece in result { piece.has_own_crack() }

  replace(edit @swept, [])
}

// Changes where the sheet counts a piece that has left the bench, and been collected.
pub fn Bench.reassign(edit self, number: Int, place: Place) {
  require @swept.is_empty() and @sheet.pieces[number].place != :bench and place != :bench
  claim @sheet.pieces
    == (old @sheet.pieces).with_item_at(number, Piece { ..old @sheet.pieces[number], place })

  @sheet.move(number, place)
}

fn Lying.overlaps(self, other: Lying) -> Bool { @pokes_into(other) or other.pokes_into(self) }

// Pieces that only share an edge don't count.
fn Lying.pokes_into(self, other: Lying) -> Bool {
  outline = other.shard.outline
  @shard.outline.edges.any(side => {
    place = side.from.at() + @offset - other.offset
    beyond = (place - other.shard.middle).abs() - other.shard.size / 2
    max(beyond.x, beyond.y) < 0
      and outline.contains(Point.near(place))
      and outline.distance_to(place) < -0.2
  })
}

// Lets the pieces be seen to slide.
pub fn Bench.settle(edit self, seconds: F32) {
  for edit piece in @pieces {
    piece.shown = piece.shown.mix(piece.offset, min(seconds * 5, 1))
  }
}

// Sweeps everything into the scraps, apart from the first piece if it fits. That one is returned.
pub fn Bench.clear(edit self) -> Lying? {
  spec before = old @pieces
  claim @pieces.is_empty()
  claim (result is not none) == (not before.is_empty() and @fit.verdict() == :fits)
  claim if result is some(piece) {
    identical(piece, Lying { ..before[0], crack: piece.crack })
      and @sheet.pieces[piece.number].place == :window
  }

  // No other piece comes to be on the shelf or in a window, or ceases to be.
  claim every number: Int {
    result?.number == number or @sheet.kept(number) == old @sheet.kept(number)
  }

  breaking = @breaking.take()
  if breaking is some(open) { @pieces[open.place].crack = open.crack }
  var kept: Lying? = none
  if @fit.verdict() == :fits and not @pieces.is_empty() {
    piece = @pieces.remove(0)
    @sheet.move(piece.number, :window)
    kept = piece
  }

  while not @pieces.is_empty() { sweep_up(@pieces.remove(0), edit @sheet, edit @swept) }
  kept
}
