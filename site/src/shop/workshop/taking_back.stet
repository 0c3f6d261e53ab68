// Taking a break back.
part of workshop

// All that a break can change, as it was just before its first press. It may sweep glass onto the
// shelf or the heap, and so push another sheet's offcut off the shelf.
data Snapshot {
  bench: Bench,
  shelf: List<Offcut>,
  scraps: List<Scrap>,
  sheets: Sheets,
  crack_phase: F32,
}

// A break is usually `one_crack`. But once that has run away and parted the glass, any further
// cracks are part of the same `runaway`, until she scores or moves the pattern. A runaway that came
// from the shelf with its offcut has no snapshot, until a further crack opens.
type WayBack = nowhere | one_crack(Snapshot) | runaway(Snapshot?)

fn WayBack.before_break(self) -> read Snapshot? {
  match self {
    :one_crack(before) | :runaway(some(before)) => before
    :nowhere | :runaway(none) => none
  }
}

// Whether a crack that opened now would be taken back together with the one before it.
fn WayBack.takes_in_next_crack(self) -> Bool { self is :runaway(some(_)) }

fn WayBack.begin_break(edit self, take before: Snapshot) {
  self = if self is :runaway(_) { :runaway(before) } else { :one_crack(before) }
}

fn WayBack.begin_runaway(edit self) {
  claim identical(@before_break(), old @before_break()) and self is :runaway(_)

  self = :runaway(@leave())
}

fn WayBack.end_runaway(edit self) {
  claim identical(@before_break(), old @before_break()) and self is not :runaway(_)

  self = match @leave() {
    some(before) => :one_crack(before)
    none => :nowhere
  }
}

// Gives up the snapshot, and leads nowhere from then on.
fn WayBack.leave(edit self) -> Snapshot? {
  claim identical(result, old @before_break()) and self is :nowhere

  match replace(edit self, :nowhere) {
    :one_crack(before) => before
    :runaway(before) => before
    :nowhere => none
  }
}

// Only the press that begins a break is remembered. So those that drive its crack on are taken back
// too, and so are any that she goes on giving after a runaway.
fn Workshop.press(edit self, at: Vec2, pressure: Pressure) -> Bool {
  is_same_break = @bench.breaking is not none or @way_back.takes_in_next_crack()
  if is_same_break { return @bench.press(at, pressure) }
  before = @snapshot()
  has_opened = @bench.press(at, pressure)
  if has_opened { @way_back.begin_break(before) }
  has_opened
}

fn Workshop.snapshot(self) -> Snapshot {
  Snapshot {
    bench: @bench,
    shelf: @shelf,
    scraps: @scraps,
    sheets: @sheets,
    crack_phase: @crack_phase,
  }
}

spec fn Workshop.is_as_in(self, snapshot: Snapshot) -> Bool {
  identical(@bench, snapshot.bench)
    and identical((@shelf, @scraps, @sheets), (snapshot.shelf, snapshot.scraps, snapshot.sheets))
    and identical(@crack_phase, snapshot.crack_phase)
}

pub fn Workshop.can_take_back(self) -> Bool {
  @way_back.before_break() is not none and @bench.fit.verdict() != :fits
}

// No window has changed, and she's still cutting the same pane from the same sheet.
pub spec fn Workshop.has_same_work_as(self, before: Workshop) -> Bool {
  identical((@panels, @window, @pane), (before.panels, before.window, before.pane))
    and @bench.sheet.seed == before.bench.sheet.seed
    and @bench.pieces.is_empty() == before.bench.pieces.is_empty()
}

pub fn Workshop.take_back(edit self) {
  claim @has_same_work_as(old self)

  // It goes back exactly, and only once, unless the piece fits.
  claim if old @way_back.before_break() is some(before) and old @bench.fit.verdict() != :fits {
    @is_as_in(before) and @way_back is :nowhere
  } else {
    identical(self, old self)
  }

  if not @can_take_back() { return }
  Snapshot { bench, shelf, scraps, sheets, crack_phase } = @way_back.leave() else return
  (@bench, @shelf, @scraps, @sheets, @crack_phase) = (bench, shelf, scraps, sheets, crack_phase)
  @take_hand_away()
  @report(:taken_back)
}
