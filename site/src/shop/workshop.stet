// The whole workshop: the bench, the windows, the shelf, the heap of scraps, and the hand.
import math
import shading { Vec2 }
import ../rules/crack { Course }
import ../rules/designs
import ../rules/fit { Grade }
import ../rules/glass { Glass }
import ../rules/pose { Pose }
import ../rules/pull { Pressure }
import ../rules/score { Score }
import ../rules/sheet { Part }
import ./account { kept_as, part_in, set_in }
import ./bench { Bench, Lying, Outcome }
import ./hand { Gesture, Hand }
import ./panel { Glazed, Panel }
import ./shard { Shard }
import ./shelf { Offcut, Sheets, kept }

// A real crack is too quick to see. This one takes this many steps in a second.
const crack_speed: F32 = 30

// A piece that fits lies on the bench for this many seconds before it's taken to the window.
const admiring: F64 = 1.4

// A sheet or an offcut takes this many seconds to arrive. It can be scored once it has all but
// stopped.
pub const sheet_seconds: F64 = 1.5
const seconds_until_scorable = sheet_seconds - 0.2

// The heap shows only its top layers.
const most_scraps = 60

// The last thing that happened.
pub type News =
  | fresh_sheet
  | offcut_laid
  | must_choose_pane
  | scored(is_sharp: Bool)
  | wheel_lifted
  | missed_glass
  | missed_score
  | must_finish_crack
  | cracking
  | ended(Outcome)
  | taken_back
  | pattern_moved
  | glazed(Grade)

// Where a scrap came from. On the bench, it had slid to `from`, and was on its way to `toward`.
pub type Origin =
  | bench(from: Vec2, toward: Vec2)
  | shelf(slot: Int)
  | window(window: Int, pane: Int, pose: Pose)

// A scrap set off for the heap at the time `since`.
pub data Scrap { shard: Shard, number: Int, origin: Origin, since: F64 }

// `pane` is the one that's being cut. `crack_phase` is how far the crack is into its latest step,
// from 0 to 1. `lamp` is how bright the light box is, which is switched off when it's bare.
// The `shelf` is in the order that its offcuts came. If the glass on the bench is one of them, it
// came `from_slot`. Times are in seconds.
pub type Workshop {
  pub readonly panels: List<Panel>,
  pub readonly window: Int = 0,
  pub readonly pane: Int = 0,
  pub readonly bench: Bench,
  pub readonly hand: Hand = Hand {},
  pub readonly shelf: List<Offcut> = [],
  pub readonly scraps: List<Scrap> = [],
  pub readonly news: News = :fresh_sheet,
  pub readonly news_time: F64 = 0,
  pub readonly sheets_taken: Int = 1,
  pub readonly sheet_time: F64 = -10,
  pub readonly from_slot: Int? = none,
  pub readonly crack_phase: F32 = 0,
  pub readonly lamp: F32 = 1,
  pub readonly time: F64 = 0,
  fit_time: F64? = none,
  sheets: Sheets = Map(),
  way_back: WayBack = :nowhere,
}
  // A piece is compared with the pattern of the very pane that it would go into.
  claim @bench.pieces.is_empty() or @bench.template == @panels[@window].panes[@pane].template

  // A fresh sheet is the last one that was taken, so it can go back on the rack.
  claim @bench.pieces.is_empty() or @from_slot is not none or @bench.sheet.seed == @sheets_taken

  // No glass is lost or used twice, and none would be if she went back.
  claim account.is_true(@bench.sheet, @sheets, @shelf, @panels, @sheets_taken)
  claim if @way_back.before_break() is some(before) {
    account.is_true(before.bench.sheet, before.sheets, before.shelf, @panels, @sheets_taken)
  }

  // She can only go back to the glass that's on the bench, with no crack open in it.
  claim if @way_back.before_break() is some(before) {
    not @bench.pieces.is_empty()
      and not before.bench.pieces.is_empty()
      and before.bench.breaking is none
      and before.bench.sheet.seed == @bench.sheet.seed
      and before.bench.template == @bench.template
  }

pub fn Workshop.new() -> Workshop {
  panels = designs.all().map(design => Panel(design))
  first = panels[0].panes[0]
  Workshop { bench: Bench(first.template, first.glass, 1), panels }
}

pub fn Workshop.panel(self) -> read Panel { @panels[@window] }

// The bench is only bare once the window is full.
pub fn Workshop.is_bench_bare(self) -> Bool { @bench.pieces.is_empty() }

// Whether a crack is running, a piece is being admired, or a sheet is still sliding in.
pub fn Workshop.is_busy(self) -> Bool {
  @bench.is_cracking() or @fit_time is not none or @time - @sheet_time < sheet_seconds
}

// This swells from 0 to 1 and back, while a piece that fits is being admired.
pub fn Workshop.triumph(self) -> F32 {
  since = @fit_time else return 0
  F32(((@time - since) / admiring * math.pi).sin())
}

// ## The hand

pub fn Workshop.move_hand(edit self, at: Vec2) { @hand.move_to(at) }

pub fn Workshop.put_hand_down(edit self) { @hand.put_down() }

pub fn Workshop.take_hand_away(edit self) { @hand.grip = :away }

// A piece that fits takes no more cuts.
fn Workshop.has_work(self) -> Bool { not @is_bench_bare() and @fit_time is none }

fn Workshop.has_glass_arrived(self) -> Bool { @time - @sheet_time >= seconds_until_scorable }

fn Workshop.can_score(self) -> Bool {
  @has_work() and @bench.breaking is none and @has_glass_arrived()
}

// The stretches of score behind the wheel, which stay on the glass if the hand is lifted now.
pub fn Workshop.fresh_score(self) -> List<Score> {
  :scoring(stroke) = @hand.grip else return []
  if @can_score() { @bench.under(stroke.score()) } else { [] }
}

pub fn Workshop.is_wheel_cutting(self) -> Bool {
  :scoring(stroke) = @hand.grip else return false
  @can_score() and not stroke.has_lifted and @bench.has_glass_at(stroke.wheel)
}

pub fn Workshop.lift_hand(edit self) {
  if @hand.lift() is some(gesture) { @perform(gesture) }
}

pub fn Workshop.perform(edit self, gesture: Gesture) {
  claim identical(@bench.sheet, old @bench.sheet)

  // She'd go back to just before the press that opened the latest crack, whatever came after it.
  // But no number of presses puts a runaway out of reach.
  spec is_same_break = old @way_back is :runaway(some(_))
  claim if old @bench.breaking is none and @bench.breaking is not none and not is_same_break {
    @way_back.before_break() is some(before) and (old self).is_as_in(before)
  } else {
    identical(@way_back.before_break(), old @way_back.before_break())
  }

  claim if gesture is :press(_, _) { (@way_back is :runaway(_)) == (old @way_back is :runaway(_)) }
  claim old @way_back is :runaway(_) or @way_back is not :runaway(_)

  if not @has_work() or (gesture is :press(_, _) and @bench.is_cracking()) { return }
  @report(@act(gesture))
}

fn Workshop.act(edit self, gesture: Gesture) -> News {
  match gesture {
    :press(at, pressure) => if @has_glass_arrived() and @press(at, pressure) {
      :cracking
    } else {
      :missed_score
    }
    :score(_, _) if @bench.breaking is not none => :must_finish_crack
    :score(line, has_lifted) => {
      earlier = @bench.scoring()
      if not @can_score() or not @bench.score(line) { return :missed_glass }
      @way_back.end_runaway()
      if has_lifted { :wheel_lifted } else { :scored(@bench.has_yellow_since(earlier)) }
    }
  }
}

fn Workshop.report(edit self, news: News) { (@news, @news_time) = (news, @time) }

// ## Taking back

// All that a break can change, as it was just before its first press. It may sweep glass onto the
// shelf or the heap, and so push another sheet's offcut off the shelf.
data Snapshot {
  bench: Bench,
  shelf: List<Offcut>,
  scraps: List<Scrap>,
  sheets: Sheets,
  crack_phase: F32,
}

// A break is usually `one_crack`. But once that has run away and parted the glass, any further
// cracks are part of the same `runaway`, until she scores or moves the pattern. A runaway that came
// from the shelf with its offcut has no snapshot, until a further crack opens.
type WayBack = nowhere | one_crack(Snapshot) | runaway(Snapshot?)

fn WayBack.before_break(self) -> read Snapshot? {
  match self {
    :one_crack(before) | :runaway(some(before)) => before
    :nowhere | :runaway(none) => none
  }
}

// Whether a crack that opened now would be taken back together with the one before it.
fn WayBack.takes_in_next_crack(self) -> Bool { self is :runaway(some(_)) }

fn WayBack.begin_break(edit self, take before: Snapshot) {
  self = if self is :runaway(_) { :runaway(before) } else { :one_crack(before) }
}

fn WayBack.begin_runaway(edit self) { self = :runaway(@leave()) }

fn WayBack.end_runaway(edit self) {
  self = match @leave() {
    some(before) => :one_crack(before)
    none => :nowhere
  }
}

// Gives up the snapshot, and leads nowhere from then on.
fn WayBack.leave(edit self) -> Snapshot? {
  match replace(edit self, :nowhere) {
    :one_crack(before) => before
    :runaway(before) => before
    :nowhere => none
  }
}

// Only the press that begins a break is remembered. So those that drive its crack on are taken back
// too, and so are any that she goes on giving after a runaway.
fn Workshop.press(edit self, at: Vec2, pressure: Pressure) -> Bool {
  is_same_break = @bench.breaking is not none or @way_back.takes_in_next_crack()
  if is_same_break { return @bench.press(at, pressure) }
  before = @snapshot()
  has_opened = @bench.press(at, pressure)
  if has_opened { @way_back.begin_break(before) }
  has_opened
}

fn Workshop.snapshot(self) -> Snapshot {
  Snapshot {
    bench: @bench,
    shelf: @shelf,
    scraps: @scraps,
    sheets: @sheets,
    crack_phase: @crack_phase,
  }
}

spec fn Workshop.is_as_in(self, snapshot: Snapshot) -> Bool {
  identical(@bench, snapshot.bench)
    and identical((@shelf, @scraps, @sheets), (snapshot.shelf, snapshot.scraps, snapshot.sheets))
    and identical(@crack_phase, snapshot.crack_phase)
}

pub fn Workshop.can_take_back(self) -> Bool {
  @way_back.before_break() is not none and @bench.fit.verdict() != :fits
}

// No window has changed, and she's still cutting the same pane from the same sheet.
pub spec fn Workshop.has_same_work_as(self, before: Workshop) -> Bool {
  identical((@panels, @window, @pane), (before.panels, before.window, before.pane))
    and @bench.sheet.seed == before.bench.sheet.seed
    and @bench.pieces.is_empty() == before.bench.pieces.is_empty()
}

pub fn Workshop.take_back(edit self) {
  claim @has_same_work_as(old self)

  // It goes back exactly, and only once, unless the piece fits.
  claim if old @way_back.before_break() is some(before) and old @bench.fit.verdict() != :fits {
    @is_as_in(before) and @way_back is :nowhere
  } else {
    identical(self, old self)
  }

  if not @can_take_back() { return }
  Snapshot { bench, shelf, scraps, sheets, crack_phase } = @way_back.leave() else return
  (@bench, @shelf, @scraps, @sheets, @crack_phase) = (bench, shelf, scraps, sheets, crack_phase)
  @take_hand_away()
  @report(:taken_back)
}

// ## The pattern

pub fn Workshop.move_pattern(edit self, pose: Pose) {
  claim identical(@bench.sheet, old @bench.sheet)
    and identical((@shelf, @scraps, @panels), old (@shelf, @scraps, @panels))
  claim identical(@way_back.before_break(), old @way_back.before_break())

  if not @bench.can_move_pattern() { return }
  if pose != @bench.pose { @way_back.end_runaway() }
  @bench.move_pattern(pose)
  @report(:pattern_moved)
  @admire_if_it_fits()
}

fn Workshop.admire_if_it_fits(edit self) {
  if @bench.fit.verdict() == :fits and not @bench.is_cracking() { @fit_time = @time }
}

// ## Sheets

pub fn Workshop.take_sheet(edit self, glass: Glass) {
  @clear_bench()
  @lay_new_sheet(@pane, glass)
}

pub fn Workshop.choose_pane(edit self, pane: Int) {
  @clear_bench()
  @lay_new_sheet(pane, @panel().panes[pane].glass)
}

pub fn Workshop.next_window(edit self) {
  @clear_bench()
  @window = (@window + 1) % @panels.size
  @pane = 0
  @go_on_from(0)
}

// The offcut leaves the shelf before any has to make room, so she gets it even if it's the
// smallest.
pub fn Workshop.take_offcut(edit self, part: Part) {
  claim if old (@slot_of(part) is not none and not @is_bench_bare()) {
    @bench.pieces.size == 1 and @bench.pieces[0].part() == part and @pane == old @pane
  }

  slot = @slot_of(part) else return
  if @is_bench_bare() { return @report(:must_choose_pane) }
  @sweep_bench()
  @lay_offcut(slot)
  @make_room()
  @report(:offcut_laid)
  @admire_if_it_fits()
}

fn Workshop.lay_offcut(edit self, slot: Int) {
  proved require @bench.pieces.is_empty()

  spec (on_bench, stored) = (@bench.sheet, @sheets)
  offcut = @shelf.remove(slot)
  prove every other in @shelf {
    other.part() != offcut.part()
      and kept(on_bench, stored, other.part()) == kept_as(other.piece.shard, :shelf)
  }

  shelf.put_away(edit @sheets, @bench.sheet)
  sheet = @sheets.swap_remove(offcut.part().sheet) else panic("a sheet is kept while any of it is")
  @bench = Bench.of_offcut(@panels[@window].panes[@pane].template, sheet, offcut.piece)
  (@sheet_time, @from_slot) = (@time, slot)
  prove every part: Part {
    kept(@bench.sheet, @sheets, part)
      == if part == offcut.part() { none } else { kept(on_bench, stored, part) }
  }
}

fn Workshop.go_on_from(edit self, first: Int) {
  proved require @bench.pieces.is_empty()

  if @panel().empty_pane_from(first) is some(pane) {
    @lay_new_sheet(pane, @panel().panes[pane].glass)
  }
}

fn Workshop.lay_new_sheet(edit self, pane: Int, glass: Glass) {
  proved require @bench.pieces.is_empty()

  @sheets_taken += 1
  bench = Bench(@panel().panes[pane].template, glass, u32(@sheets_taken))
  shelf.put_away(edit @sheets, @bench.sheet)
  (@pane, @bench, @sheet_time, @from_slot) = (pane, bench, @time, none)
  @report(:fresh_sheet)
}

fn Workshop.clear_bench(edit self) {
  @sweep_bench()
  @make_room()
}

// A piece that fits goes into the window, in place of any that was there, and the rest goes on the
// shelf or the heap. A sheet that hasn't been touched goes back on the rack instead.
fn Workshop.sweep_bench(edit self) {
  claim @bench.pieces.is_empty() and @way_back is :nowhere
  claim if old (not @bench.pieces.is_empty() and @bench.fit.verdict() == :fits) {
    identical(@panels[@window].glazed[@pane]?.shard, some(old @bench.pieces[0].shard))
      and identical(
        @panels[@window].glazed[@pane]?.pose,
        some(old @bench.pieces[0].pattern_at(@bench.pose)),
      )
  } else {
    identical(@panels, old @panels)
  }

  // No piece that's set in another pane is lost or changed.
  claim @panels.size == old @panels.size
  claim every window, panel in old @panels {
    @panels[window].glazed.size == panel.glazed.size and every pane, piece in panel.glazed {
      (window, pane) == (@window, @pane) or identical(@panels[window].glazed[pane], piece)
    }
  }

  (@fit_time, @way_back) = (none, :nowhere)
  if @is_bench_bare() { return }
  if @bench.fit.verdict() == :fits {
    @empty_pane()
    @glaze()
    @collect_swept()
  } else if @from_slot is none and @bench.is_untouched() {
    @put_sheet_back()
  } else {
    _ = @bench.clear()
    @collect_swept()
  }
}

fn Workshop.put_sheet_back(edit self) {
  proved require @from_slot is none and @bench.is_untouched() and @bench.fit.verdict() != :fits
  proved require @way_back is :nowhere
  claim @bench.pieces.is_empty()

  _ = @bench.clear()
  _ = @bench.collect_swept()
  @sheets_taken -= 1
}

fn Workshop.glaze(edit self) {
  proved require not @bench.pieces.is_empty() and set_in(@panels, @window, @pane) is none
  proved require @way_back is :nowhere

  spec before = @panels
  piece = @bench.clear() else return
  part = piece.part()
  @panels[@window].glazed[@pane] = Glazed {
    shard: piece.shard,
    part,
    pose: piece.pattern_at(@bench.pose),
    from: piece.shown,
    since: @time,
  }

  prove part_in(@panels, @window, @pane) == part
  prove every window: Int, pane: Int {
    (window, pane) == (@window, @pane)
      or identical(set_in(@panels, window, pane), set_in(before, window, pane))
  }
}

// A piece that's replaced becomes its own sheet's scrap, whatever its size.
fn Workshop.empty_pane(edit self) {
  proved require @way_back is :nowhere

  piece = @panels[@window].glazed[@pane].take() else return
  if piece.part is some(part) { shelf.write_off(edit @bench, edit @sheets, part) }
  @toss(piece.shard, :window(@window, @pane, piece.pose))
}

fn Workshop.collect_swept(edit self) {
  proved require @bench.sheet.seed <= @sheets_taken

  swept = @bench.collect_swept()
  for i, piece in swept {
    invariant bench.are_counted(swept[i..], @bench.sheet, :scrap)

    if shelf.is_worth_keeping(piece) {
      @bench.reassign(piece.number, :shelf)
      @shelf.push(Offcut { piece, since: @time })
    } else {
      @toss(piece.shard, :bench(piece.shown, piece.offset))
    }
  }
}

// The shelf has at most eight, and still would if the latest break were taken back.
pub spec fn Workshop.is_shelf_within_limit(self) -> Bool {
  @shelf.size <= 8 and if @way_back.before_break() is some(before) { before.shelf.size <= 8 }
}

fn Workshop.make_room(edit self) {
  claim @shelf.size == min(old @shelf.size, 8) and identical(@panels, old @panels)

  while @shelf.size > shelf.capacity {
    slot = shelf.first_to_go(@shelf)
    Offcut { piece, since } = @shelf.remove(slot)
    shelf.write_off(edit @bench, edit @sheets, piece.part())
    @toss(
      piece.shard,
      if since == @time { :bench(piece.shown, piece.offset) } else { :shelf(slot) },
    )
  }
}

fn Workshop.toss(edit self, shard: Shard, origin: Origin) {
  @scraps.push(Scrap { shard, number: (@scraps.last()?.number else 0) + 1, origin, since: @time })
  if @scraps.size > most_scraps { @scraps.remove_range(0, @scraps.size - most_scraps) }
}

pub fn Workshop.slot_of(self, part: Part) -> Int? {
  @shelf.find_where(offcut => offcut.part() == part)
}

// ## Time

pub fn Workshop.step(edit self, seconds: F32) {
  claim if old @is_shelf_within_limit() { @is_shelf_within_limit() }

  // However a crack runs and ends, the way back is the same, until a piece is accepted.
  claim identical(@way_back.before_break(), old @way_back.before_break())
    or (@way_back.before_break() is none and @news is :glazed(_))
  claim if old @way_back is :runaway(_) { @way_back is :runaway(_) or @news is :glazed(_) }

  @time += seconds
  @lamp = shading.saturate(@lamp + (if @is_bench_bare() { -seconds / 3 } else { seconds * 2 }))
  @hand.wait(seconds)
  @bench.settle(seconds)
  if @has_glass_arrived() { @run_crack(seconds) }
  if @fit_time is some(since) and @time - since >= admiring {
    grade = @bench.fit.grade()
    @clear_bench()
    @go_on_from(@pane)
    @report(:glazed(grade))
  }
}

// The crack slows down where it's close to leaving the score, so that there's time to watch.
fn Workshop.run_crack(edit self, seconds: F32) {
  claim if old @shelf.size <= 8 { @shelf.size <= 8 }
  claim if old @way_back is :runaway(_) { @way_back is :runaway(_) }

  strain = @bench.breaking?.crack.strain() else return
  pace = 1 - 0.65 * shading.smoothstep(0.6, 1, strain)
  @crack_phase += seconds * crack_speed * pace
  while @crack_phase >= 1 and @bench.is_cracking() {
    @crack_phase -= 1
    if @bench.run_crack() is some(outcome) { @follow_up(outcome) }
  }

  @crack_phase = min(@crack_phase, 1)
}

// Does all that has to follow when a crack stalls, dies or parts the glass.
fn Workshop.follow_up(edit self, outcome: Outcome) {
  proved require @bench.sheet.seed <= @sheets_taken

  if outcome is :broke(:ran_away, _) { @way_back.begin_runaway() }
  @report(:ended(outcome))
  @collect_swept()
  @make_room()
  @admire_if_it_fits()
}
