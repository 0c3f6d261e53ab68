// What happens as time passes: glass arrives, cracks run, and a piece that fits is glazed.
part of workshop

// A real crack is too quick to see. This one takes this many steps in a second.
const crack_speed: F32 = 30

// A piece that fits lies on the bench for this many seconds before it's taken to the window.
const admiring: F64 = 1.4

// A sheet or an offcut takes this many seconds to arrive. It can be scored once it has all but
// stopped.
pub const sheet_seconds: F64 = 1.5
const seconds_until_scorable = sheet_seconds - 0.2

fn Workshop.has_glass_arrived(self) -> Bool { @time - @sheet_time >= seconds_until_scorable }

// Whether a crack is running, a piece is being admired, or a sheet is still sliding in.
pub fn Workshop.is_busy(self) -> Bool {
  @bench.is_cracking() or @fit_time is not none or @time - @sheet_time < sheet_seconds
}

// This swells from 0 to 1 and back, while a piece that fits is being admired.
pub fn Workshop.triumph(self) -> F32 {
  since = @fit_time else return 0
  F32(((@time - since) / admiring * math.pi).sin())
}

fn Workshop.admire_if_it_fits(edit self) {
  if @bench.fit.verdict() == :fits and not @bench.is_cracking() { @fit_time = @time }
}

pub fn Workshop.step(edit self, seconds: F32) {
  claim if old @is_shelf_within_limit() { @is_shelf_within_limit() }

  // However a crack runs and ends, the way back is the same, until a piece is accepted.
  claim identical(@way_back.before_break(), old @way_back.before_break())
    or (@way_back.before_break() is none and @news is :glazed(_))
  claim if old @way_back is :runaway(_) { @way_back is :runaway(_) or @news is :glazed(_) }

  @time += seconds
  @lamp = shading.saturate(@lamp + (if @is_bench_bare() { -seconds / 3 } else { seconds * 2 }))
  @hand.wait(seconds)
  @bench.settle(seconds)
  if @has_glass_arrived() { @run_crack(seconds) }
  if @fit_time is some(since) and @time - since >= admiring {
    grade = @bench.fit.grade()
    @clear_bench()
    @go_on_from(@pane)
    @report(:glazed(grade))
  }
}

// The crack slows down where it's close to leaving the score, so that there's time to watch.
fn Workshop.run_crack(edit self, seconds: F32) {
  claim if old @shelf.size <= 8 { @shelf.size <= 8 }
  claim if old @way_back is :runaway(_) { @way_back is :runaway(_) }
  claim identical(@way_back.before_break(), old @way_back.before_break())

  strain = @bench.breaking?.crack.strain() else return
  pace = 1 - 0.65 * shading.smoothstep(0.6, 1, strain)
  @crack_phase += seconds * crack_speed * pace
  while @crack_phase >= 1 and @bench.is_cracking() {
    @crack_phase -= 1
    if @bench.run_crack() is some(outcome) { @follow_up(outcome) }
  }

  @crack_phase = min(@crack_phase, 1)
}

// Does all that has to follow when a crack stalls, dies or parts the glass.
fn Workshop.follow_up(edit self, outcome: Outcome) {
  proved require @bench.sheet.seed <= @sheets_taken
  claim @shelf.size <= 8
  claim if old @way_back is :runaway(_) { @way_back is :runaway(_) }
  claim identical(@way_back.before_break(), old @way_back.before_break())

  spec before = @way_back.before_break()
  if outcome is :broke(:ran_away, _) { @way_back.begin_runaway() }
  prove identical(@way_back.before_break(), before)
  @report(:ended(outcome))
  @collect_swept()
  @make_room()
  @admire_if_it_fits()
}
