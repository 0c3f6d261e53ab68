// What Hint offers her. Her hand is less exact than the apprentice's, so a plan is vetted for every
// way that she might follow it.
import ../rules/crack { Crack }
import ../rules/edge { Edge }
import ../rules/nesting
import ../rules/pose { Pose }
import ../rules/pull { Pressure }
import ../rules/score { Score }
import ./aim { Opening }
import ./bench { Bench, Lying, Scoring }
import ./idea { ideas }
import ./plan { Plan, Prospect, prospect_of }
import ./workshop { Workshop }

pub type Hint = unasked | offered(Offer) | old_score | no_way | no_room

// A cut that was offered at the workshop's `time`, when the glass had the `earlier` scores.
pub type Offer { pub readonly cut: Plan, time: F64, earlier: Scoring }

pub fn Hint.cut(self) -> read Plan? {
  if self is :offered(offer) { offer.cut } else { none }
}

// It's `traced` while the last thing that she did is a score, from a later step than the offer. A
// gentle line is `made_yellow` while any score since the offer is yellow, whatever she did last.
pub type Progress = untraced | traced | made_yellow

pub fn Offer.progress(self, shop: Workshop) -> Progress {
  if not @cut.wants_taps() and shop.bench.has_yellow_since(@earlier) { return :made_yellow }
  if shop.news is :scored(_) and shop.news_time > @time { :traced } else { :untraced }
}

// Offers a cut, or says why there's none.
pub fn for_next_cut(shop: Workshop) -> Hint {
  if cut_to_offer(shop.bench) is some(cut) {
    return :offered(Offer { cut, time: shop.time, earlier: shop.bench.scoring() })
  }

  if cut_to_offer(shop.bench.unscored()) is none { :no_way } else { :old_score }
}

// The cut breaks cleanly however she follows it, or failing that, does no harm.
pub fn cut_to_offer(bench: Bench) -> Plan? {
  // Dividing glass is slow if it has many scores, so breaks are judged without them.
  bare = bench.unscored()
  var harmless: Plan? = none
  for idea in ideas(bench) {
    var plan = idea.plan(bench) else continue
    if plan.try_out(bare) != :good { continue }
    plan.thumb = aim.clear_place(bench, plan.places, plan.thumb) else plan.thumb
    worst = worst_either_way(plan, bench, bare)
    if worst == :good { return plan }
    if worst != :harmful and harmless is none { harmless = plan }
  }

  harmless
}

// A place on the light box where one piece would cover the pattern wholly.
pub fn room_for_pattern(bench: Bench) -> Pose? {
  for piece in bench.pieces {
    if nesting.room_on(piece.shard.outline, bench.template) is some(pose) {
      return pose.moved_by(piece.offset)
    }
  }

  none
}

// ## Vetting a plan

// She may trace it from either end, and the wheel leaves a slightly different score each way.
fn worst_either_way(plan: Plan, bench: Bench, bare: Bench) -> Prospect {
  forward = worst_in_ring(plan, bench, bare)
  if forward == :harmful { return :harmful }
  forward.or_worse(worst_in_ring(Plan { ..plan, places: plan.places.reversed() }, bench, bare))
}

// No visitor can place her thumb or time a press exactly. So this covers each mark that a press in
// the ring might open, on an old score or the new, at each pressure that she might give.
fn worst_in_ring(plan: Plan, bench: Bench, bare: Bench) -> Prospect {
  var scored = copy bench, worst = Prospect.good
  _ = scored.score(score.traced(plan.places))
  var vetting = Vetting { piece: scored.pieces[0], bare, hardest: plan.hardest_press() }
  for opening in aim.openings(scored.pieces[0], plan.thumb) {
    worst = worst.or_worse(vetting.worst_from(opening))
    if worst == :harmful { break }
  }

  worst
}

// Trying every press would be slow, so each of its three methods skips those whose answer is known.
// `gentle_lines` has a score's number and the line through it, and `judged` has cracks' paths.
type Vetting {
  piece: read Lying,
  bare: read Bench,
  hardest: Pressure,
  gentle_lines: List<(Int, Score)> = [],
  judged: Map<List<Edge>, Prospect> = Map(),
}

// A groove with no yellow in it, which has held from one mark, would do no worse from any other.
fn Vetting.worst_from(edit self, opening: Opening) -> Prospect {
  opened = @piece.shard.crack_at(opening.number, opening.mark) else return :good
  if @gentle_lines.has((opening.number, opened.score)) { return :good }
  (worst, has_held) = @worst_at_any_pressure(opened)
  if has_held and not opened.score.is_too_sharp_for(@piece.shard.glass) {
    @gentle_lines.push((opening.number, opened.score))
  }

  worst
}

// A groove that has held all the way would hold a lighter press too. This also says if it has.
fn Vetting.worst_at_any_pressure(edit self, opened: Crack) -> (Prospect, Bool) {
  var worst = Prospect.good
  for pressure in reverse 1..=@hardest {
    var crack = copy opened
    crack.run_out(pressure)
    worst = worst.or_worse(risk_of_straying(crack))
    if worst != :harmful { worst = worst.or_worse(@judge(crack, pressure)) }
    if worst == :harmful { break }
    if not crack.has_strayed() { return (worst, true) }
  }

  (worst, false)
}

// Cracks that take the same path leave the same piece.
fn Vetting.judge(edit self, crack: Crack, pressure: Pressure) -> Prospect {
  path = crack.path()
  if @judged.get(path) is some(prospect) { return prospect }
  line = crack.score.moved_by(@piece.offset)
  prospect = prospect_of(@bare, line, line.place(crack.mark), pressure)
  @judged[path] = prospect
  prospect
}

// There's no trying every mix of presses that could steer a long runaway, so that counts as
// harmful.
fn risk_of_straying(crack: Crack) -> Prospect {
  if crack.course() == :followed { :good } else if crack.is_short() { :strays } else { :harmful }
}
