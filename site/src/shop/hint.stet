// What Hint offers her. Her hand is less exact than the apprentice's, so a plan is vetted for every
// way that she might follow it.
import ../rules/edge { Edge }
import ../rules/nesting
import ../rules/pose { Pose }
import ../rules/pull { hardest }
import ../rules/score { Score }
import ./aim
import ./bench { Bench }
import ./idea { ideas }
import ./plan { Plan, hardest_tap, prospect_of }

// The cut breaks cleanly however she follows it, or failing that, does no
// harm. She may trace it from either end, and the wheel leaves a slightly different score each way.
pub fn cut_to_offer(bench: Bench) -> Plan? {
  // Dividing glass is slow if it has many scores, so breaks are judged without them.
  bare = bench.unscored()
  var harmless: Plan? = none
  for idea in ideas(bench) {
    var plan = idea.plan(bench) else continue
    if plan.try_out(bare) != :good { continue }
    plan.thumb = aim.clear_place(bench, plan.places, plan.thumb) else plan.thumb
    forward = risk_of(plan, bench, bare)
    if forward == :harm { continue }
    backward = risk_of(Plan { ..plan, places: plan.places.reversed() }, bench, bare)
    if forward == :clean and backward == :clean { return plan }
    if backward != :harm and harmless is none { harmless = plan }
  }

  harmless
}

// A place on the light box where one piece would cover the pattern wholly.
pub fn room_for_pattern(bench: Bench) -> Pose? {
  for piece in bench.pieces {
    if nesting.room_on(piece.shard.outline, bench.template) is some(pose) {
      return pose.moved_by(piece.offset)
    }
  }

  none
}

// The worst that a press in the ring could do. A `fumble` runs away or takes off too little.
type Risk = clean | fumble | harm

// No visitor can place her thumb or time a press exactly. So the piece is cracked from each mark
// that a press in the ring might open, on an old score or the new, and as hard as she might press.
fn risk_of(plan: Plan, bench: Bench, bare: Bench) -> Risk {
  var scored = copy bench, risk = Risk.clean
  _ = scored.score(score.traced(plan.places))
  piece = scored.pieces[0]
  var paths = Set<List<Edge>>(), gentle_lines = List<(Int, Score)>()
  for opening in aim.openings(piece, plan.thumb) {
    opened = piece.shard.crack_at(opening.number, opening.mark) else continue
    if gentle_lines.has((opening.number, opened.score)) { continue }
    for pressure in reverse 1..=(if plan.wants_taps() { hardest_tap } else { hardest }) {
      var crack = copy opened
      crack.run_out(pressure)

      // There's no trying every mix of presses that could steer a long runaway.
      if crack.course() != :followed {
        if not crack.is_short() { return :harm }
        risk = :fumble
      }

      // Most of them take the same path, which is judged only once.
      if paths.add(crack.path()) {
        line = opened.score.moved_by(piece.offset)
        prospect = prospect_of(bare, line, line.place(opened.mark), pressure)
        if prospect == :harmful { return :harm }
        if prospect != :good { risk = :fumble }
      }

      // A groove that has held all the way would hold a lighter press too. With no yellow in it, it
      // would hold from any other mark.
      if crack.has_strayed() { continue }
      if not opened.score.is_too_sharp_for(bench.sheet.glass) {
        gentle_lines.push((opening.number, opened.score))
      }

      break
    }
  }

  risk
}
