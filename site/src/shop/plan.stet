// A cut to make, and what would come of it. A break depends on nothing but the sheet, the score and
// the press, so a plan can be tried out on a copy of the bench first.
import shading { Vec2 }
import ../rules/outline { square_centimeter }
import ../rules/pull { Pressure, hardest }
import ../rules/score { Score }
import ./bench { Bench }
import ./hand

// A quick tap lasts up to half a second, and the page may take some frames more to see it end.
const hardest_tap = hand.pressure_after(0.6)

// A `hollow` is a deep inward curve in one go, and a `bite` goes only part of the way into it.
pub type Kind = side | hollow | bite | nibble

// The hand passes through `places`, and then presses at `thumb`. They're on the light box.
pub data Plan { kind: Kind, places: List<Vec2>, thumb: Vec2, pressure: Pressure }

pub fn Plan.wants_taps(self) -> Bool { @pressure <= hardest_tap }

// The hardest that she might press, if she does as the page says.
pub fn Plan.hardest_press(self) -> Pressure {
  if @wants_taps() { hardest_tap } else { hardest }
}

// These go from best to worst. A cut that `strays` leaves its score, but only into the waste, and a
// `useless` one takes off too little.
pub type Prospect = good | strays | useless | harmful

pub fn Prospect.or_worse(self, other: Prospect) -> Prospect {
  if Int(other) > Int(self) { other } else { self }
}

pub fn Plan.try_out(self, bench: Bench) -> Prospect {
  prospect_of(bench, score.traced(@places), @thumb, @pressure)
}

pub fn prospect_of(bench: Bench, line: Score, thumb: Vec2, pressure: Pressure) -> Prospect {
  var trial = copy bench
  _ = trial.score(line)
  outcome = trial.press_until_parted(thumb, pressure)

  (before, after) = (bench.fit, trial.fit)
  if after.verdict() == :spoiled or after.short() > max(before.short() + 0.5, 5) { return :harmful }
  removed = bench.pieces[0].shard.outline.area() - trial.pieces[0].shard.outline.area()

  // It's worth taking off the proudest nub, even if another stands just as proud.
  is_nub_gone = trial.pieces[0].shard.outline.distance_to(before.proudest) > 0.5
  is_less_proud = is_nub_gone or after.proud <= before.proud - 0.5
  if removed < square_centimeter / 2 and not is_less_proud { return :useless }
  if outcome is some(:broke(:ran_away, _)) { :strays } else { :good }
}
