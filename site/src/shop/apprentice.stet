// An apprentice, who works at the bench while nobody else does. She has only the same hand as
// anyone, and has to learn about deep hollows the hard way.
import shading { Vec2, vec2 }
import ../rules/edge { step_length }
import ../rules/pull { Pressure }
import ./idea { Idea }
import ./plan { Kind, Plan }
import ./workshop { Workshop }

// These are in millimeters a second.
const scoring_speed: F32 = 120
const reaching_speed: F32 = 330

// She rests her hand in this corner of the light box, where it hides nothing.
const resting_place = vec2(114, 52)

const seconds_to_admire_window: F32 = 14

// `thinking` has the ideas that she has yet to try. She tries one at each step, so no frame is
// slow.
type Chore =
  | resting(seconds: F32)
  | thinking(List<Idea>)
  | reaching(Plan)
  | scoring(Plan, millimeters: F32)
  | aiming(thumb: Vec2, Pressure)
  | pressing(Pressure)
  | watching(thumb: Vec2, Pressure)

// `cut` is the kind that she's making or last made. `lessons` has the windows and panes at which
// she has already asked too much, which she does only once at each.
pub type Apprentice {
  pub readonly cut: Kind? = none,
  pub readonly is_rash: Bool = false,
  chore: Chore = :resting(0.4),
  lessons: Set<(Int, Int)> = Set(),
}

pub fn Apprentice.new() -> Apprentice { Apprentice {} }

pub fn Apprentice.step(edit self, edit shop: Workshop, seconds: F32) {
  claim Workshop.take_back never called
  claim if old shop.is_shelf_within_limit() { shop.is_shelf_within_limit() }

  @chore = match replace(edit @chore, :resting(0)) {
    :resting(left) => {
      _ = reach(edit shop, resting_place, seconds / 2)
      if left > 0 or shop.is_busy() { :resting(left - seconds) } else { @look_over(edit shop) }
    }
    :thinking(ideas) => @think(edit shop, ideas)
    :reaching(cut) => {
      if not reach(edit shop, cut.places[0], seconds) {
        :reaching(cut)
      } else {
        shop.put_hand_down()
        :scoring(cut, 0)
      }
    }
    :scoring(cut, done) => score(edit shop, cut, done, done + scoring_speed * seconds)
    :aiming(thumb, pressure) => {
      if not reach(edit shop, thumb, seconds) {
        :aiming(thumb, pressure)
      } else {
        shop.put_hand_down()
        :pressing(pressure)
      }
    }
    :pressing(pressure) => press(edit shop, pressure)
    :watching(thumb, pressure) => watch(edit shop, thumb, pressure, seconds)
  }
}

// Decides what the bench needs next.
fn Apprentice.look_over(edit self, edit shop: Workshop) -> Chore {
  (@cut, @is_rash) = (none, false)
  if shop.is_bench_bare() {
    is_admiring = shop.time - shop.news_time < seconds_to_admire_window
    has_more = shop.panels.any(panel => panel.empty_pane_from(0) is not none)
    if has_more and not is_admiring { shop.next_window() }
    return :resting(1)
  }

  if shop.bench.breaking is some(breaking) {
    return :aiming(
      breaking.crack.ahead.trail.marks[0].at.at() + shop.bench.pieces[breaking.place].offset,
      2,
    )
  }

  :thinking(if shop.bench.fit.verdict() == :spoiled { [] } else { idea.ideas(shop.bench) })
}

fn Apprentice.think(edit self, edit shop: Workshop, ideas: [Idea]) -> Chore {
  idea = ideas.first() else {
    shop.choose_pane(shop.pane)
    return :resting(1)
  }

  cut = idea.plan(shop.bench) else return :thinking(ideas[1..])
  prospect = cut.try_out(shop.bench)
  is_tempting = prospect == :strays or (prospect == :harmful and cut.kind == :hollow)
  is_rash = is_tempting and not @lessons.has((shop.window, shop.pane))
  if prospect != :good and not is_rash { return :thinking(ideas[1..]) }
  if is_rash { _ = @lessons.add((shop.window, shop.pane)) }
  (@cut, @is_rash) = (cut.kind, is_rash)
  :reaching(if prospect == :harmful { Plan { ..cut, pressure: 9 } } else { cut })
}

// Moves the hand toward a place, and returns true once it's there.
fn reach(edit shop: Workshop, goal: Vec2, seconds: F32) -> Bool {
  way = goal - shop.hand.at
  stride = min(reaching_speed, 25 + way.length() * 7) * seconds
  has_arrived = way.length() <= stride
  shop.move_hand(if has_arrived { goal } else { shop.hand.at + way.normalize_or_zero() * stride })
  has_arrived
}

// The hand passes through each of the plan's places, so that the score is the one she tried out.
fn score(edit shop: Workshop, cut: Plan, from: F32, to: F32) -> Chore {
  first = (from / step_length).to_int_clamped(0, cut.places.size)
  last = (to / step_length).to_int_clamped(0, cut.places.size)
  for place in cut.places[first..last] { shop.move_hand(place) }
  if last < cut.places.size { return :scoring(cut, to) }
  shop.lift_hand()
  :aiming(cut.thumb, cut.pressure)
}

fn press(edit shop: Workshop, pressure: Pressure) -> Chore {
  if (shop.hand.pressure() else pressure) < pressure { return :pressing(pressure) }
  shop.lift_hand()
  :watching(shop.hand.at, pressure)
}

fn watch(edit shop: Workshop, thumb: Vec2, pressure: Pressure, seconds: F32) -> Chore {
  if shop.bench.is_cracking() {
    _ = reach(edit shop, resting_place, seconds / 2)
    return :watching(thumb, pressure)
  }

  if shop.bench.breaking is not none { return :aiming(thumb, pressure) }

  // A bad break gets a longer look.
  :resting(
    if shop.bench.fit.verdict() == :spoiled or shop.news is :ended(:broke(:ran_away, _)) {
      4
    } else {
      0.7
    }
  )
}
