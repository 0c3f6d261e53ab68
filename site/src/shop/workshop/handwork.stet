// What a hand does at the bench: it scores, presses, and moves the pattern.
part of workshop

pub fn Workshop.move_hand(edit self, at: Vec2) { @hand.move_to(at) }

pub fn Workshop.put_hand_down(edit self) { @hand.put_down() }

pub fn Workshop.take_hand_away(edit self) { @hand.grip = :away }

// A piece that fits takes no more cuts.
fn Workshop.has_work(self) -> Bool { not @is_bench_bare() and @fit_time is none }

fn Workshop.can_score(self) -> Bool {
  @has_work() and @bench.breaking is none and @has_glass_arrived()
}

// The stretches of score behind the wheel, which stay on the glass if the hand is lifted now.
pub fn Workshop.fresh_score(self) -> List<Score> {
  :scoring(stroke) = @hand.grip else return []
  if @can_score() { @bench.under(stroke.score()) } else { [] }
}

pub fn Workshop.is_wheel_cutting(self) -> Bool {
  :scoring(stroke) = @hand.grip else return false
  @can_score() and not stroke.has_lifted and @bench.has_glass_at(stroke.wheel)
}

pub fn Workshop.lift_hand(edit self) {
  if @hand.lift() is some(gesture) { @perform(gesture) }
}

pub fn Workshop.perform(edit self, gesture: Gesture) {
  claim identical(@bench.sheet, old @bench.sheet)

  // She'd go back to just before the press that opened the latest crack, whatever came after it.
  // But no number of presses puts a runaway out of reach.
  spec is_same_break = old @way_back is :runaway(some(_))
  claim if old @bench.breaking is none and @bench.breaking is not none and not is_same_break {
    @way_back.before_break() is some(before) and (old self).is_as_in(before)
  } else {
    identical(@way_back.before_break(), old @way_back.before_break())
  }

  claim if gesture is :press(_, _) { (@way_back is :runaway(_)) == (old @way_back is :runaway(_)) }
  claim old @way_back is :runaway(_) or @way_back is not :runaway(_)

  if not @has_work() or (gesture is :press(_, _) and @bench.is_cracking()) { return }
  @report(@act(gesture))
}

fn Workshop.act(edit self, gesture: Gesture) -> News {
  match gesture {
    :press(at, pressure) => if @has_glass_arrived() and @press(at, pressure) {
      :cracking
    } else {
      :missed_score
    }
    :score(_, _) if @bench.breaking is not none => :must_finish_crack
    :score(line, has_lifted) => {
      earlier = @bench.scoring()
      if not @can_score() or not @bench.score(line) { return :missed_glass }
      @way_back.end_runaway()
      if has_lifted { :wheel_lifted } else { :scored(@bench.has_yellow_since(earlier)) }
    }
  }
}

pub fn Workshop.move_pattern(edit self, pose: Pose) {
  claim identical(@bench.sheet, old @bench.sheet)
    and identical((@shelf, @scraps, @panels), old (@shelf, @scraps, @panels))
  claim identical(@way_back.before_break(), old @way_back.before_break())

  if not @bench.can_move_pattern() { return }
  if pose != @bench.pose { @way_back.end_runaway() }
  @bench.move_pattern(pose)
  @report(:pattern_moved)
  @admire_if_it_fits()
}
