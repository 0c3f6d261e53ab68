// The way that one end of a crack has gone. It rides the score, may then stray across bare glass,
// and lands on an edge. Other code steers it, but only through these methods, so the rules here
// hold however it's steered.
import ./edge { Edge, Point, is_chain }
import ./glass { Bend }
import ./outline { Outline }
import ./ring
import ./score { Mark }

// A landing spans no more than this, across or down.
const longest_landing = 3 * edge.millimeter

// `marks` is the score, from where it was pressed onward. The first `ridden` steps follow it.
pub type Trail {
  pub readonly outline: Outline,
  pub readonly allows: Bend,
  pub readonly marks: List<Mark>,
  pub readonly steps: List<Edge> = [],
  pub readonly ridden: Size = 0,
  pub readonly landing: Edge? = none,
}
  claim @ridden < @marks.size and @ridden <= @steps.size

  // A crack never crosses a gap. It begins in the glass, is unbroken, and touches no edge until it
  // lands, which is the end of it.
  claim @outline.contains(@marks[0].at)
  claim is_chain(@steps) and (@steps.is_empty() or @steps[0].from == @marks[0].at)
  claim every step in @steps {
    every side in @outline.edges { not step.touches(side) }
  }
  claim every step in @steps { @outline.contains(step.to) }
  claim if @landing is some(last) {
    last.from == tip_of(@marks, @steps) and lands_cleanly(last, @outline)
  }

  // It leaves the score only where the bend exceeds what the glass allows, or the score has ended.
  claim every i in 0..@ridden { @steps[i].to == @marks[i + 1].at }
  claim if @steps.size > @ridden {
    @ridden == @marks.size - 1 or @marks[@ridden].bend.abs() > @allows
  }

  // Nor does it cut across to an edge while it has a gentle score to follow.
  claim if @landing is not none {
    may_leave(@marks, @ridden, @allows) or is_blocked(next_step(@marks, @ridden), @outline)
  }

// It's none if the score doesn't begin in the glass.
pub fn Trail.of(take outline: Outline, allows: Bend, take marks: List<Mark>) -> Trail? {
  if marks.is_empty() or not outline.contains(marks[0].at) { return none }
  Trail { outline, allows, marks }
}

pub fn Trail.tip(self) -> Point { tip_of(@marks, @steps) }

// Whether the tip is on the score, and has more of it ahead.
pub fn Trail.is_riding(self) -> Bool { @steps.size == @ridden and @ridden < @marks.size - 1 }

// Takes the next step along the score. Returns false if there's none, or an edge is in the way.
pub fn Trail.ride(edit self) -> Bool {
  claim result
    == old (@landing is none
      and @is_riding()
      and not is_blocked(next_step(@marks, @ridden), @outline))
  claim @ridden == old @ridden + (if result { 1 } else { 0 })
  claim if result { @extends(old self, @marks[@ridden].at) } else { identical(self, old self) }

  if @landing is not none or not @is_riding() { return false }
  step = next_step(@marks, @ridden)
  if is_blocked(step, @outline) { return false }
  proof ring.winding_is_kept(@outline.edges, step)
  @steps.push(step)
  @ridden += 1
  true
}

// Takes a step across bare glass. Returns false if the score holds it, or an edge is in the way.
pub fn Trail.stray(edit self, to: Point) -> Bool {
  claim if result { @extends(old self, to) } else { identical(self, old self) }

  step = Edge { from: @tip(), to }
  if @landing is not none or not may_leave(@marks, @ridden, @allows) { return false }
  if is_blocked(step, @outline) { return false }
  proof ring.winding_is_kept(@outline.edges, step)
  @steps.push(step)
  true
}

// Ends at a corner of the outline. Returns false if that's too far, or something is in the way.
pub fn Trail.land(edit self, corner: Point) -> Bool {
  claim if result { @extends(old self, corner) } else { identical(self, old self) }

  last = Edge { from: @tip(), to: corner }
  is_free = may_leave(@marks, @ridden, @allows) or is_blocked(next_step(@marks, @ridden), @outline)
  if @landing is not none or not is_free or not lands_cleanly(last, @outline) { return false }
  @landing = last
  true
}

// All of its steps, with the landing.
pub fn Trail.path(self) -> List<Edge> {
  claim is_chain(result) and result == @gone()

  if @landing is some(last) { @steps + [last] } else { @steps }
}

// The same, for claims.
pub spec fn Trail.gone(self) -> [Edge] {
  if @landing is some(last) { @steps + [last] } else { @steps }
}

pub spec fn Trail.extends(self, before: Trail, to: Point) -> Bool {
  @gone() == before.gone() + [Edge { from: before.tip(), to }]
}

fn tip_of(marks: [Mark], steps: [Edge]) -> Point {
  if steps.is_empty() { marks[0].at } else { steps[steps.size - 1].to }
}

fn next_step(marks: [Mark], ridden: Size) -> Edge {
  Edge { from: marks[ridden].at, to: marks[ridden + 1].at }
}

fn may_leave(marks: [Mark], ridden: Size, allows: Bend) -> Bool {
  ridden == marks.size - 1 or marks[ridden].bend.abs() > allows
}

fn is_blocked(step: Edge, outline: Outline) -> Bool {
  outline.edges.any(side => step.touches(side))
}

// A landing is short, ends at a corner, and touches only the edges that meet there.
fn lands_cleanly(last: Edge, outline: Outline) -> Bool {
  max((Int(last.to.x) - last.from.x).abs(), (Int(last.to.y) - last.from.y).abs()) <= longest_landing
    and outline.edges.any(side => side.from == last.to)
    and outline.edges.all(
      side => side.from == last.to or side.to == last.to or not last.touches(side)
    )
}
