// Finds room for a pattern on a piece of glass.
//
// It tries each whole degree at each point of a grid, and rounds the pattern's corners to that
// grid. Each of those three loses 1.1 mm at worst. So a place with 5 mm to spare is measured as
// having over 1.7, and any that's measured so has at least 0.6.
import shading { Vec2, vec2 }
import ./edge { Edge, Point }
import ./outline { Outline }
import ./pattern { bounds }
import ./pose { Pose }

// These are in millimeters. With `ample` to spare, there's no need to look further.
const spacing: F32 = 1.5
const ample: F32 = 8

// Where on the piece's sheet the pattern could lie. It's turned as little as gives it ample room,
// or else has the most that was found.
pub fn room_on(piece: Outline, template: Outline) -> Pose? {
  claim if result is some(pose) { covers(piece, template, pose) }

  if piece.area() < template.area() { return none }
  (depths, corners) = (Depths(piece), template.corners())
  var best: Pose? = none, most: F32 = 0
  for k in 0..360 {
    turned = Pose { degrees: if k % 2 == 0 { k / 2 } else { 359 - k / 2 } }
    (middle, spare) = depths.roomiest(turned.places(corners), most) else continue
    (best, most) = (some(turned.moved_by(middle)), spare)
    if most >= ample { break }
  }

  pose = try best
  if covers(piece, template, pose) { pose } else { none }
}

// Every corner of the pattern is on the glass, and no side of it touches an edge.
pub fn covers(piece: Outline, template: Outline, pose: Pose) -> Bool {
  template.edges.all(side => {
    from = Point.near(pose.place(side.from.at()))
    laid = Edge { from, to: Point.near(pose.place(side.to.at())) }
    piece.contains(from) and not piece.edges.any(other => laid.touches(other))
  })
}

// How far inside the glass each point of a grid is, from 0 up to `ample`, a row at a time.
type Depths { top_left: Vec2, width: Int, height: Int, cells: List<F32> = [] }

fn Depths.new(piece: Outline) -> Depths {
  (top_left, bottom_right) = bounds(piece.corners())
  (right, bottom) = steps_in(bottom_right - top_left)
  var depths = Depths { top_left, width: right + 1, height: bottom + 1 }
  for y in 0..=bottom {
    for x in 0..=right {
      depths.cells.push(if piece.contains(Point.near(depths.place(x, y))) { ample } else { 0 })
    }
  }

  for side in piece.edges {
    (left, top) = steps_in(side.from.at().min(side.to.at()) - ample - top_left)
    (last_x, last_y) = steps_in(side.from.at().max(side.to.at()) + ample - top_left)
    for y in max(top, 0)..=min(last_y, bottom) {
      for x in max(left, 0)..=min(last_x, right) {
        cell = y * depths.width + x
        depths.cells[cell] = min(depths.cells[cell], side.distance_to(depths.place(x, y)))
      }
    }
  }

  depths
}

fn Depths.place(self, x: Int, y: Int) -> Vec2 { @top_left + vec2(F32(x), F32(y)) * spacing }

// The nearest whole numbers of the grid's steps, across and down.
fn steps_in(way: Vec2) -> (Int, Int) {
  steps = (way / spacing).map(shading.round)
  (steps.x.to_int_clamped(-10_000, 10_000), steps.y.to_int_clamped(-10_000, 10_000))
}

// How far to slide these corners so that they have the most to spare, and how much that is. It's
// none unless that's more than `to_beat`.
fn Depths.roomiest(self, corners: [Vec2], to_beat: F32) -> (Vec2, F32)? {
  (low, high) = bounds(corners)
  ((left, top), (right, bottom)) = (steps_in(low), steps_in(high))
  offsets = corners.map(steps_in).map(((x, y)) => y * @width + x)
  var best: Vec2? = none, most = to_beat, tightest = offsets[0]
  for y in -top..@height - bottom {
    for x in -left..@width - right {
      // The corner that ruled out the last place will most likely rule out this one too.
      cell = y * @width + x
      var spare = @cells[cell + tightest]
      for offset in offsets {
        if spare <= most { break }
        if @cells[cell + offset] < spare { (spare, tightest) = (@cells[cell + offset], offset) }
      }

      if spare > most { (best, most) = (some(@place(x, y)), spare) }
    }
  }

  (try best, most)
}
