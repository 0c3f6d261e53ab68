import random
import shading { direction }
import ./designs
import ./shapes { horseshoe, polygon, rectangle }

fn spare_at(piece: Outline, template: Outline, pose: Pose) -> F32 {
  pose.places(template.corners()).map(corner => -piece.distance_to(corner)).min() else 0
}

test "a pattern is turned only if that gives it more room" {
  template = rectangle(-44, -19, 44, 19)
  expect room_on(rectangle(-105, -75, 45, 75), template)?.degrees == 0

  strip = rectangle(45, -75, 105, 75)
  pose = room_on(strip, template) else panic("no room")
  expect 84 <= pose.degrees % 180 <= 96 and spare_at(strip, template, pose) > 6.9
}

test "there's no room on glass that's too narrow, or across a gap" {
  expect room_on(rectangle(0, 0, 200, 37.9), rectangle(-44, -19, 44, 19)) is none
  expect room_on(horseshoe(), rectangle(-25, -25, 25, 25)) is none
}

test "a pattern isn't covered if a thin gap passes between two of its corners" {
  slit = polygon([
    vec2(-50, -50), vec2(0.5, -50), vec2(0.5, 0), vec2(1, 0),
    vec2(1, -50), vec2(50, -50), vec2(50, 50), vec2(-50, 50),
  ])
  expect not covers(slit, rectangle(-15, -15, 15, 15), Pose {})
  expect covers(slit, rectangle(-15, -15, 15, 15), Pose { middle: vec2(0, 16) })
}

// The least piece that has 5 mm to spare all around, without any hollow.
fn wrapped(corners: [Vec2]) -> Outline {
  ways = List.filled_by(72, k => direction((F32(k) * 5).to_radians()))
  reaches = ways.map(way => (corners.map(corner => corner.dot(way)).max() else 0) + 5)
  polygon(List.filled_by(72, k => {
    (one, other) = (ways[k], ways[(k + 1) % 72])
    (other.perpendicular() * -reaches[k] + one.perpendicular() * reaches[(k + 1) % 72])
      / one.cross(other)
  }))
}

test "every pane finds a place with just 5 mm to spare, at any angle" {
  set_time_limit(5m)
  window = each(0, 1, 2)
  var dice = random.new(window)
  for pane in designs.all()[window].panes() {
    for _ in 0..2 {
      (turn, middle) =
        (direction(F32(dice.float() * 7.0)), vec2(F32(dice.float()), F32(dice.float())) * 9)
      piece = wrapped(pane.template.corners().map(corner => corner.rotate(turn) + middle))
      pose = room_on(piece, pane.template) else panic("no room")
      expect spare_at(piece, pane.template, pose) > 0.6
    }
  }
}

test "a pattern's hollow is laid around a gap in the glass, with 5 mm to spare" {
  template = polygon([
    vec2(-45, -45), vec2(-15, -45), vec2(-15, 25), vec2(15, 25),
    vec2(15, -45), vec2(45, -45), vec2(45, 45), vec2(-45, 45),
  ])
  turn = direction(each(F32(0.5), 77.5, 200.3).to_radians())
  piece = polygon(horseshoe().corners().map(corner => corner.rotate(turn) + 0.7))
  expect spare_at(piece, template, room_on(piece, template) else panic("no room")) > 0.6
}
